// What an agent may learn about a price cut. An exact count at any price would let them find one
// buyer's budget by halving, so only prices that are a whole number of steps are ever compared.
import ./matching { Home, Price, SavedSearch }

const price_step = 5000

// Its fields can only be set here, so no count is made for prices that weren't rounded.
pub type Cut { pub readonly before: Home, pub readonly after: Home }
  claim @before.price % price_step == 0 and @after.price % price_step == 0

pub fn Cut.new(home: Home, price: Price) -> Cut {
  claim result.before == Home { ..home, price: result.before.price }
  claim result.after == Home { ..home, price: result.after.price }
  claim 0 <= result.before.price - home.price < price_step
  claim 0 <= result.after.price - price < price_step

  Cut {
    before: Home { ..home, price: home.price.round_up(price_step) },
    after: Home { ..home, price: price.round_up(price_step) },
  }
}

// Whatever the listing and whatever the cut, moving budgets about inside their steps changes
// nothing.
pub proof fn budgets_are_hidden(cut: Cut, real: [SavedSearch], other: [SavedSearch]) {
  require real.size == other.size
  require every i in 0..real.size { are_alike(real[i], other[i]) }

  claim matching.buyers_gained(real, cut.before, cut.after)
    == matching.buyers_gained(other, cut.before, cut.after)
}

spec fn are_alike(a: SavedSearch, b: SavedSearch) -> Bool {
  a.buyer_id == b.buyer_id
    and a.wanted.max_price / price_step == b.wanted.max_price / price_step
    and a.wanted.min_bedrooms == b.wanted.min_bedrooms
    and a.wanted.min_bathrooms == b.wanted.min_bathrooms
    and identical(a.wanted.features, b.wanted.features)
    and a.wanted.area.value == b.wanted.area.value
}
