// What an agent may learn about a price cut. An exact count at any price would let them find one
// buyer's budget by halving, so only prices that are a whole number of steps are ever compared.
// Where few buyers are looking, even that would say too much, so there's no count.
import json { Json }
import ./matching { Home, Price, SavedSearch }

const price_step = 5000
pub const min_audience = 5

pub fn band_start(price: Price) -> Int { price - price % price_step }

// Its fields can only be set here, so no count is made for prices that weren't rounded.
pub type Cut { pub readonly before: Home, pub readonly after: Home }
  claim @before.price % price_step == 0 and @after.price % price_step == 0
  claim @before.status == @after.status

pub fn Cut.new(home: Home, price: Price) -> Cut {
  claim identical(result.before, Home { ..home, price: result.before.price })
  claim identical(result.after, Home { ..home, price: result.after.price })
  claim 0 <= result.before.price - home.price < price_step
  claim 0 <= result.after.price - price < price_step

  Cut {
    before: Home { ..home, price: home.price.round_up(price_step) },
    after: Home { ..home, price: price.round_up(price_step) },
  }
}

// ## The reply

pub data Reach { from_price: Price, to_price: Price, more_buyers: Int? }
pub Reach is Json { writes_null = true }

// All that an agent is told when they ask about cutting this home to this price.
pub spec fn is_reply(reply: Reach, searches: [SavedSearch], home: Home, price: Price) -> Bool {
  (from_price, to_price) = (rounded(home.price), rounded(price))
  reply == Reach { from_price, to_price, more_buyers: reply.more_buyers }
    and match reply.more_buyers {
      none => is_withheld(searches, home)
      some(count) => not is_withheld(searches, home)
        and count == gained(searches, home, from_price, to_price).size()
    }
}

pub spec fn is_withheld(searches: [SavedSearch], home: Home) -> Bool {
  home.status is :for_sale and matching.audience_of(searches, home).size() < 5
}

spec fn gained(searches: [SavedSearch], home: Home, from: Price, to: Price) -> SpecSet<Int> {
  matching.buyers_gained(searches, Home { ..home, price: from }, Home { ..home, price: to })
}

// The rules don't use `price_step` or `min_audience`, so that lowering one can't quietly give more
// away.
const band = 5000

spec fn rounded(price: Price) -> Price { (price + band - 1) / band * band }

// A buyer is only miscounted if they have a budget that the rounding passed over. So between two
// prices that need no rounding, the count is exact.
pub proof fn only_rounding_miscounts(
  searches: [SavedSearch],
  home: Home,
  price: Price,
  buyer_id: Int,
) {
  require gained(searches, home, rounded(home.price), rounded(price)).has(buyer_id)
    != gained(searches, home, home.price, price).has(buyer_id)

  claim any search in searches {
    budget = search.wanted.max_price
    search.buyer_id == buyer_id
      and (price <= budget < rounded(price) or home.price <= budget < rounded(home.price))
  }
}

// Whatever the listing and whatever the cut, moving budgets about inside their bands changes
// nothing.
pub proof fn budgets_are_hidden(
  home: Home,
  price: Price,
  real: [SavedSearch],
  other: [SavedSearch],
  real_reply: Reach,
  other_reply: Reach,
) {
  require real.size == other.size
  require every i in 0..real.size { are_alike(real[i], other[i]) }
  require is_reply(real_reply, real, home, price), is_reply(other_reply, other, home, price)

  claim real_reply == other_reply

  (from, to) = (rounded(home.price), rounded(price))
  prove gained(real, home, from, to) == gained(other, home, from, to)
  budgets_do_not_change_the_audience(home, real, other)
}

// While fewer than five buyers are looking, no budget changes anything, however far it moves.
pub proof fn few_buyers_show_no_budget(
  home: Home,
  price: Price,
  real: [SavedSearch],
  other: [SavedSearch],
  real_reply: Reach,
  other_reply: Reach,
) {
  require matching.audience_of(real, home).size() < 5
  require real.size == other.size
  require every i in 0..real.size { differ_only_in_budget(real[i], other[i]) }
  require is_reply(real_reply, real, home, price), is_reply(other_reply, other, home, price)

  claim real_reply == other_reply

  budgets_do_not_change_the_audience(home, real, other)
  prove if home.status is not :for_sale {
    real_reply.more_buyers == 0 and other_reply.more_buyers == 0
  } by {
    (from, to) = (rounded(home.price), rounded(price))
    prove gained(real, home, from, to) == SpecSet<Int>()
    prove gained(other, home, from, to) == SpecSet<Int>()
  }
}

proof fn budgets_do_not_change_the_audience(home: Home, real: [SavedSearch], other: [SavedSearch]) {
  require real.size == other.size
  require every i in 0..real.size { differ_only_in_budget(real[i], other[i]) }

  claim matching.audience_of(real, home).size() == matching.audience_of(other, home).size()

  prove matching.audience_of(real, home) == matching.audience_of(other, home)
}

spec fn are_alike(a: SavedSearch, b: SavedSearch) -> Bool {
  differ_only_in_budget(a, b) and a.wanted.max_price / band == b.wanted.max_price / band
}

spec fn differ_only_in_budget(a: SavedSearch, b: SavedSearch) -> Bool {
  a.buyer_id == b.buyer_id
    and a.has_dismissed == b.has_dismissed
    and a.wanted.min_bedrooms == b.wanted.min_bedrooms
    and a.wanted.min_bathrooms == b.wanted.min_bathrooms
    and identical(a.wanted.features, b.wanted.features)
    and a.wanted.area.value == b.wanted.area.value
}
