// The rules: which homes fit a search, and which buyers are told of a change. They use no database.
import json { Json }
import sql { Row }
import ./area { Area, Point }
import ./free_text { Address }

// In whole units of the market's one currency.
pub type Price = Int where 1 <= it <= 1_000_000_000_000
pub type Rooms = Int where 0 <= it <= 1000

// There's one way to spell each, so that "Garden" can't silently miss "garden".
pub type Feature = Text where is_feature(it), "must be 1 to 40 of a-z, 0-9 and _"
pub type Features = Set<Feature> where it.size <= 100

fn is_feature(text: Str) -> Bool {
  1 <= text.size <= 40 and text.bytes.all(byte => byte is 'a'..='z' | '0'..='9' | '_')
}

pub type Status = for_sale | withdrawn | sold
pub Status is Json
pub Status is Row

// All that an agent says in a listing.
pub data Home is Json, Row {
  address: Address,
  price: Price,
  bedrooms: Rooms,
  bathrooms: Rooms,
  features: Features = Set(),
  location: Point,
  status: Status = :for_sale,
}

// What a buyer asks of a home.
pub data Criteria is Json, Row {
  max_price: Price,
  min_bedrooms: Rooms = 0,
  min_bathrooms: Rooms = 0,
  features: Features = Set(),
  area: json.AsText<Area>,
}

pub fn fits(home: Home, wanted: Criteria) -> Bool {
  claim result
    == (home.status is :for_sale
      and home.price <= wanted.max_price
      and home.bedrooms >= wanted.min_bedrooms
      and home.bathrooms >= wanted.min_bathrooms
      and every feature in wanted.features { home.features.has(feature) }
      and area.encloses(wanted.area.value, home.location))

  if home.status is not :for_sale or home.price > wanted.max_price { return false }
  if home.bedrooms < wanted.min_bedrooms or home.bathrooms < wanted.min_bathrooms { return false }
  if not home.features.has_all(wanted.features) { return false }
  area.encloses(wanted.area.value, home.location)
}

// ## Who is told of a change

// A search is read for one listing, and `has_dismissed` says whether its buyer has dismissed that.
pub data SavedSearch is Row { id: Int, buyer_id: Int, has_dismissed: Bool, wanted: Criteria }

// A buyer's results are the homes that fit any of their searches, and that they haven't dismissed.
pub spec fn is_in_results(searches: [SavedSearch], buyer_id: Int, home: Home) -> Bool {
  any search in searches {
    search.buyer_id == buyer_id and not search.has_dismissed and fits(home, search.wanted)
  }
}

pub type Movement = entered | left
pub Movement is Json
pub Movement is Row

// What a buyer should be told of a change. `before` is none for a new listing.
pub spec fn news_for(
  searches: [SavedSearch],
  buyer_id: Int,
  before: Home?,
  after: Home,
) -> Movement? {
  was_in = before is some(home) and is_in_results(searches, buyer_id, home)
  is_in = is_in_results(searches, buyer_id, after)
  if is_in == was_in { none } else if is_in { :entered } else { :left }
}

// Who wanted a home before a change, and who wants it after. Searches are added a batch at a time,
// and it makes no difference how they're split up, or if one comes twice.
pub type Tally {
  pub readonly before: Home?,
  pub readonly after: Home,
  pub readonly searches: ProofOnly<List<SavedSearch>> = proof_only([]),
  wanted_before: Set<Int> = Set(),
  wanted_after: Set<Int> = Set(),
}
  claim every id: Int {
    @wanted_before.has(id) == (@before is some(home) and is_in_results(@searches, id, home))
  }
  claim every id: Int {
    @wanted_after.has(id) == is_in_results(@searches, id, @after)
  }

pub fn Tally.new(before: Home?, after: Home) -> Tally { Tally { before, after } }

pub fn Tally.add(edit self, batch: [SavedSearch]) {
  claim identical(@searches, old @searches + batch)

  if @before is some(home) { @wanted_before.add_all(buyers_who_want(batch, home)) }
  @wanted_after.add_all(buyers_who_want(batch, @after))
  @searches = proof_only(@searches + batch)
}

// What to tell each buyer, by their id.
pub fn Tally.news(self) -> Map<Int, Movement> {
  claim every id: Int { result.get(id) == news_for(@searches, id, @before, @after) }

  movements(@wanted_before, @wanted_after)
}

// The buyers who should be told that the home has entered their results.
pub spec fn buyers_gained(searches: [SavedSearch], before: Home?, after: Home) -> SpecSet<Int> {
  claim every id: Int {
    result.has(id) == (news_for(searches, id, before, after) == :entered)
  }

  SpecSet.of(searches.map(search => search.buyer_id))
    .filter(id => news_for(searches, id, before, after) == :entered)
}

pub fn Tally.count_gained(self) -> Int {
  claim result == buyers_gained(@searches, @before, @after).size()

  gained = @wanted_after.difference(@wanted_before)
  prove SpecSet.of(gained.keys()) == buyers_gained(@searches, @before, @after)
  gained.size
}

fn buyers_who_want(searches: [SavedSearch], home: Home) -> Set<Int> {
  claim every buyer_id: Int {
    result.has(buyer_id) == is_in_results(searches, buyer_id, home)
  }

  var buyers = Set<Int>()
  for search in searches {
    if not search.has_dismissed and fits(home, search.wanted) { buyers.add(search.buyer_id) }
  }

  buyers
}

fn movements(before: Set<Int>, after: Set<Int>) -> Map<Int, Movement> {
  claim every id: Int { result.has(id) == (before.has(id) != after.has(id)) }
  claim every id, movement in result { (movement is :entered) == after.has(id) }

  var moved = Map<Int, Movement>()
  for id in after {
    invariant every other: Int {
      moved.has(other) == (after.has(other) and not before.has(other) and not _rest.has(other))
    }

    if not before.has(id) { moved[id] = :entered }
  }

  for id in before {
    invariant every other: Int {
      moved.has(other) == (before.has(other) != after.has(other) and not _rest.has(other))
    }

    if not after.has(id) { moved[id] = :left }
  }

  moved
}

// ## Who is looking for a home

// The buyers who have a search that the home fits in everything but price, and haven't dismissed
// it.
pub spec fn audience_of(searches: [SavedSearch], home: Home) -> SpecSet<Int> {
  claim every id: Int { result.has(id) == is_looking(searches, id, home) }

  SpecSet.of(searches.map(search => search.buyer_id)).filter(id => is_looking(searches, id, home))
}

pub spec fn is_looking(searches: [SavedSearch], buyer_id: Int, home: Home) -> Bool {
  any search in searches {
    search.buyer_id == buyer_id
      and not search.has_dismissed
      and has_rooms_and_features(home, search.wanted)
      and area.encloses(search.wanted.area.value, home.location)
  }
}

pub spec fn has_rooms_and_features(home: Home, wanted: Criteria) -> Bool {
  home.bedrooms >= wanted.min_bedrooms
    and home.bathrooms >= wanted.min_bathrooms
    and every feature in wanted.features { home.features.has(feature) }
}

pub fn buyers_looking(searches: [SavedSearch], home: Home) -> Set<Int> {
  claim every id: Int { result.has(id) == is_looking(searches, id, home) }

  // Every budget covers the lowest price.
  buyers_who_want(searches, Home { ..home, price: 1, status: :for_sale })
}

// ## Harm that must never happen

pub proof fn nobody_is_offered_what_they_cannot_buy(
  searches: [SavedSearch],
  before: Home?,
  after: Home,
  buyer_id: Int,
) {
  require news_for(searches, buyer_id, before, after) == :entered

  claim after.status is :for_sale
  claim any search in searches {
    search.buyer_id == buyer_id and after.price <= search.wanted.max_price
  }
}

pub proof fn rewording_disturbs_nobody(
  searches: [SavedSearch],
  home: Home,
  address: Address,
  buyer_id: Int,
) {
  claim news_for(searches, buyer_id, home, Home { ..home, address }) is none
}

pub proof fn a_price_cut_loses_nobody(
  searches: [SavedSearch],
  home: Home,
  price: Price,
  buyer_id: Int,
) {
  require price <= home.price

  claim news_for(searches, buyer_id, home, Home { ..home, price }) != :left
}

pub proof fn a_dismissed_home_leaves_its_buyer_alone(
  searches: [SavedSearch],
  before: Home?,
  after: Home,
  buyer_id: Int,
) {
  require every search in searches {
    if search.buyer_id == buyer_id { search.has_dismissed }
  }

  claim news_for(searches, buyer_id, before, after) is none
  claim not buyers_gained(searches, before, after).has(buyer_id)
  claim not audience_of(searches, after).has(buyer_id)
}
