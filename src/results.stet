// Matching forward: the homes that fit a buyer's searches now.
import error
import sql { Row }
import server/db { Page, Tx }
import server/http
import server/row
import server/verbs { Verbs }
import ./access { Buyer, Identity, Listings, Searches }
import ./matching { Criteria }
import ./paging { PageQuery }
import ./publishing { Listing }

pub fn add_routes(edit router: http.Router<Identity>) {
  // With a time limit of their own, several long pages can be read at once.
  router.with(http.Options { time_limit: 30s }, slow => slow.query("GET /results", list_results))
}

data Filter is http.Query { search_id: Int? = none }

// Listings are read and tested a batch at a time, which bounds how long a request holds its core.
// One that has tested `max_tested` ends its page early, and the next page goes on from there.
const batch_size = 250
const max_tested = 10_000

fn list_results(buyer: Buyer, edit tx: Tx, filter: Filter, query: PageQuery) -> Page<Listing> {
  // Whatever the statement below finds, no home is shown unless it fits a search.
  claim if succeeds {
    any read_criteria(_, _) returned asked {
      every listing in result.items {
        any each in asked { matching.fits(listing.home.value, each) }
      }
    }
  }

  var searches = access.own_searches(buyer)
  if filter.search_id is some(id) { searches = searches.where("id = {id}") }
  criteria = read_criteria(edit tx, searches)
  if criteria.is_empty() and filter.search_id is not none { fail error.not_found() }

  var items = List<Listing>(), last_read = query.after, tested_count = 0
  var scan = Scan { after: query.after }
  while scan.next_batch(edit tx, buyer, searches) is some(candidates) {
    for listing in candidates {
      if criteria.any(each => matching.fits(listing.home.value, each)) {
        if items.size == query.limit { return Page { items, next: "{last_read}" } }
        items.push(listing)
      }

      last_read = listing.id.value
      tested_count += 1
      if tested_count == max_tested { return Page { items, next: "{last_read}" } }
    }
  }

  Page { items, next: none }
}

fn read_criteria(edit tx: Tx, searches: sql.Rows<Searches>) -> List<Criteria> {
  tx.all<Criteria>("select * from {searches}")
}

// ## Finding the candidates

// Where homes are crowded, it's quickest to walk the listings by id, and where they're few, to look
// them up by location. Postgres can't tell which it is. So a scan walks a stretch of ids at a time,
// until one doesn't fill a batch. It then looks the rest up, or walks on if there are too many.
type Scan { after: Int, stage: Stage = :in_stretches }
type Stage = in_stretches | choosing | among(List<Int>) | walking

const stretch_size = 20_000
const max_looked_up = 10_000

// Candidates come in order of id. A batch may be short or empty, and only none ends them.
fn Scan.next_batch(
  edit self,
  edit tx: Tx,
  buyer: Buyer,
  searches: sql.Rows<Searches>,
) -> List<Listing>? {
  if @after == Int.max_value() { return none }
  if @stage is :choosing { @stage = choose_stage(edit tx, buyer, searches) }

  // The batch is from the listings up to `end`.
  var listings = access.listings_for_sale(buyer), end = Int.max_value()
  match @stage {
    :in_stretches => end = @after.saturating_add(stretch_size)
    :among(ids) => {
      next_ids = ids[ids.partition_point(id => id <= @after)..].first_items(batch_size)
      end = try next_ids.last()
      listings = listings.where("id = any({next_ids})")
    }
    else => {}
  }

  batch = read_candidates(edit tx, buyer, searches, listings.where("id > {@after} and id <= {end}"))
  if batch.size == batch_size {
    @after = batch[batch_size - 1].id.value
  } else {
    @after = end
    if @stage is :in_stretches { @stage = :choosing }
  }

  batch
}

data Nearby is Row { listing_ids: List<Int>? }

// A home is found once for each box that it's in. The offset has Postgres start from the searches.
fn choose_stage(edit tx: Tx, buyer: Buyer, searches: sql.Rows<Searches>) -> Stage {
  nearby = row.required(tx.one<Nearby>("""
    select array_agg(id) as listing_ids from (
      select home.id from {searches} cross join lateral (
        select listing.id from {access.listings_for_sale(buyer)}
        where point(listing.lng, listing.lat) <@ search.bounds offset 0) home
      limit {max_looked_up + 1}) nearby
    """))

  ids = nearby.listing_ids else []
  if ids.size > max_looked_up { :walking } else { :among(Set.of(ids).keys().sorted()) }
}

// This leaves out dismissed homes. Otherwise it only narrows the field, and `matching.fits`
// decides.
//
// Most listings fail the quick tests in `when`, and so aren't tried against each search. The `case`
// also keeps Postgres to reading them by id.
fn read_candidates(
  edit tx: Tx,
  buyer: Buyer,
  searches: sql.Rows<Searches>,
  listings: sql.Rows<Listings>,
) -> List<Listing> {
  tx.all<Listing>("""
    with wanted as materialized (
      select bounds, max_price, min_bedrooms, min_bathrooms from {searches})
    select * from {listings}
    where case
      when listing.price <= (select max(max_price) from wanted)
        and listing.bedrooms >= (select min(min_bedrooms) from wanted)
        and listing.bathrooms >= (select min(min_bathrooms) from wanted)
        and point(listing.lng, listing.lat) <@ any(array(select bounds from wanted))
      then exists (
        select 1 from wanted
        where point(listing.lng, listing.lat) <@ wanted.bounds
          and listing.price <= wanted.max_price
          and listing.bedrooms >= wanted.min_bedrooms
          and listing.bathrooms >= wanted.min_bathrooms) end
      and not exists (
        select 1 from {access.own_marks(buyer)}
        where mark.listing_id = listing.id and mark.mark = 'dismissed')
    order by listing.id limit {batch_size}
    """)
}
