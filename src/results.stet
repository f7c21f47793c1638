// Matching forward: the homes that fit a buyer's searches now.
import error
import sql { Row }
import server/db { Page, Tx }
import server/http
import server/row
import server/verbs { Verbs }
import ./access { Buyer, Identity, Listings, Searches }
import ./matching { Criteria }
import ./paging { PageQuery }
import ./publishing { Listing }

pub fn add_routes(edit router: http.Router<Identity>) {
  // With a time limit of their own, several long pages can be read at once.
  router.with(http.Options { time_limit: 30s }, slow => slow.query("GET /results", list_results))
}

data Filter is http.Query { search_id: Int? = none }

// A page is filled from candidates, which are the homes that SQL can't rule out. Of these four
// numbers, only `max_tested` can change a reply. The rest are for speed.
//
// Candidates are read this many at a time, which bounds how long a request holds its core. It's
// more than the largest page, so where most of them fit, one batch is enough.
const batch_size = 250

// A page ends early once it has tested this many candidates, and the next goes on from there.
const max_tested = 10_000

// Homes count as crowded while this many ids fill a batch, so while 1 in 80 is a candidate. It's
// also the most ids that are walked to find out that they aren't.
const stretch_size = 20_000

// A lookup by location gives up past this many homes. It's the same as `max_tested`, since a page
// pays for the whole lookup, and could test no more than that.
const max_looked_up = 10_000

fn list_results(buyer: Buyer, edit tx: Tx, filter: Filter, query: PageQuery) -> Page<Listing> {
  // Whatever `read_candidates` finds, no home is shown unless it fits a search.
  claim if succeeds {
    any read_criteria(_, _) returned asked {
      every listing in result.items {
        any each in asked { matching.fits(listing.home.value, each) }
      }
    }
  }

  var searches = access.own_searches(buyer)
  if filter.search_id is some(id) { searches = searches.where("id = {id}") }
  criteria = read_criteria(edit tx, searches)
  if criteria.is_empty() and filter.search_id is not none { fail error.not_found() }

  var page = OpenPage { criteria, limit: query.limit, last_tested: query.after }
  var scan = Scan { buyer, searches, after: query.after }
  scan.fill(edit tx, edit page)
  Page { items: page.items, next: if page.has_ended { "{page.last_tested}" } else { none } }
}

fn read_criteria(edit tx: Tx, searches: sql.Rows<Searches>) -> List<Criteria> {
  tx.all<Criteria>("select * from {searches}")
}

// ## Testing the candidates

// It has ended once the rest of the candidates are for the next page.
type OpenPage {
  criteria: List<Criteria>,
  limit: Int,
  last_tested: Int,
  tested_count: Int = 0,
  items: List<Listing> = [],
  has_ended: Bool = false,
}
  claim every listing in @items {
    any each in @criteria { matching.fits(listing.home.value, each) }
  }

fn OpenPage.add(edit self, take candidates: List<Listing>) {
  for listing in take candidates {
    id = listing.id.value
    if @criteria.any(each => matching.fits(listing.home.value, each)) {
      if @items.size == @limit {
        @has_ended = true
        return
      }

      @items.push(listing)
    }

    @last_tested = id
    @tested_count += 1
    if @tested_count == max_tested {
      @has_ended = true
      return
    }
  }
}

// ## Finding the candidates

// Reads candidates in order of id. It has read all of those up to `after`.
type Scan { buyer: read Buyer, searches: read sql.Rows<Searches>, after: Int }

// Where homes are crowded, it's quickest to walk the listings by id, and where they're few, to look
// them up by location. Postgres can't tell which it is. So a scan walks a stretch of ids at a time,
// until one doesn't fill a batch. It then looks the rest up, or walks on if there are too many.
fn Scan.fill(edit self, edit tx: Tx, edit page: OpenPage) {
  for_sale = access.listings_for_sale(@buyer)
  while not @is_finished(page) {
    stretch_end = @after.saturating_add(stretch_size)
    if @read_batch(edit tx, edit page, for_sale, stretch_end) is :short { break }
  }

  if @is_finished(page) { return }

  match look_up_nearby(edit tx, @buyer, @searches) {
    some(nearby) => for ids in nearby.filter(id => id > @after).chunks(batch_size) {
      _ = @read_batch(edit tx, edit page, for_sale.where("id = any({ids})"), ids[ids.size - 1])
      if page.has_ended { return }
    }
    none => while not @is_finished(page) {
      _ = @read_batch(edit tx, edit page, for_sale, Int.max_value())
    }
  }
}

fn Scan.is_finished(self, page: OpenPage) -> Bool { page.has_ended or @after == Int.max_value() }

type Batch = full | short

// Gives the page the next batch of candidates among these listings, with ids up to `end`.
fn Scan.read_batch(
  edit self,
  edit tx: Tx,
  edit page: OpenPage,
  listings: sql.Rows<Listings>,
  end: Int,
) -> Batch {
  in_range = listings.where("id > {@after} and id <= {end}")
  candidates = read_candidates(edit tx, @buyer, @searches, in_range)
  is_full = candidates.size == batch_size
  @after = if is_full { candidates[batch_size - 1].id.value } else { end }
  page.add(candidates)
  if is_full { :full } else { :short }
}

data Nearby is Row { listing_ids: List<Int>? }

// The ids of the homes in the searches' boxes, in order, or none if there are too many. A home
// counts once for each box that it's in. The offset has Postgres start from the searches.
fn look_up_nearby(edit tx: Tx, buyer: Buyer, searches: sql.Rows<Searches>) -> List<Int>? {
  nearby = row.required(tx.one<Nearby>("""
    select array_agg(id) as listing_ids from (
      select home.id from {searches} cross join lateral (
        select listing.id from {access.listings_for_sale(buyer)}
        where point(listing.lng, listing.lat) <@ search.bounds offset 0) home
      limit {max_looked_up + 1}) nearby
    """))

  ids = nearby.listing_ids else []
  if ids.size > max_looked_up { none } else { Set.of(ids).keys().sorted() }
}

// This leaves out dismissed homes. Otherwise it only narrows the field, and `matching.fits`
// decides.
//
// Most listings fail the quick tests in `when`, and so aren't tried against each search. The `case`
// also keeps Postgres to reading them by id.
fn read_candidates(
  edit tx: Tx,
  buyer: Buyer,
  searches: sql.Rows<Searches>,
  listings: sql.Rows<Listings>,
) -> List<Listing> {
  tx.all<Listing>("""
    with wanted as materialized (
      select bounds, max_price, min_bedrooms, min_bathrooms from {searches})
    select * from {listings}
    where case
      when listing.price <= (select max(max_price) from wanted)
        and listing.bedrooms >= (select min(min_bedrooms) from wanted)
        and listing.bathrooms >= (select min(min_bathrooms) from wanted)
        and point(listing.lng, listing.lat) <@ any(array(select bounds from wanted))
      then exists (
        select 1 from wanted
        where point(listing.lng, listing.lat) <@ wanted.bounds
          and listing.price <= wanted.max_price
          and listing.bedrooms >= wanted.min_bedrooms
          and listing.bathrooms >= wanted.min_bathrooms) end
      and not exists (
        select 1 from {access.own_marks(buyer)}
        where mark.listing_id = listing.id and mark.mark = 'dismissed')
    order by listing.id limit {batch_size}
    """)
}
