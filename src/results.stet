// Matching forward: the homes that fit a buyer's searches now.
import error
import sql
import server/db { Page, Tx }
import server/http
import server/verbs { Verbs }
import ./access { Buyer, Identity, Searches }
import ./matching { Criteria }
import ./publishing { Listing }

pub fn add_routes(edit router: http.Router<Identity>) {
  // With a time limit of their own, several long pages can be read at once.
  router.with(http.Options { time_limit: 30s }, slow => slow.query("GET /results", list_results))
}

type Limit = Int where 1 <= it <= 100

data Wanted is http.Query { search_id: Int? = none, after: Int = 0, limit: Limit = 100 }

// Listings are read and tested a batch at a time, which bounds how long a request holds its core.
// One that uses up its batches ends its page early, and the next page goes on from there.
const batch_size = 250
const max_batches = 40

fn list_results(buyer: Buyer, edit tx: Tx, wanted: Wanted) -> Page<Listing> {
  // Whatever the statement below finds, no home is shown unless it fits a search.
  claim if succeeds {
    any read_criteria(_, _) returned asked {
      every listing in result.items {
        any each in asked { matching.fits(listing.home.value, each) }
      }
    }
  }

  var searches = access.own_searches(buyer)
  if wanted.search_id is some(id) { searches = searches.where("id = {id}") }
  criteria = read_criteria(edit tx, searches)
  if criteria.is_empty() and wanted.search_id is not none { fail error.not_found() }

  var items = List<Listing>(), last_read = wanted.after
  for _ in 0..max_batches {
    // This leaves out dismissed homes. Otherwise it only narrows the field, and `matching.fits`
    // decides.
    candidates = tx.all<Listing>("""
      select * from {access.listings_for_sale(buyer)}
      where listing.id > {last_read} and exists (
        select 1 from {searches}
        where point(listing.lng, listing.lat) <@ search.bounds
          and listing.price <= search.max_price
          and listing.bedrooms >= search.min_bedrooms
          and listing.bathrooms >= search.min_bathrooms)
        and not exists (
          select 1 from {access.own_marks(buyer)}
          where mark.listing_id = listing.id and mark.mark = 'dismissed')
      order by listing.id limit {batch_size}
      """)

    for listing in candidates {
      if criteria.any(each => matching.fits(listing.home.value, each)) {
        if items.size == wanted.limit { return Page { items, next: "{last_read}" } }
        items.push(listing)
      }

      last_read = listing.id.value
    }

    if candidates.size < batch_size { return Page { items, next: none } }
  }

  Page { items, next: "{last_read}" }
}

fn read_criteria(edit tx: Tx, searches: sql.Rows<Searches>) -> List<Criteria> {
  tx.all<Criteria>("select * from {searches}")
}
