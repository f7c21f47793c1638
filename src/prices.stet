// Buyers read a home's price history, which is worked out from the listing's saved changes.
import error
import json { Json }
import sql { Row }
import server/db { Tx }
import server/http
import server/row_ids { Id }
import server/verbs { Verbs }
import ./access { Buyer, Identity, Listings }
import ./changes
import ./marks
import ./matching { Price }
import ./paging { NumberedPage, PageQuery }

pub fn add_routes(edit router: http.Router<Identity>) {
  router.query("GET /homes/:listing_id/prices", show_history)
}

data NewPrice is Json, Row { number: Int, at: Moment, price: Price }

fn show_history(
  buyer: Buyer,
  edit tx: Tx,
  listing_id: Id<Listings>,
  query: PageQuery,
) -> NumberedPage<NewPrice> {
  // A home's prices are only read for a buyer who could mark it.
  claim before read_prices(_, read_id, _, _) { marks.may_mark(_, buyer, read_id) returned true }

  if not marks.may_mark(edit tx, buyer, listing_id) { fail error.not_found() }

  paging.read_page(query, count => read_prices(edit tx, listing_id, query.after, count))
}

// A page is read from the last offer up to `after`, since that has the price to compare with.
// The order is the subquery's. With one outside it, Postgres would plan to read every offer.
// src/changes.stet says why the home's offers are asked for as a range.
fn read_prices(edit tx: Tx, listing_id: Id<Listings>, after: Int, limit: Int) -> List<NewPrice> {
  offers = access.offers()
  last_offer = changes.last_offer<NewPrice>("{listing_id}", up_to: after)
  tx.all<NewPrice>("""
    select id as number, at, price from (
      select *, lag(price) over (order by listing_id, id) as price_before from {offers}
      where (change.listing_id, change.id) >= ({listing_id}, coalesce((
          select offer.id from {offers} offer {last_offer}), 0))
        and change.listing_id <= {listing_id}
      order by listing_id, id) offer
    where id > {after} and price is distinct from price_before
    limit {limit}
    """)
}
