// Buyers read a home's price history, which is worked out from the listing's saved changes.
import error
import json { Json }
import sql { Row }
import server/db { Tx }
import server/http
import server/row_ids { Id }
import server/verbs { Verbs }
import ./access { Buyer, Identity, Listings }
import ./inbox { Wanted }
import ./marks
import ./matching { Price }

pub fn add_routes(edit router: http.Router<Identity>) {
  router.query("GET /homes/:listing_id/prices", show_history)
}

data NewPrice is Json, Row { number: Int, at: Moment, price: Price }
data History is Json { items: List<NewPrice>, has_more: Bool }

fn show_history(buyer: Buyer, edit tx: Tx, listing_id: Id<Listings>, wanted: Wanted) -> History {
  // A home's prices are only read for a buyer who could mark it.
  claim before read_prices(_, read_id, _, _) { marks.may_mark(_, buyer, read_id) returned true }

  if not marks.may_mark(edit tx, buyer, listing_id) { fail error.not_found() }

  var items = read_prices(edit tx, listing_id, wanted.after, wanted.limit + 1)
  has_more = items.size > wanted.limit
  items.truncate(wanted.limit)
  History { items, has_more }
}

// A change is the agent's draft unless the home is for sale before or after it. Drafts are dropped
// before prices are compared, so that one can neither add an item nor hide one.
//
// A page is read from the last change that left the home for sale, up to `after`. That one is no
// draft, so nothing before it can affect the page.
fn read_prices(edit tx: Tx, listing_id: Id<Listings>, after: Int, limit: Int) -> List<NewPrice> {
  changes = access.changes().where("listing_id = {listing_id}")
  tx.all<NewPrice>("""
    select id as number, at, price from (
      select id, at, price, lag(price) over (order by id) as price_before from (
        select id, at, price, status, lag(status) over (order by id) as status_before
        from {changes} where change.id >= (
          select coalesce(max(offer.id), 0) from {changes} offer
          where offer.status = 'for_sale' and offer.id <= {after})) edits
      where 'for_sale' in (status_before, status)) published
    where id > {after} and price is distinct from price_before
    order by id limit {limit}
    """)
}
