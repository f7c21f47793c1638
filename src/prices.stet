// Buyers read a home's price history, which is worked out from the listing's saved changes.
import error
import json { Json }
import sql { Row }
import server/db { Tx }
import server/http
import server/row_ids { Id }
import server/verbs { Verbs }
import ./access { Buyer, Identity, Listings }
import ./inbox { Wanted }
import ./marks
import ./matching { Price }

pub fn add_routes(edit router: http.Router<Identity>) {
  router.query("GET /homes/:listing_id/prices", show_history)
}

data NewPrice is Json, Row { number: Int, at: Moment, price: Price }
data History is Json { items: List<NewPrice>, has_more: Bool }

fn show_history(buyer: Buyer, edit tx: Tx, listing_id: Id<Listings>, wanted: Wanted) -> History {
  // A home's prices are only read for a buyer who could mark it.
  claim before read_prices(_, read_id, _, _) { marks.may_mark(_, buyer, read_id) returned true }

  if not marks.may_mark(edit tx, buyer, listing_id) { fail error.not_found() }

  var items = read_prices(edit tx, listing_id, wanted.after, wanted.limit + 1)
  has_more = items.size > wanted.limit
  items.truncate(wanted.limit)
  History { items, has_more }
}

// A change is the agent's draft unless the home is for sale before or after it. Drafts are dropped
// before prices are compared, so that one can neither add an item nor hide one.
//
// A page is read from the last change that left the home for sale, up to `after`. That one is no
// draft, so nothing before it can affect the page.
fn read_prices(edit tx: Tx, listing_id: Id<Listings>, after: Int, limit: Int) -> List<NewPrice> {
  changes = access.changes()
  tx.all<NewPrice>("""
    select id as number, at, price from (
      select *, lag(price) over (order by listing_id, id) as price_before from (
        select *, lag(status) over (order by listing_id, id) as status_before
        from {changes}
        where (change.listing_id, change.id) >= ({listing_id}, coalesce((
            select offer.id from {changes} offer
            where (offer.listing_id, offer.id) <= ({listing_id}, {after})
              and offer.listing_id >= {listing_id} and offer.status = 'for_sale'
            order by offer.listing_id desc, offer.id desc limit 1), 0))
          and change.listing_id <= {listing_id}) edits
      where 'for_sale' in (status_before, status)) published
    where id > {after} and price is distinct from price_before
    order by listing_id, id limit {limit}
    """)
}
