// Buyers mark the homes that they're watching, and those that they've dismissed.
import error
import json { Json }
import sql { Row }
import server/db { Page, Tx }
import server/http
import server/owned
import server/row
import server/row_ids { Id }
import server/verbs { Verbs }
import ./access { Buyer, Identity, Listings }
import ./changes
import ./matching { Home }

pub fn add_routes(edit router: http.Router<Identity>) {
  router.read("GET /marks", list_marks)
  router.change("PUT /marks/:listing_id", mark_home)
  router.change("DELETE /marks/:listing_id", remove_mark)
}

type Mark = watched | dismissed
Mark is Json
Mark is Row

data MarkedHome is Json, Row { listing_id: Id<Listings>, mark: Mark, home: Home }
MarkedHome is row_ids.Searchable { skip home }

// A home is shown as it was last for sale, or as the next change left it, which took it off the
// market. Any later change is the agent's draft, and so is the listing's own row.
// src/changes.stet says why the home's changes are asked for as a range.
fn marked_homes(buyer: Buyer) -> sql.Rows<MarkedHome> {
  last_offer = changes.last_offer<MarkedHome>("mark.listing_id")
  """
    select mark.listing_id, mark.mark, address, price, bedrooms, bathrooms, features, lat, lng, status
    from {access.own_marks(buyer)} cross join lateral (
      select * from (
        select * from {access.changes()}
        where (change.listing_id, change.id) >= (mark.listing_id, (
            select offer.id from {access.offers()} offer {last_offer}))
          and change.listing_id <= mark.listing_id
        order by change.listing_id, change.id limit 2) published
      order by published.id desc limit 1) home
    """
}

data Filter is http.Query { mark: Mark? = none }

fn list_marks(buyer: Buyer, filter: Filter, paging: owned.Wanted<100>) -> Page<MarkedHome> {
  var homes = marked_homes(buyer)
  if filter.mark is some(mark) { homes = homes.where("mark = {mark}") }
  db.page<MarkedHome>(homes, "listing_id", paging.page())
}

// This also decides who may read the home's price history.
pub fn may_mark(edit tx: Tx, buyer: Buyer, listing_id: Id<Listings>) -> Bool {
  row.required(tx.one<Bool>("""
    select exists (select 1 from {access.listings_for_sale(buyer)} where id = {listing_id})
      or exists (select 1 from {access.own_marks(buyer)} where listing_id = {listing_id})
    """))
}

data NewMark is Json { mark: Mark }

fn mark_home(buyer: Buyer, edit tx: Tx, listing_id: Id<Listings>, new: NewMark) -> MarkedHome {
  marks = access.marks_to_change(buyer, access.take_turn(edit tx, buyer.identity))
  if not may_mark(edit tx, buyer, listing_id) { fail error.not_found() }

  tx.execute("""
    insert into {marks} (listing_id, mark) values ({listing_id}, {new.mark})
    on conflict (buyer_id, listing_id) do update set mark = excluded.mark
    """)

  homes = marked_homes(buyer)
  row.required(tx.one<MarkedHome>("select * from {homes} marked where listing_id = {listing_id}"))
}

fn remove_mark(buyer: Buyer, edit tx: Tx, listing_id: Id<Listings>) {
  marks = access.marks_to_change(buyer, access.take_turn(edit tx, buyer.identity))
  tx.must_change("delete from {marks} where listing_id = {listing_id}")
}
