// Buyers save searches, change them and delete them.
import error
import format { Flat }
import json { Json }
import sql { Row }
import server/db { Page, Tx }
import server/http { Created }
import server/owned
import server/row
import server/row_ids { Id }
import server/verbs { Verbs }
import ./access { Buyer, Identity, Searches }
import ./area
import ./free_text { Name }
import ./matching { Criteria }

pub fn add_routes(edit router: http.Router<Identity>) {
  router.read("GET /searches", list_searches)
  router.read("GET /searches/:id", show_search)
  router.change("POST /searches", save_search)
  router.change("PATCH /searches/:id", change_search)
  router.change("DELETE /searches/:id", delete_search)
}

const max_searches_per_buyer = 50

// All that a buyer says in a search.
data Terms is Json, Row { name: Name, wanted: Flat<Criteria> }
data Search is Json, Row { id: Id<Searches>, terms: Flat<Terms> }

fn list_searches(buyer: Buyer, paging: owned.Wanted<100>) -> Page<Search> {
  db.page<Search>(access.own_searches(buyer), "id", paging.page())
}

fn show_search(buyer: Buyer, id: Id<Searches>) -> Search {
  error.found(db.find<Search>(access.own_searches(buyer), id))
}

fn save_search(buyer: Buyer, edit tx: Tx, terms: Terms) -> Created<Search> {
  free_text.validate("name", terms.name)
  searches = access.searches_to_change(buyer, access.take_turn(edit tx, buyer.identity))
  if row.required(tx.one<Int>("select count(*) from {searches}")) >= max_searches_per_buyer {
    fail error.conflict(
      "A buyer may keep {max_searches_per_buyer} searches. Delete one first.",
      code: "too_many_searches",
    )
  }

  wanted = terms.wanted.value
  Created(row.required(tx.execute_one<Search>("""
    insert into {searches} (name, max_price, min_bedrooms, min_bathrooms, features, area, bounds)
    values ({terms.name}, {wanted.max_price}, {wanted.min_bedrooms}, {wanted.min_bathrooms},
      {wanted.features}::text[], {wanted.area}, {bounds_of(wanted)})
    returning *
    """)))
}

fn change_search(
  buyer: Buyer,
  edit tx: Tx,
  id: Id<Searches>,
  body: http.Later<json.Doc>,
  patch: http.Patch<Terms>,
) -> Search {
  searches = access.searches_to_change(buyer, access.take_turn(edit tx, buyer.identity))
  before = error.found(tx.find<Search>(searches, id))
  terms = patch.applied_to(before.terms.value)
  free_text.validate_if_sent("name", body)

  after = Search { id, terms: Flat(terms) }
  tx.save(searches, before, after)
  tx.must_change("update {searches} set bounds = {bounds_of(terms.wanted.value)} where id = {id}")
  after
}

fn delete_search(buyer: Buyer, edit tx: Tx, id: Id<Searches>) {
  searches = access.searches_to_change(buyer, access.take_turn(edit tx, buyer.identity))
  tx.must_change("delete from {searches} where id = {id}")
}

type SqlBox {}

// An index on this column finds the searches that a home might fit.
fn bounds_of(wanted: Criteria) -> sql.Fragment<SqlBox> {
  area.LookupBox { low, high } = area.lookup_box(wanted.area.value)
  "box(point({low.lng}, {low.lat}), point({high.lng}, {high.lat}))"
}
