// Buyers collect the homes that have entered or left their results.
import json { Json }
import sql { Row }
import server/db { Tx }
import server/http
import server/verbs { Verbs }
import ./access { Buyer, Identity }
import ./changes
import ./matching { Home, Movement }
import ./paging { Collected, NumberedPage, PageQuery }

pub fn add_routes(edit router: http.Router<Identity>) {
  router.read("GET /inbox", collect)
  router.change("DELETE /inbox", clear)
}

// `home` is the listing as that change left it.
data Entry is Json, Row { number: Int, movement: Movement, at: Moment, listing_id: Int, home: Home }

fn collect(buyer: Buyer, query: PageQuery) -> NumberedPage<Entry> {
  its_change = changes.numbered<Entry>("inbox_entry.change_id")
  paging.read_page(query, count => db.all<Entry>("""
    select inbox_entry.change_id as number, inbox_entry.movement, change.*
    from {access.own_inbox(buyer)} cross join lateral (
      select * from {access.changes()} {its_change}) change
    where inbox_entry.change_id > {query.after}
    order by inbox_entry.change_id limit {count}
    """))
}

fn clear(buyer: Buyer, edit tx: Tx, collected: Collected) {
  inbox = access.inbox_to_clear(edit tx, buyer)
  tx.execute("delete from {inbox} where change_id <= {collected.through}")
}
