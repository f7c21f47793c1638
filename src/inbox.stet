// Buyers collect the homes that have entered or left their results.
import json { Json }
import sql { Row }
import server/db { Tx }
import server/http
import server/verbs { Verbs }
import ./access { Buyer, Identity }
import ./changes
import ./matching { Home, Movement }

pub fn add_routes(edit router: http.Router<Identity>) {
  router.read("GET /inbox", collect)
  router.change("DELETE /inbox", clear)
}

pub type Limit = Int where 1 <= it <= 100

pub data Wanted is http.Query { after: Int = 0, limit: Limit = 100 }

// `home` is the listing as that change left it.
data Entry is Json, Row { number: Int, movement: Movement, at: Moment, listing_id: Int, home: Home }
data Entries is Json { items: List<Entry>, has_more: Bool }

// Oldest first. A change gets its number during its turn, so none can turn up later behind one that
// the buyer has already seen.
fn collect(buyer: Buyer, wanted: Wanted) -> Entries {
  its_change = changes.numbered<Entry>("inbox_entry.change_id")
  var items = db.all<Entry>("""
    select inbox_entry.change_id as number, inbox_entry.movement, change.*
    from {access.own_inbox(buyer)} cross join lateral (
      select * from {access.changes()} {its_change}) change
    where inbox_entry.change_id > {wanted.after}
    order by inbox_entry.change_id limit {wanted.limit + 1}
    """)

  has_more = items.size > wanted.limit
  items.truncate(wanted.limit)
  Entries { items, has_more }
}

pub data Collected is http.Query { through: Int }

// The buyer names the last entry that they have, so one that has come since isn't lost.
fn clear(buyer: Buyer, edit tx: Tx, collected: Collected) {
  inbox = access.inbox_to_clear(edit tx, buyer)
  tx.execute("delete from {inbox} where change_id <= {collected.through}")
}
