// Buyers collect the changes to the homes that they watch, as they do their inbox.
import json { Json }
import sql { Row }
import server/db { Tx }
import server/http
import server/verbs { Verbs }
import ./access { Buyer, Identity }
import ./changes
import ./matching { Home, Price }
import ./paging { Collected, NumberedPage, PageQuery }
import ./watching { AlertKind }

pub fn add_routes(edit router: http.Router<Identity>) {
  router.read("GET /alerts", collect)
  router.change("DELETE /alerts", clear)
}

// `home` is the listing as that change left it.
data Alert is Json, Row {
  number: Int,
  kind: AlertKind,
  at: Moment,
  listing_id: Int,
  old_price: Price,
  home: Home,
}

fn collect(buyer: Buyer, query: PageQuery) -> NumberedPage<Alert> {
  its_change = changes.numbered<Alert>("alert.change_id")
  paging.read_page(query, count => db.all<Alert>("""
    select alert.change_id as number, alert.kind, alert.old_price, change.*
    from {access.own_alerts(buyer)} cross join lateral (
      select * from {access.changes()} {its_change}) change
    where alert.change_id > {query.after}
    order by alert.change_id limit {count}
    """))
}

fn clear(buyer: Buyer, edit tx: Tx, collected: Collected) {
  alerts = access.alerts_to_clear(edit tx, buyer)
  tx.execute("delete from {alerts} where change_id <= {collected.through}")
}
