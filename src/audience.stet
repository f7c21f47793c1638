// Matching in reverse: from a listing to the buyers who want it. This is the only module that reads
// other people's searches, and it runs on an agent's behalf, so it gives out nothing but a count.
import sql { Row }
import server/db { Tx }
import server/row
import ./access { Turn }
import ./matching { Home, Movement, SavedSearch, Tally }
import ./price_cut { Cut }

data NewEntry is Row { buyer_id: Int, change_id: Int, movement: Movement }

// Adds an entry to the inbox of each buyer whose results the listing has entered or left. It's in
// the listing's own transaction, so either both are saved or neither is.
pub fn announce(edit tx: Tx, turn: Turn, listing_id: Int, before: Home?, after: Home) {
  // Every change takes a number, even if nobody is told of it. Otherwise the gaps in one buyer's
  // numbers would show whether a price had met another buyer's budget.
  at = after.location.degrees()
  change_id = row.required(tx.execute_one<Int>("""
    insert into {access.changes_to_add(turn)}
      (listing_id, address, price, bedrooms, bathrooms, features, lat, lng, status)
    values ({listing_id}, {after.address}, {after.price}, {after.bedrooms}, {after.bathrooms},
      {after.features}::text[], {at.lat}, {at.lng}, {after.status})
    returning id
    """))

  news = tally_candidates(edit tx, before, after).news()
  entries = news.map((buyer_id, movement) => NewEntry { buyer_id, change_id, movement })
  _ = tx.insert_all(access.all_inboxes(turn), entries)
}

pub fn count_buyers_gained(edit tx: Tx, cut: Cut) -> Int {
  tally_candidates(edit tx, cut.before, cut.after).count_gained()
}

// A batch is this many searches, which bounds its memory and how long it holds a core.
const batch_size = 500

// Tallies every search that fits either home, and some that don't.
fn tally_candidates(edit tx: Tx, before: Home?, after: Home) -> Tally {
  var tally = Tally(before, after)
  ids = look_up(edit tx, before else after, after)
  for batch in ids.chunks(batch_size) { tally.add(read_searches(edit tx, batch)) }
  tally
}

fn look_up(edit tx: Tx, one: Home, other: Home) -> List<Int> {
  tx.all<Int>(
    "select id from {access.all_searches()} where ({might_fit(one)}) or ({might_fit(other)})"
  )
}

fn read_searches(edit tx: Tx, ids: [Int]) -> List<SavedSearch> {
  tx.all<SavedSearch>("select * from {access.all_searches()} where id = any({ids})")
}

// This only narrows the field, by an index. `matching.fits` decides.
fn might_fit(home: Home) -> sql.Fragment<SavedSearch> {
  at = home.location.degrees()
  "bounds && box(point({at.lng}, {at.lat})) and max_price >= {home.price}"
}
