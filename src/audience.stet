// Matching in reverse: from a listing to the buyers who want it. This is the only module that reads
// other people's searches, and it runs on an agent's behalf, so it gives out nothing but a count.
import sql { Row }
import server/db { Tx }
import server/row
import ./access { Turn }
import ./matching { Home, Movement, SavedSearch }
import ./price_cut { Cut }

data NewEntry is Row { buyer_id: Int, change_id: Int, movement: Movement }

// Adds an entry to the inbox of each buyer whose results the listing has entered or left. It's in
// the listing's own transaction, so either both are saved or neither is.
pub fn announce(edit tx: Tx, turn: Turn, listing_id: Int, before: Home?, after: Home) {
  // Every change takes a number, even if nobody is told of it. Otherwise the gaps in one buyer's
  // numbers would show whether a price had met another buyer's budget.
  at = after.location.degrees()
  change_id = row.required(tx.execute_one<Int>("""
    insert into {access.changes_to_add(turn)}
      (listing_id, address, price, bedrooms, bathrooms, features, lat, lng, status)
    values ({listing_id}, {after.address}, {after.price}, {after.bedrooms}, {after.bathrooms},
      {after.features}::text[], {at.lat}, {at.lng}, {after.status})
    returning id
    """))

  var entries = List<NewEntry>()
  each_batch_of_candidates(edit tx, before, after, searches => {
    for buyer_id, movement in matching.news(searches, before, after) {
      entries.push(NewEntry { buyer_id, change_id, movement })
    }
  })

  _ = tx.insert_all(access.all_inboxes(turn), entries)
}

pub fn count_buyers_gained(edit tx: Tx, cut: Cut) -> Int {
  var count = 0
  each_batch_of_candidates(edit tx, cut.before, cut.after, searches => {
    count += cut.buyers_gained(searches).size
  })

  count
}

// A batch is about this many searches, which bounds its memory and how long it holds a core.
const batch_size = 500

data Candidates is Row { search_ids: List<Int> }

// Calls `use` with every search that fits either home, and some that don't. All of one buyer's are
// in the same batch.
fn each_batch_of_candidates(edit tx: Tx, before: Home?, after: Home, use: fn([SavedSearch])) {
  searches = access.all_searches()
  buyers = tx.all<Candidates>("""
    select array_agg(id) as search_ids from {searches}
    where ({might_fit(before else after)}) or ({might_fit(after)})
    group by buyer_id
    """)

  var ids = List<Int>()
  for index, buyer in buyers {
    ids.extend(buyer.search_ids)
    if ids.size >= batch_size or index == buyers.size - 1 {
      use(tx.all<SavedSearch>("select * from {searches} where id = any({ids})"))
      ids.clear()
    }
  }
}

// This only narrows the field, by an index. `matching.fits` decides.
fn might_fit(home: Home) -> sql.Fragment<SavedSearch> {
  at = home.location.degrees()
  "bounds && box(point({at.lng}, {at.lat})) and max_price >= {home.price}"
}
