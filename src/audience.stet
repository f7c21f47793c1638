// Matching in reverse: from a listing to the buyers who want it. This is the only module that reads
// other people's searches, and it runs on an agent's behalf, so it gives out nothing but a count.
import sql { Row }
import server/db { Tx }
import server/row
import ./access { Turn }
import ./area
import ./matching { Criteria, Home, Movement, SavedSearch, Tally }
import ./price_cut { Cut }

// Adds an entry to the inbox of each buyer whose results the listing has entered or left. It's in
// the listing's own transaction, so either both are saved or neither is.
pub fn announce(edit tx: Tx, turn: Turn, listing_id: Int, before: Home?, after: Home) {
  claim deliver.calls.size <= 1
  claim every table: List<SavedSearch> {
    if succeeds and database_has(table) {
      any deliver(_, _, _, news) returned _ {
        every id: Int { news.get(id) == matching.news_for(table, id, before, after) }
      }
    }
  }

  // Every change takes a number, even if nobody is told of it. Otherwise the gaps in one buyer's
  // numbers would show whether a price had met another buyer's budget. It's dated by the clock,
  // since `now()` is from before the wait for the turn.
  at = after.location.degrees()
  change_id = row.required(tx.execute_one<Int>("""
    insert into {access.changes_to_add(turn)}
      (at, listing_id, address, price, bedrooms, bathrooms, features, lat, lng, status)
    values (clock_timestamp(), {listing_id}, {after.address}, {after.price}, {after.bedrooms},
      {after.bathrooms}, {after.features}::text[], {at.lat}, {at.lng}, {after.status})
    returning id
    """))

  news = tally_candidates(edit tx, before, after).news()
  deliver(edit tx, turn, change_id, news)
}

// The statement is sent even if there's no news, so that the agent can't time whether it was.
fn deliver(edit tx: Tx, turn: Turn, change_id: Int, news: Map<Int, Movement>) {
  tx.execute("""
    insert into {access.all_inboxes(turn)} (buyer_id, change_id, movement)
    select buyer_id, {change_id}, movement
    from unnest({news.keys()}::bigint[], {news.values()}::text[]) news (buyer_id, movement)
    """)
}

pub fn count_buyers_gained(edit tx: Tx, cut: Cut) -> Int {
  claim fails == has_lookup_failed()
  claim every table: List<SavedSearch> {
    if succeeds and database_has(table) {
      result == matching.buyers_gained(table, cut.before, cut.after).size()
    }
  }

  tally = tally_candidates(edit tx, cut.before, cut.after)
  prove every table: List<SavedSearch> {
    if database_has(table) {
      matching.buyers_gained(tally.searches, tally.before, tally.after)
        == matching.buyers_gained(table, cut.before, cut.after)
    }
  }

  tally.count_gained()
}

// A batch is this many searches, which bounds its memory and how long it holds a core.
const batch_size = 500

// Reads only the searches that might fit, and has the same news as if it had read them all.
fn tally_candidates(edit tx: Tx, before: Home?, after: Home) -> Tally {
  claim fails == has_lookup_failed()
  claim every table: List<SavedSearch> {
    if succeeds and database_has(table) {
      every id: Int {
        matching.news_for(result.searches, id, result.before, result.after)
          == matching.news_for(table, id, before, after)
      }
    }
  }

  var tally = Tally(before, after)
  ids = look_up(edit tx, before else after, after)
  var done = 0
  while done < ids.size {
    invariant 0 <= done <= ids.size
    invariant identical(tally.before, before) and identical(tally.after, after)
    invariant not has_lookup_failed()
    invariant every table: List<SavedSearch> {
      if database_has(table) { are_rows_with_ids(tally.searches, table, ids[..done]) }
    }

    end = min(done + batch_size, ids.size)
    tally.add(read_searches(edit tx, ids[done..end]))
    done = end
  }

  tally
}

// ## The two statements

// A proof can't see what a statement does, so this is what the claims assume, and only tests check.
// The table stands still during a turn, and during a query's snapshot.
pub spec fn database_has(table: [SavedSearch]) -> Bool {
  every look_up(_, one, other) returned ids {
    every search in table {
      if passes_lookup(one, search.wanted) or passes_lookup(other, search.wanted) {
        ids.has(search.id)
      }
    }
  } and every read_searches(_, ids) returned rows { are_rows_with_ids(rows, table, ids) }
}

// The least that `might_fit` has to find.
spec fn passes_lookup(home: Home, wanted: Criteria) -> Bool {
  area.lookup_box(wanted.area.value).has(home.location.degrees()) and wanted.max_price >= home.price
}

spec fn are_rows_with_ids(rows: [SavedSearch], table: [SavedSearch], ids: [Int]) -> Bool {
  every found in rows {
    any search in table { identical(search, found) }
  }
    and every search in table {
      if ids.has(search.id) {
        any found in rows { identical(search, found) }
      }
    }
}

pub spec fn has_lookup_failed() -> Bool { look_up failed _ or read_searches failed _ }

data Candidates is Row { search_ids: List<Int>? }

// The ids come as one array. With a row for each, a few million would use up a request's memory.
fn look_up(edit tx: Tx, one: Home, other: Home) -> List<Int> {
  candidates = row.required(tx.one<Candidates>("""
    select array_agg(id) as search_ids from {access.all_searches()}
    where ({might_fit(one)}) or ({might_fit(other)})
    """))

  candidates.search_ids else []
}

fn read_searches(edit tx: Tx, ids: [Int]) -> List<SavedSearch> {
  tx.all<SavedSearch>("select * from {access.all_searches()} where id = any({ids})")
}

// This only narrows the field, by an index. `matching.fits` decides. It takes in every budget in
// the price's band, or the time to read what it finds would show which side of the price a budget
// is on.
fn might_fit(home: Home) -> sql.Fragment<SavedSearch> {
  (at, least_budget) = (home.location.degrees(), price_cut.band_start(home.price))
  "bounds && box(point({at.lng}, {at.lat})) and max_price >= {least_budget}"
}
