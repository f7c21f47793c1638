// Matching in reverse: from a listing to the buyers who want it. This is the only module that reads
// other people's searches and marks. It runs on an agent's behalf, so it gives out only a count.
import sql { Row }
import server/db { Tx }
import server/row
import ./access { Turn }
import ./area
import ./matching { Criteria, Home, Movement, SavedSearch, Tally }
import ./price_cut { Cut }
import ./watching { AlertKind }

// Adds an entry to the inbox of each buyer whose results the listing has entered or left, and
// alerts its watchers. It's in the listing's own transaction, so either all are saved or none is.
pub fn announce(edit tx: Tx, turn: Turn, listing_id: Int, before: Home?, after: Home) {
  claim deliver.calls.size <= 1
  claim every table: List<SavedSearch> {
    if succeeds and database_has(table, listing_id) {
      any deliver(_, _, _, news) returned _ {
        every id: Int { news.get(id) == matching.news_for(table, id, before, after) }
      }
    }
  }

  // The watchers are alerted once if the change calls for it, under the same number as the entries.
  spec due = if before is some(home) { watching.alert_for(home, after) } else { none }
  claim alert_watchers.calls.size <= if due is none { 0 } else { 1 }
  claim if succeeds and due is not none {
    any alert_watchers(_, _, watched_id, number, kind) returned _ {
      watched_id == listing_id and due == kind and deliver(change_id: number) returned _
    }
  }

  // Every change takes a number, even if nobody is told of it. Otherwise the gaps in one buyer's
  // numbers would show whether a price had met another buyer's budget. It's dated by the clock,
  // since `now()` is from before the wait for the turn.
  at = after.location.degrees()
  change_id = row.required(tx.execute_one<Int>("""
    insert into {access.changes_to_add(turn)}
      (at, listing_id, address, price, bedrooms, bathrooms, features, lat, lng, status)
    values (clock_timestamp(), {listing_id}, {after.address}, {after.price}, {after.bedrooms},
      {after.bathrooms}, {after.features}::text[], {at.lat}, {at.lng}, {after.status})
    returning id
    """))

  news = tally_candidates(edit tx, listing_id, before, after).news()
  deliver(edit tx, turn, change_id, news)

  if before is some(home) and watching.alert_for(home, after) is some(kind) {
    alert_watchers(edit tx, turn, listing_id, change_id, kind)
  }
}

// The statement is sent even if there's no news, so that the agent can't time whether it was.
fn deliver(edit tx: Tx, turn: Turn, change_id: Int, news: Map<Int, Movement>) {
  tx.execute("""
    insert into {access.all_inboxes(turn)} (buyer_id, change_id, movement)
    select buyer_id, {change_id}, movement
    from unnest({news.keys()}::bigint[], {news.values()}::text[]) news (buyer_id, movement)
    """)
}

// A home that was never for sale has no old price, but nor can it have a watcher.
fn alert_watchers(edit tx: Tx, turn: Turn, listing_id: Int, change_id: Int, kind: AlertKind) {
  tx.execute("""
    insert into {access.all_alerts(turn)} (buyer_id, change_id, kind, old_price)
    select mark.buyer_id, {change_id}, {kind}, (
      select change.price from {access.changes_to_add(turn)}
      where (change.listing_id, change.id) < ({listing_id}, {change_id})
        and change.listing_id >= {listing_id} and change.status = 'for_sale'
      order by change.listing_id desc, change.id desc limit 1)
    from {access.all_marks()} where mark.listing_id = {listing_id} and mark.mark = 'watched'
    """)
}

// None if too few buyers are looking for a count to hide them.
pub fn count_buyers_gained(edit tx: Tx, listing_id: Int, cut: Cut) -> Int? {
  claim fails == has_lookup_failed()
  claim every table: List<SavedSearch> {
    if succeeds and database_has(table, listing_id) {
      (result is none) == price_cut.is_withheld(table, cut.before)
        and if result is some(count) {
          count == matching.buyers_gained(table, cut.before, cut.after).size()
        }
    }
  }

  // That lookup goes by budget, so the time to read what it finds would show a lone buyer's band.
  claim before look_up(_, _, _) { has_enough_buyers returned true }

  if cut.after.status is not :for_sale { return 0 }

  if not has_enough_buyers(edit tx, listing_id, cut.before) { return none }

  tally = tally_candidates(edit tx, listing_id, cut.before, cut.after)
  prove every table: List<SavedSearch> {
    if database_has(table, listing_id) {
      matching.buyers_gained(tally.searches, tally.before, tally.after)
        == matching.buyers_gained(table, cut.before, cut.after)
    }
  }

  tally.count_gained()
}

// A batch is this many searches, which bounds its memory and how long it holds a core.
const batch_size = 500

// Reads only the searches that might fit, and has the same news as if it had read them all.
fn tally_candidates(edit tx: Tx, listing_id: Int, before: Home?, after: Home) -> Tally {
  claim fails == has_lookup_failed()
  claim every table: List<SavedSearch> {
    if succeeds and database_has(table, listing_id) {
      every id: Int {
        matching.news_for(result.searches, id, result.before, result.after)
          == matching.news_for(table, id, before, after)
      }
    }
  }

  var tally = Tally(before, after)
  ids = look_up(edit tx, before else after, after)
  var done = 0
  while done < ids.size {
    invariant 0 <= done <= ids.size
    invariant identical(tally.before, before) and identical(tally.after, after)
    invariant not has_lookup_failed()
    invariant every table: List<SavedSearch> {
      if database_has(table, listing_id) { are_rows_with_ids(tally.searches, table, ids[..done]) }
    }

    end = min(done + batch_size, ids.size)
    tally.add(read_searches(edit tx, listing_id, ids[done..end]))
    done = end
  }

  tally
}

// Stops reading as soon as it has found enough. No budget affects which searches it reads.
fn has_enough_buyers(edit tx: Tx, listing_id: Int, home: Home) -> Bool {
  claim fails == has_lookup_failed()
  claim every table: List<SavedSearch> {
    if succeeds and database_has(table, listing_id) {
      result == (matching.audience_of(table, home).size() >= price_cut.min_audience)
    }
  }

  // Postgres's order changes when a search is edited, and the number of batches shouldn't.
  ids = look_up_audience(edit tx, home).sorted()
  var buyers = Set<Int>(), done = 0
  spec var seen: [SavedSearch] = []

  // A batch is read even if it's empty, so that the agent can't time whether anyone is looking.
  loop {
    invariant every id: Int { buyers.has(id) == matching.is_looking(seen, id, home) }
    invariant every table: List<SavedSearch> {
      if database_has(table, listing_id) { are_rows_with_ids(seen, table, ids[..done]) }
    }

    end = min(done + batch_size, ids.size)
    batch = read_searches(edit tx, listing_id, ids[done..end])
    buyers.add_all(matching.buyers_looking(batch, home))
    done = end

    spec seen = seen + batch
    prove every table: List<SavedSearch> {
      if database_has(table, listing_id) {
        buyers.size <= matching.audience_of(table, home).size()
          and if done == ids.size { buyers.size == matching.audience_of(table, home).size() }
      }
    } by {
      if database_has(table, listing_id) {
        audience_among_rows(buyers, seen, table, ids[..done], home)
      }
    }

    if buyers.size >= price_cut.min_audience { return true }
    if done == ids.size { return false }
  }
}

// Any of the searches give part of the audience, and those that the lookup finds give all of it.
proof fn audience_among_rows(
  buyers: Set<Int>,
  rows: [SavedSearch],
  table: [SavedSearch],
  ids: [Int],
  home: Home,
) {
  require are_rows_with_ids(rows, table, ids)
  require every id: Int { buyers.has(id) == matching.is_looking(rows, id, home) }

  claim buyers.size <= matching.audience_of(table, home).size()
  claim if finds_audience(ids, table, home) {
    buyers.size == matching.audience_of(table, home).size()
  }

  (found, whole) = (SpecSet.of(buyers.keys()), matching.audience_of(table, home))
  prove whole.has_all(found)
  prove if finds_audience(ids, table, home) { found.has_all(whole) }
}

// ## The three statements

// A proof can't see what a statement does, so this is what the claims assume, and only tests check.
// The table is every search, as it's read for this listing. It stands still during a turn, and
// during a query's snapshot.
pub spec fn database_has(table: [SavedSearch], listing_id: Int) -> Bool {
  every look_up(_, one, other) returned ids {
    every search in table {
      if passes_lookup(one, search.wanted) or passes_lookup(other, search.wanted) {
        ids.has(search.id)
      }
    }
  }
    and every look_up_audience(_, home) returned ids { finds_audience(ids, table, home) }
    and every read_searches(_, read_for, ids) returned rows {
      if read_for == listing_id { are_rows_with_ids(rows, table, ids) }
    }
}

// The least that `look_up_audience` has to find.
spec fn finds_audience(ids: [Int], table: [SavedSearch], home: Home) -> Bool {
  every search in table {
    if box_has(home, search.wanted) and matching.has_rooms_and_features(home, search.wanted) {
      ids.has(search.id)
    }
  }
}

// The least that `might_fit` has to find.
spec fn passes_lookup(home: Home, wanted: Criteria) -> Bool {
  box_has(home, wanted) and wanted.max_price >= home.price
}

spec fn box_has(home: Home, wanted: Criteria) -> Bool {
  area.lookup_box(wanted.area.value).has(home.location.degrees())
}

spec fn are_rows_with_ids(rows: [SavedSearch], table: [SavedSearch], ids: [Int]) -> Bool {
  every found in rows {
    any search in table { identical(search, found) }
  }
    and every search in table {
      if ids.has(search.id) {
        any found in rows { identical(search, found) }
      }
    }
}

pub spec fn has_lookup_failed() -> Bool {
  look_up failed _ or look_up_audience failed _ or read_searches failed _
}

data Candidates is Row { search_ids: List<Int>? }

// The ids come as one array. With a row for each, a few million would use up a request's memory.
fn look_up(edit tx: Tx, one: Home, other: Home) -> List<Int> {
  candidates = row.required(tx.one<Candidates>("""
    select array_agg(id) as search_ids from {access.all_searches()}
    where ({might_fit(one)}) or ({might_fit(other)})
    """))

  candidates.search_ids else []
}

// This only narrows the field too, and `matching.buyers_looking` decides.
fn look_up_audience(edit tx: Tx, home: Home) -> List<Int> {
  at = home.location.degrees()
  candidates = row.required(tx.one<Candidates>("""
    select array_agg(id) as search_ids from {access.all_searches()}
    where bounds && box(point({at.lng}, {at.lat})) and features <@ {home.features}::text[]
      and min_bedrooms <= {home.bedrooms} and min_bathrooms <= {home.bathrooms}
    """))

  candidates.search_ids else []
}

fn read_searches(edit tx: Tx, listing_id: Int, ids: [Int]) -> List<SavedSearch> {
  tx.all<SavedSearch>("""
    select search.*, exists (
      select 1 from {access.all_marks()}
      where mark.buyer_id = search.buyer_id and mark.listing_id = {listing_id}
        and mark.mark = 'dismissed') as has_dismissed
    from {access.all_searches()} where id = any({ids})
    """)
}

// This only narrows the field, by an index. `matching.fits` decides. It takes in every budget in
// the price's band, or the time to read what it finds would show which side of the price a budget
// is on.
fn might_fit(home: Home) -> sql.Fragment<SavedSearch> {
  (at, least_budget) = (home.location.degrees(), price_cut.band_start(home.price))
  "bounds && box(point({at.lng}, {at.lat})) and max_price >= {least_budget}"
}
