// Matching in reverse: from a listing to the buyers who want it. This is the only module that reads
// other people's searches and marks. It runs on an agent's behalf, so it gives out only a count.
//
// Its two jobs are `announce` and `count_buyers_gained`, which have a part each. Both use the tally
// below. They're parts and not modules so that the functions that read searches stay private.
part audience/announcing, audience/counting, audience/lookups, audience/assumptions

import sql { Row }
import server/db { Tx }
import server/row
import ./access { Turn }
import ./area
import ./changes
import ./matching { Criteria, Home, Movement, SavedSearch, Tally }
import ./price_cut { Cut }
import ./watching { AlertKind }

// A batch is this many searches, which bounds its memory and how long it holds a core.
const batch_size = 500

// Reads only the searches that might fit, and has the same news as if it had read them all.
fn tally_candidates(edit tx: Tx, listing_id: Int, before: Home?, after: Home) -> Tally {
  claim fails == has_lookup_failed()
  claim every table: List<SavedSearch> {
    if succeeds and database_has(table, listing_id) {
      every id: Int {
        matching.news_for(result.searches, id, result.before, result.after)
          == matching.news_for(table, id, before, after)
      }
    }
  }

  var tally = Tally(before, after)
  ids = look_up_by_budget(edit tx, before else after, after)
  var done = 0
  while done < ids.size {
    invariant 0 <= done <= ids.size
    invariant identical(tally.before, before) and identical(tally.after, after)
    invariant not has_lookup_failed()
    invariant every table: List<SavedSearch> {
      if database_has(table, listing_id) { are_rows_with_ids(tally.searches, table, ids[..done]) }
    }

    end = min(done + batch_size, ids.size)
    tally.add(read_searches(edit tx, listing_id, ids[done..end]))
    done = end
  }

  tally
}
