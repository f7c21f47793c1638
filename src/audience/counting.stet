// How many more buyers a price cut would reach. Nothing here saves anything.
part of audience

// None if too few buyers are looking for a count to hide them.
pub fn count_buyers_gained(edit tx: Tx, listing_id: Int, cut: Cut) -> Int? {
  claim fails == has_lookup_failed()
  claim every table: List<SavedSearch> {
    if succeeds and database_has(table, listing_id) {
      (result is none) == price_cut.is_withheld(table, cut.before)
        and if result is some(count) {
          count == matching.buyers_gained(table, cut.before, cut.after).size()
        }
    }
  }

  // The time to read what a lookup by budget finds would show a lone buyer's band.
  claim before look_up_by_budget(_, _, _) { has_enough_buyers returned true }

  if cut.after.status is not :for_sale { return 0 }

  if not has_enough_buyers(edit tx, listing_id, cut.before) { return none }

  tally = tally_candidates(edit tx, listing_id, cut.before, cut.after)
  prove every table: List<SavedSearch> {
    if database_has(table, listing_id) {
      matching.buyers_gained(tally.searches, tally.before, tally.after)
        == matching.buyers_gained(table, cut.before, cut.after)
    }
  }

  tally.count_gained()
}

// Stops reading as soon as it has found enough. No budget affects which searches it reads.
fn has_enough_buyers(edit tx: Tx, listing_id: Int, home: Home) -> Bool {
  claim fails == has_lookup_failed()
  claim every table: List<SavedSearch> {
    if succeeds and database_has(table, listing_id) {
      result == (matching.audience_of(table, home).size() >= price_cut.min_audience)
    }
  }

  // Postgres's order changes when a search is edited, and the number of batches shouldn't.
  ids = look_up_at_any_budget(edit tx, home).sorted()
  var buyers = Set<Int>(), done = 0
  spec var seen: [SavedSearch] = []

  // A batch is read even if it's empty, so that the agent can't time whether anyone is looking.
  loop {
    invariant every id: Int { buyers.has(id) == matching.is_looking(seen, id, home) }
    invariant every table: List<SavedSearch> {
      if database_has(table, listing_id) { are_rows_with_ids(seen, table, ids[..done]) }
    }

    end = min(done + batch_size, ids.size)
    batch = read_searches(edit tx, listing_id, ids[done..end])
    buyers.add_all(matching.buyers_looking(batch, home))
    done = end

    spec seen = seen + batch
    prove every table: List<SavedSearch> {
      if database_has(table, listing_id) {
        buyers.size <= matching.audience_of(table, home).size()
          and if done == ids.size { buyers.size == matching.audience_of(table, home).size() }
      }
    } by {
      if database_has(table, listing_id) {
        audience_among_rows(buyers, seen, table, ids[..done], home)
      }
    }

    if buyers.size >= price_cut.min_audience { return true }
    if done == ids.size { return false }
  }
}

// Any of the searches give part of the audience, and those that the lookup finds give all of it.
proof fn audience_among_rows(
  buyers: Set<Int>,
  rows: [SavedSearch],
  table: [SavedSearch],
  ids: [Int],
  home: Home,
) {
  require are_rows_with_ids(rows, table, ids)
  require every id: Int { buyers.has(id) == matching.is_looking(rows, id, home) }

  claim buyers.size <= matching.audience_of(table, home).size()
  claim if finds_audience(ids, table, home) {
    buyers.size == matching.audience_of(table, home).size()
  }

  (found, whole) = (SpecSet.of(buyers.keys()), matching.audience_of(table, home))
  prove whole.has_all(found)
  prove if finds_audience(ids, table, home) { found.has_all(whole) }
}
