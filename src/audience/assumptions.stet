// What the proofs assume of the statements in lookups.stet. A proof can't see what a statement
// does, so only tests check this.
part of audience

// The table is every search, as it's read for this listing. It stands still during a turn, and
// during a query's snapshot.
pub spec fn database_has(table: [SavedSearch], listing_id: Int) -> Bool {
  every look_up_by_budget(_, one, other) returned ids {
    every search in table {
      if passes_lookup(one, search.wanted) or passes_lookup(other, search.wanted) {
        ids.has(search.id)
      }
    }
  }
    and every look_up_at_any_budget(_, home) returned ids { finds_audience(ids, table, home) }
    and every read_searches(_, read_for, ids) returned rows {
      if read_for == listing_id { are_rows_with_ids(rows, table, ids) }
    }
}

// The least that `look_up_at_any_budget` has to find.
spec fn finds_audience(ids: [Int], table: [SavedSearch], home: Home) -> Bool {
  every search in table {
    if box_has(home, search.wanted) and matching.has_rooms_and_features(home, search.wanted) {
      ids.has(search.id)
    }
  }
}

// The least that `look_up_by_budget` has to find for each of its homes.
spec fn passes_lookup(home: Home, wanted: Criteria) -> Bool {
  box_has(home, wanted) and wanted.max_price >= home.price
}

spec fn box_has(home: Home, wanted: Criteria) -> Bool {
  area.lookup_box(wanted.area.value).has(home.location.degrees())
}

spec fn are_rows_with_ids(rows: [SavedSearch], table: [SavedSearch], ids: [Int]) -> Bool {
  every found in rows {
    any search in table { identical(search, found) }
  }
    and every search in table {
      if ids.has(search.id) {
        any found in rows { identical(search, found) }
      }
    }
}

pub spec fn has_lookup_failed() -> Bool {
  look_up_by_budget failed _ or look_up_at_any_budget failed _ or read_searches failed _
}
