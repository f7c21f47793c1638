// The statements that find and read every buyer's searches. A lookup only narrows the field, and
// matching.stet decides. assumptions.stet has the least that each statement has to do.
part of audience

// The ids come as one array. With a row for each, a few million would use up a request's memory.
data Candidates is Row { search_ids: List<Int>? }

// The searches whose box has either home, and whose budget might cover it.
fn look_up_by_budget(edit tx: Tx, one: Home, other: Home) -> List<Int> {
  candidates = row.required(tx.one<Candidates>("""
    select array_agg(id) as search_ids from {access.all_searches()}
    where ({might_fit(one)}) or ({might_fit(other)})
    """))

  candidates.search_ids else []
}

// This takes in every budget in the price's band, or the time to read what it finds would show
// which side of the price a budget is on.
fn might_fit(home: Home) -> sql.Fragment<SavedSearch> {
  (at, least_budget) = (home.location.degrees(), price_cut.band_start(home.price))
  "bounds && box(point({at.lng}, {at.lat})) and max_price >= {least_budget}"
}

// The searches whose box has the home, and that ask for no rooms or features that it lacks.
fn look_up_at_any_budget(edit tx: Tx, home: Home) -> List<Int> {
  at = home.location.degrees()
  candidates = row.required(tx.one<Candidates>("""
    select array_agg(id) as search_ids from {access.all_searches()}
    where bounds && box(point({at.lng}, {at.lat})) and features <@ {home.features}::text[]
      and min_bedrooms <= {home.bedrooms} and min_bathrooms <= {home.bathrooms}
    """))

  candidates.search_ids else []
}

fn read_searches(edit tx: Tx, listing_id: Int, ids: [Int]) -> List<SavedSearch> {
  tx.all<SavedSearch>("""
    select search.*, exists (
      select 1 from {access.all_marks()}
      where mark.buyer_id = search.buyer_id and mark.listing_id = {listing_id}
        and mark.mark = 'dismissed') as has_dismissed
    from {access.all_searches()} where id = any({ids})
    """)
}
