// What an edit saves besides its listing: the change itself, inbox entries and alerts.
part of audience

// Adds an entry to the inbox of each buyer whose results the listing has entered or left, and
// alerts its watchers. It's in the listing's own transaction, so either all are saved or none is.
pub fn announce(edit tx: Tx, turn: Turn, listing_id: Int, before: Home?, after: Home) {
  claim deliver.calls.size <= 1
  claim every table: List<SavedSearch> {
    if succeeds and database_has(table, listing_id) {
      any deliver(_, _, _, news) returned _ {
        every id: Int { news.get(id) == matching.news_for(table, id, before, after) }
      }
    }
  }

  // The watchers are alerted once if the change calls for it, under the same number as the entries.
  spec due = if before is some(home) { watching.alert_for(home, after) } else { none }
  claim alert_watchers.calls.size <= if due is none { 0 } else { 1 }
  claim if succeeds and due is not none {
    any alert_watchers(_, _, watched_id, number, kind) returned _ {
      watched_id == listing_id and due == kind and deliver(change_id: number) returned _
    }
  }

  change_id = save_change(edit tx, turn, listing_id, after)
  news = tally_candidates(edit tx, listing_id, before, after).news()
  deliver(edit tx, turn, change_id, news)

  if before is some(home) and watching.alert_for(home, after) is some(kind) {
    alert_watchers(edit tx, turn, listing_id, change_id, kind)
  }
}

// Every change takes a number, even if nobody is told of it. Otherwise the gaps in one buyer's
// numbers would show whether a price had met another buyer's budget. It's dated by the clock,
// since `now()` is from before the wait for the turn.
fn save_change(edit tx: Tx, turn: Turn, listing_id: Int, home: Home) -> Int {
  at = home.location.degrees()
  row.required(tx.execute_one<Int>("""
    insert into {access.changes_to_add(turn)}
      (at, listing_id, address, price, bedrooms, bathrooms, features, lat, lng, status)
    values (clock_timestamp(), {listing_id}, {home.address}, {home.price}, {home.bedrooms},
      {home.bathrooms}, {home.features}::text[], {at.lat}, {at.lng}, {home.status})
    returning id
    """))
}

// The statement is sent even if there's no news, so that the agent can't time whether it was.
fn deliver(edit tx: Tx, turn: Turn, change_id: Int, news: Map<Int, Movement>) {
  tx.execute("""
    insert into {access.all_inboxes(turn)} (buyer_id, change_id, movement)
    select buyer_id, {change_id}, movement
    from unnest({news.keys()}::bigint[], {news.values()}::text[]) news (buyer_id, movement)
    """)
}

// A home that was never for sale has no old price, but nor can it have a watcher.
fn alert_watchers(edit tx: Tx, turn: Turn, listing_id: Int, change_id: Int, kind: AlertKind) {
  last_offer = changes.last_offer<AlertKind>("{listing_id}", up_to: change_id - 1)
  tx.execute("""
    insert into {access.all_alerts(turn)} (buyer_id, change_id, kind, old_price)
    select mark.buyer_id, {change_id}, {kind}, (
      select offer.price from {access.offers()} offer {last_offer})
    from {access.all_marks()} where mark.listing_id = {listing_id} and mark.mark = 'watched'
    """)
}
