// How to look changes up. A few listings may have nearly all of them, and if Postgres walks them by
// id, a request about any other home can time out. So leave it no such plan:
//
// - Ask for one listing's as a range of `(listing_id, id)`, in that order. Given `listing_id =`, or
//   a bound on `id` alone, it may look for them among every listing's.
// - To join them by id, use a lateral subquery with a limit, which it can't turn into a merge.
//
// The simpler forms give the same replies, so no scene can tell. test/other_homes_edits.py does.
//
// Each function gives the end of a subquery, since one that's whole couldn't name a column of the
// statement around it. `For` is any type that stands for that statement, such as its row.
import sql { Fragment }

pub type LastOffer<For> {}

// Follows `select … from {access.offers()} offer`. It finds the last change that left the listing
// for sale, among those numbered `up_to` or less.
pub fn last_offer<For: sql.Named>(
  listing_id: Fragment<For>,
  up_to: Int = Int.max_value(),
) -> Fragment<LastOffer<For>> {
  """
    where (offer.listing_id, offer.id) <= ({listing_id}, {up_to}) and offer.listing_id >= {listing_id}
    order by offer.listing_id desc, offer.id desc limit 1
    """
}

pub type Numbered<For> {}

// Follows `cross join lateral (select … from {access.changes()}`. It finds that one change.
pub fn numbered<For: sql.Named>(number: Fragment<For>) -> Fragment<Numbered<For>> {
  "where change.id = {number} limit 1"
}
