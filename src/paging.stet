// Inboxes, alerts and price histories are read in the order of their changes' numbers. A change
// gets its number during its turn, so none can turn up later behind one that a buyer has seen.
import error
import json { Json }
import server/http

// Results take this query too, where the number is a listing's id.
pub data PageQuery is http.Query { after: Int = 0, limit: Limit = 100 }
type Limit = Int where 1 <= it <= 100

pub data NumberedPage<T> { items: List<T>, has_more: Bool }
pub NumberedPage<T: Json> is Json

// `read_items` is given how many to read. That's one too many, to learn whether there are more.
pub fn read_page<T: Owned>(
  query: PageQuery,
  read_items: fn(Int) -> List<T> fails error.Error,
) -> NumberedPage<T> {
  var items = read_items(query.limit + 1)
  has_more = items.size > query.limit
  items.truncate(query.limit)
  NumberedPage { items, has_more }
}

// A buyer who clears items names the last that they have, so one that has come since isn't lost.
pub data Collected is http.Query { through: Int }
