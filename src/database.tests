// What the database refuses by itself. No route sends these statements, but a later one might.
import sql
import server/scenarios
import server/test_db
import ./helpers { agent, buyer, list_home, revise, search_up_to, with_server }

with scenarios

// Runs the statement in a transaction, and returns why the database refused it.
fn refusal_of(statement: Sql) -> Text {
  with db.Pool = db.new_pool(), db.Db = test_db.of_scene() {
    db.transaction(tx => tx.execute(db.unchecked(statement))) catch e { return "{e}" }
  }

  "it was saved"
}

test "a listing can't be written without being announced" {
  with_server(() => {
    al = agent("al")
    revise(al, list_home(al, 500_000), `{"price":400000}`)
    writes: List<Sql> = [
      "update listing set address = 'x'",
      "update listing set price = 500000",  // An earlier change had this price.
      "update listing set bedrooms = 9",
      "update listing set bathrooms = 9",
      "update listing set features = array['garden', 'pool']",
      "update listing set features = array[]::text[]",
      "update listing set lat = lat + 0.000001",
      "update listing set lng = lng + 0.000001",
      "update listing set status = 'sold'",
      "insert into listing values (2, 2, 'x', 1, 1, 1, array['x'], 0, 0, 'for_sale')",
      "delete from change",
    ]

    for write in writes { expect refusal_of(write).contains("listing_is_as_announced") }

    expect refusal_of("with gone as (delete from change) delete from listing")
      .contains("listing_is_never_deleted")
  })
}

test "a revision may list the same features in another order" {
  with_server(() => {
    al = agent("al")
    id = list_home(al, 400_000)
    for features in [`["a","b"]`, `["b","a"]`, `["b","a","c"]`] {
      revise(al, id, "\{\"features\":{features}}")
    }
  })
}

test "a buyer can't be given a second entry for one change" {
  with_server(() => {
    _ = (search_up_to(buyer("ann"), 400_000), list_home(agent("al"), 400_000))
    expect refusal_of("insert into inbox_entry select buyer_id, change_id, 'left' from inbox_entry")
      == "it already exists"
  })
}

test "a search can't be saved with a box that misses some of its area" {
  with_server(() => {
    _ = search_up_to(buyer("ann"), 400_000)
    writes: List<Sql> = [
      "update search set area = replace(area, '52', '52.000001')",
      "update search set bounds = box(point(-0.999999, 51), point(1, 52))",
      "update search set bounds = box(point(-1, 51.000001), point(1, 52))",
      "update search set bounds = box(point(-1, 51), point(0.999999, 52))",
      """
        insert into search
        select 2, buyer_id, name, 1, 0, 0, features, area, box(point(51, -1), point(52, 1)) from search
        """,
    ]

    for write in writes { expect refusal_of(write).contains("bounds_cover_area") }
  })
}

test "a home that's off the market can't be given a new mark" {
  with_server(() => {
    (_, al) = (buyer("ann"), agent("al"))
    revise(al, list_home(al, 400_000), `{"status":"sold"}`)
    expect refusal_of("insert into mark values (2, 1, 'watched')").contains("new_mark_is_for_sale")
  })
}

test "a buyer can't be given a second alert for one change" {
  helpers.with_one_home((ann, _, al) => {
    helpers.set_mark(ann, 1, "watched")
    revise(al, 1, `{"price":1}`)
    expect refusal_of("insert into alert select buyer_id, change_id, 'off_market', 2 from alert")
      == "it already exists"
  })
}
