import sql
import server/scenarios
import ./helpers {
  agent, announced, buyer, inbox_of, list_home, results_of, revise, search_up_to, with_server,
}

with scenarios

test "a new search shows the homes that already fit, and leaves the inbox empty" {
  with_server(() => {
    (ann, al, bea) = (buyer("ann"), agent("al"), agent("bea"))
    _ = (list_home(al, 300_000), list_home(bea, 400_000), list_home(al, 400_001))
    revise(al, list_home(al, 300_000), `{"status":"withdrawn"}`)
    revise(al, list_home(al, 300_000), `{"location":{"lat":51.9,"lng":0.9}}`)
    expect results_of(ann).is_empty()

    (cheap, _) = (search_up_to(ann, 300_000), search_up_to(ann, 400_000))
    expect results_of(ann) == [1, 2]
    expect results_of(ann, "?search_id={cheap}") == [1]
    expect inbox_of(ann).is_empty()
    expect buyer("bo").get("/results?search_id={cheap}").status() == 404
  })
}

test "a page of results reaches past whole batches of homes that don't fit" {
  // Only every 501st has a garden.
  homes: Sql = """
    insert into listing (agent_id, address, price, bedrooms, bathrooms, features, lat, lng, status)
    select 1, 'x', 1, 3, 2, array[case when n % 501 = 0 then 'garden' else 'yard' end],
      51.5, 0, 'for_sale'
    from generate_series(1, 1600) n
    """

  helpers.with_rows([announced(homes)], () => {
    ann = buyer("ann")
    _ = search_up_to(ann, 1)
    expect results_of(ann, "?limit=2") == [501, 1002]
    next = ann.get("/results?limit=2").text_at("next")
    expect results_of(ann, "?limit=2&after={next}") == [1503]
    expect not ann.get("/results?limit=3").body.contains(`"next":"`)
  })
}

test "a page that ends early says where to go on" {
  homes: Sql = """
    insert into listing (agent_id, address, price, bedrooms, bathrooms, features, lat, lng, status)
    select 1, 'x', 1, 3, 2, array[case when n in (10000, 10001) then 'garden' else 'yard' end],
      51.5, 0, 'for_sale'
    from generate_series(1, 10001) n
    """

  helpers.with_rows([announced(homes)], () => {
    ann = buyer("ann")
    _ = search_up_to(ann, 1)
    expect results_of(ann) == [10_000]
    expect results_of(ann, "?after={ann.get("/results").text_at("next")}") == [10_001]
  })
}

// A run of homes with ids in a row. It starts near a multiple of `stretch_size` if it can.
data Run { stretch: Small, offset: Small, size: RunSize, kind: Kind }
type Small = Int where 0 <= it <= 2

table RunSize | count: Int {
  one         | 1
  a_batch     | batch_size
  more        | batch_size + 1
}

table Kind   | price: Int | lat: F64 | status: Str {
  fitting    | 1          | 51.5     | "for_sale"
  dismissed  | 1          | 51.5     | "for_sale"
  only_boxed | 1          | 51.9     | "for_sale"
  too_dear   | 2          | 51.5     | "for_sale"
  far_away   | 1          | 10.0     | "for_sale"
  sold       | 1          | 51.5     | "sold"
}

type Runs = List<Run> where it.size <= 4

test "however homes are spread over the ids, the pages have just those that fit" (runs: Runs) {
  set_time_limit(5m)
  var inserts = List<Sql>(), fitting = List<Int>(), dismissed = List<Int>(), last = 0
  for run in runs.sorted_by(one => one.stretch) {
    first = max(last + 1, run.stretch * stretch_size + run.offset - 1)
    last = first + run.size.count - 1
    inserts.push(announced("""
      insert into listing
      select id, 1, 'x', {run.kind.price}, 3, 2, array['garden'], {run.kind.lat}, 0.3, {run.kind.status}
      from generate_series({first}::bigint, {last}) id
      """))

    for id in first..=last {
      if run.kind is :fitting { fitting.push(id) }
      if run.kind is :dismissed { dismissed.push(id) }
    }
  }

  // With 50 searches, a long run is too many to look up.
  inserts.push(helpers.crowd(1, "1", searches_each: each(1, 50)))
  inserts.push("insert into mark select 2, unnest({dismissed}::bigint[]), 'dismissed'")

  helpers.with_rows(inserts, () => {
    ann = helpers.token_for(helpers.admin(), 2)
    var found = List<Int>(), after = "0"
    loop {
      reply = ann.get("/results?after={after}")
      found += helpers.ints_in(reply, "id")
      if not reply.body.contains(`"next":"`) { break }
      after = reply.text_at("next")
    }

    expect found == fitting
    for last_id in [Int.max_value() - 1, Int.max_value()] {
      expect ann.get("/results?after={last_id}").body == `{"items":[]}`
    }
  })
}
