import json
import tasks
import server/scenarios { set_peer, wait }
import server/two_worlds
import ./helpers { agent, buyer, inbox_of, list_home, revise, search_up_to, with_server }

with scenarios

test "a buyer is told when a home enters or leaves their results, and of no other edit" {
  with_server(() => {
    (ann, bo, al) = (buyer("ann"), buyer("bo"), agent("al"))
    _ = (search_up_to(ann, 400_000), search_up_to(bo, 300_000))
    id = list_home(al, 400_001)
    for patch in [
      `{"price":400000}`,  // enters
      `{"price":400000}`,
      `{"price":390000,"bedrooms":4,"address":"2 Oak Lane"}`,
      `{"features":["pool"]}`,  // leaves
      `{"price":380000}`,
      `{"features":["pool","garden"]}`,       // enters
      `{"location":{"lat":51.9,"lng":0.9}}`,  // leaves the triangle, but not its bounds
      `{"location":{"lat":52,"lng":0}}`,      // enters, at a corner
      `{"status":"sold"}`,                    // leaves
    ] {
      revise(al, id, patch)
    }

    expect inbox_of(ann) == ["entered 1", "left 1", "entered 1", "left 1", "entered 1", "left 1"]
    expect inbox_of(bo).is_empty()
  })
}

test "a home that fits several of a buyer's searches makes one entry" {
  with_server(() => {
    (ann, al) = (buyer("ann"), agent("al"))
    for max_price in [400_000, 400_000, 500_000] { _ = search_up_to(ann, max_price) }
    id = list_home(al, 400_000)
    revise(al, id, `{"price":450000}`)
    expect inbox_of(ann) == ["entered 1"]

    revise(al, id, `{"status":"withdrawn"}`)
    expect inbox_of(ann) == ["entered 1", "left 1"]
  })
}

test "a home that moves from one of a buyer's areas to another makes no entry" {
  with_server(() => {
    (ann, al) = (buyer("ann"), agent("al"))
    (_, moved) = (search_up_to(ann, 400_000), search_up_to(ann, 400_000))
    sydney = `{"area":[{"lat":-34,"lng":151},{"lat":-34,"lng":152},{"lat":-33,"lng":151}]}`
    expect ann.patch("/searches/{moved}", sydney).status() == 200

    revise(al, list_home(al, 400_000), `{"location":{"lat":-33.9,"lng":151.2}}`)
    expect inbox_of(ann) == ["entered 1"]
  })
}

test "an entry shows the listing as that change left it" {
  with_server(() => {
    (ann, al) = (buyer("ann"), agent("al"))
    _ = search_up_to(ann, 400_000)
    revise(al, list_home(al, 400_000), `{"price":500000}`)

    first = ann.get("/inbox?limit=1")
    expect first.int_at("items.0.home.price") == 400_000 and first.json_at("has_more") == "true"
    expect first.is_time_near("items.0.at", 0s)
    rest = ann.get("/inbox?limit=1&after={first.int_at("items.0.number")}")
    expect rest.int_at("items.0.home.price") == 500_000 and rest.json_at("has_more") == "false"
  })
}

test "a buyer clears what they've collected, and nothing else" {
  with_server(() => {
    (ann, bo, al) = (buyer("ann"), buyer("bo"), agent("al"))
    _ = (search_up_to(ann, 400_000), search_up_to(bo, 400_000), list_home(al, 400_000))
    collected = ann.get("/inbox").int_at("items.0.number")
    _ = list_home(al, 400_000)

    expect ann.delete("/inbox").status() == 400
    expect ann.delete("/inbox?through={collected}").status() == 204
    expect inbox_of(ann) == ["entered 2"]
    expect inbox_of(bo) == ["entered 1", "entered 2"]
  })
}

test "an entry's number doesn't show whether another buyer was told of an earlier change" {
  set_time_limit(5m)
  two_worlds.run(with_server, worlds => {
    (ann, bo, al) = (buyer("ann"), buyer("bo"), agent("al"))
    _ = search_up_to(bo, 100_000)
    _ = worlds.secretly_either(
      owner: ann,
      outsiders: [bo],
      () => ann.post("/searches", helpers.search_body(ann, 400_000)),
      () => ann.post("/searches", helpers.search_body(ann, 399_999)),
    )

    revise(al, list_home(al, 400_000), `{"price":100000}`)
  })
}

test "the entries' times are in order, even if one change overtakes another" {
  with_server(() => {
    (ann, al, bea) = (buyer("ann"), agent("al"), agent("bea"))
    _ = search_up_to(ann, 400_000)
    _ = tasks.map([al, bea], client => list_home(client, 500_000))  // This opens two connections.

    // Al starts first, but his key costs him a trip to the database before he asks for the turn.
    set_peer("sql", :slow(100ms))
    _ = tasks.all(
      () => list_home(al.with_header("idempotency-key", "k"), 400_000),
      () => {
        wait(10ms)
        list_home(bea, 399_000)
      },
    )

    inbox = ann.get("/inbox")
    expect [0, 1].map(i => inbox.int_at("items.{i}.home.price")) == [399_000, 400_000]
    times = [0, 1].map(i => json.decode<Moment>(inbox.json_at("items.{i}.at")))
    expect times.is_sorted()
  })
}
