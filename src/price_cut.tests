import server/scenarios { TestClient }
import server/two_worlds
import ./helpers {
  agent, buyer, inbox_of, list_home, revise, search_body, search_up_to, with_server,
}

with scenarios

fn more_buyers(client: TestClient, listing_id: Int, price: Int) -> Int {
  client.get("/listings/{listing_id}/reach?price={price}").int_at("more_buyers")
}

test "a cut counts each buyer once, and only those who'd be told of it" {
  with_server(() => {
    (ann, bo, cy, di, al) = (buyer("ann"), buyer("bo"), buyer("cy"), buyer("di"), agent("al"))
    id = list_home(al, 500_000)
    _ = (search_up_to(ann, 450_000), search_up_to(ann, 460_000))
    _ = (search_up_to(bo, 450_000), search_up_to(bo, 500_000))  // Bo is reached already.
    _ = search_up_to(cy, 449_999)
    expect di.patch("/searches/{search_up_to(di, 450_000)}", `{"min_bedrooms":4}`).status() == 200

    expect [500_000, 465_000, 450_000, 1].map(price => more_buyers(al, id, price)) == [0, 0, 1, 2]
    expect al.get("/listings/{id}").int_at("price") == 500_000 and inbox_of(ann).is_empty()

    revise(al, id, `{"price":450000}`)
    expect [ann, bo, cy, di].map(client => inbox_of(client).size) == [1, 0, 0, 0]
  })
}

test "the reply has only the count, and the prices that were compared" {
  with_server(() => {
    (ann, al) = (buyer("ann"), agent("al"))
    _ = search_up_to(ann, 450_000)
    expect al.get("/listings/{list_home(al, 499_900)}/reach?price=449900").body
      == `{"from_price":500000,"to_price":450000,"more_buyers":1}`
  })
}

test "only a listing's agent may ask, and only about a cut" {
  with_server(() => {
    al = agent("al")
    path = "/listings/{list_home(al, 500_000)}/reach"
    expect agent("bea").get("{path}?price=1").status() == 404
    expect buyer("ann").get("{path}?price=1").status() == 403
    for query in ["", "?price=0", "?price=500001"] { expect al.get(path + query).status() == 400 }
  })
}

test "an agent can't tell two budgets in one step apart, even by repricing the listing" {
  set_time_limit(5m)
  two_worlds.run(with_server, worlds => {
    (ann, al) = (buyer("ann"), agent("al"))
    id = list_home(al, 500_000)
    _ = worlds.secretly_either(
      owner: ann,
      outsiders: [al],
      () => ann.post("/searches", search_body(ann, 450_000)),
      () => ann.post("/searches", search_body(ann, 454_999)),
    )

    _ = more_buyers(al, id, 452_500)
    revise(al, id, `{"price":452500}`)
    _ = more_buyers(al, id, 400_000)
  })
}
