import server/scenarios { TestClient }
import server/test_db
import server/two_worlds
import ./helpers {
  agent, ask_about_cut, buyer, crowd, inbox_of, list_home, listing_body, more_buyers, onlookers,
  revise, search_body, search_up_to, trips_taken, with_five_onlookers, with_one_connection,
  with_server,
}
import ./matching { Status }

with scenarios

test "a cut counts each buyer once, and only those who'd be told of it" {
  with_five_onlookers(() => {
    (ann, bo, cy, di, al) = (buyer("ann"), buyer("bo"), buyer("cy"), buyer("di"), agent("al"))
    id = list_home(al, 500_000)
    _ = (search_up_to(ann, 450_000), search_up_to(ann, 460_000))
    _ = (search_up_to(bo, 450_000), search_up_to(bo, 500_000))  // Bo is reached already.
    _ = search_up_to(cy, 449_999)
    expect di.patch("/searches/{search_up_to(di, 450_000)}", `{"min_bedrooms":4}`).status() == 200

    expect [500_000, 465_000, 450_000, 1].map(price => more_buyers(al, id, price)) == [0, 0, 1, 2]
    expect al.get("/listings/{id}").int_at("price") == 500_000 and inbox_of(ann).is_empty()

    revise(al, id, `{"price":450000}`)
    expect [ann, bo, cy, di].map(client => inbox_of(client).size) == [1, 0, 0, 0]
  })
}

test "the reply has only the count, and the prices that were compared" {
  with_five_onlookers(() => {
    (ann, al) = (buyer("ann"), agent("al"))
    _ = search_up_to(ann, 450_000)
    expect ask_about_cut(al, list_home(al, 499_900), 449_900).body
      == `{"from_price":500000,"to_price":450000,"more_buyers":1}`
  })
}

test "only a listing's agent may ask, and only about a cut" {
  with_server(() => {
    al = agent("al")
    path = "/listings/{list_home(al, 500_000)}/reach"
    expect agent("bea").get("{path}?price=1").status() == 404
    expect buyer("ann").get("{path}?price=1").status() == 403
    for query in ["", "?price=0", "?price=500001"] { expect al.get(path + query).status() == 400 }
  })
}

// 300 buyers in London, with two at each thousand from 200,000 to 349,000.
fn with_crowd(scene: fn()) {
  helpers.with_rows([crowd(300, "200000 + id % 150 * 1000")], scene)
}

// Lists a home at one price and cuts it to the other. Returns how many buyers that told.
fn told_of_cut(client: TestClient, from: Int, to: Int) -> Int {
  revise(client, list_home(client, from), "\{\"price\":{to}}")
  test_db.rows("select 1 from inbox_entry where change_id = (select max(id) from change)").size
}

test "the count is for the rounded prices, so the real cut may reach more buyers or fewer" {
  with_crowd(() => {
    al = agent("al")
    for (from, to, counted, told) in [
      (305_000, 300_000, 10, 10),
      (305_000, 301_000, 0, 8),
      (301_000, 300_000, 10, 2),
      (312_000, 299_000, 30, 26),
    ] {
      expect more_buyers(al, list_home(al, from), to) == counted
      expect told_of_cut(al, from, to) == told
    }
  })
}

test "by halving, an agent finds the band of the only budget in reach, and nothing finer" {
  with_five_onlookers(() => {
    (ann, al) = (buyer("ann"), agent("al"))
    _ = search_up_to(ann, each(300_000, 302_345, 304_999))
    id = list_home(al, 1_000_000)
    var reached = 1, missed = 1_000_000
    while missed - reached > 1 {
      price = (reached + missed) / 2
      count = more_buyers(al, id, price)
      expect count is not none
      if count == 1 { reached = price } else { missed = price }
    }

    expect reached == 300_000
  })
}

// There are few bands, so that budgets and prices often share one.
type Band = Int where 60 <= it <= 62
type Offset = Int where 0 <= it <= 4999
type AskingPrice = Int where 300_000 <= it <= 320_000
type Discount = Int where 0 <= it <= 15_000
type Who = Int where 0 <= it <= 2

data Budget { who: Who, band: Band, offset: Offset, other_offset: Offset }
type Budgets = List<Budget> where it.size <= 5

test "no reply changes when budgets move within their bands" (budgets: Budgets, offset: Offset) {
  set_time_limit(2m)
  with_five_onlookers(() => {
    (buyers, al) = ([buyer("ann"), buyer("bo"), buyer("cy")], agent("al"))
    ids = budgets.map(one => search_up_to(buyers[one.who], one.band * 5000 + one.offset))

    // The best prices to probe with are those that part a budget from the one that replaces it.
    probes = budgets.map(one => one.band * 5000 + max(one.offset, one.other_offset))
    prices = probes + [300_000, 305_000 + offset, 315_000]
    var paths = List<Text>()
    for from in prices {
      id = list_home(al, from)
      paths += prices.map(to => "/listings/{id}/reach?price={to}")
    }

    replies = paths.map(path => al.get(path).body)
    for i, moved in budgets {
      patch = "\{\"max_price\":{moved.band * 5000 + moved.other_offset}}"
      expect buyers[moved.who].patch("/searches/{ids[i]}", patch).status() == 200
    }

    expect paths.map(path => al.get(path).body) == replies
  })
}

test "the count is how many are told of a cut between the reply's prices" (
  budgets: Budgets,
  price: AskingPrice,
  discount: Discount,
) {
  set_time_limit(2m)
  with_five_onlookers(() => {
    (buyers, al) = ([buyer("ann"), buyer("bo"), buyer("cy")], agent("al"))
    for one in budgets {
      _ = search_up_to(buyers[one.who], one.band * 5000 + one.offset)
    }

    reply = ask_about_cut(al, list_home(al, price), price - discount)
    told = told_of_cut(al, reply.int_at("from_price"), reply.int_at("to_price"))
    expect reply.int_at("more_buyers") == told
  })
}

test "an agent can't tell that their changes are reaching a buyer whom no count includes" {
  set_time_limit(5m)
  two_worlds.run(with_five_onlookers, worlds => {
    (ann, al) = (buyer("ann"), agent("al"))

    // Ann can afford any price, so no cut gains her.
    _ = worlds.secretly(
      owner: ann,
      outsiders: [al],
      () => ann.post("/searches", search_body(ann, 1_000_000_000_000)),
    )

    id = list_home(al, 500_000)
    expect more_buyers(al, id, 1) is not none
    revise(al, id, `{"status":"sold"}`)
    revise(al, id, `{"status":"for_sale"}`)
  })
}

test "an agent can't tell two budgets in one step apart, even by repricing the listing" {
  set_time_limit(5m)
  two_worlds.run(with_five_onlookers, worlds => {
    (ann, al) = (buyer("ann"), agent("al"))
    id = list_home(al, 500_000)
    _ = worlds.secretly_either(
      owner: ann,
      outsiders: [al],
      () => ann.post("/searches", search_body(ann, 450_000)),
      () => ann.post("/searches", search_body(ann, 454_999)),
    )

    expect more_buyers(al, id, 452_500) is not none
    revise(al, id, `{"price":452500}`)
    expect more_buyers(al, id, 400_000) is not none
  })
}

// ## How long a reply takes

test "repricing a withdrawn home takes as long on either side of a buyer's budget" {
  with_one_connection(() => {
    (ann, al) = (buyer("ann"), agent("al"))
    _ = search_up_to(ann, 302_345)
    id = list_home(al, 300_000)
    revise(al, id, `{"status":"withdrawn"}`)
    for price in [300_001, 300_002, 304_000] {  // to warm up
      _ = trips_taken(() => revise(al, id, "\{\"price\":{price}}"))
    }

    over_budget = trips_taken(() => revise(al, id, `{"price":302346}`))
    within_budget = trips_taken(() => revise(al, id, `{"price":302345}`))
    expect within_budget == over_budget
  })
}

// Each of an agent's requests that reads searches, for a home at this price.
fn trips_to_probe(client: TestClient, price: Int, status: Status, bedrooms: Int) -> List<Int> {
  body = listing_body(client, price)
    .replace(`"bedrooms":3`, "\"bedrooms\":{bedrooms},\"status\":\"{status.name}\"")
  id = list_home(client, 320_000)
  [
    trips_taken(() => expect client.post("/listings", body).status() == 201),
    trips_taken(() => expect more_buyers(client, id, price) is not none),
    trips_taken(() => revise(client, id, body)),
    trips_taken(() => expect more_buyers(client, id, 1) is not none),
    trips_taken(() => revise(client, id, `{"price":320000}`)),
  ]
}

test "no reply takes more trips or fewer when a budget moves within its band" (
  budget: Budget,
  status: Status,
  has_rooms: Bool,
) {
  set_time_limit(2m)
  with_one_connection([onlookers(5)], () => {
    (ann, al) = (buyer("ann"), agent("al"))
    (low, bedrooms) = (budget.band * 5000, if has_rooms { 3 } else { 2 })
    price = low + max(budget.offset, budget.other_offset)
    id = search_up_to(ann, price)

    for _ in 0..2 { _ = trips_to_probe(al, price, :for_sale, 3) }  // to warm up

    trips = [budget.offset, budget.other_offset].map(offset => {
      expect ann.patch("/searches/{id}", "\{\"max_price\":{low + offset}}").status() == 200
      trips_to_probe(al, price, status, bedrooms)
    })

    expect trips[0] == trips[1]
  })
}
