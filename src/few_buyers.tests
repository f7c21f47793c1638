// Where fewer than five buyers are looking for a home, its agent learns nothing of their budgets.
import tasks
import server/scenarios { TestClient, set_peer, wait }
import server/two_worlds
import ./helpers {
  agent, ask_about_cut, buyer, crowd, inbox_of, list_home, more_buyers, onlookers, results_of,
  revise, save_search, search_body, search_up_to, trips_taken, with_one_connection, with_rows,
  with_server,
}
import ./matching { Price, Status }

with scenarios

test "the only buyer in a village has no count on either side of their budget" {
  with_server(() => {
    (ann, al) = (buyer("ann"), agent("al"))
    _ = search_up_to(ann, 635_000)
    id = list_home(al, 5_000_000)
    expect ask_about_cut(al, id, 635_000).body
      == `{"from_price":5000000,"to_price":635000,"more_buyers":null}`
    expect ask_about_cut(al, id, 640_000).body
      == `{"from_price":5000000,"to_price":640000,"more_buyers":null}`
  })
}

// ## Who counts as looking

// Its box has the home, but it doesn't.
const beside: Str = `[{"lat":51.4,"lng":-0.3},{"lat":51.6,"lng":-0.3},{"lat":51.6,"lng":0.0}]`

fn list_house(client: TestClient) -> Int {
  body = `{"address":"x","price":480000,"bedrooms":3,"bathrooms":1,"features":["garden"],`
    + `"location":{"lat":51.5,"lng":-0.1}}`
  client.post("/listings", body).int_at("id")
}

// Returns the first of them.
fn add_four_buyers() -> TestClient {
  buyers = ["ann", "bo", "cy", "di"].map(name => buyer(name))
  for i, limit in [450_000, 460_000, 470_000, 500_000] { _ = save_search(buyers[i], limit) }
  buyers[0]
}

test "one buyer gets the replies that nobody does, and is still told of a real cut" {
  with_server(() => {
    (ann, al) = (buyer("ann"), agent("al"))
    id = list_house(al)
    prices = [450_000, 455_000, 480_000]
    replies =
      prices.map(price => "\{\"from_price\":480000,\"to_price\":{price},\"more_buyers\":null}")
    expect prices.map(price => ask_about_cut(al, id, price).body) == replies

    _ = save_search(ann, 450_000)
    expect prices.map(price => ask_about_cut(al, id, price).body) == replies

    revise(al, id, `{"price":450000}`)
    expect inbox_of(ann) == ["entered {id}"] and results_of(ann) == [id]
  })
}

test "a buyer with three searches is one of the audience" {
  with_server(() => {
    (ann, al) = (add_four_buyers(), agent("al"))
    _ = (save_search(ann, 450_000), save_search(ann, 450_000))
    expect more_buyers(al, list_house(al), 450_000) is none
  })
}

test "a fifth buyer makes a count whatever their budget, for as long as they're looking" {
  with_server(() => {
    _ = add_four_buyers()
    (eve, al) = (buyer("eve"), agent("al"))
    (id, search) = (list_house(al), "/searches/{save_search(eve, 100_000)}")
    expect [450_000, 455_000, 475_000].map(price => more_buyers(al, id, price)) == [3, 2, 0]
    expect ask_about_cut(al, id, 466_000).body
      == `{"from_price":480000,"to_price":470000,"more_buyers":1}`

    expect eve.patch(search, `{"features":["pool"]}`).status() == 200
    expect more_buyers(al, id, 450_000) is none
    revise(al, id, `{"features":["garden","pool"]}`)
    expect more_buyers(al, id, 450_000) == 3
    expect eve.delete(search).status() == 204
    expect more_buyers(al, id, 450_000) is none
  })
}

test "one search has to have the area, the rooms and the features" {
  with_server(() => {
    _ = add_four_buyers()
    (eve, al) = (buyer("eve"), agent("al"))
    needs = each(`,"min_bedrooms":4`, `,"min_bathrooms":2`, `,"features":["garden","pool"]`)
    _ = (save_search(eve, 100_000, needs: needs), save_search(eve, 100_000, beside))
    id = list_house(al)
    expect more_buyers(al, id, 450_000) is none

    _ = save_search(
      eve,
      100_000,
      needs: `,"min_bedrooms":3,"min_bathrooms":1,"features":["garden"]`,
    )
    expect more_buyers(al, id, 450_000) == 3
  })
}

test "with one buyer, a rise and a stranger are refused, and a home off the market counts 0" {
  with_server(() => {
    al = agent("al")
    _ = helpers.buyer_up_to("ann", 450_000)
    id = list_house(al)
    expect ask_about_cut(al, id, 480_001).status() == 400
    expect ask_about_cut(agent("bea"), id, 450_000).status() == 404
    revise(al, id, each(`{"status":"sold"}`, `{"status":"withdrawn"}`))
    expect more_buyers(al, id, 450_000) == 0
  })
}

// Each of 20 buyers has 50 searches that pass beside the home, which fill two batches.
fn with_near_misses(scene: fn()) {
  with_rows([onlookers(4), crowd(20, "450000", beside, searches_each: 50)], scene)
}

test "the audience is added up over batches" {
  with_near_misses(() => {
    al = agent("al")
    id = list_house(al)
    expect more_buyers(al, id, 450_000) is none
    _ = helpers.buyer_up_to("eve", 450_000)
    expect more_buyers(al, id, 450_000) == 1
  })
}

test "a buyer who leaves during a question is in both the audience and the count, or neither" {
  with_server(() => {
    _ = add_four_buyers()
    (eve, al) = (buyer("eve"), agent("al"))
    id = list_house(al)
    set_peer("sql", :slow(100ms))

    // The deletion starts later each time, so it lands between each two of the question's steps.
    counts = List.filled_by(30, step => {
      search_id = save_search(eve, 450_000)
      (count, _) = tasks.all(
        () => {
          wait(400ms)
          more_buyers(al, id, 450_000)
        },
        () => {
          wait(50ms * step)
          expect eve.delete("/searches/{search_id}").status() == 204
        },
      )
      count
    })

    expect Set.of(counts) == Set.of([none, some(4)])
  })
}

// ## Whatever the budgets are

type Who = Int where 0 <= it <= 3

data Budget { who: Who, first: Price, second: Price }
type Budgets = List<Budget> where 1 <= it.size <= 6

// The reply to each question, and how many trips to the database it took.
fn probe(client: TestClient, listing_id: Int, prices: [Int]) -> List<(Text, Int)> {
  prices.map(price => {
    var body = ""
    trips = trips_taken(() => body = ask_about_cut(client, listing_id, price).body)
    (body, trips)
  })
}

test "with up to four buyers, no budget changes a reply or its trips to the database" (
  budgets: Budgets,
) {
  set_time_limit(2m)
  with_one_connection(() => {
    (buyers, al) = (["ann", "bo", "cy", "di"].map(name => buyer(name)), agent("al"))
    id = list_home(al, 1_000_000_000_000)
    revise(al, id, "\{\"status\":\"{each(Status.all).name}\"}")
    search_ids = budgets.map(one => search_up_to(buyers[one.who], one.first))
    _ = probe(al, id, [1, 1])  // to warm up

    // The best prices to probe with are the budgets themselves.
    prices: List<Int> = budgets.flat_map(one => [Int(one.first), Int(one.second)])
    seen = probe(al, id, prices)
    for i, moved in budgets {
      patch = "\{\"max_price\":{moved.second}}"
      expect buyers[moved.who].patch("/searches/{search_ids[i]}", patch).status() == 200
    }

    expect probe(al, id, prices) == seen
  })
}

test "a question takes as many trips with four buyers looking as with none" {
  with_one_connection(() => {
    al = agent("al")
    id = list_house(al)
    _ = probe(al, id, [1, 1])  // to warm up
    with_nobody = probe(al, id, [450_000])
    _ = add_four_buyers()
    expect probe(al, id, [450_000]) == with_nobody
  })
}

fn with_three_onlookers(scene: fn()) { with_rows([onlookers(3)], scene) }

test "no route tells an agent two far-apart budgets from each other, among four buyers" {
  set_time_limit(5m)
  two_worlds.run(with_three_onlookers, worlds => {
    (ann, al) = (buyer("ann"), agent("al"))
    id = list_home(al, 500_000)
    _ = worlds.secretly_either(
      owner: ann,
      outsiders: [al],
      () => ann.post("/searches", search_body(ann, 450_000)),
      () => ann.post("/searches", search_body(ann, 100_000)),
    )

    _ = ask_about_cut(al, id, 450_000)
    revise(al, id, `{"price":450000}`)
    _ = ask_about_cut(al, id, 100_000)
  })
}
