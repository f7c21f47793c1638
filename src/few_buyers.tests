// Where fewer than five buyers are looking for a home, its agent learns nothing of their budgets.
import server/scenarios { TestClient }
import server/two_worlds
import ./helpers {
  agent, buyer, list_home, onlookers, revise, search_body, search_up_to, trips_taken,
  with_one_connection, with_rows, with_server,
}
import ./matching { Price, Status }

with scenarios

fn ask(client: TestClient, listing_id: Int, price: Int) -> Text {
  client.get("/listings/{listing_id}/reach?price={price}").body
}

test "the only buyer in a village has no count on either side of their budget" {
  with_server(() => {
    (ann, al) = (buyer("ann"), agent("al"))
    _ = search_up_to(ann, 635_000)
    id = list_home(al, 5_000_000)
    expect ask(al, id, 635_000) == `{"from_price":5000000,"to_price":635000,"more_buyers":null}`
    expect ask(al, id, 640_000) == `{"from_price":5000000,"to_price":640000,"more_buyers":null}`
  })
}

// ## Whatever the budgets are

type Who = Int where 0 <= it <= 3

data Budget { who: Who, first: Price, second: Price }
type Budgets = List<Budget> where 1 <= it.size <= 6

// The reply to each question, and how many trips to the database it took.
fn probe(client: TestClient, listing_id: Int, prices: [Int]) -> List<(Text, Int)> {
  prices.map(price => {
    var body = ""
    trips = trips_taken(() => body = ask(client, listing_id, price))
    (body, trips)
  })
}

test "with up to four buyers, no budget changes a reply or its trips to the database" (
  budgets: Budgets,
) {
  set_time_limit(2m)
  with_one_connection(() => {
    (buyers, al) = (["ann", "bo", "cy", "di"].map(name => buyer(name)), agent("al"))
    id = list_home(al, 1_000_000_000_000)
    revise(al, id, "\{\"status\":\"{each(Status.all).name}\"}")
    search_ids = budgets.map(one => search_up_to(buyers[one.who], one.first))
    _ = probe(al, id, [1, 1])  // to warm up

    // The best prices to probe with are the budgets themselves.
    prices: List<Int> = budgets.flat_map(one => [Int(one.first), Int(one.second)])
    seen = probe(al, id, prices)
    for i, moved in budgets {
      patch = "\{\"max_price\":{moved.second}}"
      expect buyers[moved.who].patch("/searches/{search_ids[i]}", patch).status() == 200
    }

    expect probe(al, id, prices) == seen
  })
}

fn with_three_onlookers(scene: fn()) { with_rows([onlookers(3)], scene) }

test "no route tells an agent two far-apart budgets from each other, among four buyers" {
  set_time_limit(5m)
  two_worlds.run(with_three_onlookers, worlds => {
    (ann, al) = (buyer("ann"), agent("al"))
    id = list_home(al, 500_000)
    _ = worlds.secretly_either(
      owner: ann,
      outsiders: [al],
      () => ann.post("/searches", search_body(ann, 450_000)),
      () => ann.post("/searches", search_body(ann, 100_000)),
    )

    _ = ask(al, id, 450_000)
    revise(al, id, `{"price":450000}`)
    _ = ask(al, id, 100_000)
  })
}
