// Where fewer than five buyers are looking for a home, its agent learns nothing of their budgets.
import server/scenarios { TestClient }
import ./helpers { agent, buyer, list_home, search_up_to, with_server }

with scenarios

fn ask(client: TestClient, listing_id: Int, price: Int) -> Text {
  client.get("/listings/{listing_id}/reach?price={price}").body
}

test "the only buyer in a village has no count on either side of their budget" {
  with_server(() => {
    (ann, al) = (buyer("ann"), agent("al"))
    _ = search_up_to(ann, 635_000)
    id = list_home(al, 5_000_000)
    expect ask(al, id, 635_000) == `{"from_price":5000000,"to_price":635000,"more_buyers":null}`
    expect ask(al, id, 640_000) == `{"from_price":5000000,"to_price":640000,"more_buyers":null}`
  })
}
