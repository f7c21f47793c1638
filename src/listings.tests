import tasks
import server/scenarios
import ./helpers { list_home, agent, buyer, listing_body, with_server }

with scenarios

test "an agent adds a listing, and revises only the fields that they send" {
  with_server(() => {
    al = agent("al")
    id = list_home(al, 400_000)
    expect al.patch("/listings/{id}", `{"price":390000,"location":{"lat":51.55}}`).status() == 200
    expect al.get("/listings/{id}").body
      == `{"id":1,"address":"1 al Street","price":390000,"bedrooms":3,"bathrooms":2,`
        + `"features":["garden"],"location":{"lat":51.55,"lng":-0.1},"status":"for_sale"}`
    expect al.get("/listings").int_at("items.0.price") == 390_000
  })
}

test "nobody else can change a listing" {
  with_server(() => {
    (al, bea, ann) = (agent("al"), agent("bea"), buyer("ann"))
    id = list_home(al, 400_000)
    expect bea.patch("/listings/{id}", `{"price":1}`).status() == 404
    expect bea.get("/listings").int_at("items.size") == 0
    expect ann.patch("/listings/{id}", `{"price":1}`).status() == 403
    expect ann.post("/listings", listing_body(ann, 1)).status() == 403
    expect al.get("/listings/{id}").int_at("price") == 400_000
  })
}

test "a bad revision is refused" {
  with_server(() => {
    al = agent("al")
    id = list_home(al, 400_000)
    for bad in [
      `{"price":0}`,
      `{"price":null}`,
      `{"bedrooms":-1}`,
      `{"features":["Garden"]}`,
      `{"location":{"lat":91}}`,
      `{"status":"haunted"}`,
      `{"address":"\u0000"}`,
      `{"id":7}`,
    ] {
      expect al.patch("/listings/{id}", bad).status() == 400
    }
  })
}

test "revisions that come together are all kept" {
  with_server(() => {
    al = agent("al")
    id = list_home(al, 400_000)
    patches = [`{"price":1}`, `{"price":2}`, `{"bedrooms":7}`]
    statuses = simulate(only: [], () => {
      tasks.map_index(3, i => al.patch("/listings/{id}", patches[i]).status())
    })

    listing = al.get("/listings/{id}")
    expect statuses == [200, 200, 200]
    expect listing.int_at("price") <= 2 and listing.int_at("bedrooms") == 7
  })
}
