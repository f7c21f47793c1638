import tasks
import server/scenarios
import ./helpers { agent, buyer, london, search_body, search_up_to, with_server }

with scenarios

test "a buyer saves, changes and deletes a search" {
  with_server(() => {
    ann = buyer("ann")
    id = ann.post("/searches", `{"name":"Any","max_price":9,"area":` + london + "}").int_at("id")
    expect ann.patch("/searches/{id}", `{"min_bedrooms":2}`).status() == 200
    expect ann.get("/searches/{id}").body
      == `{"id":1,"name":"Any","max_price":9,"min_bedrooms":2,"min_bathrooms":0,"features":[],`
        + `"area":`
        + london
        + "}"

    expect ann.delete("/searches/{id}").status() == 204
    expect ann.get("/searches").int_at("items.size") == 0
  })
}

test "a search is hidden from other buyers and from agents" {
  with_server(() => {
    (ann, bo, al) = (buyer("ann"), buyer("bo"), agent("al"))
    id = search_up_to(ann, 400_000)
    expect bo.get("/searches").int_at("items.size") == 0
    expect bo.get("/searches/{id}").status() == 404
    expect bo.patch("/searches/{id}", `{"max_price":1}`).status() == 404
    expect bo.delete("/searches/{id}").status() == 404
    expect al.get("/searches/{id}").status() == 403
    expect ann.get("/searches").int_at("items.0.max_price") == 400_000
  })
}

test "a bad search is refused" {
  with_server(() => {
    ann = buyer("ann")
    id = search_up_to(ann, 400_000)
    for bad in [
      `{"max_price":0}`,
      `{"min_bedroom":2}`,
      `{"area":[]}`,
      `{"area":[{"lat":0,"lng":0},{"lat":1,"lng":1},{"lat":2,"lng":2}]}`,
      `{"area":[{"lat":0,"lng":179},{"lat":0,"lng":-179},{"lat":1,"lng":179}]}`,
    ] {
      expect ann.patch("/searches/{id}", bad).status() == 400
    }

    expect ann.post("/searches", `{"name":"Nowhere","max_price":9}`).status() == 400
  })
}

test "a buyer can't pass the quota, even with requests that come together" {
  set_time_limit(2m)
  with_server(() => {
    ann = buyer("ann")

    // These come together too, so that the server has connections open for the three that race.
    _ = tasks.map_index(max_searches_per_buyer - 1, _ => search_up_to(ann, 1))
    statuses = simulate(only: [], () => {
      tasks.map_index(3, _ => ann.post("/searches", search_body(ann, 1)).status())
    })

    expect statuses.sorted() == [201, 409, 409]
  })
}
