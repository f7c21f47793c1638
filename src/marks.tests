import server/scenarios
import ./helpers { agent, buyer, list_home, marks_of, revise, search_up_to, set_mark, with_server }

with scenarios

const watched: Str = `{"mark":"watched"}`

test "a buyer has one mark on a home, until they remove it" {
  with_server(() => {
    (ann, al) = (buyer("ann"), agent("al"))
    (search_id, id) = (search_up_to(ann, 400_000), list_home(al, 400_000))
    home = ann.get("/inbox").json_at("items.0.home")
    reply = ann.put("/marks/{id}", watched)
    expect reply.body == "\{\"listing_id\":{id},\"mark\":\"watched\",\"home\":{home}}"
    expect ann.get("/marks").json_at("items.0") == reply.body

    set_mark(ann, id, "dismissed")
    expect ann.delete("/searches/{search_id}").status() == 204
    revise(al, id, `{"price":900000}`)
    expect marks_of(ann) == ["dismissed 1 for_sale 900000"]

    expect ann.delete("/marks/{id}").status() == 204 and marks_of(ann).is_empty()
    expect ann.delete("/marks/{id}").status() == 404
  })
}

test "marks are listed by listing id, in pages, and by kind" {
  with_server(() => {
    (ann, al) = (buyer("ann"), agent("al"))
    for price in [10, 20, 30, 40] { _ = list_home(al, price) }
    for id in [4, 1, 3] { set_mark(ann, id, "watched") }
    set_mark(ann, 2, "dismissed")

    expect marks_of(ann, "?limit=2") == ["watched 1 for_sale 10", "dismissed 2 for_sale 20"]
    expect marks_of(ann, "?mark=dismissed") == ["dismissed 2 for_sale 20"]

    query = "?mark=watched&limit=2"
    expect marks_of(ann, query) == ["watched 1 for_sale 10", "watched 3 for_sale 30"]
    rest = "{query}&after={ann.get("/marks{query}").text_at("next")}"
    expect marks_of(ann, rest) == ["watched 4 for_sale 40"]
    expect not ann.get("/marks{rest}").body.contains(`"next":"`)
  })
}

test "a mark shows a home that's off the market as it was last taken off" {
  with_server(() => {
    (ann, al) = (buyer("ann"), agent("al"))
    id = list_home(al, 480_000)
    set_mark(ann, id, "watched")
    for (patch, shown) in [
      (`{"status":"sold","price":470000}`, "sold 470000"),
      (`{"status":"withdrawn","price":300000}`, "sold 470000"),
      (`{"price":310000}`, "sold 470000"),
      (`{"status":"for_sale"}`, "for_sale 310000"),
      (`{"status":"withdrawn"}`, "withdrawn 310000"),
      (`{"price":1}`, "withdrawn 310000"),
    ] {
      _ = list_home(al, 5)  // so that another listing's change comes between
      revise(al, id, patch)
      expect marks_of(ann) == ["watched 1 {shown}"]
      expect ann.put("/marks/{id}", watched).body == ann.get("/marks").json_at("items.0")
    }
  })
}

test "a home that's off the market doesn't exist for a buyer with no mark on it" {
  with_server(() => {
    (ann, bo, al) = (buyer("ann"), buyer("bo"), agent("al"))
    id = list_home(al, 400_000)
    set_mark(ann, id, "watched")
    revise(al, id, each(`{"status":"sold"}`, `{"status":"withdrawn"}`))
    (hidden, missing) = (bo.put("/marks/{id}", watched), bo.put("/marks/99", watched))
    expect hidden.status() == 404 and missing.status() == 404 and hidden.body == missing.body

    set_mark(ann, id, "dismissed")
    expect ann.delete("/marks/{id}").status() == 204
    expect ann.put("/marks/{id}", watched).status() == 404
  })
}

test "a mark is watched or dismissed" {
  with_server(() => {
    (ann, id) = (buyer("ann"), list_home(agent("al"), 400_000))
    for body in [`{"mark":"liked"}`, `{}`, `{"mark":null}`] {
      expect ann.put("/marks/{id}", body).status() == 400
    }

    for query in ["mark=liked", "limit=0", "limit=101"] {
      expect ann.get("/marks?{query}").status() == 400
    }
  })
}

test "nobody else sees or changes a buyer's mark" {
  with_server(() => {
    (ann, bo, al) = (buyer("ann"), buyer("bo"), agent("al"))
    id = list_home(al, 400_000)
    listing = al.get("/listings/{id}").body
    set_mark(ann, id, "watched")
    expect marks_of(bo).is_empty() and bo.delete("/marks/{id}").status() == 404
    expect al.get("/listings/{id}").body == listing

    set_mark(bo, id, "dismissed")
    expect marks_of(ann) == ["watched 1 for_sale 400000"]
  })
}
