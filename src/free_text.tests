import json
import sql
import server/scenarios { TestClient }
import server/test_db
import ./helpers { admin, inbox_of, results_of, revise, with_one_home }

with scenarios

// The requests that carry a name or an address.
table Form    | method: Str | path: Str     | field: Str {
  new_listing | "POST"      | "/listings"   | "address"
  revision    | "PATCH"     | "/listings/1" | "address"
  new_account | "POST"      | "/accounts"   | "name"
  new_search  | "POST"      | "/searches"   | "name"
  search_edit | "PATCH"     | "/searches/1" | "name"
}

fn Form.send(self, buyer: TestClient, agent: TestClient, text: Str) -> scenarios.Reply {
  (client, rest) = match self {
    :new_listing | :revision => {
      (agent, `"price":1,"bedrooms":3,"bathrooms":1,"location":{"lat":51.5,"lng":-0.1}`)
    }
    :new_account => (admin(), `"role":"buyer"`)
    :new_search | :search_edit => (buyer, `"max_price":1,"area":` + helpers.london)
  }

  client.call(@method, @path, "\{\"{@field}\":{json.quote(text)},{rest}}")
}

test "a name or an address that's blank or has a NUL is refused, with its field" {
  with_one_home((ann, _, al) => {
    before = test_db.read_rows()
    for form in Form.all {
      for text in ["", " ", "\t\n", "a\u{0}b"] {
        reply = form.send(ann, al, text)
        expect reply.status() == 400 and reply.text_at("field") == form.field
      }
    }

    expect test_db.read_rows() == before
    added = Form.new_listing.send(ann, al, " 1 Elm ")
    expect added.status() == 201 and added.text_at("address") == " 1 Elm "
  })
}

test "a name may have 100 characters, and an address 300" {
  with_one_home((ann, _, al) => {
    for form in Form.all {
      longest = "é".repeat(if form.field == "name" { 100 } else { 300 })
      expect form.send(ann, al, longest).status() is 200 | 201
      reply = form.send(ann, al, "{longest}é")
      expect reply.status() == 400 and reply.text_at("field") == form.field
    }
  })
}

test "a blank in an edit is refused after a stranger is, and after a field that's out of range" {
  with_one_home((_, bo, al) => {
    expect helpers.agent("bea").patch("/listings/1", `{"address":" "}`).status() == 404
    expect bo.patch("/searches/1", `{"name":" "}`).status() == 404
    reply = al.patch("/listings/1", `{"address":" ","price":0}`)
    expect reply.status() == 400 and reply.text_at("field") == "price"

    revise(al, 1, `{"address":"unsent"}`)
    expect al.get("/listings/1").text_at("address") == "unsent"
  })
}

test "a blank name is refused before a search over the quota is, or a new admin" {
  with_one_home((ann, _, al) => {
    for _ in 1..50 { _ = helpers.save_search(ann, 500_000) }
    di = helpers.add_account("di", "admin")
    for reply in [
      Form.new_search.send(ann, al, " "),
      di.post("/accounts", `{"name":" ","role":"admin"}`),
    ] {
      expect reply.status() == 400 and reply.text_at("field") == "name"
    }

    expect Form.new_search.send(ann, al, "x").status() == 409
    expect di.post("/accounts", `{"name":"x","role":"admin"}`).status() == 403
  })
}

test "a blank that's already saved still shows, and stays through edits that don't send it" {
  inserts: List<Sql> = [
    "insert into account (name, role) values (' ', 'buyer'), (' ', 'agent')",
    """
      insert into search
      values (1, 2, ' ', 500000, 0, 0, array[]::text[], {helpers.london}, box(point(-1, 51), point(1, 52)))
      """,
    helpers.announced(
      "insert into listing values (1, 3, ' ', 480000, 3, 1, array['garden'], 51.5, -0.1, 'for_sale')"
    ),
    "insert into inbox_entry values (2, 1, 'entered')",
  ]

  helpers.with_rows(inserts, () => {
    (ann, al) = (helpers.token_for(admin(), 2), helpers.token_for(admin(), 3))
    expect ann.get("/searches/1").text_at("name") == " "
    expect al.get("/listings/1").text_at("address") == " "
    expect ann.get("/results").text_at("items.0.address") == " "
    expect ann.get("/inbox").text_at("items.0.home.address") == " "

    expect ann.patch("/searches/1", `{"max_price":490000}`).text_at("name") == " "
    expect al.patch("/listings/1", `{"status":"sold"}`).text_at("address") == " "
    expect inbox_of(ann) == ["entered 1", "left 1"]

    for form in [Form.revision, Form.search_edit] {
      expect form.send(ann, al, " ").text_at("field") == form.field
      expect form.send(ann, al, "x").text_at(form.field) == "x"
    }
  })
}

table Piece      | text: Str {
  space          | " "
  tab            | "\t"
  line_feed      | "\n"
  carriage       | "\r"
  nul            | "\u{0}"
  letter         | "a"
  no_break_space | "\u{a0}"
  house          | "🏠"
}

type Pieces = List<Piece> where it.size <= 4

test "any name or address is either kept exactly as sent, or refused with its field" (
  pieces: Pieces,
) {
  set_time_limit(5m)
  text = pieces.map(piece => piece.text).join("")
  says_something = pieces.any(piece => piece is :letter | :no_break_space | :house)
  with_one_home((ann, _, al) => {
    for form in Form.all {
      before = test_db.read_rows()
      reply = form.send(ann, al, text)
      if pieces.has(:nul) or not says_something {
        expect reply.status() == 400 and reply.text_at("field") == form.field
        expect test_db.read_rows() == before
      } else if form is :new_account {
        expect test_db.rows("select name from account where id = {reply.int_at("id")}") == [[text]]
      } else {
        expect reply.status() < 300 and reply.text_at(form.field) == text
      }
    }
  })
}
