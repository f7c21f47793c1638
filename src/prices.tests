import tasks
import server/scenarios { anonymous, set_peer, wait }
import server/test_db
import server/two_worlds
import ./helpers {
  admin, alerts_of, buyer, inbox_of, list_home, marks_of, prices_of, revise, set_mark,
  with_one_home,
}

with scenarios

const history: Str = "/homes/1/prices"

test "a history starts at the listing's first price, even for a buyer who can't afford it" {
  with_one_home((ann, bo, _) => {
    (reply, inbox) = (bo.get(history), ann.get("/inbox"))
    (number, at) = (inbox.json_at("items.0.number"), inbox.json_at("items.0.at"))
    item = "\{\"number\":{number},\"at\":{at},\"price\":480000}"
    expect reply.status() == 200 and reply.body == "\{\"items\":[{item}],\"has_more\":false}"
    expect inbox_of(bo).is_empty() and alerts_of(bo).is_empty() and marks_of(bo).is_empty()
  })
}

test "each new price adds an item, even an earlier one, and no other edit does" {
  with_one_home((ann, bo, al) => {
    set_mark(ann, 1, "watched")
    for patch in [
      `{"price":470000}`,
      `{"address":"2 Oak Lane"}`,
      `{"price":470000}`,
      `{"price":480000}`,
    ] {
      revise(al, 1, patch)
    }

    expect prices_of(ann, 1) == [480_000, 470_000, 480_000]
    (reply, alerts) = (ann.get(history), ann.get("/alerts"))
    expect bo.get(history).body == reply.body
    for field in ["number", "at"] {
      for i in 0..2 {
        expect reply.json_at("items.{i + 1}.{field}") == alerts.json_at("items.{i}.{field}")
      }
    }
  })
}

test "a history is the same whatever a buyer has cleared or dismissed, and whenever they joined" {
  with_one_home((ann, _, al) => {
    set_mark(ann, 1, "watched")
    revise(al, 1, `{"price":479999}`)
    for path in ["/inbox?through=99", "/alerts?through=99", "/searches/1"] {
      expect ann.delete(path).status() == 204
    }

    set_mark(ann, 1, "dismissed")
    expect prices_of(ann, 1) == [480_000, 479_999]
    expect buyer("cy").get(history).body == ann.get(history).body
  })
}

test "a history comes in pages, and has only its own home's prices" {
  with_one_home((ann, _, al) => {
    revise(al, 1, `{"price":470000}`)
    second = list_home(al, 300_000)
    for patch in [`{"address":"2 Oak Lane"}`, `{"price":460000}`] { revise(al, 1, patch) }

    first = ann.get("{history}?limit=2")
    expect prices_of(ann, 1, "?limit=2") == [480_000, 470_000]
    expect first.json_at("has_more") == "true"
    expect ann.get("{history}?limit=3").json_at("has_more") == "false"

    query = "?after={first.int_at("items.1.number")}"
    rest = ann.get("{history}{query}")
    expect prices_of(ann, 1, query) == [460_000] and rest.json_at("has_more") == "false"

    end = ann.get("{history}?after={rest.int_at("items.0.number")}")
    expect end.status() == 200 and end.body == `{"items":[],"has_more":false}`
    expect prices_of(ann, second) == [300_000]
  })
}

test "a home that's off the market has a history only for a buyer with a mark on it" {
  with_one_home((ann, bo, al) => {
    set_mark(ann, 1, each("watched", "dismissed"))
    set_mark(bo, list_home(al, 300_000), "watched")
    revise(al, 1, `{"price":470000}`)
    revise(al, 1, each(`{"status":"sold"}`, `{"status":"withdrawn"}`))
    expect prices_of(ann, 1) == [480_000, 470_000]

    (hidden, missing) = (bo.get(history), bo.get("/homes/99/prices"))
    expect hidden.status() == 404 and missing.status() == 404 and hidden.body == missing.body
    expect ann.delete("/marks/1").status() == 204 and ann.get(history).status() == 404
  })
}

test "a history needs a buyer and a valid page" {
  with_one_home((ann, _, al) => {
    for query in ["limit=0", "limit=101", "after=x"] {
      expect ann.get("{history}?{query}").status() == 400
    }

    for client in [al, admin()] { expect client.get(history).status() == 403 }
    expect anonymous().get(history).status() == 401
  })
}

// ## Drafts

test "a drafted price is only shown once the home is back with it, and dates from then" {
  with_one_home((ann, bo, al) => {
    set_mark(ann, 1, "watched")
    for patch in [`{"status":"withdrawn"}`, `{"price":300000}`, `{"price":465000}`] {
      revise(al, 1, patch)
      expect prices_of(ann, 1) == [480_000]
      expect ann.get("{history}?limit=1").json_at("has_more") == "false"
    }

    revise(al, 1, `{"status":"for_sale"}`)
    expect prices_of(bo, 1) == [480_000, 465_000]
    (reply, alerts) = (bo.get(history), ann.get("/alerts"))
    expect alerts.text_at("items.1.kind") == "back_on_market"
    for field in ["items.1.number", "items.1.at"] {
      expect reply.json_at(field) == alerts.json_at(field)
    }

    // Nor does asking after a draft's number show what was in it.
    for after in 1..=4 { expect prices_of(bo, 1, "?after={after}") == [465_000] }
  })
}

test "a home that comes back at the same price adds nothing, whatever was drafted" {
  with_one_home((_, bo, al) => {
    before = bo.get(history).body
    for patch in [`{"status":"sold"}`, `{"price":300000}`, `{"status":"for_sale","price":480000}`] {
      revise(al, 1, patch)
    }

    expect bo.get(history).body == before
    for after in 1..=4 { expect prices_of(bo, 1, "?after={after}").is_empty() }
  })
}

test "a listing that's added off the market starts at the price at which it's first for sale" {
  with_one_home((ann, _, al) => {
    draft = helpers.listing_body(al, 900_000).replace(`"price"`, `"status":"withdrawn","price"`)
    id = al.post("/listings", draft).int_at("id")
    expect ann.get("/homes/{id}/prices").status() == 404

    price = each(900_000, 400_000)
    revise(al, id, "\{\"status\":\"for_sale\",\"price\":{price}}")
    expect prices_of(ann, id) == [price]
    expect ann.get("/homes/{id}/prices").int_at("items.0.number") == 3
  })
}

// ## Prices that were never offered

test "the price that a home sold for isn't in its history, even once it's back" {
  with_one_home((ann, bo, al) => {
    set_mark(ann, 1, "watched")
    listed = bo.get(history).body
    revise(al, 1, `{"status":"sold","price":431000}`)
    expect prices_of(ann, 1) == [480_000] and bo.get(history).status() == 404
    expect alerts_of(ann) == ["off_market 1 480000 431000"]
    expect marks_of(ann) == ["watched 1 sold 431000"]

    revise(al, 1, `{"status":"for_sale","price":480000}`)
    for client in [ann, bo] { expect client.get(history).body == listed }
  })
}

test "a price that's set as a home is withdrawn dates from when it's back" {
  with_one_home((ann, bo, al) => {
    set_mark(ann, 1, "watched")
    revise(al, 1, `{"status":"withdrawn","price":460000}`)
    expect ann.get("{history}?limit=1").json_at("has_more") == "false"
    revise(al, 1, `{"status":"for_sale"}`)
    expect ann.get("{history}?limit=1").json_at("has_more") == "true"

    expect alerts_of(ann) == ["off_market 1 480000 460000", "back_on_market 1 480000 460000"]
    alerts = ann.get("/alerts")
    for client in [ann, bo] {
      expect prices_of(client, 1) == [480_000, 460_000]
      expect prices_of(client, 1, "?after={alerts.int_at("items.0.number")}") == [460_000]
      for field in ["items.1.number", "items.1.at"] {
        expect client.get(history).json_at(field) == alerts.json_at(field)
      }
    }
  })
}

// ## What stays hidden

test "reading a history changes no row" {
  with_one_home((ann, bo, al) => {
    set_mark(ann, 1, "watched")
    revise(al, 1, `{"price":470000}`)
    before = test_db.read_rows()
    for client in [ann, bo] { expect prices_of(client, 1) == [480_000, 470_000] }
    expect test_db.read_rows() == before
  })
}

// Searches are numbered in one series, so a new one's id does show that others have been saved.
test "a history shows nothing of another buyer's mark or search" {
  set_time_limit(5m)
  is_marking = each(true, false)
  two_worlds.run(
    helpers.with_server,
    worlds => {
      (ann, bo, al) = (buyer("ann"), buyer("bo"), helpers.agent("al"))
      id = list_home(al, 480_000)
      _ = worlds.secretly(owner: ann, outsiders: [bo], () => {
        if is_marking { return ann.put("/marks/{id}", `{"mark":"watched"}`) }
        ann.post("/searches", helpers.search_body(ann, 450_000))
      })

      revise(al, id, `{"price":450000}`)
      expect prices_of(bo, id) == [480_000, 450_000]
    },
    except: ["POST /searches"],
  )
}

// ## Races

test "whenever a history is read during a sale, a buyer with no mark gets it as it was, or 404" {
  set_time_limit(2m)
  with_one_home((ann, bo, al) => {
    before = bo.get(history).body
    set_peer("sql", :slow(100ms))

    // Now neither has to open a connection.
    _ = tasks.map_index(3, _ => set_mark(ann, 1, "watched"))
    delay = 100ms * each(0..24)
    (_, reply) = tasks.all(
      () => revise(al, 1, `{"status":"sold","price":470000}`),
      () => {
        wait(delay)
        bo.get(history)
      },
    )

    expect reply.status() == 404 or (reply.int_at("items.size") == 1 and reply.body == before)

    // The delays span the sale.
    if delay == 0ms { expect reply.status() == 200 }
    if delay == 2300ms { expect reply.status() == 404 }
  })
}
