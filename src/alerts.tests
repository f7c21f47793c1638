import server/scenarios
import ./helpers {
  alerts_of, inbox_of, list_home, marks_of, results_of, revise, set_mark, with_one_home,
}

with scenarios

test "a watcher is alerted to any change of price, and not to a new address" {
  with_one_home((ann, bo, al) => {
    for _ in 0..2 { set_mark(ann, 1, "watched") }
    expect marks_of(ann).size == 1
    for patch in [`{"price":479999}`, `{"address":"2 Oak Lane"}`, `{"price":490000}`] {
      revise(al, 1, patch)
    }

    expect alerts_of(ann) == ["price_cut 1 480000 479999", "price_rise 1 479999 490000"]
    expect alerts_of(bo).is_empty()
    alerts = ann.get("/alerts")
    expect alerts.text_at("items.0.home.address") == "1 al Street"

    expect ann.delete("/alerts?through={alerts.int_at("items.0.number")}").status() == 204
    expect alerts_of(ann) == ["price_rise 1 479999 490000"] and inbox_of(ann) == ["entered 1"]
  })
}

test "a watcher is alerted whether or not the home fits their searches" {
  with_one_home((_, bo, al) => {
    set_mark(bo, 1, "watched")
    expect results_of(bo).is_empty()
    revise(al, 1, `{"price":460000}`)
    expect alerts_of(bo) == ["price_cut 1 480000 460000"] and inbox_of(bo).is_empty()

    revise(al, 1, `{"price":450000}`)
    expect alerts_of(bo)[1..] == ["price_cut 1 460000 450000"] and inbox_of(bo) == ["entered 1"]
    (alerts, entries) = (bo.get("/alerts"), bo.get("/inbox"))
    for field in ["number", "at", "home"] {
      expect alerts.json_at("items.1.{field}") == entries.json_at("items.0.{field}")
    }

    expect bo.delete("/searches/2").status() == 204
    revise(al, 1, `{"price":440000}`)
    expect alerts_of(bo)[2..] == ["price_cut 1 450000 440000"] and inbox_of(bo) == ["entered 1"]
  })
}

test "a watcher is told when a home goes and comes back, and sees no draft in between" {
  with_one_home((ann, bo, al) => {
    set_mark(ann, 1, "watched")
    revise(al, 1, `{"status":"sold","price":470000}`)
    (alerts, entries) = (alerts_of(ann), inbox_of(ann))
    expect alerts == ["off_market 1 480000 470000"] and entries == ["entered 1", "left 1"]

    revise(al, 1, `{"status":"withdrawn","price":300000}`)
    expect alerts_of(ann) == alerts and inbox_of(ann) == entries
    expect marks_of(ann) == ["watched 1 sold 470000"]
    expect ann.put("/marks/1", `{"mark":"watched"}`).body == ann.get("/marks").json_at("items.0")
    expect bo.put("/marks/1", `{"mark":"watched"}`).status() == 404

    revise(al, 1, `{"status":"for_sale","price":465000}`)
    expect alerts_of(ann)[1..] == ["back_on_market 1 480000 465000"]
    expect inbox_of(ann)[2..] == ["entered 1"] and marks_of(ann) == ["watched 1 for_sale 465000"]
  })
}

test "a change that's made while a home is dismissed never gives an alert" {
  with_one_home((ann, _, al) => {
    set_mark(ann, 1, "watched")
    revise(al, 1, `{"price":470000}`)
    set_mark(ann, 1, "dismissed")
    revise(al, 1, `{"price":460000}`)
    expect alerts_of(ann).size == 1 and marks_of(ann, "?mark=watched").is_empty()
    expect marks_of(ann, "?mark=dismissed") == ["dismissed 1 for_sale 460000"]

    set_mark(ann, 1, "watched")
    expect results_of(ann) == [1] and alerts_of(ann).size == 1
    revise(al, 1, `{"price":455000}`)
    expect alerts_of(ann) == ["price_cut 1 480000 470000", "price_cut 1 460000 455000"]
  })
}

test "only the home that's watched gives alerts, and they outlast the mark" {
  with_one_home((ann, _, al) => {
    set_mark(ann, 1, "watched")
    revise(al, list_home(al, 200), `{"price":100}`)
    revise(al, 1, `{"price":470000}`)
    expect ann.delete("/marks/1").status() == 204
    revise(al, 1, `{"price":460000}`)
    expect alerts_of(ann) == ["price_cut 1 480000 470000"]
  })
}

test "alerts come in pages, and are cleared apart from the inbox and from other buyers'" {
  with_one_home((ann, bo, al) => {
    for client in [ann, bo] { set_mark(client, 1, "watched") }
    for patch in [`{"price":470000}`, `{"price":460000}`] { revise(al, 1, patch) }

    first = ann.get("/alerts?limit=1")
    expect first.int_at("items.size") == 1 and first.json_at("has_more") == "true"
    rest = ann.get("/alerts?limit=1&after={first.int_at("items.0.number")}")
    expect rest.int_at("items.0.home.price") == 460_000 and rest.json_at("has_more") == "false"

    expect ann.delete("/alerts").status() == 400
    expect ann.delete("/inbox?through=99").status() == 204 and alerts_of(ann).size == 2
    expect ann.delete("/alerts?through=99").status() == 204
    expect alerts_of(ann).is_empty() and alerts_of(bo).size == 2
  })
}
