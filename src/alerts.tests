import tasks
import server/scenarios { set_peer, wait }
import server/test_db
import server/two_worlds
import ./helpers {
  alerts_of, inbox_of, list_home, marks_of, results_of, revise, set_mark, with_one_home,
}

with scenarios

test "a watcher is alerted to any change of price, and not to a new address" {
  with_one_home((ann, bo, al) => {
    for _ in 0..2 { set_mark(ann, 1, "watched") }
    expect marks_of(ann).size == 1
    for patch in [`{"price":479999}`, `{"address":"2 Oak Lane"}`, `{"price":490000}`] {
      revise(al, 1, patch)
    }

    expect alerts_of(ann) == ["price_cut 1 480000 479999", "price_rise 1 479999 490000"]
    expect alerts_of(bo).is_empty()
    alerts = ann.get("/alerts")
    expect alerts.text_at("items.0.home.address") == "1 al Street"

    expect ann.delete("/alerts?through={alerts.int_at("items.0.number")}").status() == 204
    expect alerts_of(ann) == ["price_rise 1 479999 490000"] and inbox_of(ann) == ["entered 1"]
  })
}

test "a watcher is alerted whether or not the home fits their searches" {
  with_one_home((_, bo, al) => {
    set_mark(bo, 1, "watched")
    expect results_of(bo).is_empty()
    revise(al, 1, `{"price":460000}`)
    expect alerts_of(bo) == ["price_cut 1 480000 460000"] and inbox_of(bo).is_empty()

    revise(al, 1, `{"price":450000}`)
    expect alerts_of(bo)[1..] == ["price_cut 1 460000 450000"] and inbox_of(bo) == ["entered 1"]
    (alerts, entries) = (bo.get("/alerts"), bo.get("/inbox"))
    for field in ["number", "at", "home"] {
      expect alerts.json_at("items.1.{field}") == entries.json_at("items.0.{field}")
    }

    expect bo.delete("/searches/2").status() == 204
    revise(al, 1, `{"price":440000}`)
    expect alerts_of(bo)[2..] == ["price_cut 1 450000 440000"] and inbox_of(bo) == ["entered 1"]
  })
}

test "a watcher is told when a home goes and comes back, and sees no draft in between" {
  with_one_home((ann, bo, al) => {
    set_mark(ann, 1, "watched")
    revise(al, 1, `{"status":"sold","price":470000}`)
    (alerts, entries) = (alerts_of(ann), inbox_of(ann))
    expect alerts == ["off_market 1 480000 470000"] and entries == ["entered 1", "left 1"]

    revise(al, 1, `{"status":"withdrawn","price":300000}`)
    expect alerts_of(ann) == alerts and inbox_of(ann) == entries
    expect marks_of(ann) == ["watched 1 sold 470000"]
    expect ann.put("/marks/1", `{"mark":"watched"}`).body == ann.get("/marks").json_at("items.0")
    expect bo.put("/marks/1", `{"mark":"watched"}`).status() == 404

    revise(al, 1, `{"status":"for_sale","price":465000}`)
    expect alerts_of(ann)[1..] == ["back_on_market 1 480000 465000"]
    expect inbox_of(ann)[2..] == ["entered 1"] and marks_of(ann) == ["watched 1 for_sale 465000"]
  })
}

test "a change that's made while a home is dismissed never gives an alert" {
  with_one_home((ann, _, al) => {
    set_mark(ann, 1, "watched")
    revise(al, 1, `{"price":470000}`)
    set_mark(ann, 1, "dismissed")
    revise(al, 1, `{"price":460000}`)
    expect alerts_of(ann).size == 1 and marks_of(ann, "?mark=watched").is_empty()
    expect marks_of(ann, "?mark=dismissed") == ["dismissed 1 for_sale 460000"]

    set_mark(ann, 1, "watched")
    expect results_of(ann) == [1] and alerts_of(ann).size == 1
    revise(al, 1, `{"price":455000}`)
    expect alerts_of(ann) == ["price_cut 1 480000 470000", "price_cut 1 460000 455000"]
  })
}

test "only the home that's watched gives alerts, and they outlast the mark" {
  with_one_home((ann, _, al) => {
    set_mark(ann, 1, "watched")
    revise(al, list_home(al, 200), `{"price":100}`)
    revise(al, 1, `{"price":470000}`)
    expect ann.delete("/marks/1").status() == 204
    revise(al, 1, `{"price":460000}`)
    expect alerts_of(ann) == ["price_cut 1 480000 470000"]
  })
}

test "alerts come in pages, and are cleared apart from the inbox and from other buyers'" {
  with_one_home((ann, bo, al) => {
    for client in [ann, bo] { set_mark(client, 1, "watched") }
    for patch in [`{"price":470000}`, `{"price":460000}`] { revise(al, 1, patch) }

    first = ann.get("/alerts?limit=1")
    expect first.int_at("items.size") == 1 and first.json_at("has_more") == "true"
    rest = ann.get("/alerts?limit=1&after={first.int_at("items.0.number")}")
    expect rest.int_at("items.0.home.price") == 460_000 and rest.json_at("has_more") == "false"

    expect ann.delete("/alerts").status() == 400
    expect ann.delete("/inbox?through=99").status() == 204 and alerts_of(ann).size == 2
    expect ann.delete("/alerts?through=99").status() == 204
    expect alerts_of(ann).is_empty() and alerts_of(bo).size == 2
  })
}

// ## What stays hidden

test "no route tells an agent that their home is watched" {
  set_time_limit(5m)
  two_worlds.run(helpers.with_five_onlookers, worlds => {
    (ann, al) = (helpers.buyer_up_to("ann", 450_000), helpers.agent("al"))
    id = list_home(al, 480_000)
    _ = worlds.secretly(
      owner: ann,
      outsiders: [al],
      () => ann.put("/marks/{id}", `{"mark":"watched"}`),
    )

    expect helpers.more_buyers(al, id, 450_000) == 1
    revise(al, id, `{"price":450000}`)
  })
}

test "no route tells a watcher one draft from another, even once the home is back without it" {
  set_time_limit(5m)
  is_put_back = each(false, true)
  two_worlds.run(helpers.with_server, worlds => {
    (ann, al) = (helpers.buyer_up_to("ann", 500_000), helpers.agent("al"))
    id = list_home(al, 480_000)
    set_mark(ann, id, "watched")
    revise(al, id, `{"status":"sold"}`)
    _ = worlds.secretly_either(
      owner: al,
      outsiders: [ann],
      () => al.patch("/listings/{id}", `{"price":300000,"status":"withdrawn"}`),
      () => al.patch("/listings/{id}", `{"price":900000,"bedrooms":9}`),
    )

    expect al.get("/listings/{id}").int_at("price") != 480_000
    for path in ["/marks", "/alerts", "/inbox", "/results"] { expect ann.get(path).status() == 200 }
    expect helpers.prices_of(ann, id) == [480_000]
    set_mark(ann, id, "watched")
    if is_put_back {
      revise(al, id, `{"status":"for_sale","price":465000,"bedrooms":3}`)
      expect helpers.prices_of(ann, id) == [480_000, 465_000]
    }
  })
}

// ## Races and failures

test "edits that are sent at once give one alert for each new price, in order" {
  with_one_home((ann, _, al) => {
    set_mark(ann, 1, "watched")
    _ = simulate(only: [], () => tasks.map([1, 2], price => revise(al, 1, "\{\"price\":{price}}")))
    _ = tasks.map_index(3, _ => revise(al, 1, `{"price":3}`))
    alerts = alerts_of(ann)
    expect alerts == ["price_cut 1 480000 2", "price_cut 1 2 1", "price_rise 1 1 3"]
      or alerts == ["price_cut 1 480000 1", "price_rise 1 1 2", "price_rise 1 2 3"]
  })
}

test "whenever a mark is changed during a sale, it applies just if the sale is saved after it" {
  set_time_limit(2m)
  with_one_home((ann, bo, al) => {
    (first, second) = each(("watched", "dismissed"), ("dismissed", "watched"))
    set_mark(ann, 1, first)
    set_peer("sql", :slow(100ms))

    // Now neither has to open a connection.
    _ = tasks.map_index(3, _ => set_mark(bo, 1, "watched"))
    delay = 200ms * each(0..12)
    (_, was_sold) = tasks.all(
      () => {
        wait(1100ms)
        revise(al, 1, `{"status":"sold"}`)
      },
      () => {
        wait(delay)
        set_mark(ann, 1, second)
        test_db.read_rows().count(row => row.table == "change") == 2  // This read takes no time.
      },
    )

    told = if (if was_sold { first } else { second }) == "watched" { 1 } else { 0 }
    expect alerts_of(ann).size == told and inbox_of(ann).size == 1 + told
  })
}

test "whatever fails, a change and its alerts are saved together, and a retry adds none" {
  set_time_limit(5m)
  with_one_home((ann, _, al) => {
    set_mark(ann, 1, "watched")
    reply = simulate(() => al.patch("/listings/1", `{"price":470000}`))

    // One statement, since a commit that was cut off may still be on its way.
    saved = test_db.rows("select (select price from listing), count(*) from alert")
    expect saved == [["470000", "1"]]
      or (saved == [["480000", "0"]] and reply.end is not :status(200))

    revise(al, 1, `{"price":470000}`)
    expect alerts_of(ann) == ["price_cut 1 480000 470000"]
  })
}
