// The rules that span routes: races, failures and who may see what.
import tasks
import server/access_test { Customer }
import server/scenarios { TestClient, set_peer, wait }
import server/test_db
import ./helpers {
  admin, agent, buyer, inbox_of, list_home, listing_body, results_of, revise, search_body,
  search_up_to, set_mark, with_server,
}

with scenarios

test "a buyer who saves a search while a home is being listed doesn't miss it" {
  with_server(() => {
    (ann, bo, al) = (buyer("ann"), buyer("bo"), agent("al"))
    _ = search_up_to(bo, 400_000)
    (_, first_results) = simulate(
      only: [],
      () => tasks.all(
        () => list_home(al, 400_000),
        () => {
          _ = search_up_to(ann, 400_000)
          results_of(ann)
        },
      ),
    )

    expect first_results == [1] or inbox_of(ann) == ["entered 1"]
  })
}

test "whenever a search is saved during a listing's trips to the database, the home isn't missed" {
  with_server(() => {
    (ann, bo, al) = (buyer("ann"), buyer("bo"), agent("al"))
    set_peer("sql", :slow(100ms))
    _ = tasks.map_index(3, _ => search_up_to(bo, 400_000))  // Now neither has to open a connection.
    delay = 100ms * each(0..24)
    (_, was_listed) = tasks.all(
      () => {
        wait(1200ms)
        list_home(al, 400_000)
      },
      () => {
        wait(delay)
        _ = search_up_to(ann, 400_000)
        test_db.read_rows().any(row => row.table == "listing")  // This read takes no time.
      },
    )

    expect was_listed or inbox_of(ann) == ["entered 1"]
  })
}

test "the same cut, sent three times at once, makes one entry" {
  with_server(() => {
    (ann, al) = (buyer("ann"), agent("al"))
    _ = search_up_to(ann, 400_000)
    id = list_home(al, 500_000)
    _ = simulate(only: [], () => tasks.map_index(3, _ => revise(al, id, `{"price":400000}`)))
    expect inbox_of(ann) == ["entered 1"]
  })
}

test "whatever fails, a change and its entries are saved together, and a retry adds none" {
  set_time_limit(5m)
  with_server(() => {
    (ann, al) = (buyer("ann"), agent("al").with_header("idempotency-key", "k"))
    _ = search_up_to(ann, 400_000)
    reply = simulate(() => al.post("/listings", listing_body(al, 400_000)))

    // One statement, since a commit that was cut off may still be on its way.
    counts = test_db.rows("select (select count(*) from listing), count(*) from inbox_entry")
    expect counts == [["1", "1"]] or (counts == [["0", "0"]] and reply.end is not :status(201))

    id = list_home(al, 400_000)
    expect inbox_of(ann) == ["entered {id}"] and results_of(ann) == [id]
  })
}

// Listings are for every buyer to see. So these searches require a feature that only their own
// buyer's home has, and any sign of the other buyer is a leak.
fn set_up_buyer(name: Str) -> Customer {
  (client, al) = (buyer(name), agent("al"))
  features = "\"{name}\",\"garden\""
  search = search_body(client, 400_000).replace(`"garden"`, features)
  ids = [0, 1].map(_ => client.post("/searches", search).int_at("id"))
  _ = client.patch("/searches/{ids[0]}", search)
  _ = al.post("/listings", listing_body(al, 400_000).replace(`"garden"`, features))
  Customer { people: [client], staff: [admin()], staff_only: ["/accounts/*"] }
}

test "each of the buyers' routes keeps them apart" {
  set_time_limit(5m)
  access_test.run(with_server, set_up_buyer, [
    :shared_input("GET /homes/:listing_id/prices", "listing_id"),  // These homes are for sale.
    :untested("/listings/*"),
    :untested("/marks/*"),
    :untested("/alerts"),
  ])
}

// Any buyer may mark a home that's for sale. This one is sold, so only its watcher may reach it.
fn set_up_watcher(name: Str) -> Customer {
  (client, al) = (buyer(name), agent("al"))
  id = al.post("/listings", listing_body(client, 400_000)).int_at("id")
  set_mark(client, id, "watched")
  revise(al, id, `{"status":"sold"}`)
  Customer { people: [client], staff: [admin()], staff_only: ["/accounts/*"] }
}

test "each of the watchers' routes keeps them apart" {
  set_time_limit(5m)
  access_test.run(with_server, set_up_watcher, [
    :untested("/listings/*"),
    :untested("/searches/*"),
    :untested("/results"),
    :untested("/inbox"),
  ])
}

fn set_up_agent(name: Str) -> Customer {
  client = agent(name)
  ids = [0, 1].map(_ => list_home(client, 400_000))
  revise(client, ids[0], listing_body(client, 400_000).replace(`"garden"`, `"garden","pool"`))
  _ = client.get("/listings/{ids[0]}/reach?price=1")
  Customer { people: [client], staff: [admin()], staff_only: ["/accounts/*"] }
}

test "each of the agents' routes keeps them apart" {
  set_time_limit(5m)
  access_test.run(with_server, set_up_agent, [
    :untested("/searches/*"),
    :untested("/results"),
    :untested("/inbox"),
    :untested("/marks/*"),
    :untested("/alerts"),
    :untested("/homes/*"),
  ])
}

test "only a buyer may use the buyers' routes" {
  with_server(() => {
    for client in [agent("al"), admin()] {
      for path in ["/searches", "/searches/1", "/results", "/inbox", "/marks", "/alerts"] {
        expect client.get(path).status() == 403
      }

      expect client.post("/searches", search_body(client, 1)).status() == 403
      expect client.patch("/searches/1", "\{}").status() == 403
      expect client.delete("/searches/1").status() == 403
      expect client.delete("/inbox?through=1").status() == 403
      expect client.put("/marks/1", `{"mark":"watched"}`).status() == 403
      expect client.delete("/marks/1").status() == 403
      expect client.delete("/alerts?through=1").status() == 403
    }
  })
}

test "one account's flood is refused, and others are still served" {
  set_time_limit(2m)
  with_server(() => {
    (ann, bo) = (buyer("ann"), buyer("bo"))
    statuses = tasks.map_index(1500, _ => ann.get("/inbox").status())
    expect statuses.count(status => status == 200) >= 1000 and statuses.has(429)
    expect bo.get("/inbox").status() == 200
  })
}

test "an agent's batch of listings doesn't keep another agent waiting for all of it" {
  with_server(() => {
    (al, bea) = (agent("al"), agent("bea"))

    // Over a slow link, all of Al's are waiting by the time that Bea's comes.
    set_peer("sql", :slow(100ms))
    (_, beas_id) = tasks.all(
      () => tasks.map_index(12, _ => list_home(al, 400_000)),
      () => {
        wait(1s)
        list_home(bea, 400_000)
      },
    )

    expect beas_id <= 5
  })
}

// The requests that take a turn.
type Writing = listing | revising | saving | changing | deleting | marking | unmarking
type FloodSize = Int where 1 <= it <= 25

// Gives a new account a row for each of `count` requests, and returns them with their ids.
fn Writing.prepare(self, name: Str, count: Int) -> (TestClient, List<Int>) {
  if self is :listing | :revising {
    client = agent(name)
    return (client, tasks.map_index(count, _ => list_home(client, 400_000)))
  }

  client = buyer(name)
  if self is :marking | :unmarking {
    (_, listing_ids) = Writing.listing.prepare("agent of {name}", count)
    for id in listing_ids { set_mark(client, id, "watched") }
    return (client, listing_ids)
  }

  (client, tasks.map_index(count, _ => search_up_to(client, 400_000)))
}

// Returns when the reply came.
fn Writing.send(self, client: TestClient, id: Int) -> MonotonicTime {
  reply = match self {
    :listing => client.post("/listings", listing_body(client, 1))
    :revising => client.patch("/listings/{id}", `{"price":1}`)
    :saving => client.post("/searches", search_body(client, 1))
    :changing => client.patch("/searches/{id}", `{"max_price":1}`)
    :deleting => client.delete("/searches/{id}")
    :marking => client.put("/marks/{id}", `{"mark":"dismissed"}`)
    :unmarking => client.delete("/marks/{id}")
  }

  expect reply.status() < 300
  Clock.monotonic()
}

test "however many writes one account has waiting, few go ahead of another's" (
  flood: Writing,
  size: FloodSize,
  other: Writing,
) {
  set_time_limit(5m)

  // With several cores, the wait for a connection adds a number that varies (NOTES.md, rule 8).
  helpers.with_settings(["STET_CORES=1"], () => {
    (flooder, ids) = flood.prepare("flooder", size)
    (client, own_ids) = other.prepare("other", 1)
    set_peer("sql", :slow(50ms))
    (flood_replies, (sent, answered)) = tasks.all(
      () => tasks.map(ids, id => flood.send(flooder, id)),
      () => {
        wait(500ms)
        (Clock.monotonic(), other.send(client, own_ids[0]))
      },
    )

    // This also counts those that finish while the other signs in and gets a connection.
    expect flood_replies.count(at => sent < at < answered) <= 5
  })
}

test "the server doesn't start without an ADMIN_TOKEN of 16 bytes" {
  token_setting: List<Str> = each([], ["ADMIN_TOKEN=fifteen-bytes.."])
  test_db.run(main, database.Migrations.steps, autostart: false, settings: token_setting, () => {
    ended = scenarios.run_command("")
    expect ended.exit_code == 2 and ended.stderr.contains("ADMIN_TOKEN")
  })
}
