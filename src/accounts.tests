import tasks
import server/scenarios { TestClient, anonymous, served_routes, set_peer, wait }
import server/test_db
import ./helpers { admin, token_for, with_server, with_token }

with scenarios

test "ADMIN_TOKEN adds accounts, and a stranger can't" {
  with_server(() => {
    ann = `{"name":"ann","role":"buyer"}`
    expect admin().post("/accounts", ann).status() == 201
    expect admin().post("/accounts", `{"name":"ann","role":"landlord"}`).status() == 400
    expect anonymous().post("/accounts", ann).status() == 401
    expect with_token("eve", "a guess at ADMIN_TOKEN").post("/accounts", ann).status() == 401
  })
}

test "no buyer or agent hands out tokens, and a new token ends the last one" {
  with_server(() => {
    (ann, al) = (helpers.buyer("ann"), helpers.agent("al"))
    expect ann.post("/accounts/2/token", "").status() == 403
    expect al.post("/accounts/2/token", "").status() == 403
    expect admin().post("/accounts/99/token", "").status() == 404

    expect admin().post("/accounts/2/token", "").status() == 201
    expect ann.post("/accounts/2/token", "").status() == 401
  })
}

test "a repeat under one key adds no second account, but does make a new token" {
  with_server(() => {
    adding = admin().with_header("idempotency-key", "one")
    ids = [0, 1].map(_ => adding.post("/accounts", new_account("buyer")).int_at("id"))
    expect ids == [2, 2]

    issuing = admin().with_header("idempotency-key", "another")
    tokens = [0, 1].map(_ => issuing.post("/accounts/2/token", "").text_at("token"))
    expect tokens[0] != tokens[1]
    expect tokens.map(token => with_token("ann", token).get("/inbox").status()) == [401, 200]
  })
}

// ## Admins

fn new_account(role: Str) -> Text { "\{\"name\":\"x\",\"role\":\"{role}\"}" }

test "an admin with an issued token manages buyers, agents and themself, but no other admin" {
  with_server(() => {
    (di, ed) = (helpers.add_account("di", "admin"), helpers.add_account("ed", "admin"))
    before = test_db.read_rows()
    expect di.post("/accounts", new_account("admin")).status() == 403
    for other in [1, 3] {
      expect di.post("/accounts/{other}/token", "").status() == 403
    }

    expect di.post("/accounts/99/token", "").status() == 404
    expect test_db.read_rows() == before
    expect ed.post("/accounts", new_account("agent")).int_at("id") == 4

    expect di.post("/accounts", new_account("buyer")).int_at("id") == 5
    expect token_for(di, 5).get("/inbox").status() == 200
    di_again = token_for(di, 2)
    _ = token_for(admin(), 2)
    for ended in [di, di_again] {
      expect ended.post("/accounts", new_account("buyer")).status() == 401
    }
  })
}

test "a token that's issued for account 1 can do no more than another admin's" {
  with_server(() => {
    _ = helpers.add_account("di", "admin")
    issued = token_for(admin(), 1)
    expect issued.post("/accounts", new_account("agent")).status() == 201
    expect issued.post("/accounts", new_account("admin")).status() == 403
    expect issued.post("/accounts/2/token", "").status() == 403
    expect issued.post("/accounts/1/token", "").status() == 201
  })
}

// A request from one of the tokens that a rogue has collected. Both numbers wrap round.
data Scheme { token: Size, adds: Role?, issues_for: Size }
type Schemes = List<Scheme> where it.size <= 6

test "whatever an admin has done, replacing their token leaves them no admin's token" (
  schemes: Schemes,
) {
  set_time_limit(5m)
  with_server(() => {
    for role in ["admin", "admin", "buyer"] { _ = helpers.add_account(role, role) }
    rogue = each(1, 2)
    var tokens: List<TestClient> = [token_for(admin(), rogue)], account_count = 4
    for scheme in schemes {
      client = copy tokens[scheme.token % tokens.size]
      var account = 1 + scheme.issues_for % account_count
      if scheme.adds is some(role) {
        added = client.post("/accounts", new_account(role.name))
        if added.status() != 201 { continue }
        account = added.int_at("id")
        account_count += 1
      }

      issued = client.post("/accounts/{account}/token", "")
      if issued.status() == 201 { tokens.push(with_token("rogue", issued.text_at("token"))) }
    }

    _ = token_for(admin(), rogue)
    for client in tokens {
      expect client.post("/accounts", new_account("buyer")).status() is 401 | 403
    }
  })
}

test "an admin who keeps renewing their token is still shut out when it's replaced" {
  set_time_limit(2m)
  with_server(() => {
    di = helpers.add_account("di", "admin")
    set_peer("sql", :slow(100ms))
    delay = 200ms * each(0..8)
    (last_token, _) = tasks.all(
      () => {
        var client = copy di
        for _ in 0..3 {
          reply = client.post("/accounts/2/token", "")
          if reply.status() == 201 { client = with_token("di", reply.text_at("token")) }
        }

        client
      },
      () => {
        wait(delay)
        token_for(admin(), 2)
      },
    )

    expect last_token.post("/accounts", new_account("buyer")).status() == 401
  })
}

// ## Requests that are on their way

fn rows_of(table_name: Str) -> List<Text> {
  test_db.read_rows().filter(row => row.table == table_name).map(row => row.value)
}

test "a revision that's waiting for its turn isn't saved once its token has ended" {
  with_server(() => {
    al = helpers.agent("al")
    id = helpers.list_home(al, 400_000)

    // Over a slow link, six revisions take longer than the one request that replaces the token.
    set_peer("sql", :slow(100ms))
    (_, listings_then) = tasks.all(
      () => tasks.map_index(6, i => al.patch("/listings/{id}", "\{\"price\":{i + 1}}")),
      () => {
        wait(1s)
        expect admin().post("/accounts/2/token", "").status() == 201
        rows_of("listing")
      },
    )

    expect rows_of("listing") == listings_then
  })
}

// A request that saves something, and the account that may send it.
data Write { account: Int, method: Text, route: Text, body: Text = "\{}" }

fn all_writes() -> List<Write> {
  (listing, search) = (helpers.listing_body(admin(), 1), helpers.search_body(admin(), 1))
  [
    Write { account: 2, method: "POST", route: "/searches", body: search },
    Write { account: 2, method: "PATCH", route: "/searches/:id", body: search },
    Write { account: 2, method: "DELETE", route: "/searches/:id" },
    Write { account: 2, method: "DELETE", route: "/inbox" },
    Write { account: 2, method: "DELETE", route: "/alerts" },
    Write { account: 2, method: "PUT", route: "/marks/:listing_id", body: `{"mark":"dismissed"}` },
    Write { account: 2, method: "DELETE", route: "/marks/:listing_id" },
    Write { account: 3, method: "POST", route: "/listings", body: listing },
    Write { account: 3, method: "PATCH", route: "/listings/:id", body: listing },
    Write { account: 4, method: "POST", route: "/accounts", body: new_account("buyer") },
    Write { account: 4, method: "POST", route: "/accounts/:id/token" },
  ]
}

fn Write.send(self, client: TestClient) -> Int {
  path =
    @route.replace("/accounts/:id", "/accounts/2").replace(":id", "1").replace(":listing_id", "1")
  client.call(@method, "{path}?through=1", @body).status()
}

test "no route saves anything for a token that ends while its request is on the way" {
  with_server(() => {
    writing_routes = served_routes().filter(((method, _)) => method != "GET")
    expect all_writes().map(write => (write.method, write.route)).sorted()
      == writing_routes.sorted()

    clients = ["buyer", "agent", "admin"].map(role => helpers.add_account(role, role))
    _ = (helpers.search_up_to(clients[0], 400_000), helpers.list_home(clients[1], 400_000))
    helpers.set_mark(clients[0], 1, "watched")

    // The server looks at the token before the body has come.
    write = all_writes()[each(0..all_writes().size)]
    (status, (token, rows_then)) = tasks.all(
      () => write.send(clients[write.account - 2].with_slow_body(200ms)),
      () => {
        wait(100ms)
        reply = admin().post("/accounts/{write.account}/token", "")
        (reply.text_at("token"), test_db.read_rows())
      },
    )

    expect status == 401 and test_db.read_rows() == rows_then
    expect write.send(with_token("rightful", token)) < 300
  })
}
