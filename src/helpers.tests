// What the scenes share. A scene runs the real server beside an empty database, on a simulated
// network and clock.
import json
import sql
import server/db { Schema }
import server/scenarios { TestClient, as_user, set_peer }
import server/test_db
import ./database
import ./main

const admin_token: Str = "the admin's token for tests"

pub fn with_server(scene: fn()) { with_rows([], scene) }

pub fn with_rows(inserts: [Sql], scene: fn()) {
  token = "ADMIN_TOKEN={admin_token}"
  test_db.run(main.main, database.Migrations.steps, settings: [token], inserts: inserts, scene)
}

pub fn with_settings(settings: [Str], inserts: [Sql] = [], scene: fn()) {
  token = "ADMIN_TOKEN={admin_token}"
  all_settings: List<Str> = [token[..]] + settings
  test_db.run(main.main, database.Migrations.steps, settings: all_settings, inserts: inserts, scene)
}

// A statement costs extra trips to the database the first two times on each core and connection.
// With one of each, a scene can get those out of the way.
pub fn with_one_connection(inserts: [Sql] = [], scene: fn()) {
  with_settings(["SQL_POOL=1", "STET_CORES=1"], inserts, scene)
}

const whole_world: Str = `[{"lat":-90,"lng":-180},{"lat":-90,"lng":0},{"lat":-90,"lng":180},`
  + `{"lat":90,"lng":180},{"lat":90,"lng":0},{"lat":90,"lng":-180}]`

// Buyers who'd like any home anywhere, but whose budget no cut reaches.
pub fn onlookers(count: Int) -> Sql {
  """
    with added as (
      insert into account (name, role) select 'x', 'buyer' from generate_series(1, {count})
      returning id)
    insert into search (buyer_id, name, max_price, min_bedrooms, min_bathrooms, features, area, bounds)
    select id, 'x', 1, 0, 0, array[]::text[], {whole_world}, box(point(-180, -90), point(180, 90))
    from added
    """
}

pub fn with_five_onlookers(scene: fn()) { with_rows([onlookers(5)], scene) }

pub fn with_token(name: Str, token: Str) -> TestClient {
  as_user(name).with_header("authorization", "Bearer {token}")
}

pub fn admin() -> TestClient { with_token("admin", admin_token) }

pub fn add_account(name: Str, role: Str) -> TestClient {
  body = json.object().put("name", name).put("role", role).finish()
  id = admin().post("/accounts", body).int_at("id")
  with_token(name, admin().post("/accounts/{id}/token", "").text_at("token"))
}

pub fn token_for(client: TestClient, account: Int) -> TestClient {
  reply = client.post("/accounts/{account}/token", "")
  expect reply.status() == 201
  with_token("account {account}", reply.text_at("token"))
}

pub fn buyer(name: Str) -> TestClient { add_account(name, "buyer") }
pub fn agent(name: Str) -> TestClient { add_account(name, "agent") }

// A home in London, with three bedrooms, two bathrooms and a garden.
pub fn listing_body(client: TestClient, price: Int) -> Text {
  `{"address":"1 `
    + client.name
    + ` Street","price":`
    + "{price}"
    + `,"bedrooms":3,"bathrooms":2,"features":["garden"],"location":{"lat":51.5,"lng":-0.1}}`
}

pub fn list_home(client: TestClient, price: Int) -> Int {
  client.post("/listings", listing_body(client, price)).int_at("id")
}

pub const london: Str = `[{"lat":51,"lng":-1},{"lat":51,"lng":1},{"lat":52,"lng":0}]`

// The home in `listing_body` fits this, if its price does.
pub fn search_body(client: TestClient, max_price: Int) -> Text {
  `{"name":"For `
    + client.name
    + `","max_price":`
    + "{max_price}"
    + `,"min_bedrooms":3,"min_bathrooms":2,"features":["garden"],"area":`
    + london
    + "}"
}

pub fn search_up_to(client: TestClient, max_price: Int) -> Int {
  client.post("/searches", search_body(client, max_price)).int_at("id")
}

pub fn revise(client: TestClient, listing_id: Int, patch: Str) {
  expect client.patch("/listings/{listing_id}", patch).status() == 200
}

// Each entry's movement and listing, such as "entered 1".
pub fn inbox_of(client: TestClient) -> List<Text> {
  reply = client.get("/inbox")
  List.filled_by(reply.int_at("items.size"), i => {
    "{reply.text_at("items.{i}.movement")} {reply.int_at("items.{i}.listing_id")}"
  })
}

pub fn results_of(client: TestClient, query: Str = "") -> List<Int> {
  reply = client.get("/results{query}")
  List.filled_by(reply.int_at("items.size"), i => reply.int_at("items.{i}.id"))
}

// A buyer whose one search asks for no rooms or features.
pub fn buyer_up_to(name: Str, max_price: Int) -> TestClient {
  client = buyer(name)
  area = `[{"lat":51.4,"lng":-0.3},{"lat":51.4,"lng":0.1},{"lat":51.6,"lng":-0.1}]`
  body = "\{\"name\":\"x\",\"max_price\":{max_price},\"area\":{area}}"
  expect client.post("/searches", body).status() == 201
  client
}

// The scene is given Ann, Bo and Al. His listing 1 is at 480,000, which only she can afford.
pub fn with_one_home(scene: fn(TestClient, TestClient, TestClient)) {
  with_server(() => {
    (ann, bo, al) = (buyer_up_to("ann", 500_000), buyer_up_to("bo", 450_000), agent("al"))
    expect list_home(al, 480_000) == 1
    scene(ann, bo, al)
  })
}

pub fn set_mark(client: TestClient, listing_id: Int, mark: Str) {
  reply = client.put("/marks/{listing_id}", json.object().put("mark", mark).finish())
  expect reply.status() == 200 and reply.text_at("mark") == mark
}

// Each mark, with its listing and the status and price that it shows, as in "watched 1 sold
// 470000".
pub fn marks_of(client: TestClient, query: Str = "") -> List<Text> {
  fields_of(client, "/marks{query}", ["mark", "listing_id", "home.status", "home.price"])
}

// Each alert's kind, listing, old price and price, such as "price_cut 1 480000 470000".
pub fn alerts_of(client: TestClient) -> List<Text> {
  fields_of(client, "/alerts", ["kind", "listing_id", "old_price", "home.price"])
}

pub fn prices_of(client: TestClient, listing_id: Int, query: Str = "") -> List<Int> {
  reply = client.get("/homes/{listing_id}/prices{query}")
  List.filled_by(reply.int_at("items.size"), i => reply.int_at("items.{i}.price"))
}

fn fields_of(client: TestClient, path: Str, fields: [Str]) -> List<Text> {
  reply = client.get(path)
  List.filled_by(reply.int_at("items.size"), i => {
    fields.map(field => reply.text_at("items.{i}.{field}")).join(" ")
  })
}

const trip = 400ms

// Statements take no time in a scene, so this slows the link to the database and counts the trips.
pub fn trips_taken(request: fn()) -> Int {
  set_peer("sql", :slow(trip))
  start = Clock.monotonic()
  request()
  taken = Clock.monotonic() - start
  set_peer("sql", :ok)
  (taken + trip / 2).ms() / trip.ms()
}

// The database refuses a listing that has no change, so this adds those in the same statement.
pub fn announced(insert_listings: Sql) -> Sql {
  """
    with added as ({insert_listings} returning *)
    insert into change (listing_id, address, price, bedrooms, bathrooms, features, lat, lng, status)
    select id, address, price, bedrooms, bathrooms, features, lat, lng, status from added
    """
}
