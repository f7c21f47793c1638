// What the scenes share. A scene runs the real server beside an empty database, on a simulated
// network and clock.
import json
import sql
import server/db { Schema }
import server/scenarios { Reply, TestClient, as_user, set_peer }
import server/test_db
import ./database
import ./main

const admin_token: Str = "the admin's token for tests"

pub fn with_server(scene: fn()) { with_rows([], scene) }

pub fn with_rows(inserts: [Sql], scene: fn()) { with_settings([], inserts, scene) }

pub fn with_settings(settings: [Str], inserts: [Sql] = [], scene: fn()) {
  token = "ADMIN_TOKEN={admin_token}"
  all_settings: List<Str> = [token[..]] + settings
  test_db.run(main.main, database.Migrations.steps, settings: all_settings, inserts: inserts, scene)
}

// A statement costs extra trips to the database the first two times on each core and connection.
// With one of each, a scene can get those out of the way.
pub fn with_one_connection(inserts: [Sql] = [], scene: fn()) {
  with_settings(["SQL_POOL=1", "STET_CORES=1"], inserts, scene)
}

pub const london: Str = `[{"lat":51,"lng":-1},{"lat":51,"lng":1},{"lat":52,"lng":0}]`
const triangle: Str = `[{"lat":51.4,"lng":-0.3},{"lat":51.4,"lng":0.1},{"lat":51.6,"lng":-0.1}]`

const whole_world: Str = `[{"lat":-90,"lng":-180},{"lat":-90,"lng":0},{"lat":-90,"lng":180},`
  + `{"lat":90,"lng":180},{"lat":90,"lng":0},{"lat":90,"lng":-180}]`

// Adds buyers whose searches ask for no rooms or features. `max_price` may use the buyer's `id`.
// Each buyer gets a search before any gets another, so one buyer's ids are far apart.
pub fn crowd(buyers: Int, max_price: Sql, area: Str = london, searches_each: Int = 1) -> Sql {
  """
    with added as (
      insert into account (name, role) select 'x', 'buyer' from generate_series(1, {buyers})
      returning id)
    insert into search (buyer_id, name, max_price, min_bedrooms, min_bathrooms, features, area, bounds)
    select id, 'x', {max_price}, 0, 0, array[]::text[], {area}, (
      select box(point(min(lng), min(lat)), point(max(lng), max(lat)))
      from json_to_recordset({area}::text::json) corner (lat float8, lng float8))
    from generate_series(1, {searches_each}) n, added order by n, id
    """
}

// Buyers who'd like any home anywhere, but whose budget no cut reaches.
pub fn onlookers(count: Int) -> Sql { crowd(count, "1", whole_world) }

pub fn with_five_onlookers(scene: fn()) { with_rows([onlookers(5)], scene) }

pub fn with_token(name: Str, token: Str) -> TestClient {
  as_user(name).with_header("authorization", "Bearer {token}")
}

// Signs in with ADMIN_TOKEN. For an admin with an issued token, use `add_account`.
pub fn admin() -> TestClient { with_token("admin", admin_token) }

pub fn add_account(name: Str, role: Str) -> TestClient {
  body = json.object().put("name", name).put("role", role).finish()
  id = admin().post("/accounts", body).int_at("id")
  with_token(name, admin().post("/accounts/{id}/token", "").text_at("token"))
}

pub fn token_for(client: TestClient, account: Int) -> TestClient {
  reply = client.post("/accounts/{account}/token", "")
  expect reply.status() == 201
  with_token("account {account}", reply.text_at("token"))
}

pub fn buyer(name: Str) -> TestClient { add_account(name, "buyer") }
pub fn agent(name: Str) -> TestClient { add_account(name, "agent") }

// A home in London, with three bedrooms, two bathrooms and a garden.
pub fn listing_body(client: TestClient, price: Int) -> Text {
  `{"address":"1 `
    + client.name
    + ` Street","price":`
    + "{price}"
    + `,"bedrooms":3,"bathrooms":2,"features":["garden"],"location":{"lat":51.5,"lng":-0.1}}`
}

pub fn list_home(client: TestClient, price: Int) -> Int {
  client.post("/listings", listing_body(client, price)).int_at("id")
}

// The home in `listing_body` fits this, if its price does.
pub fn search_body(client: TestClient, max_price: Int) -> Text {
  `{"name":"For `
    + client.name
    + `","max_price":`
    + "{max_price}"
    + `,"min_bedrooms":3,"min_bathrooms":2,"features":["garden"],"area":`
    + london
    + "}"
}

pub fn search_up_to(client: TestClient, max_price: Int) -> Int {
  client.post("/searches", search_body(client, max_price)).int_at("id")
}

pub fn revise(client: TestClient, listing_id: Int, patch: Str) {
  expect client.patch("/listings/{listing_id}", patch).status() == 200
}

pub fn ask_about_cut(client: TestClient, listing_id: Int, price: Int) -> Reply {
  client.get("/listings/{listing_id}/reach?price={price}")
}

// None if the count is withheld.
pub fn more_buyers(client: TestClient, listing_id: Int, price: Int) -> Int? {
  reply = ask_about_cut(client, listing_id, price)
  if reply.json_at("more_buyers") == "null" { none } else { reply.int_at("more_buyers") }
}

// Each entry's movement and listing, such as "entered 1".
pub fn inbox_of(client: TestClient) -> List<Text> {
  fields_in(client.get("/inbox"), ["movement", "listing_id"])
}

pub fn results_of(client: TestClient, query: Str = "") -> List<Int> {
  ints_in(client.get("/results{query}"), "id")
}

// It asks for no rooms or features, unless `needs` has those fields, each after a comma.
pub fn save_search(
  client: TestClient,
  max_price: Int,
  area: Str = triangle,
  needs: Str = "",
) -> Int {
  body = "\{\"name\":\"x\",\"max_price\":{max_price},\"area\":{area}{needs}}"
  reply = client.post("/searches", body)
  expect reply.status() == 201
  reply.int_at("id")
}

pub fn buyer_up_to(name: Str, max_price: Int) -> TestClient {
  client = buyer(name)
  _ = save_search(client, max_price)
  client
}

// The scene is given Ann, Bo and Al. His listing 1 is at 480,000, which only she can afford.
pub fn with_one_home(scene: fn(TestClient, TestClient, TestClient)) {
  with_server(() => {
    (ann, bo, al) = (buyer_up_to("ann", 500_000), buyer_up_to("bo", 450_000), agent("al"))
    expect list_home(al, 480_000) == 1
    scene(ann, bo, al)
  })
}

pub fn set_mark(client: TestClient, listing_id: Int, mark: Str) {
  reply = client.put("/marks/{listing_id}", json.object().put("mark", mark).finish())
  expect reply.status() == 200 and reply.text_at("mark") == mark
}

// Each mark, with its listing and the status and price that it shows, as in "watched 1 sold
// 470000".
pub fn marks_of(client: TestClient, query: Str = "") -> List<Text> {
  fields_in(client.get("/marks{query}"), ["mark", "listing_id", "home.status", "home.price"])
}

// Each alert's kind, listing, old price and price, such as "price_cut 1 480000 470000".
pub fn alerts_of(client: TestClient) -> List<Text> {
  fields_in(client.get("/alerts"), ["kind", "listing_id", "old_price", "home.price"])
}

pub fn prices_of(client: TestClient, listing_id: Int, query: Str = "") -> List<Int> {
  ints_in(client.get("/homes/{listing_id}/prices{query}"), "price")
}

// `read_item` is given the path of each of a page's items, such as "items.0".
pub fn map_items<T: Owned>(page: Reply, read_item: fn(Str) -> T) -> List<T> {
  List.filled_by(page.int_at("items.size"), i => read_item("items.{i}"))
}

pub fn ints_in(page: Reply, field: Str) -> List<Int> {
  map_items(page, item => page.int_at("{item}.{field}"))
}

fn fields_in(page: Reply, fields: [Str]) -> List<Text> {
  map_items(page, item => fields.map(field => page.text_at("{item}.{field}")).join(" "))
}

const trip = 400ms

// Statements take no time in a scene, so this slows the link to the database and counts the trips.
pub fn trips_taken(request: fn()) -> Int {
  set_peer("sql", :slow(trip))
  start = Clock.monotonic()
  request()
  taken = Clock.monotonic() - start
  set_peer("sql", :ok)
  (taken + trip / 2).ms() / trip.ms()
}

// The database refuses a listing that has no change, so this adds those in the same statement.
pub fn announced(insert_listings: Sql) -> Sql {
  """
    with added as ({insert_listings} returning *)
    insert into change (listing_id, address, price, bedrooms, bathrooms, features, lat, lng, status)
    select id, address, price, bedrooms, bathrooms, features, lat, lng, status from added
    """
}
