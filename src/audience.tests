import server/scenarios
import server/test_db
import ./helpers { agent, list_home, with_rows }

with scenarios

test "a buyer is told and counted once, however many batches the searches fill" {
  // Each of 400 buyers has three searches, whose ids are far apart.
  buyers: Sql = "insert into account (name, role) select 'x', 'buyer' from generate_series(1, 400)"
  searches: Sql = """
    insert into search (buyer_id, name, max_price, min_bedrooms, min_bathrooms, features, area, bounds)
    select id, 'x', 400000, 0, 0, array[]::text[],
      '[\{"lat":51,"lng":-1},\{"lat":51,"lng":1},\{"lat":52,"lng":0}]', box(point(-1, 51), point(1, 52))
    from generate_series(1, 3) n, account where role = 'buyer' order by n, id
    """

  with_rows([buyers, searches], () => {
    al = agent("al")
    id = list_home(al, 500_000)
    expect al.get("/listings/{id}/reach?price=400000").int_at("more_buyers") == 400
    helpers.revise(al, id, `{"price":400000}`)
    expect test_db.rows("select count(*), count(distinct buyer_id) from inbox_entry")
      == [["400", "400"]]
  })
}
