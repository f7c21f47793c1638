import server/scenarios
import server/test_db
import ./helpers { agent, crowd, list_home, more_buyers, with_rows }

with scenarios

test "a buyer is told and counted once, however many batches the searches fill" {
  with_rows([crowd(400, "400000", searches_each: 3)], () => {
    al = agent("al")
    id = list_home(al, 500_000)
    expect more_buyers(al, id, 400_000) == 400
    helpers.revise(al, id, `{"price":400000}`)
    expect test_db.rows("select count(*), count(distinct buyer_id) from inbox_entry")
      == [["400", "400"]]
  })
}
