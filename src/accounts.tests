import tasks
import server/scenarios { anonymous, set_peer, wait }
import server/test_db
import ./helpers { admin, with_server, with_token }

with scenarios

test "only the admin adds accounts" {
  with_server(() => {
    ann = `{"name":"ann","role":"buyer"}`
    expect admin().post("/accounts", ann).status() == 201
    expect admin().post("/accounts", `{"name":"ann","role":"landlord"}`).status() == 400
    expect anonymous().post("/accounts", ann).status() == 401
    expect with_token("eve", "a guess at the admin's token").post("/accounts", ann).status() == 401
  })
}

test "only the admin hands out tokens, and a new token ends the last one" {
  with_server(() => {
    (ann, al) = (helpers.buyer("ann"), helpers.agent("al"))
    expect ann.post("/accounts/2/token", "").status() == 403
    expect al.post("/accounts/2/token", "").status() == 403
    expect admin().post("/accounts/99/token", "").status() == 404

    expect admin().post("/accounts/2/token", "").status() == 201
    expect ann.post("/accounts/2/token", "").status() == 401
  })
}

fn rows_of(table_name: Str) -> List<Text> {
  test_db.read_rows().filter(row => row.table == table_name).map(row => row.value)
}

test "a revision that's waiting for its turn isn't saved once its token has ended" {
  with_server(() => {
    al = helpers.agent("al")
    id = helpers.list_home(al, 400_000)

    // Over a slow link, six revisions take longer than the admin's one request.
    set_peer("sql", :slow(100ms))
    (_, listings_then) = tasks.all(
      () => tasks.map_index(6, i => al.patch("/listings/{id}", "\{\"price\":{i + 1}}")),
      () => {
        wait(1s)
        expect admin().post("/accounts/2/token", "").status() == 201
        rows_of("listing")
      },
    )

    expect rows_of("listing") == listings_then
  })
}
