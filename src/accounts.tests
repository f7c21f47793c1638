import server/scenarios { anonymous }
import ./helpers { admin, with_server, with_token }

with scenarios

test "only the admin adds accounts" {
  with_server(() => {
    ann = `{"name":"ann","role":"buyer"}`
    expect admin().post("/accounts", ann).status() == 201
    expect admin().post("/accounts", `{"name":"ann","role":"landlord"}`).status() == 400
    expect anonymous().post("/accounts", ann).status() == 401
    expect with_token("eve", "a guess at the admin's token").post("/accounts", ann).status() == 401
  })
}

test "only the admin hands out tokens, and a new token ends the last one" {
  with_server(() => {
    (ann, al) = (helpers.buyer("ann"), helpers.agent("al"))
    expect ann.post("/accounts/2/token", "").status() == 403
    expect al.post("/accounts/2/token", "").status() == 403
    expect admin().post("/accounts/99/token", "").status() == 404

    expect admin().post("/accounts/2/token", "").status() == 201
    expect ann.post("/accounts/2/token", "").status() == 401
  })
}
