import keys
import server/scenarios { anonymous }
import ./helpers { admin, test_keys, with_server }

with scenarios, Keys, keys.KeyChecks = test_keys()

test "only staff add accounts and hand out tokens, and a new token ends the last one" {
  with_server(() => {
    ann = helpers.add_account("ann")
    expect ann.client.get("/me").int_at("id") == ann.id
    case = `{"title":"Lee v Acme"}`
    expect ann.client.post("/cases", case).status() == 201
    expect anonymous().post("/cases", case).status() == 401
    expect ann.client.post("/accounts", `{"name":"bo","role":"staff"}`).status() == 403
    expect ann.client.post("/accounts/{ann.id}/token", "").status() == 403
    expect admin().post("/accounts/{ann.id}/token", "").status() == 201
    expect ann.client.post("/cases", case).status() == 401
  })
}
