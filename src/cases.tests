import keys
import server/scenarios
import server/test_db
import ./helpers { add_account, test_keys, with_server }

with scenarios, Keys, keys.KeyChecks = test_keys()

test "a case needs a title that can be read aloud" {
  with_server(() => {
    ann = add_account("ann").client
    expect ann.post("/cases", `{"title":"Lee v Acme"}`).text_at("title") == "Lee v Acme"
    expect ann.post("/cases", `{"title":"Lee\nAcme"}`).status() == 400
    expect ann.post("/cases", `{"title":" "}`).status() == 400
  })
}

test "a retry doesn't open a second case, even if a reply is lost" {
  with_server(() => {
    ann = add_account("ann").client.with_header("idempotency-key", "k")
    _ = simulate(only: [:lost_reply], () => ann.post("/cases", `{"title":"Lee v Acme"}`))
    expect ann.post("/cases", `{"title":"Lee v Acme"}`).status() == 201
    expect test_db.rows("select id from case_file").size == 1
  })
}
