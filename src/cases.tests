import keys
import tasks
import server/scenarios
import server/test_db
import ./helpers { add_account, test_keys, with_server }

with scenarios, Keys, keys.KeyChecks = test_keys()

test "a case needs a title that can be read aloud" {
  with_server(() => {
    ann = add_account("ann").client
    expect ann.post("/cases", `{"title":"Lee v Acme"}`).text_at("title") == "Lee v Acme"
    expect ann.post("/cases", `{"title":"Lee\nAcme"}`).status() == 400
    expect ann.post("/cases", `{"title":" "}`).status() == 400
  })
}

test "a retry doesn't open a second case, even if a reply is lost" {
  with_server(() => {
    ann = add_account("ann").client.with_header("idempotency-key", "k")
    _ = simulate(only: [:lost_reply], () => ann.post("/cases", `{"title":"Lee v Acme"}`))
    expect ann.post("/cases", `{"title":"Lee v Acme"}`).status() == 201
    expect test_db.rows("select id from case_file").size == 1
  })
}

test "a case is hidden from someone until they're added, and again once they're removed" {
  with_server(() => {
    (lawyer, bo) = (helpers.open_case(add_account("ann")), add_account("bo"))
    expect lawyer.used_by(bo).get("/members").status() == 404
    expect helpers.admin().get("{lawyer.path}/members").status() == 404
    expect lawyer.used_by(bo).get("/gaps").body == bo.client.get("/cases/99/gaps").body
    expect bo.client.get("/cases").int_at("items.size") == 0

    paralegal = lawyer.add_member(bo)
    expect bo.client.get("/cases").text_at("items.0.title") == "Lee v Acme"
    expect paralegal.get("/members").json_at("items.1")
      == `{"account_id":3,"name":"bo","role":"paralegal"}`

    expect lawyer.delete("/members/{bo.id}").status() == 204
    expect paralegal.get("/members").status() == 404
  })
}

test "only a lawyer changes the members, and the last lawyer has to stay" {
  with_server(() => {
    (ann, bo) = (add_account("ann"), add_account("bo"))
    lawyer = helpers.open_case(ann)
    paralegal = lawyer.add_member(bo)
    expect paralegal.put("/members/{bo.id}", `{"role":"lawyer"}`).status() == 403
    expect paralegal.delete("/members/{ann.id}").status() == 403
    expect lawyer.put("/members/99", `{"role":"lawyer"}`).status() == 409
    expect lawyer.put("/members/{ann.id}", `{"role":"paralegal"}`).status() == 409
    expect lawyer.delete("/members/{ann.id}").status() == 409
  })
}

test "when both lawyers leave at once, one has to stay" {
  with_server(() => {
    people = [add_account("ann"), add_account("bo")]
    first = helpers.open_case(people[0])
    desks = [first, first.add_member(people[1], "lawyer")]
    statuses = tasks.map_index(2, i => desks[i].delete("/members/{people[i].id}").status())
    expect statuses.sorted() == [204, 409]
  })
}
