import keys
import tasks
import server/scenarios
import ./helpers { add_account, open_case, test_keys, with_server }

with scenarios, Keys, keys.KeyChecks = test_keys()

test "a lawyer lists a claim's points, changes them and deletes them" {
  with_server(() => {
    lawyer = open_case(add_account("ann"))
    breach = lawyer.add_claim("Breach")
    (signed, late) = (lawyer.add_point(breach, "Signed", 1), lawyer.add_point(breach, "Late", 2))
    _ = lawyer.add_point(lawyer.add_claim("Fraud"), "Signed", 1)

    expect lawyer.put("/claims/{breach}", `{"title":"Breach of contract"}`).status() == 200
    expect lawyer.get("/claims").text_at("items.0.title") == "Breach of contract"
    expect lawyer.put("/points/{late}", `{"text":"Very late","sources_wanted":3}`).status() == 200
    expect lawyer.delete("/points/{signed}").status() == 204
    expect lawyer.get("/claims/{breach}/points").json_at("items")
      == `[{"id":2,"claim_id":1,"text":"Very late","sources_wanted":3}]`

    expect lawyer.delete("/claims/{breach}").status() == 204
    expect lawyer.get("/claims/{breach}/points").status() == 404
    expect lawyer.delete("/points/{late}").status() == 404
  })
}

test "a point needs at least one source, and names that sound alike are refused" {
  with_server(() => {
    lawyer = open_case(add_account("ann"))
    breach = lawyer.add_claim("Breach")
    _ = lawyer.add_point(breach, "Signed", 1)
    points = "/claims/{breach}/points"
    expect lawyer.post(points, `{"text":"Late","sources_wanted":0}`).status() == 400
    expect lawyer.post(points, `{"text":"signed.","sources_wanted":1}`).status() == 409
    expect lawyer.post("/claims", `{"title":" BREACH"}`).status() == 409
    expect lawyer.put("/claims/{lawyer.add_claim("Fraud")}", `{"title":"breach"}`).status() == 409
  })
}

test "when two claims are added at once, only one gets the last place" {
  with_server(() => {
    lawyer = open_case(add_account("ann"))
    for n in 0..199 { _ = lawyer.add_claim("Claim {n}") }
    bodies = [`{"title":"Breach"}`, `{"title":"Fraud"}`]
    expect tasks.map_index(2, i => lawyer.post("/claims", bodies[i]).status()).sorted()
      == [201, 409]
  })
}
