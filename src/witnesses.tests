import keys
import tasks
import server/scenarios
import ./helpers { add_account, open_case, test_keys, with_server }

with scenarios, Keys, keys.KeyChecks = test_keys()

test "a paralegal adds, renames and deletes witnesses" {
  with_server(() => {
    paralegal = open_case(add_account("ann")).add_member(add_account("bo"))
    (lee, cho) = (paralegal.add_witness("Lee"), paralegal.add_witness("Cho"))
    expect paralegal.put("/witnesses/{cho}", `{"name":"lee"}`).status() == 409
    expect paralegal.put("/witnesses/{cho}", `{"name":"Min Cho"}`).status() == 200
    expect paralegal.delete("/witnesses/{lee}").status() == 204
    expect paralegal.get("/witnesses").json_at("items") == `[{"id":2,"name":"Min Cho"}]`
  })
}

test "when two people enter the same witness at once, there's still only one" {
  with_server(() => {
    lawyer = open_case(add_account("ann"))
    desks = [lawyer, lawyer.add_member(add_account("bo"))]
    bodies = [`{"name":"Dr. Min Cho"}`, `{"name":"dr min  cho"}`]
    expect tasks.map_index(2, i => desks[i].post("/witnesses", bodies[i]).status()).sorted()
      == [201, 409]
  })
}
