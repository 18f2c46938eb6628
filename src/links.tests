import keys
import tasks
import server/scenarios
import ./helpers { add_account, open_case, test_keys, with_server }

with scenarios, Keys, keys.KeyChecks = test_keys()

test "a paralegal links a passage, changes its stance and unlinks it" {
  with_server(() => {
    lawyer = open_case(add_account("ann"))
    paralegal = lawyer.add_member(add_account("bo"))
    point = lawyer.add_point(lawyer.add_claim("Breach"), "Signed", 1)
    passage = paralegal.add_passage(paralegal.add_document("Memo"), paralegal.add_witness("Lee"), 4)
    links = "/points/{point}/links"

    paralegal.link(point, passage)
    paralegal.link(point, passage, "contradicts")
    expect lawyer.get(links).json_at("items")
      == `[{"passage_id":1,"stance":"contradicts","witness":"Lee","document":"Memo",`
        + `"is_excluded":false,"first_page":4,"last_page":4,"text":"I saw it."}]`
    expect paralegal.put("{links}/9", `{"stance":"supports"}`).status() == 404
    expect paralegal.put("/points/9/links/{passage}", `{"stance":"supports"}`).status() == 404

    expect paralegal.delete("{links}/{passage}").status() == 204
    expect lawyer.get(links).int_at("items.size") == 0

    paralegal.link(point, passage)
    expect paralegal.delete("/passages/{passage}").status() == 204
    expect lawyer.get(links).int_at("items.size") == 0
  })
}

test "when two people link the same passage at once, it has one stance" {
  with_server(() => {
    lawyer = open_case(add_account("ann"))
    desks = [lawyer, lawyer.add_member(add_account("bo"))]
    point = lawyer.add_point(lawyer.add_claim("Breach"), "Signed", 1)
    passage = lawyer.add_passage(lawyer.add_document("Memo"), lawyer.add_witness("Lee"), 4)
    _ = tasks.map_index(2, i => desks[i].link(point, passage, ["supports", "contradicts"][i]))
    expect lawyer.get("/points/{point}/links").int_at("items.size") == 1
  })
}
