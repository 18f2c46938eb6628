import keys
import server/scenarios
import ./helpers { add_account, open_case, test_keys, with_server }

with scenarios, Keys, keys.KeyChecks = test_keys()

test "only a lawyer excludes a document, readmits it, or frees its title while it's excluded" {
  with_server(() => {
    lawyer = open_case(add_account("ann"))
    paralegal = lawyer.add_member(add_account("bo"))
    memo = "/documents/{paralegal.add_document("Memo")}"
    expect paralegal.put("{memo}/exclusion").status() == 403
    expect lawyer.put("{memo}/exclusion").body == `{"id":1,"title":"Memo","is_excluded":true}`

    expect paralegal.delete("{memo}/exclusion").status() == 403
    expect paralegal.put(memo, `{"title":"Old memo"}`).status() == 403
    expect paralegal.delete(memo).status() == 403
    expect paralegal.post("/documents", `{"title":"memo"}`).status() == 409
    expect lawyer.put(memo, `{"title":"Exhibit 1"}`).json_at("is_excluded") == "true"

    expect lawyer.delete("{memo}/exclusion").status() == 200
    expect paralegal.put(memo, `{"title":"Exhibit 2"}`).status() == 200
    expect paralegal.get("/documents").json_at("items")
      == `[{"id":1,"title":"Exhibit 2","is_excluded":false}]`
    expect paralegal.delete(memo).status() == 204
    expect lawyer.put("{memo}/exclusion").status() == 404
  })
}
