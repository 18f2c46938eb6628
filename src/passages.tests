import keys
import server/scenarios
import ./helpers { add_account, open_case, passage_json, test_keys, with_server }

with scenarios, Keys, keys.KeyChecks = test_keys()

test "a passage has pages that run forward, and a witness in its own case" {
  with_server(() => {
    ann = add_account("ann")
    (desk, stranger) = (open_case(ann), open_case(ann, "Roe v Doe").add_witness("Roe"))
    (memo, lee) = (desk.add_document("Memo"), desk.add_witness("Lee"))
    passages = "/documents/{memo}/passages"
    expect desk.post(passages, passage_json(lee, 0)).text_at("field") == "first_page"
    expect desk.post(passages, passage_json(stranger, 1)).text_at("field") == "witness_id"
    expect desk.post(passages, `{"first_page":1,"text":"Yes."}`).text_at("field") == "witness_id"
    expect desk.post("/documents/9/passages", passage_json(lee, 1)).status() == 404

    passage = "/passages/{desk.add_passage(memo, lee, 4)}"
    expect desk.get(passages).int_at("items.0.last_page") == 4
    backward = `{"witness_id":2,"first_page":4,"last_page":3,"text":"Yes."}`
    expect desk.put(passage, backward).text_at("field") == "last_page"
    expect desk.put(passage, backward.replace(":3", ":6")).body
      == `{"id":1,"document_id":1,"witness_id":2,"first_page":4,"last_page":6,"text":"Yes."}`
  })
}

test "a document or a witness can't be deleted while it has a passage" {
  with_server(() => {
    desk = open_case(add_account("ann"))
    (memo, lee) = (desk.add_document("Memo"), desk.add_witness("Lee"))
    passage = desk.add_passage(memo, lee, 4)
    paths = ["/documents/{memo}", "/witnesses/{lee}"]
    for path in paths { expect desk.delete(path).status() == 409 }
    expect desk.delete("/passages/{passage}").status() == 204
    for path in paths { expect desk.delete(path).status() == 204 }
  })
}
