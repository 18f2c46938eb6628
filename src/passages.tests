import keys
import server/scenarios
import ./bodies { passage_json, striking }
import ./helpers { add_account, open_case, test_keys, with_server }

with scenarios, Keys, keys.KeyChecks = test_keys()

test "a passage has pages that run forward, and a witness in its own case" {
  with_server(() => {
    ann = add_account("ann")
    (desk, stranger) = (open_case(ann), open_case(ann, "Roe v Doe").add_witness("Roe"))
    (memo, lee) = (desk.add_document("Memo"), desk.add_witness("Lee"))
    passages = "/documents/{memo}/passages"
    expect desk.post(passages, passage_json(lee, 0)).text_at("field") == "first_page"
    expect desk.post(passages, passage_json(stranger, 1)).text_at("field") == "witness_id"
    expect desk.post(passages, `{"first_page":1,"text":"Yes."}`).text_at("field") == "witness_id"
    expect desk.post("/documents/9/passages", passage_json(lee, 1)).status() == 404

    passage = "/passages/{desk.add_passage(memo, lee, 4)}"
    expect desk.get(passages).int_at("items.0.last_page") == 4
    backward = passage_json(lee, 4, 3)
    expect desk.post(passages, backward).text_at("field") == "last_page"
    expect desk.put(passage, backward).text_at("field") == "last_page"
    expect desk.put(passage, passage_json(lee, 4, 6, "Yes.")).body
      == `{"id":1,"document_id":1,"witness_id":2,"first_page":4,"last_page":6,"text":"Yes."}`
  })
}

test "a PUT changes only the pages that it gives, whoever sends it and whatever is struck" {
  saved_last = each(2, 3)
  is_lawyer = each(true, false)
  ruling = each("pending", "granted")
  with_server(() => {
    lawyer = open_case(add_account("ann"))
    desk = lawyer.add_member(add_account("bo"), if is_lawyer { "lawyer" } else { "paralegal" })
    (memo, lee, cho) = (desk.add_document("Memo"), desk.add_witness("Lee"), desk.add_witness("Cho"))
    passages = "/documents/{memo}/passages"
    saved = desk.post(passages, passage_json(lee, 2, saved_last)).body
    _ = lawyer.add_motion("Hearsay", ruling, striking(memo, 2))
    last_pages: List<Int?> = [none, 1, 2, 3, 4]
    for witness in [lee, cho] {
      for first in 1..=4 {
        for last in last_pages {
          is_in_place = witness == lee and first == 2 and (last is none or last == saved_last)
          status = if last is some(page) and page < first {
            400
          } else if not is_in_place and ruling == "granted" and not is_lawyer {
            403
          } else if last is none and first != 2 and saved_last > 2 {
            400
          } else {
            200
          }

          reply = desk.put("/passages/1", passage_json(witness, first, last))
          expect reply.status() == status
          if status == 400 { expect reply.text_at("field") == "last_page" }

          end = last else if first == 2 { saved_last } else { first }
          changed = `{"id":1,"document_id":1,` + passage_json(witness, first, end).trim_prefix(`{`)
          expect desk.get(passages).json_at("items.0")
            == if status == 200 { changed } else { saved }
          expect lawyer.put("/passages/1", passage_json(lee, 2, saved_last)).body == saved
        }
      }
    }
  })
}

test "a document or a witness can't be deleted while it has a passage" {
  with_server(() => {
    desk = open_case(add_account("ann"))
    (memo, lee) = (desk.add_document("Memo"), desk.add_witness("Lee"))
    passage = desk.add_passage(memo, lee, 4)
    paths = ["/documents/{memo}", "/witnesses/{lee}"]
    for path in paths { expect desk.delete(path).status() == 409 }
    expect desk.delete("/passages/{passage}").status() == 204
    for path in paths { expect desk.delete(path).status() == 204 }
  })
}
