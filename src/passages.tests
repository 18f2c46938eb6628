import keys
import server/scenarios
import ./bodies { passage_json, striking }
import ./helpers { add_account, expect_refusal, heard, open_case, test_keys, with_server }
import ./retaliation { ana_ortiz, gaps_without_ortiz, ortiz_at_14, ortiz_deposition }

with scenarios, Keys, keys.KeyChecks = test_keys()

test "a passage has pages that run forward, and a witness in its own case" {
  with_server(() => {
    ann = add_account("ann")
    (desk, stranger) = (open_case(ann), open_case(ann, "Roe v Doe").add_witness("Roe"))
    (memo, lee) = (desk.add_document("Memo"), desk.add_witness("Lee"))
    passages = "/documents/{memo}/passages"
    expect desk.post(passages, passage_json(lee, 0)).text_at("field") == "first_page"
    expect desk.post(passages, passage_json(stranger, 1)).text_at("field") == "witness_id"
    expect desk.post(passages, `{"first_page":1,"text":"Yes."}`).text_at("field") == "witness_id"
    expect desk.post("/documents/9/passages", passage_json(lee, 1)).status() == 404

    passage = "/passages/{desk.add_passage(memo, lee, 4)}"
    expect desk.get(passages).int_at("items.0.last_page") == 4
    backward = passage_json(lee, 4, 3)
    expect desk.post(passages, backward).text_at("field") == "last_page"
    expect desk.put(passage, backward).text_at("field") == "last_page"
    expect desk.put("/passages/9", passage_json(lee, 15)).status() == 404
    expect desk.put(passage, passage_json(lee, 4, 6, "Yes.")).body
      == `{"id":1,"document_id":1,"witness_id":2,"first_page":4,"last_page":6,"text":"Yes."}`
  })
}

test "a PUT changes only the pages that it gives, whoever sends it and whatever is struck" {
  saved_last = each(2, 3)
  is_lawyer = each(true, false)
  ruling = each("pending", "granted")
  with_server(() => {
    lawyer = open_case(add_account("ann"))
    desk = lawyer.add_member(add_account("bo"), if is_lawyer { "lawyer" } else { "paralegal" })
    (memo, lee, cho) = (desk.add_document("Memo"), desk.add_witness("Lee"), desk.add_witness("Cho"))
    passages = "/documents/{memo}/passages"
    saved = desk.post(passages, passage_json(lee, 2, saved_last)).body
    _ = lawyer.add_motion("Hearsay", ruling, striking(memo, 2))
    last_pages: List<Int?> = [none, 1, 2, 3, 4]
    for witness in [lee, cho] {
      for first in 1..=4 {
        for last in last_pages {
          is_in_place = witness == lee and first == 2 and (last is none or last == saved_last)
          status = if last is some(page) and page < first {
            400
          } else if not is_in_place and ruling == "granted" and not is_lawyer {
            403
          } else if last is none and first != 2 and saved_last > 2 {
            400
          } else {
            200
          }

          reply = desk.put("/passages/1", passage_json(witness, first, last))
          expect reply.status() == status
          if status == 400 { expect reply.text_at("field") == "last_page" }

          end = last else if first == 2 { saved_last } else { first }
          changed = `{"id":1,"document_id":1,` + passage_json(witness, first, end).trim_prefix(`{`)
          expect desk.get(passages).json_at("items.0")
            == if status == 200 { changed } else { saved }
          expect lawyer.put("/passages/1", passage_json(lee, 2, saved_last)).body == saved
        }
      }
    }
  })
}

test "a document or a witness can't be deleted while it has a passage" {
  with_server(() => {
    desk = open_case(add_account("ann"))
    (memo, lee) = (desk.add_document("Memo"), desk.add_witness("Lee"))
    passage = desk.add_passage(memo, lee, 4)
    paths = ["/documents/{memo}", "/witnesses/{lee}"]
    for path in paths { expect desk.delete(path).status() == 409 }
    expect desk.delete("/passages/{passage}").status() == 204
    for path in paths { expect desk.delete(path).status() == 204 }
  })
}

test "correcting a passage's text keeps its pages, and so keeps it in a motion's reach" {
  left_out = passage_json(ana_ortiz, 14, text: "I complained.")
  correction = each(left_out, left_out.replace(`"text"`, `"last_page":null,"text"`))
  with_server(() => {
    (lawyer, paralegal) = retaliation.open()
    id = lawyer.add_motion("Hearsay", "pending", striking(ortiz_deposition, 16))
    passage = "/passages/{ortiz_at_14}"
    corrected = `{"id":1,"document_id":1,"witness_id":1,"first_page":14,"last_page":16,"text":"I complained."}`
    expect paralegal.put(passage, correction).body == corrected
    expect heard(lawyer, "/worst-case") == [
      "3 findings follow on what would fail if every pending motion were granted.",
      `The claim "Retaliation" would fail without pages 14 to 16 of Ortiz deposition.`,
      `In "Retaliation", the point "She complained" would have only 1 of the 2 sources wanted without pages 14 to 16 of Ortiz deposition.`,
      `The claim "Retaliation" would depend on one witness, Dina Shah, for the point "She complained", at page 1 of Exhibit 12.`,
    ]

    lawyer.put_motion(id, "Hearsay", "granted", striking(ortiz_deposition, 16))
    expect paralegal.put(passage, correction).body == corrected
    expect heard(lawyer, "/gaps") == gaps_without_ortiz
    expect paralegal.put(passage, passage_json(ana_ortiz, 17)).status() == 403
    expect lawyer.put(passage, passage_json(ana_ortiz, 17)).status() == 400
  })
}

test "a passage's refusals come in a fixed order, even on pages that are struck" {
  with_server(() => {
    (lawyer, paralegal) = retaliation.open()
    _ = lawyer.add_motion("Hearsay", "granted", striking(ortiz_deposition, 16))
    expect_refusal(
      paralegal.put("/passages/99", passage_json(99, 14)),
      "witness_id",
      "isn't a witness in this case",
    )
    expect paralegal.put("/passages/99", passage_json(ana_ortiz, 14)).status() == 404
    expect paralegal.post("/documents/99/passages", passage_json(99, 14)).status() == 404

    struck = "/passages/{ortiz_at_14}"
    expect_refusal(
      paralegal.put(struck, passage_json(ana_ortiz, 17, 13)),
      "last_page",
      "can't be before first_page",
    )
    expect_refusal(
      paralegal.put(struck, passage_json(ana_ortiz, 14, text: "   ")),
      "text",
      "must have 1 to 10,000 characters",
    )

    corrected = paralegal.put(struck, passage_json(ana_ortiz, 14, text: "I\n\tcomplained."))
    expect corrected.status() == 200 and corrected.text_at("text") == "I\n\tcomplained."
    expect corrected.int_at("first_page") == 14 and corrected.int_at("last_page") == 16
  })
}
