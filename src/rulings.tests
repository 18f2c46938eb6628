// What a granted motion does to the rest of its case.
import keys
import tasks
import server/scenarios { kill, start }
import ./bodies { barring, excluding, motion_json, name_json, passage_json, striking }
import ./helpers { heard, test_keys, with_server }
import ./retaliation {
  ana_ortiz, carl_webb, dina_shah, exhibit_12, gaps_with_second_point, hearsay, manager_knew,
  ortiz_at_14, ortiz_at_2, ortiz_at_22, ortiz_declaration, ortiz_deposition, shah_at_1,
  she_complained,
}

with scenarios, Keys, keys.KeyChecks = test_keys()

test "a motion excludes what it covers, even if that's entered later, for as long as it's granted" {
  with_server(() => {
    (lawyer, paralegal) = retaliation.open_with_second_point()
    id = lawyer.add_motion("Hearsay", "pending", hearsay)
    expect heard(lawyer, "/gaps") == gaps_with_second_point

    lawyer.put_motion(id, "Hearsay", "granted", hearsay)
    gaps: List<Text> = [
      "3 findings follow on the gaps in the evidence.",
      `In "Retaliation", the point "She complained" has only 1 of the 2 sources wanted, from Dina Shah at page 1 of Exhibit 12.`,
      `The claim "Retaliation" depends on one witness, Dina Shah, for the point "She complained", at page 1 of Exhibit 12.`,
      `In "Retaliation", the point "Her manager knew" is contradicted by Carl Webb at page 40 of Webb deposition.`,
    ]
    expect heard(lawyer, "/gaps") == gaps
    expect lawyer.exclusions("/points/{she_complained}/links") == [true, false, true]

    paralegal.link(she_complained, paralegal.add_passage(ortiz_deposition, ana_ortiz, 18))
    kill()
    start([])
    expect heard(lawyer, "/gaps") == gaps

    lawyer.put_motion(id, "Hearsay", "denied", hearsay)
    expect heard(lawyer, "/gaps") == gaps_with_second_point
    expect lawyer.exclusions("/points/{she_complained}/links") == [false, false, false, false]
  })
}

test "a witness who is barred neither supports nor contradicts a point" {
  with_server(() => {
    (lawyer, _) = retaliation.open_with_second_point()
    _ = lawyer.add_motion(
      "Bias",
      "granted",
      "{barring(carl_webb)},{barring(dina_shah)},{striking(ortiz_deposition, 22)}",
    )
    expect lawyer.exclusions("/documents") == [false, false, false, false]
    expect lawyer.exclusions("/points/{manager_knew}/links") == [true, true, true]
    expect heard(lawyer, "/gaps") == [
      "3 findings follow on the gaps in the evidence.",
      `In "Retaliation", the point "Her manager knew" has no support, because its evidence at page 22 of Ortiz deposition, and page 1 of Exhibit 12 is excluded.`,
      `In "Retaliation", the point "She complained" has only 1 of the 2 sources wanted, from Ana Ortiz at pages 14 to 16 of Ortiz deposition, and page 2 of Ortiz declaration.`,
      `The claim "Retaliation" depends on one witness, Ana Ortiz, for the point "She complained", at pages 14 to 16 of Ortiz deposition, and page 2 of Ortiz declaration.`,
    ]
  })
}

type Reversal = readmit | deny | delete

test "a passage that's excluded three times over counts again only when all three are undone" {
  var order = Reversal.all.map(step => step)
  order.swap(0, each(0..3))
  order.swap(1, each(1..3))
  with_server(() => {
    (lawyer, _) = retaliation.open_with_second_point()
    lawyer.exclude(exhibit_12)
    bias = lawyer.add_motion("Bias", "granted", barring(dina_shah))
    forgery = lawyer.add_motion("Forgery", "granted", striking(exhibit_12, 1))
    gaps = heard(lawyer, "/gaps")
    for step in order {
      expect lawyer.exclusions("/points/{she_complained}/links") == [false, true, false]
      expect heard(lawyer, "/gaps") == gaps
      match step {
        :readmit => expect lawyer.delete("/documents/{exhibit_12}/exclusion").status() == 200
        :deny => lawyer.put_motion(bias, "Bias", "denied", barring(dina_shah))
        :delete => expect lawyer.delete("/motions/{forgery}").status() == 204
      }
    }

    expect heard(lawyer, "/gaps") == gaps_with_second_point
  })
}

test "a document that a granted motion targets whole is an excluded document" {
  with_server(() => {
    (lawyer, paralegal) = retaliation.open_with_second_point()
    id = lawyer.add_motion("Late filing", "granted", excluding(ortiz_declaration))
    expect lawyer.exclusions("/documents") == [false, false, false, true]
    expect heard(lawyer, "/documents/{ortiz_declaration}/if-excluded")
      == ["0 findings follow because Ortiz declaration is already excluded."]
    expect heard(lawyer, "/documents/{ortiz_deposition}/if-excluded") == [
      "3 findings follow on what would fail without Ortiz deposition.",
      `The claim "Retaliation" would fail without pages 14 to 16 of Ortiz deposition.`,
      `In "Retaliation", the point "She complained" would have only 1 of the 2 sources wanted without pages 14 to 16 of Ortiz deposition.`,
      `The claim "Retaliation" would depend on one witness, Dina Shah, for the points "She complained" and "Her manager knew", at page 1 of Exhibit 12.`,
    ]

    refusal = lawyer.delete("/documents/{ortiz_declaration}/exclusion")
    expect refusal.status() == 409
    expect refusal.text_at("error")
      == `This document can't be readmitted while the motion "Late filing" is granted.`

    expect paralegal.delete("/documents/{ortiz_declaration}/exclusion").status() == 403
    expect paralegal.put("/documents/{ortiz_declaration}", `{"title":"Memo"}`).status() == 403
    expect paralegal.delete("/documents/{ortiz_declaration}").status() == 403
    expect lawyer.put("/documents/{ortiz_declaration}", `{"title":"Memo"}`).body
      == `{"id":4,"title":"Memo","is_excluded":true}`

    expect lawyer.delete("/motions/{id}").status() == 204
    expect lawyer.exclusions("/documents") == [false, false, false, false]
  })
}

test "a ruling shows on a later page of a list" {
  with_server(() => {
    (lawyer, _) = retaliation.open()
    _ = lawyer.add_motion(`The {title} rule.`, "granted", excluding(exhibit_12))
    for (list, id_field, id) in [
      ("/documents", "id", exhibit_12),
      ("/points/{she_complained}/links", "passage_id", shah_at_1),
    ] {
      first_page = "{list}?limit=1"
      second_page = "{first_page}&after={lawyer.get(first_page).text_at("next")}"
      expect lawyer.get(second_page).int_at("items.0.{id_field}") == id
      expect lawyer.exclusions(first_page) == [false] and lawyer.exclusions(second_page) == [true]
    }

    refusal = lawyer.delete("/documents/{exhibit_12}/exclusion")
    expect refusal.status() == 409 and refusal.text_at("code") == "motion_granted"
    expect refusal.text_at("error")
      == `This document can't be readmitted while the motion "The {title} rule" is granted.`
  })
}

test "a refusal to readmit names the earliest-added motion that keeps the document out" {
  with_server(() => {
    (lawyer, _) = retaliation.open_with_second_point()
    _ = lawyer.add_motion("Every page", "granted", striking(ortiz_declaration, 1, 9))
    _ = lawyer.add_motion("Undecided", "pending", excluding(ortiz_declaration))
    _ = lawyer.add_motion("Elsewhere", "granted", excluding(ortiz_deposition))
    expect lawyer.delete("/documents/{ortiz_declaration}/exclusion").body
      == `{"id":4,"title":"Ortiz declaration","is_excluded":false}`

    unsworn = lawyer.add_motion("Unsworn", "denied", excluding(ortiz_declaration))
    _ = lawyer.add_motion("Late filing", "granted", excluding(ortiz_declaration))
    expect lawyer.delete("/documents/{ortiz_declaration}/exclusion")
      .text_at("error")
      .contains(`"Late filing"`)
    lawyer.put_motion(unsworn, "Unsworn.", "granted", excluding(ortiz_declaration))
    expect lawyer.delete("/documents/{ortiz_declaration}/exclusion")
      .text_at("error")
      .contains(`"Unsworn"`)
  })
}

test "a motion neither sets nor clears a document's own exclusion" {
  excluded_when = each("never", "before", "during")
  with_server(() => {
    (lawyer, _) = retaliation.open_with_second_point()
    if excluded_when == "before" { lawyer.exclude(ortiz_declaration) }
    id = lawyer.add_motion("Late filing", "granted", excluding(ortiz_declaration))
    if excluded_when == "during" { lawyer.exclude(ortiz_declaration) }
    expect lawyer.delete("/documents/{ortiz_declaration}/exclusion").status() == 409

    lawyer.put_motion(id, "Late filing", "denied", excluding(ortiz_declaration))
    expect lawyer.exclusions("/documents") == [false, false, false, excluded_when != "never"]
  })
}

test "only a lawyer renames what a granted motion targets, or moves a passage that it covers" {
  status = each("pending", "granted", "denied")
  with_server(() => {
    (lawyer, paralegal) = retaliation.open_with_second_point()
    _ = lawyer.add_motion(
      "Bias",
      status,
      "{barring(carl_webb)},{barring(dina_shah)},{striking(ortiz_deposition, 22)}",
    )
    for (path, body) in [
      ("/passages/{ortiz_at_22}", passage_json(ana_ortiz, 22, 22, "I told him.")),
      ("/passages/{ortiz_at_14}", passage_json(ana_ortiz, 13, 13)),
      ("/witnesses/{ana_ortiz}", `{"name":"Ana M. Ortiz"}`),
      ("/documents/{exhibit_12}", `{"title":"Exhibit 13"}`),
    ] {
      expect paralegal.put(path, body).status() == 200
    }

    for (path, body) in [
      ("/witnesses/{dina_shah}", `{"name":"Dina Shaw"}`),
      ("/documents/{ortiz_deposition}", `{"title":"Ortiz transcript"}`),
      ("/passages/{ortiz_at_22}", passage_json(ana_ortiz, 22, 23)),
      ("/passages/{ortiz_at_22}", passage_json(ana_ortiz, 23, 23)),
      ("/passages/{shah_at_1}", passage_json(ana_ortiz, 1)),
    ] {
      chart = heard(lawyer, "/chart")
      expect paralegal.put(path, body).status() == if status == "granted" { 403 } else { 200 }
      if status == "granted" { expect heard(lawyer, "/chart") == chart }
      expect lawyer.put(path, body).status() == 200
    }

    expect lawyer.exclusions("/points/{manager_knew}/links") == [false, status == "granted", false]
  })
}

test "a paralegal can't rename what a granted motion targets, even to the name that it has" {
  with_server(() => {
    (lawyer, paralegal) = retaliation.open()
    _ = lawyer.add_motion(
      "Bias",
      "granted",
      "{barring(carl_webb)},{striking(ortiz_deposition, 16)}",
    )
    (witness, document) = ("/witnesses/{carl_webb}", "/documents/{ortiz_deposition}")
    for (path, body, lawyers_status) in [
      (witness, name_json("name", "Carl Webb"), 200),
      (document, name_json("title", "Ortiz deposition"), 200),
      (witness, name_json("name", "Dina Shah"), 409),
    ] {
      refusal = paralegal.put(path, body)
      expect refusal.status() == 403
      expect refusal.text_at("error") == "Only a lawyer on this case may do that."

      reply = lawyer.put(path, body)
      expect reply.status() == lawyers_status
      if path == document { expect reply.json_at("is_excluded") == "false" }
    }
  })
}

test "a paralegal may delete a struck passage, and its document then stays for the motion's sake" {
  with_server(() => {
    (lawyer, paralegal) = retaliation.open()
    _ = lawyer.add_motion("Hearsay", "granted", striking(ortiz_deposition, 16))
    expect paralegal.delete("/passages/{ortiz_at_14}").status() == 204
    for desk in [paralegal, lawyer] {
      expect desk.delete("/documents/{ortiz_deposition}").status() == 409
    }
  })
}

test "a paralegal may move a passage in an excluded document, or onto pages that are struck" {
  with_server(() => {
    (lawyer, paralegal) = retaliation.open_with_second_point()
    lawyer.exclude(ortiz_declaration)
    _ = lawyer.add_motion("Hearsay", "granted", striking(ortiz_deposition, 22))
    expect paralegal.put("/passages/{ortiz_at_2}", passage_json(dina_shah, 9)).status() == 200
    page_22 = passage_json(ana_ortiz, 22, 22)
    expect paralegal.put("/passages/{ortiz_at_14}", page_22).status() == 200
    expect paralegal.exclusions("/points/{she_complained}/links") == [true, false, true]
    expect paralegal.put("/passages/{ortiz_at_14}", passage_json(ana_ortiz, 14)).status() == 403
  })
}

test "a witness who is deleted as a motion is made against her is either kept or not targeted" {
  first = each(0, 1)
  with_server(() => {
    (lawyer, paralegal) = retaliation.open_with_second_point()
    roe = lawyer.add_witness("Dr. Roe")
    motion = motion_json("Bias", "granted", barring(roe))
    statuses = tasks.map_index(2, i => {
      if i == first {
        lawyer.post("/motions", motion).status()
      } else {
        paralegal.delete("/witnesses/{roe}").status()
      }
    })

    expect statuses.sorted() is [201, 409] | [204, 400]
  })
}
