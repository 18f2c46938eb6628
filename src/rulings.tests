// What a granted motion does to the rest of its case.
import keys
import tasks
import server/scenarios { kill, start }
import ./bodies { barring, motion_json, passage_json }
import ./helpers { heard, test_keys, with_server }
import ./retaliation {
  carl_webb, deposition_page_22, dina_shah, gaps_at_the_start, hearsay, manager_knew,
  ortiz_declaration, ortiz_deposition, she_complained,
}

with scenarios, Keys, keys.KeyChecks = test_keys()

test "a motion excludes what it covers, even if that's entered later, for as long as it's granted" {
  with_server(() => {
    (lawyer, paralegal) = retaliation.open()
    id = lawyer.add_motion("Hearsay", "pending", hearsay)
    expect heard(lawyer, "/gaps") == gaps_at_the_start

    lawyer.put_motion(id, "Hearsay", "granted", hearsay)
    gaps: List<Text> = [
      "3 findings follow on the gaps in the evidence.",
      `In "Retaliation", the point "She complained" has only 1 of the 2 sources wanted, from Dina Shah at page 1 of Exhibit 12.`,
      `The claim "Retaliation" depends on one witness, Dina Shah, for the point "She complained", at page 1 of Exhibit 12.`,
      `In "Retaliation", the point "Her manager knew" is contradicted by Carl Webb at page 40 of Webb deposition.`,
    ]
    expect heard(lawyer, "/gaps") == gaps
    expect lawyer.exclusions("/points/{she_complained}/links") == [true, true, false]

    paralegal.link(she_complained, paralegal.add_passage(1, 1, 18))
    kill()
    start([])
    expect heard(lawyer, "/gaps") == gaps

    lawyer.put_motion(id, "Hearsay", "denied", hearsay)
    expect heard(lawyer, "/gaps") == gaps_at_the_start
    expect lawyer.exclusions("/points/{she_complained}/links") == [false, false, false, false]
  })
}

test "a witness who is barred neither supports nor contradicts a point" {
  with_server(() => {
    (lawyer, _) = retaliation.open()
    _ = lawyer.add_motion("Bias", "granted", "{carl_webb},{dina_shah},{deposition_page_22}")
    expect lawyer.exclusions("/documents") == [false, false, false, false]
    expect lawyer.exclusions("/points/{manager_knew}/links") == [true, true, true]
    expect heard(lawyer, "/gaps") == [
      "3 findings follow on the gaps in the evidence.",
      `In "Retaliation", the point "Her manager knew" has no support, because its evidence at page 22 of Ortiz deposition, and page 1 of Exhibit 12 is excluded.`,
      `In "Retaliation", the point "She complained" has only 1 of the 2 sources wanted, from Ana Ortiz at pages 14 to 16 of Ortiz deposition, and page 2 of Ortiz declaration.`,
      `The claim "Retaliation" depends on one witness, Ana Ortiz, for the point "She complained", at pages 14 to 16 of Ortiz deposition, and page 2 of Ortiz declaration.`,
    ]
  })
}

type Reversal = readmit | deny | delete

test "a passage that's excluded three times over counts again only when all three are undone" {
  var order = Reversal.all.map(step => step)
  order.swap(0, each(0..3))
  order.swap(1, each(1..3))
  with_server(() => {
    (lawyer, _) = retaliation.open()
    lawyer.exclude(3)
    bias = lawyer.add_motion("Bias", "granted", dina_shah)
    forgery = lawyer.add_motion("Forgery", "granted", `{"document_id":3,"first_page":1}`)
    gaps = heard(lawyer, "/gaps")
    for step in order {
      expect lawyer.exclusions("/points/{she_complained}/links") == [false, false, true]
      expect heard(lawyer, "/gaps") == gaps
      match step {
        :readmit => expect lawyer.delete("/documents/3/exclusion").status() == 200
        :deny => lawyer.put_motion(bias, "Bias", "denied", dina_shah)
        :delete => expect lawyer.delete("/motions/{forgery}").status() == 204
      }
    }

    expect heard(lawyer, "/gaps") == gaps_at_the_start
  })
}

test "a document that a granted motion targets whole is an excluded document" {
  with_server(() => {
    (lawyer, paralegal) = retaliation.open()
    id = lawyer.add_motion("Late filing", "granted", ortiz_declaration)
    expect lawyer.exclusions("/documents") == [false, true, false, false]
    expect heard(lawyer, "/documents/2/if-excluded")
      == ["0 findings follow because Ortiz declaration is already excluded."]
    expect heard(lawyer, "/documents/1/if-excluded") == [
      "3 findings follow on what would fail without Ortiz deposition.",
      `The claim "Retaliation" would fail without pages 14 to 16 of Ortiz deposition.`,
      `In "Retaliation", the point "She complained" would have only 1 of the 2 sources wanted without pages 14 to 16 of Ortiz deposition.`,
      `The claim "Retaliation" would depend on one witness, Dina Shah, for the points "She complained" and "Her manager knew", at page 1 of Exhibit 12.`,
    ]

    refusal = lawyer.delete("/documents/2/exclusion")
    expect refusal.status() == 409
    expect refusal.text_at("error")
      == `This document can't be readmitted while the motion "Late filing" is granted.`

    expect paralegal.delete("/documents/2/exclusion").status() == 403
    expect paralegal.put("/documents/2", `{"title":"Memo"}`).status() == 403
    expect paralegal.delete("/documents/2").status() == 403
    expect lawyer.put("/documents/2", `{"title":"Memo"}`).body
      == `{"id":2,"title":"Memo","is_excluded":true}`

    expect lawyer.delete("/motions/{id}").status() == 204
    expect lawyer.exclusions("/documents") == [false, false, false, false]
  })
}

test "a refusal to readmit names the earliest-added motion that keeps the document out" {
  with_server(() => {
    (lawyer, _) = retaliation.open()
    _ = lawyer.add_motion("Every page", "granted", `{"document_id":2,"first_page":1,"last_page":9}`)
    _ = lawyer.add_motion("Undecided", "pending", ortiz_declaration)
    _ = lawyer.add_motion("Elsewhere", "granted", ortiz_deposition)
    expect lawyer.delete("/documents/2/exclusion").body
      == `{"id":2,"title":"Ortiz declaration","is_excluded":false}`

    unsworn = lawyer.add_motion("Unsworn", "denied", ortiz_declaration)
    _ = lawyer.add_motion("Late filing", "granted", ortiz_declaration)
    expect lawyer.delete("/documents/2/exclusion").text_at("error").contains(`"Late filing"`)
    lawyer.put_motion(unsworn, "Unsworn.", "granted", ortiz_declaration)
    expect lawyer.delete("/documents/2/exclusion").text_at("error").contains(`"Unsworn"`)
  })
}

test "a motion neither sets nor clears a document's own exclusion" {
  excluded_when = each("never", "before", "during")
  with_server(() => {
    (lawyer, _) = retaliation.open()
    if excluded_when == "before" { lawyer.exclude(2) }
    id = lawyer.add_motion("Late filing", "granted", ortiz_declaration)
    if excluded_when == "during" { lawyer.exclude(2) }
    expect lawyer.delete("/documents/2/exclusion").status() == 409

    lawyer.put_motion(id, "Late filing", "denied", ortiz_declaration)
    expect lawyer.exclusions("/documents") == [false, excluded_when != "never", false, false]
  })
}

test "only a lawyer renames what a granted motion targets, or moves a passage that it covers" {
  status = each("pending", "granted", "denied")
  with_server(() => {
    (lawyer, paralegal) = retaliation.open()
    _ = lawyer.add_motion("Bias", status, "{carl_webb},{dina_shah},{deposition_page_22}")
    for (path, body) in [
      ("/passages/4", passage_json(1, 22, 22, "I told him.")),
      ("/passages/1", passage_json(1, 13, 13)),
      ("/witnesses/1", `{"name":"Ana M. Ortiz"}`),
      ("/documents/3", `{"title":"Exhibit 13"}`),
    ] {
      expect paralegal.put(path, body).status() == 200
    }

    for (path, body) in [
      ("/witnesses/2", `{"name":"Dina Shaw"}`),
      ("/documents/1", `{"title":"Ortiz transcript"}`),
      ("/passages/4", passage_json(1, 22, 23)),
      ("/passages/4", passage_json(1, 23, 23)),
      ("/passages/3", passage_json(1, 1)),
    ] {
      chart = heard(lawyer, "/chart")
      expect paralegal.put(path, body).status() == if status == "granted" { 403 } else { 200 }
      if status == "granted" { expect heard(lawyer, "/chart") == chart }
      expect lawyer.put(path, body).status() == 200
    }

    expect lawyer.exclusions("/points/{manager_knew}/links") == [false, false, status == "granted"]
  })
}

test "a paralegal may move a passage in an excluded document, or onto pages that are struck" {
  with_server(() => {
    (lawyer, paralegal) = retaliation.open()
    lawyer.exclude(2)
    _ = lawyer.add_motion("Hearsay", "granted", deposition_page_22)
    expect paralegal.put("/passages/2", passage_json(2, 9)).status() == 200
    page_22 = passage_json(1, 22, 22)
    expect paralegal.put("/passages/1", page_22).status() == 200
    expect paralegal.exclusions("/points/{she_complained}/links") == [true, true, false]
    expect paralegal.put("/passages/1", passage_json(1, 14)).status() == 403
  })
}

test "a witness who is deleted as a motion is made against her is either kept or not targeted" {
  first = each(0, 1)
  with_server(() => {
    (lawyer, paralegal) = retaliation.open()
    roe = lawyer.add_witness("Dr. Roe")
    motion = motion_json("Bias", "granted", barring(roe))
    statuses = tasks.map_index(2, i => {
      if i == first {
        lawyer.post("/motions", motion).status()
      } else {
        paralegal.delete("/witnesses/{roe}").status()
      }
    })

    expect statuses.sorted() is [201, 409] | [204, 400]
  })
}
