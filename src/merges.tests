// Merging a witness who was entered twice.
import keys
import tasks
import server/scenarios
import ./bodies { barring, excluding, motion_json, passage_json, striking }
import ./helpers { Desk, Person, add_account, heard, open_case, test_keys, with_server }
import ./retaliation {
  a_ortiz, ana_ortiz, carl_webb, dina_shah, exhibit_12, manager_knew, mr_webb, ortiz_declaration,
  ortiz_deposition, she_complained, webb_deposition,
}

with scenarios, Keys, keys.KeyChecks = test_keys()

fn Desk.read_all(self, paths: [Str]) -> Text {
  paths
    .map(path => {
      reply = @get(path)
      expect reply.status() == 200
      copy reply.body
    })
    .join("\n")
}

fn Desk.passages(self) -> Text {
  documents = [ortiz_deposition, exhibit_12, webb_deposition, ortiz_declaration]
  documents.map(id => @read_all(["/documents/{id}/passages"])).join("\n")
}

fn Desk.links(self) -> Text {
  @read_all(["/points/{she_complained}/links", "/points/{manager_knew}/links"])
}

fn Desk.whole_file(self) -> Text {
  @read_all(["/witnesses", "/motions", "/gaps", "/worst-case"]) + @passages() + @links()
}

const gaps_with_one_ortiz: List<Text> = [
  "4 findings follow on the gaps in the evidence.",
  `In "Retaliation", the point "She complained" has only 1 of the 2 sources wanted, from Ana Ortiz at pages 14 to 16 of Ortiz deposition, and page 2 of Ortiz declaration.`,
  `The claim "Retaliation" depends on one witness, Ana Ortiz, for the point "She complained", at pages 14 to 16 of Ortiz deposition, and page 2 of Ortiz declaration.`,
  `In "Retaliation", the point "Her manager knew" is contradicted by Carl Webb at page 40 of Webb deposition.`,
  `In "Retaliation", the point "Her manager knew" is contradicted by Mr. Webb at page 41 of Webb deposition.`,
]

test "two sources become one, and their passages and links differ only in the witness" {
  with_server(() => {
    (_, paralegal) = retaliation.open_with_duplicates()
    expect heard(paralegal, "/gaps")[1..] == gaps_with_one_ortiz[3..]
    expect heard(paralegal, "/documents/{ortiz_declaration}/if-excluded")[0]
      .starts_with("3 findings follow")
    (passages, links) = (paralegal.passages(), paralegal.links())

    merged = paralegal.merge(a_ortiz, ana_ortiz)
    expect merged.status() == 200 and merged.body == `{"id":1,"name":"Ana Ortiz"}`
    expect paralegal.get("/witnesses").json_at("items")
      == `[{"id":1,"name":"Ana Ortiz"},{"id":2,"name":"Dina Shah"},{"id":3,"name":"Carl Webb"},{"id":5,"name":"Mr. Webb"}]`
    expect paralegal.passages() == passages.replace(`"witness_id":4`, `"witness_id":1`)
    expect paralegal.links() == links.replace("A. Ortiz", "Ana Ortiz")
    expect heard(paralegal, "/gaps") == gaps_with_one_ortiz
    expect heard(paralegal, "/documents/{ortiz_declaration}/if-excluded")
      == ["0 findings follow on what would fail without Ortiz declaration."]
  })
}

test "the later entry may be the one that's kept" {
  with_server(() => {
    (lawyer, _) = retaliation.open_with_duplicates()
    expect lawyer.merge(carl_webb, mr_webb).body == `{"id":5,"name":"Mr. Webb"}`
    expect heard(lawyer, "/gaps") == [
      "1 finding follows on the gaps in the evidence.",
      `In "Retaliation", the point "Her manager knew" is contradicted by Mr. Webb at pages 40 to 41 of Webb deposition.`,
    ]
  })
}

test "the duplicate is gone, and her name is free again" {
  with_server(() => {
    (_, paralegal) = retaliation.open_with_duplicates()
    expect paralegal.merge(a_ortiz, ana_ortiz).status() == 200
    expect paralegal.merge(a_ortiz, ana_ortiz).status() == 404
    expect paralegal.post("/documents/{ortiz_deposition}/passages", passage_json(a_ortiz, 1))
        .status()
      == 400

    passages = paralegal.passages()
    _ = paralegal.add_witness("A. Ortiz")
    expect paralegal.passages() == passages
    expect heard(paralegal, "/gaps") == gaps_with_one_ortiz
  })
}

test "either witness may have no passages" {
  with_server(() => {
    (_, paralegal) = retaliation.open_with_duplicates()
    (short, long) = (paralegal.add_witness("D. Shah"), paralegal.add_witness("Dina R. Shah"))
    chart = paralegal.get("/chart").body
    expect paralegal.merge(short, dina_shah).status() == 200
    expect paralegal.get("/chart").body == chart

    expect paralegal.merge(dina_shah, long).status() == 200
    expect paralegal.get("/documents/{exhibit_12}/passages").int_at("items.0.witness_id") == long
    expect paralegal.get("/chart").body == chart.replace("Dina Shah", "Dina R. Shah")
  })
}

test "a merge that's refused changes nothing, in this case or another" {
  with_server(() => {
    (lawyer, _) = retaliation.open_with_duplicates()
    other = open_case(Person { id: 2, client: lawyer.client }, "Roe v Doe")
    (roe, memo) = (other.add_witness("Roe"), other.add_document("Memo"))
    other.link(
      other.add_point(other.add_claim("Fraud"), "He lied", 1),
      other.add_passage(memo, roe, 1),
    )
    outsider = lawyer.used_by(add_account("cy"))
    others_lists = ["/witnesses", "/documents/{memo}/passages", "/gaps"]
    before = (lawyer.whole_file(), other.read_all(others_lists))

    for (desk, duplicate, body, status) in [
      (lawyer, a_ortiz, `{}`, 400),
      (lawyer, a_ortiz, `{"into_witness_id":null}`, 400),
      (lawyer, a_ortiz, `{"into_witness_id":4}`, 400),
      (lawyer, a_ortiz, `{"into_witness_id":6}`, 400),
      (lawyer, a_ortiz, `{"into_witness_id":9223372036854775807}`, 400),
      (lawyer, roe, `{"into_witness_id":1}`, 404),
      (lawyer, roe, `{"into_witness_id":6}`, 404),
      (outsider, a_ortiz, `{"into_witness_id":1}`, 404),
      (outsider, a_ortiz, `{}`, 404),
    ] {
      expect desk.post("/witnesses/{duplicate}/merge", body).status() == status
      expect (lawyer.whole_file(), other.read_all(others_lists)) == before
    }
  })
}

// ## Motions

test "a motion that targeted the duplicate targets the kept witness" {
  with_server(() => {
    (lawyer, _) = retaliation.open_with_duplicates()
    id = lawyer.add_motion(
      "Competence",
      "pending",
      "{barring(a_ortiz)},{excluding(webb_deposition)}",
    )
    expect lawyer.merge(a_ortiz, ana_ortiz).status() == 200
    expect lawyer.get("/motions").json_at("items")
      == `[{"id":1,"title":"Competence","status":"pending","targets":[{"witness_id":1},{"document_id":3}]}]`
    expect heard(lawyer, "/motions/{id}/if-granted") == [
      `2 findings follow on what would fail if the motion "Competence" were granted.`,
      `In "Retaliation", the point "She complained" would have no support without pages 14 to 16 of Ortiz deposition, and page 2 of Ortiz declaration.`,
      `The claim "Retaliation" would depend on one witness, Dina Shah, for the point "Her manager knew", at page 1 of Exhibit 12.`,
    ]
  })
}

test "a merge reaches a motion that isn't granted, and keeps its order and repeats" {
  status = each("pending", "denied")
  with_server(() => {
    (lawyer, _) = retaliation.open_with_duplicates()
    targets = [a_ortiz, dina_shah, ana_ortiz, a_ortiz].map(barring).join(",")
    _ = lawyer.add_motion("Competence", status, targets)
    _ = lawyer.add_motion("Bias", "granted", barring(carl_webb))
    motions = lawyer.get("/motions").body
    expect lawyer.merge(a_ortiz, ana_ortiz).status() == 200
    expect lawyer.get("/motions").body == motions.replace(barring(a_ortiz), barring(ana_ortiz))
  })
}

test "a merge takes a lawyer exactly when a motion of any status targets either witness" {
  status = each("pending", "granted", "denied")
  targeted = each(a_ortiz, ana_ortiz, dina_shah)
  with_server(() => {
    (lawyer, paralegal) = retaliation.open_with_duplicates()

    // These documents have the same ids as the two witnesses, and all of their passages.
    _ = lawyer.add_motion(
      "Hearsay",
      status,
      "{excluding(ortiz_deposition)},{striking(ortiz_declaration, 2)}",
    )
    _ = lawyer.add_motion("Competence", status, "{excluding(webb_deposition)},{barring(targeted)}")
    before = lawyer.whole_file()
    if targeted == dina_shah {
      expect paralegal.merge(a_ortiz, ana_ortiz).status() == 200
    } else {
      expect paralegal.merge(a_ortiz, ana_ortiz).status() == 403
      expect paralegal.merge(99, targeted).status() == 404
      expect paralegal.merge(targeted, 99).status() == 400
      expect paralegal.merge(targeted, targeted).status() == 400
      expect lawyer.whole_file() == before
      expect lawyer.merge(a_ortiz, ana_ortiz).status() == 200
    }
  })
}

test "a paralegal may merge a witness once the motion that targeted him is deleted" {
  with_server(() => {
    (lawyer, paralegal) = retaliation.open()
    id = lawyer.add_motion("Bias", "pending", barring(carl_webb))
    expect paralegal.merge(carl_webb, dina_shah).status() == 403
    expect lawyer.delete("/motions/{id}").status() == 204
    expect paralegal.merge(carl_webb, dina_shah).status() == 200
  })
}

test "only a lawyer merges away a barred witness, and the bar then covers the kept one" {
  with_server(() => {
    (lawyer, paralegal) = retaliation.open_with_duplicates()
    id = lawyer.add_motion("Competence", "granted", barring(a_ortiz))
    _ = lawyer.add_motion("Bias", "granted", barring(carl_webb))
    silent = paralegal.add_witness("Dr. Roe")
    before = lawyer.whole_file()
    for (kept, status) in [(ana_ortiz, 403), (silent, 403), (carl_webb, 403), (a_ortiz, 400)] {
      expect paralegal.merge(a_ortiz, kept).status() == status
      expect lawyer.whole_file() == before
    }

    expect lawyer.merge(a_ortiz, ana_ortiz).status() == 200
    expect lawyer.exclusions("/points/{she_complained}/links") == [true, true]
    expect lawyer.exclusions("/points/{manager_knew}/links") == [false, true, true, false]

    for motion in [id, id + 1] { expect lawyer.delete("/motions/{motion}").status() == 204 }
    expect heard(lawyer, "/gaps") == gaps_with_one_ortiz
  })
}

test "a merge into a barred witness leaves the motion as it is, and bars the duplicate's passages" {
  with_server(() => {
    (lawyer, _) = retaliation.open_with_duplicates()
    _ = lawyer.add_motion("Competence", "granted", barring(ana_ortiz))
    motions = lawyer.get("/motions").body
    expect lawyer.merge(a_ortiz, ana_ortiz).status() == 200
    expect lawyer.get("/motions").body == motions
    expect lawyer.exclusions("/points/{she_complained}/links") == [true, true]
    expect heard(lawyer, "/gaps")
      == [
        "4 findings follow on the gaps in the evidence.",
        `In "Retaliation", the point "She complained" has no support, because its evidence at pages 14 to 16 of Ortiz deposition, and page 2 of Ortiz declaration is excluded.`,
        `The claim "Retaliation" depends on one witness, Dina Shah, for the point "Her manager knew", at page 1 of Exhibit 12.`,
      ] + gaps_with_one_ortiz[3..]
  })
}

test "a paralegal may merge a witness whose passages are struck or excluded, and they stay so" {
  with_server(() => {
    (lawyer, paralegal) = retaliation.open_with_duplicates()
    lawyer.exclude(ortiz_declaration)
    _ = lawyer.add_motion(
      "Hearsay",
      "granted",
      "{striking(ortiz_deposition, 22)},{excluding(webb_deposition)}",
    )
    _ = lawyer.add_motion("Bias", "pending", barring(dina_shah))
    (links, motions) = (lawyer.links(), lawyer.get("/motions").body)
    expect paralegal.merge(a_ortiz, ana_ortiz).status() == 200
    expect paralegal.merge(mr_webb, carl_webb).status() == 200
    expect lawyer.links() == links.replace("A. Ortiz", "Ana Ortiz").replace("Mr. Webb", "Carl Webb")
    expect lawyer.get("/motions").body == motions
  })
}

// ## At the same time, and when things fail

test "when two people merge the same pair in opposite ways, one witness is left with it all" {
  with_server(() => {
    (lawyer, paralegal) = retaliation.open_with_duplicates()
    statuses = simulate(only: [], () => tasks.map_index(2, i => {
      if i == 0 {
        lawyer.merge(a_ortiz, ana_ortiz).status()
      } else {
        paralegal.merge(ana_ortiz, a_ortiz).status()
      }
    }))

    expect statuses.sorted() == [200, 400]
    kept = if statuses[0] == 200 { "Ana Ortiz" } else { "A. Ortiz" }
    expect heard(lawyer, "/gaps")
      == gaps_with_one_ortiz.map(line => line.replace("Ana Ortiz", kept))
  })
}

test "a passage that's entered for the duplicate during a merge is either moved or refused" {
  with_server(() => {
    (lawyer, paralegal) = retaliation.open_with_duplicates()
    statuses = simulate(only: [], () => tasks.map_index(2, i => {
      if i == 0 {
        lawyer.merge(a_ortiz, ana_ortiz).status()
      } else {
        paralegal.post("/documents/{exhibit_12}/passages", passage_json(a_ortiz, 9)).status()
      }
    }))

    expect statuses is [200, 201] | [200, 400]
    listed = lawyer.get("/documents/{exhibit_12}/passages")
    expect listed.int_at("items.size") == if statuses[1] == 201 { 2 } else { 1 }
    if statuses[1] == 201 { expect listed.int_at("items.1.witness_id") == ana_ortiz }
  })
}

test "a paralegal's merge can't move a bar that's granted at the same time" {
  with_server(() => {
    (lawyer, paralegal) = retaliation.open_with_duplicates()
    id = lawyer.add_motion("Competence", "pending", excluding(webb_deposition))
    ruling = motion_json("Competence", "granted", barring(a_ortiz))
    statuses = simulate(only: [], () => tasks.map_index(2, i => {
      if i == 0 {
        paralegal.merge(a_ortiz, ana_ortiz).status()
      } else {
        lawyer.put("/motions/{id}", ruling).status()
      }
    }))

    expect statuses is [200, 400] | [403, 200]
    expect lawyer.exclusions("/points/{she_complained}/links") == [false, statuses[1] == 200]
  })
}

test "whatever fails, a merge is done whole or not at all, and a retry finishes it" {
  set_time_limit(5m)
  with_server(() => {
    (lawyer, _) = retaliation.open_with_duplicates()
    _ = lawyer.add_motion("Competence", "pending", barring(a_ortiz))
    keyed = Desk { client: lawyer.client.with_header("idempotency-key", "k"), path: lawyer.path }
    before = lawyer.whole_file()
    first = simulate(() => keyed.merge(a_ortiz, ana_ortiz))
    between = lawyer.whole_file()

    expect keyed.merge(a_ortiz, ana_ortiz).body == `{"id":1,"name":"Ana Ortiz"}`
    expect heard(lawyer, "/gaps") == gaps_with_one_ortiz
    expect between == lawyer.whole_file() or (between == before and first.end is not :status(200))
  })
}
