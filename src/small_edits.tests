// A small edit mustn't undo a ruling, or make a weak point sound safe.
import keys
import tasks
import server/scenarios { Reply }
import ./bodies { barring, excluding, motion_json, passage_json, striking }
import ./helpers { Desk, add_account, heard, test_keys, with_server }
import ./retaliation {
  ana_ortiz, carl_webb, dina_shah, gaps_without_ortiz, hearsay, ortiz_deposition,
}

with scenarios, Keys, keys.KeyChecks = test_keys()

const no_gaps: List<Text> = ["0 findings follow on the gaps in the evidence."]

// ## Motions

// The reply for the case's first motion.
fn shown(title: Str, status: Str, targets: Str) -> Text {
  `{"id":1,` + motion_json(title, status, targets).trim_prefix(`{`)
}

test "a new title keeps a colleague's ruling" {
  with_server(() => {
    (lawyer, _) = retaliation.open()
    colleague = lawyer.add_member(add_account("cy"), "lawyer")
    _ = lawyer.add_motion("Hearsay", "pending", excluding(ortiz_deposition))
    expect colleague.put("/motions/1", `{"status":"granted"}`).status() == 200
    expect heard(lawyer, "/gaps") == gaps_without_ortiz

    retitled = lawyer.put("/motions/1", `{"title":"Double hearsay"}`)
    expect retitled.status() == 200
    expect retitled.body == shown("Double hearsay", "granted", excluding(ortiz_deposition))
    expect heard(lawyer, "/gaps") == gaps_without_ortiz
  })
}

test "a ruling and a new title that are sent at once both take effect" {
  with_server(() => {
    (lawyer, _) = retaliation.open()
    desks = [lawyer, lawyer.add_member(add_account("cy"), "lawyer")]
    _ = lawyer.add_motion("Hearsay", "pending", excluding(ortiz_deposition))
    bodies = [`{"status":"granted"}`, `{"title":"Double hearsay"}`]
    statuses = simulate(
      only: [],
      () => tasks.map_index(2, i => desks[i].put("/motions/1", bodies[i]).status()),
    )

    expect statuses == [200, 200]
    expect lawyer.get("/motions").json_at("items.0")
      == shown("Double hearsay", "granted", excluding(ortiz_deposition))
    expect heard(lawyer, "/gaps") == gaps_without_ortiz
  })
}

test "a PUT needs some part of a motion, and a POST needs them all" {
  with_server(() => {
    (lawyer, paralegal) = retaliation.open()
    _ = lawyer.add_motion("Hearsay", "granted", excluding(ortiz_deposition))
    for (desk, body, status) in [
      (lawyer, `{}`, 400),
      (lawyer, `{"status":null}`, 400),
      (lawyer, `{"targets":[]}`, 400),
      (paralegal, `{}`, 400),
      (paralegal, `{"title":"Mine"}`, 403),
    ] {
      expect desk.put("/motions/1", body).status() == status
      expect lawyer.get("/motions").json_at("items.0")
        == shown("Hearsay", "granted", excluding(ortiz_deposition))
    }

    retargeted = lawyer.put("/motions/1", `{"targets":[{"witness_id":3}]}`)
    expect retargeted.status() == 200
      and retargeted.body == shown("Hearsay", "granted", barring(carl_webb))
    expect heard(lawyer, "/gaps") == no_gaps

    lawyer.put_motion(1, "Hearsay", "pending", barring(carl_webb))
    expect heard(lawyer, "/gaps")
      == ["1 finding follows on the gaps in the evidence.", gaps_without_ortiz[3]]
    expect lawyer.post("/motions", `{"title":"Bias","targets":[{"witness_id":3}]}`).status() == 400
  })
}

// ## Passages

// Corrects the text of Ana Ortiz's passage. `pages` is the JSON of those fields.
fn Desk.correct_ortiz(self, pages: Str) -> Reply {
  @put("/passages/1", `{"witness_id":1,` + pages + `,"text":"I complained."}`)
}

test "correcting a passage's text keeps its pages, and so keeps it in a motion's reach" {
  pages = each(`"first_page":14`, `"first_page":14,"last_page":null`)
  with_server(() => {
    (lawyer, paralegal) = retaliation.open()
    _ = lawyer.add_motion("Hearsay", "pending", striking(ortiz_deposition, 16))
    corrected = `{"id":1,"document_id":1,"witness_id":1,"first_page":14,"last_page":16,"text":"I complained."}`
    expect paralegal.correct_ortiz(pages).body == corrected
    expect heard(lawyer, "/worst-case") == [
      "3 findings follow on what would fail if every pending motion were granted.",
      `The claim "Retaliation" would fail without pages 14 to 16 of Ortiz deposition.`,
      `In "Retaliation", the point "She complained" would have only 1 of the 2 sources wanted without pages 14 to 16 of Ortiz deposition.`,
      `The claim "Retaliation" would depend on one witness, Dina Shah, for the point "She complained", at page 1 of Exhibit 12.`,
    ]

    lawyer.put_motion(1, "Hearsay", "granted", striking(ortiz_deposition, 16))
    expect paralegal.correct_ortiz(pages).body == corrected
    expect heard(lawyer, "/gaps") == gaps_without_ortiz
    expect paralegal.correct_ortiz(`"first_page":17`).status() == 403
    expect lawyer.correct_ortiz(`"first_page":17`).status() == 400
  })
}

test "a passage of several pages only moves if both ends are given" {
  with_server(() => {
    (_, paralegal) = retaliation.open()
    before = paralegal.get("/documents/1/passages").body
    refusal = paralegal.correct_ortiz(`"first_page":15`)
    expect refusal.status() == 400 and refusal.text_at("field") == "last_page"
    expect paralegal.get("/documents/1/passages").body == before
    expect paralegal.put("/passages/9", passage_json(1, 15)).status() == 404

    shortened = paralegal.correct_ortiz(`"first_page":14,"last_page":14`)
    expect shortened.int_at("first_page") == 14 and shortened.int_at("last_page") == 14
    moved = paralegal.put("/passages/2", passage_json(dina_shah, 3))
    expect moved.int_at("first_page") == 3 and moved.int_at("last_page") == 3
  })
}

// ## Merges

fn Desk.witnesses_and_passages(self) -> List<Text> {
  ["/witnesses", "/documents/1/passages", "/documents/2/passages", "/documents/3/passages"].map(
    path => copy @get(path).body
  )
}

test "only a lawyer merges into a barred witness" {
  with_server(() => {
    (lawyer, paralegal) = retaliation.open()
    _ = lawyer.add_motion("Bias", "granted", barring(carl_webb))
    before = lawyer.witnesses_and_passages()
    expect paralegal.merge(ana_ortiz, carl_webb).status() == 403
    expect lawyer.witnesses_and_passages() == before
    expect heard(lawyer, "/gaps") == no_gaps

    expect lawyer.merge(ana_ortiz, carl_webb).status() == 200
    expect heard(lawyer, "/gaps")[0] == "2 findings follow on the gaps in the evidence."
    expect heard(lawyer, "/gaps")[1..] == gaps_without_ortiz[1..3]
  })
}

test "a paralegal can't change whom a motion is against, even if it isn't granted" {
  with_server(() => {
    (lawyer, paralegal) = retaliation.open()
    _ = lawyer.add_motion("Bias", "pending", barring(carl_webb))
    for ruling in ["pending", "denied"] {
      lawyer.put_motion(1, "Bias", ruling, barring(carl_webb))
      expect paralegal.merge(carl_webb, dina_shah).status() == 403
      expect paralegal.merge(dina_shah, carl_webb).status() == 403
      expect paralegal.merge(carl_webb, carl_webb).status() == 400
      expect lawyer.get("/motions").json_at("items.0") == shown("Bias", ruling, barring(carl_webb))
      expect lawyer.wanting_json().get("/worst-case").int_at("count") == 0
    }

    expect lawyer.delete("/motions/1").status() == 204
    expect paralegal.merge(carl_webb, dina_shah).status() == 200
  })
}

test "a paralegal may merge witnesses whom no motion targets, even on struck pages" {
  with_server(() => {
    (lawyer, paralegal) = retaliation.open()
    _ = lawyer.add_motion("Hearsay", "granted", striking(ortiz_deposition, 16))
    _ = lawyer.add_motion("Bias", "pending", barring(carl_webb))
    motions = lawyer.get("/motions").body
    expect paralegal.merge(ana_ortiz, paralegal.add_witness("A. Ortiz")).status() == 200
    expect lawyer.get("/motions").body == motions
    expect heard(lawyer, "/gaps") == gaps_without_ortiz
  })
}
