import json
import keys
import tasks
import server/scenarios
import ./bodies { barring, excluding, motion_json, name_json, striking }
import ./helpers { add_account, expect_refusal, heard, open_case, test_keys, with_server }
import ./retaliation {
  carl_webb, dina_shah, exhibit_12, gaps_without_ortiz, hearsay, ortiz_declaration,
  ortiz_deposition,
}

with scenarios, Keys, keys.KeyChecks = test_keys()

test "a lawyer adds, changes and deletes motions, which are shown as they were sent" {
  with_server(() => {
    (lawyer, _) = retaliation.open_with_second_point()
    added = lawyer.post("/motions", motion_json("Hearsay", "pending", hearsay))
    expect added.status() == 201
    expect added.body
      == `{"id":1,"title":"Hearsay","status":"pending","targets":[{"document_id":1,"first_page":16,"last_page":21},{"document_id":4}]}`
    other = lawyer.post("/motions", motion_json("Bias", "denied", barring(carl_webb)))
    expect lawyer.get("/motions").json_at("items") == "[{added.body},{other.body}]"

    targets = [
      striking(exhibit_12, 1),
      barring(dina_shah),
      excluding(ortiz_deposition),
      barring(dina_shah),
    ].join(",")
    changed = lawyer.put("/motions/1", motion_json("HEARSAY", "granted", targets))
    expect changed.body
      == `{"id":1,"title":"HEARSAY","status":"granted","targets":[` + targets + "]}"
    first_page = lawyer.get("/motions?limit=1")
    expect first_page.json_at("items") == "[{changed.body}]"
    expect lawyer.get("/motions?after={first_page.text_at("next")}").json_at("items")
      == "[{other.body}]"

    expect lawyer.delete("/motions/1").status() == 204
    expect lawyer.get("/motions").json_at("items") == "[{other.body}]"
    expect lawyer.delete("/motions/1").status() == 404
    expect lawyer.put("/motions/1", motion_json("Hearsay", "pending", hearsay)).status() == 404
    expect lawyer.put("/motions/1", `{"status":"granted"}`).status() == 404
  })
}

test "a paralegal only reads motions, and an outsider finds none" {
  with_server(() => {
    (lawyer, paralegal) = retaliation.open_with_second_point()
    outsider = lawyer.used_by(add_account("cy"))
    motion = "/motions/{lawyer.add_motion("Bias", "granted", barring(carl_webb))}"
    listed = lawyer.get("/motions").body
    body = motion_json("Hearsay", "denied", hearsay)
    for (desk, status) in [(paralegal, 403), (outsider, 404)] {
      expect desk.post("/motions", body).status() == status
      expect desk.put(motion, body).status() == status and desk.delete(motion).status() == status
    }

    expect paralegal.get("/motions").body == listed and outsider.get("/motions").status() == 404
  })
}

test "a motion that's refused changes nothing" {
  with_server(() => {
    (lawyer, _) = retaliation.open_with_second_point()
    other_case = open_case(add_account("cy"))
    expect other_case.add_witness("Roe") == 4 and other_case.add_document("Memo") == 5
    _ = lawyer.add_motion("Hearsay", "pending", hearsay)
    hundred = List.filled(100, barring(carl_webb)).join(",")
    motion = "/motions/{lawyer.add_motion("Bias", "pending", hundred)}"
    listed = lawyer.get("/motions").body

    var refusals: List<(Text, Int)> = [
      (motion_json("Late", "granted", ""), 400),
      (motion_json("Late", "granted", "{hundred},{barring(dina_shah)}"), 400),
      (`{"title":"Late","targets":[]}`, 400),
      (`{"title":"Late","ruling":"granted"}`, 400),
      (motion_json("Late", "withdrawn", hearsay), 400),
      (motion_json("Late\nfiling", "granted", hearsay), 400),
      (motion_json("HEARSAY.", "granted", hearsay), 409),
      (motion_json("Hear say!", "granted", hearsay), 409),
    ]
    for target in [
      `{}`,
      `null`,
      `{"document_id":1,"witness_id":1}`,
      `{"witness_id":1,"first_page":1}`,
      `{"witness_id":1,"last_page":1}`,
      `{"first_page":1,"last_page":2}`,
      `{"document_id":1,"last_page":4}`,
      `{"document_id":1,"first_page":5,"last_page":4}`,
      `{"document_id":1,"first_page":0}`,
      `{"document_id":1,"first_page":1,"last_page":1000000000}`,
      `{"document_id":1,"page":4}`,
      `{"witness_id":4}`,
      `{"document_id":5}`,
      `{"document_id":99,"first_page":1}`,
    ] {
      refusals.push(
        (motion_json("Late", "granted", "{excluding(ortiz_declaration)},{target}"), 400)
      )
    }

    for (body, status) in refusals {
      expect lawyer.post("/motions", body).status() == status
      expect lawyer.put(motion, body).status() == status
    }

    for body in [
      `{"title":"Late","status":"granted"}`,
      `{"title":"Late","targets":[{"document_id":2}]}`,
    ] {
      expect lawyer.post("/motions", body).status() == 400
    }

    expect lawyer.get("/motions").body == listed
  })
}

test "a refusal says which target is wrong, and why" {
  with_server(() => {
    (lawyer, _) = retaliation.open()
    for (target, reason) in [
      (barring(99), "isn't a witness in this case"),
      (excluding(99), "isn't a document in this case"),
      (
        striking(ortiz_deposition, 16, 14),
        "must be a witness, a document, or a document's pages from first to last",
      ),
    ] {
      motion = motion_json("Bias", "pending", "{barring(carl_webb)},{target}")
      expect_refusal(lawyer.post("/motions", motion), "targets[1]", reason)
    }

    with_nulls = `{"document_id":1,"first_page":null,"witness_id":null}`
    added =
      lawyer.post("/motions", motion_json("Bias", "pending", "{barring(carl_webb)},{with_nulls}"))
    expect added.status() == 201 and added.json_at("targets.1") == excluding(ortiz_deposition)
  })
}

test "a PUT to a missing motion is refused for being empty, then its caller, then its targets" {
  with_server(() => {
    (lawyer, paralegal) = retaliation.open()
    for (body, lawyers_status, paralegals_status) in [
      (`{}`, 400, 400),
      (`{"title":"Bias"}`, 404, 403),
      (`{"targets":[{"witness_id":99}]}`, 400, 403),
    ] {
      expect lawyer.put("/motions/99", body).status() == lawyers_status
      expect paralegal.put("/motions/99", body).status() == paralegals_status
    }
  })
}

test "a witness or a document can't be deleted while any motion targets it" {
  status = each("pending", "granted", "denied")
  with_server(() => {
    lawyer = open_case(add_account("ann"))
    paths = ["/witnesses/{lawyer.add_witness("Lee")}", "/documents/{lawyer.add_document("Memo")}"]
    id = lawyer.add_motion("Bias", status, "{barring(1)},{excluding(1)}")
    for path in paths { expect lawyer.delete(path).status() == 409 }
    expect lawyer.delete("/motions/{id}").status() == 204
    for path in paths { expect lawyer.delete(path).status() == 204 }
  })
}

test "when two motions are added at once, only one gets the last place" {
  set_time_limit(2m)
  with_server(() => {
    (lawyer, _) = retaliation.open_with_second_point()
    for n in 0..199 {
      _ = lawyer.add_motion("Motion {n}", "denied", barring(carl_webb))
    }

    bodies = ["Bias", "Hearsay"].map(title => motion_json(title, "pending", hearsay))
    expect tasks.map_index(2, i => lawyer.post("/motions", bodies[i]).status()).sorted()
      == [201, 409]
    expect lawyer.put("/motions/1", motion_json("Late", "granted", hearsay)).status() == 200
  })
}

// ## Changing part of a motion

// The ways to fill in one field of a body. None leaves it out.
fn ways_to_send(values: [Str]) -> List<Text?> {
  var ways: List<Text?> = [none, "null"]
  for value in values { ways.push(copy value) }
  ways
}

test "a PUT changes exactly the parts of a motion that it gives, whatever the ruling" {
  ruling = each(Status.all).name
  with_server(() => {
    (lawyer, _) = retaliation.open_with_second_point()
    saved = lawyer.post("/motions", motion_json("Hearsay", ruling, hearsay))
    other = lawyer.post("/motions", motion_json("Bias", ruling, barring(carl_webb)))
    for title in ways_to_send([`"Late filing"`]) {
      for status in ways_to_send([`"pending"`, `"granted"`, `"denied"`]) {
        for targets in ways_to_send(["[{barring(dina_shah)},{excluding(ortiz_deposition)}]"]) {
          var sent = List<Text>(), wanted = `{"id":1`, gives_any = false
          for (field, way) in [("title", title), ("status", status), ("targets", targets)] {
            if way is some(value) { sent.push("\"{field}\":{value}") }
            is_given = way is not none and way != "null"
            wanted.add(
              ",\"{field}\":{if is_given and way is some(value) { value } else { saved.json_at(field) }}"
            )
            gives_any = gives_any or is_given
          }

          wanted.add("}")
          reply = lawyer.put("/motions/1", `{` + sent.join(",") + "}")
          expect reply.status() == if gives_any { 200 } else { 400 }
          if gives_any { expect reply.body == wanted }
          expect lawyer.get("/motions").json_at("items") == "[{wanted},{other.body}]"

          // The title that it now has is the one that's taken.
          taken = json.parse(wanted).at("title").text()
          expect lawyer.put("/motions/2", name_json("title", taken)).status() == 409
          lawyer.put_motion(1, "Hearsay", ruling, hearsay)
        }
      }
    }
  })
}

// The reply for the case's first motion.
fn shown(title: Str, status: Str, targets: Str) -> Text {
  `{"id":1,` + motion_json(title, status, targets).trim_prefix(`{`)
}

test "a new title keeps a colleague's ruling" {
  with_server(() => {
    (lawyer, _) = retaliation.open()
    colleague = lawyer.add_member(add_account("cy"), "lawyer")
    _ = lawyer.add_motion("Hearsay", "pending", excluding(ortiz_deposition))
    expect colleague.put("/motions/1", `{"status":"granted"}`).status() == 200
    expect heard(lawyer, "/gaps") == gaps_without_ortiz

    retitled = lawyer.put("/motions/1", `{"title":"Double hearsay"}`)
    expect retitled.status() == 200
    expect retitled.body == shown("Double hearsay", "granted", excluding(ortiz_deposition))
    expect heard(lawyer, "/gaps") == gaps_without_ortiz
  })
}

test "a ruling and a new title that are sent at once both take effect" {
  with_server(() => {
    (lawyer, _) = retaliation.open()
    desks = [lawyer, lawyer.add_member(add_account("cy"), "lawyer")]
    _ = lawyer.add_motion("Hearsay", "pending", excluding(ortiz_deposition))
    bodies = [`{"status":"granted"}`, `{"title":"Double hearsay"}`]
    statuses = simulate(
      only: [],
      () => tasks.map_index(2, i => desks[i].put("/motions/1", bodies[i]).status()),
    )

    expect statuses == [200, 200]
    expect lawyer.get("/motions").json_at("items.0")
      == shown("Double hearsay", "granted", excluding(ortiz_deposition))
    expect heard(lawyer, "/gaps") == gaps_without_ortiz
  })
}

test "a PUT that's refused keeps a motion, and new targets or a new ruling reach the findings" {
  with_server(() => {
    (lawyer, paralegal) = retaliation.open()
    _ = lawyer.add_motion("Hearsay", "granted", excluding(ortiz_deposition))
    for (desk, body, status) in [
      (lawyer, `{"targets":[]}`, 400),
      (paralegal, `{}`, 400),
      (paralegal, `{"title":"Mine"}`, 403),
    ] {
      expect desk.put("/motions/1", body).status() == status
      expect lawyer.get("/motions").json_at("items.0")
        == shown("Hearsay", "granted", excluding(ortiz_deposition))
    }

    retargeted = lawyer.put("/motions/1", `{"targets":[` + barring(carl_webb) + "]}")
    expect retargeted.status() == 200
      and retargeted.body == shown("Hearsay", "granted", barring(carl_webb))
    expect heard(lawyer, "/gaps") == ["0 findings follow on the gaps in the evidence."]

    lawyer.put_motion(1, "Hearsay", "pending", barring(carl_webb))
    expect heard(lawyer, "/gaps")
      == ["1 finding follows on the gaps in the evidence.", gaps_without_ortiz[3]]
  })
}
