import keys
import sql
import tasks
import server/db { Schema }
import server/scenarios { kill, start }
import server/test_db
import ./bodies { barring, excluding, striking }
import ./database
import ./helpers { Desk, add_account, heard, open_case, test_keys, with_server }
import ./main
import ./retaliation {
  carl_webb, dina_shah, gaps_with_second_point, hearsay, ortiz_declaration, ortiz_deposition,
}

with scenarios, Keys, keys.KeyChecks = test_keys()

test "the gaps follow the evidence as it's linked, excluded and readmitted" {
  with_server(() => {
    desk = open_case(add_account("ann"))
    expect heard(desk, "/gaps") == ["0 findings follow because this case has no claims yet."]

    late = desk.add_point(desk.add_claim("Breach"), "Late", 2)
    memo = desk.add_document("Memo")
    desk.link(late, desk.add_passage(memo, desk.add_witness("Lee"), 4))
    desk.link(late, desk.add_passage(memo, desk.add_witness("Cho"), 9))
    expect heard(desk, "/gaps") == ["0 findings follow on the gaps in the evidence."]

    desk.exclude(memo)
    expect heard(desk, "/gaps") == [
      "1 finding follows on the gaps in the evidence.",
      `In "Breach", the point "Late" has no support, because its evidence at pages 4 and 9 of Memo is excluded.`,
    ]

    expect desk.delete("/documents/{memo}/exclusion").status() == 200
    expect heard(desk, "/gaps") == ["0 findings follow on the gaps in the evidence."]
  })
}

test "a client that asks for JSON gets each sentence with its references" {
  with_server(() => {
    desk = open_case(add_account("ann"))
    late = desk.add_point(desk.add_claim("Breach"), "Late", 2)
    memo = desk.add_document("Memo")
    desk.link(late, desk.add_passage(memo, desk.add_witness("Lee"), 4))
    desk.exclude(memo)

    reply = desk.wanting_json().get("/gaps")
    expect heard(desk, "/gaps") == [reply.text_at("opening"), reply.text_at("findings.0.sentence")]
    expect reply.int_at("count") == 1 and reply.text_at("findings.0.kind") == "unsupported"
    expect reply.json_at("findings.0.point_ids") == "[{late}]"
    expect reply.json_at("findings.0.references")
      == `[{"document_id":1,"document":"Memo","first_page":4,"last_page":4}]`
  })
}

test "a report is plain text unless its caller prefers JSON" {
  with_server(() => {
    (lawyer, _) = retaliation.open()
    opening = "1 finding follows on the gaps in the evidence."
    for accept in ["text/html", "*/*", "application/json;q=0.5, text/plain", "application/json"] {
      reply = lawyer.client.with_header("accept", accept).get("{lawyer.path}/gaps")
      expect reply.status() == 200 and reply.header("vary") == "accept"
      if accept == "application/json" {
        expect reply.header("content-type").starts_with("application/json")
        expect reply.text_at("opening") == opening
      } else {
        expect reply.header("content-type").starts_with("text/plain")
        expect reply.body.lines()[0] == opening
      }
    }

    refusal = lawyer.get("/gaps?claim_id=abc")
    expect refusal.status() == 400 and refusal.text_at("field") == "claim_id"
  })
}

test "asking what would fail without a document changes nothing" {
  with_server(() => {
    desk = open_case(add_account("ann"))
    late = desk.add_point(desk.add_claim("Breach"), "Late", 1)
    memo = desk.add_document("Memo")
    desk.link(late, desk.add_passage(memo, desk.add_witness("Lee"), 4))

    gaps = heard(desk, "/gaps")
    expect heard(desk, "/documents/{memo}/if-excluded") == [
      "2 findings follow on what would fail without Memo.",
      `The claim "Breach" would fail without page 4 of Memo.`,
      `In "Breach", the point "Late" would have no support without page 4 of Memo.`,
    ]
    expect heard(desk, "/gaps") == gaps

    desk.exclude(memo)
    expect heard(desk, "/documents/{memo}/if-excluded")
      == ["0 findings follow because Memo is already excluded."]
    expect desk.get("/documents/9/if-excluded").status() == 404
  })
}

test "the chart has every point in order, and can be heard one claim at a time" {
  with_server(() => {
    desk = open_case(add_account("ann"))
    (breach, fraud) = (desk.add_claim("Breach"), desk.add_claim("Fraud"))
    (signed, _) = (desk.add_point(breach, "Signed", 1), desk.add_point(breach, "Late", 2))
    memo = desk.add_document("Memo")
    desk.link(signed, desk.add_passage(memo, desk.add_witness("Lee"), 4))
    desk.link(signed, desk.add_passage(memo, desk.add_witness("Cho"), 6), "contradicts")

    expect heard(desk, "/chart") == [
      "4 findings follow on the evidence.",
      `In "Breach", the point "Signed" has enough support, from Lee at page 4 of Memo.`,
      `In "Breach", the point "Signed" is contradicted by Cho at page 6 of Memo.`,
      `In "Breach", the point "Late" has no support in any document.`,
      `The claim "Fraud" lists no points to prove, so it has no evidence.`,
    ]
    expect heard(desk, "/chart?claim_id={breach}")[0]
      == `3 findings follow on the evidence for "Breach".`
    expect heard(desk, "/gaps?claim_id={fraud}")[0]
      == `1 finding follows on the gaps in the evidence for "Fraud".`
    expect desk.get("/gaps?claim_id=9").status() == 404
  })
}

test "a report that races an exclusion is wholly before or after it, and the exclusion lasts" {
  with_server(() => {
    desk = open_case(add_account("ann"))
    (breach, memo) = (desk.add_claim("Breach"), desk.add_document("Memo"))
    passage = desk.add_passage(memo, desk.add_witness("Lee"), 4)
    for text in ["Signed", "Late"] { desk.link(desk.add_point(breach, text, 1), passage) }

    before = heard(desk, "/gaps")
    during = tasks.map_index(4, i => {
      if i == 1 { desk.exclude(memo) }
      heard(desk, "/gaps")
    })

    kill()
    start([])
    after = heard(desk, "/gaps")
    expect after[0] == "2 findings follow on the gaps in the evidence." and during[1] == after
    expect during.all(lines => lines == before or lines == after)
  })
}

test "a line break that another program saved in a name doesn't add a line to a report" {
  rows: Sql = """
    with opened as (insert into case_file (title) values ('Lee v Acme')),
      seated as (insert into case_member (case_id, account_id, role) values (1, 1, 'lawyer')),
      claimed as (insert into claim (case_id, title, name_key) values (1, 'Late' || chr(10) || 'goods' || chr(13) || 'claim', 'a'))
    insert into document (case_id, title, name_key) values (1, 'Old' || chr(10) || 'memo', 'b')
    """
  test_db.run(main.main, database.Migrations.steps, inserts: [rows], () => {
    desk = Desk { client: helpers.admin(), path: "/cases/1" }
    expect heard(desk, "/gaps") == [
      "1 finding follows on the gaps in the evidence.",
      `The claim "Late goods claim" lists no points to prove, so it has no evidence.`,
    ]
    expect heard(desk, "/documents/1/if-excluded")
      == ["0 findings follow on what would fail without Old memo."]
  })
}

test "a document doesn't sound safe to lose just because its case has no claims" {
  with_server(() => {
    desk = open_case(add_account("ann"))
    expect heard(desk, "/documents/{desk.add_document("Memo")}/if-excluded")
      == ["0 findings follow because this case has no claims yet."]
  })
}

test "an empty report gives a reason exactly when it had nothing to judge" {
  (has_claim, is_excluded) = (each(false, true), each(false, true))
  with_server(() => {
    desk = open_case(add_account("ann"))
    (memo, letter) = (desk.add_document("Memo"), desk.add_document("Letter"))
    late = desk.add_point(desk.add_claim("Breach"), "Late", 2)
    for name in ["Lee", "Cho"] {
      desk.link(late, desk.add_passage(letter, desk.add_witness(name), 1))
    }

    if not has_claim { expect desk.delete("/claims/1").status() == 204 }
    if is_excluded { desk.exclude(memo) }

    for path in ["/gaps", "/chart", "/documents/{memo}/if-excluded"] {
      reason: Str? = if is_excluded and path.ends_with("if-excluded") {
        "Memo is already excluded."
      } else if not has_claim {
        "this case has no claims yet."
      } else {
        none
      }

      lines = heard(desk, path)
      expect lines[0].strip_prefix("0 findings follow because ") == reason
    }
  })
}

// ## Asking about motions

test "asking about a motion takes its targets together, and changes nothing" {
  status = each("pending", "denied")
  with_server(() => {
    (lawyer, paralegal) = retaliation.open_with_second_point()
    id = lawyer.add_motion("Hearsay", status, hearsay)
    listed = lawyer.get("/motions").body
    expect heard(lawyer, "/gaps") == gaps_with_second_point
    expect heard(paralegal, "/motions/{id}/if-granted") == [
      `3 findings follow on what would fail if the motion "Hearsay" were granted.`,
      `The claim "Retaliation" would fail without pages 14 to 16 of Ortiz deposition, and page 2 of Ortiz declaration.`,
      `In "Retaliation", the point "She complained" would have only 1 of the 2 sources wanted without pages 14 to 16 of Ortiz deposition, and page 2 of Ortiz declaration.`,
      `The claim "Retaliation" would depend on one witness, Dina Shah, for the point "She complained", at page 1 of Exhibit 12.`,
    ]
    expect heard(lawyer, "/gaps") == gaps_with_second_point
      and lawyer.get("/motions").body == listed

    lawyer.put_motion(id, "Hearsay", status, hearsay.replace("16", "17"))
    expect heard(lawyer, "/motions/{id}/if-granted")
      == [`0 findings follow on what would fail if the motion "Hearsay" were granted.`]
    expect lawyer.get("/motions/9/if-granted").status() == 404

    outsider = lawyer.used_by(add_account("cy"))
    for path in ["/motions/{id}/if-granted", "/worst-case"] {
      expect outsider.get(path).status() == 404
    }
  })
}

test "the worst case takes every pending motion together, and no other" {
  with_server(() => {
    (lawyer, paralegal) = retaliation.open_with_second_point()
    _ = lawyer.add_motion("Bias", "pending", barring(dina_shah))
    _ = lawyer.add_motion("Hearsay", "pending", striking(ortiz_deposition, 22))
    _ = lawyer.add_motion("Late filing", "denied", excluding(ortiz_declaration))
    expect heard(paralegal, "/worst-case") == [
      "4 findings follow on what would fail if every pending motion were granted.",
      `The claim "Retaliation" would fail without page 22 of Ortiz deposition, and page 1 of Exhibit 12.`,
      `In "Retaliation", the point "She complained" would have only 1 of the 2 sources wanted without page 1 of Exhibit 12.`,
      `In "Retaliation", the point "Her manager knew" would have no support without page 22 of Ortiz deposition, and page 1 of Exhibit 12.`,
      `The claim "Retaliation" would depend on one witness, Ana Ortiz, for the point "She complained", at pages 14 to 16 of Ortiz deposition, and page 2 of Ortiz declaration.`,
    ]
    expect heard(lawyer, "/gaps") == gaps_with_second_point
  })
}

test "a question about motions says if there's nothing to grant, or else if there are no claims" {
  has_claim = each(false, true)
  with_server(() => {
    (lawyer, _) = retaliation.open_with_second_point()
    if not has_claim { expect lawyer.delete("/claims/1").status() == 204 }
    none_pending: List<Text> = ["0 findings follow because no motion is pending."]
    expect heard(lawyer, "/worst-case") == none_pending

    granted = lawyer.add_motion("Hearsay", "granted", hearsay)
    expect heard(lawyer, "/worst-case") == none_pending
    expect heard(lawyer, "/motions/{granted}/if-granted")
      == [`0 findings follow because the motion "Hearsay" is already granted.`]

    pending = lawyer.add_motion("Bias!", "pending", barring(carl_webb))
    for (path, subject) in [
      ("/motions/{pending}/if-granted", `the motion "Bias"`),
      ("/worst-case", "every pending motion"),
    ] {
      expect lawyer.get(path).body
        == if has_claim {
          "0 findings follow on what would fail if {subject} were granted.\n"
        } else {
          "0 findings follow because this case has no claims yet.\n"
        }
    }
  })
}

test "a worst case that races a ruling is wholly before or after it" {
  with_server(() => {
    (lawyer, paralegal) = retaliation.open_with_second_point()
    id = lawyer.add_motion("Hearsay", "pending", hearsay)
    _ = lawyer.add_motion("Bias", "pending", barring(dina_shah))
    before = heard(paralegal, "/worst-case")
    during = tasks.map_index(4, i => {
      if i == 1 {
        lawyer.put_motion(id, "Hearsay", "granted", excluding(ortiz_declaration))
      }

      heard(paralegal, "/worst-case")
    })

    after = heard(paralegal, "/worst-case")
    expect after != before and during[1] == after
    expect during.all(lines => lines == before or lines == after)
  })
}
