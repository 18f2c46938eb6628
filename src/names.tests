import json
import keys
import sql
import server/db { Schema }
import server/scenarios
import server/test_db
import ./database
import ./helpers { Desk, add_account, admin, open_case, passage_json, test_keys, with_server }
import ./main

with scenarios, Keys, keys.KeyChecks = test_keys()

fn named(name: Str) -> Text { json.object().put("name", name).finish() }
fn titled(title: Str) -> Text { json.object().put("title", title).finish() }

fn point(text: Str, sources_wanted: Int = 1) -> Text {
  json.object().put("text", text).put("sources_wanted", sources_wanted).finish()
}

test "a witness can't be entered again with other full stops, spaces or closing punctuation" {
  with_server(() => {
    ann = add_account("ann")
    lawyer = open_case(ann)
    _ = lawyer.add_witness("J.R. Ewing")
    exact_repeat = lawyer.post("/witnesses", named("J.R. Ewing"))
    for name in ["JR Ewing", "j r ewing", "J.R. Ewing;"] {
      refusal = lawyer.post("/witnesses", named(name))
      expect refusal.status() == 409 and refusal.body == exact_repeat.body
    }

    expect lawyer.get("/witnesses").json_at("items") == `[{"id":1,"name":"J.R. Ewing"}]`
    expect open_case(ann).post("/witnesses", named("JR Ewing")).status() == 201
  })
}

test "initials, a split surname or a curly apostrophe don't make a second witness" {
  with_server(() => {
    lawyer = open_case(add_account("ann"))
    for name in ["Acme, L.L.C.", "Maria De Souza", "Pat O'Neil"] { _ = lawyer.add_witness(name) }
    for name in ["Acme LLC", "Maria DeSouza", "Pat O’Neil"] {
      expect lawyer.post("/witnesses", named(name)).status() == 409
    }
  })
}

test "an excluded document can't be entered afresh, but one with another number can" {
  with_server(() => {
    lawyer = open_case(add_account("ann"))
    paralegal = lawyer.add_member(add_account("bo"))
    lawyer.exclude(lawyer.add_document("Exhibit 12"))
    titles = ["Exhibit12", "Exhibit 12:", "Exhibit 1.2", "Exhibit 1 2", "Exhibit 1, 2"]
    expect titles.map(title => paralegal.post("/documents", titled(title)).status())
      == [409, 409, 201, 409, 409]
  })
}

test "a witness can be renamed to a spelling of their own name, but not of another's" {
  with_server(() => {
    lawyer = open_case(add_account("ann"))
    (bank, lee) = (lawyer.add_witness("U.S. Bank"), lawyer.add_witness("Ann Lee"))
    expect lawyer.put("/witnesses/{lee}", named("US Bank")).status() == 409
    expect lawyer.get("/witnesses").text_at("items.1.name") == "Ann Lee"
    expect lawyer.put("/witnesses/{bank}", named("US Bank")).status() == 200
    expect lawyer.post("/witnesses", named("A. Lee")).status() == 201
  })
}

test "a claim is compared with its case's claims, and a point with its claim's points" {
  with_server(() => {
    lawyer = open_case(add_account("ann"))
    (warranty, fraud) = (lawyer.add_claim("U.C.C. warranty"), lawyer.add_claim("Fraud"))
    _ = lawyer.add_point(warranty, "It was made in the U.S.", 1)
    expect lawyer.post("/claims", titled("UCC warranty")).status() == 409
    expect lawyer.post("/claims/{warranty}/points", point("It was made in the US")).status() == 409
    expect lawyer.post("/claims/{fraud}/points", point("It was made in the US")).status() == 201
  })
}

// ## Cases that the first release saved

// Starts the server on a database of the first release's, which holds the admin's case with these
// rows in it.
fn with_saved_case(rows: Sql, scene: fn(Desk)) {
  case: Sql = """
    with opened as (insert into case_file (title) values ('Ewing v Barnes'))
    insert into case_member (case_id, account_id, role) values (1, 1, 'lawyer')
    """
  test_db.run(main.main, database.Migrations.steps[..9], inserts: [case, rows], () => {
    scene(Desk { client: admin(), path: "/cases/1" })
  })
}

test "a name that's already saved is compared in the same way" {
  ewing: Sql = "insert into witness (case_id, name, name_key) values (1, 'J.R. Ewing', 'j r ewing')"
  with_saved_case(ewing, lawyer => {
    expect lawyer.post("/witnesses", named("JR Ewing")).status() == 409
  })
}

// Each of the four lists has one name twice, as its entries 1 and 2.
const saved_twins: Sql = """
  insert into witness (case_id, name, name_key)
    values (1, 'J.R. Ewing', 'j r ewing'), (1, 'JR Ewing', 'jr ewing');
  insert into document (case_id, title, name_key)
    values (1, 'Exhibit 12', 'exhibit 12'), (1, 'Exhibit12', 'exhibit12');
  insert into claim (case_id, title, name_key)
    values (1, 'U.C.C. warranty', 'u c c warranty'), (1, 'UCC warranty', 'ucc warranty');
  insert into point (case_id, claim_id, sources_wanted, text, name_key)
    values (1, 1, 2, 'Made in the U.S.', 'made in the u s'), (1, 1, 1, 'Made in the US', 'made in the us');
  insert into passage (case_id, document_id, witness_id, first_page, last_page, text)
    values (1, 1, 1, 3, 3, 'I saw it.'), (1, 2, 2, 7, 7, 'I saw it.');
  insert into link (case_id, point_id, passage_id, stance)
    values (1, 1, 1, 'supports'), (1, 1, 2, 'supports')
  """

test "a case that holds a name twice has the findings that it had" {
  with_saved_case(saved_twins, lawyer => {
    expect lawyer.get("/gaps").body.lines() == [
      "2 findings follow on the gaps in the evidence.",
      `In "U.C.C. warranty", the point "Made in the US" has no support in any document.`,
      `The claim "UCC warranty" lists no points to prove, so it has no evidence.`,
    ]
    expect lawyer.get("/chart").body.lines() == [
      "3 findings follow on the evidence.",
      `In "U.C.C. warranty", the point "Made in the U.S" has enough support, from J.R. Ewing and JR Ewing at page 3 of Exhibit 12, and page 7 of Exhibit12.`,
      `In "U.C.C. warranty", the point "Made in the US" has no support in any document.`,
      `The claim "UCC warranty" lists no points to prove, so it has no evidence.`,
    ]
  })
}

test "a name that's saved twice can be kept or merged, but not entered a third time" {
  with_saved_case(saved_twins, lawyer => {
    expect lawyer.put("/points/1", point("Made in the U.S.", 3)).status() == 200
    expect lawyer.put("/points/2", point("Made in the US", 3)).status() == 200
    expect lawyer.put("/witnesses/2", named("JR Ewing")).status() == 200
    expect lawyer.put("/claims/2", titled("UCC warranty")).status() == 200
    expect lawyer.put("/documents/2", titled("Exhibit12")).status() == 200
    lawyer.exclude(2)

    expect lawyer.post("/witnesses", named("J R Ewing")).status() == 409
    expect lawyer.put("/witnesses/2", named("JR EWING")).status() == 409
    expect lawyer.put("/points/2", point("Made in the US!", 9)).status() == 409
    expect lawyer.get("/claims/1/points").int_at("items.1.sources_wanted") == 3

    expect lawyer.put("/passages/2", passage_json(1, 7)).status() == 200
    expect lawyer.delete("/witnesses/2").status() == 204
    expect lawyer.post("/witnesses", named("JR Ewing")).status() == 409
    expect lawyer.put("/witnesses/1", named("JR Ewing")).status() == 200
  })
}
