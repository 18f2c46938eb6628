import keys
import sql
import server/db { Schema }
import server/scenarios { Reply }
import server/test_db
import ./bodies { barring, motion_json, name_json, point_json }
import ./database
import ./helpers { Desk, admin, test_keys, with_server }
import ./main
import ./retaliation { carl_webb }

with scenarios, Keys, keys.KeyChecks = test_keys()

fn expect_no_room(reply: Reply, noun: Str) {
  expect reply.status() == 409 and reply.text_at("code") == "full"
  expect reply.text_at("error") == "This case has no room for another {noun}."
}

test "a case has room for 200 claims, and says so before it compares titles" {
  with_server(() => {
    (lawyer, paralegal) = retaliation.open()
    for n in 1..200 { _ = lawyer.add_claim("Claim {n}") }
    for title in ["Fraud", "Retaliation"] {
      expect_no_room(lawyer.post("/claims", name_json("title", title)), "claim")
      expect paralegal.post("/claims", name_json("title", title)).status() == 403
    }
  })
}

test "a case has room for 200 motions, and says so after it checks the targets" {
  with_server(() => {
    (lawyer, _) = retaliation.open()
    for n in 0..200 {
      _ = lawyer.add_motion("Motion {n}", "denied", barring(carl_webb))
    }

    expect_no_room(
      lawyer.post("/motions", motion_json("Bias", "pending", barring(carl_webb))),
      "motion",
    )
    expect lawyer.post("/motions", motion_json("Bias", "pending", barring(99))).status() == 400
  })
}

// The admin's case has 1,999 points and 19,999 links. So many requests would be too slow.
const nearly_full: Sql = """
  with opened as (insert into case_file (title) values ('Lee v Acme'))
    insert into case_member (case_id, account_id, role) values (1, 1, 'lawyer');
  insert into claim (case_id, title, name_key) values (1, 'Retaliation', 'retaliation');
  insert into point (case_id, claim_id, sources_wanted, text, name_key)
    select 1, 1, 1, n, n from generate_series(1, 1999) n;
  insert into witness (case_id, name, name_key) values (1, 'Lee', 'lee');
  insert into document (case_id, title, name_key) values (1, 'Memo', 'memo');
  insert into passage (case_id, document_id, witness_id, first_page, last_page, text)
    select 1, 1, 1, n, n, 'I saw it.' from generate_series(1, 11) n;
  insert into link (case_id, point_id, passage_id, stance)
    select 1, point.id, passage.id, 'supports' from point, passage limit 19999
  """

test "a case has room for 2,000 points and 20,000 links" {
  set_time_limit(2m)
  test_db.run(main.main, database.Migrations.steps, inserts: [nearly_full], () => {
    lawyer = Desk { client: admin(), path: "/cases/1" }
    last_point = lawyer.add_point(1, "The last", 1)
    expect_no_room(lawyer.post("/claims/1/points", point_json("One more")), "point")

    lawyer.link(last_point, 1)
    expect_no_room(lawyer.put("/points/{last_point}/links/2", `{"stance":"supports"}`), "link")
  })
}
