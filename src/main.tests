// Tests of the server as a whole. Each module's own tests are beside it.
import server/access_test { Customer }
import server/scenarios
import server/test_db
import server/two_worlds
import ./bodies { barring, motion_json, passage_json, striking }
import ./helpers { Desk, Person, add_account, open_case, test_keys, with_server }

with scenarios, Keys, KeyChecks = test_keys()

fn set_up_customer(name: Str) -> Customer {
  lawyer = open_case(add_account(name), "{name} v Acme")
  paralegal = lawyer.add_member(add_account("{name}'s paralegal"))
  spare = add_account("{name}'s partner")
  _ = lawyer.add_member(spare, "lawyer")
  claim_id = lawyer.add_claim("{name}'s claim")
  point_id = lawyer.add_point(claim_id, "{name}'s point", 2)
  witness_id = paralegal.add_witness("{name}'s witness")
  letter = paralegal.add_document("{name}'s letter")
  paralegal.link(point_id, paralegal.add_passage(letter, witness_id, 1))
  silent_witness = paralegal.add_witness("{name}'s silent witness")
  untargeted = paralegal.add_witness("{name}'s untargeted witness")
  expect paralegal.merge(paralegal.add_witness("{name}'s duplicate"), untargeted).status() == 200
  lawyer.exclude(paralegal.add_document("{name}'s memo"))
  diary = paralegal.add_document("{name}'s diary")
  struck = paralegal.add_passage(diary, witness_id, 2)
  targets = "{striking(diary, 2, 3)},{barring(silent_witness)}"
  for (before, after) in [("granted", "denied"), ("denied", "granted")] {
    motion = lawyer.add_motion("{name}'s {before} motion", before, targets)
    ruling = motion_json("{name}'s motion, now {after}", after, targets)
    expect lawyer.put("/motions/{motion}", ruling).status() == 200
  }

  _ = lawyer.add_motion("{name}'s pending motion", "pending", barring(witness_id))
  case_id = lawyer.path.trim_prefix("/cases/")
  Customer {
    people: [lawyer.client, paralegal.client],
    refused: [
      (paralegal.client, "PUT DELETE /cases/:case_id/members/*"),
      (paralegal.client, "POST PUT DELETE /cases/:case_id/claims/*"),
      (paralegal.client, "PUT DELETE /cases/:case_id/points/:id"),
      (paralegal.client, "PUT DELETE /cases/:case_id/documents/:id/exclusion"),
      (paralegal.client, "POST PUT DELETE /cases/:case_id/motions/*"),
    ],
    // Unlike the list above, these also cover a route that's added later.
    never_changes: [
      ([paralegal.client], "select * from case_member where case_id = {case_id}"),
      ([paralegal.client], "select * from claim where case_id = {case_id}"),
      ([paralegal.client], "select * from point where case_id = {case_id}"),
      ([paralegal.client], "select * from document where case_id = {case_id} and is_excluded"),
      ([paralegal.client], "select * from motion where case_id = {case_id}"),
      ([paralegal.client], "select * from target where case_id = {case_id}"),
      ([paralegal.client], "select * from witness where id = {silent_witness}"),
      ([paralegal.client], "select * from document where id = {diary}"),
      // She may delete this passage or merge its witness away, but not move it.
      (
        [paralegal.client],
        """
          select count(*) from passage where id = {struck} and ((first_page, last_page) <> (2, 2)
            or witness_id <> {witness_id} and exists (select 1 from witness where witness.id = {witness_id}))
          """,
      ),
    ],
    leavers: [
      (spare.client, lawyer.client.new_request("DELETE", "{lawyer.path}/members/{spare.id}", "")),
    ],
  }
}

// This finds each route by itself, and fails if someone can see or change a case that isn't theirs.
// If it can't make a request work, send that route one in the set-up.
test "each route keeps cases apart" {
  set_time_limit(5m)
  access_test.run(
    with_server,
    set_up_customer,
    [
      :outlives_removal("GET /me"),  // Leaving a case doesn't close an account.
      // The accounts are one firm's, and a lawyer may put any of them on her case.
      :shared_input("PUT /cases/:case_id/members/:account_id", "account_id"),
      :untested("/accounts/*"),  // Only staff can call these, as accounts.tests shows.
    ],
    read_rows: test_db.rows,
  )
}

// The scene is played twice, and fails if the outsider is sent anything different. He is staff, was
// once on her case, and has a case of his own. Neither secret adds a row, since ids are counted
// across cases (NOTES.md). Every id and word in the scene is tried in every input, so it has few.
test "an outsider can't tell what a case holds, even by using the same names in his own" {
  set_time_limit(15m)
  two_worlds.run(with_server, worlds => {
    outsider = Person { id: 1, client: helpers.admin() }
    (hers, his) = (open_case(add_account("Ewing"), "Ewing"), open_case(outsider, "Ewing"))
    enter_one_of_each(hers, "Ewing")
    _ = hers.add_member(outsider, "lawyer")
    expect hers.delete("/members/{outsider.id}").status() == 204

    _ = worlds.secretly_either(
      hers.client,
      [his.client],
      () => hers.put("/documents/1/exclusion"),
      () => {
        for path in ["/motions/1", "/claims/1", "/passages/1", "/witnesses/1"] {
          expect hers.delete(path).status() == 204
        }

        hers.delete("/documents/1")
      },
    )

    enter_one_of_each(his, "Ewing")
    _ = his.put("/passages/1", passage_json(2, 1))  // This is her passage, with his witness.
    _ = his.put("/passages/2", passage_json(1, 1))  // This is his, with hers.
  })
}

fn enter_one_of_each(desk: Desk, name: Str) {
  point = desk.add_point(desk.add_claim(name), name, 1)
  witness = desk.add_witness(name)
  desk.link(point, desk.add_passage(desk.add_document(name), witness, 1))
  _ = desk.add_motion(name, "granted", barring(witness))
}
