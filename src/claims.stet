// The routes for claims, and for the points that each has to establish. A name that's already in
// use is refused by the database, with 409.
import error
import json { Json }
import sql { Row }
import server/db { Page, Tx }
import server/http { Created }
import server/row
import server/row_ids { Id }
import server/verbs { Verbs }
import ./access { Claims, Login, Member, Points }
import ./entries { Paging }
import ./evidence { SourceCount }
import ./names { Name }
import ./quotas

pub fn add_routes(edit router: http.Router<Login>) {
  router.query("GET /cases/:case_id/claims", list_claims)
  router.change("POST /cases/:case_id/claims", add_claim)
  router.change("PUT /cases/:case_id/claims/:id", rename_claim)
  router.change("DELETE /cases/:case_id/claims/:id", delete_claim)
  router.query("GET /cases/:case_id/claims/:id/points", list_points)
  router.change("POST /cases/:case_id/claims/:id/points", add_point)
  router.change("PUT /cases/:case_id/points/:id", replace_point)
  router.change("DELETE /cases/:case_id/points/:id", delete_point)
}

// ## Claims

data Claim is Json, Row { id: Id<Claims>, title: Text }
data ClaimInput is Json { title: Name }

fn list_claims(member: Member, edit tx: Tx, paging: Paging) -> Page<Claim> {
  tx.page<Claim>(access.claims(member), "id", paging.page())
}

fn add_claim(member: Member, edit tx: Tx, new: ClaimInput) -> Created<Claim> {
  claims = access.editable_claims(member)
  quotas.check_room(edit tx, member, :claims)
  Created(
    row.required(
      tx.execute_one<Claim>(
        "insert into {claims} (title, name_key) values ({new.title}, {names.key(new.title)}) returning *"
      )
    )
  )
}

fn rename_claim(member: Member, edit tx: Tx, id: Int, new: ClaimInput) -> Claim {
  error.found(tx.execute_one<Claim>("""
    update {access.editable_claims(member)} set title = {new.title}, name_key = {names.key(new.title)}
    where id = {id} returning *
    """))
}

// Its points go with it.
fn delete_claim(member: Member, edit tx: Tx, id: Int) {
  tx.must_change("delete from {access.editable_claims(member)} where id = {id}")
}

// ## Points

data Point is Json, Row { id: Id<Points>, claim_id: Int, text: Text, sources_wanted: Int }
data PointInput is Json { text: Name, sources_wanted: SourceCount }

fn list_points(member: Member, edit tx: Tx, id: Int, paging: Paging) -> Page<Point> {
  entries.check_exists(edit tx, access.claims(member), id)
  tx.page<Point>(access.points(member).where("claim_id = {id}"), "id", paging.page())
}

fn add_point(member: Member, edit tx: Tx, id: Int, new: PointInput) -> Created<Point> {
  points = access.editable_points(member)
  entries.check_exists(edit tx, access.claims(member), id)
  quotas.check_room(edit tx, member, :points)
  Created(row.required(tx.execute_one<Point>("""
    insert into {points} (claim_id, text, name_key, sources_wanted)
    values ({id}, {new.text}, {names.key(new.text)}, {new.sources_wanted}) returning *
    """)))
}

fn replace_point(member: Member, edit tx: Tx, id: Int, new: PointInput) -> Point {
  error.found(tx.execute_one<Point>("""
    update {access.editable_points(member)}
    set text = {new.text}, name_key = {names.key(new.text)}, sources_wanted = {new.sources_wanted}
    where id = {id} returning *
    """))
}

// Its links go with it, and their passages stay.
fn delete_point(member: Member, edit tx: Tx, id: Int) {
  tx.must_change("delete from {access.editable_points(member)} where id = {id}")
}
