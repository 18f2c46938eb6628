// The routes for witnesses. A name that's already in use is refused by the database, with 409.
import error
import json { Json }
import sql { Row }
import server/db { Page, Tx }
import server/http { Created }
import server/row
import server/row_ids { Id }
import server/verbs { Verbs }
import ./access { Login, Member, Witnesses }
import ./entries { Paging }
import ./names { Name }
import ./rulings

pub fn add_routes(edit router: http.Router<Login>) {
  router.query("GET /cases/:case_id/witnesses", list_witnesses)
  router.change("POST /cases/:case_id/witnesses", add_witness)
  router.change("PUT /cases/:case_id/witnesses/:id", rename_witness)
  router.change("DELETE /cases/:case_id/witnesses/:id", delete_witness)
  router.change("POST /cases/:case_id/witnesses/:id/merge", merge_witness)
}

data Witness is Json, Row { id: Id<Witnesses>, name: Text }
data WitnessInput is Json { name: Name }
data MergeInput is Json { into_witness_id: Int }

fn list_witnesses(member: Member, edit tx: Tx, paging: Paging) -> Page<Witness> {
  tx.page<Witness>(access.witnesses(member), "id", paging.page())
}

fn add_witness(member: Member, edit tx: Tx, new: WitnessInput) -> Created<Witness> {
  Created(row.required(tx.execute_one<Witness>("""
    insert into {access.witnesses(member)} (name, name_key) values ({new.name}, {names.key(new.name)})
    returning *
    """)))
}

fn rename_witness(member: Member, edit tx: Tx, id: Int, new: WitnessInput) -> Witness {
  witnesses = access.witnesses_to_rename(member, id, rulings.granted(edit tx, member))
  error.found(tx.execute_one<Witness>("""
    update {witnesses} set name = {new.name}, name_key = {names.key(new.name)}
    where id = {id} returning *
    """))
}

// While a passage or a motion names the witness, a foreign key refuses this with 409.
fn delete_witness(member: Member, edit tx: Tx, id: Int) {
  tx.must_change("delete from {access.witnesses(member)} where id = {id}")
}

// The witness in the path is the duplicate. If anything still named her at the end, a foreign key
// would refuse the whole merge.
fn merge_witness(member: Member, edit tx: Tx, id: Int, merge: MergeInput) -> Witness {
  witnesses = access.witnesses(member)
  entries.check_exists(edit tx, witnesses, id)
  found = tx.find<Witness>(witnesses.where("id <> {id}"), merge.into_witness_id)
  kept = error.check_field("into_witness_id", found, "isn't another witness in this case")

  access.move_targets(edit tx, member, id, kept.id.value)
  tx.execute("update {access.passages(member)} set witness_id = {kept.id} where witness_id = {id}")
  delete_witness(member, edit tx, id)
  kept
}
