// The routes for motions to exclude evidence. A title that's already in use is refused by the
// database, with 409.
import error
import json { Json }
import sql { Row }
import server/db { Page, Tx }
import server/http { Created }
import server/row
import server/row_ids { Id }
import server/verbs { Verbs }
import ./access { Login, Member, Motions }
import ./entries { Paging }
import ./names { Name }
import ./quotas
import ./rulings { MotionRow, Status, TargetFields }

pub fn add_routes(edit router: http.Router<Login>) {
  router.query("GET /cases/:case_id/motions", list_motions)
  router.change("POST /cases/:case_id/motions", add_motion)
  router.change("PUT /cases/:case_id/motions/:id", amend_motion)
  router.change("DELETE /cases/:case_id/motions/:id", delete_motion)
}

type TargetList = List<TargetFields> where 1 <= it.size <= 100, "must have 1 to 100 targets"

data MotionInput is Json { title: Name, status: Status, targets: TargetList }

// A field that's left out or null stays as it's saved.
data Amendment is Json { title: Name? = none, status: Status? = none, targets: TargetList? = none }
  where title is not none or status is not none or targets is not none,
    "must have a title, a status or targets"

data Motion is Json { id: Id<Motions>, title: Text, status: Status, targets: List<TargetFields> }
data TargetRow is Row { motion_id: Id<Motions>, position: Int, target: TargetFields }

fn with_targets(motion: MotionRow, take targets: List<TargetFields>) -> Motion {
  Motion { id: motion.id, title: motion.title, status: motion.status, targets }
}

fn list_motions(member: Member, edit tx: Tx, paging: Paging) -> Page<Motion> {
  page = tx.page<MotionRow>(access.motions(member), "id", paging.page())
  ids = page.items.map(motion => motion.id)
  rows = tx.all<TargetRow>(
    "select * from {access.targets(member)} where motion_id = any({ids}) order by position"
  )
  items = page.items.map(motion => {
    with_targets(motion, rows.filter(each => each.motion_id == motion.id).map(each => each.target))
  })

  Page { items, next: page.next }
}

fn add_motion(member: Member, edit tx: Tx, new: MotionInput) -> Created<Motion> {
  motions = access.editable_motions(member)
  check_targets(edit tx, member, new.targets)
  quotas.check_room(edit tx, member, :motions)
  added = row.required(tx.execute_one<MotionRow>("""
    insert into {motions} (title, name_key, status)
    values ({new.title}, {names.key(new.title)}, {new.status}) returning *
    """))
  set_targets(edit tx, member, added.id, new.targets)
  Created(with_targets(added, new.targets))
}

fn amend_motion(member: Member, edit tx: Tx, id: Int, new: Amendment) -> Motion {
  motions = access.editable_motions(member)
  if new.targets is some(targets) { check_targets(edit tx, member, targets) }
  name_key = new.title.map(title => names.key(title))
  amended = error.found(tx.execute_one<MotionRow>("""
    update {motions}
    set title = coalesce({new.title}, title), name_key = coalesce({name_key}, name_key),
      status = coalesce({new.status}, status)
    where id = {id} returning *
    """))
  if new.targets is some(targets) { set_targets(edit tx, member, amended.id, targets) }
  saved_targets = tx.all<TargetFields>(
    "select * from {access.targets(member)} where motion_id = {id} order by position"
  )
  with_targets(amended, saved_targets)
}

// Its targets go with it.
fn delete_motion(member: Member, edit tx: Tx, id: Int) {
  tx.must_change("delete from {access.editable_motions(member)} where id = {id}")
}

fn check_targets(edit tx: Tx, member: Member, targets: [TargetFields]) {
  document_ids = targets.filter_map(target => target.document_id)
  witness_ids = targets.filter_map(target => target.witness_id)
  documents =
    tx.all<Int>("select id from {access.documents(member)} where id = any({document_ids})")
  witnesses = tx.all<Int>("select id from {access.witnesses(member)} where id = any({witness_ids})")
  for index, target in targets {
    reason: error.Sentence = if target.target() is none {
      "must be a witness, a document, or a document's pages from first to last"
    } else if target.document_id is some(id) and not documents.has(id) {
      "isn't a document in this case"
    } else if target.witness_id is some(id) and not witnesses.has(id) {
      "isn't a witness in this case"
    } else {
      continue
    }

    fail error.with_field(error.bad_request(reason), "targets[{index}]")
  }
}

fn set_targets(edit tx: Tx, member: Member, motion_id: Id<Motions>, targets: [TargetFields]) {
  saved = access.editable_targets(member)
  tx.execute("delete from {saved} where motion_id = {motion_id}")
  rows =
    List.filled_by(targets.size, at => TargetRow { motion_id, position: at, target: targets[at] })
  _ = tx.insert_all(saved, rows)
}
