// Looks up a case's motions and what they cover. That's worked out afresh for each request. A
// ruling is never copied to a passage or a document, so it reaches those that are entered later,
// and reversing it leaves nothing to undo.
import error
import json { Json }
import sql { Row }
import server/db { Tx }
import server/row_ids { Id }
import ./access { Member, Motions }
import ./coverage { Coverage, Pages, Target }
import ./evidence { Named, PageNumber }

pub type Status = pending | granted | denied
pub Status is Json
pub Status is Row

// A target, as it's sent and as it's saved.
pub data TargetFields is Json, Row {
  document_id: Int? = none,
  first_page: PageNumber? = none,
  last_page: PageNumber? = none,
  witness_id: Int? = none,
}

// Returns none unless the fields have one of a target's forms.
pub fn TargetFields.target(self) -> Target? {
  match (@document_id, @first_page, @last_page, @witness_id) {
    (some(id), none, none, none) => :document(id)
    (some(document_id), some(first), none, none) =>
      :pages(Pages { document_id, first, last: first })
    (some(document_id), some(first), some(last), none) if first <= last =>
      :pages(Pages { document_id, first, last })
    (none, none, none, some(id)) => :witness(id)
    else => none
  }
}

pub data MotionRow is Row { id: Id<Motions>, title: Text, status: Status }

fn MotionRow.named(self) -> Named { evidence.named(@id.value, @title) }

pub fn granted(edit tx: Tx, member: Member) -> Coverage {
  covered_by(edit tx, member, access.granted_motions(member))
}

pub fn pending(edit tx: Tx, member: Member) -> Coverage {
  covered_by(edit tx, member, access.motions(member).where("status = 'pending'"))
}

pub data Summary { subject: Named, status: Status, coverage: Coverage }

pub fn find_motion(edit tx: Tx, member: Member, id: Int) -> Summary {
  found = error.found(tx.find<MotionRow>(access.motions(member), id))
  coverage = covered_by(edit tx, member, access.motions(member).where("id = {id}"))
  Summary { subject: found.named(), status: found.status, coverage }
}

fn covered_by(edit tx: Tx, member: Member, motions: sql.Rows<Motions>) -> Coverage {
  rows = tx.all<TargetFields>("select * from {access.targets_of(member, motions)}")
  Coverage(rows.map(each => each.target() else panic("the table's checks allow no other form")))
}

// Returns the earliest-added granted motion that targets the whole of this document.
pub fn first_to_exclude(edit tx: Tx, member: Member, document_id: Int) -> Named? {
  excluding = access.granted_on_whole_documents(member).where("document_id = {document_id}")
  found = try tx.one<MotionRow>("""
    select * from {access.motions(member)}
    where id = (select min(target.motion_id) from {excluding})
    """)
  found.named()
}
