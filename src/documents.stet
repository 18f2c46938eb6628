// The routes for documents. A title that's already in use is refused by the database, with 409.
import error
import json { Json }
import sql { Row }
import server/db { Page, Tx }
import server/http { Created }
import server/row
import server/row_ids { Id }
import server/verbs { Verbs }
import ./access { Documents, Login, Member }
import ./coverage { Coverage }
import ./entries { Paging }
import ./names { Name }
import ./refusals
import ./rulings

pub fn add_routes(edit router: http.Router<Login>) {
  router.query("GET /cases/:case_id/documents", list_documents)
  router.change("POST /cases/:case_id/documents", add_document)
  router.change("PUT /cases/:case_id/documents/:id", rename_document)
  router.change("DELETE /cases/:case_id/documents/:id", delete_document)
  router.change("PUT /cases/:case_id/documents/:id/exclusion", exclude)
  router.change("DELETE /cases/:case_id/documents/:id/exclusion", readmit)
}

pub data Document is Json, Row { id: Id<Documents>, title: Text, is_excluded: Bool }
data DocumentInput is Json { title: Name }

// A row only has the document's own exclusion. This adds that of a granted motion.
fn Document.under(self, granted: Coverage) -> Document {
  Document { ..self, is_excluded: @is_excluded or granted.has_whole_document(@id.value) }
}

pub fn find(edit tx: Tx, member: Member, id: Int) -> Document {
  error.found(tx.find<Document>(access.documents(member), id))
    .under(rulings.granted(edit tx, member))
}

fn list_documents(member: Member, edit tx: Tx, paging: Paging) -> Page<Document> {
  page = tx.page<Document>(access.documents(member), "id", paging.page())
  granted = rulings.granted(edit tx, member)
  Page { items: page.items.map(document => document.under(granted)), next: page.next }
}

fn add_document(member: Member, edit tx: Tx, new: DocumentInput) -> Created<Document> {
  Created(row.required(tx.execute_one<Document>("""
    insert into {access.admitted_documents(member)} (title, name_key) values ({new.title}, {names.key(new.title)})
    returning *
    """)))
}

fn rename_document(member: Member, edit tx: Tx, id: Int, new: DocumentInput) -> Document {
  if rulings.granted(edit tx, member).has_part_of_document(id) { access.check_lawyer(member) }
  documents = changeable_documents(edit tx, member, id)
  tx.must_change("""
    update {documents} set title = {new.title}, name_key = {names.key(new.title)} where id = {id}
    """)
  find(edit tx, member, id)
}

// While the document has passages or a motion targets it, a foreign key refuses this with 409.
fn delete_document(member: Member, edit tx: Tx, id: Int) {
  documents = changeable_documents(edit tx, member, id)
  tx.must_change("delete from {documents} where id = {id}")
}

// Renaming or deleting an excluded document frees its title, and it could then be entered again as
// if it had never been excluded. So that takes a lawyer.
fn changeable_documents(edit tx: Tx, member: Member, id: Int) -> sql.Writable<Documents> {
  if find(edit tx, member, id).is_excluded {
    access.excludable_documents(member)
  } else {
    access.admitted_documents(member)
  }
}

fn exclude(member: Member, edit tx: Tx, id: Int) -> Document {
  set_excluded(edit tx, access.excludable_documents(member), id, true)
}

fn readmit(member: Member, edit tx: Tx, id: Int) -> Document {
  documents = access.excludable_documents(member)
  if rulings.first_to_exclude(edit tx, member, id) is some(motion) {
    fail refusals.excluded_by(motion)
  }

  set_excluded(edit tx, documents, id, false)
}

fn set_excluded(
  edit tx: Tx,
  documents: sql.Writable<Documents>,
  id: Int,
  is_excluded: Bool,
) -> Document {
  error.found(
    tx.execute_one<Document>(
      "update {documents} set is_excluded = {is_excluded} where id = {id} returning *"
    )
  )
}
