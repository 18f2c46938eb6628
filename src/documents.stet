// The routes for documents. A title that's already in use is refused by the database, with 409.
import error
import json { Json }
import sql
import server/db { Page, Tx }
import server/http { Created }
import server/row
import server/verbs { Verbs }
import ./access { Documents, Login, Member }
import ./entries { Paging }
import ./exclusions { Document, DocumentRow }
import ./names { Name }
import ./refusals
import ./rulings

pub fn add_routes(edit router: http.Router<Login>) {
  router.query("GET /cases/:case_id/documents", list_documents)
  router.change("POST /cases/:case_id/documents", add_document)
  router.change("PUT /cases/:case_id/documents/:id", rename_document)
  router.change("DELETE /cases/:case_id/documents/:id", delete_document)
  router.change("PUT /cases/:case_id/documents/:id/exclusion", exclude)
  router.change("DELETE /cases/:case_id/documents/:id/exclusion", readmit)
}

data DocumentInput is Json { title: Name }

fn list_documents(member: Member, edit tx: Tx, paging: Paging) -> Page<Document> {
  page = tx.page<DocumentRow>(access.documents(member), "id", paging.page())
  granted = rulings.granted(edit tx, member)
  Page { items: page.items.map(each => each.to_document(granted)), next: page.next }
}

fn add_document(member: Member, edit tx: Tx, new: DocumentInput) -> Created<Document> {
  added = row.required(tx.execute_one<DocumentRow>("""
    insert into {access.admitted_documents(member)} (title, name_key) values ({new.title}, {names.key(new.title)})
    returning *
    """))
  Created(added.ignoring_motions())  // No motion can target it yet.
}

fn rename_document(member: Member, edit tx: Tx, id: Int, new: DocumentInput) -> Document {
  before = error.found(tx.find<DocumentRow>(access.documents(member), id))
  granted = rulings.granted(edit tx, member)
  documents = access.documents_to_rename(member, before.to_document(granted), granted)
  after = error.found(tx.execute_one<DocumentRow>("""
    update {documents} set title = {new.title}, name_key = {names.key(new.title)}
    where id = {id} returning *
    """))
  after.to_document(granted)
}

// While the document has passages or a motion targets it, a foreign key refuses this with 409.
fn delete_document(member: Member, edit tx: Tx, id: Int) {
  documents = access.documents_to_delete(member, exclusions.find_document(edit tx, member, id))
  tx.must_change("delete from {documents} where id = {id}")
}

fn exclude(member: Member, edit tx: Tx, id: Int) -> Document {
  saved = set_own_exclusion(edit tx, access.excludable_documents(member), id, true)
  saved.ignoring_motions()  // It's now excluded, whatever they say.
}

fn readmit(member: Member, edit tx: Tx, id: Int) -> Document {
  documents = access.excludable_documents(member)
  if rulings.first_to_exclude(edit tx, member, id) is some(motion) {
    fail refusals.excluded_by(motion)
  }

  saved = set_own_exclusion(edit tx, documents, id, false)
  saved.ignoring_motions()  // One that excluded it would have been found above.
}

fn set_own_exclusion(
  edit tx: Tx,
  documents: sql.Writable<Documents>,
  id: Int,
  has_own_exclusion: Bool,
) -> DocumentRow {
  error.found(
    tx.execute_one<DocumentRow>(
      "update {documents} set is_excluded = {has_own_exclusion} where id = {id} returning *"
    )
  )
}
