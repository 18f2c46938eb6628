// The routes that link a passage to a point, as supporting it or contradicting it.
import json { Json }
import sql { Row }
import server/db { Page, Tx }
import server/http
import server/verbs { Verbs }
import ./access { Login, Member }
import ./coverage { Coverage, Place }
import ./database
import ./entries { Paging }
import ./evidence { Stance }
import ./quotas
import ./rulings

pub fn add_routes(edit router: http.Router<Login>) {
  router.query("GET /cases/:case_id/points/:id/links", list_links)
  router.change("PUT /cases/:case_id/points/:id/links/:passage_id", set_link)
  router.change("DELETE /cases/:case_id/points/:id/links/:passage_id", delete_link)
}

data LinkedPassage is Json, Row {
  passage_id: Int,
  stance: Stance,
  witness: Text,
  document: Text,
  is_excluded: Bool,
  first_page: Int,
  last_page: Int,
  text: Text,
}

// As it's read, `passage` is only excluded if the lawyer has excluded its document.
data LinkRow is Row { passage: LinkedPassage, witness_id: Int, document_id: Int }

fn LinkRow.under(self, granted: Coverage) -> LinkedPassage {
  place = Place {
    witness_id: @witness_id,
    document_id: @document_id,
    first_page: @passage.first_page,
    last_page: @passage.last_page,
  }

  LinkedPassage { ..@passage, is_excluded: @passage.is_excluded or granted.covers(place) }
}

fn list_links(member: Member, edit tx: Tx, id: Int, paging: Paging) -> Page<LinkedPassage> {
  entries.check_exists(edit tx, access.points(member), id)
  database.expect_large_joins(edit tx)
  linked: sql.Rows<LinkRow> = """
    select link.passage_id, link.stance, witness.name as witness, document.title as document,
      document.is_excluded, passage.first_page, passage.last_page, passage.text,
      passage.witness_id, passage.document_id
    from {access.links(member)}
    join {access.passages(member)} on passage.id = link.passage_id
    join {access.witnesses(member)} on witness.id = passage.witness_id
    join {access.documents(member)} on document.id = passage.document_id
    where link.point_id = {id}
    """
  page = tx.page<LinkRow>(linked, "passage_id", paging.page())
  granted = rulings.granted(edit tx, member)
  Page { items: page.items.map(row => row.under(granted)), next: page.next }
}

data LinkInput is Json { stance: Stance }

// A passage has one stance on a point, so linking it again replaces that, even in a full case.
fn set_link(member: Member, edit tx: Tx, id: Int, passage_id: Int, new: LinkInput) {
  links = access.links(member)
  changed = tx.execute_and_count(
    "update {links} set stance = {new.stance} where point_id = {id} and passage_id = {passage_id}"
  )
  if changed > 0 { return }

  entries.check_exists(edit tx, access.points(member), id)
  entries.check_exists(edit tx, access.passages(member), passage_id)
  quotas.check_room(edit tx, member, :links)
  tx.execute(
    "insert into {links} (point_id, passage_id, stance) values ({id}, {passage_id}, {new.stance})"
  )
}

fn delete_link(member: Member, edit tx: Tx, id: Int, passage_id: Int) {
  tx.must_change(
    "delete from {access.links(member)} where point_id = {id} and passage_id = {passage_id}"
  )
}
