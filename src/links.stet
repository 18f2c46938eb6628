// The routes that link a passage to a point, as supporting it or contradicting it.
import json { Json }
import sql { Row }
import server/db { Page, Tx }
import server/http
import server/verbs { Verbs }
import ./access { Login, Member }
import ./coverage { Coverage }
import ./entries { Paging }
import ./evidence { Stance }
import ./exclusions { LinkRow }
import ./quotas
import ./rulings

pub fn add_routes(edit router: http.Router<Login>) {
  router.query("GET /cases/:case_id/points/:id/links", list_links)
  router.change("PUT /cases/:case_id/points/:id/links/:passage_id", set_link)
  router.change("DELETE /cases/:case_id/points/:id/links/:passage_id", delete_link)
}

data LinkedPassage is Json {
  passage_id: Int,
  stance: Stance,
  witness: Text,
  document: Text,
  is_excluded: Bool,
  first_page: Int,
  last_page: Int,
  text: Text,
}

data QuotedLink is Row { link: LinkRow, passage_id: Int, text: Text }

// Unlike a report, this shows the names exactly as they're saved.
fn shown(row: QuotedLink, granted: Coverage) -> LinkedPassage {
  LinkedPassage {
    passage_id: row.passage_id,
    stance: row.link.stance,
    witness: row.link.witness,
    document: row.link.document,
    is_excluded: row.link.is_excluded(granted),
    first_page: row.link.first_page,
    last_page: row.link.last_page,
    text: row.text,
  }
}

fn list_links(member: Member, edit tx: Tx, id: Int, paging: Paging) -> Page<LinkedPassage> {
  entries.check_exists(edit tx, access.points(member), id)
  linked = exclusions.joined_links(edit tx, member).where("point_id = {id}")
  page = tx.page<QuotedLink>(linked, "passage_id", paging.page())
  granted = rulings.granted(edit tx, member)
  Page { items: page.items.map(row => shown(row, granted)), next: page.next }
}

data LinkInput is Json { stance: Stance }

// A passage has one stance on a point, so linking it again replaces that, even in a full case.
fn set_link(member: Member, edit tx: Tx, id: Int, passage_id: Int, new: LinkInput) {
  links = access.links(member)
  changed = tx.execute_and_count(
    "update {links} set stance = {new.stance} where point_id = {id} and passage_id = {passage_id}"
  )
  if changed > 0 { return }

  entries.check_exists(edit tx, access.points(member), id)
  entries.check_exists(edit tx, access.passages(member), passage_id)
  quotas.check_room(edit tx, member, :links)
  tx.execute(
    "insert into {links} (point_id, passage_id, stance) values ({id}, {passage_id}, {new.stance})"
  )
}

fn delete_link(member: Member, edit tx: Tx, id: Int, passage_id: Int) {
  tx.must_change(
    "delete from {access.links(member)} where point_id = {id} and passage_id = {passage_id}"
  )
}
