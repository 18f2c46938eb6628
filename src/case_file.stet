// Reads a case's claims, points and evidence from the database.
import sql { Row }
import server/db { Tx }
import ./access { Member }
import ./database
import ./english
import ./evidence { Claim, Link, Named, Point, SourceCount, Stance }
import ./rulings

data ClaimRow is Row { id: Int, title: Text }
data PointRow is Row { id: Int, claim_id: Int, text: Text, sources_wanted: SourceCount }

data LinkRow is Row {
  point_id: Int,
  stance: Stance,
  witness_id: Int,
  witness: Text,
  document_id: Int,
  document: Text,
  is_excluded: Bool,
  first_page: Int,
  last_page: Int,
}

// Returns the claims and their points in the order that they were added. Call this in a snapshot,
// so that the reads agree even while others are editing the case.
pub fn load(edit tx: Tx, member: Member) -> List<Claim> {
  var points = points_by_claim(edit tx, member)
  rows = tx.all<ClaimRow>("select id, title from {access.claims(member)} order by id")
  rows.map(row => Claim {
    subject: named(row.id, row.title),
    points: points.swap_remove(row.id) else [],
  })
}

fn named(id: Int, name: Str) -> Named { Named { id, name: english.on_one_line(name) } }

fn points_by_claim(edit tx: Tx, member: Member) -> Map<Int, List<Point>> {
  var links = links_by_point(edit tx, member), points = Map<Int, List<Point>>()
  rows = tx.all<PointRow>(
    "select id, claim_id, text, sources_wanted from {access.points(member)} order by id"
  )
  for row in rows {
    points.get_or_insert(row.claim_id, []).push(Point {
      subject: named(row.id, row.text),
      sources_wanted: row.sources_wanted,
      links: links.swap_remove(row.id) else [],
    })
  }

  points
}

fn links_by_point(edit tx: Tx, member: Member) -> Map<Int, List<Link>> {
  database.expect_large_joins(edit tx)
  rows = tx.all<LinkRow>("""
    select link.point_id, link.stance, passage.witness_id, witness.name as witness,
      passage.document_id, document.title as document, document.is_excluded,
      passage.first_page, passage.last_page
    from {access.links(member)}
    join {access.passages(member)} on passage.id = link.passage_id
    join {access.witnesses(member)} on witness.id = passage.witness_id
    join {access.documents(member)} on document.id = passage.document_id
    order by passage.document_id, passage.first_page, passage.id
    """)

  granted = rulings.granted(edit tx, member)
  var links = Map<Int, List<Link>>()
  for row in rows {
    link = Link {
      stance: row.stance,
      witness: named(row.witness_id, row.witness),
      document: named(row.document_id, row.document),
      is_excluded: row.is_excluded,
      first_page: row.first_page,
      last_page: row.last_page,
    }

    links.get_or_insert(row.point_id, []).push(link.under(granted))
  }

  links
}
