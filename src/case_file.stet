// Reads a case's claims, points and evidence from the database.
import sql { Row }
import server/db { Tx }
import ./access { Member }
import ./evidence { Claim, Link, Point, SourceCount, named }
import ./exclusions { LinkRow }
import ./rulings

data ClaimRow is Row { id: Int, title: Text }
data PointRow is Row { id: Int, claim_id: Int, text: Text, sources_wanted: SourceCount }
data LinkOnPoint is Row { point_id: Int, link: LinkRow }

// Returns the claims and their points in the order that they were added. Call this in a snapshot,
// so that the reads agree even while others are editing the case.
pub fn load(edit tx: Tx, member: Member) -> List<Claim> {
  var points = points_by_claim(edit tx, member)
  rows = tx.all<ClaimRow>("select id, title from {access.claims(member)} order by id")
  rows.map(row => Claim {
    subject: named(row.id, row.title),
    points: points.swap_remove(row.id) else [],
  })
}

fn points_by_claim(edit tx: Tx, member: Member) -> Map<Int, List<Point>> {
  var links = links_by_point(edit tx, member), points = Map<Int, List<Point>>()
  rows = tx.all<PointRow>(
    "select id, claim_id, text, sources_wanted from {access.points(member)} order by id"
  )
  for row in rows {
    points.get_or_insert(row.claim_id, []).push(Point {
      subject: named(row.id, row.text),
      sources_wanted: row.sources_wanted,
      links: links.swap_remove(row.id) else [],
    })
  }

  points
}

fn links_by_point(edit tx: Tx, member: Member) -> Map<Int, List<Link>> {
  joined = exclusions.joined_links(edit tx, member)
  rows = tx.all<LinkOnPoint>("""
    select point_id, stance, witness_id, witness, document_id, document, has_own_exclusion,
      first_page, last_page
    from {joined} joined order by document_id, first_page, passage_id
    """)

  granted = rulings.granted(edit tx, member)
  var links = Map<Int, List<Link>>()
  for row in rows {
    links.get_or_insert(row.point_id, []).push(row.link.to_link(granted))
  }

  links
}
