// What would fail if one document were excluded. This works on copies, and saves nothing.
import ./evidence { Claim, Link, Point }
import ./findings { Fact, Finding, states }

// Returns only what would get worse, since the gaps that are there already have their own list.
pub fn losses(of: Claim, document_id: Int) -> List<Finding> {
  claim states(result, :would_fail) == would_fail(of, document_id)
  claim every point in of.points {
    if falls_short(point, document_id) { states(result, shortfall(point, document_id)) }
  }

  // An exclusion never breaks a point without warning.
  claim every point in of.points {
    if has_enough(point) and not has_enough(point.without(document_id)) {
      states(result, :would_be_unsupported(point.subject))
        or states(result, :would_have_too_few_sources(findings.tally(point.without(document_id))))
    }
  }

  claim_failure(of, document_id) + point_failures(of, document_id) + new_reliances(of, document_id)
}

spec fn has_enough(point: Point) -> Bool { point.sources().size >= point.sources_wanted }

fn would_fail(of: Claim, document_id: Int) -> Bool {
  claim result
    == ((every point in of.points { has_enough(point) })
      and any point in of.points { not has_enough(point.without(document_id)) })

  of.points.all(point => point.standing() == :enough_sources)
    and of.points.any(point => point.without(document_id).standing() != :enough_sources)
}

// A witness isn't lost if another document has them support the same point.
fn loses_source(point: Point, document_id: Int) -> Bool {
  point.without(document_id).sources().size < point.sources().size
}

fn falls_short(point: Point, document_id: Int) -> Bool {
  loses_source(point, document_id) and point.without(document_id).standing() != :enough_sources
}

fn shortfall(point: Point, document_id: Int) -> Fact {
  tally = findings.tally(point.without(document_id))
  if tally.found == 0 {
    :would_be_unsupported(point.subject)
  } else {
    :would_have_too_few_sources(tally)
  }
}

fn lost_support(point: Point, document_id: Int) -> List<Link> {
  point.support().filter(link => link.document.id == document_id)
}

fn claim_failure(of: Claim, document_id: Int) -> List<Finding> {
  claim states(result, :would_fail) == would_fail(of, document_id)

  if not would_fail(of, document_id) { return [] }
  cited = point_failures(of, document_id).flat_map(finding => finding.cited)
  [Finding { about: of.subject, fact: :would_fail, cited }]
}

fn point_failures(of: Claim, document_id: Int) -> List<Finding> {
  claim every point in of.points {
    if falls_short(point, document_id) { states(result, shortfall(point, document_id)) }
  }

  claim every finding in result {
    any point in of.points {
      falls_short(point, document_id) and finding.fact == shortfall(point, document_id)
    }
  }

  of.points.filter(point => falls_short(point, document_id)).map(point => Finding {
    about: of.subject,
    fact: shortfall(point, document_id),
    cited: lost_support(point, document_id),
  })
}

fn new_reliances(of: Claim, document_id: Int) -> List<Finding> {
  claim every finding in result { finding.fact is :would_depend_on_one_witness(_) }

  weakened = of.points.filter(point => loses_source(point, document_id))
  afterward = Claim {
    subject: of.subject,
    points: weakened.map(point => point.without(document_id)),
  }

  findings.reliances(afterward).map(finding => {
    :one_witness(reliance) = finding.fact else panic("reliances finds nothing else")
    Finding { ..finding, fact: :would_depend_on_one_witness(reliance) }
  })
}
