// What would fail if one document were excluded. This works on copies, and saves nothing.
import ./evidence { Claim, Link, Point, is_source, is_support, rests_on }
import ./findings { Fact, Finding, Reliance, states }
import ./loss_meaning {
  are_true_losses, comes_to_rest_on, has_enough, is_kept, is_lost, is_true_failure,
  is_true_new_reliance,
}
import ./meaning { has_distinct_points, has_no_repeat, rated_point }

// Returns only what would get worse, since the gaps that are there already have their own list.
pub fn losses(of: Claim, document_id: Int) -> List<Finding> {
  claim states(result, :would_fail) == would_fail(of, document_id)
  claim every point in of.points {
    if falls_short(point, document_id) { states(result, shortfall(point, document_id)) }
  }

  // An exclusion never breaks a point without warning.
  claim every point in of.points {
    if has_enough(point) and not has_enough(point.without(document_id)) {
      states(result, :would_be_unsupported(point.subject))
        or states(result, :would_have_too_few_sources(findings.tally(point.without(document_id))))
    }
  }

  // Nor does it leave a point resting on one witness without warning.
  claim every point in of.points { warns_of_reliance(result, point, document_id) }

  // All that it says would come true, isn't so already, and cites exactly the passages that show
  // it.
  claim are_true_losses(of, document_id, result)

  // She's always told where to look, and never sent to evidence that's already excluded.
  claim every finding in result { cites_support(finding) }

  // Nothing is said twice.
  claim if has_distinct_points(of) { has_no_repeat(result) }

  claim_failure(of, document_id) + point_failures(of, document_id) + new_reliances(of, document_id)
}

spec fn warns_of_reliance(found: [Finding], point: Point, document_id: Int) -> Bool {
  every link in point.links {
    if comes_to_rest_on(point, document_id, link.witness.id) {
      any finding in found {
        finding.fact is :would_depend_on_one_witness(reliance)
          and reliance.witness.id == link.witness.id
          and reliance.points.has(point.subject)
      }
    }
  }
}

spec fn cites_support(finding: Finding) -> Bool {
  not finding.cited.is_empty() and every link in finding.cited { is_support(link) }
}

fn would_fail(of: Claim, document_id: Int) -> Bool {
  claim result
    == ((every point in of.points { has_enough(point) })
      and any point in of.points { not has_enough(point.without(document_id)) })

  of.points.all(point => point.standing() == :enough_sources)
    and of.points.any(point => point.without(document_id).standing() != :enough_sources)
}

// A witness isn't lost if another document has them support the same point.
fn loses_source(point: Point, document_id: Int) -> Bool {
  claim result == any link in point.links {
    is_lost(link, document_id) and not is_source(point.without(document_id), link.witness.id)
  }

  (before, after) = (point.sources(), point.without(document_id).sources())
  proof pigeonhole(after.items(), id => id, before.items())
  prove if every id in before { after.has(id) } { before.size <= after.size }

  after.size < before.size
}

fn falls_short(point: Point, document_id: Int) -> Bool {
  spec left = point.without(document_id).sources().size
  claim result == (left < point.sources().size and left < point.sources_wanted)

  loses_source(point, document_id) and point.without(document_id).standing() != :enough_sources
}

fn shortfall(point: Point, document_id: Int) -> Fact {
  claim rated_point(result) == some(point.subject.id)

  tally = findings.tally(point.without(document_id))
  if tally.found == 0 {
    :would_be_unsupported(point.subject)
  } else {
    :would_have_too_few_sources(tally)
  }
}

fn lost_support(point: Point, document_id: Int) -> List<Link> {
  claim result == point.links.filter(link => is_lost(link, document_id))

  proof lost_is_filtered_support(point.links, document_id)
  point.support().filter(link => link.document.id == document_id)
}

fn claim_failure(of: Claim, document_id: Int) -> List<Finding> {
  claim result.size <= 1 and every finding in result { finding.fact == :would_fail }
  claim are_true_losses(of, document_id, result)
  claim every finding in result { cites_support(finding) }
  claim states(result, :would_fail) == would_fail(of, document_id)

  if not would_fail(of, document_id) { return [] }
  failures = point_failures(of, document_id)
  cited = failures.flat_map(finding => finding.cited)
  prove every point in of.points {
    falls_short(point, document_id) == not has_enough(point.without(document_id))
  }

  prove every finding in failures {
    every link in finding.cited { cited.has(link) }
  }

  prove every point in of.points {
    if falls_short(point, document_id) {
      every link in point.links {
        if is_lost(link, document_id) { cited.has(link) }
      }
    }
  }

  prove every link in cited {
    is_lost(link, document_id)
      and any point in of.points { point.links.has(link) and falls_short(point, document_id) }
  }

  prove not cited.is_empty()
  [Finding { about: of.subject, fact: :would_fail, cited }]
}

fn point_failures(of: Claim, document_id: Int) -> List<Finding> {
  claim if has_distinct_points(of) { has_no_repeat(result) }
  claim are_true_losses(of, document_id, result)
  claim every finding in result { cites_support(finding) }
  claim every point in of.points {
    if falls_short(point, document_id) { states(result, shortfall(point, document_id)) }
  }

  claim every finding in result {
    any point in of.points {
      falls_short(point, document_id)
        and finding.fact == shortfall(point, document_id)
        and finding.cited == lost_support(point, document_id)
    }
  }

  claim every point in of.points {
    if falls_short(point, document_id) {
      any finding in result { finding.cited == lost_support(point, document_id) }
    }
  }

  of.points.filter(point => falls_short(point, document_id)).map(point => Finding {
    about: of.subject,
    fact: shortfall(point, document_id),
    cited: lost_support(point, document_id),
  })
}

fn new_reliances(of: Claim, document_id: Int) -> List<Finding> {
  claim has_no_repeat(result)
  claim are_true_losses(of, document_id, result)
  claim every finding in result { cites_support(finding) }
  claim every point in of.points { warns_of_reliance(result, point, document_id) }
  claim every finding in result { finding.fact is :would_depend_on_one_witness(_) }

  weakened = of.points.filter(point => loses_source(point, document_id))
  afterward = Claim {
    subject: of.subject,
    points: weakened.map(point => point.without(document_id)),
  }

  prove every point in of.points {
    is_what_remains(
      point,
      document_id,
      point.without(document_id),
      loses_source(point, document_id),
    )
  } by {
    what_remains(point, document_id)
  }

  prove every after in afterward.points {
    any point in of.points { is_what_remains(point, document_id, after, true) }
  }

  prove every point in of.points {
    every link in point.links {
      if comes_to_rest_on(point, document_id, link.witness.id) {
        any after in afterward.points {
          after.subject == point.subject and rests_on(after, link.witness.id)
        }
      }
    }
  }

  found = findings.reliances(afterward)
  prove every finding in found {
    finding.fact is :one_witness(reliance)
      and is_true_new_reliance(of.points, document_id, reliance, finding.cited)
  } by {
    if finding.fact is :one_witness(reliance) {
      reliance_is_new(of.points, document_id, afterward.points, reliance, finding.cited)
    }
  }

  found.map(finding => {
    :one_witness(reliance) = finding.fact else panic("reliances finds nothing else")
    Finding { ..finding, fact: :would_depend_on_one_witness(reliance) }
  })
}

// ## Lemmas

proof fn lost_is_filtered_support(links: [Link], document_id: Int) {
  claim links
      .filter(link => link.stance == :supports and not link.is_excluded)
      .filter(link => link.document.id == document_id)
    == links.filter(link => is_lost(link, document_id))
}

// `after` is the point without the document, and `is_weaker` says whether it has lost a source.
spec fn is_what_remains(point: Point, document_id: Int, after: Point, is_weaker: Bool) -> Bool {
  after.subject == point.subject
    and (every link in after.links {
      if is_support(link) { point.links.has(link) and is_kept(link, document_id) }
    })
    and (every link in point.links {
      if is_kept(link, document_id) { after.links.has(link) }
    })
    and every witness_id: Int {
      comes_to_rest_on(point, document_id, witness_id)
        == (is_weaker and rests_on(after, witness_id))
    }
}

proof fn what_remains(point: Point, document_id: Int) {
  claim is_what_remains(
    point,
    document_id,
    point.without(document_id),
    loses_source(point, document_id),
  )
}

proof fn reliance_is_new(
  points: [Point],
  document_id: Int,
  afterward: [Point],
  reliance: Reliance,
  cited: [Link],
) {
  require every after in afterward {
    any point in points { is_what_remains(point, document_id, after, true) }
  }

  require meaning.is_true_reliance(afterward, reliance, cited)
  claim is_true_new_reliance(points, document_id, reliance, cited)
}
