// What would fail if some targets were excluded together. This works on copies, and saves nothing.
import ./coverage { Coverage }
import ./evidence { Claim, Link, Point, is_source, is_support, rests_on }
import ./findings { Fact, Finding, Reliance, states }
import ./loss_meaning {
  are_true_losses, comes_to_rest_on, has_enough, is_kept, is_lost, is_true_failure,
  is_true_new_reliance,
}
import ./meaning { has_distinct_points, has_no_repeat, rated_point }

// Returns only what would get worse, since the gaps that are there already have their own list.
pub fn losses(of: Claim, struck: Coverage) -> List<Finding> {
  claim states(result, :would_fail) == would_fail(of, struck)
  claim every point in of.points {
    if falls_short(point, struck) { states(result, shortfall(point, struck)) }
  }

  // An exclusion never breaks a point without warning.
  claim every point in of.points {
    if has_enough(point) and not has_enough(point.without(struck)) {
      states(result, :would_be_unsupported(point.subject))
        or states(result, :would_have_too_few_sources(findings.tally(point.without(struck))))
    }
  }

  // Nor does it leave a point resting on one witness without warning.
  claim every point in of.points { warns_of_reliance(result, point, struck) }

  // All that it says would come true, isn't so already, and cites exactly the passages that show
  // it.
  claim are_true_losses(of, struck, result)

  // She's always told where to look, and never sent to evidence that's already excluded.
  claim every finding in result { cites_support(finding) }

  // Nothing is said twice.
  claim if has_distinct_points(of) { has_no_repeat(result) }

  claim_failure(of, struck) + point_failures(of, struck) + new_reliances(of, struck)
}

spec fn warns_of_reliance(found: [Finding], point: Point, struck: Coverage) -> Bool {
  every link in point.links {
    if comes_to_rest_on(point, struck, link.witness.id) {
      any finding in found {
        finding.fact is :would_depend_on_one_witness(reliance)
          and reliance.witness.id == link.witness.id
          and reliance.points.has(point.subject)
      }
    }
  }
}

spec fn cites_support(finding: Finding) -> Bool {
  not finding.cited.is_empty() and every link in finding.cited { is_support(link) }
}

fn would_fail(of: Claim, struck: Coverage) -> Bool {
  claim result
    == ((every point in of.points { has_enough(point) })
      and any point in of.points { not has_enough(point.without(struck)) })

  of.points.all(point => point.standing() == :enough_sources)
    and of.points.any(point => point.without(struck).standing() != :enough_sources)
}

// A witness isn't lost if another passage has them support the same point.
fn loses_source(point: Point, struck: Coverage) -> Bool {
  claim result == any link in point.links {
    is_lost(link, struck) and not is_source(point.without(struck), link.witness.id)
  }

  (before, after) = (point.sources(), point.without(struck).sources())
  proof pigeonhole(after.items(), id => id, before.items())
  prove if every id in before { after.has(id) } { before.size <= after.size }

  after.size < before.size
}

fn falls_short(point: Point, struck: Coverage) -> Bool {
  spec left = point.without(struck).sources().size
  claim result == (left < point.sources().size and left < point.sources_wanted)

  loses_source(point, struck) and point.without(struck).standing() != :enough_sources
}

fn shortfall(point: Point, struck: Coverage) -> Fact {
  claim rated_point(result) == some(point.subject.id)

  tally = findings.tally(point.without(struck))
  if tally.found == 0 {
    :would_be_unsupported(point.subject)
  } else {
    :would_have_too_few_sources(tally)
  }
}

fn lost_support(point: Point, struck: Coverage) -> List<Link> {
  claim result == point.links.filter(link => is_lost(link, struck))

  proof lost_is_filtered_support(point.links, struck)
  point.support().filter(link => struck.covers(link.place()))
}

fn claim_failure(of: Claim, struck: Coverage) -> List<Finding> {
  claim result.size <= 1 and every finding in result { finding.fact == :would_fail }
  claim are_true_losses(of, struck, result)
  claim every finding in result { cites_support(finding) }
  claim states(result, :would_fail) == would_fail(of, struck)

  if not would_fail(of, struck) { return [] }
  failures = point_failures(of, struck)
  cited = failures.flat_map(finding => finding.cited)
  prove every point in of.points {
    falls_short(point, struck) == not has_enough(point.without(struck))
  }

  prove every finding in failures {
    every link in finding.cited { cited.has(link) }
  }

  prove every point in of.points {
    if falls_short(point, struck) {
      every link in point.links {
        if is_lost(link, struck) { cited.has(link) }
      }
    }
  }

  prove every link in cited {
    is_lost(link, struck)
      and any point in of.points { point.links.has(link) and falls_short(point, struck) }
  }

  prove not cited.is_empty()
  [Finding { about: of.subject, fact: :would_fail, cited }]
}

fn point_failures(of: Claim, struck: Coverage) -> List<Finding> {
  claim if has_distinct_points(of) { has_no_repeat(result) }
  claim are_true_losses(of, struck, result)
  claim every finding in result { cites_support(finding) }
  claim every point in of.points {
    if falls_short(point, struck) { states(result, shortfall(point, struck)) }
  }

  claim every finding in result {
    any point in of.points {
      falls_short(point, struck)
        and finding.fact == shortfall(point, struck)
        and finding.cited == lost_support(point, struck)
    }
  }

  claim every point in of.points {
    if falls_short(point, struck) {
      any finding in result { finding.cited == lost_support(point, struck) }
    }
  }

  of.points.filter(point => falls_short(point, struck)).map(point => Finding {
    about: of.subject,
    fact: shortfall(point, struck),
    cited: lost_support(point, struck),
  })
}

fn new_reliances(of: Claim, struck: Coverage) -> List<Finding> {
  claim has_no_repeat(result)
  claim are_true_losses(of, struck, result)
  claim every finding in result { cites_support(finding) }
  claim every point in of.points { warns_of_reliance(result, point, struck) }
  claim every finding in result { finding.fact is :would_depend_on_one_witness(_) }

  weakened = of.points.filter(point => loses_source(point, struck))
  afterward = Claim { subject: of.subject, points: weakened.map(point => point.without(struck)) }

  prove every point in of.points {
    is_what_remains(point, struck, point.without(struck), loses_source(point, struck))
  } by {
    what_remains(point, struck)
  }

  prove every after in afterward.points {
    any point in of.points { is_what_remains(point, struck, after, true) }
  }

  prove every point in of.points {
    every link in point.links {
      if comes_to_rest_on(point, struck, link.witness.id) {
        any after in afterward.points {
          after.subject == point.subject and rests_on(after, link.witness.id)
        }
      }
    }
  }

  found = findings.reliances(afterward)
  prove every finding in found {
    finding.fact is :one_witness(reliance)
      and is_true_new_reliance(of.points, struck, reliance, finding.cited)
  } by {
    if finding.fact is :one_witness(reliance) {
      reliance_is_new(of.points, struck, afterward.points, reliance, finding.cited)
    }
  }

  found.map(finding => {
    :one_witness(reliance) = finding.fact else panic("reliances finds nothing else")
    Finding { ..finding, fact: :would_depend_on_one_witness(reliance) }
  })
}

// ## Lemmas

proof fn lost_is_filtered_support(links: [Link], struck: Coverage) {
  claim links
      .filter(link => link.stance == :supports and not link.is_excluded)
      .filter(link => struck.covers(link.place()))
    == links.filter(link => is_lost(link, struck))
}

// `after` is the point without what's struck, and `is_weaker` says whether it has lost a source.
spec fn is_what_remains(point: Point, struck: Coverage, after: Point, is_weaker: Bool) -> Bool {
  after.subject == point.subject
    and (every link in after.links {
      if is_support(link) { point.links.has(link) and is_kept(link, struck) }
    })
    and (every link in point.links {
      if is_kept(link, struck) { after.links.has(link) }
    })
    and every witness_id: Int {
      comes_to_rest_on(point, struck, witness_id) == (is_weaker and rests_on(after, witness_id))
    }
}

proof fn what_remains(point: Point, struck: Coverage) {
  claim is_what_remains(point, struck, point.without(struck), loses_source(point, struck))
}

proof fn reliance_is_new(
  points: [Point],
  struck: Coverage,
  afterward: [Point],
  reliance: Reliance,
  cited: [Link],
) {
  require every after in afterward {
    any point in points { is_what_remains(point, struck, after, true) }
  }

  require meaning.is_true_reliance(afterward, reliance, cited)
  claim is_true_new_reliance(points, struck, reliance, cited)
}
