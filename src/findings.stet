// What there is to say about a case's evidence. sentences.stet puts it into words.
import json { Json }
import ./evidence { Claim, Link, Named, Point, has_no_source, is_support }
import ./meaning {
  are_sound, has_distinct_points, has_no_repeat, is_against, is_sound, names_points_once,
  rated_point,
}

// A point's sources, beside how many the lawyer wants.
pub data Tally { point: Named, found: Int, wanted: Int }

// The points that have one witness as their only source.
pub data Reliance { witness: Named, points: List<Named> }

pub type Fact =
  | no_points
  | unsupported(Named)
  | too_few_sources(Tally)
  | enough_sources(Tally)
  | one_witness(Reliance)
  | contradicted(Named)
  | would_fail
  | would_be_unsupported(Named)
  | would_have_too_few_sources(Tally)
  | would_depend_on_one_witness(Reliance)

pub type Kind =
  | no_points
  | unsupported
  | too_few_sources
  | enough_sources
  | one_witness
  | contradicted
  | would_fail
  | would_be_unsupported
  | would_have_too_few_sources
  | would_depend_on_one_witness

pub Kind is Json

pub fn Fact.kind(self) -> Kind {
  match self {
    :no_points => :no_points
    :unsupported(_) => :unsupported
    :too_few_sources(_) => :too_few_sources
    :enough_sources(_) => :enough_sources
    :one_witness(_) => :one_witness
    :contradicted(_) => :contradicted
    :would_fail => :would_fail
    :would_be_unsupported(_) => :would_be_unsupported
    :would_have_too_few_sources(_) => :would_have_too_few_sources
    :would_depend_on_one_witness(_) => :would_depend_on_one_witness
  }
}

pub fn Fact.points(self) -> List<Named> {
  match self {
    :no_points | :would_fail => []
    :unsupported(point) | :contradicted(point) | :would_be_unsupported(point) => [point]
    :too_few_sources(tally) | :enough_sources(tally) | :would_have_too_few_sources(tally) => [
      tally.point,
    ]
    :one_witness(reliance) | :would_depend_on_one_witness(reliance) => reliance.points
  }
}

// One fact about a claim, with the passages that show it.
pub data Finding { about: Named, fact: Fact, cited: List<Link> }

pub spec fn states(findings: [Finding], fact: Fact) -> Bool {
  any finding in findings { finding.fact == fact }
}

spec fn states_reliance(findings: [Finding], witness: Named, point: Named) -> Bool {
  any finding in findings {
    finding.fact is :one_witness(reliance)
      and reliance.witness == witness
      and reliance.points.has(point)
  }
}

spec fn states_contradiction(findings: [Finding], point: Named, link: Link) -> Bool {
  any finding in findings {
    finding.fact == :contradicted(point) and finding.cited.has(link)
  }
}

spec fn states_contradictions(findings: [Finding], point: Point) -> Bool {
  every link in point.links {
    if is_against(link) { states_contradiction(findings, point.subject, link) }
  }
}

spec fn gravity(fact: Fact) -> Int {
  match fact {
    :unsupported(_) => 3
    :too_few_sources(_) => 2
    :one_witness(_) => 1
    else => 0
  }
}

// Returns a claim's weak spots, with the gravest kinds first.
pub fn gaps(of: Claim) -> List<Finding> {
  // No point goes unreported while it has no support, or less than the lawyer wants.
  claim every point in of.points {
    if has_no_source(point) { states(result, :unsupported(point.subject)) }
  }

  claim every point in of.points {
    if 0 < point.sources().size < point.sources_wanted {
      states(result, :too_few_sources(tally(point)))
    }
  }

  // Nor does a witness whom the claim can't do without.
  claim every point in of.points {
    if point.sole_witness() is some(witness) { states_reliance(result, witness, point.subject) }
  }

  // Nor does a passage that contradicts a point, or a claim that has no points.
  claim every point in of.points { states_contradictions(result, point) }
  claim if of.points.is_empty() { states(result, :no_points) }

  // There are no false alarms, and each finding cites exactly the passages that show it.
  claim are_sound(of, result)
  claim every finding in result { finding.fact is not :enough_sources(_) }

  // Excluded evidence is only cited to say why a point has no support.
  claim every finding in result {
    finding.fact is :unsupported(_) or every link in finding.cited { not link.is_excluded }
  }

  // She's told where to look, unless there's no evidence to look at.
  claim every finding in result {
    finding.fact is :no_points | :unsupported(_) or not finding.cited.is_empty()
  }

  // Nothing is said twice.
  claim if has_distinct_points(of) { has_no_repeat(result) }
  claim if has_distinct_points(of) {
    every finding in result { names_points_once(finding.fact) }
  }

  // The gravest kinds come first.
  claim every later in 0..result.size {
    every earlier in 0..later { gravity(result[earlier].fact) >= gravity(result[later].fact) }
  }

  if of.points.is_empty() { return [no_points(of)] }

  unsupported_points(of) + points_short_of_sources(of) + reliances(of) + contradicted_points(of)
}

// Returns a claim's part of the wall chart: each point in order, strong or weak, and what's against
// it.
pub fn chart(of: Claim) -> List<Finding> {
  claim are_sound(of, result)
  claim if has_distinct_points(of) { has_no_repeat(result) }

  // It rates each point once, in order, and leaves out nothing that's against one.
  claim result.filter_map(finding => rated_point(finding.fact))
    == of.points.map(point => point.subject.id)
  claim every point in of.points { states_contradictions(result, point) }
  claim if of.points.is_empty() { states(result, :no_points) }

  // What's against a point is heard straight after it.
  claim follows_its_point(result)

  if of.points.is_empty() { return [no_points(of)] }
  found = of.points.flat_map(point => chart_row(of, point))
  prove if has_distinct_points(of) { has_no_repeat(found) } by {
    meaning.joined_without_repeat(of.points, point => chart_row(of, point))
  }

  proof rows_in_order(of.points, point => chart_row(of, point))
  found
}

fn chart_row(of: Claim, point: Point) -> List<Finding> {
  claim if of.points.has(point) { are_sound(of, result) }
  claim is_row_of(point, result)
  claim has_no_repeat(result)
  claim states_contradictions(result, point)

  [describe(of, point)] + contradictions(of, point)
}

spec fn is_row_of(point: Point, row: [Finding]) -> Bool {
  not row.is_empty()
    and rated_point(row[0].fact) == some(point.subject.id)
    and every at in 1..row.size { row[at].fact == :contradicted(point.subject) }
}

spec fn follows_its_point(findings: [Finding]) -> Bool {
  every at, finding in findings {
    if finding.fact is :contradicted(point) {
      at > 0
        and (findings[at - 1].fact == finding.fact
          or rated_point(findings[at - 1].fact) == some(point.id))
    }
  }
}

proof fn rows_in_order(points: [Point], row: fn(Point) -> List<Finding>) {
  require every point in points { is_row_of(point, row(point)) }
  claim points.flat_map(row).filter_map(finding => rated_point(finding.fact))
    == points.map(point => point.subject.id)
  claim follows_its_point(points.flat_map(row))

  if points.last() is some(last) {
    before = points[..points.size - 1]
    rows_in_order(before, row)
    prove row(last)[1..].filter_map(finding => rated_point(finding.fact)).is_empty()
  }
}

// Nothing else would be said of such a claim, so it would sound as if it had no gaps.
fn no_points(of: Claim) -> Finding { Finding { about: of.subject, fact: :no_points, cited: [] } }

fn describe(of: Claim, point: Point) -> Finding {
  about = of.subject
  match point.standing() {
    // What's cited is all excluded. It explains why a point that had evidence now has no support.
    :unsupported => Finding {
      about,
      fact: :unsupported(point.subject),
      cited: point.links.filter(link => link.stance == :supports),
    }
    :too_few_sources => Finding {
      about,
      fact: :too_few_sources(tally(point)),
      cited: point.support(),
    }
    :enough_sources => Finding {
      about,
      fact: :enough_sources(tally(point)),
      cited: point.support(),
    }
  }
}

fn unsupported_points(of: Claim) -> List<Finding> {
  claim are_sound(of, result)
  claim every finding in result { finding.fact is :unsupported(_) }
  claim if has_distinct_points(of) { has_no_repeat(result) }
  claim every point in of.points {
    if has_no_source(point) { states(result, :unsupported(point.subject)) }
  }

  of.points.filter(point => point.standing() == :unsupported).map(point => describe(of, point))
}

fn points_short_of_sources(of: Claim) -> List<Finding> {
  claim are_sound(of, result)
  claim every finding in result { finding.fact is :too_few_sources(_) }
  claim if has_distinct_points(of) { has_no_repeat(result) }
  claim every point in of.points {
    if 0 < point.sources().size < point.sources_wanted {
      states(result, :too_few_sources(tally(point)))
    }
  }

  of.points.filter(point => point.standing() == :too_few_sources).map(point => describe(of, point))
}

pub fn tally(point: Point) -> Tally {
  claim result.point == point.subject and result.wanted == point.sources_wanted
  claim result.found == point.sources().size

  Tally { point: point.subject, found: point.sources().size, wanted: point.sources_wanted }
}

// A claim needs all of its points, so it depends on any witness who is the only source for one.
pub fn reliances(of: Claim) -> List<Finding> {
  claim are_sound(of, result)
  claim every finding in result { finding.fact is :one_witness(_) }
  claim has_no_repeat(result)
  claim if has_distinct_points(of) {
    every finding in result { names_points_once(finding.fact) }
  }

  claim every point in of.points {
    if point.sole_witness() is some(witness) { states_reliance(result, witness, point.subject) }
  }

  by_witness = of.points.group_by(point => point.sole_witness())
  prove every witness, resting in by_witness {
    not resting.is_empty()
      and every point in resting { of.points.has(point) and point.sole_witness() == witness }
  }

  prove every _, resting in by_witness {
    if has_distinct_points(of) { resting.all_distinct(point => point.subject.id) }
  }

  by_witness.filter_map((witness, resting) => reliance_on(of, try witness, resting))
}

fn reliance_on(of: Claim, witness: Named, resting: [Point]) -> Finding {
  claim result.fact is :one_witness(said)
    and said.witness == witness
    and every point in resting { said.points.has(point.subject) }
  claim if not resting.is_empty() and every point in resting {
    of.points.has(point) and point.sole_witness() == some(witness)
  } {
    is_sound(of, result)
  }

  claim if resting.all_distinct(point => point.subject.id) { names_points_once(result.fact) }

  reliance = Reliance { witness, points: resting.map(point => point.subject) }
  cited = resting.flat_map(point => point.support())
  prove every point in resting {
    reliance.points.has(point.subject) and every link in point.links {
      if is_support(link) { cited.has(link) }
    }
  }

  prove every link in cited {
    is_support(link) and any point in resting { point.links.has(link) }
  }

  Finding { about: of.subject, fact: :one_witness(reliance), cited }
}

fn contradicted_points(of: Claim) -> List<Finding> {
  claim are_sound(of, result)
  claim every finding in result { finding.fact is :contradicted(_) }
  claim if has_distinct_points(of) { has_no_repeat(result) }
  claim every point in of.points { states_contradictions(result, point) }

  found = of.points.flat_map(point => contradictions(of, point))
  prove if has_distinct_points(of) { has_no_repeat(found) } by {
    meaning.joined_without_repeat(of.points, point => contradictions(of, point))
  }

  found
}

// Each contradicting witness gets a finding, which keeps the sentences short.
fn contradictions(of: Claim, point: Point) -> List<Finding> {
  claim if of.points.has(point) { are_sound(of, result) }
  claim states_contradictions(result, point)
  claim every finding in result { finding.fact == :contradicted(point.subject) }
  claim has_no_repeat(result)

  against = point.links.filter(link => link.stance == :contradicts and not link.is_excluded)
  against
    .group_by(link => link.witness.id)
    .map((_, cited) => Finding { about: of.subject, fact: :contradicted(point.subject), cited })
}
