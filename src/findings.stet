// What there is to say about a case's evidence. sentences.stet puts it into words.
import json { Json }
import ./evidence { Claim, Link, Named, Point, has_no_source }

// A point's sources, beside how many the lawyer wants.
pub data Tally { point: Named, found: Int, wanted: Int }

// The points that have one witness as their only source.
pub data Reliance { witness: Named, points: List<Named> }

pub type Fact =
  | no_points
  | unsupported(Named)
  | too_few_sources(Tally)
  | one_witness(Reliance)
  | contradicted(Named)

pub type Kind = no_points | unsupported | too_few_sources | one_witness | contradicted
pub Kind is Json

pub fn Fact.kind(self) -> Kind {
  match self {
    :no_points => :no_points
    :unsupported(_) => :unsupported
    :too_few_sources(_) => :too_few_sources
    :one_witness(_) => :one_witness
    :contradicted(_) => :contradicted
  }
}

pub fn Fact.points(self) -> List<Named> {
  match self {
    :no_points => []
    :unsupported(point) | :contradicted(point) => [point]
    :too_few_sources(tally) => [tally.point]
    :one_witness(reliance) => reliance.points
  }
}

// One fact about a claim, with the passages that show it.
pub data Finding { about: Named, fact: Fact, cited: List<Link> }

spec fn states(findings: [Finding], fact: Fact) -> Bool {
  any finding in findings { finding.fact == fact }
}

spec fn states_reliance(findings: [Finding], witness: Named, point: Named) -> Bool {
  any finding in findings {
    finding.fact is :one_witness(reliance)
      and reliance.witness == witness
      and reliance.points.has(point)
  }
}

// Returns a claim's weak spots, with the gravest kinds first.
pub fn gaps(of: Claim) -> List<Finding> {
  // No point goes unreported while it has no support, or less than the lawyer wants.
  claim every point in of.points {
    if has_no_source(point) { states(result, :unsupported(point.subject)) }
  }

  claim every point in of.points {
    if 0 < point.sources().size < point.sources_wanted {
      states(result, :too_few_sources(tally(point)))
    }
  }

  // Nor does a witness whom the claim can't do without.
  claim every point in of.points {
    if point.sole_witness() is some(witness) { states_reliance(result, witness, point.subject) }
  }

  // Nothing else would be said of such a claim, so it would sound as if it had no gaps.
  if of.points.is_empty() {
    return [Finding { about: of.subject, fact: :no_points, cited: [] }]
  }

  unsupported_points(of)
    + points_short_of_sources(of)
    + reliances(of.subject, of.points)
    + of.points.flat_map(point => contradictions(of.subject, point))
}

// What's cited is all excluded. It explains why a point that had evidence now has no support.
fn unsupported_points(of: Claim) -> List<Finding> {
  claim every point in of.points {
    if has_no_source(point) { states(result, :unsupported(point.subject)) }
  }

  of.points.filter(point => point.standing() == :unsupported).map(point => Finding {
    about: of.subject,
    fact: :unsupported(point.subject),
    cited: point.links.filter(link => link.stance == :supports),
  })
}

fn points_short_of_sources(of: Claim) -> List<Finding> {
  claim every point in of.points {
    if 0 < point.sources().size < point.sources_wanted {
      states(result, :too_few_sources(tally(point)))
    }
  }

  of.points.filter(point => point.standing() == :too_few_sources).map(point => Finding {
    about: of.subject,
    fact: :too_few_sources(tally(point)),
    cited: point.support(),
  })
}

fn tally(point: Point) -> Tally {
  Tally { point: point.subject, found: point.sources().size, wanted: point.sources_wanted }
}

// A claim needs all of its points, so it depends on any witness who is the only source for one.
fn reliances(about: Named, points: [Point]) -> List<Finding> {
  claim every point in points {
    if point.sole_witness() is some(witness) { states_reliance(result, witness, point.subject) }
  }

  points.group_by(point => point.sole_witness()).filter_map((sole_witness, resting) => {
    reliance = Reliance { witness: try sole_witness, points: resting.map(point => point.subject) }
    Finding {
      about,
      fact: :one_witness(reliance),
      cited: resting.flat_map(point => point.support()),
    }
  })
}

// Each contradicting witness gets a finding, which keeps the sentences short.
fn contradictions(about: Named, point: Point) -> List<Finding> {
  against = point.links.filter(link => link.stance == :contradicts and not link.is_excluded)
  against
    .group_by(link => link.witness.id)
    .map((_, cited) => Finding { about, fact: :contradicted(point.subject), cited })
}
