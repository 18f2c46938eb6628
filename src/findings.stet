// What there is to say about a case's evidence. sentences.stet puts it into words.
import json { Json }
import ./evidence { Claim, Link, Named, Point, has_no_source }

// A point's sources, beside how many the lawyer wants.
pub data Tally { point: Named, found: Int, wanted: Int }

pub type Fact = no_points | unsupported(Named) | too_few_sources(Tally)

pub type Kind = no_points | unsupported | too_few_sources
pub Kind is Json

pub fn Fact.kind(self) -> Kind {
  match self {
    :no_points => :no_points
    :unsupported(_) => :unsupported
    :too_few_sources(_) => :too_few_sources
  }
}

pub fn Fact.points(self) -> List<Named> {
  match self {
    :no_points => []
    :unsupported(point) => [point]
    :too_few_sources(tally) => [tally.point]
  }
}

// One fact about a claim, with the passages that show it.
pub data Finding { about: Named, fact: Fact, cited: List<Link> }

// Returns the weak spots of these claims, with the gravest kinds first.
pub fn gaps(claims: [Claim]) -> List<Finding> {
  // No point goes unreported while it has no support, or less than the lawyer wants.
  claim every each in claims {
    every point in each.points {
      if has_no_source(point) {
        any finding in result {
          finding.about == each.subject and finding.fact == :unsupported(point.subject)
        }
      } else if point.sources().size < point.sources_wanted {
        any finding in result {
          finding.about == each.subject and finding.fact == :too_few_sources(tally(point))
        }
      } else {
        true
      }
    }
  }

  claims.filter(each => each.points.is_empty()).map(no_points)
    + claims.flat_map(each => points_that_are(each, :unsupported))
    + claims.flat_map(each => points_that_are(each, :too_few_sources))
}

// Nothing else would be said of such a claim, so it would sound as if it had no gaps.
fn no_points(of: Claim) -> Finding { Finding { about: of.subject, fact: :no_points, cited: [] } }

fn points_that_are(of: Claim, standing: evidence.Standing) -> List<Finding> {
  of.points.filter(point => point.standing() == standing).map(point => describe_point(of, point))
}

fn tally(point: Point) -> Tally {
  Tally { point: point.subject, found: point.sources().size, wanted: point.sources_wanted }
}

fn describe_point(of: Claim, point: Point) -> Finding {
  if point.standing() == :unsupported {
    // What's cited is all excluded. It explains why a point that had evidence now has none.
    cited = point.links.filter(link => link.stance == :supports)
    return Finding { about: of.subject, fact: :unsupported(point.subject), cited }
  }

  Finding { about: of.subject, fact: :too_few_sources(tally(point)), cited: point.support() }
}
