// What makes a finding true, and which passages it has to cite. Only claims use these definitions.
import ./evidence { Claim, Link, Point, has_no_source, is_support, rests_on }
import ./findings { Finding, Reliance, Tally }

pub spec fn are_sound(of: Claim, findings: [Finding]) -> Bool {
  every finding in findings { is_sound(of, finding) }
}

// The finding is true of the evidence as it stands, and cites the passages that show it and no
// others.
pub spec fn is_sound(of: Claim, finding: Finding) -> Bool {
  finding.about == of.subject and match finding.fact {
    :no_points => of.points.is_empty() and finding.cited.is_empty()
    :unsupported(subject) => any point in of.points {
      point.subject == subject
        and has_no_source(point)
        and finding.cited == point.links.filter(link => link.stance == :supports)
    }
    :too_few_sources(said) => 0 < said.found < said.wanted and any point in of.points {
      is_tally_of(point, said) and finding.cited == point.links.filter(link => is_support(link))
    }
    :one_witness(reliance) => is_true_reliance(of.points, reliance, finding.cited)
    :contradicted(subject) => any point in of.points {
      point.subject == subject and is_contradiction_of(point, finding.cited)
    }
    else => false
  }
}

spec fn is_tally_of(point: Point, said: Tally) -> Bool {
  said.point == point.subject
    and said.found == point.sources().size
    and said.wanted == point.sources_wanted
}

// Each point that's named rests on the witness, and what's cited is those points' support.
spec fn is_true_reliance(points: [Point], reliance: Reliance, cited: [Link]) -> Bool {
  opaque
  not reliance.points.is_empty()
    and (any link in cited { link.witness == reliance.witness })
    and (every subject in reliance.points {
      any point in points {
        point.subject == subject
          and rests_on(point, reliance.witness.id)
          and every link in point.links {
            if is_support(link) { cited.has(link) }
          }
      }
    })
    and every link in cited {
      is_support(link) and any point in points {
        reliance.points.has(point.subject)
          and rests_on(point, reliance.witness.id)
          and point.links.has(link)
      }
    }
}

pub spec fn is_against(link: Link) -> Bool { link.stance == :contradicts and not link.is_excluded }

// What's cited is all that one witness says against the point.
spec fn is_contradiction_of(point: Point, cited: [Link]) -> Bool {
  not cited.is_empty()
    and (every link in cited {
      point.links.has(link) and is_against(link) and link.witness.id == cited[0].witness.id
    })
    and every link in point.links {
      if is_against(link) and link.witness.id == cited[0].witness.id { cited.has(link) }
    }
}
