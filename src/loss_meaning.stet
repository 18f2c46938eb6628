// What makes a finding about what would fail true, and which passages it has to cite. Only claims
// use these definitions.
import ./coverage { Coverage, is_covered }
import ./evidence { Claim, Link, Point, has_no_source, is_support, rests_on }
import ./findings { Finding, Reliance }
import ./meaning { is_tally_of }

pub spec fn has_enough(point: Point) -> Bool { point.sources().size >= point.sources_wanted }

pub spec fn is_lost(link: Link, struck: Coverage) -> Bool {
  is_support(link) and is_covered(link.place(), struck.targets)
}

pub spec fn is_kept(link: Link, struck: Coverage) -> Bool {
  is_support(link) and not is_covered(link.place(), struck.targets)
}

// The witness isn't the point's only source now, and would be.
pub spec fn comes_to_rest_on(point: Point, struck: Coverage, witness_id: Int) -> Bool {
  not rests_on(point, witness_id)
    and (any link in point.links { is_kept(link, struck) and link.witness.id == witness_id })
    and every link in point.links {
      if is_kept(link, struck) { link.witness.id == witness_id }
    }
}

pub spec fn are_true_losses(of: Claim, struck: Coverage, found: [Finding]) -> Bool {
  every finding in found { is_true_loss(of, struck, finding) }
}

spec fn is_true_loss(of: Claim, struck: Coverage, finding: Finding) -> Bool {
  finding.about == of.subject and match finding.fact {
    :would_fail => is_true_failure(of.points, struck, finding.cited)
    :would_be_unsupported(subject) => any point in of.points {
      point.subject == subject
        and not has_no_source(point)
        and (every link in point.links { not is_kept(link, struck) })
        and finding.cited == point.links.filter(link => is_lost(link, struck))
    }
    :would_have_too_few_sources(said) => 0 < said.found < said.wanted and any point in of.points {
      is_tally_of(point.without(struck), said)
        and said.found < point.sources().size
        and finding.cited == point.links.filter(link => is_lost(link, struck))
    }
    :would_depend_on_one_witness(reliance) =>
      is_true_new_reliance(of.points, struck, reliance, finding.cited)
    else => false
  }
}

// Every point has enough sources now. Some wouldn't, and what's cited is the support that they'd
// lose.
pub spec fn is_true_failure(points: [Point], struck: Coverage, cited: [Link]) -> Bool {
  (every point in points { has_enough(point) })
    and (any point in points { not has_enough(point.without(struck)) })
    and (every point in points {
      if not has_enough(point.without(struck)) {
        every link in point.links {
          if is_lost(link, struck) { cited.has(link) }
        }
      }
    })
    and every link in cited {
      is_lost(link, struck) and any point in points {
        point.links.has(link) and not has_enough(point.without(struck))
      }
    }
}

// Each point that's named would come to rest on the witness, and what's cited is the support that
// they'd keep.
pub spec fn is_true_new_reliance(
  points: [Point],
  struck: Coverage,
  reliance: Reliance,
  cited: [Link],
) -> Bool {
  opaque
  not reliance.points.is_empty()
    and (any link in cited { link.witness == reliance.witness })
    and (every subject in reliance.points {
      any point in points {
        point.subject == subject
          and comes_to_rest_on(point, struck, reliance.witness.id)
          and every link in point.links {
            if is_kept(link, struck) { cited.has(link) }
          }
      }
    })
    and every link in cited {
      is_kept(link, struck) and any point in points {
        reliance.points.has(point.subject)
          and comes_to_rest_on(point, struck, reliance.witness.id)
          and point.links.has(link)
      }
    }
}
