// What makes a finding true, and which passages it has to cite. Only claims use these definitions.
import ./evidence { Claim, Link, Point, has_no_source, is_support, rests_on }
import ./findings { Fact, Finding, Reliance, Tally }

pub spec fn are_sound(of: Claim, findings: [Finding]) -> Bool {
  every finding in findings { is_sound(of, finding) }
}

// The finding is true of the evidence as it stands, and cites the passages that show it and no
// others.
pub spec fn is_sound(of: Claim, finding: Finding) -> Bool {
  finding.about == of.subject and match finding.fact {
    :no_points => of.points.is_empty() and finding.cited.is_empty()
    :unsupported(subject) => any point in of.points {
      point.subject == subject
        and has_no_source(point)
        and finding.cited == point.links.filter(link => link.stance == :supports)
    }
    :too_few_sources(said) => 0 < said.found < said.wanted and any point in of.points {
      is_tally_of(point, said) and finding.cited == point.links.filter(link => is_support(link))
    }
    :enough_sources(said) => said.found >= said.wanted and any point in of.points {
      is_tally_of(point, said) and finding.cited == point.links.filter(link => is_support(link))
    }
    :one_witness(reliance) => is_true_reliance(of.points, reliance, finding.cited)
    :contradicted(subject) => any point in of.points {
      point.subject == subject and is_contradiction_of(point, finding.cited)
    }
    else => false
  }
}

pub spec fn is_tally_of(point: Point, said: Tally) -> Bool {
  said.point == point.subject
    and said.found == point.sources().size
    and said.wanted == point.sources_wanted
}

// Each point that's named rests on the witness, and what's cited is those points' support.
pub spec fn is_true_reliance(points: [Point], reliance: Reliance, cited: [Link]) -> Bool {
  opaque
  not reliance.points.is_empty()
    and (any link in cited { link.witness == reliance.witness })
    and (every subject in reliance.points {
      any point in points {
        point.subject == subject
          and rests_on(point, reliance.witness.id)
          and every link in point.links {
            if is_support(link) { cited.has(link) }
          }
      }
    })
    and every link in cited {
      is_support(link) and any point in points {
        reliance.points.has(point.subject)
          and rests_on(point, reliance.witness.id)
          and point.links.has(link)
      }
    }
}

pub spec fn is_against(link: Link) -> Bool { link.stance == :contradicts and not link.is_excluded }

// What's cited is all that one witness says against the point.
spec fn is_contradiction_of(point: Point, cited: [Link]) -> Bool {
  not cited.is_empty()
    and (every link in cited {
      point.links.has(link) and is_against(link) and link.witness.id == cited[0].witness.id
    })
    and every link in point.links {
      if is_against(link) and link.witness.id == cited[0].witness.id { cited.has(link) }
    }
}

// Whether one finding would repeat the other, whatever numbers, points or passages it adds.
pub spec fn is_repeat(a: Finding, b: Finding) -> Bool {
  match a.fact {
    :one_witness(first) => b.fact is :one_witness(second) and first.witness == second.witness
    :would_depend_on_one_witness(first) =>
      b.fact is :would_depend_on_one_witness(second) and first.witness == second.witness
    :contradicted(point) => b.fact is :contradicted(other)
      and point.id == other.id
      and not a.cited.is_empty()
      and not b.cited.is_empty()
      and a.cited[0].witness.id == b.cited[0].witness.id
    else =>
      a.fact == b.fact or (rated_point(a.fact) is some(id) and rated_point(b.fact) == some(id))
  }
}

// The id of the point whose support this fact measures.
pub spec fn rated_point(fact: Fact) -> Int? {
  match fact {
    :unsupported(point) | :would_be_unsupported(point) => point.id
    :too_few_sources(tally) | :enough_sources(tally) | :would_have_too_few_sources(tally) =>
      tally.point.id
    else => none
  }
}

pub spec fn has_no_repeat(findings: [Finding]) -> Bool {
  every later in 0..findings.size {
    every earlier in 0..later { not is_repeat(findings[earlier], findings[later]) }
  }
}

pub spec fn names_points_once(fact: Fact) -> Bool {
  if fact is :one_witness(reliance) {
    reliance.points.all_distinct(point => point.id)
  } else {
    true
  }
}

// The database's key makes this true of each claim that's loaded.
pub spec fn has_distinct_points(of: Claim) -> Bool {
  of.points.all_distinct(point => point.subject.id)
}

// Lists that are made a point at a time have no repeat if none has one, and no two overlap.
pub proof fn joined_without_repeat(points: [Point], found: fn(Point) -> List<Finding>) {
  require every point in points { has_no_repeat(found(point)) }
  require every later in 0..points.size {
    every earlier in 0..later {
      every a in found(points[earlier]) {
        every b in found(points[later]) { not is_repeat(a, b) }
      }
    }
  }

  claim has_no_repeat(points.flat_map(found))

  if points.last() is some(last) {
    before = points[..points.size - 1]
    joined_without_repeat(before, found)
    prove points.flat_map(found) == before.flat_map(found) + found(last)
    prove every a in before.flat_map(found) {
      every b in found(last) { not is_repeat(a, b) }
    }
  }
}
