// A case's evidence as plain values, and the rules for what it supports.
import json { Json }
import sql { Row }
import ./coverage { Coverage, Place, Target, is_covered }
import ./english { Line }

pub type Stance = supports | contradicts
pub Stance is Json
pub Stance is Row

// A witness, a document, a point or a claim, with the words that a finding calls it by.
pub data Named { id: Int, name: Line }

pub fn named(id: Int, saved_name: Str) -> Named {
  claim result.id == id

  Named { id, name: english.on_one_line(saved_name) }
}

// A passage, as it bears on one point.
pub data Link {
  stance: Stance,
  witness: Named,
  document: Named,
  is_excluded: Bool,  // by its document's own exclusion, or by a motion
  first_page: Int,
  last_page: Int,
}

pub fn Link.place(self) -> Place {
  // The claims about what's covered use this too.
  claim result.witness_id == @witness.id and result.document_id == @document.id
  claim result.first_page == @first_page and result.last_page == @last_page

  Place {
    witness_id: @witness.id,
    document_id: @document.id,
    first_page: @first_page,
    last_page: @last_page,
  }
}

// Returns the link as it is once these targets are excluded.
pub fn Link.under(take self, ruling: Coverage) -> Link {
  // A passage that's covered is excluded, and no other changes at all.
  claim result
    == if is_covered((old self).place(), ruling.targets) {
      Link { ..old self, is_excluded: true }
    } else {
      old self
    }

  is_excluded = @is_excluded or ruling.covers(@place())
  Link { ..self, is_excluded }
}

pub type PageNumber = Int where 1 <= it <= 999_999_999
pub type SourceCount = Int where 1 <= it <= 1_000

pub data Point { subject: Named, sources_wanted: SourceCount, links: List<Link> }
pub data Claim { subject: Named, points: List<Point> }

pub spec fn is_support(link: Link) -> Bool { link.stance == :supports and not link.is_excluded }

// Whether this witness supports the point, in evidence that hasn't been excluded.
pub spec fn is_source(point: Point, witness_id: Int) -> Bool {
  any link in point.links {
    link.witness.id == witness_id and link.stance == :supports and not link.is_excluded
  }
}

pub spec fn has_no_source(point: Point) -> Bool {
  every link in point.links { link.stance != :supports or link.is_excluded }
}

pub fn Point.support(self) -> List<Link> {
  claim every link in result {
    @links.has(link) and link.stance == :supports and not link.is_excluded
  }

  claim every link in @links {
    if link.stance == :supports and not link.is_excluded { result.has(link) }
  }

  @links.filter(link => link.stance == :supports and not link.is_excluded)
}

// Returns the id of each witness who supports the point.
pub fn Point.sources(self) -> Set<Int> {
  claim every witness_id: Int { result.has(witness_id) == is_source(self, witness_id) }

  Set.of(@support().map(link => link.witness.id))
}

pub type Standing = unsupported | too_few_sources | enough_sources

pub fn Point.standing(self) -> Standing {
  claim (result == :unsupported) == has_no_source(self)
  claim (result == :enough_sources) == (@sources().size >= @sources_wanted)

  // One witness never corroborates themselves, however often they're quoted.
  claim if result == :enough_sources and @sources_wanted > 1 {
    any a in @links {
      any b in @links {
        a.witness.id != b.witness.id and not a.is_excluded and not b.is_excluded
      }
    }
  }

  count = @sources().size
  if count == 0 {
    :unsupported
  } else if count < @sources_wanted {
    :too_few_sources
  } else {
    :enough_sources
  }
}

pub spec fn rests_on(point: Point, witness_id: Int) -> Bool {
  is_source(point, witness_id) and every link in point.links {
    link.witness.id == witness_id or link.stance != :supports or link.is_excluded
  }
}

// Returns the witness without whom the point would have no support, if there is one.
pub fn Point.sole_witness(self) -> Named? {
  claim every witness_id: Int {
    rests_on(self, witness_id) == (result is some(witness) and witness.id == witness_id)
  }

  claim if result is some(witness) {
    any link in @links { is_support(link) and link.witness == witness }
  }

  support = @support()
  first = try support.first()
  if support.all(link => link.witness.id == first.witness.id) { first.witness } else { none }
}

// Returns the point as it would be if these targets were excluded too.
pub fn Point.without(self, struck: Coverage) -> Point {
  claim result.subject == @subject and result.sources_wanted == @sources_wanted
  claim every witness_id: Int {
    is_source(result, witness_id) == any link in @support() {
      link.witness.id == witness_id and not is_covered(link.place(), struck.targets)
    }
  }

  // Nothing changes but that the passages which they cover are excluded.
  claim result.links.size == @links.size and every at, link in @links {
    result.links[at]
      == if is_covered(link.place(), struck.targets) {
        Link { ..link, is_excluded: true }
      } else {
        link
      }
  }

  links = @links.map(link => link.under(struck))
  Point { subject: @subject, sources_wanted: @sources_wanted, links }
}

// Asking about some targets, on top of those that are granted, judges the very point that granting
// them would leave. Their order and their repeats make no difference.
pub proof fn asking_is_granting(point: Point, granted: Coverage, asked: Coverage, both: Coverage) {
  require every target: Target {
    both.targets.has(target) == (granted.targets.has(target) or asked.targets.has(target))
  }

  claim point.without(granted).without(asked) == point.without(both)

  prove every place: Place {
    is_covered(place, both.targets)
      == (is_covered(place, granted.targets) or is_covered(place, asked.targets))
  }
}

// She never relies on a witness who has been barred, or gains one by a ruling.
pub proof fn barred_witness_is_no_source(point: Point, granted: Coverage, witness_id: Int) {
  claim if is_source(point.without(granted), witness_id) {
    is_source(point, witness_id) and not granted.targets.has(:witness(witness_id))
  }
}
