// Which passages a motion's targets cover.
import sql { Row }

// A range of one document's pages.
pub data Pages { document_id: Int, first: Int, last: Int }

pub type Target = document(Int) | pages(Pages) | witness(Int)

// Who a passage originates with, and where it is. Nothing else decides whether it's covered.
pub data Place is Row { witness_id: Int, document_id: Int, first_page: Int, last_page: Int }

pub spec fn is_covered(place: Place, targets: [Target]) -> Bool {
  opaque
  any target in targets {
    match target {
      :document(id) => place.document_id == id
      :pages(range) => shares_a_page(place, range)
      :witness(id) => place.witness_id == id
    }
  }
}

spec fn shares_a_page(place: Place, range: Pages) -> Bool {
  place.document_id == range.document_id
    and range.first <= place.last_page
    and place.first_page <= range.last
}

// A range covers a passage if some page is in both, and never one that only lies beside it.
pub proof fn covered_by_a_common_page(place: Place, range: Pages) {
  require place.first_page <= place.last_page, range.first <= range.last
  claim is_covered(place, [:pages(range)])
    == (place.document_id == range.document_id and any page: Int {
      place.first_page <= page <= place.last_page and range.first <= page <= range.last
    })
}

// Some targets, taken together. A case can have 20,000 of them and as many links, so they're
// indexed.
pub type Coverage {
  pub readonly targets: List<Target>,
  witnesses: Set<Int>,
  documents: Set<Int>,
  ranges: List<Pages>,
}
  claim every id: Int { @witnesses.has(id) == @targets.has(:witness(id)) }
  claim every id: Int { @documents.has(id) == @targets.has(:document(id)) }
  claim every range in @ranges { @targets.has(:pages(range)) }
  claim every target in @targets {
    if target is :pages(range) { is_inside_one(range, @ranges) }
  }
  claim is_rising(@ranges)

pub fn Coverage.new(take targets: List<Target>) -> Coverage {
  claim result.targets == old targets

  var witnesses = Set<Int>(), documents = Set<Int>(), ranges = List<Pages>()
  for target in targets {
    match target {
      :document(id) => documents.add(id)
      :pages(range) => ranges.push(range)
      :witness(id) => witnesses.add(id)
    }
  }

  Coverage { targets, witnesses, documents, ranges: outermost(ranges) }
}

pub fn Coverage.covers(self, place: Place) -> Bool {
  claim result == is_covered(place, @targets)

  @witnesses.has(place.witness_id)
    or @documents.has(place.document_id)
    or has_shared_page(@ranges, place)
}

pub fn Coverage.has_witness(self, id: Int) -> Bool {
  claim result == @targets.has(:witness(id))

  @witnesses.has(id)
}

pub fn Coverage.has_part_of_document(self, id: Int) -> Bool {
  claim result == any target in @targets {
    target == :document(id) or (target is :pages(range) and range.document_id == id)
  }

  @documents.has(id) or @ranges.any(range => range.document_id == id)
}

// A range doesn't count, even if it covers every passage in the document.
pub fn Coverage.has_whole_document(self, id: Int) -> Bool {
  claim result == @targets.has(:document(id))

  @documents.has(id)
}

spec fn is_inside_one(range: Pages, ranges: [Pages]) -> Bool {
  any outer in ranges {
    outer.document_id == range.document_id
      and outer.first <= range.first
      and range.last <= outer.last
  }
}

// They're in order of document, and then of both their first and their last pages.
spec fn is_rising(ranges: [Pages]) -> Bool {
  every later in 0..ranges.size {
    every earlier in 0..later {
      (a, b) = (ranges[earlier], ranges[later])
      a.document_id < b.document_id
        or (a.document_id == b.document_id and a.first <= b.first and a.last <= b.last)
    }
  }
}

// Sorts the ranges, and leaves out each that lies inside an earlier one.
fn outermost(ranges: [Pages]) -> List<Pages> {
  claim is_rising(result)
  claim every range in result { ranges.has(range) }
  claim every range in ranges { is_inside_one(range, result) }

  sorted = ranges.sorted_by(range => (range.document_id, range.first))
  var kept = List<Pages>()
  for done, range in sorted {
    invariant every outer in kept { sorted[..done].has(outer) }
    invariant every seen in sorted[..done] { is_inside_one(seen, kept) }

    if kept.last() is some(outer)
        and outer.document_id == range.document_id
        and range.last <= outer.last {
      continue
    }

    kept.push(range)
  }

  kept
}

fn has_shared_page(ranges: [Pages], place: Place) -> Bool {
  proved require is_rising(ranges)
  claim result == any range in ranges { shares_a_page(place, range) }

  // Of the ranges that don't end before the passage, this one starts first.
  at = ranges.partition_point(
    range => (range.document_id, range.last) < (place.document_id, place.first_page)
  )
  ranges.get(at) is some(range)
    and range.document_id == place.document_id
    and range.first <= place.last_page
}
