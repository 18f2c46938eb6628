// Short ways to write evidence in a test.
import ./evidence { Claim, Link, Named, Point, SourceCount }

pub table Witness | full_name: Str {
  lee             | "Ann Lee"
  cho             | "Min Cho"
  roe             | "Dr. Roe"
}

pub fn supports(witness: Witness, exhibit: Int, page: Int, last_page: Int? = none) -> Link {
  Link {
    stance: :supports,
    witness: Named { id: Int(witness), name: witness.full_name },
    document: Named { id: exhibit, name: "Exhibit {exhibit}" },
    is_excluded: false,
    first_page: page,
    last_page: last_page else page,
  }
}

pub fn contradicts(witness: Witness, exhibit: Int, page: Int) -> Link {
  Link { ..supports(witness, exhibit, page), stance: :contradicts }
}

pub fn excluded(take link: Link) -> Link { Link { ..link, is_excluded: true } }

pub fn point(text: Str, sources_wanted: SourceCount, take links: List<Link>) -> Point {
  Point { subject: Named { id: text.size, name: text }, sources_wanted, links }
}

pub fn breach(take points: List<Point>) -> Claim {
  Claim { subject: Named { id: 1, name: "Breach" }, points }
}
