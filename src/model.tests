// Compares the server with a slow model of the rules, which shares none of its code.
import json { Json }
import keys
import server/scenarios
import ./evidence { Claim, Named, Point }
import ./findings { Finding }
import ./helpers { Desk, add_account, open_case, test_keys, with_server }
import ./report { Report }
import ./what_if

// A case has three each of points, witnesses and documents, and these are their ids.
type Id = Int where 1 <= it <= 3
type Wanted = Int where 1 <= it <= 3
type Stance = supports | also_supports | contradicts  // Two cases make support the commoner.

// Every link has a passage of its own, on the page that's its position in the list, from 1.
data Link { point: Id, witness: Id, document: Id, stance: Stance }
type Links = List<Link> where it.size <= 14

data Case { wanted: [Wanted; 3], links: Links }

const ids: List<Int> = [1, 2, 3]

fn points_of(claim_id: Int) -> List<Int> {
  if claim_id == 1 { [1, 2] } else { [3] }
}

// A finding's kind, claim, points, and each document and page that it cites.
type Summary = (Text, Int, List<Int>, List<(Int, Int)>)

fn Case.pages(self, is_cited: fn(Link) -> Bool) -> List<(Int, Int)> {
  var pages = List<(Int, Int)>()
  for index, link in @links {
    if is_cited(link) { pages.push((link.document, index + 1)) }
  }

  pages.sorted()
}

fn Link.is_for(self, points: [Int]) -> Bool { points.has(@point) and @stance != :contradicts }

fn Case.sources(self, point: Int, excluded: [Int]) -> List<Int> {
  ids.filter(witness => @links.any(link => {
    link.is_for([point]) and link.witness == witness and not excluded.has(link.document)
  }))
}

fn Case.holds(self, point: Int, excluded: [Int]) -> Bool {
  @sources(point, excluded).size >= @wanted[point - 1]
}

fn Case.support(self, points: [Int], excluded: [Int]) -> List<(Int, Int)> {
  @pages(link => link.is_for(points) and not excluded.has(link.document))
}

fn Case.gaps(self, excluded: [Int]) -> List<Summary> {
  var found = List<Summary>()
  for claim_id in [1, 2] {
    for point in points_of(claim_id) {
      if @sources(point, excluded).is_empty() {
        found.push(("unsupported", claim_id, [point], @support([point], [])))
      } else if not @holds(point, excluded) {
        found.push(("too_few_sources", claim_id, [point], @support([point], excluded)))
      }

      for witness in ids {
        against = @pages(link => {
          link.point == point
            and link.witness == witness
            and link.stance == :contradicts
            and not excluded.has(link.document)
        })

        if not against.is_empty() { found.push(("contradicted", claim_id, [point], against)) }
      }
    }

    for witness in ids {
      points = points_of(claim_id).filter(point => @sources(point, excluded) == [witness])
      if not points.is_empty() {
        found.push(("one_witness", claim_id, points, @support(points, excluded)))
      }
    }
  }

  found.sorted()
}

fn Case.losses(self, before: [Int], document: Int) -> List<Summary> {
  after = before + [document]
  var found = List<Summary>()
  for claim_id in [1, 2] {
    weakened =
      points_of(claim_id).filter(point => @sources(point, after) != @sources(point, before))
    failing = weakened.filter(point => not @holds(point, after))
    if points_of(claim_id).all(point => @holds(point, before)) and not failing.is_empty() {
      found.push(
        (
          "would_fail",
          claim_id,
          [],
          @pages(link => link.is_for(failing) and link.document == document),
        )
      )
    }

    for point in failing {
      kind = if @sources(point, after).is_empty() {
        "would_be_unsupported"
      } else {
        "would_have_too_few_sources"
      }

      found.push(
        (
          kind,
          claim_id,
          [point],
          @pages(link => link.is_for([point]) and link.document == document),
        )
      )
    }

    for witness in ids {
      points = weakened.filter(point => @sources(point, after) == [witness])
      if not points.is_empty() {
        found.push(("would_depend_on_one_witness", claim_id, points, @support(points, after)))
      }
    }
  }

  found.sorted()
}

data Run { document_id: Int, first_page: Int, last_page: Int }

data Entry {
  sentence: Text,
  kind: Text,
  claim_id: Int,
  point_ids: List<Int>,
  references: List<Run>,
}

data Answer is Json { findings: List<Entry> }

fn ask(desk: Desk, path: Str) -> List<Summary> {
  summarize(desk.wanting_json().get(path).body, desk.get(path).body)
}

// This also checks that the spoken form has the same findings, after their count.
fn summarize(as_json: Str, spoken: Str) -> List<Summary> {
  entries = json.decode<Answer>(as_json).findings
  lines = spoken.lines()
  expect lines[0].starts_with("{entries.size} finding") and lines.size == entries.size + 1

  var summaries = List<Summary>()
  for index, entry in entries {
    expect lines[index + 1] == entry.sentence and entry.sentence.count(".") == 1
    var pages = List<(Int, Int)>()
    for run in entry.references {
      expect entry.sentence.contains("{run.last_page}")
        and entry.sentence.contains("of Exhibit {run.document_id}")
      for page in run.first_page..=run.last_page { pages.push((run.document_id, page)) }
    }

    summaries.push((entry.kind, entry.claim_id, entry.point_ids, pages))
  }

  summaries.sorted()
}

fn enter(case: Case) -> Desk {
  desk = open_case(add_account("ann"))
  for claim_id in [1, 2] {
    expect desk.add_claim("Claim {claim_id}") == claim_id
    for point in points_of(claim_id) {
      expect desk.add_point(claim_id, "Point {point}", case.wanted[point - 1]) == point
    }
  }

  for id in ids {
    expect desk.add_witness("Witness {id}") == id and desk.add_document("Exhibit {id}") == id
  }

  for index, link in case.links {
    stance = if link.stance == :contradicts { "contradicts" } else { "supports" }
    desk.link(link.point, desk.add_passage(link.document, link.witness, index + 1), stance)
  }

  desk
}

test "the server agrees with the model as each document is asked about, and then excluded" (
  case: Case,
) with scenarios, Keys, keys.KeyChecks = test_keys() {
  set_time_limit(5m)
  with_server(() => {
    desk = enter(case)
    var excluded = List<Int>()
    for document in ids {
      expect ask(desk, "/documents/{document}/if-excluded") == case.losses(excluded, document)
      expect ask(desk, "/gaps") == case.gaps(excluded)
      desk.exclude(document)
      excluded.push(document)
    }

    expect ask(desk, "/gaps") == case.gaps(excluded)
  })
}

fn named(noun: Str, id: Int) -> Named { Named { id, name: "{noun} {id}" } }

fn Case.as_point(self, id: Int, excluded: [Int]) -> Point {
  var links = List<evidence.Link>()
  for index, link in @links {
    if link.point != id { continue }
    links.push(evidence.Link {
      stance: if link.stance == :contradicts { :contradicts } else { :supports },
      witness: named("Witness", link.witness),
      document: named("Exhibit", link.document),
      is_excluded: excluded.has(link.document),
      first_page: index + 1,
      last_page: index + 1,
    })
  }

  Point { subject: named("Point", id), sources_wanted: @wanted[id - 1], links }
}

fn reported(found: [Finding]) -> List<Summary> {
  report = Report("on this", found)
  summarize(json.encode(report), report.lines())
}

// With no server to start, this gets through far more cases than the test above.
test "the rules agree with the model" (case: Case, excluded: Id?) {
  before: List<Int> = if excluded is some(id) { [id] } else { [] }
  claims = [1, 2].map(id => Claim {
    subject: named("Claim", id),
    points: points_of(id).map(point => case.as_point(point, before)),
  })

  expect reported(claims.flat_map(findings.gaps)) == case.gaps(before)
  for document in ids {
    expect reported(claims.flat_map(each => what_if.losses(each, document)))
      == case.losses(before, document)
  }
}
