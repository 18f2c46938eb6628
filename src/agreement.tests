// Compares the reports with model.tests, on generated cases.
import json { Json }
import keys
import random
import server/scenarios
import ./coverage { Coverage, Pages }
import ./evidence { Claim, Named, Point }
import ./findings { Finding }
import ./helpers { Desk, add_account, created_id, open_case, test_keys, with_server }
import ./model { Case, Entity, Entry, Link, Motion, Passage, Target, name_of }
import ./model_steps { ask, enter, entries, replace_motion }
import ./report { Report }
import ./what_if

// A case has three each of claims, witnesses and documents, and these are their ids.
type Id = Int where 1 <= it <= 3
type Stance = supports | also_supports | contradicts  // Two cases make support the commoner.

// The first claim has three points, the second has one, and the third has none.
type PointId = Int where 1 <= it <= 4
type Wanted = Int where 1 <= it <= 3

// Passages may overlap, touch or lie apart, and aren't entered in the order of their pages.
type Page = Int where 1 <= it <= 20
type MorePages = Int where 0 <= it <= 3

data Quote {
  point: PointId,
  witness: Id,
  document: Id,
  stance: Stance,
  page: Page,
  more_pages: MorePages,
}

type Quotes = List<Quote> where it.size <= 14

data Sketch { wanted: [Wanted; 4], quotes: Quotes }

fn three(noun: Str) -> List<Entity> { [1, 2, 3].map(id => Entity { id, name: "{noun} {id}" }) }

fn Sketch.case(self) -> Case {
  var case = Case {
    claims: three("Claim"),
    witnesses: three("Witness"),
    documents: three("Exhibit"),
  }

  for index, claim_id in [1, 1, 2, 1] {
    id = index + 1
    case.points.push(model.Point { id, claim_id, name: "Point {id}", wanted: @wanted[index] })
  }

  for index, quote in @quotes {
    case.passages.push(Passage {
      id: index + 1,
      document_id: quote.document,
      witness_id: quote.witness,
      first_page: quote.page,
      last_page: quote.page + quote.more_pages,
    })

    case.links.push(Link {
      point_id: quote.point,
      passage_id: index + 1,
      supports: quote.stance != :contradicts,
    })
  }

  case
}

type Aim = document(Id) | page(Id, Page) | pages(Id, Page, MorePages) | witness(Id)
type Status = pending | granted | denied

data Filing { status: Status, aim: Aim, other_aims: OtherAims }

type OtherAims = List<Aim> where it.size <= 3
type Filings = List<Filing> where it.size <= 3

fn Aim.target(self) -> Target {
  match self {
    :document(document_id) => Target { document_id }
    :page(document_id, first_page) => Target { document_id, first_page }
    :pages(document_id, first_page, more) => Target {
      document_id,
      first_page,
      last_page: first_page + more,
    }
    :witness(witness_id) => Target { witness_id }
  }
}

fn Sketch.case_with(self, filings: [Filing]) -> Case {
  var case = @case()
  for index, filing in filings {
    targets = [filing.aim.target()] + filing.other_aims.map(aim => aim.target())
    case.motions.push(Motion {
      id: index + 1,
      name: "Motion {index + 1}",
      status: filing.status.name,
      targets,
    })
  }

  case
}

// ## Through the server

test "the server agrees with the model as each document is asked about, and then excluded" (
  sketch: Sketch,
) with scenarios, Keys, keys.KeyChecks = test_keys() {
  set_time_limit(5m)
  with_server(() => {
    var case = sketch.case()
    desk = enter(case)
    for id in [1, 2, 3] {
      expect ask(desk, "/documents/{id}/if-excluded") == case.losses(id)
      expect ask(desk, "/gaps") == case.gaps()
      expect ask(desk, "/chart") == case.chart()
      desk.exclude(id)
      case.excluded.push(id)
    }

    expect ask(desk, "/gaps") == case.gaps()
  })
}

test "the server agrees with the model as each motion is asked about, granted and reversed" (
  sketch: Sketch,
  filings: Filings,
) with scenarios, Keys, keys.KeyChecks = test_keys() {
  set_time_limit(5m)
  with_server(() => {
    var case = sketch.case_with(filings)
    desk = enter(case)
    for at in 0..case.motions.size {
      id = case.motions[at].id
      expect ask(desk, "/motions/{id}/if-granted") == case.if_granted(motion => motion.id == id)
      expect ask(desk, "/worst-case") == case.worst_case()
      expect ask(desk, "/chart") == case.chart()
      case.motions[at].status = "granted"
      replace_motion(desk, case.motions[at])
    }

    expect ask(desk, "/gaps") == case.gaps()
    for motion in case.motions {
      if motion.id == 2 {
        expect desk.delete("/motions/2").status() == 204
      } else {
        replace_motion(desk, Motion { ..motion, status: "denied" })
      }
    }

    expect ask(desk, "/chart") == sketch.case().chart()
  })
}

test "the server agrees with the model after a paralegal tries a merge, and then a lawyer" (
  sketch: Sketch,
  filings: Filings,
  duplicate_id: Id,
  is_next_kept: Bool,
) with scenarios, Keys, keys.KeyChecks = test_keys() {
  set_time_limit(5m)
  with_server(() => {
    var case = sketch.case_with(filings)
    lawyer = enter(case)
    kept_id = 1 + (if is_next_kept { duplicate_id } else { duplicate_id + 1 }) % 3
    takes_lawyer = case.merge_takes_lawyer(duplicate_id, kept_id)
    before = exclusions_by_passage(lawyer, case)
    reply = lawyer.add_member(add_account("bo")).merge(duplicate_id, kept_id)
    expect reply.status() == if takes_lawyer { 403 } else { 200 }

    expect exclusions_by_passage(lawyer, case) == before

    expect lawyer.merge(duplicate_id, kept_id).status() == if takes_lawyer { 200 } else { 404 }
    case.merge(duplicate_id, kept_id)
    expect ask(lawyer, "/gaps") == case.gaps()
    expect ask(lawyer, "/chart") == case.chart()
    expect ask(lawyer, "/worst-case") == case.worst_case()
  })
}

// Returns the ids of the passages that each motion covers, as the server now has them.
fn covered_by_each_motion(desk: Desk, case: Case) -> List<List<Int>> {
  passages = case.documents.flat_map(each => {
    json.decode<List<Passage>>(desk.get("/documents/{each.id}/passages").json_at("items"))
  })

  listed = desk.get("/motions")
  List.filled_by(case.motions.size, at => {
    targets = json.decode<List<Target>>(listed.json_at("items.{at}.targets"))
    passages.filter(each => targets.any(target => target.covers(each))).map(each => each.id)
  })
}

// This doesn't look at which merges are refused, so it doesn't share that rule's mistakes. Few
// generated filings are against a witness, so each case gets one that is.
test "no run of a paralegal's merges changes a motion, or which passages it covers" (
  sketch: Sketch,
  filings: Filings,
  status: Status,
  targeted: Id,
  seed: u64,
) with scenarios, Keys, keys.KeyChecks = test_keys() {
  set_time_limit(5m)
  with_server(() => {
    case = sketch.case_with([Filing { status, aim: :witness(targeted), other_aims: [] }] + filings)
    var rng = random.new(seed), merges = [(1, 2), (1, 3), (2, 1), (2, 3), (3, 1), (3, 2)]
    rng.shuffle(edit merges)
    paralegal = enter(case).add_member(add_account("bo"))
    (motions, covered) = (paralegal.get("/motions").body, covered_by_each_motion(paralegal, case))
    for (duplicate_id, kept_id) in merges {
      _ = paralegal.merge(duplicate_id, kept_id)
      expect paralegal.get("/motions").body == motions
      expect covered_by_each_motion(paralegal, case) == covered
    }
  })
}

// In a sketch, each passage has one link. This fails if one is missing.
fn exclusions_by_passage(desk: Desk, case: Case) -> List<Bool> {
  var found = Map<Int, Bool>()
  for point in case.points {
    listed = desk.get("/points/{point.id}/links")
    for at in 0..listed.int_at("items.size") {
      found[listed.int_at("items.{at}.passage_id")] =
        listed.json_at("items.{at}.is_excluded") == "true"
    }
  }

  case.passages.map(passage => found.get(passage.id) else panic("a link was lost"))
}

// ## Directly

fn named(entities: [Entity], id: Int) -> Named { Named { id, name: name_of(entities, id) } }

// The links are in the order that the database gives them.
fn as_point(case: Case, point: model.Point) -> Point {
  var links = List<evidence.Link>()
  for passage in case.passages.sorted_by(each => (each.document_id, each.first_page)) {
    link = case.links.first_where(
      each => each.point_id == point.id and each.passage_id == passage.id
    ) else continue
    links.push(evidence.Link {
      stance: if link.supports { :supports } else { :contradicts },
      witness: named(case.witnesses, passage.witness_id),
      document: named(case.documents, passage.document_id),
      is_excluded: case.excluded.has(passage.document_id),
      first_page: passage.first_page,
      last_page: passage.last_page,
    })
  }

  Point { subject: Named { id: point.id, name: point.name }, sources_wanted: point.wanted, links }
}

fn reported(found: [Finding]) -> List<Entry> {
  report = Report("on this", found)
  entries(json.encode(report), report.lines())
}

fn as_coverage(targets: [Target]) -> Coverage {
  Coverage(targets.map(target => match (target.document_id, target.first_page) {
    (some(document_id), some(first)) =>
      :pages(Pages { document_id, first, last: target.last_page else first })
    (some(id), none) => :document(id)
    (none, _) => :witness(target.witness_id else panic("a target has a document or a witness"))
  }))
}

// With no server to start, this gets through far more cases than the test above.
test "the rules agree with the model" (sketch: Sketch, excluded: Id?, filings: Filings) {
  var case = sketch.case_with(filings)
  if excluded is some(id) { case.excluded.push(id) }
  granted = as_coverage(case.targets("granted"))
  claims = case.claims.map(of => Claim {
    subject: named(case.claims, of.id),
    points: case.points_of(of).map(point => as_point(case, point).without(granted)),
  })

  expect reported(claims.flat_map(findings.gaps)) == case.gaps()
  expect reported(claims.flat_map(findings.chart)) == case.chart()
  for id in [1, 2, 3] {
    struck = Coverage([:document(id)])
    expect reported(claims.flat_map(each => what_if.losses(each, struck))) == case.losses(id)
  }

  pending = as_coverage(case.targets("pending"))
  expect reported(claims.flat_map(each => what_if.losses(each, pending))) == case.worst_case()
}
