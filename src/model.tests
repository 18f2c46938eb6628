// A slow model of the reports, down to their words and their order. It shares none of the server's
// code. agreement.tests and edits.tests compare the two.
import json { Json }

pub data Entity { id: Int, name: Text }
pub data Point { id: Int, claim_id: Int, name: Text, wanted: Int }

pub data Passage is Json {
  id: Int,
  document_id: Int,
  witness_id: Int,
  first_page: Int,
  last_page: Int,
}

pub data Link { point_id: Int, passage_id: Int, supports: Bool }

pub data Target is Json {
  document_id: Int? = none,
  first_page: Int? = none,
  last_page: Int? = none,
  witness_id: Int? = none,
}

pub data Motion { id: Int, name: Text, status: Text, targets: List<Target> }

// Each list is in the order that its entries were added.
pub data Case {
  claims: List<Entity> = [],
  points: List<Point> = [],
  witnesses: List<Entity> = [],
  documents: List<Entity> = [],
  passages: List<Passage> = [],
  links: List<Link> = [],
  excluded: List<Int> = [],
  motions: List<Motion> = [],
}

pub data Run { document_id: Int, document: Text, first_page: Int, last_page: Int }

pub data Entry is Json {
  sentence: Text,
  kind: Text,
  claim_id: Int,
  point_ids: List<Int>,
  references: List<Run>,
}

// ## The evidence

pub fn name_of(entities: [Entity], id: Int) -> Text {
  entities.first_where(each => each.id == id)?.name else panic("the model has no such entry")
}

pub fn Case.points_of(self, of: Entity) -> List<Point> {
  @points.filter(point => point.claim_id == of.id)
}

fn Case.linked(self, point: Point, supports: Bool) -> List<Passage> {
  @passages
    .filter(passage => @links.has(Link { point_id: point.id, passage_id: passage.id, supports }))
    .sorted_by(passage => (passage.document_id, passage.first_page, passage.id))
}

pub fn Target.covers(self, passage: Passage) -> Bool {
  if @witness_id is some(id) { return passage.witness_id == id }
  if @document_id != passage.document_id { return false }
  first_page = @first_page else return true
  for page in first_page..=(@last_page else first_page) {
    if passage.first_page <= page <= passage.last_page { return true }
  }

  false
}

pub fn Case.targets(self, status: Str) -> List<Target> {
  @motions.filter(motion => motion.status == status).flat_map(motion => motion.targets)
}

pub fn Case.excludes(self, passage: Passage) -> Bool {
  @excluded.has(passage.document_id) or @targets("granted").any(target => target.covers(passage))
}

pub fn Case.is_ruled_out(self, document_id: Int) -> Bool {
  @targets("granted").has(Target { document_id })
}

fn Case.admitted(self, point: Point, supports: Bool) -> List<Passage> {
  @linked(point, supports).filter(passage => not @excludes(passage))
}

fn Case.support(self, point: Point) -> List<Passage> { @admitted(point, true) }
fn Case.sources(self, point: Point) -> List<Int> { witnesses_in(@support(point)) }
fn Case.holds(self, point: Point) -> Bool { @sources(point).size >= point.wanted }

fn witnesses_in(passages: [Passage]) -> List<Int> {
  var ids = List<Int>()
  for passage in passages { ids.push_unique(passage.witness_id) }
  ids
}

// What a PUT to a motion sends.
pub data Amendment is Json { title: Text?, status: Text?, targets: List<Target>? }

pub fn Motion.amend(edit self, sent: Amendment) {
  if sent.title is some(title) { @name = title }
  if sent.status is some(status) { @status = status }
  if sent.targets is some(targets) { @targets = targets }
}

// Returns the passage after a PUT that has no last page, or none if that's refused.
pub fn Passage.starting_at(self, first_page: Int) -> Passage? {
  if first_page == @first_page { return self }
  if @last_page > @first_page { return none }
  Passage { ..self, first_page, last_page: first_page }
}

pub fn Case.merge_takes_lawyer(self, duplicate_id: Int, kept_id: Int) -> Bool {
  @motions.any(
    motion => motion.targets.any(
      target => target.witness_id == duplicate_id or target.witness_id == kept_id
    )
  )
}

// Wherever the case named the duplicate, it now names the kept witness.
pub fn Case.merge(edit self, duplicate_id: Int, kept_id: Int) {
  @witnesses.retain(each => each.id != duplicate_id)
  for edit passage in @passages {
    if passage.witness_id == duplicate_id { passage.witness_id = kept_id }
  }

  for edit motion in @motions {
    for edit target in motion.targets {
      if target.witness_id == duplicate_id { target.witness_id = kept_id }
    }
  }
}

// ## The words

fn listed(items: [Text], last_joint: Str = " and ") -> Text {
  if items.size < 2 { return items.join("") }
  items[..items.size - 1].join(", ") + last_joint + items[items.size - 1]
}

// This goes through the document a page at a time.
fn runs_in(document: Entity, cited: [Passage]) -> List<Run> {
  here = cited.filter(passage => passage.document_id == document.id)
  var runs = List<Run>()
  for page in 1..=(here.map(passage => passage.last_page).max() else 0) {
    if not here.any(passage => passage.first_page <= page <= passage.last_page) { continue }
    if edit runs.last() is some(run) and run.last_page == page - 1 {
      run.last_page = page
    } else {
      runs.push(Run {
        document_id: document.id,
        document: document.name,
        first_page: page,
        last_page: page,
      })
    }
  }

  runs
}

fn Case.pages(self, cited: [Passage]) -> Text {
  var phrases = List<Text>()
  for document in @documents {
    numbers = runs_in(document, cited).map(run => {
      if run.first_page < run.last_page {
        "{run.first_page} to {run.last_page}"
      } else {
        "{run.first_page}"
      }
    })

    if numbers.is_empty() { continue }
    noun = if listed(numbers).contains(" ") { "pages" } else { "page" }
    phrases.push("{noun} {listed(numbers)} of {document.name}")
  }

  listed(phrases, ", and ")
}

fn Case.speakers(self, cited: [Passage]) -> Text {
  listed(witnesses_in(cited).map(id => name_of(@witnesses, id)))
}

fn Case.entry(self, kind: Str, of: Entity, points: [Point], cited: [Passage], words: Str) -> Entry {
  Entry {
    sentence: "{words}.",
    kind,
    claim_id: of.id,
    point_ids: points.map(point => point.id),
    references: @documents.flat_map(document => runs_in(document, cited)),
  }
}

fn Case.on_point(self, kind: Str, of: Entity, point: Point, cited: [Passage], words: Str) -> Entry {
  @entry(kind, of, [point], cited, "In \"{of.name}\", the point \"{point.name}\" {words}")
}

fn Case.on_claim(
  self,
  kind: Str,
  of: Entity,
  points: [Point],
  cited: [Passage],
  words: Str,
) -> Entry {
  @entry(kind, of, points, cited, "The claim \"{of.name}\" {words}")
}

fn Case.shortfall(self, point: Point) -> Text {
  "only {@sources(point).size} of the {point.wanted} sources wanted"
}

// ## The findings

fn Case.rating(self, of: Entity, point: Point) -> Entry {
  (support, offered) = (@support(point), @linked(point, true))
  origin = "from {@speakers(support)} at {@pages(support)}"
  if offered.is_empty() {
    @on_point("unsupported", of, point, [], "has no support in any document")
  } else if support.is_empty() {
    words = "has no support, because its evidence at {@pages(offered)} is excluded"
    @on_point("unsupported", of, point, offered, words)
  } else if @holds(point) {
    @on_point("enough_sources", of, point, support, "has enough support, {origin}")
  } else {
    @on_point("too_few_sources", of, point, support, "has {@shortfall(point)}, {origin}")
  }
}

fn Case.contradictions(self, of: Entity, point: Point) -> List<Entry> {
  against = @admitted(point, false)
  witnesses_in(against).map(id => {
    cited = against.filter(passage => passage.witness_id == id)
    @on_point(
      "contradicted",
      of,
      point,
      cited,
      "is contradicted by {@speakers(cited)} at {@pages(cited)}",
    )
  })
}

fn Case.reliances(self, kind: Str, verb: Str, of: Entity, among: [Point]) -> List<Entry> {
  alone = among.filter(point => @sources(point).size == 1)
  witnesses_in(alone.flat_map(point => @support(point))).map(id => {
    points = alone.filter(point => @sources(point) == [id])
    cited = points.flat_map(point => @support(point))
    noun = if points.size > 1 { "points" } else { "point" }
    named = listed(points.map(point => "\"{point.name}\""))
    words = "{verb} on one witness, {@speakers(cited)}, for the {noun} {named}, at {@pages(cited)}"
    @on_claim(kind, of, points, cited, words)
  })
}

fn Case.if_empty(self, of: Entity) -> List<Entry> {
  if not @points_of(of).is_empty() { return [] }
  [@on_claim("no_points", of, [], [], "lists no points to prove, so it has no evidence")]
}

pub fn Case.chart(self) -> List<Entry> {
  @claims.flat_map(of => {
    @if_empty(of)
      + @points_of(of).flat_map(point => [@rating(of, point)] + @contradictions(of, point))
  })
}

pub fn Case.gaps(self) -> List<Entry> {
  @claims.flat_map(of => {
    points = @points_of(of)
    ratings = points.map(point => @rating(of, point))
    @if_empty(of)
      + ratings.filter(entry => entry.kind == "unsupported")
      + ratings.filter(entry => entry.kind == "too_few_sources")
      + @reliances("one_witness", "depends", of, points)
      + points.flat_map(point => @contradictions(of, point))
  })
}

// These really exclude the document or grant the motions, in a copy of the case, and say what got
// worse.
pub fn Case.losses(self, document_id: Int) -> List<Entry> {
  @worse_in(Case { ..self, excluded: @excluded + [document_id] })
}

pub fn Case.if_granted(self, is_chosen: fn(Motion) -> Bool) -> List<Entry> {
  var after = copy self
  for edit motion in after.motions {
    if is_chosen(motion) { motion.status = "granted" }
  }

  @worse_in(after)
}

pub fn Case.worst_case(self) -> List<Entry> { @if_granted(motion => motion.status == "pending") }

fn Case.worse_in(self, after: Case) -> List<Entry> {
  var found = List<Entry>()
  for of in @claims {
    weakened = @points_of(of).filter(point => after.sources(point).size < @sources(point).size)
    failing = weakened.filter(point => not after.holds(point))
    if @points_of(of).all(point => @holds(point)) and not failing.is_empty() {
      cited = failing.flat_map(point => @lost(after, point))
      found.push(@on_claim("would_fail", of, [], cited, "would fail without {@pages(cited)}"))
    }

    for point in failing {
      (kind, left) = if after.support(point).is_empty() {
        ("would_be_unsupported", copy "no support")
      } else {
        ("would_have_too_few_sources", after.shortfall(point))
      }

      cited = @lost(after, point)
      found.push(@on_point(kind, of, point, cited, "would have {left} without {@pages(cited)}"))
    }

    found.append(after.reliances("would_depend_on_one_witness", "would depend", of, weakened))
  }

  found
}

fn Case.lost(self, after: Case, point: Point) -> List<Passage> {
  @support(point).filter(passage => not after.support(point).has(passage))
}
