// The routes that read out findings.

// This has each `Line` that's made here proved to be one, where it would otherwise be checked.
must only panic explicitly

import error
import json
import server/db { Db }
import server/http
import server/verbs { Verbs }
import ./access { Login, Member }
import ./case_file
import ./coverage { Coverage }
import ./english { Line }
import ./evidence { Claim }
import ./exclusions
import ./findings
import ./names
import ./report { Report }
import ./rulings
import ./sentences
import ./what_if

// Reading the largest case from the database takes more than a request's usual share of a core,
// and its report can come to 100 MB.
pub fn add_routes(edit router: http.Router<Login>) {
  router.with(http.Options { cpu: 5s, memory: 1 << 30 }, group => {
    group.read("GET /cases/:case_id/gaps", read_gaps)
    group.read("GET /cases/:case_id/chart", read_chart)
    group.read("GET /cases/:case_id/documents/:id/if-excluded", read_if_excluded)
    group.read("GET /cases/:case_id/motions/:id/if-granted", read_if_granted)
    group.read("GET /cases/:case_id/worst-case", read_worst_case)
  })
}

// A long case is easier to hear one claim at a time.
data Scope is http.Query { claim_id: Int? = none }

fn read_gaps(member: Member, request: http.Request, scope: Scope) -> http.Response {
  (claims, topic) =
    scope.select(db.snapshot(tx => case_file.load(edit tx, member)), "the gaps in the evidence")
  respond(request, () => Report(topic, claims.flat_map(findings.gaps)))
}

fn read_chart(member: Member, request: http.Request, scope: Scope) -> http.Response {
  (claims, topic) = scope.select(db.snapshot(tx => case_file.load(edit tx, member)), "the evidence")
  respond(request, () => Report(topic, claims.flat_map(findings.chart)))
}

// Returns the claims that were asked about, and the words that end the opening sentence.
fn Scope.select(self, take claims: List<Claim>, subject: Line) -> (List<Claim>, Line) {
  if @claim_id is some(id) {
    chosen = error.found(claims.first_where(each => each.subject.id == id))
    return ([chosen], "on {subject} for {sentences.quoted(chosen.subject)}")
  }

  topic = topic_of(claims, subject)
  (claims, topic)
}

// An empty case mustn't sound like one with no weak spots.
fn topic_of(claims: [Claim], subject: Line) -> Line {
  if claims.is_empty() { "because this case has no claims yet" } else { "on {subject}" }
}

fn read_if_excluded(member: Member, request: http.Request, id: Int) -> http.Response {
  claim never uses Db.write  // Asking changes nothing.

  (document, claims) = db.snapshot(
    tx => (exclusions.find_document(edit tx, member, id), case_file.load(edit tx, member))
  )

  saved_title = english.on_one_line(document.title)
  title = names.inside_sentence(saved_title)
  topic: Line = if document.is_excluded {
    "because {title} is already excluded"
  } else {
    topic_of(claims, "what would fail without {title}")
  }

  respond_with_losses(request, topic, claims, Coverage([:document(id)]))
}

fn read_if_granted(member: Member, request: http.Request, id: Int) -> http.Response {
  claim never uses Db.write

  (motion, claims) =
    db.snapshot(tx => (rulings.find_motion(edit tx, member, id), case_file.load(edit tx, member)))
  title = sentences.quoted(motion.subject)
  topic: Line = if motion.status == :granted {
    "because the motion {title} is already granted"
  } else {
    topic_of(claims, "what would fail if the motion {title} were granted")
  }

  respond_with_losses(request, topic, claims, motion.coverage)
}

fn read_worst_case(member: Member, request: http.Request) -> http.Response {
  claim never uses Db.write

  (pending, claims) =
    db.snapshot(tx => (rulings.pending(edit tx, member), case_file.load(edit tx, member)))

  // Every motion has at least one target.
  topic: Line = if pending.targets.is_empty() {
    "because no motion is pending"
  } else {
    topic_of(claims, "what would fail if every pending motion were granted")
  }

  respond_with_losses(request, topic, claims, pending)
}

fn respond_with_losses(
  request: http.Request,
  topic: Line,
  claims: [Claim],
  struck: Coverage,
) -> http.Response {
  respond(request, () => Report(topic, claims.flat_map(each => what_if.losses(each, struck))))
}

// Plain text is the default, since a screen reader would read JSON's punctuation aloud. The report
// is made in `compute`, so that a large one doesn't hold up other requests.
fn respond(request: http.Request, make_report: pure fn() -> Report) -> http.Response {
  response = match request.accepts(["text/plain", "application/json"]) {
    "application/json" => http.json(200, request.compute(() => json.encode(make_report())))
    else => http.text(200, request.compute(() => make_report().lines()))
  }

  response.header("vary", "accept")
}
