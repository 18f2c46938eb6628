// The routes that read out findings.
import error
import json
import sql { Row }
import server/db { Tx }
import server/http
import server/verbs { Verbs }
import ./access { Member }
import ./case_file
import ./english
import ./evidence { Claim }
import ./findings
import ./report { Report }
import ./sentences
import ./what_if

pub fn add_routes(edit router: http.Router<Text>) {
  router.query("GET /cases/:case_id/gaps", read_gaps)
  router.query("GET /cases/:case_id/chart", read_chart)
  router.query("GET /cases/:case_id/documents/:id/if-excluded", read_losses)
}

// A long case is easier to hear one claim at a time.
data Scope is http.Query { claim_id: Int? = none }

fn read_gaps(member: Member, edit tx: Tx, request: http.Request, scope: Scope) -> http.Response {
  (claims, topic) = scope.select(case_file.load(edit tx, member), "the gaps in the evidence")
  respond(request, Report(topic, claims.flat_map(findings.gaps)))
}

fn read_chart(member: Member, edit tx: Tx, request: http.Request, scope: Scope) -> http.Response {
  (claims, topic) = scope.select(case_file.load(edit tx, member), "the evidence")
  respond(request, Report(topic, claims.flat_map(findings.chart)))
}

// Returns the claims that were asked about, and the words that end the opening sentence.
fn Scope.select(self, take claims: List<Claim>, subject: Str) -> (List<Claim>, Text) {
  if @claim_id is some(id) {
    chosen = error.found(claims.first_where(each => each.subject.id == id))
    return ([chosen], "on {subject} for {sentences.quoted(chosen.subject)}")
  }

  // Without this, an empty case would sound like one with no weak spots.
  if claims.is_empty() { return (claims, "because this case has no claims yet") }
  (claims, "on {subject}")
}

data Document is Row { title: Text, is_excluded: Bool }

fn read_losses(member: Member, edit tx: Tx, request: http.Request, id: Int) -> http.Response {
  document = error.found(
    tx.one<Document>("select title, is_excluded from {access.documents(member)} where id = {id}")
  )
  title = english.inside_sentence(document.title)
  topic = if document.is_excluded {
    "because {title} is already excluded"
  } else {
    "on what would fail without {title}"
  }

  losses = case_file.load(edit tx, member).flat_map(each => what_if.losses(each, id))
  respond(request, Report(topic, losses))
}

// Plain text is the default, since a screen reader would read JSON's punctuation aloud.
fn respond(request: http.Request, report: Report) -> http.Response {
  response = match request.accepts(["text/plain", "application/json"]) {
    "application/json" => http.json(200, json.encode(report))
    else => http.text(200, report.lines())
  }

  response.header("vary", "accept")
}
