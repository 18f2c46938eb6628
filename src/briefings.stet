// The routes that read out findings.
import json
import server/db { Tx }
import server/http
import server/verbs { Verbs }
import ./access { Member }
import ./case_file
import ./findings
import ./report { Report }

pub fn add_routes(edit router: http.Router<Text>) {
  router.query("GET /cases/:case_id/gaps", read_gaps)
}

fn read_gaps(member: Member, edit tx: Tx, request: http.Request) -> http.Response {
  claims = case_file.load(edit tx, member)
  topic = if claims.is_empty() { no_claims } else { "on the gaps in the evidence" }
  respond(request, Report(topic, claims.flat_map(findings.gaps)))
}

// Without this, an empty case would sound like one with no weak spots.
const no_claims: Str = "because this case has no claims yet"

// Plain text is the default, since a screen reader would read JSON's punctuation aloud.
fn respond(request: http.Request, report: Report) -> http.Response {
  response = match request.accepts(["text/plain", "application/json"]) {
    "application/json" => http.json(200, json.encode(report))
    else => http.text(200, report.lines())
  }

  response.header("vary", "accept")
}
