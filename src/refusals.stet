// The refusal that names a motion. An error's own message is logged, so it can't hold a case's
// words. They go beside it, and only the caller is sent them.
import error
import json
import server/http
import ./evidence { Named }
import ./sentences

pub fn excluded_by(motion: Named) -> error.Error {
  error.with_sentence(
    error.conflict(code: "motion_granted"),
    `This document can't be readmitted while the motion {title} is granted.`,
    [("title", sentences.quoted(motion))],
  )
}

// Makes the reply for every failure.
pub fn respond(request: http.Request, e: error.Error) -> http.Response {
  if e.client_code() == "motion_granted" and e.sentence() is some((sentence, [(_, title)])) {
    message = sentence.replace(`{title}`, title)
    return http.json(
      e.status,
      json.object().put("error", message).put("code", e.client_code()).finish(),
    )
  }

  http.json_errors(request, e)
}
