// The JSON that the scenes send.
import json

// For a body that has only a name, in the field "name" or "title".
pub fn name_json(field: Str, name: Str) -> Text { json.object().put(field, name).finish() }

pub fn point_json(text: Str, sources_wanted: Int = 1) -> Text {
  json.object().put("text", text).put("sources_wanted", sources_wanted).finish()
}

// The fields are in the order that a reply has them.
pub fn passage_json(
  witness_id: Int,
  first_page: Int,
  last_page: Int? = none,
  text: Str = "I saw it.",
) -> Text {
  var body = json.object().put("witness_id", witness_id).put("first_page", first_page)
  if last_page is some(page) { body = body.put("last_page", page) }
  body.put("text", text).finish()
}

// `targets` is the JSON of each, with commas between them.
pub fn motion_json(title: Str, status: Str, targets: Str) -> Text {
  `{"title":` + json.quote(title) + `,"status":"` + status + `","targets":[` + targets + "]}"
}

// ## A motion's targets

pub fn barring(witness_id: Int) -> Text { json.object().put("witness_id", witness_id).finish() }

pub fn excluding(document_id: Int) -> Text {
  json.object().put("document_id", document_id).finish()
}

pub fn striking(document_id: Int, first_page: Int, last_page: Int? = none) -> Text {
  var target = json.object().put("document_id", document_id).put("first_page", first_page)
  if last_page is some(page) { target = target.put("last_page", page) }
  target.finish()
}
