// Steps that the scenes share. A scene runs the real server beside an empty database, on a
// simulated network and clock.
import json
import keys { FakeKeys }
import server/db { Schema }
import server/scenarios { Reply, TestClient, as_user }
import server/test_db
import ./bodies { motion_json, name_json, passage_json, point_json }
import ./database
import ./main

const admin_token: Str = "the admin's token for tests"

// The test database accepts any client, so its password is empty.
pub fn test_keys() -> FakeKeys {
  FakeKeys.with_keys([("DATABASE_URL", "".bytes), ("ADMIN_TOKEN", admin_token.bytes)])
}

pub fn with_server(scene: fn()) { test_db.run(main.main, database.Migrations.steps, scene) }

pub fn with_token(name: Str, token: Str) -> TestClient {
  as_user(name).with_header("authorization", "Bearer {token}")
}

pub fn admin() -> TestClient { with_token("admin", admin_token) }

pub data Person { id: Int, client: TestClient }

pub fn add_account(name: Str, role: Str = "member") -> Person {
  id = created_id(
    admin().post("/accounts", json.object().put("name", name).put("role", role).finish())
  )
  Person { id, client: with_token(name, admin().post("/accounts/{id}/token", "").text_at("token")) }
}

pub fn created_id(reply: Reply) -> Int {
  expect reply.status() == 201
  reply.int_at("id")
}

// The reply has to be a 400 for this field.
pub fn expect_refusal(reply: Reply, field: Str, reason: Str) {
  expect reply.status() == 400
  expect reply.text_at("field") == field and reply.text_at("error") == "{field}: {reason}"
}

// One person's way into one case. Its methods take paths below the case's own.
pub data Desk { client: TestClient, path: Text }

pub fn open_case(lawyer: Person, title: Str = "Lee v Acme") -> Desk {
  id = created_id(lawyer.client.post("/cases", name_json("title", title)))
  Desk { client: lawyer.client, path: "/cases/{id}" }
}

pub fn Desk.get(self, path: Str) -> Reply { @client.get(@path + path) }
pub fn Desk.post(self, path: Str, body: Str) -> Reply { @client.post(@path + path, body) }
pub fn Desk.put(self, path: Str, body: Str = "") -> Reply { @client.put(@path + path, body) }
pub fn Desk.delete(self, path: Str) -> Reply { @client.delete(@path + path) }

pub fn Desk.used_by(self, person: Person) -> Desk { Desk { client: person.client, path: @path } }

pub fn Desk.wanting_json(self) -> Desk {
  Desk { client: @client.with_header("accept", "application/json"), path: @path }
}

pub fn Desk.add_member(self, person: Person, role: Str = "paralegal") -> Desk {
  expect @put("/members/{person.id}", json.object().put("role", role).finish()).status() == 204
  @used_by(person)
}

pub fn Desk.add_claim(self, title: Str) -> Int {
  created_id(@post("/claims", name_json("title", title)))
}

pub fn Desk.add_point(self, claim_id: Int, text: Str, sources_wanted: Int) -> Int {
  created_id(@post("/claims/{claim_id}/points", point_json(text, sources_wanted)))
}

pub fn Desk.add_witness(self, name: Str) -> Int {
  created_id(@post("/witnesses", name_json("name", name)))
}

pub fn Desk.merge(self, duplicate_id: Int, kept_id: Int) -> Reply {
  @post("/witnesses/{duplicate_id}/merge", json.object().put("into_witness_id", kept_id).finish())
}

pub fn Desk.add_document(self, title: Str) -> Int {
  created_id(@post("/documents", name_json("title", title)))
}

pub fn Desk.exclude(self, document_id: Int) {
  expect @put("/documents/{document_id}/exclusion").status() == 200
}

pub fn Desk.add_passage(
  self,
  document_id: Int,
  witness_id: Int,
  first_page: Int,
  last_page: Int? = none,
) -> Int {
  body = passage_json(witness_id, first_page, last_page)
  created_id(@post("/documents/{document_id}/passages", body))
}

pub fn Desk.link(self, point_id: Int, passage_id: Int, stance: Str = "supports") {
  body = json.object().put("stance", stance).finish()
  expect @put("/points/{point_id}/links/{passage_id}", body).status() == 204
}

pub fn Desk.unlink(self, point_id: Int, passage_id: Int) {
  expect @delete("/points/{point_id}/links/{passage_id}").status() == 204
}

pub fn Desk.add_motion(self, title: Str, status: Str, targets: Str) -> Int {
  created_id(@post("/motions", motion_json(title, status, targets)))
}

pub fn Desk.put_motion(self, id: Int, title: Str, status: Str, targets: Str) {
  expect @put("/motions/{id}", motion_json(title, status, targets)).status() == 200
}

pub fn heard(desk: Desk, path: Str) -> List<Text> {
  desk.get(path).body.lines().map(line => copy line)
}

// Returns each item's `is_excluded`, from a list of documents or of links.
pub fn Desk.exclusions(self, path: Str) -> List<Bool> {
  listed = @get(path)
  List.filled_by(
    listed.int_at("items.size"),
    at => listed.json_at("items.{at}.is_excluded") == "true",
  )
}
