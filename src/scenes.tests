// Helpers for the tests that run the real server beside an empty database, on a simulated network
// and clock. The clock starts on 2027-03-01, just after 09:00 UTC.
import json { Json }
import keys { FakeKeys }
import sql
import server/db { Schema }
import server/scenarios { Reply, TestClient, as_user }
import server/test_db
import ./database
import ./main

const owner_token: Str = "the owner's token for tests"

// ## The server

// The test database accepts any client, so its password is empty.
pub fn test_keys() -> FakeKeys {
  FakeKeys.with_keys([("DATABASE_URL", "".bytes), ("OWNER_TOKEN", owner_token.bytes)])
}

pub fn with_server(scene: fn()) { test_db.run(main.main, database.Migrations.steps, scene) }

// An older build, by how many of the migrations it had run.
pub table OlderBuild | migrations: Size {
  first_version      | 8
  before_token_move  | 9
  before_repairs     | 10
  before_twins       | 11
}

// Starts today's server on a database that the older build had filled with these rows.
pub fn with_upgrade(build: OlderBuild, stored: Sql, scene: fn()) {
  test_db.run(main.main, database.Migrations.steps[..build.migrations], inserts: [stored], scene)
}

// The Moles are crew 1 and the Owls are crew 2, and there's one drain.
pub fn with_crews_and_drain(scene: fn()) {
  with_server(() => {
    _ = (new_crew("Moles"), new_crew("Owls"), new_drain("12 Mill Lane"))
    scene()
  })
}

// ## Callers

pub fn with_token(name: Str, token: Str) -> TestClient {
  as_user(name).with_header("authorization", "Bearer {token}")
}

pub fn owner() -> TestClient { with_token("owner", owner_token) }

fn new_account(name: Str, body: Str) -> TestClient {
  id = owner().post("/accounts", body).int_at("id")
  with_token(name, owner().post("/accounts/{id}/token", "").text_at("token"))
}

pub fn new_partner() -> TestClient { new_account("partner", `{"name":"Pat","role":"owner"}`) }

pub fn new_dispatcher() -> TestClient {
  new_account("dispatcher", `{"name":"Dee","role":"dispatcher"}`)
}

pub fn new_crew_member(crew_id: Int) -> TestClient {
  body = json.object().put("name", "Cal").put("role", "crew").put("crew_id", crew_id).finish()
  new_account("crew {crew_id}", body)
}

// ## Adding records

pub fn new_crew(name: Str) -> Int {
  owner().post("/crews", json.object().put("name", name).finish()).int_at("id")
}

pub fn address_body(address: Str) -> Text { json.object().put("address", address).finish() }

// Adds a property with one drain, and returns the drain's id.
pub fn new_drain(address: Str) -> Int {
  id = owner().post("/properties", address_body(address)).int_at("id")
  owner().post("/properties/{id}/drains", `{"label":"Main run"}`).int_at("id")
}

pub fn new_call(drain_id: Int, crew_id: Int, received_at: Str) -> Int {
  body = json.object().put("drain_id", drain_id).put("crew_id", crew_id)
  owner().post("/calls", body.put("received_at", received_at).finish()).int_at("id")
}

// What a crew found, did and advised, and what the customer said to that advice.
pub data Work {
  cause: Str = "grease",
  method: Str = "rodding",
  advice: Str? = none,
  decision: Str? = none,
}

pub const roots: Work = Work { cause: "roots" }
pub const relining_advised: Work = Work { ..roots, advice: "relining" }
pub const relining_accepted: Work = Work { ..relining_advised, decision: "accepted" }
pub const relining_declined: Work = Work { ..relining_advised, decision: "declined" }

pub fn visit_body(visited_at: Str, work: Work = Work {}) -> Text {
  json.object()
    .put("visited_at", visited_at)
    .put("cause", work.cause)
    .put("method", work.method)
    .put("advised_repair", work.advice)
    .put("repair_decision", work.decision)
    .finish()
}

// Logs a call, records its visit, and returns that reply. Unless it's told otherwise, the call is
// at the same moment as the visit, and the owner sends both.
pub fn send_visit(
  drain_id: Int,
  crew_id: Int,
  visited_at: Str,
  work: Work = Work {},
  called_at: Str? = none,
  by: TestClient? = none,
) -> Reply {
  call_id = new_call(drain_id, crew_id, called_at else visited_at)
  reply = (by else owner()).post("/calls/{call_id}/visit", visit_body(visited_at, work))
  expect reply.status() == 201
  reply
}

// The usual case: a call at 01:00 on that date, and its visit an hour later.
// It returns the visit's id.
pub fn new_visit(drain_id: Int, crew_id: Int, date: Str, work: Work = Work {}) -> Int {
  send_visit(drain_id, crew_id, "{date}T02:00:00Z", work, "{date}T01:00:00Z").int_at("id")
}

// Records a repair at 02:00 on that date, and returns its id.
pub fn new_repair(drain_id: Int, date: Str, kind: Str = "relining") -> Int {
  body = json.object().put("repair", kind).put("repaired_at", "{date}T02:00:00Z")
  owner().post("/drains/{drain_id}/repairs", body.finish()).int_at("id")
}

// ## Reading replies

// Returns those fields of the object at `path`, as JSON with spaces between.
pub fn row(reply: Reply, path: Str, fields: Str) -> Text {
  fields.words().list().map(field => reply.json_at("{path}.{field}")).join(" ")
}

// Returns a `row` for each item of the list at `path`.
pub fn rows(reply: Reply, path: Str, fields: Str) -> List<Text> {
  List.filled_by(reply.int_at("{path}.size"), at => row(reply, "{path}.{at}", fields))
}

// Returns one field of each item of the list at `path`.
pub fn column<T: Json + Owned>(reply: Reply, path: Str, field: Str) -> List<T> {
  rows(reply, path, field).map(value => json.decode<T>(value))
}

// Returns the ids of the properties that a search lists.
pub fn found_by(part: Str) -> List<Int> {
  column<Int>(owner().get("/properties?address={part.percent_encode()}"), "items", "id")
}

data AdviceItem is Json { visit_id: Int, status: Text, repair_id: Int? }

// Returns the `visit_id`, the `status` and the `repair_id` of each item.
pub fn advice_list(query: Str = "") -> List<(Int, Text, Int?)> {
  json.decode<List<AdviceItem>>(owner().get("/advice?{query}").json_at("items"))
    .map(item => (item.visit_id, item.status, item.repair_id))
}

pub fn outcome(id: Int) -> Text { owner().get("/visits/{id}").text_at("verdict.outcome") }

// Returns the outcomes of the first visits that were entered, each with any `excused_by`.
pub fn judged(visits: Size) -> Text {
  outcomes = List.filled_by(visits, at => {
    visit = owner().get("/visits/{at + 1}")
    (shown, excuse) = (visit.text_at("verdict.outcome"), visit.json_at("verdict.excused_by"))
    if excuse == "null" { shown } else { "{shown} {excuse}" }
  })

  outcomes.join(", ")
}

// Returns the figures of the worst drain since the start of 2026.
pub fn chronic_line(query: Str = "") -> Text {
  report = owner().get("/reports/chronic-drains?from=2026-01-01T00:00:00Z{query}")
  row(report, "drains.0", "visits callbacks declined_repairs last_repaired_at visits_since_repair")
}
