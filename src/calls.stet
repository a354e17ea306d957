// Emergency calls. A dispatcher logs each one against a drain, and gives it to a crew.
import error
import json { Json }
import sql { Row }
import server/db { Page, Tx }
import server/http { Created }
import server/row
import server/row_ids { Id }
import server/verbs { Verbs }
import ./access { Calls, Office, User }
import ./clock
import ./crews
import ./input { FreeText, Paging, QueryOnly }
import ./properties { Drain }

pub fn add_routes(edit router: http.Router<access.Identity>) {
  router.read("GET /calls", list_calls)
  router.change("POST /calls", add_call)
  router.query("GET /calls/:id", show_call)
  router.change("PATCH /calls/:id", correct_call)
  router.change("DELETE /calls/:id", cancel_call)
}

// It has the address, since a crew can't look up properties.
pub data Call is Row {
  id: Id<Calls>,
  drain_id: Int,
  address: Text,
  drain_label: Text,
  received_at: Moment,
  problem: Text,
  crew_id: Int?,
  visit_id: Int?,  // A call is open until it has a visit.
}

pub Call is Json { writes_null = true }

data Filter is http.Query { drain_id: Int?, crew_id: Int?, is_open: Bool? }

fn list_calls(
  user: User,
  filter: Filter,
  paging: Paging,
  _: QueryOnly<Filter, Paging>,
) -> Page<Call> {
  var rows = access.calls_seen_by(user)
  if filter.drain_id is some(id) { rows = rows.where("drain_id = {id}") }
  if filter.crew_id is some(id) { rows = rows.where("crew_id = {id}") }
  if filter.is_open is some(is_open) { rows = rows.where("(visit_id is null) = {is_open}") }
  db.page<Call>(rows, "id desc", paging.page())
}

fn show_call(user: User, edit tx: Tx, id: Int) -> Call {
  error.found(tx.find<Call>(access.calls_seen_by(user), id))
}

data NewCall is Json { drain_id: Int, received_at: Moment?, problem: FreeText = "", crew_id: Int? }
data Details is Json, Row { drain_id: Int, received_at: Moment, problem: FreeText, crew_id: Int? }

// A correction also gives the `received_at` that's stored.
fn check_details(office: Office, edit tx: Tx, details: Details, stored_time: Moment? = none) {
  if tx.find<Drain>(access.drains(office), details.drain_id) is none {
    fail input.invalid("drain_id", "isn't a drain")
  }

  crews.check_exists(edit tx, details.crew_id)
  input.check_time("received_at", details.received_at, clock.now(edit tx), stored: stored_time)
}

fn add_call(office: Office, edit tx: Tx, new: NewCall) -> Created<Call> {
  details = Details {
    drain_id: new.drain_id,
    received_at: new.received_at else clock.now(edit tx),
    problem: new.problem,
    crew_id: new.crew_id,
  }

  check_details(office, edit tx, details)
  id = row.required(tx.execute_one<Int>("""
    insert into {access.calls(office)} (drain_id, received_at, problem, crew_id)
    values ({details.drain_id}, {details.received_at}, {details.problem}, {details.crew_id})
    returning id
    """))
  Created(row.required(tx.find<Call>(access.described_calls(office), id)))
}

data Editable is Row { id: Int, details: Details }

fn correct_call(office: Office, edit tx: Tx, id: Int, patch: http.Patch<Details>) -> Call {
  before = error.found(tx.find<Editable>(access.calls(office), id))
  details = patch.applied_to(before.details)
  check_details(office, edit tx, details, stored_time: before.details.received_at)
  if details != Details { ..before.details, problem: details.problem } {
    check_is_open(office, edit tx, id)
  }

  tx.save(access.calls(office), before, Editable { id, details })
  row.required(tx.find<Call>(access.described_calls(office), id))
}

fn cancel_call(office: Office, edit tx: Tx, id: Int) {
  check_is_open(office, edit tx, id)
  tx.must_change("delete from {access.calls(office)} where id = {id}")
}

// The visit's foreign key would refuse the change too, but wouldn't say why.
fn check_is_open(office: Office, edit tx: Tx, id: Int) {
  if error.found(tx.find<Call>(access.described_calls(office), id)).visit_id is not none {
    fail already_visited()
  }
}

pub fn already_visited() -> error.Error {
  error.conflict("That call already has a visit.", code: "already_visited")
}
