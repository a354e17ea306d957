// What a crew found and did when it answered a call.
import error
import json { Json }
import settings
import sql { Row }
import server/db { Page, Tx }
import server/http { Created }
import server/row
import server/row_ids { Id }
import server/verbs { Verbs }
import ./access { Office, User, Visits }
import ./calls { Call }
import ./clock
import ./episodes { JudgedVisit }
import ./facts { GuaranteeDays }
import ./input { FreeText, Paging, QueryOnly }
import ./work { Cause, Decision, Method, Repair }

pub fn add_routes(edit router: http.Router<access.Identity>) {
  router.change("POST /calls/:id/visit", record_visit)
  router.query("GET /visits", list_visits)
  router.query("GET /visits/:id", show_visit)
  router.change("PATCH /visits/:id", correct_visit)
  router.change("DELETE /visits/:id", remove_visit)
}

// What the company promises for the visits that are recorded from now on.
pub data Terms { guarantee_days: GuaranteeDays }

pub data VisitRecord is Row {
  id: Id<Visits>,
  call_id: Int,
  drain_id: Int,
  crew_id: Int,
  called_at: Moment,
  visited_at: Moment,
  cause: Cause,
  method: Method,
  advised_repair: Repair?,
  repair_decision: Decision?,
  notes: Text,
}

pub VisitRecord is Json { writes_null = true }

data Filter is http.Query { drain_id: Int?, crew_id: Int? }

fn list_visits(
  user: User,
  edit tx: Tx,
  filter: Filter,
  paging: Paging,
  _: QueryOnly<Filter, Paging>,
) -> Page<JudgedVisit> {
  var rows = access.visits_seen_by(user)
  if filter.drain_id is some(id) { rows = rows.where("drain_id = {id}") }
  if filter.crew_id is some(id) { rows = rows.where("crew_id = {id}") }
  page = tx.page<VisitRecord>(rows, "id desc", paging.page())
  Page { items: episodes.with_verdicts(edit tx, page.items), next: page.next }
}

fn show_visit(user: User, edit tx: Tx, id: Int) -> JudgedVisit {
  record = error.found(tx.find<VisitRecord>(access.visits_seen_by(user), id))
  episodes.with_verdict(edit tx, record)
}

data NewVisit is Json {
  visited_at: Moment?,
  cause: Cause,
  method: Method,
  advised_repair: Repair?,
  repair_decision: Decision?,
  notes: FreeText = "",
}

fn check_decision(decision: Decision?, advised_repair: Repair?) {
  claim succeeds == (decision is none or advised_repair is not none)

  if decision is not none and advised_repair is none {
    fail input.invalid("repair_decision", "needs an advised repair")
  }
}

// The visit is the assigned crew's, even if the office enters it. Nothing limits how long after its
// call it can be entered: see rule 6 in NOTES.md.
fn record_visit(user: User, edit tx: Tx, id: Int, new: NewVisit) -> Created<JudgedVisit> {
  // A crew can't excuse itself.
  claim if user.is_crew() and new.repair_decision == :declined { fails }

  call = error.found(tx.find<Call>(access.calls_seen_by(user), id))
  crew_id = call.crew_id else fail error.conflict("That call has no crew yet.", code: "unassigned")
  if call.visit_id is not none { fail calls.already_visited() }

  now = clock.now(edit tx)
  visited_at = new.visited_at else now
  input.check_time("visited_at", visited_at, now, called_at: call.received_at)
  check_decision(new.repair_decision, new.advised_repair)
  if not access.may_record_decision(user, new.repair_decision) {
    fail input.invalid("repair_decision", "only the office can record that a customer declined")
  }

  // A unique key refuses a second visit to the drain at the same moment, with a 409.
  guarantee_days = settings.Given<Terms>.get().guarantee_days
  record = row.required(tx.execute_one<VisitRecord>("""
    insert into {access.visits_to_record(user)} (
      call_id, drain_id, crew_id, called_at, visited_at, guarantee_days,
      cause, method, advised_repair, repair_decision, notes)
    values (
      {id}, {call.drain_id}, {crew_id}, {call.received_at}, {visited_at}, {guarantee_days},
      {new.cause}, {new.method}, {new.advised_repair}, {new.repair_decision}, {new.notes})
    returning *
    """))
  Created(episodes.with_verdict(edit tx, record))
}

data Details is Json, Row {
  visited_at: Moment,
  cause: Cause,
  method: Method,
  advised_repair: Repair?,
  repair_decision: Decision?,
  notes: FreeText,
}

data Editable is Row { id: Int, called_at: Moment, details: Details }

// This is also how the office records a decision that the customer made or changed later.
fn correct_visit(
  office: Office,
  edit tx: Tx,
  id: Int,
  body: http.Later<json.Doc>,
  patch: http.Patch<Details>,
) -> JudgedVisit {
  before = error.found(tx.find<Editable>(access.visits(office), id))
  details = patch.applied_to(before.details)
  input.check_time(
    "visited_at",
    details.visited_at,
    clock.now(edit tx),
    stored: before.details.visited_at,
    called_at: before.called_at,
  )

  check_decision(details.repair_decision, details.advised_repair)

  // Only the office knows whether it's mending a typo, or the customer has yet to hear this advice.
  is_decision_kept =
    details.repair_decision is not none and body.read().member("repair_decision") is :missing
  if is_decision_kept and details.advised_repair != before.details.advised_repair {
    fail input.invalid("repair_decision", "has to be given when the advised repair changes")
  }

  tx.save(access.visits(office), before, Editable { id, called_at: before.called_at, details })
  episodes.with_verdict(edit tx, row.required(tx.find<VisitRecord>(access.visits(office), id)))
}

// Its call is then open again, so a visit that was put on the wrong drain or crew can be redone.
fn remove_visit(office: Office, edit tx: Tx, id: Int) {
  tx.must_change("delete from {access.visits(office)} where id = {id}")
}
