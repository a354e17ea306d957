// The repairs that crews have advised, and what became of each, so the office knows whom to chase.
import json { Json }
import sql { Row }
import server/db { Page }
import server/http
import server/verbs { Verbs }
import ./access { Office, Visits }
import ./input { Paging, QueryOnly }
import ./work { Decision, Repair }

pub fn add_routes(edit router: http.Router<access.Identity>) {
  router.read("GET /advice", list_advice)
}

type Status = done | superseded | accepted | declined | awaiting
Status is Json, Row

table decision_for(status: Status?) -> Decision? {
  some(:accepted) => :accepted
  some(:declined) => :declined
  else            => none
}

data Advice is Row {
  visit_id: Int,
  drain_id: Int,
  address: Text,
  drain_label: Text,
  crew_id: Int,
  visited_at: Moment,
  advised_repair: Repair,
  status: Status,
  repair_id: Int?,
}

Advice is Json { writes_null = true }

// The database works out each status, so that a page that's filtered by it is still full. Each
// search is in order of time and stops at its first match, which keeps a long history cheap.
fn advice_of(office: Office, visits: sql.Rows<Visits>) -> sql.Rows<Advice> {
  """
    select visit.id as visit_id, visit.drain_id, property.address, drain.label as drain_label,
      visit.crew_id, visit.visited_at, visit.advised_repair, done.id as repair_id,
      case
        when done.id is not null then {Status.done}
        when (
          select later.id from {access.visits(office)} later
          where later.drain_id = visit.drain_id and later.visited_at > visit.visited_at
            and later.advised_repair = visit.advised_repair
            and (visit.repair_decision is null or later.repair_decision is not null)
          order by later.visited_at limit 1) is not null then {Status.superseded}
        when visit.repair_decision = {Decision.accepted} then {Status.accepted}
        when visit.repair_decision = {Decision.declined} then {Status.declined}
        else {Status.awaiting}
      end as status
    from {visits}
    join {access.drains(office)} on drain.id = visit.drain_id
    join {access.properties(office)} on property.id = drain.property_id
    left join lateral (
      select repair.id from {access.repairs(office)}
      where repair.drain_id = visit.drain_id and repair.repair = visit.advised_repair
        and repair.repaired_at >= visit.visited_at
      order by repair.repaired_at limit 1) done on true
    where visit.advised_repair is not null
    """
}

data Filter is http.Query { status: Status?, drain_id: Int?, crew_id: Int? }

fn list_advice(
  office: Office,
  filter: Filter,
  paging: Paging,
  _: QueryOnly<Filter, Paging>,
) -> Page<Advice> {
  var visits = access.visits(office).read_only()
  if filter.drain_id is some(id) { visits = visits.where("drain_id = {id}") }
  if filter.crew_id is some(id) { visits = visits.where("crew_id = {id}") }

  // This only saves working out a status that couldn't match.
  if decision_for(filter.status) is some(decision) {
    visits = visits.where("repair_decision = {decision}")
  }

  var rows = advice_of(office, visits)
  if filter.status is some(status) { rows = rows.where("status = {status}") }
  db.page<Advice>(rows, "visit_id desc", paging.page())
}
