// The ranked list of chronically blocked drains. It's about pipes and not blame, so it counts every
// visit, even one that's excused or still in guarantee.
import format { Flat }
import json { Json }
import sql { Row }
import server/db
import server/http
import server/verbs { Verbs }
import ./access { Owner }
import ./clock
import ./facts { RepairDone, Visit }
import ./history { History }
import ./input { QueryOnly }
import ./period { Period }
import ./stored_histories
import ./work { Cause }

pub fn add_routes(edit router: http.Router<access.Identity>) {
  router.read("GET /reports/chronic-drains", report)
}

// What one drain needed in a period.
data Trouble {
  drain_id: Int,
  visits: Int,
  callbacks: Int,
  declined_repairs: Int,
  main_cause: Cause,
  last_visited_at: Moment,
  last_repaired_at: Moment?,
  visits_since_repair: Int?,
}

Trouble is Json { writes_null = true }

// Returns none if the drain had no visit in the period.
fn trouble(drain: History, period: Period) -> Trouble? {
  spec in_period = drain.visits.filter(visit => period.has(visit.visited_at))
  claim (result is none) == (in_period.size == 0)
  claim if result is some(found) {
    found.visits == in_period.size
      and found.declined_repairs == in_period.count(visit => visit.repair_decision == :declined)
      and is_main_cause(found.main_cause, in_period)
  }

  claim if result is some(found) {
    in_period.last() is some(last)
      and found.drain_id == last.drain_id
      and found.last_visited_at == last.visited_at
  }

  // A callback counts even if the visit that it's charged to was before the period.
  claim if result is some(found) {
    found.callbacks == range_list(0, drain.visits.size).count(at => {
      period.has(drain.visits[at].visited_at) and drain.charged_to(at) is not none
    })
  }

  claim if result is some(found) {
    is_last_repair(found.last_repaired_at, drain.repairs, period.until)
      and match found.last_repaired_at {
        some(time) => found.visits_since_repair == in_period.count(visit => visit.visited_at > time)
        none => found.visits_since_repair is none
      }
  }

  var visits = List<Visit>(), callbacks = 0
  for at, visit in drain.visits {
    invariant visits == drain.visits[..at].filter(each => period.has(each.visited_at))

    if not period.has(visit.visited_at) { continue }
    visits.push(visit)
    if drain.charged_to(at) is not none { callbacks += 1 }
  }

  last = try visits.last()
  so_far = Period { from: none, until: period.until }
  last_repaired_at = drain.repairs.last_where(done => so_far.has(done.repaired_at))?.repaired_at

  Trouble {
    drain_id: last.drain_id,
    visits: visits.size,
    callbacks,
    declined_repairs: visits.count(visit => visit.is_repair_declined()),
    main_cause: main_cause(visits),
    last_visited_at: last.visited_at,
    last_repaired_at,
    visits_since_repair: last_repaired_at.map(
      time => visits.count(visit => visit.visited_at > time)
    ),
  }
}

// Returns the commonest cause. In a tie, it's the one that was seen most recently.
fn main_cause(visits: [Visit]) -> Cause {
  claim is_main_cause(result, visits)

  Cause.all.max_by(cause => {
    last_seen = visits.find_last_where(visit => visit.cause == cause) else -1
    (visits.count(visit => visit.cause == cause), last_seen)
  }) else panic("there's at least one cause")
}

fn rank(edit troubles: List<Trouble>) {
  claim is_permutation(troubles, old troubles)
  claim is_ranked(troubles)

  troubles.sort_by(
    each => (-each.visits, -each.callbacks, -each.last_visited_at.micros(), each.drain_id)
  )
}

type Positive = Int where it >= 1
type PageSize = Int where 1 <= it <= 1000
data Wanted is http.Query { min_visits: Positive = 3, limit: PageSize = 100, offset: Size = 0 }

pub data Site is Row { drain_id: Int, property_id: Int, address: Text, drain_label: Text }

data Line is Json {
  rank: Int,
  property_id: Int,
  address: Text,
  drain_label: Text,
  trouble: Flat<Trouble>,
}

data Report is Json { period: Period, total: Int, drains: List<Line> }

fn report(owner: Owner, asked: Period, wanted: Wanted, _: QueryOnly<Period, Wanted>) -> Report {
  asked.check()
  year_before = (asked.until else clock.now_for_report()) - 24h * 365
  period = Period { from: asked.from else year_before, until: asked.until }

  var troubles = List<Trouble>()
  stored_histories.each_drain(owner, drain => {
    if trouble(drain, period) is some(found) and found.visits >= wanted.min_visits {
      troubles.push(found)
    }
  })

  rank(edit troubles)
  shown = troubles[min(wanted.offset, troubles.size)..].first_items(wanted.limit)
  ids = shown.map(each => each.drain_id)
  sites = db.all<Site>("select * from {access.sites(owner)} site where drain_id = any({ids})")

  var drains = List<Line>()
  for at, each in shown {
    site = sites.first_where(site => site.drain_id == each.drain_id)
      else panic("no drain is ever deleted")
    drains.push(Line {
      rank: wanted.offset + at + 1,
      property_id: site.property_id,
      address: site.address,
      drain_label: site.drain_label,
      trouble: Flat(each),
    })
  }

  Report { period, total: troubles.size, drains }
}

// ## The rules in NOTES.md's words

// No cause is commoner, and none that's as common was seen since.
spec fn is_main_cause(main: Cause, visits: [Visit]) -> Bool {
  every at, visit in visits {
    times_seen(visit.cause, visits) < times_seen(main, visits)
      or (times_seen(visit.cause, visits) == times_seen(main, visits)
        and any later in at..visits.size { visits[later].cause == main })
  }
}

spec fn times_seen(cause: Cause, visits: [Visit]) -> Int {
  visits.count(visit => visit.cause == cause)
}

// It's the time of the latest repair before `until`, however long ago, and none if there's no such
// repair.
spec fn is_last_repair(last: Moment?, repairs: [RepairDone], until: Moment?) -> Bool {
  (every done in repairs {
    if is_before(done.repaired_at, until) { last is some(time) and done.repaired_at <= time }
  })
    and (last is not some(time)
      or (is_before(time, until) and any done in repairs { done.repaired_at == time }))
}

spec fn is_before(time: Moment, until: Moment?) -> Bool { until is not some(end) or time < end }

// No drain is listed below one that's less trouble.
spec fn is_ranked(troubles: [Trouble]) -> Bool {
  every below in 0..troubles.size {
    every above in 0..below { not is_worse(troubles[below], troubles[above]) }
  }
}

spec fn is_worse(one: Trouble, other: Trouble) -> Bool {
  if one.visits != other.visits { return one.visits > other.visits }
  if one.callbacks != other.callbacks { return one.callbacks > other.callbacks }
  if one.last_visited_at == other.last_visited_at { return one.drain_id < other.drain_id }
  one.last_visited_at > other.last_visited_at
}
