// The ranked list of chronically blocked drains. It's about pipes and not blame, so it counts every
// visit, even one that's excused or still in guarantee.
import format { Flat }
import json { Json }
import sql { Row }
import server/db
import server/http
import server/verbs { Verbs }
import ./access { Owner }
import ./clock
import ./history { History, Visit }
import ./input { QueryOnly }
import ./period { Period }
import ./stored_histories
import ./work { Cause }

pub fn add_routes(edit router: http.Router<access.Identity>) {
  router.read("GET /reports/chronic-drains", report)
}

// What one drain needed in a period.
data Trouble is Json {
  drain_id: Int,
  visits: Int,
  callbacks: Int,
  declined_repairs: Int,
  main_cause: Cause,
  last_visited_at: Moment,
}

// Returns none if the drain had no visit in the period.
fn trouble(drain: History, period: Period) -> Trouble? {
  spec in_period = drain.visits.filter(visit => period.has(visit.visited_at))
  claim (result is none) == (in_period.size == 0)
  claim if result is some(found) {
    found.visits == in_period.size
      and found.declined_repairs == in_period.count(visit => visit.is_repair_declined)
      and is_main_cause(found.main_cause, in_period)
  }

  claim if result is some(found) {
    in_period.last() is some(last)
      and found.drain_id == last.drain_id
      and found.last_visited_at == last.visited_at
  }

  // A callback counts even if the visit that it's charged to was before the period.
  claim if result is some(found) {
    found.callbacks == range_list(0, drain.visits.size).count(at => {
      period.has(drain.visits[at].visited_at) and drain.charged_to(at) is not none
    })
  }

  var visits = List<Visit>(), callbacks = 0
  for at, visit in drain.visits {
    invariant visits == drain.visits[..at].filter(each => period.has(each.visited_at))

    if not period.has(visit.visited_at) { continue }
    visits.push(visit)
    if drain.charged_to(at) is not none { callbacks += 1 }
  }

  last = try visits.last()

  Trouble {
    drain_id: last.drain_id,
    visits: visits.size,
    callbacks,
    declined_repairs: visits.count(visit => visit.is_repair_declined),
    main_cause: main_cause(visits),
    last_visited_at: last.visited_at,
  }
}

// Returns the commonest cause. In a tie, it's the one that was seen most recently.
fn main_cause(visits: [Visit]) -> Cause {
  claim is_main_cause(result, visits)

  Cause.all.max_by(cause => {
    last_seen = visits.find_last_where(visit => visit.cause == cause) else -1
    (visits.count(visit => visit.cause == cause), last_seen)
  }) else panic("there's at least one cause")
}

fn rank(edit troubles: List<Trouble>) {
  claim is_permutation(troubles, old troubles)
  claim is_ranked(troubles)

  troubles.sort_by(
    each => (-each.visits, -each.callbacks, -each.last_visited_at.micros(), each.drain_id)
  )
}

type Positive = Int where it >= 1
type PageSize = Int where 1 <= it <= 1000
data Wanted is http.Query { min_visits: Positive = 3, limit: PageSize = 100, offset: Size = 0 }

pub data Site is Row { drain_id: Int, property_id: Int, address: Text, drain_label: Text }

data Line is Json {
  rank: Int,
  property_id: Int,
  address: Text,
  drain_label: Text,
  trouble: Flat<Trouble>,
}

data Report is Json { period: Period, total: Int, drains: List<Line> }

fn report(owner: Owner, asked: Period, wanted: Wanted, _: QueryOnly<Period, Wanted>) -> Report {
  asked.check()
  year_before = (asked.until else clock.now_for_report()) - 24h * 365
  period = Period { from: asked.from else year_before, until: asked.until }

  var troubles = List<Trouble>()
  stored_histories.each_drain(owner, drain => {
    if trouble(drain, period) is some(found) and found.visits >= wanted.min_visits {
      troubles.push(found)
    }
  })

  rank(edit troubles)
  shown = troubles[min(wanted.offset, troubles.size)..].first_items(wanted.limit)
  ids = shown.map(each => each.drain_id)
  sites = db.all<Site>("select * from {access.sites(owner)} site where drain_id = any({ids})")

  var drains = List<Line>()
  for at, each in shown {
    site = sites.first_where(site => site.drain_id == each.drain_id)
      else panic("no drain is ever deleted")
    drains.push(Line {
      rank: wanted.offset + at + 1,
      property_id: site.property_id,
      address: site.address,
      drain_label: site.drain_label,
      trouble: Flat(each),
    })
  }

  Report { period, total: troubles.size, drains }
}

// ## The rules in NOTES.md's words

// No cause is commoner, and none that's as common was seen since.
spec fn is_main_cause(main: Cause, visits: [Visit]) -> Bool {
  every at, visit in visits {
    times_seen(visit.cause, visits) < times_seen(main, visits)
      or (times_seen(visit.cause, visits) == times_seen(main, visits)
        and any later in at..visits.size { visits[later].cause == main })
  }
}

spec fn times_seen(cause: Cause, visits: [Visit]) -> Int {
  visits.count(visit => visit.cause == cause)
}

// No drain is listed below one that's less trouble.
spec fn is_ranked(troubles: [Trouble]) -> Bool {
  every below in 0..troubles.size {
    every above in 0..below { not is_worse(troubles[below], troubles[above]) }
  }
}

spec fn is_worse(one: Trouble, other: Trouble) -> Bool {
  if one.visits != other.visits { return one.visits > other.visits }
  if one.callbacks != other.callbacks { return one.callbacks > other.callbacks }
  if one.last_visited_at == other.last_visited_at { return one.drain_id < other.drain_id }
  one.last_visited_at > other.last_visited_at
}
