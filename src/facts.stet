// What the rules know about a visit and a repair, and when one visit's episode goes on to the next.
// history.stet and excuses.stet both build on these.
import sql { Row }
import ./work { Cause, Decision, Method, Repair }

pub const max_guarantee_days = 3650
pub type GuaranteeDays = Int where 1 <= it <= max_guarantee_days

pub data Visit is Row {
  id: Int,
  drain_id: Int,
  crew_id: Int,
  called_at: Moment,
  visited_at: Moment,
  guarantee_days: GuaranteeDays,
  cause: Cause,
  method: Method,
  advised_repair: Repair?,
  repair_decision: Decision?,
}

pub fn Visit.is_repair_declined(self) -> Bool { @repair_decision == :declined }

pub fn Visit.guarantee_ends_at(self) -> Moment { @visited_at + 24h * @guarantee_days }

fn Visit.guarantees(self, moment: Moment) -> Bool { @visited_at <= moment < @guarantee_ends_at() }

pub fn Visit.follows(self, earlier: Visit) -> Bool {
  earlier.drain_id == @drain_id and earlier.visited_at < @visited_at
}

// The call's time counts too, so that a slow response can't hide a failed fix.
pub fn Visit.shares_episode_with(self, next: Visit) -> Bool {
  @guarantees(next.called_at) or @guarantees(next.visited_at)
}

pub data RepairDone { repair: Repair, repaired_at: Moment }

// ## The rules for order and for episodes, in README.md's words

pub spec fn is_earlier_on_drain(earlier: Visit, later: Visit) -> Bool {
  earlier.drain_id == later.drain_id and earlier.visited_at < later.visited_at
}

// The visits are all to one drain, oldest first, and no two were at the same moment.
pub spec fn is_in_order(visits: [Visit]) -> Bool {
  every later in 0..visits.size {
    every earlier in 0..later { is_earlier_on_drain(visits[earlier], visits[later]) }
  }
}

// Repairs may tie.
pub spec fn is_oldest_first(repairs: [RepairDone]) -> Bool {
  every later in 0..repairs.size {
    every earlier in 0..later { repairs[earlier].repaired_at <= repairs[later].repaired_at }
  }
}

spec fn is_in_guarantee(visit: Visit, moment: Moment) -> Bool {
  visit.visited_at <= moment and moment < visit.visited_at + 24h * visit.guarantee_days
}

pub spec fn joins_episode(next: Visit, fix: Visit) -> Bool {
  is_in_guarantee(fix, next.called_at) or is_in_guarantee(fix, next.visited_at)
}

pub spec fn is_one_episode(visits: [Visit], first: Int, last: Int) -> Bool {
  0 <= first <= last < visits.size
    and every at in first..last { joins_episode(visits[at + 1], visits[at]) }
}
