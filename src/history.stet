// One drain's visits and repairs, and which of the visits were callbacks or are excused. Nothing
// here is stored: it's worked out from the records each time, so one that's entered late or
// corrected can't leave a stale link behind.
import sql { Row }
import ./work { Cause, Decision, Method, Repair }

pub const max_guarantee_days = 3650
pub type GuaranteeDays = Int where 1 <= it <= max_guarantee_days

// The facts about a visit that the rules depend on.
pub data Visit is Row {
  id: Int,
  drain_id: Int,
  crew_id: Int,
  called_at: Moment,
  visited_at: Moment,
  guarantee_days: GuaranteeDays,
  cause: Cause,
  method: Method,
  advised_repair: Repair?,
  repair_decision: Decision?,
}

pub fn Visit.is_repair_declined(self) -> Bool { @repair_decision == :declined }

pub fn Visit.guarantee_ends_at(self) -> Moment { @visited_at + 24h * @guarantee_days }

fn Visit.guarantees(self, moment: Moment) -> Bool { @visited_at <= moment < @guarantee_ends_at() }

// The call's time counts too, so that a slow response can't hide a failed fix.
fn Visit.is_repeated_by(self, next: Visit) -> Bool {
  @guarantees(next.called_at) or @guarantees(next.visited_at)
}

pub data RepairDone { repair: Repair, repaired_at: Moment }

pub type History {
  pub readonly visits: List<Visit> = [],
  pub readonly repairs: List<RepairDone> = [],
  excuses: List<Size?> = [],
}
  // The visits are all to one drain, oldest first, and no two were at the same moment.
  claim every later in 0..@visits.size {
    every earlier in 0..later { is_earlier_on_drain(@visits[earlier], @visits[later]) }
  }

  // The repairs are oldest first too, but may tie.
  claim every later in 0..@repairs.size {
    every earlier in 0..later { @repairs[earlier].repaired_at <= @repairs[later].repaired_at }
  }

  // Each visit's excuse is worked out as it's added, so a long episode is only walked once.
  claim @excuses.size == @visits.size
  claim every at in 0..@visits.size { @excuses[at] == excuse_of(@visits, @repairs, at) }

pub fn History.new() -> History { History {} }

// The visits have to be to one drain, oldest first. Its repairs can be in any order.
pub fn History.of(visits: [Visit], repairs: [RepairDone] = []) -> History {
  claim result.visits == visits and is_permutation(result.repairs, repairs)

  var history = History { repairs: repairs.sorted_by(done => done.repaired_at) }
  for visit in visits { history.add(visit) }
  history
}

pub fn History.add(edit self, visit: Visit) {
  require @visits.last() is not some(last)
    or (last.drain_id == visit.drain_id and last.visited_at < visit.visited_at)
  claim @visits == old @visits + [visit] and @repairs == old @repairs

  @excuses.push(if visit.is_repair_declined() { @visits.size } else { @excuse_passed_to(visit) })
  @visits.push(visit)
}

// Returns the last visit's excuse, if the next one takes it.
fn History.excuse_passed_to(self, next: Visit) -> Size? {
  fix = try @visits.last()
  excuse = try @excuses[@visits.size - 1]
  declined = @visits[excuse].advised_repair
  has_new_advice = next.advised_repair is not none
    and (next.advised_repair != declined or next.repair_decision is not none)
  if not fix.is_repeated_by(next) or next.cause != fix.cause or has_new_advice { return none }

  // If a repair before the last visit had carried out the advice, that visit would have no excuse.
  between = @repairs_between(fix.visited_at, next.visited_at)
  if between.any(done => done.repair == declined) { none } else { excuse }
}

// Both ends are included.
fn History.repairs_between(self, first: Moment, last: Moment) -> [RepairDone] {
  require first <= last

  start = @repairs.partition_point(done => done.repaired_at < first)
  end = @repairs.partition_point(done => done.repaired_at <= last)
  @repairs[start..end]
}

// Returns the position of the visit whose declined repair excuses this one, if any does.
pub fn History.excused_by(self, at: Size) -> Size? {
  require at < @visits.size
  spec this = @visits[at]
  claim result == excuse_of(@visits, @repairs, at)
  claim (result == at) == (this.repair_decision == :declined)

  // Nobody is excused without a refusal, or by one whose repair had been made when they came.
  claim if result is some(excuse) {
    excuse <= at
      and @visits[excuse].repair_decision == :declined
      and (excuse == at or not is_carried_out_by(this.visited_at, @visits[excuse], @repairs))
  }

  @excuses[at]
}

// Returns the position of the visit that this one is a callback of, or none if it isn't a callback.
pub fn History.charged_to(self, at: Size) -> Size? {
  require at < @visits.size
  claim if result is some(blamed) { blamed < at }
  claim every other in 0..@visits.size {
    (result == other) == is_callback_of(@visits, @visits[at], @visits[other])
  }

  if at > 0 and @visits[at - 1].is_repeated_by(@visits[at]) { at - 1 } else { none }
}

// Returns the position of the callback that's charged to this visit, if there's one.
pub fn History.callback(self, at: Size) -> Size? {
  require at < @visits.size
  claim if result is some(next) { at < next < @visits.size }
  claim every other in 0..@visits.size {
    (result == other) == is_callback_of(@visits, @visits[other], @visits[at])
  }

  next = at + 1
  if next < @visits.size and @charged_to(next) is not none { next } else { none }
}

// ## The rules in the spec's words
// These go by drains and times, and not by positions in a list.

spec fn is_earlier_on_drain(earlier: Visit, later: Visit) -> Bool {
  earlier.drain_id == later.drain_id and earlier.visited_at < later.visited_at
}

spec fn is_in_guarantee(visit: Visit, moment: Moment) -> Bool {
  visit.visited_at <= moment and moment < visit.visited_at + 24h * visit.guarantee_days
}

spec fn joins_episode(next: Visit, fix: Visit) -> Bool {
  is_in_guarantee(fix, next.called_at) or is_in_guarantee(fix, next.visited_at)
}

pub spec fn is_callback_of(visits: [Visit], repeat: Visit, fix: Visit) -> Bool {
  is_earlier_on_drain(fix, repeat)
    and not (any other in visits {
      is_earlier_on_drain(fix, other) and is_earlier_on_drain(other, repeat)
    })
    and joins_episode(repeat, fix)
}

// However busy a drain is, one visit never has two callbacks held against it.
pub proof fn nobody_is_charged_twice(history: History, first: Size, second: Size) {
  require first < second < history.visits.size
  claim history.charged_to(first) is none or history.charged_to(first) != history.charged_to(second)
}

// ## The rules for excuses

pub spec fn is_one_episode(visits: [Visit], first: Int, last: Int) -> Bool {
  0 <= first <= last < visits.size
    and every at in first..last { joins_episode(visits[at + 1], visits[at]) }
}

spec fn is_carried_out_by(time: Moment, advice: Visit, repairs: [RepairDone]) -> Bool {
  any done in repairs {
    done.repair == advice.advised_repair and advice.visited_at <= done.repaired_at <= time
  }
}

// A callback is charged to the visit just before it, as `charged_to` shows.
spec fn excuse_of(visits: [Visit], repairs: [RepairDone], at: Int) -> Int? {
  claim if result is some(excuse) {
    0 <= excuse <= at < visits.size and visits[excuse].repair_decision == :declined
  }

  visit = try visits.get(at)
  if visit.repair_decision == :declined { return at }
  fix = try visits.get(at - 1)
  excuse = try excuse_of(visits, repairs, at - 1)
  if joins_episode(visit, fix) and takes_excuse(visit, fix, visits[excuse], repairs) {
    excuse
  } else {
    none
  }
}

spec fn takes_excuse(repeat: Visit, fix: Visit, declined: Visit, repairs: [RepairDone]) -> Bool {
  repeat.cause == fix.cause
    and (repeat.advised_repair is none
      or (repeat.advised_repair == declined.advised_repair and repeat.repair_decision is none))
    and not is_carried_out_by(repeat.visited_at, declined, repairs)
}
