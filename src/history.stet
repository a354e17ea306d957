// One drain's visits and repairs, and which of the visits were callbacks or are excused. Nothing
// here is stored: it's worked out from the records each time, so one that's entered late or
// corrected can't leave a stale link behind.
import sql { Row }
import ./work { Cause, Decision, Method, Repair }

pub const max_guarantee_days = 3650
pub type GuaranteeDays = Int where 1 <= it <= max_guarantee_days

// The facts about a visit that the rules depend on.
pub data Visit is Row {
  id: Int,
  drain_id: Int,
  crew_id: Int,
  called_at: Moment,
  visited_at: Moment,
  guarantee_days: GuaranteeDays,
  cause: Cause,
  method: Method,
  advised_repair: Repair?,
  repair_decision: Decision?,
}

pub fn Visit.is_repair_declined(self) -> Bool { @repair_decision == :declined }

pub fn Visit.guarantee_ends_at(self) -> Moment { @visited_at + 24h * @guarantee_days }

fn Visit.guarantees(self, moment: Moment) -> Bool { @visited_at <= moment < @guarantee_ends_at() }

pub fn Visit.follows(self, earlier: Visit) -> Bool {
  earlier.drain_id == @drain_id and earlier.visited_at < @visited_at
}

// The call's time counts too, so that a slow response can't hide a failed fix.
fn Visit.shares_episode_with(self, next: Visit) -> Bool {
  @guarantees(next.called_at) or @guarantees(next.visited_at)
}

pub data RepairDone { repair: Repair, repaired_at: Moment }

pub type History {
  pub readonly visits: List<Visit>,
  pub readonly repairs: List<RepairDone>,
  excuses: List<Size?>,
}
  claim is_in_order(@visits)
  claim is_oldest_first(@repairs)

  // Excuses are worked out for all the visits together, so a long episode stays cheap to judge.
  claim @excuses.size == @visits.size
  claim every at in 0..@visits.size { @excuses[at] == excuse_of(@visits, @repairs, at) }

// The visits have to be to one drain, oldest first. Its repairs can be in any order.
pub fn History.of(take visits: List<Visit>, repairs: [RepairDone] = []) -> History {
  require every at in 1..visits.size { visits[at].follows(visits[at - 1]) }
  claim result.visits == old visits and is_permutation(result.repairs, repairs)

  sorted = repairs.sorted_by(done => done.repaired_at)
  excuses = find_excuses(visits, sorted)
  History { visits, repairs: sorted, excuses }
}

fn find_excuses(visits: [Visit], repairs: [RepairDone]) -> List<Size?> {
  proved require is_in_order(visits) and is_oldest_first(repairs)
  claim result.size == visits.size
  claim every at in 0..visits.size { result[at] == excuse_of(visits, repairs, at) }

  refusals = find_later_refusals(visits, repairs)
  var excuses = List<Size?>()
  for at, visit in visits {
    invariant excuses.size == at
    invariant every done in 0..at { excuses[done] == excuse_of(visits, repairs, done) }

    if visit.is_repair_declined() {
      excuses.push(at)
    } else if at > 0
        and excuses[at - 1] is some(excuse)
        and visits[at - 1].passes_excuse_to(visit, visits[excuse].advised_repair, repairs) {
      excuses.push(excuse)
    } else {
      excuses.push(refusals[at])
    }
  }

  excuses
}

fn Visit.passes_excuse_to(self, next: Visit, declined: Repair?, repairs: [RepairDone]) -> Bool {
  proved require is_oldest_first(repairs)

  has_new_advice = next.advised_repair is not none
    and (next.advised_repair != declined or next.repair_decision is not none)
  if not @shares_episode_with(next) or next.cause != @cause or has_new_advice { return false }

  // If a repair before this visit had carried out the advice, it would have no excuse to pass on.
  not is_made_between(repairs, declined, @visited_at, next.visited_at)
}

// For each visit whose advice has no decision, returns the later visit whose refusal answers it.
fn find_later_refusals(visits: [Visit], repairs: [RepairDone]) -> List<Size?> {
  proved require is_in_order(visits) and is_oldest_first(repairs)
  claim result.size == visits.size
  claim every at in 0..visits.size { result[at] == later_refusal(visits, repairs, at) }

  var refusals = List<Size?>.filled(visits.size, none)
  for at in reverse 0..visits.size {
    invariant every left in 0..at { refusals[left] is none }
    invariant every done in at..visits.size {
      refusals[done] == later_refusal(visits, repairs, done)
    }

    // It only looks as far as the same advice, which either has a decision or shares its answer.
    visit = visits[at]
    if visit.advised_repair is none or visit.repair_decision is not none { continue }
    next = advised_again(visits, at) else continue
    again = visits[next]
    if is_made_between(repairs, visit.advised_repair, visit.visited_at, again.visited_at) {
      continue
    }

    refusals[at] = if again.is_repair_declined() { next } else { refusals[next] }
  }

  refusals
}

// Returns the position of the next visit in this one's episode that gives the same advice.
fn advised_again(visits: [Visit], at: Size) -> Size? {
  require at < visits.size

  for next in at + 1..visits.size {
    if not visits[next - 1].shares_episode_with(visits[next]) { return none }
    if visits[next].advised_repair == visits[at].advised_repair { return next }
  }

  none
}

// Both ends are included.
fn is_made_between(repairs: [RepairDone], kind: Repair?, first: Moment, last: Moment) -> Bool {
  require first <= last
  proved require is_oldest_first(repairs)
  claim result == any done in repairs { done.repair == kind and first <= done.repaired_at <= last }

  start = repairs.partition_point(done => done.repaired_at < first)
  end = repairs.partition_point(done => done.repaired_at <= last)
  repairs[start..end].any(done => done.repair == kind)
}

// Returns the position of the visit whose declined repair excuses this one, if any does.
pub fn History.excused_by(self, at: Size) -> Size? {
  require at < @visits.size
  spec this = @visits[at]
  claim result == excuse_of(@visits, @repairs, at)
  claim (result == at) == (this.repair_decision == :declined)

  // Nobody is excused without a refusal, or by an earlier one whose repair had been made when they
  // came.
  claim if result is some(excuse) {
    excuse < @visits.size
      and @visits[excuse].repair_decision == :declined
      and (excuse >= at or not is_carried_out_by(this.visited_at, @visits[excuse], @repairs))
  }

  // A later refusal only reaches back as far as advice that it answers.
  claim if result is some(excuse) and excuse > at {
    any advice in 0..=at { later_refusal(@visits, @repairs, advice) == excuse }
  }

  @excuses[at]
}

// Every callback does, and so can a visit that's charged to nobody.
pub fn History.continues_episode(self, at: Size) -> Bool {
  require at < @visits.size
  claim result == is_one_episode(@visits, at - 1, at)

  at > 0 and @visits[at - 1].shares_episode_with(@visits[at])
}

// Returns the position of the visit that this one is a callback of, or none if it isn't a callback.
pub fn History.charged_to(self, at: Size) -> Size? {
  require at < @visits.size
  claim if result is some(blamed) { blamed < at }
  claim every other in 0..@visits.size {
    (result == other) == is_callback_of(@visits, @visits[at], @visits[other])
  }

  // Another crew's visit is only held against a fix if its call came once that fix was made.
  claim if result is some(blamed) and @visits[blamed].crew_id != @visits[at].crew_id {
    @visits[at].called_at >= @visits[blamed].visited_at
  }

  if not @continues_episode(at) { return none }
  (fix, visit) = (@visits[at - 1], @visits[at])
  is_same_blockage = visit.crew_id != fix.crew_id and visit.called_at < fix.visited_at
  if is_same_blockage { none } else { at - 1 }
}

// Returns the position of the callback that's charged to this visit, if there's one.
pub fn History.callback(self, at: Size) -> Size? {
  require at < @visits.size
  claim if result is some(next) { at < next < @visits.size }
  claim every other in 0..@visits.size {
    (result == other) == is_callback_of(@visits, @visits[other], @visits[at])
  }

  next = at + 1
  if next < @visits.size and @charged_to(next) is not none { next } else { none }
}

// ## The rules in the spec's words
// These go by drains and times, and not by positions in a list.

spec fn is_earlier_on_drain(earlier: Visit, later: Visit) -> Bool {
  earlier.drain_id == later.drain_id and earlier.visited_at < later.visited_at
}

// The visits are all to one drain, oldest first, and no two were at the same moment.
pub spec fn is_in_order(visits: [Visit]) -> Bool {
  every later in 0..visits.size {
    every earlier in 0..later { is_earlier_on_drain(visits[earlier], visits[later]) }
  }
}

// Repairs may tie.
spec fn is_oldest_first(repairs: [RepairDone]) -> Bool {
  every later in 0..repairs.size {
    every earlier in 0..later { repairs[earlier].repaired_at <= repairs[later].repaired_at }
  }
}

spec fn is_in_guarantee(visit: Visit, moment: Moment) -> Bool {
  visit.visited_at <= moment and moment < visit.visited_at + 24h * visit.guarantee_days
}

spec fn joins_episode(next: Visit, fix: Visit) -> Bool {
  is_in_guarantee(fix, next.called_at) or is_in_guarantee(fix, next.visited_at)
}

pub spec fn is_callback_of(visits: [Visit], repeat: Visit, fix: Visit) -> Bool {
  is_earlier_on_drain(fix, repeat)
    and not (any other in visits {
      is_earlier_on_drain(fix, other) and is_earlier_on_drain(other, repeat)
    })
    and joins_episode(repeat, fix)
    and not (repeat.crew_id != fix.crew_id and repeat.called_at < fix.visited_at)
}

// However busy a drain is, one visit never has two callbacks held against it.
pub proof fn nobody_is_charged_twice(history: History, first: Size, second: Size) {
  require first < second < history.visits.size
  claim history.charged_to(first) is none or history.charged_to(first) != history.charged_to(second)
}

// ## The rules for excuses

pub spec fn is_one_episode(visits: [Visit], first: Int, last: Int) -> Bool {
  0 <= first <= last < visits.size
    and every at in first..last { joins_episode(visits[at + 1], visits[at]) }
}

spec fn is_carried_out_by(time: Moment, advice: Visit, repairs: [RepairDone]) -> Bool {
  any done in repairs {
    done.repair == advice.advised_repair and advice.visited_at <= done.repaired_at <= time
  }
}

spec fn excuse_of(visits: [Visit], repairs: [RepairDone], at: Int) -> Int? {
  claim if result is some(excuse) {
    is_one_episode(visits, min(at, excuse), max(at, excuse))
      and visits[excuse].repair_decision == :declined
  }

  claim if result is some(excuse) and excuse > at {
    any advice in 0..=at { later_refusal(visits, repairs, advice) == excuse }
  }

  visit = try visits.get(at)
  if visit.repair_decision == :declined { return at }
  if visits.get(at - 1) is some(fix)
      and excuse_of(visits, repairs, at - 1) is some(excuse)
      and joins_episode(visit, fix)
      and takes_excuse(visit, fix, visits[excuse], repairs) {
    return excuse
  }

  later_refusal(visits, repairs, at)
}

spec fn later_refusal(visits: [Visit], repairs: [RepairDone], at: Int) -> Int? {
  visit = try visits.get(at)
  if visit.repair_decision is not none { return none }
  answer = try next_decision(visits, at, try visit.advised_repair)
  is_made = is_carried_out_by(visits[answer].visited_at, visit, repairs)
  if visits[answer].repair_decision == :declined and not is_made { answer } else { none }
}

// The first visit after this one in its episode that has a decision on that kind of repair.
spec fn next_decision(visits: [Visit], at: Int, kind: Repair) -> Int? {
  claim every answer in 0..visits.size {
    (result == answer)
      == (at < answer
        and is_one_episode(visits, at, answer)
        and decides(visits[answer], kind)
        and every between in at + 1..answer { not decides(visits[between], kind) })
  }

  claim if result is some(answer) { 0 <= at < answer < visits.size }
  decreases max(visits.size - at, 0)

  (visit, next) = (try visits.get(at), try visits.get(at + 1))
  if not joins_episode(next, visit) { return none }
  if decides(next, kind) { at + 1 } else { next_decision(visits, at + 1, kind) }
}

spec fn decides(visit: Visit, kind: Repair) -> Bool {
  visit.advised_repair == kind and visit.repair_decision is not none
}

spec fn takes_excuse(repeat: Visit, fix: Visit, declined: Visit, repairs: [RepairDone]) -> Bool {
  repeat.cause == fix.cause
    and (repeat.advised_repair is none
      or (repeat.advised_repair == declined.advised_repair and repeat.repair_decision is none))
    and not is_carried_out_by(repeat.visited_at, declined, repairs)
}
