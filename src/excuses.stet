// Which of a drain's visits are excused, because a customer declined a repair. An excuse is the
// position of the visit that has the refusal. They're found in two passes:
//
// 1. `find_later_refusals` goes back in time. It links advice that has no decision to the later
//    visit, if there's one, at which the customer declined that same repair.
// 2. `find_excuses` goes forward. It gives each visit the first that it has of these: its own
//    refusal, an excuse that the visit before passes on, or its later refusal from the first pass.
//
// The backward pass has to come first, since an excuse that it finds is passed on like any other.
// Each pass is followed by the rule that it's proved to match, in README.md's words.
import ./facts { RepairDone, Visit, is_in_order, is_oldest_first, is_one_episode, joins_episode }
import ./work { Repair }

// ## Going back: advice that's declined at a later visit

// For each visit whose advice has no decision, returns the later visit whose refusal answers it.
fn find_later_refusals(visits: [Visit], repairs: [RepairDone]) -> List<Size?> {
  proved require is_in_order(visits) and is_oldest_first(repairs)
  claim result.size == visits.size
  claim every at in 0..visits.size { result[at] == later_refusal(visits, repairs, at) }

  var refusals = List<Size?>.filled(visits.size, none)
  for at in reverse 0..visits.size {
    invariant every left in 0..at { refusals[left] is none }
    invariant every done in at..visits.size {
      refusals[done] == later_refusal(visits, repairs, done)
    }

    // It only looks as far as the same advice, which either has a decision or shares its answer.
    visit = visits[at]
    if visit.advised_repair is none or visit.repair_decision is not none { continue }
    next = advised_again(visits, at) else continue
    again = visits[next]
    if is_made_between(repairs, visit.advised_repair, visit.visited_at, again.visited_at) {
      continue
    }

    refusals[at] = if again.is_repair_declined() { next } else { refusals[next] }
  }

  refusals
}

// Returns the position of the next visit in this one's episode that gives the same advice.
fn advised_again(visits: [Visit], at: Size) -> Size? {
  require at < visits.size

  for next in at + 1..visits.size {
    if not visits[next - 1].shares_episode_with(visits[next]) { return none }
    if visits[next].advised_repair == visits[at].advised_repair { return next }
  }

  none
}

pub spec fn later_refusal(visits: [Visit], repairs: [RepairDone], at: Int) -> Int? {
  visit = try visits.get(at)
  if visit.repair_decision is not none { return none }
  answer = try next_decision(visits, at, try visit.advised_repair)
  is_made = is_carried_out_by(visits[answer].visited_at, visit, repairs)
  if visits[answer].repair_decision == :declined and not is_made { answer } else { none }
}

// The first visit after this one in its episode that has a decision on that kind of repair.
spec fn next_decision(visits: [Visit], at: Int, kind: Repair) -> Int? {
  claim every answer in 0..visits.size {
    (result == answer)
      == (at < answer
        and is_one_episode(visits, at, answer)
        and decides(visits[answer], kind)
        and every between in at + 1..answer { not decides(visits[between], kind) })
  }

  claim if result is some(answer) { 0 <= at < answer < visits.size }
  decreases max(visits.size - at, 0)

  (visit, next) = (try visits.get(at), try visits.get(at + 1))
  if not joins_episode(next, visit) { return none }
  if decides(next, kind) { at + 1 } else { next_decision(visits, at + 1, kind) }
}

spec fn decides(visit: Visit, kind: Repair) -> Bool {
  visit.advised_repair == kind and visit.repair_decision is not none
}

// ## Going forward: a refusal that stands

// Returns the excuse of each visit, if it has one.
pub fn find_excuses(visits: [Visit], repairs: [RepairDone]) -> List<Size?> {
  proved require is_in_order(visits) and is_oldest_first(repairs)
  claim result.size == visits.size
  claim every at in 0..visits.size { result[at] == excuse_of(visits, repairs, at) }

  refusals = find_later_refusals(visits, repairs)
  var excuses = List<Size?>()
  for at, visit in visits {
    invariant excuses.size == at
    invariant every done in 0..at { excuses[done] == excuse_of(visits, repairs, done) }

    if visit.is_repair_declined() {
      excuses.push(at)
    } else if at > 0
        and excuses[at - 1] is some(excuse)
        and is_passed_on(visits[at - 1], visit, visits[excuse].advised_repair, repairs) {
      excuses.push(excuse)
    } else {
      excuses.push(refusals[at])
    }
  }

  excuses
}

fn is_passed_on(fix: Visit, next: Visit, declined: Repair?, repairs: [RepairDone]) -> Bool {
  proved require is_oldest_first(repairs)

  has_new_advice = next.advised_repair is not none
    and (next.advised_repair != declined or next.repair_decision is not none)
  if not fix.shares_episode_with(next) or next.cause != fix.cause or has_new_advice { return false }

  // If a repair before the fix had carried out the advice, it would have no excuse to pass on.
  not is_made_between(repairs, declined, fix.visited_at, next.visited_at)
}

pub spec fn excuse_of(visits: [Visit], repairs: [RepairDone], at: Int) -> Int? {
  claim if result is some(excuse) {
    is_one_episode(visits, min(at, excuse), max(at, excuse))
      and visits[excuse].repair_decision == :declined
  }

  claim if result is some(excuse) and excuse > at {
    any advice in 0..=at { later_refusal(visits, repairs, advice) == excuse }
  }

  visit = try visits.get(at)
  if visit.repair_decision == :declined { return at }
  if visits.get(at - 1) is some(fix)
      and excuse_of(visits, repairs, at - 1) is some(excuse)
      and joins_episode(visit, fix)
      and takes_excuse(visit, fix, visits[excuse], repairs) {
    return excuse
  }

  later_refusal(visits, repairs, at)
}

spec fn takes_excuse(repeat: Visit, fix: Visit, declined: Visit, repairs: [RepairDone]) -> Bool {
  repeat.cause == fix.cause
    and (repeat.advised_repair is none
      or (repeat.advised_repair == declined.advised_repair and repeat.repair_decision is none))
    and not is_carried_out_by(repeat.visited_at, declined, repairs)
}

// ## Repairs, which end both kinds of excuse

// Both ends are included.
fn is_made_between(repairs: [RepairDone], kind: Repair?, first: Moment, last: Moment) -> Bool {
  require first <= last
  proved require is_oldest_first(repairs)
  claim result == any done in repairs { done.repair == kind and first <= done.repaired_at <= last }

  start = repairs.partition_point(done => done.repaired_at < first)
  end = repairs.partition_point(done => done.repaired_at <= last)
  repairs[start..end].any(done => done.repair == kind)
}

pub spec fn is_carried_out_by(time: Moment, advice: Visit, repairs: [RepairDone]) -> Bool {
  any done in repairs {
    done.repair == advice.advised_repair and advice.visited_at <= done.repaired_at <= time
  }
}
