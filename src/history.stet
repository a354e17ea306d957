// One drain's visits and repairs, and which of the visits were callbacks. The main rule is
// `charged_to`. Nothing here is stored: it's worked out from the records each time, so one that's
// entered late or corrected can't leave a stale link behind.
import ./excuses { excuse_of, find_excuses, is_carried_out_by, later_refusal }
import ./facts {
  RepairDone, Visit, is_earlier_on_drain, is_in_order, is_oldest_first, is_one_episode,
  joins_episode,
}

pub type History {
  pub readonly visits: List<Visit>,
  pub readonly repairs: List<RepairDone>,
  excuses: List<Size?>,
}
  claim is_in_order(@visits)
  claim is_oldest_first(@repairs)

  // Excuses are worked out for all the visits together, so a long episode stays cheap to judge.
  claim @excuses.size == @visits.size
  claim every at in 0..@visits.size { @excuses[at] == excuse_of(@visits, @repairs, at) }

// The visits have to be to one drain, oldest first. Its repairs can be in any order.
pub fn History.of(take visits: List<Visit>, repairs: [RepairDone] = []) -> History {
  require every at in 1..visits.size { visits[at].follows(visits[at - 1]) }
  claim result.visits == old visits and is_permutation(result.repairs, repairs)

  sorted = repairs.sorted_by(done => done.repaired_at)
  excuses = find_excuses(visits, sorted)
  History { visits, repairs: sorted, excuses }
}

// ## Callbacks

// Returns the position of the visit that this one is a callback of, or none if it isn't a callback.
pub fn History.charged_to(self, at: Size) -> Size? {
  require at < @visits.size
  claim if result is some(blamed) { blamed < at }
  claim every other in 0..@visits.size {
    (result == other) == is_callback_of(@visits, @visits[at], @visits[other])
  }

  // Another crew's visit is only held against a fix if its call came once that fix was made.
  claim if result is some(blamed) and @visits[blamed].crew_id != @visits[at].crew_id {
    @visits[at].called_at >= @visits[blamed].visited_at
  }

  if not @continues_episode(at) { return none }
  if was_called_before_anothers_fix(@visits[at], @visits[at - 1]) { none } else { at - 1 }
}

// The exception for two calls about one blockage. A call that came before the fix says nothing
// about whether it lasted. A crew that follows its own fix gets no such allowance.
fn was_called_before_anothers_fix(visit: Visit, fix: Visit) -> Bool {
  visit.crew_id != fix.crew_id and visit.called_at < fix.visited_at
}

// Returns the position of the callback that's charged to this visit, if there's one.
pub fn History.callback(self, at: Size) -> Size? {
  require at < @visits.size
  claim if result is some(next) { at < next < @visits.size }
  claim every other in 0..@visits.size {
    (result == other) == is_callback_of(@visits, @visits[other], @visits[at])
  }

  next = at + 1
  if next < @visits.size and @charged_to(next) is not none { next } else { none }
}

// The rule in README.md's words. It goes by drains and times, and not by positions in a list.
pub spec fn is_callback_of(visits: [Visit], repeat: Visit, fix: Visit) -> Bool {
  is_earlier_on_drain(fix, repeat)
    and not (any other in visits {
      is_earlier_on_drain(fix, other) and is_earlier_on_drain(other, repeat)
    })
    and joins_episode(repeat, fix)
    and not are_two_calls_about_one_blockage(repeat, fix)
}

spec fn are_two_calls_about_one_blockage(repeat: Visit, fix: Visit) -> Bool {
  repeat.crew_id != fix.crew_id and repeat.called_at < fix.visited_at
}

// However busy a drain is, one visit never has two callbacks held against it.
pub proof fn nobody_is_charged_twice(history: History, first: Size, second: Size) {
  require first < second < history.visits.size
  claim history.charged_to(first) is none or history.charged_to(first) != history.charged_to(second)
}

// ## Episodes and excuses

// Returns whether this visit is in the same episode as the one before it. That's true of every
// callback, and can be true of a visit that answers a second call about one blockage.
pub fn History.continues_episode(self, at: Size) -> Bool {
  require at < @visits.size
  claim result == is_one_episode(@visits, at - 1, at)

  at > 0 and @visits[at - 1].shares_episode_with(@visits[at])
}

// Returns the position of the visit whose declined repair excuses this one, if any does.
pub fn History.excused_by(self, at: Size) -> Size? {
  require at < @visits.size
  spec this = @visits[at]
  claim result == excuse_of(@visits, @repairs, at)
  claim (result == at) == (this.repair_decision == :declined)

  // Nobody is excused without a refusal, or by an earlier one whose repair had been made when they
  // came.
  claim if result is some(excuse) {
    excuse < @visits.size
      and @visits[excuse].repair_decision == :declined
      and (excuse >= at or not is_carried_out_by(this.visited_at, @visits[excuse], @repairs))
  }

  // A later refusal only reaches back as far as advice that it answers.
  claim if result is some(excuse) and excuse > at {
    any advice in 0..=at { later_refusal(@visits, @repairs, advice) == excuse }
  }

  @excuses[at]
}
