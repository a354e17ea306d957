// Counts visits by how they turned out.
import json { Json }
import ./facts { Visit }
import ./history { History }
import ./verdicts { Outcome }

pub type Rate = Decimal(4)

pub data Counts is Json {
  in_guarantee: Size = 0,
  excused: Size = 0,
  lasted: Size = 0,
  called_back: Size = 0,
}

pub spec fn Counts.of(self, outcome: Outcome) -> Size {
  match outcome {
    :in_guarantee => @in_guarantee
    :excused => @excused
    :lasted => @lasted
    :called_back => @called_back
  }
}

fn Counts.add(edit self, outcome: Outcome) {
  match outcome {
    :in_guarantee => @in_guarantee += 1
    :excused => @excused += 1
    :lasted => @lasted += 1
    :called_back => @called_back += 1
  }
}

pub fn Counts.rated(self) -> Int { @lasted + @called_back }
pub fn Counts.visits(self) -> Int { @rated() + @in_guarantee + @excused }

// Returns none if no visit can be rated yet, since 0 or 1 would be a judgment.
pub fn Counts.lasting_rate(self) -> Rate? {
  spec rated = @lasted + @called_back
  claim (result is none) == (rated == 0)

  // It's the share that lasted, to the nearest 0.0001.
  claim if result is some(rate) {
    -rated <= 2 * (rate.units * rated - @lasted * 10_000) <= rated
  }

  Rate.from_ratio(@lasted, @rated(), :half_even)
}

// The counts for each group of visits, such as each crew's.
pub type Tally<K: Key + Copy + Owned> { groups: Map<K, Counts> = Map() }

pub fn Tally.new<K>() -> Tally<K> { Tally {} }
pub fn Tally.get(self, group: K) -> Counts { @groups.get(group) else Counts {} }

// Counts each of the drain's visits in the group that `group_of` gives it. A visit that has none
// isn't counted, but can still be the callback of one that is.
pub fn Tally.add(edit self, drain: History, now: Moment, group_of: pure fn(Visit) -> K?) {
  claim every group: K, outcome: Outcome {
    @get(group).of(outcome)
      == (old self).get(group).of(outcome) + range_list(0, drain.visits.size).count(at => {
        group_of(drain.visits[at]) == group and verdicts.outcome(drain, at, now) == outcome
      })
  }

  for at, visit in drain.visits {
    if group_of(visit) is some(group) {
      @groups.get_or_insert(group, Counts {}).add(verdicts.outcome(drain, at, now))
    }
  }
}

// Each visit to these drains is counted once, in its group and under its outcome, and nothing else
// is.
pub spec fn Tally.is_of(self, drains: [History], now: Moment, group_of: fn(Visit) -> K?) -> Bool {
  every group: K, outcome: Outcome {
    @get(group).of(outcome) == drains.sum(drain => {
      range_list(0, drain.visits.size).count(at => {
        group_of(drain.visits[at]) == group and verdicts.outcome(drain, at, now) == outcome
      })
    })
  }
}
