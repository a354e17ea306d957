// Splits a stream of visits into drains' histories, keeping only one drain in memory.
import ./facts { RepairDone, Visit }
import ./history { History }

pub type Splitter {
  visits: List<Visit> = [],
  repairs: List<RepairDone> = [],
  added: ProofOnly<List<Visit>> = proof_only([]),
  returned: ProofOnly<List<History>> = proof_only([]),
}
  claim facts.is_in_order(@visits)

  // No visit is lost or repeated.
  claim @returned.flat_map(drain => drain.visits) + @visits == @added

  // A history is only returned once it's whole. Cutting one in two would lose a callback.
  claim every drain in @returned {
    @visits.last() is some(last)
      and drain.visits.size > 0
      and every visit in drain.visits { visit.drain_id < last.drain_id }
  }
  claim every later, drain in @returned {
    every earlier in 0..later {
      @returned[earlier].visits[0].drain_id < drain.visits[0].drain_id
    }
  }

pub fn Splitter.new() -> Splitter { Splitter {} }

// Returns the drain before, if this visit begins a new one. They have to come in order of drain,
// and then of time. A drain's repairs all come with its first visit.
pub fn Splitter.add(edit self, visit: Visit, repairs: [RepairDone] = []) -> History? {
  require @visits.last() is not some(last) or last.drain_id < visit.drain_id or visit.follows(last)
  require repairs.is_empty() or @visits.last()?.drain_id != visit.drain_id
  claim @added == old @added + [visit]
  claim @returned == if result is some(drain) { old @returned + [drain] } else { old @returned }
  claim if result is some(drain) { is_permutation(drain.repairs, old @repairs) }
  claim @repairs == if @visits.size == 1 { repairs } else { old @repairs }

  var whole: History? = none
  if @visits.last() is some(last) and last.drain_id != visit.drain_id {
    drain = History.of(replace(edit @visits, []), @repairs)
    @returned = proof_only(@returned + [drain])
    whole = drain
  }

  if @visits.is_empty() { @repairs = copy repairs }
  @visits.push(visit)
  @added = proof_only(@added + [visit])
  whole
}

// Returns the last drain once there are no more visits, or none if there never were any.
pub fn Splitter.finish(take self) -> History? {
  claim (result is none) == (old @added).is_empty()
  claim if result is some(last) {
    (old @returned).flat_map(drain => drain.visits) + last.visits == old @added
      and is_permutation(last.repairs, old @repairs)
  }

  if @visits.is_empty() { none } else { History.of(@visits, @repairs) }
}
