// The span of time that a report covers.
import json { Json }
import server/http
import ./input

// It includes `from` and leaves out `until`, so adjoining periods never share a visit. Either end
// may be open.
pub data Period is http.Query { from: Moment?, until: Moment? }
pub Period is Json { writes_null = true }

pub fn Period.has(self, moment: Moment) -> Bool {
  claim result
    == ((@from is not some(from) or from <= moment)
      and (@until is not some(until) or moment < until))

  if @from is some(from) and moment < from { return false }
  if @until is some(until) and moment >= until { return false }
  true
}

// An empty report would hide the mistake.
pub fn Period.check(self) {
  if @from is some(from) and @until is some(until) and until <= from {
    fail input.invalid("from", "has to be before the end of the period")
  }
}

pub proof fn a_visit_is_in_one_part(
  from: Moment,
  split: Moment,
  until: Moment,
  visited_at: Moment,
) {
  require from <= split <= until

  spec is_in_first = Period { from, until: split }.has(visited_at)
  spec is_in_second = Period { from: split, until }.has(visited_at)
  claim not (is_in_first and is_in_second)
  claim (is_in_first or is_in_second) == (from <= visited_at < until)
}
