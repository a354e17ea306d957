// Visits and repairs for the tests of the rules.
import ./facts { RepairDone, Visit }
import ./work { Repair }

pub fn day(number: Int) -> Moment { Moment.epoch() + 24h * number }

// The crew came as soon as it was called, and gave a guarantee of 30 days.
pub fn visit_on(number: Int) -> Visit {
  Visit {
    id: number,
    drain_id: 1,
    crew_id: 1,
    called_at: day(number),
    visited_at: day(number),
    guarantee_days: 30,
    cause: :grease,
    method: :rodding,
    advised_repair: none,
    repair_decision: none,
  }
}

pub fn declined_on(number: Int) -> Visit {
  Visit { ..visit_on(number), advised_repair: :relining, repair_decision: :declined }
}

pub fn repair_on(number: Int, repair: Repair = :relining) -> RepairDone {
  RepairDone { repair, repaired_at: day(number) }
}
