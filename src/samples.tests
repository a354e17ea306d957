// Visits for the tests of the rules.
import ./history { Visit }

pub fn day(number: Int) -> Moment { Moment.epoch() + 24h * number }

// The crew came as soon as it was called, and gave a guarantee of 30 days.
pub fn visit_on(number: Int) -> Visit {
  Visit {
    id: number,
    drain_id: 1,
    crew_id: 1,
    called_at: day(number),
    visited_at: day(number),
    guarantee_days: 30,
    cause: :grease,
    method: :rodding,
    is_repair_declined: false,
  }
}
