// How each visit turned out, and which episode it's part of.
import json { Json }
import ./facts { Visit, is_one_episode }
import ./history { History, is_callback_of }

// Only `lasted` and `called_back` count toward a rate.
pub type Outcome = in_guarantee | excused | lasted | called_back
pub Outcome is Json

pub data Verdict {
  outcome: Outcome,
  guarantee_ends_at: Moment,
  callback_of: Int?,     // The visit that this one is charged to
  called_back_by: Int?,  // The visit that's charged to this one
  episode_id: Int,       // The visit that began its episode
  excused_by: Int?,      // The visit whose declined repair excuses this one
}

pub Verdict is Json { writes_null = true }

// A visit that has already failed still waits for its guarantee to end. Otherwise recent failures
// would be counted before the recent fixes that lasted, and every rate would look worse than it is.
pub fn outcome(drain: History, at: Size, now: Moment) -> Outcome {
  require at < drain.visits.size
  spec this = drain.visits[at]
  spec is_over = now >= this.visited_at + 24h * this.guarantee_days
  spec is_excused = drain.excused_by(at) is not none
  spec has_callback = any other in drain.visits { is_callback_of(drain.visits, other, this) }
  claim (result == :in_guarantee) == not is_over
  claim (result == :excused) == (is_over and is_excused)
  claim (result == :called_back) == (is_over and not is_excused and has_callback)

  // Nobody is blamed for a declined repair, or for a drain that they never went back to and that
  // nobody rang about again.
  claim if result == :called_back {
    this.repair_decision != :declined and any other in drain.visits {
      other.visited_at > this.visited_at
        and (other.crew_id == this.crew_id or other.called_at >= this.visited_at)
    }
  }

  // Nor when the customer's next answer to the advice is a refusal, whichever visit it's on.
  claim every answer in at..drain.visits.size {
    if is_next_answer(drain, at, answer) and drain.visits[answer].repair_decision == :declined {
      result != :called_back
    }
  }

  visit = drain.visits[at]
  if now < visit.guarantee_ends_at() { return :in_guarantee }
  if drain.excused_by(at) is not none { return :excused }
  if drain.callback(at) is none { :lasted } else { :called_back }
}

// It's the first decision on the repair that was advised, in that episode and before it was made.
spec fn is_next_answer(drain: History, advice: Size, answer: Size) -> Bool {
  (asked, answered) = (drain.visits[advice], drain.visits[answer])
  asked.advised_repair is not none
    and answered.advised_repair == asked.advised_repair
    and (every between in advice..answer {
      drain.visits[between].advised_repair != asked.advised_repair
        or drain.visits[between].repair_decision is none
    })
    and is_one_episode(drain.visits, advice, answer)
    and not any done in drain.repairs {
      done.repair == asked.advised_repair
        and asked.visited_at <= done.repaired_at <= answered.visited_at
    }
}

// Returns a verdict for each of the drain's visits, in the same order.
pub fn judge(drain: History, now: Moment) -> List<Verdict> {
  claim result.size == drain.visits.size
  claim every at in 0..result.size { is_right(result, at, drain, now) }

  // A callback is in the episode of the visit that it's charged to.
  claim every at in 0..result.size {
    if drain.charged_to(at) is some(fix) { result[at].episode_id == result[fix].episode_id }
  }

  var verdicts = List<Verdict>()
  for at, visit in drain.visits {
    verdicts.push(Verdict {
      outcome: outcome(drain, at, now),
      guarantee_ends_at: visit.guarantee_ends_at(),
      callback_of: drain.charged_to(at).map(other => drain.visits[other].id),
      called_back_by: drain.callback(at).map(other => drain.visits[other].id),
      episode_id: if drain.continues_episode(at) { verdicts[at - 1].episode_id } else { visit.id },
      excused_by: drain.excused_by(at).map(other => drain.visits[other].id),
    })
  }

  verdicts
}

// A visit joins the episode of the one before if that one's guarantee covers it or its call, and
// otherwise begins one.
spec fn is_right(verdicts: [Verdict], at: Size, drain: History, now: Moment) -> Bool {
  verdict = verdicts[at]
  verdict.outcome == outcome(drain, at, now)
    and verdict.guarantee_ends_at
      == drain.visits[at].visited_at + 24h * drain.visits[at].guarantee_days
    and verdict.called_back_by == drain.callback(at).map(other => drain.visits[other].id)
    and verdict.excused_by == drain.excused_by(at).map(other => drain.visits[other].id)
    and verdict.callback_of == drain.charged_to(at).map(other => drain.visits[other].id)
    and verdict.episode_id
      == if is_one_episode(drain.visits, at - 1, at) {
        verdicts[at - 1].episode_id
      } else {
        drain.visits[at].id
      }
}

// A refusal never reaches into another episode.
pub proof fn an_excuse_stays_in_its_episode(drain: History, now: Moment, at: Size) {
  require at < drain.visits.size
  claim if drain.excused_by(at) is some(excuse) {
    judge(drain, now)[excuse].episode_id == judge(drain, now)[at].episode_id
  }

  if drain.excused_by(at) is some(excuse) {
    one_episode_has_one_id(drain, now, min(at, excuse), max(at, excuse))
  }
}

proof fn one_episode_has_one_id(drain: History, now: Moment, first: Size, last: Size) {
  require is_one_episode(drain.visits, first, last)
  claim judge(drain, now)[first].episode_id == judge(drain, now)[last].episode_id

  if first < last { one_episode_has_one_id(drain, now, first, last - 1) }
}

// Whatever repairs a drain has, its visits have the same charges, episodes and guarantees.
pub proof fn a_repair_is_never_a_callback(one: History, other: History, now: Moment, at: Size) {
  require one.visits == other.visits and at < one.visits.size

  spec before = judge(one, now)[at]
  spec after = judge(other, now)[at]
  claim after == Verdict { ..before, outcome: after.outcome, excused_by: after.excused_by }
  claim if before.excused_by is none and after.excused_by is none { after == before }

  if at > 0 { a_repair_is_never_a_callback(one, other, now, at - 1) }
}
