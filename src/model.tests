// A plain model of the rules in README.md and NOTES.md, which calls nothing of the server's. Its
// times are in steps of ten days, so that they often tie.

pub data Job {
  id: Int,
  drain: Int,
  crew: Int,
  called: Int,
  visited: Int,
  guarantee: Int,
  cause: Text,
  method: Text,
  advice: Text?,
  decision: Text? = none,
}

pub data RepairDone { id: Int, drain: Int, kind: Text, made: Int }

// The present is a few hours after the step `today`.
pub data Model { jobs: List<Job> = [], repairs: List<RepairDone> = [], today: Int }

// Returns the job before this one in its episode.
fn Model.previous(self, job: Job) -> Job? {
  earlier = @jobs.filter(other => other.drain == job.drain and other.visited < job.visited)
  latest = try earlier.max_by(other => other.visited)
  is_covered = [job.called, job.visited].any(step => 0 <= step - latest.visited < latest.guarantee)
  if is_covered { latest } else { none }
}

// This and `called_back_by` are named as the fields of a verdict are.
pub fn Model.callback_of(self, job: Job) -> Job? {
  fix = try @previous(job)
  if fix.crew == job.crew or fix.visited <= job.called { fix } else { none }
}

pub fn Model.called_back_by(self, job: Job) -> Job? {
  @jobs.first_where(other => @callback_of(other) == job)
}

pub fn Model.episode_of(self, job: Job) -> Int { @episode_of(@previous(job) else return job.id) }

fn Model.carrying_out(self, job: Job) -> List<RepairDone> {
  @repairs.filter(each => {
    each.kind == job.advice and each.drain == job.drain and each.made >= job.visited
  })
}

pub fn Model.excuse_of(self, job: Job) -> Job? {
  if job.decision == "declined" { return job }
  @excuse_taken_by(job) else @later_refusal_of(job)
}

fn Model.later_refusal_of(self, job: Job) -> Job? {
  if job.advice is none or job.decision is not none { return none }
  decided = @jobs.filter(other => {
    other.visited > job.visited
      and other.advice == job.advice
      and other.decision is not none
      and @episode_of(other) == @episode_of(job)
  })

  next = try decided.min_by(other => other.visited)
  is_unmade = @carrying_out(job).all(repair => repair.made > next.visited)
  if next.decision == "declined" and is_unmade { next } else { none }
}

fn Model.excuse_taken_by(self, job: Job) -> Job? {
  fix = try @previous(job)
  refused = try @excuse_of(fix)
  still_stands = job.cause == fix.cause
    and (job.advice is none or (job.advice == refused.advice and job.decision is none))
    and @carrying_out(refused).all(repair => repair.made > job.visited)
  if still_stands { refused } else { none }
}

pub fn Model.repair_of(self, job: Job) -> RepairDone? {
  @carrying_out(job).min_by(repair => repair.made)
}

pub fn Model.advice_status(self, job: Job) -> Text {
  if @repair_of(job) is not none { return "done" }
  again = @jobs.filter(other => {
    other.drain == job.drain and other.visited > job.visited and other.advice == job.advice
  })

  match job.decision {
    some(decision) => if again.any(other => other.decision is not none) {
      "superseded"
    } else {
      decision
    }
    none => if again.is_empty() { "awaiting" } else { "superseded" }
  }
}

pub fn Model.outcome(self, job: Job) -> Text {
  if @today < job.visited + job.guarantee { return "in_guarantee" }
  if @excuse_of(job) is not none { return "excused" }
  if @called_back_by(job) is none { "lasted" } else { "called_back" }
}

pub fn Model.count(self, jobs: [Job], outcome: Str) -> Int {
  jobs.count(job => @outcome(job) == outcome)
}

pub fn Model.is_rated(self, job: Job) -> Bool { @outcome(job) is "lasted" | "called_back" }

// Returns the HTTP status of the error that this visit gets, if it gets one.
pub fn Model.error_for_visit(self, job: Job) -> Int? {
  if not (job.called <= job.visited <= @today) { return 400 }
  if job.decision is not none and job.advice is none { return 400 }
  is_tie = @jobs.any(other => {
    other.id != job.id and other.drain == job.drain and other.visited == job.visited
  })

  if is_tie { 409 } else { none }
}

pub fn Model.error_for_repair(self, new: RepairDone) -> Int? {
  if new.made > @today { return 400 }
  if @repairs.any(other => other == RepairDone { ..new, id: other.id }) { 409 } else { none }
}

// `expected` is in ten-thousandths, and `weight` and `ratio` are in hundredths.
pub data Part { cause: Text, rated: Int, actual: Int, expected: Int, weight: Int }

pub data Standing {
  crew: Int,
  rated: Int,
  actual: Int,
  expected: Int,
  ratio: Int?,
  parts: List<Part>,
}

pub fn Model.standings(self, crews: [Int], in_period: [Job]) -> List<Standing> {
  rated = in_period.filter(job => @is_rated(job))
  standings = crews.map(crew => {
    own = rated.filter(job => job.crew == crew)
    parts = own.group_by(job => job.cause).map((cause, faced) => {
      alike = rated.filter(job => job.cause == cause)
      Part {
        cause,
        rated: faced.size,
        actual: @count(faced, "called_back"),
        expected: (faced.size * 10_000 * @count(alike, "called_back")).ceil_div(alike.size),
        weight: (100 * alike.count(job => job.crew != crew)).ceil_div(alike.size),
      }
    })

    ratio = nearest(
      parts.sum(part => part.weight * part.actual) * 1_000_000,
      parts.sum(part => part.weight * part.expected),
    )

    Standing {
      crew,
      rated: own.size,
      actual: @count(own, "called_back"),
      expected: parts.sum(part => part.expected),
      ratio: if ratio is none and parts.any(part => part.weight > 0) { 100 } else { ratio },
      parts,
    }
  })

  standings.sorted_by(each => (each.ratio else Int.max_value(), -each.rated, each.crew))
}

// A half goes to the even number.
pub fn nearest(top: Int, bottom: Int) -> Int? {
  if bottom == 0 { return none }
  (whole, twice_rest) = (top / bottom, 2 * (top % bottom))
  whole + Int(twice_rest > bottom or (twice_rest == bottom and whole % 2 == 1))
}

pub data Trouble {
  drain: Int,
  visits: Int,
  callbacks: Int,
  declined: Int,
  cause: Text,
  last: Int,
  repaired: Int?,
  since_repair: Int?,
}

pub fn Model.troubles(self, in_period: [Job], until: Int?) -> List<Trouble> {
  troubles = in_period.group_by(job => job.drain).map((drain, jobs) => {
    main = jobs.max_by(job => (jobs.count(other => other.cause == job.cause), job.visited))
      else panic("no group is empty")
    repaired = @repairs
      .filter(repair => repair.drain == drain and repair.made < (until else Int.max_value()))
      .map(repair => repair.made)
      .max()
    Trouble {
      drain,
      visits: jobs.size,
      callbacks: jobs.count(job => @callback_of(job) is not none),
      declined: jobs.count(job => job.decision == "declined"),
      cause: main.cause,
      last: jobs.map(job => job.visited).max() else panic("no group is empty"),
      repaired,
      since_repair: repaired.map(step => jobs.count(job => job.visited > step)),
    }
  })

  troubles.sorted_by(each => (each.visits, each.callbacks, each.last, -each.drain)).reversed()
}
