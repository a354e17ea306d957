// The report of each crew's actual against expected callbacks.
import json { Json }
import server/http
import server/verbs { Verbs }
import ./access { Owner }
import ./clock
import ./crews
import ./expected { Callbacks, Caseload, Ratio, Weight }
import ./history { History }
import ./input { NoMore, QueryOnly }
import ./period { Period }
import ./stored_histories
import ./tally { Tally }
import ./verdicts { Outcome }
import ./work { Cause }

pub fn add_routes(edit router: http.Router<access.Identity>) {
  router.read("GET /reports/crews", report)
}

data CauseLine is Json {
  cause: Cause,
  rated: Int,
  actual: Int,
  expected: Callbacks,
  weight: Weight,
}

data CrewLine {
  crew_id: Int,
  name: Text,
  rated: Int,
  actual: Int,
  expected: Callbacks,
  ratio: Ratio?,
  by_cause: List<CauseLine>,
}

CrewLine is Json { writes_null = true }

data Report is Json { crews: List<CrewLine> }

fn report(owner: Owner, period: Period, _: QueryOnly<Period, NoMore>) -> Report {
  period.check()
  var totals = Totals { period, now: clock.now_for_report() }
  stored_histories.each_drain(owner, drain => totals.add(drain))
  totals.report(crews.names_by_id())
}

// The counts for the drains that have been read so far.
type Totals {
  period: Period,
  now: Moment,
  company: Tally<Cause> = Tally(),
  by_crew: Tally<(Int, Cause)> = Tally(),
  drains: ProofOnly<List<History>> = proof_only([]),
}
  // The company's counts and the crews' are of the same visits, judged at the same moment.
  claim @company.is_of(@drains, @now, visit => if @period.has(visit.visited_at) {
    visit.cause
  } else {
    none
  })
  claim @by_crew.is_of(@drains, @now, visit => {
    if @period.has(visit.visited_at) { (visit.crew_id, visit.cause) } else { none }
  })

  // So nothing is held against a crew that's missing from what it's compared with.
  claim every crew_id: Int, cause: Cause, outcome: Outcome {
    @by_crew.get((crew_id, cause)).of(outcome) <= @company.get(cause).of(outcome)
  }

fn Totals.add(edit self, drain: History) {
  claim @drains == old @drains + [drain] and @period == old @period and @now == old @now

  @company.add(drain, @now, visit => if @period.has(visit.visited_at) { visit.cause } else { none })
  @by_crew.add(drain, @now, visit => {
    if @period.has(visit.visited_at) { (visit.crew_id, visit.cause) } else { none }
  })

  @drains = proof_only(@drains + [drain])
}

fn Totals.report(self, crew_names: Map<Int, Text>) -> Report {
  claim is_permutation(result.crews.map(line => line.crew_id), crew_names.keys())
  claim every line in result.crews {
    crew_names.get(line.crew_id) == line.name and @is_shown_by(line)
  }

  claim is_ranked(result.crews)

  var lines = crew_names.keys().map(crew_id => @crew_line(crew_id, crew_names[crew_id]))
  rank(edit lines)
  Report { crews: lines }
}

fn rank(edit lines: List<CrewLine>) {
  claim is_permutation(lines, old lines)
  claim is_ranked(lines)

  lines.sort_by(line => (line.ratio is none, line.ratio else 0, -line.rated, line.crew_id))
}

fn Totals.crew_line(self, crew_id: Int, name: Str) -> CrewLine {
  claim result.crew_id == crew_id and result.name == name
  claim @is_shown_by(result)

  caseloads = Cause.all
    .filter(cause => @by_crew.get((crew_id, cause)).rated() > 0)
    .map(cause => Caseload {
      cause,
      own: @by_crew.get((crew_id, cause)),
      company: @company.get(cause),
    })

  by_cause = caseloads.map(load => CauseLine {
    cause: load.cause,
    rated: load.own.rated(),
    actual: load.own.called_back,
    expected: load.expected(),
    weight: load.weight(),
  })

  prove by_cause.map(part => part.cause)
    == Cause.all.filter(cause => expected.rated(@by_crew.get((crew_id, cause))) > 0)

  standing = expected.standing(caseloads)

  // The ratio comes from the figures as they're shown.
  prove standing.weighted.actual.units == by_cause.sum(part => part.weight.units * part.actual)
  prove standing.weighted.expected.units
    == by_cause.sum(part => part.weight.units * part.expected.units)
  prove standing.weighted.has_weight == by_cause.any(part => part.weight > 0)

  CrewLine {
    crew_id,
    name,
    rated: caseloads.sum(load => load.own.rated()),
    actual: standing.actual,
    expected: standing.expected,
    ratio: standing.ratio(),
    by_cause,
  }
}

// ## The rules in NOTES.md's words

// It sets the crew's own counts for each cause beside the company's for that same cause.
spec fn Totals.is_shown_by(self, line: CrewLine) -> Bool {
  opaque
  line.by_cause.map(part => part.cause)
      == Cause.all.filter(cause => expected.rated(@by_crew.get((line.crew_id, cause))) > 0)
    and (every part in line.by_cause {
      own = @by_crew.get((line.crew_id, part.cause))
      part.rated == expected.rated(own)
        and part.actual == own.called_back
        and expected.is_expected(part.expected, own, @company.get(part.cause))
        and expected.is_weight(part.weight, own, @company.get(part.cause))
    })
    and line.rated == line.by_cause.sum(part => part.rated)
    and line.actual == line.by_cause.sum(part => part.actual)
    and line.expected.units == line.by_cause.sum(part => part.expected.units)
    and expected.is_ratio(
      line.ratio,
      line.by_cause.sum(part => part.weight.units * part.actual),
      line.by_cause.sum(part => part.weight.units * part.expected.units),
      line.by_cause.any(part => part.weight > 0),
    )
}

// No crew is listed below one that it beats.
spec fn is_ranked(lines: [CrewLine]) -> Bool {
  every below in 0..lines.size {
    every above in 0..below { not beats(lines[below], lines[above]) }
  }
}

// The best ratio comes first and no ratio last. In a tie, the one with more evidence is first.
spec fn beats(one: CrewLine, other: CrewLine) -> Bool {
  if one.ratio == other.ratio {
    return one.rated > other.rated or (one.rated == other.rated and one.crew_id < other.crew_id)
  }

  one.ratio is some(ratio) and (other.ratio is not some(other_ratio) or ratio < other_ratio)
}
