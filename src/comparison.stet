// The report of each crew's actual against expected callbacks.
import json { Json }
import server/http
import server/verbs { Verbs }
import ./access { Owner }
import ./clock
import ./crews
import ./expected { Callbacks, Caseload, Ratio }
import ./period { Period }
import ./stored_histories
import ./tally { Tally }
import ./work { Cause }

pub fn add_routes(edit router: http.Router<Text>) { router.read("GET /reports/crews", report) }

data CauseLine is Json { cause: Cause, rated: Int, actual: Int, expected: Callbacks }

data CrewLine {
  crew_id: Int,
  name: Text,
  rated: Int,
  actual: Int,
  expected: Callbacks,
  ratio: Ratio?,
  by_cause: List<CauseLine>,
}

CrewLine is Json { writes_null = true }

data Report is Json { crews: List<CrewLine> }

fn report(owner: Owner, period: Period) -> Report {
  period.check()
  now = clock.now_for_report()
  var company = Tally<Cause>(), by_crew = Tally<(Int, Cause)>()
  stored_histories.each_drain(owner, drain => {
    company.add(drain, now, visit => if period.has(visit.visited_at) { visit.cause } else { none })
    by_crew.add(drain, now, visit => {
      if period.has(visit.visited_at) { (visit.crew_id, visit.cause) } else { none }
    })
  })

  var lines = crews.names_by_id().map((crew_id, name) => {
    caseloads = Cause.all.map(cause => {
      Caseload { cause, own: by_crew.get((crew_id, cause)), company: company.get(cause) }
    })

    crew_line(crew_id, name, caseloads.filter(load => load.own.rated() > 0))
  })

  rank(edit lines)
  Report { crews: lines }
}

fn rank(edit lines: List<CrewLine>) {
  claim is_permutation(lines, old lines)
  claim is_ranked(lines)

  lines.sort_by(line => (line.ratio is none, line.ratio else 0, -line.rated, line.crew_id))
}

fn crew_line(crew_id: Int, name: Str, caseloads: [Caseload]) -> CrewLine {
  standing = expected.standing(caseloads)
  CrewLine {
    crew_id,
    name,
    rated: caseloads.sum(load => load.own.rated()),
    actual: standing.actual,
    expected: standing.expected,
    ratio: standing.ratio(),
    by_cause: caseloads.map(load => CauseLine {
      cause: load.cause,
      rated: load.own.rated(),
      actual: load.own.called_back,
      expected: load.expected(),
    }),
  }
}

// ## The rules in NOTES.md's words

// No crew is listed below one that it beats.
spec fn is_ranked(lines: [CrewLine]) -> Bool {
  every below in 0..lines.size {
    every above in 0..below { not beats(lines[below], lines[above]) }
  }
}

// The best ratio comes first and no ratio last. In a tie, the one with more evidence is first.
spec fn beats(one: CrewLine, other: CrewLine) -> Bool {
  if one.ratio == other.ratio {
    return one.rated > other.rated or (one.rated == other.rated and one.crew_id < other.crew_id)
  }

  one.ratio is some(ratio) and (other.ratio is not some(other_ratio) or ratio < other_ratio)
}
