// The report of lasting-fix rates by crew, cause and method.
import format { Flat }
import json { Json }
import server/http
import server/verbs { Verbs }
import ./access { Owner }
import ./clock
import ./crews
import ./facts { Visit }
import ./history { History }
import ./input { QueryOnly }
import ./period { Period }
import ./stored_histories
import ./tally { Counts, Rate, Tally }
import ./work { Cause, Method }

pub fn add_routes(edit router: http.Router<access.Identity>) {
  router.read("GET /reports/rates", report)
}

// These cross one grouping with another. With a cause, `by_method` shows what works on that cause.
data Filter is http.Query { crew_id: Int?, cause: Cause?, method: Method? }

fn Filter.has(self, visit: Visit) -> Bool {
  (@crew_id is none or @crew_id == visit.crew_id)
    and (@cause is none or @cause == visit.cause)
    and (@method is none or @method == visit.method)
}

data Figures { visits: Int, counts: Flat<Counts>, lasting_rate: Rate? }
Figures is Json { writes_null = true }

fn figures(counts: Counts) -> Flat<Figures> {
  Flat(Figures {
    visits: counts.visits(),
    counts: Flat(counts),
    lasting_rate: counts.lasting_rate(),
  })
}

data CrewRate is Json { crew_id: Int, name: Text, figures: Flat<Figures> }
data CauseRate is Json { cause: Cause, figures: Flat<Figures> }
data MethodRate is Json { method: Method, figures: Flat<Figures> }

data Report is Json {
  overall: Figures,
  by_crew: List<CrewRate>,
  by_cause: List<CauseRate>,
  by_method: List<MethodRate>,
}

fn report(owner: Owner, period: Period, filter: Filter, _: QueryOnly<Period, Filter>) -> Report {
  period.check()
  var totals = Totals { wanted: Wanted { period, filter }, now: clock.now_for_report() }
  stored_histories.each_drain(owner, drain => totals.add(drain))
  totals.report(crews.names_by_id())
}

data Wanted { period: Period, filter: Filter }

// Returns none for a visit that the report leaves out.
fn Wanted.group<K: Key + Copy + Owned>(self, visit: Visit, group: K) -> K? {
  spec is_wanted = @period.has(visit.visited_at)
    and visit.crew_id == (@filter.crew_id else visit.crew_id)
    and visit.cause == (@filter.cause else visit.cause)
    and visit.method == (@filter.method else visit.method)
  claim result == if is_wanted { some(group) } else { none }

  if @period.has(visit.visited_at) and @filter.has(visit) { some(group) } else { none }
}

// The counts for the drains that have been read so far.
type Totals {
  wanted: Wanted,
  now: Moment,
  overall: Tally<()> = Tally(),
  by_crew: Tally<Int> = Tally(),
  by_cause: Tally<Cause> = Tally(),
  by_method: Tally<Method> = Tally(),
  drains: ProofOnly<List<History>> = proof_only([]),
}
  claim @overall.is_of(@drains, @now, visit => @wanted.group(visit, ()))
  claim @by_crew.is_of(@drains, @now, visit => @wanted.group(visit, visit.crew_id))
  claim @by_cause.is_of(@drains, @now, visit => @wanted.group(visit, visit.cause))
  claim @by_method.is_of(@drains, @now, visit => @wanted.group(visit, visit.method))

fn Totals.add(edit self, drain: History) {
  claim @drains == old @drains + [drain] and @wanted == old @wanted and @now == old @now

  @overall.add(drain, @now, visit => @wanted.group(visit, ()))
  @by_crew.add(drain, @now, visit => @wanted.group(visit, visit.crew_id))
  @by_cause.add(drain, @now, visit => @wanted.group(visit, visit.cause))
  @by_method.add(drain, @now, visit => @wanted.group(visit, visit.method))
  @drains = proof_only(@drains + [drain])
}

fn Totals.report(self, crew_names: Map<Int, Text>) -> Report {
  claim shows(result.overall, @overall.get(()))
  claim every line in result.by_crew {
    shows(line.figures.value, @by_crew.get(line.crew_id))
      and crew_names.get(line.crew_id) == line.name
  }

  claim every line in result.by_cause { shows(line.figures.value, @by_cause.get(line.cause)) }
  claim every line in result.by_method { shows(line.figures.value, @by_method.get(line.method)) }

  // A group has one line if it has any visits, and otherwise none.
  claim result.by_crew.map(line => line.crew_id)
    == crew_names.keys().filter(crew_id => @by_crew.get(crew_id) != Counts {})
  claim result.by_cause.map(line => line.cause)
    == Cause.all.filter(cause => @by_cause.get(cause) != Counts {})
  claim result.by_method.map(line => line.method)
    == Method.all.filter(method => @by_method.get(method) != Counts {})

  Report {
    overall: figures(@overall.get(())).value,
    by_crew: crew_names.keys()
      .filter(crew_id => @by_crew.get(crew_id) != Counts {})
      .map(crew_id => CrewRate {
        crew_id,
        name: crew_names[crew_id],
        figures: figures(@by_crew.get(crew_id)),
      }),
    by_cause: Cause.all
      .filter(cause => @by_cause.get(cause) != Counts {})
      .map(cause => CauseRate { cause, figures: figures(@by_cause.get(cause)) }),
    by_method: Method.all
      .filter(method => @by_method.get(method) != Counts {})
      .map(method => MethodRate { method, figures: figures(@by_method.get(method)) }),
  }
}

spec fn shows(figures: Figures, counts: Counts) -> Bool {
  figures.counts.value == counts
    and figures.visits == counts.in_guarantee + counts.excused + counts.lasted + counts.called_back
    and figures.lasting_rate == counts.lasting_rate()
}
