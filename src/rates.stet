// The report of lasting-fix rates by crew, cause and method.
import format { Flat }
import json { Json }
import server/http
import server/verbs { Verbs }
import ./access { Owner }
import ./clock
import ./crews
import ./history { Visit }
import ./period { Period }
import ./stored_histories
import ./tally { Counts, Rate, Tally }
import ./work { Cause, Method }

pub fn add_routes(edit router: http.Router<Text>) { router.read("GET /reports/rates", report) }

// These cross one grouping with another. With a cause, `by_method` shows what works on that cause.
data Filter is http.Query { crew_id: Int?, cause: Cause?, method: Method? }

fn Filter.has(self, visit: Visit) -> Bool {
  (@crew_id is none or @crew_id == visit.crew_id)
    and (@cause is none or @cause == visit.cause)
    and (@method is none or @method == visit.method)
}

data Figures { visits: Int, counts: Flat<Counts>, lasting_rate: Rate? }
Figures is Json { writes_null = true }

fn figures(counts: Counts) -> Flat<Figures> {
  Flat(Figures {
    visits: counts.visits(),
    counts: Flat(counts),
    lasting_rate: counts.lasting_rate(),
  })
}

data CrewRate is Json { crew_id: Int, name: Text, figures: Flat<Figures> }
data CauseRate is Json { cause: Cause, figures: Flat<Figures> }
data MethodRate is Json { method: Method, figures: Flat<Figures> }

data Report is Json {
  overall: Figures,
  by_crew: List<CrewRate>,
  by_cause: List<CauseRate>,
  by_method: List<MethodRate>,
}

fn report(owner: Owner, period: Period, filter: Filter) -> Report {
  period.check()
  now = clock.now_for_report()
  var overall = Tally<()>(), by_crew = Tally<Int>()
  var by_cause = Tally<Cause>(), by_method = Tally<Method>()
  stored_histories.each_drain(owner, drain => {
    overall.add(drain, now, visit => if_wanted(visit, period, filter, ()))
    by_crew.add(drain, now, visit => if_wanted(visit, period, filter, visit.crew_id))
    by_cause.add(drain, now, visit => if_wanted(visit, period, filter, visit.cause))
    by_method.add(drain, now, visit => if_wanted(visit, period, filter, visit.method))
  })

  crew_names = crews.names_by_id()
  Report {
    overall: figures(overall.get(())).value,
    by_crew: crew_names.filter_map((crew_id, name) => {
      if by_crew.has(crew_id) {
        CrewRate { crew_id, name, figures: figures(by_crew.get(crew_id)) }
      } else {
        none
      }
    }),
    by_cause: Cause.all
      .filter(cause => by_cause.has(cause))
      .map(cause => CauseRate { cause, figures: figures(by_cause.get(cause)) }),
    by_method: Method.all
      .filter(method => by_method.has(method))
      .map(method => MethodRate { method, figures: figures(by_method.get(method)) }),
  }
}

fn if_wanted<K: Owned>(visit: Visit, period: Period, filter: Filter, take group: K) -> K? {
  if period.has(visit.visited_at) and filter.has(visit) { some(group) } else { none }
}
