// Shows visits with their verdicts, and a drain's visits as episodes.
import format { Flat }
import json { Json }
import server/db { Tx }
import server/http
import server/verbs { Verbs }
import ./access { Office }
import ./clock
import ./properties
import ./stored_histories
import ./verdicts { Verdict }
import ./visits { VisitRecord }

pub fn add_routes(edit router: http.Router<access.Identity>) {
  router.query("GET /drains/:id/episodes", list_episodes)
}

pub data JudgedVisit is Json { record: Flat<VisitRecord>, verdict: Verdict }

// The records have to have been read or written in this transaction.
pub fn with_verdicts(edit tx: Tx, records: [VisitRecord]) -> List<JudgedVisit> {
  now = clock.now(edit tx)
  var by_visit = Map<Int, Verdict>()
  for drain in stored_histories.of_drains(edit tx, records.map(record => record.drain_id)) {
    for at, verdict in verdicts.judge(drain, now) { by_visit[drain.visits[at].id] = verdict }
  }

  records.map(record => JudgedVisit {
    record: Flat(record),
    verdict: by_visit.get(record.id.value) else panic("a visit is in its drain's history"),
  })
}

pub fn with_verdict(edit tx: Tx, record: VisitRecord) -> JudgedVisit {
  with_verdicts(edit tx, [record]).first() else panic("each record gets a verdict")
}

data Episode is Json { id: Int, callbacks: Int, visits: List<JudgedVisit> }
data Episodes is Json { items: List<Episode> }

fn list_episodes(office: Office, edit tx: Tx, id: Int) -> Episodes {
  drain = properties.show_drain(office, edit tx, id)
  records = tx.all<VisitRecord>(
    "select * from {access.visits(office)} where drain_id = {drain.id} order by visited_at"
  )

  Episodes { items: episodes_of(with_verdicts(edit tx, records)) }
}

// The visits have to be one drain's, oldest first.
fn episodes_of(judged: [JudgedVisit]) -> List<Episode> {
  // Each visit is listed once, under the episode that its verdict names.
  claim result.flat_map(episode => episode.visits) == judged
  claim every episode in result {
    episode.callbacks == episode.visits.count(visit => visit.verdict.callback_of is not none)
      and every visit in episode.visits { visit.verdict.episode_id == episode.id }
  }

  runs = judged.chunks_by(visit => visit.verdict.episode_id)
  episodes = runs.map(run => Episode {
    id: run[0].verdict.episode_id,
    callbacks: run.count(visit => visit.verdict.callback_of is not none),
    visits: copy run,
  })

  proof flat_map_same(episodes, episode => episode.visits, runs, run => run)
  episodes
}
