// Tests of the whole server, against a plain model of the spec.
import json
import keys
import time
import server/scenarios
import ./scenes { new_call, new_crew, new_drain, owner, with_server }

with scenarios, Keys, keys.KeyChecks = scenes.test_keys()

// ## A plain model
// It calls nothing of the server's. Times are in steps of ten days, so a guarantee lasts three.

type Step = Int where 0 <= it <= 8
type OneOrTwo = Int where 1 <= it <= 2

data Job { drain: OneOrTwo, crew: OneOrTwo, step: Step, is_roots: Bool, is_declined: Bool }
type Jobs = List<Job> where it.size <= 12

// The last step is on the day before the test's clock begins.
fn date_of(job: Job) -> Text { "{time.date(Clock.now() - 24h * (81 - 10 * job.step))}" }

fn is_in_guarantee(job: Job) -> Bool { job.step > 5 }

fn fix_of(jobs: [Job], job: Job) -> Job? {
  earlier = jobs.filter(other => other.drain == job.drain and other.step < job.step)
  latest = try earlier.max_by(other => other.step)
  if job.step - latest.step < 3 { latest } else { none }
}

fn first_of_episode(jobs: [Job], job: Job) -> Job {
  first_of_episode(jobs, fix_of(jobs, job) else return job)
}

fn is_rated(job: Job) -> Bool { not is_in_guarantee(job) and not job.is_declined }

fn is_blamed(jobs: [Job], job: Job) -> Bool {
  is_rated(job) and jobs.any(other => fix_of(jobs, other) == job)
}

// Enters the jobs in the order given, and returns those that were accepted, with their visits' ids.
fn enter(wanted: [Job]) -> Map<Job, Int> {
  _ = (new_crew("Moles"), new_crew("Owls"), new_drain("1 Mill Lane"), new_drain("2 Mill Lane"))
  var ids = Map<Job, Int>()
  for job in wanted {
    call_id = new_call(job.drain, job.crew, "{date_of(job)}T02:00:00Z")
    body = json.object()
      .put("visited_at", "{date_of(job)}T02:00:00Z")
      .put("cause", if job.is_roots { "roots" } else { "grease" })
      .put("method", "rodding")
      .put("advised_repair", "relining")
    reply = owner().post("/calls/{call_id}/visit", body.finish())
    is_tie = ids.any((other, _) => other.drain == job.drain and other.step == job.step)
    expect reply.status() == if is_tie { 409 } else { 201 }
    if is_tie { continue }

    ids[job] = reply.int_at("id")
    if job.is_declined {
      _ = owner().patch("/visits/{ids[job]}", `{"repair_decision":"declined"}`)
    }
  }

  ids
}

test "the verdicts and the reports agree with a plain model" (wanted: Jobs) {
  set_time_limit(5m)
  with_server(() => {
    ids = enter(wanted)
    jobs = ids.keys()
    for job, id in ids {
      shown = owner().get("/visits/{id}")
      charged_to = fix_of(jobs, job).map(fix => "{ids[fix]}") else "null"
      expect shown.json_at("verdict.callback_of") == charged_to
      expect shown.int_at("verdict.episode_id") == ids[first_of_episode(jobs, job)]
      expect (shown.text_at("verdict.outcome") == "called_back") == is_blamed(jobs, job)
    }

    ranking = owner().get("/reports/crews")
    for place in 0..2 {
      crew_id = ranking.int_at("crews.{place}.crew_id")
      own = jobs.filter(job => job.crew == crew_id)
      blamed = own.count(job => is_blamed(jobs, job))
      rates = owner().get("/reports/rates?crew_id={crew_id}")
      expect rates.int_at("overall.visits") == own.size
      expect rates.int_at("overall.in_guarantee") == own.count(job => is_in_guarantee(job))
      expect rates.int_at("overall.called_back") == blamed
      expect rates.int_at("overall.lasted") == own.count(job => is_rated(job)) - blamed
      expect ranking.int_at("crews.{place}.actual") == blamed

      var expected = 0.0
      for job in own.filter(job => is_rated(job)) {
        alike = jobs.filter(other => is_rated(other) and other.is_roots == job.is_roots)
        expected += F64(alike.count(other => is_blamed(jobs, other))) / F64(alike.size)
      }

      // Each of the two causes may be rounded up by less than 0.0001.
      reported = ranking.json_at("crews.{place}.expected").to_float() else panic("it's a number")
      expect -1e-9 < reported - expected < 0.0002
    }

    listed = owner().get("/reports/chronic-drains")
    expect listed.int_at("total") == [1, 2].count(id => jobs.count(job => job.drain == id) >= 3)
    for place in 0..listed.int_at("total") {
      on_drain = jobs.filter(job => job.drain == listed.int_at("drains.{place}.drain_id"))
      expect listed.int_at("drains.{place}.visits") == on_drain.size
      expect listed.int_at("drains.{place}.callbacks")
        == on_drain.count(job => fix_of(jobs, job) is not none)
    }
  })
}
