// Tests of the whole server, against the plain model in model.tests.
import json { Json }
import keys
import time
import server/scenarios { day, kill, start, wait }
import ./model { Job, Model, RepairDone, nearest }
import ./scenes { new_call, new_crew, new_drain, owner, row, rows, with_server }

with scenarios, Keys, keys.KeyChecks = scenes.test_keys()

type Step = Int where 0 <= it <= 12
type Id = Int where 1 <= it <= 3  // A crew's or a drain's
const ids: List<Int> = [1, 2, 3]

// These are in the order that the reports list them.
type Cause = grease | roots | silt
type Method = rodding | jetting | chemical

// ## What happens

type Delay = Int where 0 <= it <= 4
type Guarantee = Int where 1 <= it <= 5
type Decision = accepted | declined
type Kind = relining | descaling
type Status = done | superseded | accepted | declined | awaiting

data Entry {
  drain: Id,
  crew: Id,
  called: Step,
  delay: Delay,
  cause: Cause,
  method: Method,
  advice: Kind?,
}

// A u8 picks one of the visits or repairs that are there.
type Action =
  | record(Entry)
  | record_with_decision(Entry, Decision?)
  | move(u8, Step)
  | correct(u8, Cause, Method)
  | decide(u8, Decision?)
  | advise(u8, Kind?, Decision?)
  | remove(u8)
  | repair(Id, Kind, Step, Delay)
  | remove_repair(u8)
  | set_guarantee(Guarantee)
  | wait_a_step

// The test's clock begins seven hours after step 12.
fn time_of(step: Int) -> Text {
  "{time.date(Moment.epoch() + 24h * (20_758 + 10 * step))}T02:00:00.000Z"
}

expect time_of(12) == "2027-03-01T02:00:00.000Z"

data Advice { advised_repair: Kind?, repair_decision: Decision? }
Advice is Json { writes_null = true }

data NewVisit is Json {
  visited_at: Text,
  cause: Cause,
  method: Method,
  advised_repair: Kind?,
  repair_decision: Decision??,
}

type Company { model: Model = Model { today: 12 }, guarantee: Int = 3 }

// Does it to both the server and the model.
fn Company.act(edit self, action: Action) {
  match action {
    :record(entry) => @record(entry, none)
    :record_with_decision(entry, decision) => @record(entry, some(decision))
    :move(pick, visited) => {
      body = json.object().put("visited_at", time_of(visited)).finish()
      @patch(pick, body, job => Job { ..job, visited })
    }
    :correct(pick, cause, method) => {
      body = json.object().put("cause", cause.name).put("method", method.name).finish()
      @patch(pick, body, job => Job { ..job, cause: cause.name, method: method.name })
    }
    :decide(pick, decision) => {
      body = "\{\"repair_decision\":{decision.map(each => quoted(each.name)) else "null"}}"
      @patch(pick, body, job => Job { ..job, decision: decision?.name })
    }
    :advise(pick, kind, decision) => {
      body = json.encode(Advice { advised_repair: kind, repair_decision: decision })
      @patch(pick, body, job => Job { ..job, advice: kind?.name, decision: decision?.name })
    }
    :remove(pick) => if not @model.jobs.is_empty() {
      removed = @model.jobs.remove(pick % @model.jobs.size)
      expect owner().delete("/visits/{removed.id}").status() == 204
    }
    :repair(drain, kind, step, delay) =>
      @repair(RepairDone { id: 0, drain, kind: kind.name, made: step + delay })
    :remove_repair(pick) => if not @model.repairs.is_empty() {
      removed = @model.repairs.remove(pick % @model.repairs.size)
      expect owner().delete("/repairs/{removed.id}").status() == 204
    }
    :set_guarantee(steps) => {
      @guarantee = steps
      start(["GUARANTEE_DAYS={10 * @guarantee}"])
    }
    :wait_a_step => {
      kill()
      wait(day * 10)
      @model.today += 1
      start(["GUARANTEE_DAYS={10 * @guarantee}"])
    }
  }
}

// A decision that's none is left out, and `some(none)` is sent as null.
fn Company.record(edit self, entry: Entry, sent: Decision??) {
  decision = sent else none
  job = Job {
    id: 0,
    drain: entry.drain,
    crew: entry.crew,
    called: entry.called,
    visited: entry.called + entry.delay,
    guarantee: @guarantee,
    cause: entry.cause.name,
    method: entry.method.name,
    advice: entry.advice?.name,
    decision: decision?.name,
  }

  call_id = new_call(job.drain, job.crew, time_of(job.called))
  body = json.encode(NewVisit {
    visited_at: time_of(job.visited),
    cause: entry.cause,
    method: entry.method,
    advised_repair: entry.advice,
    repair_decision: sent,
  })

  reply = owner().post("/calls/{call_id}/visit", body)
  expect reply.status() == (@model.error_for_visit(job) else 201)
  if reply.status() == 201 { @model.jobs.push(Job { ..job, id: reply.int_at("id") }) }
}

fn Company.repair(edit self, new: RepairDone) {
  body = json.object().put("repair", new.kind).put("repaired_at", time_of(new.made))
  reply = owner().post("/drains/{new.drain}/repairs", body.finish())
  expect reply.status() == (@model.error_for_repair(new) else 201)
  if reply.status() == 201 {
    @model.repairs.push(RepairDone { ..new, id: reply.int_at("id") })
  }
}

fn Company.patch(edit self, pick: u8, body: Str, change: fn(Job) -> Job) {
  if @model.jobs.is_empty() { return }
  at = pick % @model.jobs.size
  job = change(@model.jobs[at])
  status = owner().patch("/visits/{job.id}", body).status()
  expect status == (@model.error_for_visit(job) else 200)
  if status == 200 { @model.jobs[at] = job }
}

// ## What the server then says

fn quoted(text: Str) -> Text { "\"{text}\"" }
fn or_null(number: Int?) -> Text { number.map(each => "{each}") else "null" }

fn decimal(units: Int?, places: Int) -> Text {
  digits = (units else return "null").zero_pad(places + 1)
  "{digits[..digits.size - places]}.{digits[digits.size - places..]}"
}

fn check_verdicts(model: Model) {
  listed = owner().get("/visits")
  fields = "id verdict.outcome verdict.callback_of verdict.called_back_by verdict.episode_id"
  expect rows(listed, "items", fields) == model.jobs.reversed().map(job => {
    links = "{or_null(model.callback_of(job)?.id)} {or_null(model.called_back_by(job)?.id)}"
    "{job.id} {quoted(model.outcome(job))} {links} {model.episode_of(job)}"
  })

  expect rows(listed, "items", "verdict.excused_by")
    == model.jobs.reversed().map(job => or_null(model.excuse_of(job)?.id))
}

fn check_episodes(model: Model, drain: Int) {
  jobs = model.jobs.filter(job => job.drain == drain).sorted_by(job => job.visited)
  episodes = jobs.group_by(job => model.episode_of(job))
  listed = owner().get("/drains/{drain}/episodes")
  expect rows(listed, "items", "id callbacks") == episodes.map((id, own) => {
    "{id} {own.count(job => model.callback_of(job) is not none)}"
  })

  for at, own in episodes.values() {
    expect rows(listed, "items.{at}.visits", "id") == own.map(job => "{job.id}")
  }
}

type Length = Int where 1 <= it <= 12

// A period begins at `from`, and ends `length` steps after that, or after step 0.
data Question {
  from: Step? = none,
  length: Length? = none,
  crew: Id? = none,
  cause: Cause? = none,
  method: Method? = none,
  min_visits: Id? = none,
  drain: Id? = none,
  status: Status? = none,
}

fn Question.until(self) -> Int? { @length.map(length => (@from else 0) + length) }

fn Question.period(self) -> List<Text> {
  given("from", @from.map(step => time_of(step)))
    + given("until", @until().map(step => time_of(step)))
}

fn given<T: Shown>(name: Str, value: T?) -> List<Text> {
  if value is some(shown) { ["{name}={shown}"] } else { [] }
}

fn Question.jobs_in_period(self, model: Model) -> List<Job> {
  model.jobs.filter(job => (@from else 0) <= job.visited < (@until() else Int.max_value()))
}

const figure_fields: Str = "visits in_guarantee excused lasted called_back lasting_rate"

fn figures(model: Model, jobs: [Job]) -> Text {
  counts =
    ["in_guarantee", "excused", "lasted", "called_back"].map(each => "{model.count(jobs, each)}")
  rate = nearest(model.count(jobs, "lasted") * 10_000, jobs.count(job => model.is_rated(job)))
  "{jobs.size} {counts.join(" ")} {decimal(rate, 4)}"
}

fn lines(model: Model, jobs: [Job], groups: [Text], group_of: fn(Job) -> Text) -> List<Text> {
  by_group = jobs.group_by(group_of)
  groups.filter_map(group => "{group} {figures(model, try by_group.get(group))}")
}

fn check_rates(model: Model, asked: Question) {
  (cause, method) = (asked.cause.map(each => each.name), asked.method.map(each => each.name))
  filters = given("crew_id", asked.crew) + given("cause", cause) + given("method", method)
  report = owner().get("/reports/rates?{(asked.period() + filters).join("&")}")
  jobs = asked.jobs_in_period(model).filter(job => {
    job.crew == (asked.crew else job.crew)
      and job.cause == (cause else job.cause)
      and job.method == (method else job.method)
  })

  expect row(report, "overall", figure_fields) == figures(model, jobs)
  expect rows(report, "by_crew", "crew_id {figure_fields}")
    == lines(model, jobs, ids.map(id => "{id}"), job => "{job.crew}")
  expect rows(report, "by_cause", "cause {figure_fields}")
    == lines(model, jobs, Cause.all.map(each => quoted(each.name)), job => quoted(job.cause))
  expect rows(report, "by_method", "method {figure_fields}")
    == lines(model, jobs, Method.all.map(each => quoted(each.name)), job => quoted(job.method))
}

fn check_crews(model: Model, asked: Question) {
  report = owner().get("/reports/crews?{asked.period().join("&")}")
  standings = model.standings(ids, asked.jobs_in_period(model))
  expect rows(report, "crews", "crew_id rated actual expected ratio") == standings.map(each => {
    "{each.crew} {each.rated} {each.actual} {decimal(each.expected, 4)} {decimal(each.ratio, 2)}"
  })

  for at, standing in standings {
    expect rows(report, "crews.{at}.by_cause", "cause rated actual expected weight")
      == Cause.all.filter_map(cause => {
        part = try standing.parts.first_where(each => each.cause == cause.name)
        counts = "{quoted(part.cause)} {part.rated} {part.actual}"
        "{counts} {decimal(part.expected, 4)} {decimal(part.weight, 2)}"
      })
  }
}

fn check_chronic(model: Model, asked: Question) {
  query = asked.period() + given("min_visits", asked.min_visits)
  report = owner().get("/reports/chronic-drains?{query.join("&")}")
  chronic = model.troubles(asked.jobs_in_period(model), asked.until())
    .filter(each => each.visits >= (asked.min_visits else 3))
  fields = "drain_id visits callbacks declined_repairs main_cause last_visited_at"
  expect report.int_at("total") == chronic.size
  expect rows(report, "drains", fields) == chronic.map(each => {
    counts = "{each.drain} {each.visits} {each.callbacks} {each.declined}"
    "{counts} {quoted(each.cause)} {quoted(time_of(each.last))}"
  })

  expect rows(report, "drains", "last_repaired_at visits_since_repair") == chronic.map(each => {
    "{each.repaired.map(step => quoted(time_of(step))) else "null"} {or_null(each.since_repair)}"
  })
}

fn check_advice(model: Model, asked: Question) {
  status = asked.status?.name
  expected = model.jobs.reversed()
    .filter(
      job => job.crew == (asked.crew else job.crew) and job.drain == (asked.drain else job.drain)
    )
    .filter(job => status is none or status == model.advice_status(job))
    .filter_map(job => {
      state = "{quoted(model.advice_status(job))} {or_null(model.repair_of(job)?.id)}"
      "{job.id} {quoted("{job.drain} Mill Lane")} {quoted(try job.advice)} {state}"
    })

  filters = given("status", status) + given("drain_id", asked.drain) + given("crew_id", asked.crew)
  var after = ""
  for at in 0..max(expected.size, 1) by 3 {
    page = owner().get("/advice?limit=3&after={after}&{filters.join("&")}")
    expect rows(page, "items", "visit_id address advised_repair status repair_id")
      == expected[at..].first_items(3)
    if at + 3 < expected.size {
      after = page.text_at("next")
    } else {
      expect not page.body.contains(`"next"`)
    }
  }
}

fn play(actions: [Action], questions: [Question]) {
  with_server(() => {
    for id in ids { _ = (new_crew("Crew {id}"), new_drain("{id} Mill Lane")) }
    var company = Company {}
    for action in actions {
      company.act(action)
      check_verdicts(company.model)
    }

    for drain in ids { check_episodes(company.model, drain) }
    for asked in questions {
      check_rates(company.model, asked)
      check_crews(company.model, asked)
      check_chronic(company.model, asked)
      check_advice(company.model, asked)
    }
  })
}

// ## The tests

type Entries = List<Entry> where it.size <= 12
type Actions = List<Action> where it.size <= 12

test "the verdicts and the reports agree with a plain model" (
  entries: Entries,
  actions: Actions,
  asked: Question,
) {
  set_time_limit(5m)
  play(entries.map(entry => Action.record(entry)) + actions, [Question {}, asked])
}

fn visit(drain: Id, crew: Id, called: Step, delay: Delay, cause: Cause, method: Method) -> Action {
  :record(Entry { drain, crew, called, delay, cause, method, advice: :relining })
}

// A slow test gets few draws, so this one starts each from a history that has every kind of action.
test "they still agree after a busy few months" (actions: Actions, asked: Question) {
  set_time_limit(5m)
  opening: List<Action> = [
    visit(1, 1, 0, 0, :roots, :rodding),
    visit(1, 2, 2, 2, :roots, :jetting),   // Only its call is within the guarantee.
    visit(1, 3, 1, 4, :grease, :jetting),  // Only its visit is, and its call came before that fix.
    visit(1, 1, 8, 0, :silt, :chemical),   // The guarantee has just ended.
    :set_guarantee(1),
    visit(2, 2, 1, 0, :grease, :rodding),
    visit(2, 3, 3, 0, :roots, :chemical),
    :set_guarantee(5),
    visit(2, 1, 4, 1, :grease, :jetting),
    visit(2, 2, 9, 0, :silt, :rodding),
    visit(3, 3, 2, 0, :grease, :rodding),
    visit(3, 1, 4, 0, :grease, :chemical),
    visit(3, 2, 8, 0, :roots, :jetting),
    visit(3, 3, 6, 0, :roots, :rodding),
    visit(3, 1, 7, 1, :silt, :jetting),   // A tie
    visit(3, 1, 12, 1, :silt, :jetting),  // In the future
    :move(5, 7),
    :move(5, 9),  // A tie
    :move(5, 2),  // Before its call
    :decide(0, :accepted),
    :decide(1, :declined),
    :decide(8, :declined),
    :decide(8, none),
    :correct(4, :roots, :chemical),
    :remove(9),
    :repair(1, :relining, 5, 0),
    :repair(1, :relining, 5, 0),  // A double entry
    :repair(1, :descaling, 8, 0),
    :repair(2, :descaling, 1, 0),
    :repair(3, :relining, 3, 0),
    :repair(3, :relining, 12, 1),  // In the future
    :remove_repair(3),
    :wait_a_step,
    :record_with_decision(
      Entry {
        drain: 2,
        crew: 3,
        called: 6,
        delay: 0,
        cause: :grease,
        method: :jetting,
        advice: :descaling,
      },
      :declined,
    ),
  ]

  play(opening + actions, [
    Question {},
    Question { from: 4, length: 4, min_visits: 1, status: :superseded },
    Question { from: 2, crew: 3, method: :rodding, drain: 1, status: :done },
    Question { length: 7, cause: :roots, min_visits: 2 },
    asked,
  ])
}

// Draws seldom make a long episode with one cause, which is where an excuse is passed on.
test "they still agree as advice, decisions and repairs change in one long episode" (
  changes: [(u8, Kind?, Decision?, Kind, Step); 4],
  actions: Actions,
  asked: Question,
) {
  set_time_limit(5m)
  steps: List<Step> = [0, 8, 2, 12, 4, 10, 6]
  var opening = steps.map(called => Action.record(Entry {
    drain: 1,
    crew: 1 + called % 3,
    called,
    delay: 0,
    cause: :roots,
    method: :rodding,
    advice: none,
  }))

  opening.push(:advise(0, :relining, :declined))
  for (pick, advice, decision, kind, made) in changes {
    opening.push(:advise(pick, advice, decision))
    opening.push(:repair(1, kind, made, 0))
  }

  play(opening + actions, [Question {}, asked])
}

// The model doesn't know how a decision arrived, so this holds both ways to the same answers.
test "they still agree when the visits in one long episode come with their decisions" (
  answers: [(Kind?, Decision?); 6],
  actions: Actions,
  asked: Question,
) {
  set_time_limit(5m)
  steps: List<Step> = [8, 2, 12, 0, 4, 10, 6]
  var opening = List<Action>()
  for at, called in steps {
    (advice, decision): (Kind?, Decision?) = if at == 0 {
      (:relining, :declined)
    } else {
      answers[at - 1]
    }

    crew = 1 + called % 3
    entry = Entry { drain: 1, crew, called, delay: 0, cause: :roots, method: :rodding, advice }
    opening.push(:record_with_decision(entry, decision))
  }

  play(opening + actions, [Question {}, asked])
}

// Draws seldom have one drain's calls waiting as other crews arrive.
test "they still agree when the calls in one long episode overlap" (
  answers: [(Id, Delay, Kind?, Decision?); 6],
  actions: Actions,
  asked: Question,
) {
  set_time_limit(5m)
  var opening = List<Action>()
  for at, (crew, delay, advice, decision) in answers {
    called = Step.of(4 + at - delay) else panic("the visits are at steps 4 to 9")
    entry = Entry { drain: 1, crew, called, delay, cause: :roots, method: :rodding, advice }
    opening.push(:record_with_decision(entry, if advice is none { none } else { decision }))
  }

  play(opening + actions, [Question {}, asked])
}
