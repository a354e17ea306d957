import json
import keys
import tasks
import server/scenarios { day, kill, start, wait }
import ./scenes {
  new_crew, new_crew_member, new_drain, new_repair, new_visit, outcome, owner, relining_advised,
  relining_declined, roots, row, rows, send_visit, with_crews_and_drain, with_server,
}

with scenarios, Keys, keys.KeyChecks = scenes.test_keys()

fn charged_to(id: Int) -> Text { owner().get("/visits/{id}").json_at("verdict.callback_of") }

test "a drain's visits are linked into episodes, apart from the next drain's" {
  with_server(() => {
    (crew, drain) = (new_crew("Moles"), new_drain("12 Mill Lane"))
    expect owner().get("/drains/{drain}/episodes").body == `{"items":[]}`
    other = new_visit(new_drain("14 Mill Lane"), crew, "2026-06-05")
    ids = ["2026-06-01", "2026-06-20", "2026-07-10", "2026-12-01"].map(
      on => new_visit(drain, crew, on)
    )

    listed = owner().get("/drains/{drain}/episodes")
    expect listed.int_at("items.size") == 2
    expect listed.int_at("items.0.id") == ids[0] and listed.int_at("items.0.callbacks") == 2
    expect listed.int_at("items.0.visits.2.verdict.callback_of") == ids[1]
    expect listed.int_at("items.1.id") == ids[3] and listed.int_at("items.1.callbacks") == 0
    expect outcome(other) == "lasted"
    expect owner().get("/drains/9/episodes").status() == 404
  })
}

test "a callback moves when a visit is entered late, corrected or removed" {
  with_server(() => {
    (crew, drain) = (new_crew("Moles"), new_drain("12 Mill Lane"))
    (first, last) = (new_visit(drain, crew, "2026-06-01"), new_visit(drain, crew, "2026-06-20"))
    expect charged_to(last) == "{first}"

    late = new_visit(drain, crew, "2026-06-10")
    expect charged_to(last) == "{late}" and charged_to(late) == "{first}"

    _ = owner().patch("/visits/{late}", `{"visited_at":"2026-06-25T02:00:00Z"}`)
    expect charged_to(last) == "{first}" and charged_to(late) == "{last}"

    _ = owner().delete("/visits/{last}")
    expect charged_to(late) == "{first}"
  })
}

test "visits that are entered at once are each charged to the one before" {
  with_server(() => {
    (crew, drain) = (new_crew("Moles"), new_drain("12 Mill Lane"))
    ids = tasks.map_index(4, i => new_visit(drain, crew, "2026-06-1{i}"))
    expect ids.map(id => charged_to(id)) == ["null", "{ids[0]}", "{ids[1]}", "{ids[2]}"]
  })
}

test "a crew sees that another crew was called back to its fix, until the repair is declined" {
  with_server(() => {
    (moles, drain) = (new_crew_member(new_crew("Moles")), new_drain("12 Mill Lane"))
    fix = new_visit(drain, 1, "2026-06-01")
    _ = new_visit(drain, new_crew("Owls"), "2026-06-02")
    expect moles.get("/visits").text_at("items.0.verdict.outcome") == "called_back"
    expect moles.get("/drains/{drain}/episodes").status() == 403

    _ = owner().patch("/visits/{fix}", `{"advised_repair":"relining"}`)
    expect outcome(fix) == "called_back"
    for (decision, expected) in [("accepted", "called_back"), ("declined", "excused")] {
      body = json.object().put("repair_decision", decision).finish()
      expect owner().patch("/visits/{fix}", body).text_at("verdict.outcome") == expected
    }
  })
}

test "a visit keeps the guarantee that it was given, which runs out as time passes" {
  with_server(() => {
    crew = new_crew("Moles")
    before = new_visit(new_drain("12 Mill Lane"), crew, "2027-02-28")
    start(["GUARANTEE_DAYS=90"])
    after = new_visit(new_drain("14 Mill Lane"), crew, "2027-02-28")
    expect outcome(before) == "in_guarantee"

    kill()
    wait(day * 30)
    start([])
    expect outcome(before) == "lasted" and outcome(after) == "in_guarantee"
  })
}

// ## A refusal that stands

// Visits 1 to 5 are all for roots, and the Owls make 2 and 4. Only the first advises anything.
fn add_refusal() {
  for at, date in ["06-01", "06-10", "07-05", "07-20", "10-01"] {
    _ = new_visit(1, 1 + at % 2, "2026-{date}", if at == 0 { relining_declined } else { roots })
  }
}

// Returns each visit's outcome, with its `excused_by` unless that's null.
fn judged(visits: Size = 5) -> Text {
  List
    .filled_by(visits, at => at + 1)
    .map(id => {
      excuse = owner().get("/visits/{id}").json_at("verdict.excused_by")
      if excuse == "null" { outcome(id) } else { "{outcome(id)} {excuse}" }
    })
    .join(", ")
}

const all_excused: Str = "excused 1, excused 1, excused 1, excused 1, lasted"

fn chronic_line(query: Str = "") -> Text {
  report = owner().get("/reports/chronic-drains?from=2026-01-01T00:00:00Z{query}")
  row(report, "drains.0", "visits callbacks declined_repairs last_repaired_at visits_since_repair")
}

test "a refusal excuses every crew's callbacks until the episode ends" {
  with_crews_and_drain(() => {
    add_refusal()
    expect judged() == all_excused
    expect owner().get("/reports/rates").json_at("overall")
      == `{"visits":5,"in_guarantee":0,"excused":4,"lasted":1,"called_back":0,"lasting_rate":1.0000}`
    expect chronic_line() == "5 3 1 null null"

    owls = new_crew_member(2)
    own = owls.get("/visits/2")
    expect own.json_at("advised_repair") == "null" and own.json_at("repair_decision") == "null"
    expect own.int_at("verdict.excused_by") == 1 and owls.get("/visits/1").status() == 404
  })
}

test "a refusal stands until its repair is made, and again if that repair is removed" {
  with_crews_and_drain(() => {
    add_refusal()
    _ = (new_repair(1, "2026-05-31"), new_repair(1, "2026-06-05", "descaling"))
    _ = new_repair(new_drain("14 Mill Lane"), "2026-06-05")
    expect judged() == all_excused

    relining = new_repair(1, "2026-07-05")
    expect judged() == "excused 1, excused 1, called_back, lasted, lasted"
    expect owner().get("/reports/rates").json_at("overall.lasting_rate") == "0.6667"
    expect chronic_line() == `5 3 1 "2026-07-05T02:00:00.000Z" 2`
    expect chronic_line("&until=2026-07-05T02:00:00Z&min_visits=1")
      == `2 1 1 "2026-06-05T02:00:00.000Z" 1`

    _ = owner().delete("/repairs/{relining}")
    expect judged() == all_excused
  })
}

test "a callback's own cause, advice or decision can end a refusal, or begin another" {
  only_first: Str = "excused 1, called_back, called_back, lasted, lasted"
  (correction, expected) = each(
    (`{"advised_repair":"relining"}`, all_excused),
    (
      `{"advised_repair":"relining","repair_decision":"declined"}`,
      "excused 1, excused 2, excused 2, excused 2, lasted",
    ),
    (`{"advised_repair":"relining","repair_decision":"accepted"}`, only_first),
    (`{"advised_repair":"excavation"}`, only_first),
    (`{"cause":"wipes"}`, only_first),
  )

  with_crews_and_drain(() => {
    add_refusal()
    expect owner().patch("/visits/2", correction).status() == 200
    expect judged() == expected
  })
}

test "a refusal, a repair and callbacks that are entered at once are judged by their times" {
  with_server(() => {
    (crew, drain) = (new_crew("Moles"), new_drain("12 Mill Lane"))
    path = "/visits/{new_visit(drain, crew, "2026-06-01")}"
    ids = tasks.map_index(4, i => match i {
      0 => new_visit(drain, crew, "2026-06-20")
      1 => new_repair(drain, "2026-06-15")
      2 => new_visit(drain, crew, "2026-06-10")
      else => owner()
        .patch(path, `{"advised_repair":"relining","repair_decision":"declined"}`)
        .int_at("id")
    })

    expect outcome(ids[2]) == "excused" and outcome(ids[0]) == "lasted"
  })
}

// ## A refusal that comes later

test "a refusal that's recorded on the callback excuses the crew that first gave the advice" {
  with_crews_and_drain(() => {
    _ = send_visit(1, 1, "2026-06-01T02:00:00Z", relining_advised)
    _ = send_visit(1, 2, "2026-06-10T02:00:00Z", relining_advised)
    expect judged(2) == "called_back, lasted"

    _ = owner().patch("/visits/2", `{"repair_decision":"declined"}`)
    expect judged(2) == "excused 2, excused 2"
    first = owner().get("/visits/1")
    expect first.int_at("verdict.called_back_by") == 2
      and first.json_at("repair_decision") == "null"
    expect owner().get("/advice?crew_id=1").text_at("items.0.status") == "superseded"
    expect owner().get("/reports/rates").json_at("overall")
      == `{"visits":2,"in_guarantee":0,"excused":2,"lasted":0,"called_back":0,"lasting_rate":null}`
    expect chronic_line("&min_visits=1") == "2 1 1 null null"

    _ = owner().patch("/visits/2", `{"repair_decision":null}`)
    expect judged(2) == "called_back, lasted"
  })
}

// Visit 1's advice has no answer until visit 3, and visit 2 advises nothing.
fn add_late_refusal(refused_on: Str = "2026-06-20") {
  _ = send_visit(1, 1, "2026-06-01T02:00:00Z", relining_advised)
  _ = send_visit(1, 2, "2026-06-10T02:00:00Z", roots)
  _ = send_visit(1, 1, "{refused_on}T02:00:00Z", relining_declined)
}

const only_the_last: Str = "called_back, called_back, excused 3"

test "advice is excused by the next decision on its repair, and passes that excuse on" {
  (id, correction, expected) = each(
    (2, `{}`, "excused 3, excused 3, excused 3"),
    (2, `{"advised_repair":"relining","repair_decision":"accepted"}`, only_the_last),
    (3, `{"advised_repair":"excavation","repair_decision":"declined"}`, only_the_last),
    (2, `{"cause":"wipes"}`, "excused 3, called_back, excused 3"),
  )

  with_crews_and_drain(() => {
    add_late_refusal()
    expect owner().patch("/visits/{id}", correction).status() == 200
    expect judged(3) == expected
  })
}

test "a refusal doesn't reach back to advice that had been carried out" {
  with_crews_and_drain(() => {
    add_late_refusal()
    _ = new_repair(1, "2026-06-20")
    expect judged(3) == only_the_last
  })
}

test "a refusal doesn't reach back into an earlier episode" {
  with_crews_and_drain(() => {
    add_late_refusal("2026-08-01")
    expect judged(3) == "called_back, lasted, excused 3"
  })
}

test "a refusal that already stands is named in place of a later one" {
  with_crews_and_drain(() => {
    add_late_refusal()
    _ = send_visit(1, 2, "2026-05-25T02:00:00Z", relining_declined)
    expect judged(4) == "excused 4, excused 4, excused 3, excused 4"
  })
}

// ## Two calls about one blockage

// Returns each visit's `callback_of` and `called_back_by`.
fn links(ids: [Int]) -> List<Text> {
  ids.map(id => row(owner().get("/visits/{id}"), "verdict", "callback_of called_back_by"))
}

// Returns the id of each of the drain's episodes, and its numbers of visits and callbacks.
fn episode_lines() -> List<Text> {
  rows(owner().get("/drains/1/episodes"), "items", "id visits.size callbacks")
}

test "a crew that was called before another's fix shares its episode, and isn't its callback" {
  with_crews_and_drain(() => {
    _ = send_visit(1, 1, "2026-06-01T02:00:00Z", roots, called_at: "2026-06-01T01:00:00Z")
    _ = send_visit(1, 2, "2026-06-01T02:10:00Z", roots, called_at: "2026-06-01T01:05:00Z")
    expect judged(2) == "lasted, lasted" and links([1, 2]) == ["null null", "null null"]
    expect episode_lines() == ["1 2 0"]

    _ = send_visit(1, 1, "2026-06-10T02:00:00Z", roots)
    expect judged(3) == "lasted, called_back, lasted"
    expect links([1, 2, 3]) == ["null null", "null 3", "2 null"]
    expect episode_lines() == ["1 3 1"] and chronic_line() == "3 1 0 null null"

    _ = owner().patch("/visits/1", `{"advised_repair":"relining","repair_decision":"declined"}`)
    expect judged(3) == "excused 1, excused 1, excused 1"
  })
}

test "it's still a callback if the call came at the moment of the fix, or the crew is the same" {
  (crew, called_at) = each((2, "2026-06-01T02:00:00Z"), (1, "2026-06-01T01:05:00Z"))
  with_crews_and_drain(() => {
    _ = send_visit(1, 1, "2026-06-01T02:00:00Z", roots, called_at: "2026-06-01T01:00:00Z")
    _ = send_visit(1, crew, "2026-06-01T02:10:00Z", roots, called_at)
    expect judged(2) == "called_back, lasted" and links([1, 2]) == ["null 2", "1 null"]
  })
}

test "a crew that answers an old call after another crew's fix isn't charged to that crew" {
  with_crews_and_drain(() => {
    _ = send_visit(1, 2, "2026-06-10T02:00:00Z", roots)
    late = send_visit(1, 1, "2026-06-11T02:00:00Z", roots, called_at: "2026-06-01T02:00:00Z")
    expect late.json_at("verdict.callback_of") == "null"
    expect judged(2) == "lasted, lasted"
  })
}
