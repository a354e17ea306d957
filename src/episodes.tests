import json
import keys
import tasks
import server/scenarios { day, kill, start, wait }
import ./scenes {
  chronic_line, judged, new_crew, new_crew_member, new_drain, new_visit, outcome, owner, roots, row,
  rows, send_visit, with_crews_and_drain, with_server,
}

with scenarios, Keys, keys.KeyChecks = scenes.test_keys()

fn charged_to(id: Int) -> Text { owner().get("/visits/{id}").json_at("verdict.callback_of") }

test "a drain's visits are linked into episodes, apart from the next drain's" {
  with_server(() => {
    (crew, drain) = (new_crew("Moles"), new_drain("12 Mill Lane"))
    expect owner().get("/drains/{drain}/episodes").body == `{"items":[]}`
    other = new_visit(new_drain("14 Mill Lane"), crew, "2026-06-05")
    ids = ["2026-06-01", "2026-06-20", "2026-07-10", "2026-12-01"].map(
      on => new_visit(drain, crew, on)
    )

    listed = owner().get("/drains/{drain}/episodes")
    expect listed.int_at("items.size") == 2
    expect listed.int_at("items.0.id") == ids[0] and listed.int_at("items.0.callbacks") == 2
    expect listed.int_at("items.0.visits.2.verdict.callback_of") == ids[1]
    expect listed.int_at("items.1.id") == ids[3] and listed.int_at("items.1.callbacks") == 0
    expect outcome(other) == "lasted"
    expect owner().get("/drains/9/episodes").status() == 404
  })
}

test "a callback moves when a visit is entered late, corrected or removed" {
  with_server(() => {
    (crew, drain) = (new_crew("Moles"), new_drain("12 Mill Lane"))
    (first, last) = (new_visit(drain, crew, "2026-06-01"), new_visit(drain, crew, "2026-06-20"))
    expect charged_to(last) == "{first}"

    late = new_visit(drain, crew, "2026-06-10")
    expect charged_to(last) == "{late}" and charged_to(late) == "{first}"

    _ = owner().patch("/visits/{late}", `{"visited_at":"2026-06-25T02:00:00Z"}`)
    expect charged_to(last) == "{first}" and charged_to(late) == "{last}"

    _ = owner().delete("/visits/{last}")
    expect charged_to(late) == "{first}"
  })
}

test "visits that are entered at once are each charged to the one before" {
  with_server(() => {
    (crew, drain) = (new_crew("Moles"), new_drain("12 Mill Lane"))
    ids = tasks.map_index(4, i => new_visit(drain, crew, "2026-06-1{i}"))
    expect ids.map(id => charged_to(id)) == ["null", "{ids[0]}", "{ids[1]}", "{ids[2]}"]
  })
}

test "a crew sees that another crew was called back to its fix, until the repair is declined" {
  with_server(() => {
    (moles, drain) = (new_crew_member(new_crew("Moles")), new_drain("12 Mill Lane"))
    fix = new_visit(drain, 1, "2026-06-01")
    _ = new_visit(drain, new_crew("Owls"), "2026-06-02")
    expect moles.get("/visits").text_at("items.0.verdict.outcome") == "called_back"
    expect moles.get("/drains/{drain}/episodes").status() == 403

    _ = owner().patch("/visits/{fix}", `{"advised_repair":"relining"}`)
    expect outcome(fix) == "called_back"
    for (decision, expected) in [("accepted", "called_back"), ("declined", "excused")] {
      body = json.object().put("repair_decision", decision).finish()
      expect owner().patch("/visits/{fix}", body).text_at("verdict.outcome") == expected
    }
  })
}

test "a visit keeps the guarantee that it was given, which runs out as time passes" {
  with_server(() => {
    crew = new_crew("Moles")
    before = new_visit(new_drain("12 Mill Lane"), crew, "2027-02-28")
    start(["GUARANTEE_DAYS=90"])
    after = new_visit(new_drain("14 Mill Lane"), crew, "2027-02-28")
    expect outcome(before) == "in_guarantee"

    kill()
    wait(day * 30)
    start([])
    expect outcome(before) == "lasted" and outcome(after) == "in_guarantee"
  })
}

test "a corrected visit keeps its guarantee's length, but one that's recorded again doesn't" {
  with_crews_and_drain(() => {
    for date in ["2026-06-01", "2026-06-10"] { _ = send_visit(1, 1, "{date}T02:00:00Z", roots) }
    start(["GUARANTEE_DAYS=7"])
    corrected = owner().patch("/visits/1", `{"visited_at":"2026-06-02T02:00:00Z"}`)
    expect row(corrected, "verdict", "outcome guarantee_ends_at")
      == `"called_back" "2026-07-02T02:00:00.000Z"`

    expect owner().delete("/visits/1").status() == 204
    again = owner().post("/calls/1/visit", scenes.visit_body("2026-06-02T02:00:00Z", roots))
    expect row(again, "verdict", "outcome guarantee_ends_at")
      == `"lasted" "2026-06-09T02:00:00.000Z"`
    expect charged_to(2) == "null"
  })
}

// ## Two calls about one blockage

// Returns each visit's `callback_of` and `called_back_by`.
fn links(ids: [Int]) -> List<Text> {
  ids.map(id => row(owner().get("/visits/{id}"), "verdict", "callback_of called_back_by"))
}

// Returns the id of each of the drain's episodes, and its numbers of visits and callbacks.
fn episode_lines() -> List<Text> {
  rows(owner().get("/drains/1/episodes"), "items", "id visits.size callbacks")
}

test "a crew that was called before another's fix shares its episode, and isn't its callback" {
  with_crews_and_drain(() => {
    _ = send_visit(1, 1, "2026-06-01T02:00:00Z", roots, called_at: "2026-06-01T01:00:00Z")
    _ = send_visit(1, 2, "2026-06-01T02:10:00Z", roots, called_at: "2026-06-01T01:05:00Z")
    expect judged(2) == "lasted, lasted" and links([1, 2]) == ["null null", "null null"]
    expect episode_lines() == ["1 2 0"]

    _ = send_visit(1, 1, "2026-06-10T02:00:00Z", roots)
    expect judged(3) == "lasted, called_back, lasted"
    expect links([1, 2, 3]) == ["null null", "null 3", "2 null"]
    expect episode_lines() == ["1 3 1"] and chronic_line() == "3 1 0 null null"

    _ = owner().patch("/visits/1", `{"advised_repair":"relining","repair_decision":"declined"}`)
    expect judged(3) == "excused 1, excused 1, excused 1"
  })
}

test "it's still a callback if the call came at the moment of the fix, or the crew is the same" {
  (crew, called_at) = each((2, "2026-06-01T02:00:00Z"), (1, "2026-06-01T01:05:00Z"))
  with_crews_and_drain(() => {
    _ = send_visit(1, 1, "2026-06-01T02:00:00Z", roots, called_at: "2026-06-01T01:00:00Z")
    _ = send_visit(1, crew, "2026-06-01T02:10:00Z", roots, called_at)
    expect judged(2) == "called_back, lasted" and links([1, 2]) == ["null 2", "1 null"]
  })
}

test "a crew that answers an old call after another crew's fix isn't charged to that crew" {
  with_crews_and_drain(() => {
    _ = send_visit(1, 2, "2026-06-10T02:00:00Z", roots)
    late = send_visit(1, 1, "2026-06-11T02:00:00Z", roots, called_at: "2026-06-01T02:00:00Z")
    expect late.json_at("verdict.callback_of") == "null"
    expect judged(2) == "lasted, lasted"
  })
}

test "a visit that answers an old call isn't charged to its own crew's earlier fix either" {
  with_crews_and_drain(() => {
    _ = send_visit(1, 1, "2026-06-01T02:00:00Z", roots)
    _ = send_visit(1, 2, "2026-06-07T02:00:00Z", roots)
    _ = send_visit(1, 1, "2026-06-08T02:00:00Z", roots, called_at: "2026-06-05T02:00:00Z")
    expect judged(3) == "called_back, lasted, lasted"
    expect links([1, 2, 3]) == ["null 2", "1 null", "null null"]
    expect episode_lines() == ["1 3 1"]

    // Once it's after the other crew's guarantee, it begins an episode.
    expect owner().patch("/visits/3", `{"visited_at":"2026-07-07T02:00:00Z"}`).status() == 200
    expect judged(3) == "called_back, lasted, lasted"
    expect links([1, 2, 3]) == ["null 2", "1 null", "null null"]
    expect episode_lines() == ["1 2 1", "3 1 0"]
  })
}
