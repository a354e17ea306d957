import keys
import tasks
import server/scenarios
import ./history { History }
import ./samples { day, declined_on, repair_on, visit_on }
import ./scenes {
  Work, advice_list, chronic_line, judged, new_crew, new_crew_member, new_drain, new_repair,
  new_visit, outcome, owner, relining_accepted, relining_advised, relining_declined, roots, row,
  send_visit, with_crews_and_drain, with_server,
}
import ./verdicts { judge }

with scenarios, Keys, keys.KeyChecks = scenes.test_keys()

// Returns each visit's `excused_by`. A sample's id is its day.
fn excuses(visits: [Visit], repairs: [RepairDone] = []) -> List<Int?> {
  judge(History.of(visits, repairs), day(0)).map(verdict => verdict.excused_by)
}

// ## A refusal that stands

test "a repair ends an excuse if it's from the advice's very moment up to the callback's" {
  visits = [declined_on(5), Visit { ..visit_on(9), called_at: day(7) }, visit_on(12)]
  expect excuses(visits, [repair_on(4), repair_on(7, :descaling), repair_on(13)]) == [5, 5, 5]
  expect excuses(visits, [repair_on(each(5, 8, 9))]) == [5, none, none]
  expect excuses(visits, [repair_on(each(10, 12))]) == [5, 5, none]
}

test "advice is compared with the declined repair, even if a visit between advised nothing" {
  again = Visit { ..visit_on(12), advised_repair: :relining }
  expect excuses([declined_on(5), visit_on(9), again, visit_on(20)]) == [5, 5, 5, 5]
}

test "an excuse that has ended doesn't come back with its cause" {
  other_cause = Visit { ..visit_on(9), cause: :wipes }
  expect excuses([declined_on(5), other_cause, visit_on(12)]) == [5, none, none]
}

test "a second refusal takes the place of the first" {
  visits = [declined_on(5), Visit { ..declined_on(9), advised_repair: :descaling }, visit_on(12)]
  expect excuses(visits, [repair_on(10, :relining)]) == [5, 9, 9]
  expect excuses(visits, [repair_on(10, :descaling)]) == [5, 9, none]
}

// Visits 1 to 5 are all for roots, and the Owls make 2 and 4. Only the first advises anything.
fn add_refusal() {
  for at, date in ["06-01", "06-10", "07-05", "07-20", "10-01"] {
    _ = new_visit(1, 1 + at % 2, "2026-{date}", if at == 0 { relining_declined } else { roots })
  }
}

const all_excused: Str = "excused 1, excused 1, excused 1, excused 1, lasted"

test "a refusal excuses every crew's callbacks until the episode ends" {
  with_crews_and_drain(() => {
    add_refusal()
    expect judged(5) == all_excused
    expect owner().get("/reports/rates").json_at("overall")
      == `{"visits":5,"in_guarantee":0,"excused":4,"lasted":1,"called_back":0,"lasting_rate":1.0000}`
    expect chronic_line() == "5 3 1 null null"

    owls = new_crew_member(2)
    own = owls.get("/visits/2")
    expect own.json_at("advised_repair") == "null" and own.json_at("repair_decision") == "null"
    expect own.int_at("verdict.excused_by") == 1 and owls.get("/visits/1").status() == 404
  })
}

test "a refusal stands until its repair is made, and again if that repair is removed" {
  with_crews_and_drain(() => {
    add_refusal()
    _ = (new_repair(1, "2026-05-31"), new_repair(1, "2026-06-05", "descaling"))
    _ = new_repair(new_drain("14 Mill Lane"), "2026-06-05")
    expect judged(5) == all_excused

    relining = new_repair(1, "2026-07-05")
    expect judged(5) == "excused 1, excused 1, called_back, lasted, lasted"
    expect owner().get("/reports/rates").json_at("overall.lasting_rate") == "0.6667"
    expect chronic_line() == `5 3 1 "2026-07-05T02:00:00.000Z" 2`
    expect chronic_line("&until=2026-07-05T02:00:00Z&min_visits=1")
      == `2 1 1 "2026-06-05T02:00:00.000Z" 1`

    _ = owner().delete("/repairs/{relining}")
    expect judged(5) == all_excused
  })
}

test "a callback's own cause, advice or decision can end a refusal, or begin another" {
  only_first: Str = "excused 1, called_back, called_back, lasted, lasted"
  (correction, expected) = each(
    (`{"advised_repair":"relining"}`, all_excused),
    (
      `{"advised_repair":"relining","repair_decision":"declined"}`,
      "excused 1, excused 2, excused 2, excused 2, lasted",
    ),
    (`{"advised_repair":"relining","repair_decision":"accepted"}`, only_first),
    (`{"advised_repair":"excavation"}`, only_first),
    (`{"cause":"wipes"}`, only_first),
  )

  with_crews_and_drain(() => {
    add_refusal()
    expect owner().patch("/visits/2", correction).status() == 200
    expect judged(5) == expected
  })
}

test "a refusal, a repair and callbacks that are entered at once are judged by their times" {
  with_server(() => {
    (crew, drain) = (new_crew("Moles"), new_drain("12 Mill Lane"))
    path = "/visits/{new_visit(drain, crew, "2026-06-01")}"
    ids = tasks.map_index(4, i => match i {
      0 => new_visit(drain, crew, "2026-06-20")
      1 => new_repair(drain, "2026-06-15")
      2 => new_visit(drain, crew, "2026-06-10")
      else => owner()
        .patch(path, `{"advised_repair":"relining","repair_decision":"declined"}`)
        .int_at("id")
    })

    expect outcome(ids[2]) == "excused" and outcome(ids[0]) == "lasted"
  })
}

test "a late entry that's sent as declined excuses its callback, until that's cleared" {
  with_crews_and_drain(() => {
    dispatcher = scenes.new_dispatcher()
    repeat = send_visit(1, 1, "2026-06-10T02:00:00Z", roots, by: dispatcher).int_at("id")
    expect outcome(repeat) == "lasted"

    sent = send_visit(1, 1, "2026-06-01T02:00:00Z", relining_declined, by: dispatcher)
    fix = sent.int_at("id")
    expect sent.text_at("verdict.outcome") == "excused"
    expect sent.int_at("verdict.excused_by") == fix
    expect sent.int_at("verdict.called_back_by") == repeat
    expect outcome(repeat) == "excused"
    expect owner().get("/visits/{repeat}").int_at("verdict.excused_by") == fix

    rates = owner().get("/reports/rates")
    expect rates.int_at("overall.visits") == 2 and rates.int_at("overall.excused") == 2
    expect rates.json_at("overall.lasting_rate") == "null"
    chronic = owner().get("/reports/chronic-drains?from=2026-01-01T00:00:00Z&min_visits=1")
    expect chronic.int_at("drains.0.visits") == 2 and chronic.int_at("drains.0.callbacks") == 1
    expect chronic.int_at("drains.0.declined_repairs") == 1

    expect dispatcher.patch("/visits/{fix}", `{"advised_repair":"excavation"}`).status() == 400
    expect dispatcher.patch("/visits/{fix}", `{"repair_decision":null}`).status() == 200
    expect outcome(fix) == "called_back" and outcome(repeat) == "lasted"
    expect advice_list() == [(fix, "awaiting", none)]
  })
}

test "a visit that's sent as accepted ends an earlier refusal, and supersedes its advice" {
  with_crews_and_drain(() => {
    declined = send_visit(1, 1, "2026-06-01T02:00:00Z", relining_declined).int_at("id")
    accepted = send_visit(1, 1, "2026-06-10T02:00:00Z", relining_accepted).int_at("id")
    last = send_visit(1, 1, "2026-06-20T02:00:00Z", roots).int_at("id")
    expect [declined, accepted, last].map(id => outcome(id)) == ["excused", "called_back", "lasted"]
    expect advice_list() == [(accepted, "accepted", none), (declined, "superseded", none)]
  })
}

// ## A refusal that comes later

fn advised_on(number: Int, repair: Repair = :relining) -> Visit {
  Visit { ..visit_on(number), advised_repair: repair }
}

test "a later refusal reaches back to advice, unless a repair is from its moment to the refusal's" {
  visits = [visit_on(1), advised_on(5), advised_on(9), declined_on(12)]
  expect excuses(visits, [repair_on(4), repair_on(7, :descaling), repair_on(13)])
    == [none, 12, 12, 12]
  expect excuses(visits, [repair_on(each(5, 8))]) == [none, none, 12, 12]
  expect excuses(visits, [repair_on(each(9, 10, 12))]) == [none, none, none, 12]
}

test "each kind of advice has its own next decision" {
  descaling = Visit { ..declined_on(9), advised_repair: :descaling }
  visits = [advised_on(1), advised_on(5, :descaling), visit_on(7), descaling, declined_on(12)]
  expect excuses(visits) == [12, 9, 9, 9, 12]
}

test "advice that was accepted isn't excused by a later refusal" {
  accepted = Visit { ..advised_on(5), repair_decision: :accepted }
  expect excuses([advised_on(1), accepted, declined_on(9)]) == [none, none, 9]
}

test "a refusal that's recorded on the callback excuses the crew that first gave the advice" {
  with_crews_and_drain(() => {
    _ = send_visit(1, 1, "2026-06-01T02:00:00Z", relining_advised)
    _ = send_visit(1, 2, "2026-06-10T02:00:00Z", relining_advised)
    expect judged(2) == "called_back, lasted"

    _ = owner().patch("/visits/2", `{"repair_decision":"declined"}`)
    expect judged(2) == "excused 2, excused 2"
    first = owner().get("/visits/1")
    expect first.int_at("verdict.called_back_by") == 2
      and first.json_at("repair_decision") == "null"
    expect owner().get("/advice?crew_id=1").text_at("items.0.status") == "superseded"
    expect owner().get("/reports/rates").json_at("overall")
      == `{"visits":2,"in_guarantee":0,"excused":2,"lasted":0,"called_back":0,"lasting_rate":null}`
    expect chronic_line("&min_visits=1") == "2 1 1 null null"

    _ = owner().patch("/visits/2", `{"repair_decision":null}`)
    expect judged(2) == "called_back, lasted"
  })
}

// Visit 1's advice has no answer until visit 3, and visit 2 advises nothing.
fn add_later_refusal(refused_on: Str = "2026-06-20") {
  _ = send_visit(1, 1, "2026-06-01T02:00:00Z", relining_advised)
  _ = send_visit(1, 2, "2026-06-10T02:00:00Z", roots)
  _ = send_visit(1, 1, "{refused_on}T02:00:00Z", relining_declined)
}

const only_the_last: Str = "called_back, called_back, excused 3"

test "advice is excused by the next decision on its repair, and passes that excuse on" {
  (id, correction, expected) = each(
    (2, `{}`, "excused 3, excused 3, excused 3"),
    (2, `{"advised_repair":"relining","repair_decision":"accepted"}`, only_the_last),
    (3, `{"advised_repair":"excavation","repair_decision":"declined"}`, only_the_last),
    (2, `{"cause":"wipes"}`, "excused 3, called_back, excused 3"),
  )

  with_crews_and_drain(() => {
    add_later_refusal()
    expect owner().patch("/visits/{id}", correction).status() == 200
    expect judged(3) == expected
  })
}

test "a refusal doesn't reach back to advice that had been carried out" {
  with_crews_and_drain(() => {
    add_later_refusal()
    _ = new_repair(1, "2026-06-20")
    expect judged(3) == only_the_last
  })
}

test "a refusal doesn't reach back into an earlier episode" {
  with_crews_and_drain(() => {
    add_later_refusal("2026-08-01")
    expect judged(3) == "called_back, lasted, excused 3"
  })
}

test "a refusal that already stands is named in place of a later one" {
  with_crews_and_drain(() => {
    add_later_refusal()
    _ = send_visit(1, 2, "2026-05-25T02:00:00Z", relining_declined)
    expect judged(4) == "excused 4, excused 4, excused 3, excused 4"
  })
}

// The visits are 40 and 20 days ago, and the repair is between them.
test "a refusal that's still in guarantee excuses earlier advice, until a repair comes between" {
  with_crews_and_drain(() => {
    advised = Work { ..roots, advice: "other" }
    _ = send_visit(1, 1, "2027-01-20T02:00:00Z", advised)
    _ = send_visit(1, 1, "2027-02-09T02:00:00Z", Work { ..advised, decision: "declined" })
    fields = "visits in_guarantee excused lasting_rate"
    expect judged(2) == "excused 2, in_guarantee 2"
    expect row(owner().get("/reports/rates"), "overall", fields) == "2 1 1 null"

    repair = new_repair(1, "2027-01-30", "other")
    expect judged(2) == "called_back, in_guarantee 2"
    expect advice_list() == [(2, "declined", none), (1, "done", repair)]
    expect row(owner().get("/reports/rates"), "overall", fields) == "2 1 0 0.0000"
  })
}
