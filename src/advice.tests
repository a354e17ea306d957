import keys
import server/scenarios { anonymous }
import ./scenes {
  advice_list, new_drain, new_repair, new_visit, outcome, owner, relining_advised, roots,
  with_crews_and_drain,
}

with scenarios, Keys, keys.KeyChecks = scenes.test_keys()

fn decide(id: Int, decision: Str) {
  body = json.object().put("repair_decision", decision).finish()
  expect owner().patch("/visits/{id}", body).status() == 200
}

test "advice is followed to its repair, which isn't a callback, though a later return is" {
  with_crews_and_drain(() => {
    fix = new_visit(1, 1, "2026-06-01", relining_advised)
    expect owner().get("/advice").json_at("items.0")
      == `{"visit_id":1,"drain_id":1,"address":"12 Mill Lane","drain_label":"Main run","crew_id":1,`
        + `"visited_at":"2026-06-01T02:00:00.000Z","advised_repair":"relining",`
        + `"status":"awaiting","repair_id":null}`
    decide(fix, "accepted")
    expect advice_list() == [(fix, "accepted", none)]

    relining = new_repair(1, "2026-06-10")
    expect advice_list() == [(fix, "done", relining)] and outcome(fix) == "lasted"
    expect owner().get("/reports/rates").int_at("overall.visits") == 1

    repeat = new_visit(1, 1, "2026-06-20", roots)
    expect owner().get("/visits/{repeat}").int_at("verdict.callback_of") == fix
    expect advice_list() == [(fix, "done", relining)] and outcome(fix) == "called_back"
    for id in [fix, repeat] {
      expect owner().get("/visits/{id}").json_at("verdict.excused_by") == "null"
    }
  })
}

test "declined advice is only done by that repair, on that drain, after the visit" {
  with_crews_and_drain(() => {
    fix = new_visit(1, 1, "2026-06-01", relining_advised)
    decide(fix, "declined")
    _ = (new_repair(1, "2026-05-31"), new_repair(1, "2026-06-05", "descaling"))
    _ = new_repair(new_drain("14 Mill Lane"), "2026-06-05")
    expect advice_list() == [(fix, "declined", none)]

    relining = new_repair(1, "2026-07-05")
    expect advice_list() == [(fix, "done", relining)]
    _ = owner().delete("/repairs/{relining}")
    expect advice_list() == [(fix, "declined", none)]
  })
}

test "advice is superseded and done by time, and listed by entry" {
  with_crews_and_drain(() => {
    march = new_visit(1, 1, "2026-03-01", relining_advised)
    september = new_visit(1, 1, "2026-09-01", relining_advised)
    june = new_visit(1, 1, "2026-06-01", relining_advised)
    latest: (Int, Text, Int?) = (september, "awaiting", none)
    expect advice_list() == [(june, "superseded", none), latest, (march, "superseded", none)]
    decide(march, "accepted")
    expect advice_list() == [(june, "superseded", none), latest, (march, "accepted", none)]
    decide(june, "declined")
    expect advice_list() == [(june, "declined", none), latest, (march, "superseded", none)]

    _ = new_repair(1, "2026-08-01")
    earliest = new_repair(1, "2026-06-01")
    expect advice_list() == [(june, "done", earliest), latest, (march, "done", earliest)]
    expect advice_list("status=awaiting&limit=1") == [latest]
    expect advice_list("status=done&limit=1") == [(june, "done", earliest)]
    next = owner().get("/advice?status=done&limit=1").text_at("next")
    expect advice_list("status=done&limit=1&after={next}") == [(march, "done", earliest)]
  })
}

test "advice is for the office alone, and an unknown status or filter is refused" {
  with_crews_and_drain(() => {
    dispatcher = scenes.new_dispatcher()
    expect dispatcher.get("/advice").status() == 200
    for (query, field) in [("status=open", "status"), ("crew=1", "crew")] {
      refused = dispatcher.get("/advice?{query}")
      expect refused.status() == 400 and refused.text_at("field") == field
    }

    expect scenes.new_crew_member(1).get("/advice").status() == 403
    expect anonymous().get("/advice").status() == 401
  })
}
