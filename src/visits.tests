import keys
import tasks
import server/scenarios { Reply }
import ./scenes {
  advice_list, new_call, new_crew, new_crew_member, new_drain, new_visit, outcome, owner,
  relining_accepted, roots, send_visit, visit_body, with_crews_and_drain, with_server,
}

with scenarios, Keys, keys.KeyChecks = scenes.test_keys()

const rodded: Str = `{"cause":"grease","method":"rodding"}`

fn correct(body: Str) -> Reply { owner().patch("/visits/1", body) }

test "a crew records a visit for its own call, and sees only its own visits" {
  with_server(() => {
    (moles, owls) = (new_crew_member(new_crew("Moles")), new_crew_member(new_crew("Owls")))
    _ = new_call(new_drain("12 Mill Lane"), 1, "2027-02-01T01:00:00Z")
    expect moles.get("/calls?is_open=true").int_at("items.size") == 1
    expect owls.post("/calls/1/visit", rodded).status() == 404

    body = `{"cause":"roots","method":"jetting","advised_repair":"relining","notes":"At 4 m"}`
    expect moles.post("/calls/1/visit", body).status() == 201
    seen = moles.get("/visits/1")
    expect seen.text_at("cause") == "roots" and seen.text_at("advised_repair") == "relining"
    expect moles.get("/calls?is_open=true").int_at("items.size") == 0
    expect moles.get("/calls?is_open=false").int_at("items.0.visit_id") == 1

    expect owls.get("/visits/1").status() == 404
    expect owls.get("/visits?crew_id=1").int_at("items.size") == 0
    expect owner().get("/visits?crew_id=1&drain_id=1").int_at("items.size") == 1
  })
}

test "a visit needs a crew, a known cause, and a time of its own between the call and now" {
  with_server(() => {
    (crew_id, drain_id) = (new_crew("Moles"), new_drain("12 Mill Lane"))
    for _ in 0..2 { _ = new_call(drain_id, crew_id, "2027-02-01T01:00:00Z") }
    for body in [
      visit_body("2027-02-01T00:59:59Z"),
      visit_body("2027-03-02T00:00:00Z"),
      `{"cause":"gremlins","method":"rodding"}`,
    ] {
      expect owner().post("/calls/1/visit", body).status() == 400
    }

    expect owner().post("/calls/1/visit", visit_body("2027-02-01T01:00:00Z")).status() == 201
    expect owner().post("/calls/2/visit", visit_body("2027-02-01T02:00:00+01:00")).status() == 409

    _ = owner().patch("/calls/2", `{"crew_id":null}`)
    expect owner().post("/calls/2/visit", rodded).text_at("code") == "unassigned"
  })
}

test "when two people record one call at once, it gets one visit" {
  with_server(() => {
    clients = [new_crew_member(new_crew("Moles")), owner()]
    _ = new_call(new_drain("12 Mill Lane"), 1, "2027-02-01T01:00:00Z")
    statuses = tasks.map_index(2, i => {
      clients[i].post("/calls/1/visit", visit_body("2027-02-01T0{i + 2}:00:00Z")).status()
    })

    expect statuses.sorted() == [201, 409] and owner().get("/visits").int_at("items.size") == 1
  })
}

test "a call that's reassigned as its crew records a visit never ends up with two crews" {
  with_server(() => {
    (moles, _) = (new_crew_member(new_crew("Moles")), new_crew("Owls"))
    _ = new_call(new_drain("12 Mill Lane"), 1, "2027-02-01T01:00:00Z")
    statuses = tasks.map_index(2, i => {
      if i == 0 { return moles.post("/calls/1/visit", rodded).status() }
      owner().patch("/calls/1", `{"crew_id":2}`).status()
    })

    expect statuses == [201, 409] or statuses == [404, 200]
  })
}

test "only the office says that a customer declined, and only if a repair was advised" {
  with_server(() => {
    (moles, dispatcher) = (new_crew_member(new_crew("Moles")), scenes.new_dispatcher())
    _ = new_call(new_drain("12 Mill Lane"), 1, "2027-02-01T01:00:00Z")
    self_excused = """
      \{"cause":"roots","method":"jetting","advised_repair":"relining","repair_decision":"declined"}
      """
    expect moles.post("/calls/1/visit", self_excused).status() == 400
    expect moles.post("/calls/1/visit", rodded).status() == 201

    declined = `{"repair_decision":"declined"}`
    expect dispatcher.patch("/visits/1", declined).text_at("field") == "repair_decision"
    expect dispatcher.patch("/visits/1", `{"advised_repair":"relining"}`).status() == 200
    expect moles.patch("/visits/1", declined).status() == 403
    expect dispatcher.patch("/visits/1", declined).text_at("repair_decision") == "declined"
    expect dispatcher.patch("/visits/1", `{"advised_repair":null}`).status() == 400
  })
}

test "a crew records with its visit that the customer accepted" {
  with_crews_and_drain(() => {
    sent = send_visit(1, 1, "2026-06-01T02:00:00Z", relining_accepted, by: new_crew_member(1))
    expect sent.text_at("repair_decision") == "accepted"
    expect sent.text_at("verdict.outcome") == "lasted"
    expect sent.json_at("verdict.excused_by") == "null"
    expect advice_list("status=accepted") == [(sent.int_at("id"), "accepted", none)]
    expect advice_list("status=awaiting") == []
  })
}

test "a visit whose decision can't be taken isn't recorded, and its call stays open" {
  with_crews_and_drain(() => {
    (moles, dispatcher) = (new_crew_member(1), scenes.new_dispatcher())
    _ = new_call(1, 1, "2026-06-01T02:00:00Z")
    work = `"visited_at":"2026-06-01T02:00:00Z","cause":"roots","method":"jetting"`
    for (by, fields) in [
      (dispatcher, `"repair_decision":"accepted"`),
      (dispatcher, `"advised_repair":null,"repair_decision":"declined"`),
      (dispatcher, `"advised_repair":"relining","repair_decision":"maybe"`),
      (dispatcher, `"advised_repair":"relining","repair_decision":""`),
      (dispatcher, `"advised_repair":"relining","repair_decision":"Declined"`),
      (dispatcher, `"advised_repair":"relining","repair_decision":1`),
      (dispatcher, `"advised_repair":"relining","repair_decision":false`),
      (dispatcher, `"advised_repair":"relining","repair_decision":["declined"]`),
      (dispatcher, `"advised_repair":"relining","repair_decision":{"declined":[]}`),
      (moles, `"repair_decision":"accepted"`),
      (moles, `"advised_repair":"relining","repair_decision":"declined"`),
    ] {
      refused = by.post("/calls/1/visit", "\{{work},{fields}}")
      expect refused.status() == 400 and refused.text_at("field") == "repair_decision"
      expect dispatcher.get("/calls?is_open=true").int_at("items.0.id") == 1
      expect dispatcher.get("/visits").int_at("items.size") == 0
    }

    taken = dispatcher.post("/calls/1/visit", "\{{work},\"repair_decision\":null}")
    expect taken.status() == 201 and taken.json_at("repair_decision") == "null"
  })
}

test "when a crew and the office record one call at once, the decision goes with its own visit" {
  with_crews_and_drain(() => {
    _ = new_call(1, 1, "2027-02-01T01:00:00Z")
    senders = [
      (new_crew_member(1), Advice { advised_repair: :descaling, repair_decision: :accepted }),
      (owner(), Advice { advised_repair: :relining, repair_decision: :declined }),
    ]
    statuses = tasks.map_index(2, i => {
      (by, advice) = senders[i]
      body = json.object()
        .put("cause", "roots")
        .put("method", "jetting")
        .put("advised_repair", advice.advised_repair?.name)
        .put("repair_decision", advice.repair_decision?.name)
      by.post("/calls/1/visit", body.finish()).status()
    })

    expect statuses.sorted() == [201, 409]
    (_, winner) = senders[if statuses[0] == 201 { 0 } else { 1 }]
    expect json.decode<List<Advice>>(owner().get("/visits").json_at("items")) == [winner]
  })
}

test "new advice doesn't inherit the customer's answer to the old" {
  with_server(() => {
    (crew, drain) = (new_crew("Moles"), new_drain("12 Mill Lane"))
    for date in ["2026-06-01", "2026-06-10"] { _ = new_visit(drain, crew, date) }
    declined = correct(`{"advised_repair":"excavation","repair_decision":"declined"}`)

    refused = correct(`{"advised_repair":"descaling","notes":"x"}`)
    expect refused.status() == 400 and refused.text_at("field") == "repair_decision"
    expect owner().get("/visits/1").body == declined.body

    expect correct(`{"advised_repair":"excavation"}`).status() == 200
    expect correct(`{"advised_repair":"descaling","repair_decision":"declined"}`).status() == 200
    expect outcome(1) == "excused"
    expect correct(`{"advised_repair":"relining","repair_decision":null}`).status() == 200
    expect outcome(1) == "called_back"
    expect correct(`{"advised_repair":"other"}`).status() == 200
    expect correct(`{"repair_decision":"accepted"}`).status() == 200
    expect correct(`{"advised_repair":"relining"}`).status() == 400
  })
}

// A field that's none is left out, and `some(none)` is null.
data Correction is Json { advised_repair: Repair??, repair_decision: Decision??, notes: Text }
data Advice is Json { advised_repair: Repair?, repair_decision: Decision? }

fn try_correction(before: Advice, sent: Correction) {
  stored = correct(json.encode(Correction {
    advised_repair: some(before.advised_repair),
    repair_decision: some(before.repair_decision),
    notes: "",
  }))

  // What's known of the customer's answer to the repair that would now be advised.
  repair = sent.advised_repair else before.advised_repair
  is_still_true = repair == before.advised_repair or before.repair_decision is none
  known = if sent.repair_decision is none and is_still_true {
    some(before.repair_decision)
  } else {
    sent.repair_decision
  }

  reply = correct(json.encode(sent))
  after = owner().get("/visits/1").body
  if known is some(decision) and (decision is none or repair is not none) {
    expect reply.status() == 200
    expect json.decode<Advice>(after)
      == Advice { advised_repair: repair, repair_decision: decision }
  } else {
    expect reply.status() == 400 and reply.text_at("field") == "repair_decision"
    expect after == stored.body
  }
}

test "after any correction, a decision is only on the repair that the office gave it for" {
  set_time_limit(120s)
  repairs: List<Repair?> = [none, :excavation, :descaling, :other]
  decisions: List<Decision?> = [none, :accepted, :declined]
  var corrections = List<Correction>()
  for advised_repair in repairs.map(each => some(each)) + [none] {
    for repair_decision in decisions.map(each => some(each)) + [none] {
      corrections.push(Correction { advised_repair, repair_decision, notes: "Corrected" })
    }
  }

  with_server(() => {
    _ = new_visit(new_drain("12 Mill Lane"), new_crew("Moles"), "2026-06-01")
    for advised_repair in repairs {
      for repair_decision in decisions {
        if advised_repair is none and repair_decision is not none { continue }
        for sent in corrections {
          try_correction(Advice { advised_repair, repair_decision }, sent)
        }
      }
    }
  })
}

test "advice that's changed just as the old advice is declined doesn't take that decision" {
  with_server(() => {
    _ = new_visit(new_drain("12 Mill Lane"), new_crew("Moles"), "2026-06-01")
    bodies = [
      `{"advised_repair":"excavation","repair_decision":"declined"}`,
      `{"advised_repair":"descaling"}`,
    ]

    first = each(0, 1)
    _ = correct(`{"advised_repair":"excavation"}`)
    _ = tasks.map_index(2, i => correct(bodies[(first + i) % 2]).status())
    expect json.decode<Advice>(owner().get("/visits/1").body)
      == Advice { advised_repair: :excavation, repair_decision: :declined }
  })
}

test "the office corrects a visit, or removes it and so reopens its call" {
  with_server(() => {
    moles = new_crew_member(new_crew("Moles"))
    _ = new_call(new_drain("12 Mill Lane"), 1, "2027-02-01T01:00:00Z")
    _ = moles.post("/calls/1/visit", rodded)
    expect owner().patch("/visits/1", `{"cause":"silt"}`).text_at("cause") == "silt"
    for body in [
      visit_body("2027-01-01T00:00:00Z"),
      visit_body("2028-01-01T00:00:00Z"),
      `{"crew_id":1}`,
      `{"guarantee_days":1}`,
    ] {
      expect owner().patch("/visits/1", body).status() == 400
    }

    expect moles.delete("/visits/1").status() == 403
    expect owner().delete("/visits/1").status() == 204
    expect owner().delete("/visits/1").status() == 404
    expect moles.post("/calls/1/visit", rodded).status() == 201
  })
}

// This is where rule 6 in NOTES.md stops.
test "a crew's own date for a late entry hides its callback, until the office corrects it" {
  with_server(() => {
    (moles, owls_id) = (new_crew_member(new_crew("Moles")), new_crew("Owls"))
    drain = new_drain("12 Mill Lane")
    open_call = new_call(drain, 1, "2026-11-21T01:00:00Z")
    owls_visit = new_visit(drain, owls_id, "2026-11-26")
    expect outcome(owls_visit) == "lasted"

    late = moles.post("/calls/{open_call}/visit", visit_body("2026-11-27T02:00:00Z")).int_at("id")
    expect outcome(late) == "lasted" and outcome(owls_visit) == "lasted"

    // The office can see that it's dated six days after its call.
    dispatcher = scenes.new_dispatcher()
    expect dispatcher.get("/visits/{late}").text_at("called_at") == "2026-11-21T01:00:00.000Z"
    true_time = `{"visited_at":"2026-11-21T02:00:00Z"}`
    expect moles.patch("/visits/{late}", true_time).status() == 403
    expect dispatcher.patch("/visits/{late}", true_time).status() == 200
    expect outcome(late) == "called_back" and outcome(owls_visit) == "lasted"
  })
}

test "a crew doesn't escape a callback just by dating its return after the guarantee" {
  with_server(() => {
    (moles, drain) = (new_crew_member(new_crew("Moles")), new_drain("12 Mill Lane"))
    fix = new_visit(drain, 1, "2026-11-01")
    call_id = new_call(drain, 1, "2026-11-21T01:00:00Z")

    // It does escape for as long as it records nothing, but the office sees the open call.
    expect outcome(fix) == "lasted"
    expect owner().get("/calls?is_open=true").int_at("items.0.id") == call_id

    expect moles.post("/calls/{call_id}/visit", visit_body("2027-02-01T02:00:00Z")).status() == 201
    expect outcome(fix) == "called_back"
  })
}
