import keys
import server/scenarios
import ./scenes { Work, new_crew, new_dispatcher, new_drain, new_visit, owner, roots, with_server }

with scenarios, Keys, keys.KeyChecks = scenes.test_keys()

// The Moles have a callback and an excused visit. The Owls have two fixes that lasted, and two
// visits that are still in guarantee, of which one has already failed.
fn add_visits() {
  (moles, owls, _) = (new_crew("Moles"), new_crew("Owls"), new_crew("Idle"))
  (mill, high) = (new_drain("12 Mill Lane"), new_drain("3 High Street"))
  _ = new_visit(mill, moles, "2026-06-28", roots)
  _ = new_visit(mill, owls, "2026-07-02", Work { ..roots, method: "root_cutting" })
  _ = new_visit(high, moles, "2026-08-01", Work { advice: "other", decision: "declined" })
  _ = scenes.new_repair(high, "2026-08-03", "other")  // So the Owls aren't excused too.
  for date in ["2026-08-05", "2027-02-20", "2027-02-25"] {
    _ = new_visit(high, owls, date, Work { method: "jetting" })
  }
}

test "the owner sees lasting-fix rates by crew, cause and method" {
  with_server(() => {
    add_visits()
    rates = owner().get("/reports/rates")
    expect rates.json_at("overall")
      == `{"visits":6,"in_guarantee":2,"excused":1,"lasted":2,"called_back":1,"lasting_rate":0.6667}`
    expect rates.int_at("by_crew.size") == 2 and rates.text_at("by_crew.0.name") == "Moles"
    expect rates.int_at("by_crew.0.called_back") == 1 and rates.int_at("by_crew.0.excused") == 1
    expect rates.json_at("by_crew.1.lasting_rate") == "1.0000"
    expect rates.text_at("by_cause.1.cause") == "roots"
    expect rates.json_at("by_cause.1.lasting_rate") == "0.5000"
    expect rates.text_at("by_method.0.method") == "rodding"
    expect rates.json_at("by_method.0.lasting_rate") == "0.0000"
    expect new_dispatcher().get("/reports/rates").status() == 403
  })
}

test "a filter picks the visits to rate, and never hides their callbacks" {
  with_server(() => {
    add_visits()
    for query in [
      "until=2026-07-02T02:00:00Z", "crew_id=1&cause=roots", "cause=roots&method=rodding",
    ] {
      rates = owner().get("/reports/rates?{query}")
      expect rates.int_at("overall.visits") == 1 and rates.int_at("overall.called_back") == 1
    }

    recent = owner().get("/reports/rates?from=2027-02-20T02:00:00Z")
    expect recent.int_at("overall.visits") == 2 and recent.json_at("overall.lasting_rate") == "null"
  })
}

test "a report on no visits has no rate, and a period can't run backward" {
  with_server(() => {
    empty = owner().get("/reports/rates")
    expect empty.json_at("overall.lasting_rate") == "null" and empty.int_at("by_cause.size") == 0
    backward = "from=2027-01-02T00:00:00Z&until=2027-01-01T00:00:00Z"
    expect owner().get("/reports/rates?{backward}").status() == 400
  })
}
