import keys
import server/scenarios
import ./samples { day, visit_on }
import ./scenes { new_crew, new_dispatcher, new_drain, new_visit, owner, with_server }

test "a drain's trouble counts a callback whose fix was before the period" {
  drain = History.of([
    Visit { ..visit_on(0), cause: :silt },
    Visit { ..samples.declined_on(20), cause: :silt },
    Visit { ..visit_on(90), cause: :roots },
  ])

  expect trouble(drain, Period { from: day(10), until: none }) == Trouble {
    drain_id: 1,
    visits: 2,
    callbacks: 1,
    declined_repairs: 1,
    main_cause: :roots,
    last_visited_at: day(90),
    last_repaired_at: none,
    visits_since_repair: none,
  }

  expect trouble(drain, Period { from: none, until: none })?.main_cause == :silt
  expect trouble(drain, Period { from: day(91), until: none }) is none
}

fn cure(from: Int?, until: Int?) -> (Moment?, Int?) {
  drain = History.of([0, 20, 40, 60].map(on => visit_on(on)), [
    samples.repair_on(40),
    samples.repair_on(10, :descaling),
  ])

  period = Period { from: from.map(on => day(on)), until: until.map(on => day(on)) }
  found = trouble(drain, period) else panic("the period has a visit")
  (found.last_repaired_at, found.visits_since_repair)
}

test "the last repair is the latest before the period's end, and only later visits are since it" {
  expect cure(none, none) == (day(40), 1)
  expect cure(none, 41) == (day(40), 0)
  expect cure(none, 40) == (day(10), 1)
  expect cure(none, 10) == (none, none)
  expect cure(50, none) == (day(40), 1)
}

fn ranked(query: Str) -> List<Text> {
  scenes.column<Text>(owner().get("/reports/chronic-drains?{query}"), "drains", "address")
}

test "drains with three visits in the last year are ranked by visits, callbacks and recency"
    with scenarios, Keys, keys.KeyChecks = scenes.test_keys() {
  with_server(() => {
    crew = new_crew("Moles")
    for (address, dates) in [
      ("Older", ["2026-04-01", "2026-06-01", "2026-08-01"]),
      ("Newer", ["2026-04-01", "2026-06-01", "2027-02-28"]),
      ("Repeats", ["2026-04-01", "2026-04-02", "2026-04-03"]),
      ("Most", ["2026-04-01", "2026-06-01", "2026-08-01", "2026-10-01"]),
      ("Mended", ["2026-01-01", "2026-02-01", "2026-04-01"]),
    ] {
      drain = new_drain(address)
      for date in dates { _ = new_visit(drain, crew, date) }
    }

    expect ranked("") == ["Most", "Repeats", "Newer", "Older"]
    expect ranked("min_visits=4") == ["Most"]
    expect ranked("until=2026-05-01T00:00:00Z") == ["Repeats", "Mended"]
    expect ranked("offset=9").is_empty() and ranked("until=0000-01-01T00:00:00Z").is_empty()

    page = owner().get("/reports/chronic-drains?offset=1&limit=1")
    expect page.int_at("total") == 4 and page.int_at("drains.size") == 1
    expect page.int_at("drains.0.rank") == 2 and page.int_at("drains.0.callbacks") == 2
    expect new_dispatcher().get("/reports/chronic-drains").status() == 403
  })
}

test "drains that tie on everything are listed oldest first, so no page repeats or skips one"
    with scenarios, Keys, keys.KeyChecks = scenes.test_keys() {
  with_server(() => {
    crew = new_crew("Moles")
    drains = ["First", "Second", "Third"].map(address => new_drain(address))
    for drain in reverse drains { _ = new_visit(drain, crew, "2026-06-01") }

    pages = [0, 1, 2].flat_map(offset => ranked("min_visits=1&limit=1&offset={offset}"))
    expect pages == ["First", "Second", "Third"]
  })
}
