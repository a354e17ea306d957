import keys
import server/scenarios
import ./scenes {
  Work, column, new_crew, new_dispatcher, new_drain, new_visit, owner, roots, rows, with_server,
}

with scenarios, Keys, keys.KeyChecks = scenes.test_keys()

test "crews are ranked by actual against expected callbacks, and not by their plain rates" {
  with_server(() => {
    (idle, easy, hard) = (new_crew("Idle"), new_crew("Easy"), new_crew("Hard"))

    // Roots come back 2 times in 3, and only one crew is sent to them.
    mill = new_drain("12 Mill Lane")
    for date in ["2026-01-01", "2026-01-10", "2026-01-20"] {
      _ = new_visit(mill, hard, date, roots)
    }

    // Grease comes back 1 time in 4. The last visit is still in guarantee.
    high = new_drain("3 High Street")
    for date in ["2026-01-01", "2026-04-01", "2026-07-01"] { _ = new_visit(high, easy, date) }
    for date in ["2026-07-02", "2027-02-28"] { _ = new_visit(high, hard, date) }

    report = owner().get("/reports/crews")
    expect column<Int>(report, "crews", "crew_id") == [hard, easy, idle]
    expect rows(report, "crews", "ratio") == ["0.00", "1.33", "null"]
    expect report.int_at("crews.0.rated") == 4 and report.int_at("crews.0.actual") == 2
    expect report.json_at("crews.0.expected") == "2.2500"
    expect report.json_at("crews.1.by_cause")
      == `[{"cause":"grease","rated":3,"actual":1,"expected":0.7500,"weight":0.25}]`

    // The company's rates are for the same period as the crew's.
    summer = owner().get("/reports/crews?from=2026-06-01T00:00:00Z")
    expect summer.int_at("crews.1.crew_id") == easy and summer.json_at("crews.1.ratio") == "2.00"
    expect new_dispatcher().get("/reports/crews").status() == 403
  })
}

test "crews with the same ratio are ranked by most rated visits, and then the oldest crew first" {
  with_server(() => {
    [idle, few, also_few, many, spotless] = ["Idle", "Few", "Also few", "Many", "Spotless"].map(
      name => new_crew(name)
    ) else panic("there are five")

    // Every second fix of grease comes back, whoever makes it.
    for at, crew in [also_few, many, few, many] {
      drain = new_drain("{at} Mill Lane")
      for date in ["2026-01-01", "2026-01-10"] { _ = new_visit(drain, crew, date) }
    }

    // No other crew has faced silt, so this one has nobody to be compared with.
    _ = new_visit(new_drain("3 High Street"), spotless, "2026-01-01", Work { cause: "silt" })

    report = owner().get("/reports/crews")
    expect column<Int>(report, "crews", "crew_id") == [many, few, also_few, spotless, idle]
    expect rows(report, "crews", "ratio") == ["1.00", "1.00", "1.00", "null", "null"]
  })
}

fn ranking() -> List<Text> { rows(owner().get("/reports/crews"), "crews", "name ratio") }

// Best, Next and Worst each make four visits to a drain of their own, with 0, 1 and 3 callbacks.
fn add_three_crews(worsts_cause: Str) {
  for (name, cause, dates) in [
    ("Best", "grease", ["01-10", "03-01", "06-01", "09-01"]),
    ("Next", "grease", ["01-10", "01-11", "06-01", "09-01"]),
    ("Worst", worsts_cause, ["01-10", "01-11", "01-12", "01-13"]),
  ] {
    (crew, drain) = (new_crew(name), new_drain("{name} Lane"))
    for date in dates { _ = new_visit(drain, crew, "2026-{date}", Work { cause }) }
  }
}

// Returns the expected callbacks and the weight of each cause, for each crew in order of rank.
fn weights() -> List<Text> {
  report = owner().get("/reports/crews")
  List.filled_by(report.int_at("crews.size"), place => {
    rows(report, "crews.{place}.by_cause", "expected weight").join(", ")
  })
}

test "a crew keeps its place when it takes all of a hard cause, which counts once it's shared" {
  with_server(() => {
    add_three_crews("grease")
    expect ranking() == [`"Best" 0.00`, `"Next" 0.75`, `"Worst" 2.25`]
    expect weights() == ["1.3334 0.67", "1.3334 0.67", "1.3334 0.67"]

    drain = new_drain("3 High Street")
    for at in 0..8 { _ = new_visit(drain, 1, "2026-01-1{at}", roots) }
    expect ranking() == [`"Best" 0.00`, `"Next" 0.75`, `"Worst" 2.25`]
    expect weights()[0] == "1.3334 0.67, 7.0000 0.00"
    expect owner()
      .get("/reports/crews")
      .json_at("crews.0")
      .contains(`"rated":12,"actual":7,"expected":8.3334`)

    _ = new_visit(new_drain("4 High Street"), 2, "2026-02-01", roots)
    expect ranking() == [`"Next" 0.42`, `"Best" 0.51`, `"Worst" 2.25`]
    expect weights() == ["1.3334 0.67, 0.7778 0.89", "1.3334 0.67, 6.2223 0.12", "1.3334 0.67"]
  })
}

test "a crew that gives all its visits a cause of its own has no ratio, and comes last" {
  with_server(() => {
    add_three_crews("other")
    expect ranking() == [`"Best" 0.00`, `"Next" 2.00`, `"Worst" null`]
    expect weights() == ["0.5000 0.50", "0.5000 0.50", "3.0000 0.00"]
    expect owner().get("/reports/crews").int_at("crews.2.actual") == 3
  })
}

test "a crew with no callbacks, on a cause that never came back, did as well as the company" {
  with_server(() => {
    for id in 1..=5 { _ = new_crew("Crew {id}") }
    drain = new_drain("1 Mill Lane")
    for date in ["01-10", "03-01", "06-01", "09-01"] { _ = new_visit(drain, 1, "2026-{date}") }
    for crew in [2, 3] {
      _ = new_visit(new_drain("{crew} Mill Lane"), crew, "2026-01-10")
      rooted = new_drain("{crew} High Street")
      for date in ["2026-01-10", "2026-01-11"] { _ = new_visit(rooted, crew, date, roots) }
    }

    _ = new_visit(new_drain("4 Mill Lane"), 4, "2026-01-10", Work { cause: "scale" })
    expect ranking()
      == [`"Crew 1" 1.00`, `"Crew 2" 1.00`, `"Crew 3" 1.00`, `"Crew 4" null`, `"Crew 5" null`]
    expect owner().get("/reports/crews").json_at("crews.0.by_cause")
      == `[{"cause":"grease","rated":4,"actual":0,"expected":0.0000,"weight":0.34}]`
  })
}
