import keys
import server/scenarios
import ./scenes { new_crew, new_dispatcher, new_drain, new_visit, owner, with_server }

with scenarios, Keys, keys.KeyChecks = scenes.test_keys()

test "crews are ranked by actual against expected callbacks, and not by their plain rates" {
  with_server(() => {
    (idle, easy, hard) = (new_crew("Idle"), new_crew("Easy"), new_crew("Hard"))

    // Roots come back 2 times in 3, and only one crew is sent to them.
    mill = new_drain("12 Mill Lane")
    for date in ["2026-01-01", "2026-01-10", "2026-01-20"] {
      _ = new_visit(mill, hard, date, "roots")
    }

    // Grease comes back 1 time in 4. The last visit is still in guarantee.
    high = new_drain("3 High Street")
    for date in ["2026-01-01", "2026-04-01", "2026-07-01"] { _ = new_visit(high, easy, date) }
    for date in ["2026-07-02", "2027-02-28"] { _ = new_visit(high, hard, date) }

    report = owner().get("/reports/crews")
    expect [0, 1, 2].map(at => report.int_at("crews.{at}.crew_id")) == [hard, easy, idle]
    expect [0, 1, 2].map(at => report.json_at("crews.{at}.ratio")) == ["0.89", "1.33", "null"]
    expect report.int_at("crews.0.rated") == 4 and report.int_at("crews.0.actual") == 2
    expect report.json_at("crews.0.expected") == "2.2500"
    expect report.json_at("crews.1.by_cause")
      == `[{"cause":"grease","rated":3,"actual":1,"expected":0.7500}]`

    // The company's rates are for the same period as the crew's.
    summer = owner().get("/reports/crews?from=2026-06-01T00:00:00Z")
    expect summer.int_at("crews.1.crew_id") == easy and summer.json_at("crews.1.ratio") == "2.00"
    expect new_dispatcher().get("/reports/crews").status() == 403
  })
}
