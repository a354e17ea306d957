import keys
import server/scenarios
import ./scenes {
  new_crew, new_drain, new_repair, owner, relining_declined, roots, row, rows, send_visit,
  with_server,
}

with scenarios, Keys, keys.KeyChecks = scenes.test_keys()

test "each drain is read with its own repairs, even the last, or one beside a drain with no visits" {
  with_server(() => {
    crew = new_crew("Moles")
    for id in 1..=4 { _ = new_drain("{id} Mill Lane") }
    for drain in [2, 3] {
      _ = send_visit(drain, crew, "2026-06-01T02:00:00Z", relining_declined)
      _ = send_visit(drain, crew, "2026-06-10T02:00:00Z", roots)
    }

    for drain in [1, 3, 4] { _ = new_repair(drain, "2026-06-05") }

    // These read one drain, some drains and every drain.
    expect scenes.judged(4) == "excused 1, excused 1, excused 3, lasted"
    expect scenes.column<Text>(owner().get("/visits"), "items", "verdict.outcome")
      == ["lasted", "excused", "excused", "excused"]
    expect row(owner().get("/reports/rates"), "overall", "visits excused lasted") == "4 3 1"

    chronic = owner().get("/reports/chronic-drains?from=2026-01-01T00:00:00Z&min_visits=1")
    expect chronic.int_at("total") == 2
    expect rows(chronic, "drains", "drain_id last_repaired_at visits_since_repair")
      == ["2 null null", `3 "2026-06-05T02:00:00.000Z" 1`]
  })
}
