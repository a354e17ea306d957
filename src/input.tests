import keys
import server/scenarios { anonymous }
import ./scenes { new_dispatcher, owner, with_server }

with scenarios, Keys, keys.KeyChecks = scenes.test_keys()

test "a mistyped filter is refused, once the caller has been let in" {
  with_server(() => {
    for path in [
      "/reports/rates?crew=1",
      "/reports/rates?crew=",
      "/reports/crews?cause=roots",
      "/reports/chronic-drains?to=2026-06-01T00:00:00Z",
      "/calls?open=true",
      "/visits?cause=roots",
      "/crews?name=Best",
    ] {
      expect owner().get(path).status() == 400
    }

    for path in [
      "/reports/rates?crew_id=",
      "/reports/chronic-drains?until=2026-06-01T00:00:00Z&min_visits=1&limit=5&offset=0",
      "/calls?is_open=true&limit=1",
    ] {
      expect owner().get(path).status() == 200
    }

    expect new_dispatcher().get("/reports/rates?crew=1").status() == 403
    expect anonymous().get("/reports/rates?crew=1").status() == 401
  })
}
