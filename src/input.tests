import keys
import server/scenarios { anonymous, served_routes }
import ./scenes { new_dispatcher, owner, with_server }

with scenarios, Keys, keys.KeyChecks = scenes.test_keys()

test "a mistyped filter is refused, once the caller has been let in" {
  with_server(() => {
    for path in [
      "/reports/rates?crew=1",
      "/reports/rates?crew=",
      "/reports/crews?cause=roots",
      "/reports/chronic-drains?to=2026-06-01T00:00:00Z",
      "/calls?open=true",
      "/visits?cause=roots",
      "/crews?name=Best",
    ] {
      expect owner().get(path).status() == 400
    }

    for path in [
      "/reports/rates?crew_id=",
      "/reports/chronic-drains?until=2026-06-01T00:00:00Z&min_visits=1&limit=5&offset=0",
      "/calls?is_open=true&limit=1",
    ] {
      expect owner().get(path).status() == 200
    }

    expect new_dispatcher().get("/reports/rates?crew=1").status() == 403
    expect anonymous().get("/reports/rates?crew=1").status() == 401
  })
}

// What README.md says that each route takes.
table parameters_of(route: Str) -> Str {
  "/reports/rates"          => "from until crew_id cause method"
  "/reports/crews"          => "from until"
  "/reports/chronic-drains" => "from until min_visits limit offset"
  "/properties"             => "after limit address"
  "/calls"                  => "after limit drain_id crew_id is_open"
  "/visits"                 => "after limit drain_id crew_id"
  else                      => "after limit"
}

// This finds each report and paged list by itself, including any that's added later.
test "each report and paged list takes its own parameters, and names any other in a 400" {
  with_server(() => {
    _ = scenes.new_visit(scenes.new_drain("12 Mill Lane"), scenes.new_crew("Moles"), "2026-06-01")
    routes = served_routes().filter_map(((method, route)) => {
      if method != "GET" { return none }
      has_pages = owner().get("{route.replace(":id", "1")}?limit=many").status() == 400
      if has_pages or route.starts_with("/reports/") { route } else { none }
    })

    expect routes.size == 9
    known = Set.of(routes.flat_map(route => parameters_of(route).words().map(name => "{name}")))
    names = known.keys().flat_map(name => [name, name.upper_ascii(), "{name}s", "{name[1..]}"])
    for route in routes {
      for name in names + ["id", "limit%5B%5D"] {
        path = "{route.replace(":id", "1")}?{name}"
        if parameters_of(route).words().has(name) {
          value = if name is "limit" | "offset" | "min_visits" { "1" } else { "" }
          expect owner().get("{path}={value}").status() == 200
          expect owner().get("{path}={value}&other=1").text_at("field") == "other"
          continue
        }

        for value in ["", "=", "=1"] {
          refused = owner().get("{path}{value}")
          expect refused.status() == 400 and refused.text_at("field").percent_encode() == name
        }
      }
    }
  })
}

test "a filter that's let through is applied, however its name is escaped" {
  with_server(() => {
    _ = scenes.new_visit(scenes.new_drain("12 Mill Lane"), scenes.new_crew("Moles"), "2026-06-01")
    for query in ["crew%5Fid=2", "%63rew_id=2", "&crew_id=2&"] {
      expect owner().get("/reports/rates?{query}").int_at("overall.visits") == 0
    }

    for query in ["?crew_id=2", "crew_id+=2", "crew_id%3D2", "cause=;crew_id=2", "=2", "%FF=2"] {
      expect owner().get("/reports/rates?{query}").status() == 400
    }
  })
}
