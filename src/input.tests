import json
import keys
import sql
import server/db { Schema }
import server/scenarios { Reply, anonymous, served_routes }
import server/test_db
import ./database
import ./main
import ./scenes { new_dispatcher, owner, with_server }

with scenarios, Keys, keys.KeyChecks = scenes.test_keys()

test "a mistyped filter is refused, once the caller has been let in" {
  with_server(() => {
    for path in [
      "/reports/rates?crew=1",
      "/reports/rates?crew=",
      "/reports/crews?cause=roots",
      "/reports/chronic-drains?to=2026-06-01T00:00:00Z",
      "/calls?open=true",
      "/visits?cause=roots",
      "/crews?name=Best",
    ] {
      expect owner().get(path).status() == 400
    }

    for path in [
      "/reports/rates?crew_id=",
      "/reports/chronic-drains?until=2026-06-01T00:00:00Z&min_visits=1&limit=5&offset=0",
      "/calls?is_open=true&limit=1",
    ] {
      expect owner().get(path).status() == 200
    }

    expect new_dispatcher().get("/reports/rates?crew=1").status() == 403
    expect anonymous().get("/reports/rates?crew=1").status() == 401
  })
}

// What README.md says that each route takes.
table parameters_of(route: Str) -> Str {
  "/reports/rates"          => "from until crew_id cause method"
  "/reports/crews"          => "from until"
  "/reports/chronic-drains" => "from until min_visits limit offset"
  "/properties"             => "after limit address"
  "/calls"                  => "after limit drain_id crew_id is_open"
  "/visits"                 => "after limit drain_id crew_id"
  "/advice"                 => "after limit status drain_id crew_id"
  else                      => "after limit"
}

// This finds each report and paged list by itself, including any that's added later.
test "each report and paged list takes its own parameters, and names any other in a 400" {
  with_server(() => {
    _ = scenes.new_visit(scenes.new_drain("12 Mill Lane"), scenes.new_crew("Moles"), "2026-06-01")
    routes = served_routes().filter_map(((method, route)) => {
      if method != "GET" { return none }
      has_pages = owner().get("{route.replace(":id", "1")}?limit=many").status() == 400
      if has_pages or route.starts_with("/reports/") { route } else { none }
    })

    expect routes.size == 11
    known = Set.of(routes.flat_map(route => parameters_of(route).words().map(name => "{name}")))
    names = known.keys().flat_map(name => [name, name.upper_ascii(), "{name}s", "{name[1..]}"])
    for route in routes {
      for name in names + ["id", "limit%5B%5D"] {
        path = "{route.replace(":id", "1")}?{name}"
        if parameters_of(route).words().has(name) {
          value = if name is "limit" | "offset" | "min_visits" { "1" } else { "" }
          expect owner().get("{path}={value}").status() == 200
          expect owner().get("{path}={value}&other=1").text_at("field") == "other"
          continue
        }

        for value in ["", "=", "=1"] {
          refused = owner().get("{path}{value}")
          expect refused.status() == 400 and refused.text_at("field").percent_encode() == name
        }
      }
    }
  })
}

test "a filter that's let through is applied, however its name is escaped" {
  with_server(() => {
    _ = scenes.new_visit(scenes.new_drain("12 Mill Lane"), scenes.new_crew("Moles"), "2026-06-01")
    for query in ["crew%5Fid=2", "%63rew_id=2", "&crew_id=2&"] {
      expect owner().get("/reports/rates?{query}").int_at("overall.visits") == 0
    }

    for query in ["?crew_id=2", "crew_id+=2", "crew_id%3D2", "cause=;crew_id=2", "=2", "%FF=2"] {
      expect owner().get("/reports/rates?{query}").status() == 400
    }
  })
}

fn call_at(time: Str) -> Text {
  json.object().put("drain_id", 1).put("received_at", time).put("problem", "Smell").finish()
}

fn visit_at(time: Str) -> Text {
  scenes.visit_body(time, scenes.Work { cause: "silt", method: "jetting" })
}

// Calls 1 and 2 have visits, of which the second is a callback. Call 3 is open.
const mistyped_years: Sql = """
  insert into crew (name, name_key) values ('Moles', 'moles');
  insert into property (address, address_key) values ('Mill Lane', 'mill lane');
  insert into drain (property_id, label, label_key) values (1, 'Main', 'main');
  insert into call (drain_id, crew_id, problem, received_at) values
    (1, 1, '', '0026-06-01 02:00Z'), (1, 1, '', '0026-06-10 02:00Z'), (1, 1, '', '0001-01-01Z BC');
  insert into visit (call_id, drain_id, crew_id, called_at, visited_at, guarantee_days,
      cause, method, notes)
    select id, 1, 1, received_at, received_at, 30, 'roots', 'rodding', ''
    from call where id < 3 order by id
  """

fn with_mistyped_years(scene: fn()) {
  test_db.run(main.main, database.Migrations.steps, inserts: [mistyped_years], scene)
}

fn records() -> List<Text> {
  ["/calls", "/visits", "/drains/1/repairs"].map(path => owner().get(path).body)
}

// Every way to enter a time. The calls are so old that no visit is refused for being before one.
table Entry       | field: Str {
  new_call        | "received_at"
  corrected_call  | "received_at"
  new_visit       | "visited_at"
  corrected_visit | "visited_at"
  new_repair      | "repaired_at"
}

fn Entry.send(self, time: Str) -> Reply {
  match self {
    :new_call => owner().post("/calls", call_at(time))
    :corrected_call => owner().patch("/calls/3", call_at(time))
    :new_visit => owner().post("/calls/3/visit", visit_at(time))
    :corrected_visit => owner().patch("/visits/1", visit_at(time))
    :new_repair => {
      body = json.object().put("repair", "relining").put("repaired_at", time)
      owner().post("/drains/1/repairs", body.finish())
    }
  }
}

test "however a time is entered, it's taken from 2000 on, and an earlier one changes nothing" {
  entry = each(Entry.all)
  allowed = each("2000-01-01T00:00:00Z", "1999-12-31T23:30:00-01:00", "2026-06-10T02:00:00Z")
  with_mistyped_years(() => {
    before = records()
    for time in [
      "0026-06-11T02:00:00Z",
      "0202-06-10T02:00:00Z",
      "1026-06-10T02:00:00Z",
      "1970-01-01T00:00:00Z",
      "1999-12-31T23:59:59.999999Z",
      "2000-01-01T00:30:00+01:00",
    ] {
      refused = entry.send(time)
      expect refused.status() == 400 and refused.text_at("field") == entry.field
      expect records() == before
    }

    is_new = entry is :new_call | :new_visit | :new_repair
    expect entry.send(allowed).status() == if is_new { 201 } else { 200 }
  })
}

// Returns a refusal's status and its words, which begin with its `field`.
fn complaint(reply: Reply) -> Text {
  expect reply.text_at("error").starts_with("{reply.text_at("field")}: ")
  "{reply.status()} {reply.text_at("error")}"
}

test "a request with two things wrong, of which one is its time, gets the first refusal" {
  (too_old, tomorrow) = ("1999-06-01T02:00:00Z", "2027-03-02T02:00:00Z")
  scenes.with_crews_and_drain(() => {
    _ = scenes.send_visit(1, 1, "2026-06-01T02:00:00Z", scenes.roots)
    _ = scenes.new_call(1, 1, "2026-06-10T02:00:00Z")

    no_drain = json.object().put("drain_id", 99).put("received_at", too_old).finish()
    expect complaint(owner().post("/calls", no_drain)) == "400 drain_id: isn't a drain"
    no_crew = json.object().put("drain_id", 1).put("crew_id", 99).put("received_at", tomorrow)
    expect complaint(owner().post("/calls", no_crew.finish())) == "400 crew_id: isn't a crew"

    // Call 1 has a visit, so its time couldn't change anyway.
    expect complaint(owner().patch("/calls/1", call_at(tomorrow)))
      == "400 received_at: can't be in the future"
    expect complaint(owner().patch("/calls/1", call_at(too_old)))
      == "400 received_at: can't be before the year 2000"

    expect complaint(owner().post("/calls/2/visit", visit_at(too_old)))
      == "400 visited_at: can't be before the year 2000"
    no_advice = scenes.visit_body("2026-06-09T02:00:00Z", scenes.Work { decision: "accepted" })
    expect complaint(owner().post("/calls/2/visit", no_advice))
      == "400 visited_at: can't be before the call"

    expect owner().post("/calls/1/visit", visit_at(too_old)).status() == 409
    repair = json.object().put("repair", "relining").put("repaired_at", too_old).finish()
    expect owner().post("/drains/99/repairs", repair).status() == 404
  })
}

test "records from before 2000 are still read and counted, and can be corrected or removed" {
  with_mistyped_years(() => {
    expect scenes.outcome(1) == "called_back"
    expect owner().get("/reports/rates?until=1990-01-01T00:00:00Z").int_at("overall.visits") == 2

    // A time that's left out or sent again isn't being entered.
    expect owner().patch("/calls/3", `{"problem":"Smell"}`).text_at("received_at")
      == "0000-01-01T00:00:00.000Z"
    expect owner().patch("/calls/1", call_at("0026-06-01T02:00:00Z")).status() == 200
    expect owner().patch("/visits/1", visit_at("0026-06-01T02:00:00Z")).status() == 200
    declined = `{"advised_repair":"relining","repair_decision":"declined"}`
    expect owner().patch("/visits/1", declined).text_at("verdict.outcome") == "excused"

    expect owner().delete("/visits/2").status() == 204
    expect owner().patch("/calls/2", call_at("2026-06-10T02:00:00Z")).status() == 200
    expect owner().post("/calls/2/visit", visit_at("2026-06-10T02:00:00Z")).status() == 201
    expect owner().delete("/calls/3").status() == 204
  })
}
