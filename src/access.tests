// These find each route by themselves, including any that's added later.
import keys
import server/access_test { Customer }
import server/request_search
import server/scenarios
import server/test_db
import server/two_worlds
import ./scenes { new_crew, new_crew_member, new_dispatcher, new_drain, owner, with_server }
import ./work

with scenarios, Keys, keys.KeyChecks = scenes.test_keys()

// Crews are who the server keeps apart. Each has two visits and an open call, to a repaired drain.
fn set_up_crew(name: Str) -> Customer {
  (crew_id, drain_id) = (new_crew(name), new_drain("{name} Street"))
  (member, dispatcher) = (new_crew_member(crew_id), new_dispatcher())
  call_ids = [1, 2, 3].map(on => scenes.new_call(drain_id, crew_id, "2027-01-0{on}T01:00:00Z"))
  visit_ids = [0, 1].map(at => {
    body = json.object()
      .put("visited_at", "2027-01-0{at + 1}T02:00:00Z")
      .put("cause", "roots")
      .put("method", "jetting")
      .put("advised_repair", "relining")
      .put("notes", "Found by {name}")
    member.post("/calls/{call_ids[at]}/visit", body.finish()).int_at("id")
  })

  _ = scenes.new_repair(drain_id, "2027-01-04")

  // The test can't make these requests up by itself. It also asks for a visit that's sent as
  // declined, but only the office can send one, and it would then call that route untested.
  _ = member.get("/visits?after={member.get("/visits?limit=1").text_at("next")}")
  _ = new_crew("{name} reserve")
  _ = member.get("/crews?after={member.get("/crews?limit=1").text_at("next")}")
  _ = owner().post("/accounts", `{"name":"Partner","role":"owner"}`)
  for repair in work.Repair.all {
    body = "\{\"advised_repair\":\"{repair.name}\",\"repair_decision\":null}"
    _ = dispatcher.patch("/visits/{visit_ids[0]}", body)
  }

  Customer {
    people: [member],
    staff: [owner(), dispatcher],
    staff_only: [
      "/accounts/*",
      "/properties/*",
      "/drains/*",
      "/repairs/*",
      "/advice",
      "/reports/*",
      "POST /crews",
      "POST /calls",
      "PATCH DELETE /calls/:id",
      "PATCH DELETE /visits/:id",
    ],
    refused: [(dispatcher, "/accounts/*"), (dispatcher, "/reports/*")],
    never_changes: [
      ([member], "select * from call"),
      ([member], "select * from repair"),
      ([member], "select account::text from account"),
      ([member], "select * from visit where id = any({visit_ids})"),
      ([member], "select id from visit where repair_decision = 'declined'"),
    ],
  }
}

test "each route keeps crews apart, and keeps them out of the office's work" {
  set_time_limit(5m)
  access_test.run(with_server, set_up_crew, [:shared("GET /crews")], read_rows: test_db.rows)
}

// Its own verdict does tell a crew that someone went back.
test "a crew can't tell what another crew found, even on a callback to its own fix" {
  set_time_limit(5m)
  two_worlds.run(with_server, worlds => {
    (moles, owls) = (new_crew_member(new_crew("Moles")), new_crew_member(new_crew("Owls")))
    drain = new_drain("12 Mill Lane")
    _ = scenes.new_visit(drain, 1, "2027-01-01")
    _ = scenes.new_call(drain, 1, "2027-01-09T01:00:00Z")
    path = "/calls/{scenes.new_call(drain, 2, "2027-01-05T01:00:00Z")}/visit"
    _ = worlds.secretly_either(
      owner: owls,
      outsiders: [moles],
      () => owls.post(path, `{"cause":"roots","method":"jetting","advised_repair":"relining"}`),
      () => owls.post(path, `{"cause":"wipes","method":"rodding","notes":"A botched job"}`),
    )
  })
}

// Its excuse does tell it that the cause was the same, and that a repair was declined.
test "a crew that's excused can't see the rest of the declined visit, or the drain's repairs" {
  set_time_limit(5m)
  two_worlds.run(with_server, worlds => {
    (moles, drain) = (new_crew_member(new_crew("Moles")), new_drain("12 Mill Lane"))
    refusal = scenes.Work { advice: "relining", decision: "declined" }
    declined = scenes.new_visit(drain, new_crew("Owls"), "2027-01-01", refusal)
    path = "/visits/{declined}"
    own = scenes.new_visit(drain, 1, "2027-01-05")
    expect moles.get("/visits/{own}").int_at("verdict.excused_by") == declined
    _ = worlds.secretly_either(
      owner: owner(),
      outsiders: [moles],
      () => owner()
        .patch(path, `{"advised_repair":"other","repair_decision":"declined","notes":"Deep"}`),
      () => owner().post("/drains/{drain}/repairs", `{"repair":"descaling"}`),
    )
  })
}

test "no generated request panics or gets a 500" (seed: request_search.Seed) {
  set_time_limit(5m)
  request_search.run(with_server, seed, set_up_crew)
}
