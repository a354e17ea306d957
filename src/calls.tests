import keys
import server/scenarios
import ./scenes { new_crew, new_crew_member, new_dispatcher, new_drain, owner, with_server }

with scenarios, Keys, keys.KeyChecks = scenes.test_keys()

test "a crew sees a call, with its address, only while it's assigned to that crew" {
  with_server(() => {
    (dispatcher, _) = (new_dispatcher(), new_drain("12 Mill Lane"))
    (moles, owls) = (new_crew_member(new_crew("Moles")), new_crew_member(new_crew("Owls")))
    logged = dispatcher.post("/calls", `{"drain_id":1,"problem":"Sink is backing up"}`)
    expect logged.status() == 201 and logged.text_at("received_at").starts_with("2027-03-01T09:")
    expect moles.get("/calls").int_at("items.size") == 0

    assigned = dispatcher.patch("/calls/1", `{"crew_id":1}`)
    expect assigned.text_at("received_at") == logged.text_at("received_at")
    expect moles.get("/calls/1").text_at("address") == "12 Mill Lane"
    expect owls.get("/calls/1").status() == 404
    expect owls.get("/calls?crew_id=1").int_at("items.size") == 0
    expect moles.patch("/calls/1", `{"crew_id":2}`).status() == 403
    expect moles.delete("/calls/1").status() == 403

    expect dispatcher.patch("/calls/1", `{"crew_id":2}`).status() == 200
    expect moles.get("/calls/1").status() == 404 and owls.get("/calls/1").status() == 200
    expect dispatcher.delete("/calls/1").status() == 204
    expect dispatcher.get("/calls/1").status() == 404
  })
}

test "a call needs a real drain and crew, and a time that has come" {
  with_server(() => {
    _ = new_drain("12 Mill Lane")
    expect owner().post("/calls", `{"drain_id":1}`).status() == 201
    for (body, field) in [
      (`{"drain_id":2}`, "drain_id"),
      (`{"drain_id":1,"crew_id":1}`, "crew_id"),
      (`{"drain_id":1,"received_at":"2027-03-02T00:00:00Z"}`, "received_at"),
      (`{"drain_id":1,"received_at":"9999-12-31T23:59:59Z"}`, "received_at"),
    ] {
      for refused in [owner().post("/calls", body), owner().patch("/calls/1", body)] {
        expect refused.status() == 400 and refused.text_at("field") == field
      }
    }
  })
}

test "a call can't be entered with a time before 2000, or corrected to one" {
  with_server(() => {
    _ = new_drain("12 Mill Lane")
    for time in ["0026-06-10T02:00:00Z", "1999-12-31T23:59:59Z", "2000-01-01T00:30:00+01:00"] {
      body = json.object().put("drain_id", 1).put("received_at", time).finish()
      refused = owner().post("/calls", body)
      expect refused.status() == 400 and refused.text_at("field") == "received_at"
    }

    logged = owner().post("/calls", `{"drain_id":1,"received_at":"2000-01-01T00:00:00Z"}`)
    expect logged.status() == 201
    expect owner().patch("/calls/1", `{"received_at":"0026-06-10T02:00:00Z"}`).status() == 400
    expect owner().get("/calls/1").body == logged.body
    expect owner().get("/reports/rates?from=1990-01-01T00:00:00Z").status() == 200
  })
}

test "a time is kept exactly through a correction, however old or precise it is" {
  with_server(() => {
    _ = new_drain("12 Mill Lane")
    for time in ["2027-01-01T02:03:04.123456Z", "2000-01-01T00:00:00.000Z"] {
      body = json.object().put("drain_id", 1).put("received_at", time).finish()
      id = owner().post("/calls", body).int_at("id")
      expect owner().patch("/calls/{id}", `{"problem":"Smell"}`).text_at("received_at") == time
    }
  })
}

test "a call that has a visit can't be canceled, or moved to another crew, drain or time" {
  with_server(() => {
    _ = (new_crew("Moles"), new_crew("Owls"), new_drain("1 Mill Lane"), new_drain("2 Mill Lane"))
    _ = scenes.new_visit(1, 1, "2027-02-01")
    for body in [`{"crew_id":2}`, `{"drain_id":2}`, `{"received_at":"2027-01-01T00:00:00Z"}`] {
      expect owner().patch("/calls/1", body).text_at("code") == "already_visited"
    }

    expect owner().delete("/calls/1").text_at("code") == "already_visited"
    expect owner().patch("/calls/1", `{"problem":"Smell"}`).status() == 200
  })
}

// This runs many times, and loses a different reply inside `simulate` each time.
test "a retry doesn't log a call twice, even if a reply is lost" {
  with_server(() => {
    (client, _) = (owner().with_header("idempotency-key", "k"), new_drain("12 Mill Lane"))
    _ = simulate(only: [:lost_reply], () => client.post("/calls", `{"drain_id":1}`))
    expect client.post("/calls", `{"drain_id":1}`).status() == 201
    expect owner().get("/calls").int_at("items.size") == 1
  })
}
