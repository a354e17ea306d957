import keys
import tasks
import server/scenarios { anonymous }
import ./scenes { new_crew, new_dispatcher, new_drain, new_repair, owner, with_server }

with scenarios, Keys, keys.KeyChecks = scenes.test_keys()

fn repair_at(time: Str, kind: Str = "relining", notes: Str = "") -> Text {
  json.object().put("repair", kind).put("repaired_at", time).put("notes", notes).finish()
}

const june_10: Str = "2026-06-10T02:00:00Z"

test "the office records a repair once, and a refused one changes nothing" {
  with_server(() => {
    (dispatcher, path) = (new_dispatcher(), "/drains/{new_drain("12 Mill Lane")}/repairs")
    added = dispatcher.post(path, repair_at(june_10, notes: "6 m"))
    expect added.status() == 201
    expect added.body
      == `{"id":1,"drain_id":1,"repair":"relining","repaired_at":"2026-06-10T02:00:00.000Z","notes":"6 m"}`
    expect dispatcher.post(path, repair_at(june_10)).status() == 409
    expect dispatcher.post(path, repair_at("2026-06-10T03:00:00+01:00")).status() == 409
    expect dispatcher.post(path, repair_at(june_10, "descaling")).status() == 201

    for (field, body) in [
      ("repaired_at", repair_at("2027-03-02T02:00:00Z")),
      ("repaired_at", repair_at("1999-12-31T23:59:59Z")),
      ("repair", repair_at(june_10, "jetting")),
      ("notes", repair_at(june_10, "other", "é".repeat(2001))),
    ] {
      refused = dispatcher.post(path, body)
      expect refused.status() == 400 and refused.text_at("field") == field
    }

    expect dispatcher.get("{path}?repair=relining").status() == 400
    listed = dispatcher.get(path)
    expect listed.int_at("items.size") == 2 and listed.text_at("items.0.repair") == "descaling"
    expect listed.json_at("items.1") == added.body
    expect dispatcher.post(path, repair_at(june_10, "other", "é".repeat(2000))).status() == 201
  })
}

test "a repair needs only its kind, and is then dated now" {
  with_server(() => {
    added = owner().post("/drains/{new_drain("12 Mill Lane")}/repairs", `{"repair":"other"}`)
    expect added.text_at("repaired_at").starts_with("2027-03-01T09:00")
    expect added.text_at("notes") == ""
    expect owner().post("/drains/1/repairs", `{}`).status() == 400
  })
}

test "a drain's own repairs are listed in pages, the last entered first, until they're removed" {
  with_server(() => {
    (drain, other) = (new_drain("12 Mill Lane"), new_drain("14 Mill Lane"))
    ids = ["2026-06-02", "2026-06-03", "2026-06-01"].map(date => new_repair(drain, date))
    _ = new_repair(other, "2026-06-01")

    first = owner().get("/drains/{drain}/repairs?limit=2")
    expect first.int_at("items.0.id") == ids[2] and first.int_at("items.1.id") == ids[1]
    rest = owner().get("/drains/{drain}/repairs?after={first.text_at("next")}")
    expect rest.int_at("items.size") == 1 and rest.int_at("items.0.id") == ids[0]

    expect owner().delete("/repairs/{ids[1]}").status() == 204
    expect owner().delete("/repairs/{ids[1]}").status() == 404
    expect owner().get("/drains/{drain}/repairs").int_at("items.size") == 2
  })
}

test "repairs are for the office alone, and an unknown drain or repair isn't found" {
  with_server(() => {
    moles = scenes.new_crew_member(new_crew("Moles"))
    _ = new_repair(new_drain("12 Mill Lane"), "2026-06-01")
    for (client, id, status) in [(moles, 1, 403), (anonymous(), 1, 401), (owner(), 999, 404)] {
      expect client.post("/drains/{id}/repairs", repair_at(june_10)).status() == status
      expect client.get("/drains/{id}/repairs").status() == status
      expect client.delete("/repairs/{id}").status() == status
    }
  })
}

test "when two people record one repair at once, it's stored once" {
  with_server(() => {
    (clients, path) = ([new_dispatcher(), owner()], "/drains/{new_drain("12 Mill Lane")}/repairs")
    statuses = tasks.map_index(2, i => clients[i].post(path, repair_at(june_10)).status())
    expect statuses.sorted() == [201, 409] and owner().get(path).int_at("items.size") == 1
  })
}
