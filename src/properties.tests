import keys
import tasks
import server/scenarios
import ./scenes {
  address_body, found_by, new_crew, new_crew_member, new_dispatcher, new_drain, owner, with_server,
}

with scenarios, Keys, keys.KeyChecks = scenes.test_keys()

test "a dispatcher logs a property and its drains, finds them and corrects them" {
  with_server(() => {
    dispatcher = new_dispatcher()
    _ = new_drain("3 High Street")
    expect dispatcher.post("/properties", `{"address":"12 Mil Lane"}`).int_at("id") == 2
    expect dispatcher.put("/properties/2", `{"address":"12 Mill Lane"}`).status() == 200
    expect dispatcher.post("/properties/2/drains", `{"label":"Kichen"}`).int_at("id") == 2
    expect dispatcher.put("/drains/2", `{"label":"Kitchen"}`).status() == 200

    expect dispatcher.get("/properties?address=MILL").json_at("items")
      == `[{"id":2,"address":"12 Mill Lane"}]`
    expect dispatcher.get("/properties/2/drains").json_at("items")
      == `[{"id":2,"property_id":2,"label":"Kitchen"}]`
    expect dispatcher.post("/properties/3/drains", `{"label":"Yard"}`).status() == 404
    expect dispatcher.get("/drains/3").status() == 404
    expect new_crew_member(new_crew("Moles")).get("/properties").status() == 403
  })
}

test "one pipe can't be entered twice, even by two dispatchers at once" {
  with_server(() => {
    dispatchers = [new_dispatcher(), new_dispatcher()]
    bodies = [`{"address":"12 Mill Lane"}`, `{"address":"12  mill lane "}`]
    statuses = tasks.map_index(2, i => dispatchers[i].post("/properties", bodies[i]).status())
    expect statuses.sorted() == [201, 409]

    drains = "/properties/{owner().get("/properties").int_at("items.0.id")}/drains"
    expect owner().post(drains, `{"label":"Main run"}`).status() == 201
    expect owner().post(drains, `{"label":"MAIN RUN"}`).status() == 409

    // Another property may use that label, but can't take the first one's address.
    other = owner().get("/drains/{new_drain("3 High Street")}").int_at("property_id")
    expect owner().put("/properties/{other}", bodies[0]).status() == 409
  })
}

test "an address that was pasted from a page or a message is the same as one that was typed" {
  with_server(() => {
    _ = new_drain("12\u{a0}Mill Lane")
    expect owner().get("/properties?address=12%20Mill").int_at("items.size") == 1
    for address in ["12 Mill Lane", "\u{202a}12 Mill Lane\u{202c}", "12 Mill Lane\u{200b}"] {
      expect owner().post("/properties", address_body(address)).status() == 409
    }
  })
}

test "a phone's apostrophe is the same as a keyboard's, and is shown as it was typed" {
  with_server(() => {
    _ = new_drain("7 O’Hara Road")
    for part in ["O'Hara", "o‘hara", "O’Hara"] {
      expect owner().get("/properties?address={part.percent_encode()}").json_at("items")
        == `[{"id":1,"address":"7 O’Hara Road"}]`
    }

    expect owner().post("/properties", `{"address":"7 O'Hara Road"}`).status() == 409
    expect owner().post("/properties", `{"address":"7O'Hara Road"}`).status() == 201

    _ = new_crew("Pat’s Crew")
    expect owner().post("/crews", `{"name":"Pat's Crew"}`).status() == 409
    expect owner().post("/properties/1/drains", `{"label":"Chef's sink"}`).status() == 201
    expect owner().post("/properties/1/drains", `{"label":"Chef‘s sink"}`).status() == 409
  })
}

test "a search has no wildcards, and only an address's own property can respell it" {
  with_server(() => {
    for address in ["1 Mill Lane", "Unit_2, 100% Yard"] { _ = new_drain(address) }
    expect found_by("%") == [2] and found_by("_") == [2] and found_by("M_ll") == []
    expect found_by("") == [1, 2] and found_by(" mill   LANE ") == [1]

    shouted = address_body("1 MILL LANE")
    expect [1, 2, 99].map(id => owner().put("/properties/{id}", shouted).status())
      == [200, 409, 404]
    expect owner().get("/properties/1").text_at("address") == "1 MILL LANE"
  })
}
