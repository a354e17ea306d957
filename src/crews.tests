import keys
import server/scenarios { anonymous }
import ./scenes { new_crew, owner, with_server }

with scenarios, Keys, keys.KeyChecks = scenes.test_keys()

test "a crew needs a name that no other has" {
  with_server(() => {
    expect new_crew("Night Owls") == 1
    expect owner().post("/crews", `{"name":" night  owls"}`).status() == 409
    expect owner().post("/crews", `{"name":" "}`).status() == 400
    expect anonymous().post("/crews", `{"name":"Moles"}`).status() == 401
  })
}
