import keys
import tasks
import server/scenarios { TestClient, anonymous, wait }
import ./scenes { new_crew, new_crew_member, new_dispatcher, owner, with_server, with_token }

with scenarios, Keys, keys.KeyChecks = scenes.test_keys()

test "a token works until it's replaced or revoked" {
  with_server(() => {
    dispatcher = new_dispatcher()
    expect dispatcher.get("/crews").status() == 200 and anonymous().get("/crews").status() == 401

    renewed = with_token("renewed", owner().post("/accounts/2/token", "").text_at("token"))
    expect dispatcher.get("/crews").status() == 401 and renewed.get("/crews").status() == 200

    expect owner().delete("/accounts/2/token").status() == 204
    expect renewed.get("/crews").status() == 401
    expect owner().post("/accounts/9/token", "").status() == 404
  })
}

test "the owner isn't told that OWNER_TOKEN was revoked, since only its setting can do that" {
  with_server(() => {
    refused = owner().delete("/accounts/1/token")
    expect refused.status() == 409 and refused.text_at("code") == "token_is_a_setting"
  })
}

type AccountId = Int where 1 <= it <= 4
type TokenChange = issue(AccountId) | revoke(AccountId)
type TokenChanges = List<TokenChange> where it.size <= 6

test "the tokens that work are just those that the replies say do" (changes: TokenChanges) {
  with_server(() => {
    var clients: List<TestClient> = [
      owner(),
      scenes.new_partner(),
      new_dispatcher(),
      new_crew_member(new_crew("Moles")),
    ]

    // For each account that has a token, the position of the client that holds it.
    var holders = Map.of_pairs([(1, 0), (2, 1), (3, 2), (4, 3)])
    for change in changes {
      match change {
        :issue(id) => {
          reply = owner().post("/accounts/{id}/token", "")
          if reply.status() == 201 {
            holders[id] = clients.size
            clients.push(with_token("renewed", reply.text_at("token")))
          }
        }
        :revoke(id) => if owner().delete("/accounts/{id}/token").status() == 204 {
          _ = holders.swap_remove(id)
        }
      }

      for at, client in clients {
        expect client.get("/crews").status() == if holders.values().has(at) { 200 } else { 401 }
      }
    }
  })
}

// Returns the status of a POST whose body is still arriving when account 2 loses its token.
fn post_as_token_ends(client: TestClient, path: Str, body: Str, ended_by: Str) -> Int {
  statuses = tasks.map_index(2, i => {
    if i == 0 {
      return client.with_slow_body(600ms).post(path, body).status()
    }

    wait(300ms)
    owner().call(ended_by, "/accounts/2/token", "").status()
  })

  expect statuses[1] == if ended_by == "DELETE" { 204 } else { 201 }
  statuses[0]
}

test "an owner can't outlast a revocation by holding back a request for a new token" {
  with_server(() => {
    partner = scenes.new_partner()
    expect post_as_token_ends(partner, "/accounts/2/token", " ".repeat(20), "DELETE") == 401
  })
}

test "nobody's write begins once their token has been revoked or replaced" {
  (role, ended_by) = (each(Role.all), each("DELETE", "POST"))
  with_server(() => {
    _ = scenes.new_call(scenes.new_drain("12 Mill Lane"), new_crew("Moles"), "2027-02-01T01:00:00Z")
    (client, path, body) = match role {
      :crew => (new_crew_member(1), "/calls/1/visit", `{"cause":"roots","method":"jetting"}`)
      :dispatcher => (new_dispatcher(), "/properties", `{"address":"3 High Street"}`)
      :owner => (scenes.new_partner(), "/crews", `{"name":"Night Owls"}`)
    }

    expect post_as_token_ends(client, path, body, ended_by) == 401

    // This would be a duplicate if anything had been saved.
    expect owner().post(path, body).status() == 201
  })
}

test "only an owner manages accounts and crews" {
  with_server(() => {
    for client in [new_dispatcher(), new_crew_member(new_crew("Moles"))] {
      expect client.get("/accounts").status() == 403
      expect client.post("/accounts", `{"name":"me","role":"owner"}`).status() == 403
      expect client.post("/accounts/1/token", "").status() == 403
      expect client.delete("/accounts/2/token").status() == 403
      expect client.post("/crews", `{"name":"Owls"}`).status() == 403
    }

    expect owner().get("/accounts").int_at("items.size") == 3
  })
}

test "a crew's account names a real crew, and no other account names one" {
  with_server(() => {
    _ = new_crew("Moles")
    for body in [
      `{"name":"a","role":"crew"}`,
      `{"name":"a","role":"crew","crew_id":2}`,
      `{"name":"a","role":"dispatcher","crew_id":1}`,
    ] {
      refused = owner().post("/accounts", body)
      expect refused.status() == 400 and refused.text_at("field") == "crew_id"
    }
  })
}

test "while the database is down nobody is let in, told that their token is bad, or sent a report" {
  with_server(() => {
    clients = [owner(), scenes.new_partner()]
    scenarios.set_peer("sql", :down)
    for client in clients { expect client.get("/reports/rates").status() == 503 }

    scenarios.set_peer("sql", :ok)
    wait(10s)
    for client in clients { expect client.get("/reports/rates").status() == 200 }
  })
}
