import keys
import sql
import server/scenarios
import ./scenes { address_body, owner, with_upgrade }

with scenarios, Keys, keys.KeyChecks = scenes.test_keys()

const pasted_names: Sql = """
  insert into crew (name, name_key) values ('Night\u{a0}Owls', 'night\u{a0}owls');
  insert into property (address, address_key) select name, name from unnest(array[
    '1 cafe\u{200b}\u{301}\u{a0} row \u{e0001}',
    '2\u{a0}mill lane', '2 mill lane',
    '3\u{a0}mill lane', '3\u{3000}mill lane']) name;
  insert into drain (property_id, label, label_key)
    select id, 'main\u{a0}run', 'main\u{a0}run' from property
  """

test "names that an older build stored can't be entered again, and its duplicates are kept" {
  with_upgrade(:first_version, pasted_names, () => {
    expect owner().post("/crews", `{"name":"Night Owls"}`).status() == 409
    for address in ["1 Café Row", "2 Mill Lane", "3 Mill Lane"] {
      expect owner().post("/properties", address_body(address)).status() == 409
    }

    for id in 1..=5 {
      expect owner().post("/properties/{id}/drains", `{"label":"Main run"}`).status() == 409
    }
  })
}

test "a token that an older build stored for the first owner works until it's revoked" {
  issued: Sql = "update account set token_hash = sha256('a token that was issued') where id = 1"
  with_upgrade(:before_token_move, issued, () => {
    holder = scenes.with_token("holder", "a token that was issued")
    expect holder.get("/accounts").int_at("items.size") == 2
    expect owner().delete("/accounts/2/token").status() == 204
    expect holder.get("/accounts").status() == 401
  })
}

const declined_and_called_back: Sql = """
  insert into crew (name, name_key) values ('Moles', 'moles');
  insert into property (address, address_key) values ('Mill Lane', 'mill lane');
  insert into drain (property_id, label, label_key) values (1, 'Main', 'main');
  insert into call (drain_id, crew_id, problem, received_at) values
    (1, 1, '', '2026-06-01 02:00Z'), (1, 1, '', '2026-06-10 02:00Z');
  insert into visit (call_id, drain_id, crew_id, called_at, visited_at, guarantee_days,
      cause, method, notes)
    select id, 1, 1, received_at, received_at, 30, 'roots', 'rodding', '' from call order by id;
  update visit set advised_repair = 'relining', repair_decision = 'declined' where id = 1
  """

test "a refusal that an older build stored excuses its callback, until a repair is recorded" {
  with_upgrade(:before_repairs, declined_and_called_back, () => {
    expect owner().get("/visits/2").int_at("verdict.excused_by") == 1
    expect owner().get("/advice").text_at("items.0.status") == "declined"
    _ = scenes.new_repair(1, "2026-06-05")
    expect scenes.outcome(1) == "excused" and scenes.outcome(2) == "lasted"
  })
}
