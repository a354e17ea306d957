// The owner adds accounts, and hands out and revokes their tokens.
import error
import json { Json }
import sql { Row }
import server/auth
import server/db { Page, Tx }
import server/http { Created }
import server/row
import server/row_ids { Id }
import server/verbs { Verbs }
import ./access { Accounts, Owner, Role }
import ./crews
import ./input { NoMore, Paging, QueryOnly }
import ./names { Name }

pub fn add_routes(edit router: http.Router<access.Identity>) {
  router.read("GET /accounts", list_accounts)
  router.change("POST /accounts", add_account)

  // A token is never stored, so a retry can't be sent the same one. It gets a new one.
  router.change("POST /accounts/:id/token", replace_token, key: :ignored)
  router.change("DELETE /accounts/:id/token", revoke_token)
}

data Account is Json, Row { id: Id<Accounts>, name: Text, role: Role, crew_id: Int? }
data NewAccount is Json { name: Name, role: Role, crew_id: Int? }

fn list_accounts(owner: Owner, paging: Paging, _: QueryOnly<Paging, NoMore>) -> Page<Account> {
  db.page<Account>(access.all_accounts(owner), "id", paging.page())
}

fn add_account(owner: Owner, edit tx: Tx, new: NewAccount) -> Created<Account> {
  if (new.role == :crew) != (new.crew_id is not none) {
    fail input.invalid("crew_id", "is needed for the role crew, and isn't allowed for any other")
  }

  crews.check_exists(edit tx, new.crew_id)
  Created(row.required(tx.execute_one<Account>("""
    insert into {access.all_accounts(owner)} (name, role, crew_id)
    values ({new.name}, {new.role}, {new.crew_id}) returning *
    """)))
}

fn replace_token(owner: Owner, edit tx: Tx, id: Int) -> http.Response {
  token = auth.new_token()
  set_token(owner, edit tx, id, token.hash)
  http.json_with_token(201, "token", token)
}

fn revoke_token(owner: Owner, edit tx: Tx, id: Int) { set_token(owner, edit tx, id, none) }

// The account's last token stops working.
fn set_token(owner: Owner, edit tx: Tx, id: Int, hash: [u8; 32]?) {
  if id == access.first_owner_id {
    fail error.conflict("Change the setting OWNER_TOKEN instead.", code: "token_is_a_setting")
  }

  tx.must_change("update {access.all_accounts(owner)} set token_hash = {hash} where id = {id}")
}
