// Who is calling, and which rows they may reach. A statement takes each table from one of these
// functions, so a handler can't forget the rule.

import error
import json { Json }
import keys
import sql { Row }
import server/auth
import server/db { Tx }
import server/http { MaybeStaff, SignedIn, Staff }
import server/row_ids
import server/tables
import server/verbs
import ./calls { Call }
import ./chronic { Site }
import ./facts
import ./work { Decision }

// ## Callers

// In order of rank, since the library knows a role by its number.
pub type Role = crew | dispatcher | owner
pub Role is Json, Row

pub const office_rank = Int(Role.dispatcher)

// A migration adds this account.
pub const first_owner_id = 1

// Who sent a request, and with which stored token. OWNER_TOKEN has no hash.
pub type Identity { account_id: Int, token_hash: [u8; 32]? }

fn account_name(identity: Identity) -> Text { "{identity.account_id}" }

data TokenHolder is Row { id: Int, role: Role }

// The first owner's token is a setting. Every other is stored, as its hash.
pub fn sign_in(request: http.SignInRequest, owner_token: keys.Key) -> auth.SignIn<Identity> {
  proof = auth.verify_key("OWNER_TOKEN", request.bearer(), owner_token) catch e {
    return auth.key_unavailable(e)
  }

  if proof is not none {
    first = Identity { account_id: first_owner_id, token_hash: none }
    return auth.by_proof_lookup_with_id(proof, _ => :found(first, Int(Role.owner)), account_name)
  }

  auth.by_hash_with_id(request.bearer(), find_holder, account_name)
}

fn find_holder(hash: [u8; 32]) -> auth.LookupResult<Identity> {
  holder = Accounts.whole().find_by_token<TokenHolder>("token_hash", hash) else return :unknown
  :found(Identity { account_id: holder.id, token_hash: hash }, Int(holder.role))
}

// `sign_in` runs before the body has arrived, so the token may have been revoked or replaced since.
fn check_token(edit tx: Tx, identity: Identity) {
  hash = identity.token_hash else return
  if tx.one<Int>("select id from {Accounts.rows()} where token_hash = {hash}") is none {
    fail error.new(401, code: "token_revoked")
  }
}

// A handler's first parameter is one of these.
pub check User { account_id: Int, office: Office? }  // Anyone who's signed in
pub check Office {}                                  // A dispatcher or an owner
pub check Owner {}

pub spec fn User.is_crew(self) -> Bool { @office is none }

pub User is verbs.Caller<Identity> {
  checks = ["token"]

  fn admit(take by: MaybeStaff<Identity>, _given: (), edit tx: Tx) -> User {
    check_token(edit tx, by.caller.id)
    User { account_id: by.caller.id.account_id, office: by.staff.map(_ => Office {}) }
  }
}

pub Office is verbs.Caller<Identity> {
  checks = ["token"]

  fn admit(take by: Staff<Identity>, _given: (), edit tx: Tx) -> Office {
    check_token(edit tx, by.id)
    Office {}
  }
}

pub Owner is verbs.Caller<Identity> {
  checks = ["token"]
  role = Int(Role.owner)

  fn admit(take by: SignedIn<Identity>, _given: (), edit tx: Tx) -> Owner {
    check_token(edit tx, by.id)
    Owner {}
  }
}

// ## Accounts

pub type Accounts {}
Accounts is tables.Shared { name = "account" }

pub Accounts is row_ids.Table {
  Key = Int
  fn column() -> row_ids.Column { Accounts.whole().ids_in("id") }
}

pub fn all_accounts(_: Owner) -> sql.Writable<Accounts, sql.Everyone> { Accounts.rows() }

// ## Crews

pub type Crews {}
Crews is tables.Shared { name = "crew" }

pub Crews is row_ids.Table {
  Key = Int
  fn column() -> row_ids.Column { Crews.whole().ids_in("id") }
}

pub fn all_crews(_: Owner) -> sql.Writable<Crews, sql.Everyone> { Crews.rows() }

// Everyone may see the crews' names.
pub fn crews() -> sql.Rows<Crews> { Crews.rows().read_only() }

data CrewId is Row { crew_id: Int? }

fn crew_of(user: User) -> sql.Rows<CrewId> {
  "select crew_id from {Accounts.rows()} where id = {user.account_id}"
}

// ## Properties and drains

pub type Properties {}
Properties is tables.Shared { name = "property" }

pub Properties is row_ids.Table {
  Key = Int
  fn column() -> row_ids.Column { Properties.whole().ids_in("id") }
}

pub type Drains {}
Drains is tables.Shared { name = "drain" }

pub Drains is row_ids.Table {
  Key = Int
  fn column() -> row_ids.Column { Drains.whole().ids_in("id") }
}

pub fn properties(_: Office) -> sql.Writable<Properties, sql.Everyone> { Properties.rows() }
pub fn drains(_: Office) -> sql.Writable<Drains, sql.Everyone> { Drains.rows() }

pub fn sites(_: Owner) -> sql.Rows<Site> {
  """
    select drain.id as drain_id, drain.property_id, property.address, drain.label as drain_label
    from {Drains.rows()} join {Properties.rows()} on property.id = drain.property_id
    """
}

// ## Calls

pub type Calls {}
Calls is tables.Shared { name = "call" }

pub Calls is row_ids.Table {
  Key = Int
  fn column() -> row_ids.Column { Calls.whole().ids_in("id") }
}

pub fn calls(_: Office) -> sql.Writable<Calls, sql.Everyone> { Calls.rows() }
pub fn described_calls(_: Office) -> sql.Rows<Call> { describe(Calls.rows().read_only()) }

// A crew sees only the calls that are assigned to it.
pub fn calls_seen_by(user: User) -> sql.Rows<Call> {
  if user.office is some(office) { return described_calls(office) }
  describe(
    Calls.rows().read_only().where("crew_id = (select own.crew_id from {crew_of(user)} own)")
  )
}

fn describe(rows: sql.Rows<Calls>) -> sql.Rows<Call> {
  """
    select call.id, call.drain_id, property.address, drain.label as drain_label, call.received_at,
      call.problem, call.crew_id, visit.id as visit_id
    from {rows}
    join {Drains.rows()} on drain.id = call.drain_id
    join {Properties.rows()} on property.id = drain.property_id
    left join {Visits.rows()} on visit.call_id = call.id
    """
}

// ## Visits

pub type Visits {}
Visits is tables.Shared { name = "visit" }

pub Visits is row_ids.Table {
  Key = Int
  fn column() -> row_ids.Column { Visits.whole().ids_in("id") }
}

// Only the office may change a visit, or a crew could clear its own callbacks.
pub fn visits(_: Office) -> sql.Writable<Visits, sql.Everyone> { Visits.rows() }

// A crew sees only its own visits.
pub fn visits_seen_by(user: User) -> sql.Rows<Visits> { visits_to_record(user).read_only() }

// A crew can't add a visit in another's name.
pub fn visits_to_record(user: User) -> sql.Writable<Visits, sql.Everyone> {
  if user.office is not none { return Visits.rows() }
  Visits.rows().restrict_to("crew_id = (select own.crew_id from {crew_of(user)} own)")
}

// Only the office may say that a customer declined, or a crew could excuse its own callbacks.
pub fn may_record_decision(user: User, decision: Decision?) -> Bool {
  claim result == not (user.is_crew() and decision == :declined)

  user.office is not none or decision != :declined
}

// Every crew's visits, since a verdict depends on them all. package.stet lets only
// stored_histories.stet call this.
pub fn every_visit() -> sql.Rows<facts.Visit> {
  """
    select id, drain_id, crew_id, called_at, visited_at, guarantee_days, cause, method,
      advised_repair, repair_decision
    from {Visits.rows()}
    """
}

// ## Repairs

pub type Repairs {}
Repairs is tables.Shared { name = "repair" }

pub Repairs is row_ids.Table {
  Key = Int
  fn column() -> row_ids.Column { Repairs.whole().ids_in("id") }
}

pub fn repairs(_: Office) -> sql.Writable<Repairs, sql.Everyone> { Repairs.rows() }

// A crew's verdicts depend on these, though it can't see them. package.stet lets only
// stored_histories.stet call this.
pub fn every_repair() -> sql.Rows<Repairs> { Repairs.rows().read_only() }
