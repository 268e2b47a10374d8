// Who is calling, and which rows they may reach. A statement takes each table from one of these
// functions, so a handler can only write what its caller may.

import error
import json { Json }
import keys
import sql { Row }
import server/auth
import server/http { SignedIn, Staff }
import server/tables
import server/verbs { NoDatabase }

// ## Callers

// The library knows a role by its number, and lets the highest through as a `Staff`.
pub type Role = electrician | sales | estimator | admin
pub Role is Json
pub Role is Row

// The first migration adds this account.
const admin_id: Str = "1"

data TokenOwner is Row { id: Int, role: Role }

// The first admin's token is a setting. Every other is stored, as its hash.
pub fn sign_in(request: http.SignInRequest, admin_token: keys.Key) -> auth.SignIn<Text> {
  proof = auth.verify_key("ADMIN_TOKEN", request.bearer(), admin_token) catch e {
    return auth.key_unavailable(e)
  }

  if proof is not none {
    return auth.by_proof_lookup(proof, _ => :found(copy admin_id, Int(Role.admin)))
  }

  auth.by_hash(request.bearer(), hash => {
    owner = Accounts.whole().find_by_token<TokenOwner>("token_hash", hash) else return :unknown
    :found("{owner.id}", Int(owner.role))
  })
}

// Returns the caller's account if they have this role. An admin may act in any.
fn account_in_role(caller: SignedIn<Text>, role: Role) -> Int {
  claim if succeeds { caller.role == Int(role) or caller.role == Int(Role.admin) }

  if caller.role != Int(role) and caller.role != Int(Role.admin) {
    fail error.forbidden("this needs the role {role}")
  }

  caller.id.to_int() else panic("sign_in gives each caller their account's number")
}

pub check Estimator { pub readonly account: Int }

pub Estimator is verbs.Caller<Text> {
  checks = ["estimator"]
  fn admit(take by: SignedIn<Text>, _given: (), edit _tx: NoDatabase) -> Estimator {
    Estimator { account: account_in_role(by, :estimator) }
  }
}

// ## Tables
// Everyone who's signed in works on the same houses, so they may read all but the accounts.

pub type Accounts {}

Accounts is tables.OfMember {
  name = "account"
  member_column = "id"
}

pub fn accounts(admin: Staff<Text>) -> sql.Writable<Accounts, sql.Everyone> {
  Accounts.whole().for_staff(admin)
}

pub type HouseTypes {}

HouseTypes is tables.Shared {
  name = "house_type"
  fixed = ["code"]
}

pub fn house_types() -> sql.Rows<HouseTypes> { HouseTypes.rows().read_only() }

pub fn house_types_to_edit(_: Estimator) -> sql.Writable<HouseTypes, sql.Everyone> {
  HouseTypes.rows()
}

pub type Revisions {}

Revisions is tables.Shared {
  name = "revision"
  fixed = ["house_type", "number", "design"]
}

pub fn revisions() -> sql.Rows<Revisions> { Revisions.rows().read_only() }
pub fn revisions_to_add(_: Estimator) -> sql.Writable<Revisions, sql.Everyone> { Revisions.rows() }
