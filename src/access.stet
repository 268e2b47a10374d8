// Who is calling, and which rows they may reach. A statement takes each table from one of these
// functions, so a handler can only write what its caller may.

import error
import json { Json }
import keys
import sql { Row }
import server/auth
import server/db { Tx }
import server/http { SignedIn, Staff }
import server/tables
import server/verbs { NoDatabase }

// ## Callers

// The library knows a role by its number, and lets the highest through as a `Staff`.
pub type Role = electrician | sales | estimator | admin
pub Role is Json
pub Role is Row

// The first migration adds this account.
pub const first_admin = 1

data TokenOwner is Row { id: Int, role: Role }

// The first admin's token is a setting. Every other is stored, as its hash.
pub fn sign_in(request: http.SignInRequest, admin_token: keys.Key) -> auth.SignIn<Text> {
  proof = auth.verify_key("ADMIN_TOKEN", request.bearer(), admin_token) catch e {
    return auth.key_unavailable(e)
  }

  if proof is not none {
    return auth.by_proof_lookup(proof, _ => :found("{first_admin}", Int(Role.admin)))
  }

  auth.by_hash(request.bearer(), hash => {
    owner = Accounts.whole().find_by_token<TokenOwner>("token_hash", hash) else return :unknown
    :found("{owner.id}", Int(owner.role))
  })
}

// Returns the caller's account if they have this role. An admin may act in any.
fn account_in_role(caller: SignedIn<Text>, role: Role) -> Int {
  claim if succeeds { caller.role == Int(role) or caller.role == Int(Role.admin) }

  if caller.role != Int(role) and caller.role != Int(Role.admin) {
    fail error.forbidden("this needs the role {role}")
  }

  caller.id.to_int() else panic("sign_in gives each caller their account's number")
}

pub check Estimator { pub readonly account: Int }

pub Estimator is verbs.Caller<Text> {
  checks = ["estimator"]
  fn admit(take by: SignedIn<Text>, _given: (), edit _tx: NoDatabase) -> Estimator {
    Estimator { account: account_in_role(by, :estimator) }
  }
}

pub check Sales { pub readonly account: Int }

pub Sales is verbs.Caller<Text> {
  checks = ["sales"]
  fn admit(take by: SignedIn<Text>, _given: (), edit _tx: NoDatabase) -> Sales {
    Sales { account: account_in_role(by, :sales) }
  }
}

pub check Electrician { pub readonly account: Int }

pub Electrician is verbs.Caller<Text> {
  checks = ["electrician"]
  fn admit(take by: SignedIn<Text>, _given: (), edit _tx: NoDatabase) -> Electrician {
    Electrician { account: account_in_role(by, :electrician) }
  }
}

// Someone who may make a new version of a lot.
pub check Planner { pub readonly account: Int }

pub fn Estimator.as_planner(self) -> Planner { Planner { account: @account } }
pub fn Sales.as_planner(self) -> Planner { Planner { account: @account } }

// ## Tables
// Everyone who's signed in works on the same houses, so they may read all but the accounts.

pub type Writable<T> = sql.Writable<T, sql.Everyone>

pub type Accounts {}

Accounts is tables.OfMember {
  name = "account"
  member_column = "id"
}

pub fn accounts(admin: Staff<Text>) -> Writable<Accounts> { Accounts.whole().for_staff(admin) }

pub type HouseTypes {}

HouseTypes is tables.Shared {
  name = "house_type"
  fixed = ["code"]
}

pub fn house_types() -> sql.Rows<HouseTypes> { HouseTypes.rows().read_only() }

pub fn house_types_to_edit(_: Estimator) -> Writable<HouseTypes> { HouseTypes.rows() }

pub type Revisions {}

Revisions is tables.Shared {
  name = "revision"
  fixed = ["house_type", "number", "design"]
}

pub fn revisions() -> sql.Rows<Revisions> { Revisions.rows().read_only() }
pub fn revisions_to_add(_: Estimator) -> Writable<Revisions> { Revisions.rows() }

pub type Lots {}

Lots is tables.Shared {
  name = "lot"
  fixed = ["code"]
}

pub fn lots() -> sql.Rows<Lots> { Lots.rows().read_only() }
pub fn lots_to_edit(_: Planner) -> Writable<Lots> { Lots.rows() }

// Returns the lot's latest version, which stays so until the commit. Only rows that can be written
// can be locked, so this is here to keep those from its callers.
pub fn lock_version(edit tx: Tx, lot: Str) -> Int? {
  tx.one<Int>("select version from {Lots.rows()} where code = {lot} for share")
}

pub type Versions {}
Versions is tables.Shared { name = "lot_version" }

pub fn versions() -> sql.Rows<Versions> { Versions.rows().read_only() }
pub fn versions_to_add(_: Planner) -> Writable<Versions> { Versions.rows() }

pub type Rooms {}
Rooms is tables.Shared { name = "lot_room" }

pub fn rooms() -> sql.Rows<Rooms> { Rooms.rows().read_only() }
pub fn rooms_to_add(_: Planner) -> Writable<Rooms> { Rooms.rows() }

pub type Circuits {}
Circuits is tables.Shared { name = "lot_circuit" }

pub fn circuits() -> sql.Rows<Circuits> { Circuits.rows().read_only() }
pub fn circuits_to_add(_: Planner) -> Writable<Circuits> { Circuits.rows() }

pub type Points {}
Points is tables.Shared { name = "lot_point" }

pub fn points() -> sql.Rows<Points> { Points.rows().read_only() }
pub fn points_to_add(_: Planner) -> Writable<Points> { Points.rows() }

pub type Links {}
Links is tables.Shared { name = "lot_link" }

pub fn links() -> sql.Rows<Links> { Links.rows().read_only() }
pub fn links_to_add(_: Planner) -> Writable<Links> { Links.rows() }

pub type Sites {}
Sites is tables.Shared { name = "site" }

pub fn sites() -> sql.Rows<Sites> { Sites.rows().read_only() }
pub fn sites_to_edit(_: Electrician) -> Writable<Sites> { Sites.rows() }

pub type InstalledPoints {}
InstalledPoints is tables.Shared { name = "installed_point" }

pub fn installed_points() -> sql.Rows<InstalledPoints> { InstalledPoints.rows().read_only() }

pub fn installed_points_to_edit(_: Electrician) -> Writable<InstalledPoints> {
  InstalledPoints.rows()
}

pub type ConfirmedPoints {}
ConfirmedPoints is tables.Shared { name = "confirmed_point" }

pub fn confirmed_points() -> sql.Rows<ConfirmedPoints> { ConfirmedPoints.rows().read_only() }

pub fn confirmed_points_to_edit(_: Electrician) -> Writable<ConfirmedPoints> {
  ConfirmedPoints.rows()
}

pub type FinishedRework {}
FinishedRework is tables.Shared { name = "finished_rework" }

pub fn finished_rework() -> sql.Rows<FinishedRework> { FinishedRework.rows().read_only() }
pub fn finished_rework_to_add(_: Electrician) -> Writable<FinishedRework> { FinishedRework.rows() }
