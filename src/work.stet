// Electricians record what they've done, and name the version of the schedule that they worked
// from. If the lot has changed since, the difference shows as rework.
import error
import json { AsText, Json }
import sql { Row }
import server/db { Page, Tx }
import server/http { SignedIn }
import server/owned
import server/verbs { Verbs }
import ./access { Electrician }
import ./copies { Key }
import ./lines { Line }
import ./lots
import ./plan { Code }
import ./refusals
import ./site { Action, Installed, Label, QuotedJobs, Refused, Sheet, Site }

pub fn add_routes(edit router: http.Router<Text>) {
  // A report may name every room or point of the largest house, and send each point's `was`.
  router.with(http.Options { max_body: 1 << 20 }, group => {
    group.change("POST /lots/:lot/cables", record_cables)
  })

  router.with(http.Options { max_body: 16 << 20, cpu: 5s }, group => {
    group.change("POST /lots/:lot/finished-rework", sign_off)
  })

  router.query("GET /lots/:lot/finished-rework", list_finished)
}

data InstalledRow is Row { lot: Code, code: Label, fitted: Installed, done_by: Int }
data LastWork is Row { point: Label, version: Int }

pub fn load_site(edit tx: Tx, lot: Str) -> Site {
  // Earlier builds saved no `reported_in`, so it's the number of versions that were made by then.
  rows = tx.all<InstalledRow>("""
    select lot, code, kind, fitting, floor, room, side, side_mm, front_mm, height_mm, circuit, amps,
      linked, version, done_by,
      coalesce(reported_in, width_bucket(done_at, array(
        select made_at from {access.versions()} where lot = {lot} order by made_at))) as reported_in
    from {access.installed_points()} where lot = {lot}
    """)

  removals = tx.all<LastWork>("""
    select point, max(version) as version from {access.finished_rework()}
    where lot = {lot} and action = {Action.remove} group by point
    """)

  confirmations = tx.all<LastWork>("select * from {access.confirmed_points()} where lot = {lot}")

  Site {
    installed: Map.of(rows, row => (row.code, row.fitted)),
    removal_versions: Map.of(removals, removal => (removal.point, removal.version)),
    confirmation_versions: Map.of(confirmations, found => (found.point, found.version)),
    awaited_rooms: tx.one<Set<Code>>(
      "select awaited_rooms from {access.sites()} where lot = {lot}"
    ),
  }
}

// Returns the lot's latest version, and holds back its next until this report is saved. Otherwise
// that one could be printed without the work, though the work would count as reported before it.
fn lock_lot(edit tx: Tx, lot: Code) -> Int { error.found(access.lock_version(edit tx, lot)) }

fn load_sheet(edit tx: Tx, lot: Code, version: Int, latest: Int) -> Sheet {
  if version < 1 or version > latest {
    fail error.new(422, "the lot's versions are 1 to {latest}", code: "no_such_version")
  }

  Sheet.of(version, latest, copies.load(edit tx, Key { lot, version }).house)
}

fn install(edit tx: Tx, by: Electrician, lot: Code, points: Map<Label, Installed>) {
  rows = points.map((code, fitted) => InstalledRow { lot, code, fitted, done_by: by.account })
  _ = tx.insert_all(access.installed_points_to_edit(by), rows)
}

fn refusal(refused: Refused) -> error.Error {
  failure = match refused.why {
    :no_such_room => error.new(422, "that version has no such room", code: "no_such_room")
    :not_awaited => error.conflict(
      "that room is wired already, or was added after the cables went in, so its work is rework",
      code: "not_awaited",
    )
    :rework_first => error.conflict(
      "that point is installed in another way, so sign off its rework first",
      code: "rework_first",
    )
    :no_rework => error.conflict("that version has no rework for that point", code: "no_rework")
    :old_sheet => error.conflict("that point was worked on from a later version", code: "old_sheet")
    :job_changed => error.conflict(
      "that point's job may have changed, so read the schedule again, and send its item's `was`",
      code: "job_changed",
    )
  }

  refusals.about(failure, refused.about)
}

// ## First cables

type Codes = Set<Code> where not it.is_empty(), "can't be empty"
data Cables is Json { version: Int, rooms: Codes }
data Wired is Json { installed: Int }

fn record_cables(by: Electrician, edit tx: Tx, lot: Code, cables: Cables) -> Wired {
  latest = lock_lot(edit tx, lot)
  sheet = load_sheet(edit tx, lot, cables.version, latest)
  var site = load_site(edit tx, lot)
  added = site.wire(sheet, cables.rooms) catch refused { fail refusal(refused) }
  awaited = site.awaited_rooms else panic("the first cables are in")

  tx.execute("""
    insert into {access.sites_to_edit(by)} (lot, awaited_rooms) values ({lot}, {awaited}::text[])
    on conflict (lot) do update set awaited_rooms = excluded.awaited_rooms
    """)

  confirmed = site.confirmation_versions.filter((_, version) => version == sheet.version).keys()
  tx.execute("""
    insert into {access.confirmed_points_to_edit(by)} (lot, point, version)
    select {lot}, unnest({confirmed}::text[]), {sheet.version}
    on conflict (lot, point) do update set version = excluded.version
    """)

  install(edit tx, by, lot, added)
  Wired { installed: added.size }
}

// ## Finished rework

type Labels = Set<Label> where not it.is_empty(), "can't be empty"

data Report is Json { version: Int, points: Labels, was: QuotedJobs = Map() }
  where was.all((point, _) => points.has(point)), "`was` has a point that isn't being signed off"

data SignedOff is Json { signed_off: Int }

// `was_version` says which installed point this replaced or took out.
data FinishedRow is Row {
  lot: Code,
  point: Label,
  action: Action,
  was: AsText<Line>?,
  was_version: Int?,
  now: AsText<Line>?,
  version: Int,
  done_by: Int,
}

fn sign_off(by: Electrician, edit tx: Tx, lot: Code, report: Report) -> SignedOff {
  latest = lock_lot(edit tx, lot)
  sheet = load_sheet(edit tx, lot, report.version, latest)
  var site = load_site(edit tx, lot)
  jobs = site.sign_off(sheet, report.points, report.was) catch refused { fail refusal(refused) }
  finished = jobs.map(job => FinishedRow {
    lot,
    point: job.item.point,
    action: job.item.action,
    was: job.item.was.map(line => AsText(line)),
    was_version: job.was_version,
    now: job.item.now.map(line => AsText(line)),
    version: sheet.version,
    done_by: by.account,
  })

  _ = tx.insert_all(access.finished_rework_to_add(by), finished)
  tx.execute("""
    delete from {access.installed_points_to_edit(by)}
    where lot = {lot} and code = any({report.points}::text[])
    """)

  install(edit tx, by, lot, site.installed.filter((point, _) => report.points.has(point)))
  SignedOff { signed_off: finished.size }
}

// A rework item that has been signed off, as it's shown.
data FinishedItem is Json, Row {
  id: Int,
  point: Label,
  action: Action,
  was: AsText<Line>?,
  now: AsText<Line>?,
  version: Int,
  done_by: Int,
  done_at: Moment,
}

fn list_finished(
  _: SignedIn<Text>,
  edit tx: Tx,
  lot: Code,
  paging: owned.Wanted<100>,
) -> Page<FinishedItem> {
  _ = lots.find(edit tx, lot)
  tx.page<FinishedItem>(access.finished_rework().where("lot = {lot}"), "id", paging.page())
}
