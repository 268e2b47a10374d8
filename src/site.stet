// What's on record as being in a house's walls. Electricians change that by two kinds of report: a
// room's first cables, and a sign-off of rework.
part site/rework, site/cables, site/sign_offs

import json { Json }
import sql { Row }
import ./lines { Line }
import ./plan { Code, House }

// The version of a lot's schedule that an electrician worked from. `latest` is the lot's version as
// their report comes in, which may be a later one.
pub data Sheet { version: Int, latest: Int, rooms: Set<Code>, lines: Map<Code, Line> }

pub fn Sheet.of(version: Int, latest: Int, house: House) -> Sheet {
  claim result.version == version and result.latest == latest
  claim identical(result.lines, lines.of(house))
  claim every room: Code { result.rooms.has(room) == house.plan.rooms.has(room) }

  Sheet { version, latest, rooms: Set.of(house.plan.rooms.keys()), lines: lines.of(house) }
}

// What's installed goes by its point's code. If an old sheet has the point cabled in a second
// place, that's a *spare*, such as kettle@kitchen. No plan has one, so it's listed for removal.
pub type Label = Text where plan.is_code(it) or is_spare(it), "must be a code, or a code@room"

fn is_spare(text: Str) -> Bool {
  (point, rest) = text.cut('@')
  plan.is_code(point) and rest is some(room) and plan.is_code(room)
}

fn spare_label(point: Code, room: Code) -> Label {
  claim not plan.is_code(result)

  point + "@" + room
}

// `version` is the one that was worked from, and `reported_in` was the lot's latest at the time.
pub data Installed is Row { line: Line, version: Int, reported_in: Int }

pub data Site {
  installed: Map<Label, Installed> = Map(),

  // For each point that has ever been taken out, the version by which that was last done.
  removal_versions: Map<Label, Int> = Map(),

  // For each point that a room's cables found on record already, the last version that they were
  // by.
  confirmation_versions: Map<Label, Int> = Map(),

  // The rooms that have been on every sheet so far, and are still to be wired. It's none until the
  // first cables go in.
  awaited_rooms: Set<Code>? = none,
}

// A point can be added to such a room with no rework.
pub fn Site.awaits(self, room: Str) -> Bool {
  if @awaited_rooms is some(rooms) { rooms.has(room) } else { true }
}

// Any room of a new house can be wired. From then on, `Site.wire` says which can.
claim every room: Code { (Site {}).awaits(room) }

pub fn Site.line_of(self, point: Str) -> Line? { @installed.get(point)?.line }

// ## Refusing a report

pub type Objection = no_such_room | not_awaited | rework_first | no_rework | old_sheet | job_changed

// `about` is the room or the point at fault.
pub data Refused { why: Objection, about: Label }

// ## Old sheets and changed jobs
//
// Each report has two version numbers: that of the sheet that was worked from, and the lot's latest
// as the report came in. They guard a later sign-off against different mistakes.
//
// `old_sheet` compares sheets. Three fields have the sheets that a point was worked on from:
// `Installed.version` for putting it in, `removal_versions` for taking it out, and
// `confirmation_versions` for cables that found it on record. If any is newer than the sign-off's
// sheet, the sign-off would undo that work.
//
// `job_changed` asks whether the electrician saw what's in the wall now. If they quote their job's
// `was`, it's compared with the record. Otherwise `Installed.reported_in` decides. If that's older
// than their sheet, the point was on record before the sheet existed, so every printout listed it.
//
// Say that a lot is at version 3 when its kettle is cabled from sheet 2. The kettle then has
// `version` 2 and `reported_in` 3. With no `was`, signing off rework on it gets `old_sheet` from
// sheet 1, gets `job_changed` from sheet 3, and is accepted from sheet 4.

// The point was put in, taken out or confirmed by a later version than this one.
fn Site.has_newer_work(self, point: Label, version: Int) -> Bool {
  (@installed.get(point) is some(fitted) and fitted.version > version)
    or (@removal_versions.get(point) is some(removal) and removal > version)
    or (@confirmation_versions.get(point) is some(cables) and cables > version)
}

// The `was` of the items that an electrician did, for any that they sent. An `add` has none.
pub type QuotedJobs = Map<Label, Line?>

// Rework is worked out afresh on each read, so a report can change a job without a new version.
fn Site.job_may_have_changed(self, sheet: Sheet, point: Label, quoted: QuotedJobs) -> Bool {
  if quoted.has(point) { return quoted[point] != @line_of(point) }

  // A room is wired once, so a spare's label never stands for another cable.
  not is_spare(point)
    and @installed.get(point) is some(fitted)
    and fitted.reported_in >= sheet.version
}

// All that's installed now was on record in `printed`, or was reported once this version was made.
// Each report keeps that true of any schedule that was printed while the version was the latest.
spec fn Site.only_gained_work_since(self, printed: Site, version: Int) -> Bool {
  every point, fitted in @installed {
    printed.installed.get(point) == fitted or fitted.reported_in >= version
  }
}
