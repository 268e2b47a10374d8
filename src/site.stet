// What's on record as being in a house's walls. Electricians change that by two kinds of report: a
// room's first cables, and a sign-off of rework.
part site/rework, site/cables, site/sign_offs

import json { Json }
import sql { Row }
import ./lines { Line }
import ./plan { Code, House }

// The version of a lot's schedule that an electrician worked from. `latest` is the lot's version as
// their report comes in, which may be a later one.
pub data Sheet { version: Int, latest: Int, rooms: Set<Code>, lines: Map<Code, Line> }

pub fn Sheet.of(version: Int, latest: Int, house: House) -> Sheet {
  claim result.version == version and result.latest == latest
  claim identical(result.lines, lines.of(house))
  claim every room: Code { result.rooms.has(room) == house.plan.rooms.has(room) }

  Sheet { version, latest, rooms: Set.of(house.plan.rooms.keys()), lines: lines.of(house) }
}

// What's installed goes by its point's code. If an old sheet has the point cabled in a second
// place, that's a *spare*, such as kettle@kitchen. No plan has one, so it's listed for removal.
pub type Label = Text where plan.is_code(it) or is_spare(it), "must be a code, or a code@room"

fn is_spare(text: Str) -> Bool {
  (point, rest) = text.cut('@')
  plan.is_code(point) and rest is some(room) and plan.is_code(room)
}

fn spare_label(point: Code, room: Code) -> Label {
  claim not plan.is_code(result)

  point + "@" + room
}

// `version` is the one that was worked from, and `reported_in` was the lot's latest at the time.
pub data Installed is Row { line: Line, version: Int, reported_in: Int }

pub data Site {
  installed: Map<Label, Installed> = Map(),

  // For each point that has ever been taken out, the version by which that was last done.
  removed_by: Map<Label, Int> = Map(),

  // For each point that a room's cables found on record already, the last version that they were
  // by.
  confirmed_by: Map<Label, Int> = Map(),

  // The rooms that have been on every sheet so far, and are still to be wired. It's none until the
  // first cables go in.
  awaited_rooms: Set<Code>? = none,
}

// A point can be added to such a room with no rework.
pub fn Site.awaits(self, room: Str) -> Bool {
  if @awaited_rooms is some(rooms) { rooms.has(room) } else { true }
}

// Any room of a new house can be wired. From then on, `Site.wire` says which can.
claim every room: Code { (Site {}).awaits(room) }

pub fn Site.line_of(self, point: Str) -> Line? { @installed.get(point)?.line }

// All that's installed now was on record in `printed`, or was reported once this version was made.
// Each report keeps that true of any schedule that was printed while the version was the latest.
spec fn Site.follows(self, printed: Site, version: Int) -> Bool {
  every point, fitted in @installed {
    printed.installed.get(point) == fitted or fitted.reported_in >= version
  }
}

// ## Refusing a report

pub type Objection = no_such_room | not_awaited | rework_first | no_rework | old_sheet | job_changed

// `about` is the room or the point at fault.
pub data Refused { why: Objection, about: Label }

// The point was put in, taken out or confirmed by a later version than this one.
fn Site.has_newer_work(self, point: Label, version: Int) -> Bool {
  (@installed.get(point) is some(fitted) and fitted.version > version)
    or (@removed_by.get(point) is some(removal) and removal > version)
    or (@confirmed_by.get(point) is some(cables) and cables > version)
}
