// What's really in a house's walls, and the rework that would make it match a schedule.
//
// Open rework isn't stored. It's the difference between the walls and the schedule, so no kind of
// change to a lot can forget to raise it, and undoing a change withdraws it.
import json { Json }
import sql { Row }
import ./lines { Line }
import ./plan { Code, House }

// The version of a lot's schedule that an electrician worked from. `latest` is the lot's version as
// their report comes in, which may be a later one.
pub data Sheet { version: Int, latest: Int, rooms: Set<Code>, lines: Map<Code, Line> }

pub fn Sheet.of(version: Int, latest: Int, house: House) -> Sheet {
  claim result.version == version and result.latest == latest
  claim identical(result.lines, lines.of(house))
  claim every room: Code { result.rooms.has(room) == house.plan.rooms.has(room) }

  Sheet { version, latest, rooms: Set.of(house.plan.rooms.keys()), lines: lines.of(house) }
}

spec fn Sheet.has_in(self, rooms: Set<Code>, point: Label) -> Bool {
  @lines.get(point) is some(line) and rooms.has(line.at.room)
}

// What's installed goes by its point's code. If an old sheet has the point cabled in a second
// place, that's a *spare*, such as kettle@kitchen. No plan has one, so it's listed for removal.
pub type Label = Text where plan.is_code(it) or is_spare(it), "must be a code, or a code@room"

fn is_spare(text: Str) -> Bool {
  (point, rest) = text.cut('@')
  plan.is_code(point) and rest is some(room) and plan.is_code(room)
}

fn spare_label(point: Code, room: Code) -> Label {
  claim not plan.is_code(result)

  point + "@" + room
}

// `version` is the one that was worked from, and `reported_in` was the lot's latest at the time.
pub data Installed is Row { line: Line, version: Int, reported_in: Int }

pub data Site {
  installed: Map<Label, Installed> = Map(),

  // For each point that has ever been taken out, the version by which that was last done.
  removed_by: Map<Label, Int> = Map(),

  // For each point that a room's cables found on record already, the last version that they were
  // by.
  confirmed_by: Map<Label, Int> = Map(),

  // The rooms that have been on every sheet so far, and are still to be wired. It's none until the
  // first cables go in.
  awaited_rooms: Set<Code>? = none,
}

// A point can be added to such a room with no rework.
pub fn Site.awaits(self, room: Str) -> Bool {
  if @awaited_rooms is some(rooms) { rooms.has(room) } else { true }
}

// Any room of a new house can be wired. From then on, `Site.wire` says which can.
claim every room: Code { (Site {}).awaits(room) }

pub fn Site.line_of(self, point: Str) -> Line? { @installed.get(point)?.line }

// All that's installed now was on record in `printed`, or was reported once this version was made.
// Each report keeps that true of any schedule that was printed while the version was the latest.
spec fn Site.follows(self, printed: Site, version: Int) -> Bool {
  every point, fitted in @installed {
    printed.installed.get(point) == fitted or fitted.reported_in >= version
  }
}

// ## Listing rework

pub type Action = add | move | alter | remove
pub Action is Json
pub Action is Row

// `was` is what's in the wall, and `now` is what the schedule wants.
pub data Item is Json { point: Label, action: Action, was: Line?, now: Line? }

// The point is installed and isn't wanted as it is, or it's missing from a room that's finished.
pub spec fn Site.needs_rework(self, point: Label, wanted: Map<Code, Line>) -> Bool {
  if @installed.get(point) is some(fitted) {
    wanted.get(point) != fitted.line
  } else {
    wanted.get(point) is some(line) and not @awaits(line.at.room)
  }
}

// The item says what's in the wall, what's wanted, and what would turn one into the other.
spec fn Item.is_accurate(self, site: Site, wanted: Map<Code, Line>) -> Bool {
  @was == site.installed.get(@point)?.line and @now == wanted.get(@point) and match @action {
    :add => @was is none and @now is not none
    :remove => @was is not none and @now is none
    :move => @was is some(from) and @now is some(to) and (from.floor, from.at) != (to.floor, to.at)
    :alter => @was is some(from) and @now is some(to) and (from.floor, from.at) == (to.floor, to.at)
  }
}

pub fn Site.rework_on(self, point: Label, wanted: Map<Code, Line>) -> Item? {
  claim (result is not none) == @needs_rework(point, wanted)
  claim if result is some(item) { item.point == point and item.is_accurate(self, wanted) }

  was = @line_of(point)
  now: Line? = copy wanted.get(point)
  action: Action = match (was, now) {
    (none, none) => return none
    (none, some(line)) => if @awaits(line.at.room) { return none } else { :add }
    (some(_), none) => :remove
    (some(from), some(to)) => {
      if from == to { return none }
      if from.at != to.at or from.floor != to.floor { :move } else { :alter }
    }
  }

  Item { point, action, was, now }
}

// Rework is listed where the point is now, or else where it's going.
fn Item.place(self) -> (Int, Text, Text) {
  line = @was else @now else panic("rework is on a point that's installed or wanted")
  (line.floor, line.at.room, @point)
}

fn Site.installed_or_wanted(self, wanted: Map<Code, Line>) -> List<Label> {
  claim every label, _ in @installed { result.has(label) }
  claim every point, _ in wanted { result.has(point) }
  claim result.all_distinct(label => label)

  missing = wanted.keys().filter(point => not @installed.has(point))
  @installed.keys() + missing.map(point => Label(point))
}

// Lists the rework, room by room.
pub fn Site.rework(self, wanted: Map<Code, Line>) -> List<Item> {
  // An installed point is on the schedule just as it is, or else it has an item.
  claim every point, fitted in @installed {
    wanted.get(point) == fitted.line or any item in result {
      item.point == point and item.was == fitted.line and item.now == wanted.get(point)
    }
  }

  // A point that's missing from a finished room isn't overlooked.
  claim every point, line in wanted {
    @installed.has(point)
      or @awaits(line.at.room)
      or any item in result { item.point == point and item.now == line }
  }

  // Nobody is sent to redo what's already right.
  claim every item in result { @line_of(item.point) != wanted.get(item.point) }

  // Nor is anyone paid twice, for one point or for what the first cables will cover.
  claim result.all_distinct(item => item.point)
  claim every item in result {
    @installed.has(item.point) or (item.now is some(line) and not @awaits(line.at.room))
  }

  claim every point, _ in wanted {
    @needs_rework(point, wanted) == any item in result { item.point == point }
  }

  claim every item in result { item.is_accurate(self, wanted) }
  claim every i in 1..result.size { result[i - 1].place() <= result[i].place() }

  points = @installed_or_wanted(wanted)
  proof items_are_distinct(self, wanted, points)
  points.filter_map(point => @rework_on(point, wanted)).sorted_by(item => item.place())
}

proof fn items_are_distinct(site: Site, wanted: Map<Code, Line>, points: [Label]) {
  require points.all_distinct(point => point)
  claim points.filter_map(point => site.rework_on(point, wanted)).all_distinct(item => item.point)
  claim every item in points.filter_map(point => site.rework_on(point, wanted)) {
    points.has(item.point)
  }

  if not points.is_empty() { items_are_distinct(site, wanted, points[..points.size - 1]) }
}

// If a switch and a light are joined or parted, each end that's installed needs rework.
pub proof fn new_switching_is_rework(site: Site, was: House, now: House, point: Code, other: Code) {
  require site.installed.has(point), site.line_of(point) == lines.of(was).get(point)
  require lines.are_linked(was.plan.links, point, other)
    != lines.are_linked(now.plan.links, point, other)
  claim site.needs_rework(point, lines.of(now))
}

// ## Recording work

pub type Objection = no_such_room | not_awaited | rework_first | no_rework | old_sheet | job_changed

// `about` is the room or the point at fault.
pub data Refused { why: Objection, about: Label }

// The sheet has a point in these rooms that's installed in another way, and has no newer work.
spec fn Site.has_rework_first(self, sheet: Sheet, rooms: Set<Code>) -> Bool {
  any point, line in sheet.lines {
    rooms.has(line.at.room)
      and @installed.get(point) is some(fitted)
      and fitted.line != line
      and not @has_newer_work(point, sheet.version)
  }
}

// The sheet has this in one of the rooms. It's only a spare if its point is installed elsewhere.
spec fn Site.is_reported(
  self,
  label: Label,
  fitted: Installed,
  sheet: Sheet,
  rooms: Set<Code>,
) -> Bool {
  rooms.has(fitted.line.at.room)
    and fitted.version == sheet.version
    and fitted.reported_in == sheet.latest
    and any point, line in sheet.lines {
      line == fitted.line
        and if @line_of(point) is some(other) {
          other.at != line.at and label == spare_label(point, line.at.room)
        } else {
          label == point
        }
    }
}

// The point is added, as itself or as a spare, unless it's in that place already.
spec fn Site.is_covered(self, point: Code, line: Line, added: Map<Label, Installed>) -> Bool {
  other = @line_of(point) else return added.get(point)?.line == line
  other.at == line.at or added.get(spare_label(point, line.at.room))?.line == line
}

// Returns the points that the sheet has in these rooms, and that aren't on record there yet.
fn Site.missing_points(self, sheet: Sheet, rooms: Set<Code>) -> Map<Label, Installed> {
  claim fails == @has_rework_first(sheet, rooms)
  claim if succeeds {
    every label, fitted in result {
      not @installed.has(label) and @is_reported(label, fitted, sheet, rooms)
    }
  }

  claim if succeeds {
    every point, line in sheet.lines {
      if rooms.has(line.at.room) { @is_covered(point, line, result) }
    }
  }

  var missing = Map<Label, Installed>()
  for point, line in sheet.lines {
    if not rooms.has(line.at.room) { continue }
    reported = Installed { line, version: sheet.version, reported_in: sheet.latest }
    fitted = @installed.get(point) else {
      missing[point] = reported
      continue
    }

    // Recording it here would lose track of the one that's in another room's wall.
    if fitted.line != line and not @has_newer_work(point, sheet.version) {
      fail Refused { why: :rework_first, about: point }
    }

    // The later version's work stands, but there's a cable here too.
    if fitted.line.at != line.at {
      spare = spare_label(point, line.at.room)
      if @installed.has(spare) or missing.has(spare) { panic("a room's points are wired once") }
      missing[spare] = reported
    }
  }

  missing
}

// Counts cables as work on the points that are on record already, unless there's newer work.
fn Site.confirm(edit self, sheet: Sheet, rooms: Set<Code>) {
  claim identical(self, Site { ..old self, confirmed_by: @confirmed_by })
  claim every point: Label {
    @confirmed_by.get(point)
      == if sheet.has_in(rooms, point)
          and @installed.has(point)
          and not (old self).has_newer_work(point, sheet.version) {
            some(sheet.version)
          } else {
            (old @confirmed_by).get(point)
          }
  }

  for point, line in sheet.lines {
    if rooms.has(line.at.room)
        and @installed.has(point)
        and not @has_newer_work(point, sheet.version) {
      @confirmed_by[point] = sheet.version
    }
  }
}

// Records the first cables in these rooms, and returns the points that are newly installed.
pub fn Site.wire(edit self, sheet: Sheet, rooms: Set<Code>) -> Map<Label, Installed> {
  claim succeeds
    == (not (old self).has_rework_first(sheet, rooms)
      and every room in rooms { sheet.rooms.has(room) and (old self).awaits(room) })
  claim if fails { identical(self, old self) }
  claim identical(@removed_by, old @removed_by)
  claim every room: Code { (old self).awaits(room) or not @awaits(room) }
  claim every point, fitted in old @installed { @installed.get(point) == fitted }
  claim if succeeds {
    every point, line in sheet.lines {
      if rooms.has(line.at.room) { (old self).is_covered(point, line, result) }
    }
  }

  // A room that's on the sheet, and wasn't reported, is left as it was.
  claim if succeeds {
    every room: Code {
      @awaits(room) == ((old self).awaits(room) and sheet.rooms.has(room) and not rooms.has(room))
    }
  }

  claim if succeeds {
    every point: Label {
      result.get(point) == if (old @installed).has(point) { none } else { @installed.get(point) }
    }
  }

  // Nothing is marked as installed that the electrician didn't report.
  claim if succeeds {
    every label, fitted in result { (old self).is_reported(label, fitted, sheet, rooms) }
  }

  claim every printed: Site, version: Int {
    if version <= sheet.latest and (old self).follows(printed, version) {
      @follows(printed, version)
    }
  }

  // Cables are work on each point that the sheet has in their rooms, even one that was on record.
  // They shut out older sheets from just those points and their spares, and let none back in.
  claim if succeeds {
    every point: Label, version: Int {
      @has_newer_work(point, version)
        == ((old self).has_newer_work(point, version)
          or (version < sheet.version and (sheet.has_in(rooms, point) or result.has(point))))
    }
  }

  // Real cables are never kept off the record for good. If their rooms await them, they're only
  // turned away for rework that the electrician can sign off from the same sheet.
  claim if fails and every room in rooms { sheet.rooms.has(room) and @awaits(room) } {
    any point, line in sheet.lines {
      rooms.has(line.at.room)
        and @needs_rework(point, sheet.lines)
        and not @has_newer_work(point, sheet.version)
    }
  }

  // Following a sheet neither makes rework on its own points nor hides any.
  claim every point, line in sheet.lines {
    if sheet.rooms.has(line.at.room) {
      @needs_rework(point, sheet.lines) == (old self).needs_rework(point, sheet.lines)
    }
  }

  for room in rooms {
    if not sheet.rooms.has(room) { fail Refused { why: :no_such_room, about: room } }
    if not @awaits(room) { fail Refused { why: :not_awaited, about: room } }
  }

  added = @missing_points(sheet, rooms)

  // Of the sheet's own points, only those that weren't on record are added, and just as it has
  // them.
  prove every point, line in sheet.lines {
    added.get(point)?.line
      == if rooms.has(line.at.room) and not @installed.has(point) { some(line) } else { none }
  }

  @confirm(sheet, rooms)
  @awaited_rooms = sheet.rooms.filter(room => @awaits(room) and not rooms.has(room))
  for point, fitted in added {
    invariant every other: Label {
      @installed.get(other)
        == if added.has(other) and not _rest.has(other) {
          added.get(other)
        } else {
          (old @installed).get(other)
        }
    }

    @installed[point] = fitted
  }

  added
}

// The point was put in, taken out or confirmed by a later version than this one.
fn Site.has_newer_work(self, point: Label, version: Int) -> Bool {
  (@installed.get(point) is some(fitted) and fitted.version > version)
    or (@removed_by.get(point) is some(removal) and removal > version)
    or (@confirmed_by.get(point) is some(cables) and cables > version)
}

// Returns the item that a sign-off by this sheet would close.
pub fn Site.open_job(self, sheet: Sheet, point: Label) -> Item {
  // A report that's late or repeated mustn't wipe out newer work.
  if @has_newer_work(point, sheet.version) { fail Refused { why: :old_sheet, about: point } }

  @rework_on(point, sheet.lines) else fail Refused { why: :no_rework, about: point }
}

// The `was` of the items that an electrician did, for any that they sent. An `add` has none.
pub type Listed = Map<Label, Line?>

// Rework is worked out afresh on each read, so a report can change a job without a new version.
fn Site.job_may_have_changed(self, sheet: Sheet, point: Label, listed: Listed) -> Bool {
  if listed.has(point) { return listed[point] != @line_of(point) }

  // A room is wired once, so a spare's label never stands for another cable.
  not is_spare(point)
    and @installed.get(point) is some(fitted)
    and fitted.reported_in >= sheet.version
}

// Records that a point has been made to match the sheet, and returns the item that this closes.
pub fn Site.sign_off(edit self, sheet: Sheet, point: Label, listed: Listed = Map()) -> Item {
  claim succeeds
    == ((old self).needs_rework(point, sheet.lines)
      and sheet.version >= ((old @installed).get(point)?.version else sheet.version)
      and sheet.version >= ((old @removed_by).get(point) else sheet.version)
      and sheet.version >= ((old @confirmed_by).get(point) else sheet.version)
      and if listed.has(point) {
        listed[point] == (old @installed).get(point)?.line
      } else {
        is_spare(point)
          or not ((old @installed).get(point) is some(was) and was.reported_in >= sheet.version)
      })

  claim if fails { identical(self, old self) }
  claim every other: Label {
    other == point or @installed.get(other) == (old @installed).get(other)
  }

  claim @awaited_rooms == old @awaited_rooms and identical(@confirmed_by, old @confirmed_by)
  claim if succeeds { result == (old self).rework_on(point, sheet.lines) }
  claim if succeeds { @line_of(point) == sheet.lines.get(point) }
  claim if succeeds and @installed.get(point) is some(fitted) {
    fitted.version == sheet.version and fitted.reported_in == sheet.latest
  }

  claim if succeeds {
    every code: Label {
      @removed_by.get(code)
        == if code == point and not sheet.lines.has(point) {
          some(sheet.version)
        } else {
          (old @removed_by).get(code)
        }
    }
  }

  // What's taken out was on the electrician's job: the one that they sent, or else the one on every
  // schedule of their version.
  claim if succeeds and (old self).line_of(point) is some(taken_out) {
    if listed.has(point) {
      listed[point] == taken_out
    } else {
      not plan.is_code(point) or every printed: Site {
        if (old self).follows(printed, sheet.version) {
          printed.rework_on(point, sheet.lines) is some(job) and job.was == taken_out
        }
      }
    }
  }

  claim every printed: Site, version: Int {
    if version <= sheet.latest and (old self).follows(printed, version) {
      @follows(printed, version)
    }
  }

  // Newer work is never undone, whichever kind of report recorded it.
  claim if (old self).has_newer_work(point, sheet.version) { fails }

  // The same job can't be signed off twice, and a sheet that's too old never becomes good again.
  claim if succeeds { not @needs_rework(point, sheet.lines) }
  claim every version: Int {
    if (old self).has_newer_work(point, version) or (succeeds and version < sheet.version) {
      @has_newer_work(point, version)
    }
  }

  item = @open_job(sheet, point)
  if @job_may_have_changed(sheet, point, listed) {
    fail Refused { why: :job_changed, about: point }
  }

  match item.now {
    some(line) => @installed[point] = Installed {
      line,
      version: sheet.version,
      reported_in: sheet.latest,
    }
    none => {
      @installed.swap_remove(point)
      @removed_by[point] = sheet.version
    }
  }

  item
}
