// Records the first cables in a house's rooms.
part of site

spec fn Sheet.has_in(self, rooms: Set<Code>, point: Label) -> Bool {
  @lines.get(point) is some(line) and rooms.has(line.at.room)
}

// The sheet has a point in these rooms that's installed in another way, and has no newer work.
spec fn Site.has_rework_first(self, sheet: Sheet, rooms: Set<Code>) -> Bool {
  any point, line in sheet.lines {
    rooms.has(line.at.room)
      and @installed.get(point) is some(fitted)
      and fitted.line != line
      and not @has_newer_work(point, sheet.version)
  }
}

// The sheet has this in one of the rooms. It's only a spare if its point is installed elsewhere.
spec fn Site.is_reported(
  self,
  label: Label,
  fitted: Installed,
  sheet: Sheet,
  rooms: Set<Code>,
) -> Bool {
  rooms.has(fitted.line.at.room)
    and fitted.version == sheet.version
    and fitted.reported_in == sheet.latest
    and any point, line in sheet.lines {
      line == fitted.line
        and if @line_of(point) is some(other) {
          other.at != line.at and label == spare_label(point, line.at.room)
        } else {
          label == point
        }
    }
}

// The point is added, as itself or as a spare, unless it's in that place already.
spec fn Site.is_covered(self, point: Code, line: Line, added: Map<Label, Installed>) -> Bool {
  other = @line_of(point) else return added.get(point)?.line == line
  other.at == line.at or added.get(spare_label(point, line.at.room))?.line == line
}

// Returns the points that the sheet has in these rooms, and that aren't on record there yet.
fn Site.missing_points(self, sheet: Sheet, rooms: Set<Code>) -> Map<Label, Installed> {
  claim fails == @has_rework_first(sheet, rooms)
  claim if succeeds {
    every label, fitted in result {
      not @installed.has(label) and @is_reported(label, fitted, sheet, rooms)
    }
  }

  claim if succeeds {
    every point, line in sheet.lines {
      if rooms.has(line.at.room) { @is_covered(point, line, result) }
    }
  }

  var missing = Map<Label, Installed>()
  for point, line in sheet.lines {
    if not rooms.has(line.at.room) { continue }
    reported = Installed { line, version: sheet.version, reported_in: sheet.latest }
    fitted = @installed.get(point) else {
      missing[point] = reported
      continue
    }

    // Recording it here would lose track of the one that's in another room's wall.
    if fitted.line != line and not @has_newer_work(point, sheet.version) {
      fail Refused { why: :rework_first, about: point }
    }

    // The later version's work stands, but there's a cable here too.
    if fitted.line.at != line.at {
      spare = spare_label(point, line.at.room)
      if @installed.has(spare) or missing.has(spare) { panic("a room's points are wired once") }
      missing[spare] = reported
    }
  }

  missing
}

// Counts cables as work on the points that are on record already, unless there's newer work.
fn Site.confirm(edit self, sheet: Sheet, rooms: Set<Code>) {
  claim identical(self, Site { ..old self, confirmation_versions: @confirmation_versions })
  claim every point: Label {
    @confirmation_versions.get(point)
      == if sheet.has_in(rooms, point)
          and @installed.has(point)
          and not (old self).has_newer_work(point, sheet.version) {
            some(sheet.version)
          } else {
            (old @confirmation_versions).get(point)
          }
  }

  for point, line in sheet.lines {
    if rooms.has(line.at.room)
        and @installed.has(point)
        and not @has_newer_work(point, sheet.version) {
      @confirmation_versions[point] = sheet.version
    }
  }
}

// Records the first cables in these rooms, and returns the points that are newly installed.
pub fn Site.wire(edit self, sheet: Sheet, rooms: Set<Code>) -> Map<Label, Installed> {
  claim succeeds
    == (not (old self).has_rework_first(sheet, rooms)
      and every room in rooms { sheet.rooms.has(room) and (old self).awaits(room) })
  claim if fails { identical(self, old self) }
  claim identical(@removal_versions, old @removal_versions)
  claim every room: Code { (old self).awaits(room) or not @awaits(room) }
  claim every point, fitted in old @installed { @installed.get(point) == fitted }
  claim if succeeds {
    every point, line in sheet.lines {
      if rooms.has(line.at.room) { (old self).is_covered(point, line, result) }
    }
  }

  // A room that's on the sheet, and wasn't reported, is left as it was.
  claim if succeeds {
    every room: Code {
      @awaits(room) == ((old self).awaits(room) and sheet.rooms.has(room) and not rooms.has(room))
    }
  }

  claim if succeeds {
    every point: Label {
      result.get(point) == if (old @installed).has(point) { none } else { @installed.get(point) }
    }
  }

  // Nothing is marked as installed that the electrician didn't report.
  claim if succeeds {
    every label, fitted in result { (old self).is_reported(label, fitted, sheet, rooms) }
  }

  claim every printed: Site, version: Int {
    if version <= sheet.latest and (old self).only_gained_work_since(printed, version) {
      @only_gained_work_since(printed, version)
    }
  }

  // Cables are work on each point that the sheet has in their rooms, even one that was on record.
  // They shut out older sheets from just those points and their spares, and let none back in.
  claim if succeeds {
    every point: Label, version: Int {
      @has_newer_work(point, version)
        == ((old self).has_newer_work(point, version)
          or (version < sheet.version and (sheet.has_in(rooms, point) or result.has(point))))
    }
  }

  // Real cables are never kept off the record for good. If their rooms await them, they're only
  // turned away for rework that the electrician can sign off from the same sheet.
  claim if fails and every room in rooms { sheet.rooms.has(room) and @awaits(room) } {
    any point, line in sheet.lines {
      rooms.has(line.at.room)
        and @needs_rework(point, sheet.lines)
        and not @has_newer_work(point, sheet.version)
    }
  }

  // Following a sheet neither makes rework on its own points nor hides any.
  claim every point, line in sheet.lines {
    if sheet.rooms.has(line.at.room) {
      @needs_rework(point, sheet.lines) == (old self).needs_rework(point, sheet.lines)
    }
  }

  for room in rooms {
    if not sheet.rooms.has(room) { fail Refused { why: :no_such_room, about: room } }
    if not @awaits(room) { fail Refused { why: :not_awaited, about: room } }
  }

  added = @missing_points(sheet, rooms)

  // Of the sheet's own points, only those that weren't on record are added, and just as it has
  // them.
  prove every point, line in sheet.lines {
    added.get(point)?.line
      == if rooms.has(line.at.room) and not @installed.has(point) { some(line) } else { none }
  }

  @confirm(sheet, rooms)
  @awaited_rooms = sheet.rooms.filter(room => @awaits(room) and not rooms.has(room))
  for point, fitted in added {
    invariant every other: Label {
      @installed.get(other)
        == if added.has(other) and not _rest.has(other) {
          added.get(other)
        } else {
          (old @installed).get(other)
        }
    }

    @installed[point] = fitted
  }

  added
}
