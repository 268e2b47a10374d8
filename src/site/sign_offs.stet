// Records that rework has been done.
part of site

// Returns the item that a sign-off by this sheet would close.
pub fn Site.open_job(self, sheet: Sheet, point: Label) -> Item {
  // A report that's late or repeated mustn't wipe out newer work.
  if @has_newer_work(point, sheet.version) { fail Refused { why: :old_sheet, about: point } }

  @rework_on(point, sheet.lines) else fail Refused { why: :no_rework, about: point }
}

// Records that a point has been made to match the sheet, and returns the item that this closes.
pub fn Site.sign_off(edit self, sheet: Sheet, point: Label, quoted: QuotedJobs = Map()) -> Item {
  claim succeeds
    == ((old self).needs_rework(point, sheet.lines)
      and sheet.version >= ((old @installed).get(point)?.version else sheet.version)
      and sheet.version >= ((old @removal_versions).get(point) else sheet.version)
      and sheet.version >= ((old @confirmation_versions).get(point) else sheet.version)
      and if quoted.has(point) {
        quoted[point] == (old @installed).get(point)?.line
      } else {
        is_spare(point)
          or not ((old @installed).get(point) is some(was) and was.reported_in >= sheet.version)
      })

  claim if fails { identical(self, old self) }
  claim every other: Label {
    other == point or @installed.get(other) == (old @installed).get(other)
  }

  claim @awaited_rooms == old @awaited_rooms
    and identical(@confirmation_versions, old @confirmation_versions)
  claim if succeeds { result == (old self).rework_on(point, sheet.lines) }
  claim if succeeds { @line_of(point) == sheet.lines.get(point) }
  claim if succeeds and @installed.get(point) is some(fitted) {
    fitted.version == sheet.version and fitted.reported_in == sheet.latest
  }

  claim if succeeds {
    every code: Label {
      @removal_versions.get(code)
        == if code == point and not sheet.lines.has(point) {
          some(sheet.version)
        } else {
          (old @removal_versions).get(code)
        }
    }
  }

  // What's taken out was on the electrician's job: the one that they sent, or else the one on every
  // schedule of their version.
  claim if succeeds and (old self).line_of(point) is some(taken_out) {
    if quoted.has(point) {
      quoted[point] == taken_out
    } else {
      not plan.is_code(point) or every printed: Site {
        if (old self).only_gained_work_since(printed, sheet.version) {
          printed.rework_on(point, sheet.lines) is some(job) and job.was == taken_out
        }
      }
    }
  }

  claim every printed: Site, version: Int {
    if version <= sheet.latest and (old self).only_gained_work_since(printed, version) {
      @only_gained_work_since(printed, version)
    }
  }

  // Newer work is never undone, whichever kind of report recorded it.
  claim if (old self).has_newer_work(point, sheet.version) { fails }

  // The same job can't be signed off twice, and a sheet that's too old never becomes good again.
  claim if succeeds { not @needs_rework(point, sheet.lines) }
  claim every version: Int {
    if (old self).has_newer_work(point, version) or (succeeds and version < sheet.version) {
      @has_newer_work(point, version)
    }
  }

  item = @open_job(sheet, point)
  if @job_may_have_changed(sheet, point, quoted) {
    fail Refused { why: :job_changed, about: point }
  }

  match item.now {
    some(line) => @installed[point] = Installed {
      line,
      version: sheet.version,
      reported_in: sheet.latest,
    }
    none => {
      @installed.swap_remove(point)
      @removal_versions[point] = sheet.version
    }
  }

  item
}
