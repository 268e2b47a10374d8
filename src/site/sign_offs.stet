// Records that rework has been done.
part of site

// An item that's being signed off. `was_version` is the sheet that its `was` was installed from.
pub data Job { item: Item, was_version: Int? }

// The sheet has rework for the point, is as new as any work on it, and listed the job as it now is.
spec fn Site.allows_sign_off(self, sheet: Sheet, point: Label, quoted: QuotedJobs) -> Bool {
  @needs_rework(point, sheet.lines)
    and sheet.version >= (@installed.get(point)?.version else sheet.version)
    and sheet.version >= (@removal_versions.get(point) else sheet.version)
    and sheet.version >= (@confirmation_versions.get(point) else sheet.version)
    and if quoted.has(point) {
      quoted[point] == @installed.get(point)?.line
    } else {
      is_spare(point)
        or not (@installed.get(point) is some(was) and was.reported_in >= sheet.version)
    }
}

// Records that these points have been made to match the sheet, and returns their jobs.
pub fn Site.sign_off(edit self, sheet: Sheet, points: Set<Label>, quoted: QuotedJobs) -> List<Job> {
  claim succeeds == every point in points { (old self).allows_sign_off(sheet, point, quoted) }
  claim if fails { identical(self, old self) }
  claim every other: Label {
    points.has(other) or @installed.get(other) == (old @installed).get(other)
  }

  claim @awaited_rooms == old @awaited_rooms
    and identical(@confirmation_versions, old @confirmation_versions)
  claim if succeeds {
    result.size == points.size and every at, point in points.keys() {
      result[at].item == (old self).rework_on(point, sheet.lines)
    }
  }

  claim if succeeds {
    every point in points { @line_of(point) == sheet.lines.get(point) }
  }

  claim every point in points {
    if succeeds and @installed.get(point) is some(fitted) {
      fitted.version == sheet.version and fitted.reported_in == sheet.latest
    }
  }

  claim if succeeds {
    every point: Label {
      @removal_versions.get(point)
        == if points.has(point) and not sheet.lines.has(point) {
          some(sheet.version)
        } else {
          (old @removal_versions).get(point)
        }
    }
  }

  // What's taken out was on the electrician's job: the one that they sent, or else the one on every
  // schedule of their version.
  claim every point in points {
    if succeeds and (old self).line_of(point) is some(taken_out) {
      if quoted.has(point) {
        quoted[point] == taken_out
      } else {
        not plan.is_code(point) or every printed: Site {
          if (old self).only_gained_work_since(printed, sheet.version) {
            printed.rework_on(point, sheet.lines) is some(job) and job.was == taken_out
          }
        }
      }
    }
  }

  claim every printed: Site, version: Int {
    if version <= sheet.latest and (old self).only_gained_work_since(printed, version) {
      @only_gained_work_since(printed, version)
    }
  }

  // Newer work is never undone, whichever kind of report recorded it.
  claim every point in points {
    if (old self).has_newer_work(point, sheet.version) { fails }
  }

  // The same job can't be signed off twice, and a sheet that's too old never becomes good again.
  claim if succeeds {
    every point in points { not @needs_rework(point, sheet.lines) }
  }

  claim every point: Label, version: Int {
    if (old self).has_newer_work(point, version)
        or (succeeds and points.has(point) and version < sheet.version) {
      @has_newer_work(point, version)
    }
  }

  // Every job is found first, so that a changed one is only reported if no point has another fault.
  jobs = points.map(point => @open_job(sheet, point))
  for point in points {
    if @job_may_have_changed(sheet, point, quoted) {
      fail Refused { why: :job_changed, about: point }
    }
  }

  @make_match(sheet, points)
  jobs
}

// Returns the job that a sign-off by this sheet would close.
fn Site.open_job(self, sheet: Sheet, point: Label) -> Job {
  // A report that's late or repeated mustn't wipe out newer work.
  if @has_newer_work(point, sheet.version) { fail Refused { why: :old_sheet, about: point } }

  item = @rework_on(point, sheet.lines) else fail Refused { why: :no_rework, about: point }
  Job { item, was_version: @installed.get(point)?.version }
}

fn Site.make_match(edit self, sheet: Sheet, points: Set<Label>) {
  claim identical(self, Site {
    ..old self,
    installed: @installed,
    removal_versions: @removal_versions,
  })

  claim every point: Label {
    @installed.get(point)
      == if not points.has(point) {
        (old @installed).get(point)
      } else if sheet.lines.get(point) is some(line) {
        some(Installed { line, version: sheet.version, reported_in: sheet.latest })
      } else {
        none
      }
  }

  claim every point: Label {
    @removal_versions.get(point)
      == if points.has(point) and not sheet.lines.has(point) {
        some(sheet.version)
      } else {
        (old @removal_versions).get(point)
      }
  }

  for point in points {
    if sheet.lines.get(point) is some(line) {
      @installed[point] = Installed { line, version: sheet.version, reported_in: sheet.latest }
    } else {
      @installed.swap_remove(point)
      @removal_versions[point] = sheet.version
    }
  }
}
