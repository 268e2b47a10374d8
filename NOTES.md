# Notes

## Rules that must always hold
1. Every light keeps at least one switch.
2. Every outlet, light and switch is in a room, and on a circuit, of its own house.
3. Options whose changes name the same thing are never accepted together. A buyer gets every change
   of the options that are, and then each point that a swap matches gets the winning swap's fitting.
   Swaps change nothing else.
4. A buyer never pays for an option that only has swaps, unless some point gets its fitting from it.
5. Compatible options give the same schedule in whatever order they were chosen or defined, or their
   changes listed.
6. A preview shows the same house and rework, or the same refusal, as making that choice by the
   latest version would.
7. An installed point is never dropped, moved or altered without a rework item. A sign-off only takes
   out what its job listed, and never undoes work that a newer version recorded.
8. A buyer's house only changes as someone asked. Editing a house type or another lot never changes
   it, or costs the buyer a newer option. A choice never changes its standard plan or an option that
   they keep, and only sells them a newer option that passes README.md's three checks.
9. A refused choice or report changes nothing, and nor does an edit that names an old revision.
10. A saved revision, version of a lot, or record of finished rework is never changed or deleted.
    House types and lots are never deleted.
11. Only estimators change designs, only sales staff pick options, only electricians record work, and
    only admins list accounts. An admin may act in any role.
12. A token that's reported as replaced or revoked no longer works, and the list of accounts never
    gives a token away.
13. A request is never answered as if a query parameter that it sent weren't there, apart from
    `/healthz`.

## Other rules
These are the ones that neither SPEC.md nor README.md gives.

### Requests
- A caller who isn't signed in gets 401 before any 400 for a query parameter.
- Reading with an empty `?revision=` gives the latest revision, and an empty `?after=` the first page.
- Sending a design or a choice that's already in force succeeds, whatever version it names, and makes
  no revision or version.

### Plans and options
- A switch may be left with no light, and two points may share a place.
- An `alter` replaces all that the plan says about its thing, and an option changes each thing once.
- Removing a point removes its standard links. Removing a room or a circuit doesn't remove its
  points, so the option has to move or remove them.
- Options are drawn on the standard plan, and are mirrored with the house.
- Each option has to fit the standard plan alone. So offer "garage" and "garage with charger", and
  not a charger that needs the garage. A plan is refused if one of its options would no longer fit.
- A swap whose `room` is null is for the whole house.
- A refused edit is `about` one option, and lists only that option's clashes. It's the option that
  was sent, if that's at fault.
- `stale_revision` comes before an edit's 422s. Any `?revision=N` is stale for a plan whose house
  type doesn't exist yet.

### Clashes
- Two options that make the very same change clash, since the buyer would pay twice for it. Two swaps
  of the same thing clash even if they match no point.
- Disconnecting a link doesn't clash with removing its switch or light.
- Changes to the same thing are reported first. A light with no switch, or a point with no room or
  circuit, is reported once there are none of those.
- An option with no changes never gets `no_effect`.

### What a lot may buy
- A lot is offered the options of its own revision as they are there, even if they've since been
  edited or withdrawn. While it has one, it can't be moved to a revision that lacks it.
- For an altered point, the amps that a sale compares are those of the circuit that the option puts
  it on. A room or a circuit that has only been renamed isn't the same, for an option that alters it.

### Cables and rework
- Cables are recorded a whole room at a time, and once for each room.
- A point that's added to a room which still awaits cables isn't rework. It is in a wired room, and
  in one that was missing from any version that cables were recorded by.
- An installed point needs rework if its place, floor, kind, fitting, circuit, circuit's amps or
  linked points change. Renaming a room or a circuit isn't rework.
- Undoing a change withdraws its open rework. But a spare is always listed for removal, even if the
  point is later wanted there again.
- A room can't be recorded while one of its points is installed in some other way, as when it has
  moved in from a wired room. Sign off that rework first. But if a later version has worked on it,
  that work stands and the room is recorded, with a spare unless the two are in the same place.
- A room's cables count as work, by the version reported, on every point that this version has in
  that room. For a point that was already on record there, that counts for `old_sheet`, but isn't a
  new report for `job_changed`.

### Work that earlier builds recorded
- Builds before the migration `confirm_earlier_cables` didn't save a room's version, so it's taken
  from the points that its cables added. If they added none, they count as work on none.
- For points that builds before the migration `add_reported_in` recorded, the saved times say whether
  they were reported after a version was made. A tie counts as after.
