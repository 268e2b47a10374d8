# Notes

## Open questions
- Should a newer option that *moves* a point be refused if that point, or its circuit's amps, have
  changed since the lot's revision? For now it's sold, since only adds and alters are compared.

## Rules that must always hold
1. Every light keeps at least one switch.
2. Every outlet, light and switch is in a room, and on a circuit, of its own house.
3. Options whose changes name the same thing are never accepted together, and a buyer gets every
   change of the options that are, apart from what rule 12 does to fittings.
4. Compatible options give the same schedule in whatever order they were chosen or defined, or their
   changes listed.
5. An installed point is never dropped, moved, altered or given another fitting without a rework
   item, and a sign-off by an older version never undoes work recorded by a newer one.
6. Changing one lot, or a house type, never changes another lot's schedule.
7. Only estimators change designs, only sales staff pick options, and only electricians record work.
8. A saved revision, version of a lot, or record of finished rework is never changed or deleted.
9. A token that's reported as replaced or revoked no longer works.
10. Only an admin can list accounts, and the list never gives a token away.
11. A request is never answered as if a query parameter that it sent weren't there, apart from
    `/healthz`.
12. Every point that a chosen swap matches gets the winning swap's fitting, and swaps change nothing
    else in the house.
13. A buyer never pays for an option that only has swaps, unless some point gets its fitting from it.
14. A preview shows the same house and rework, or the same refusal, as making that choice by the
    latest version would.
15. A refused choice leaves the lot exactly as it was.
16. A choice never changes a lot's standard plan, or an option that the buyer keeps.
17. An installed point is never dropped by signing off a job that didn't list it.
18. A newer option is sold only if it passes README.md's three checks of the lot's standard plan
    against the latest, and a buyer never loses one to a later edit.
19. An edit that names an old revision changes nothing.

## Other rules
- There's one contractor and one developer, so everyone who's signed in sees every lot.
- A request with a query parameter that its route doesn't take still gets 401 if it isn't signed in.
  An empty `?revision=` asks for the latest revision, and an empty `?after=` for the first page.
- A code is 1 to 40 lower-case letters, digits and hyphens. A plan may have 5,000 rooms, circuits,
  points and links, and a house type 200 options with 5,000 changes among them.
- An `alter` replaces all that the plan says about its thing, and an option changes each thing once.
- Two options that make the very same change clash, since the buyer would pay twice for it.
- Disconnecting a link doesn't clash with removing its switch or light.
- Each option has to fit the standard plan alone. So offer "garage" and "garage with charger", and
  not a charger that needs the garage.
- Removing a point removes its standard links. Removing a room or a circuit doesn't remove its
  points, so the option has to move or remove them.
- Changes to the same thing are reported first. A light with no switch, or a point with no room or
  circuit, is reported once there are none of those.
- A switch may be left with no light, and two points may share a place. Circuits' loads aren't checked.
- Swaps come after all other changes, and go by the exact fitting and the room that a point then has.
  A point is swapped once at most, and a room's swap beats one for the whole house.
- Two swaps from one fitting name the same thing if both are for the whole house or for one room,
  even if they agree or match no point.
- `no_effect` is reported once there's no other clash. An option with no changes never gets it.
- A swap's `from` has to be the fitting of a point that's standard, or that any option adds or alters,
  and its `room` has to be standard or added by any option. No edit or withdrawal may break that.
- A refused edit is `about` one option, and lists only that option's clashes. It's the option that
  was sent, if that's at fault.
- A swap whose `room` is null is for the whole house.
- Options are drawn on the standard plan, and are mirrored with the house.
- A standard plan is refused if one of its options would no longer fit. Withdraw that option first.
- A lot has its own rooms, circuits and points, and stays on its revision until an estimator moves it.
- A lot is offered the options of its own revision as they are there, even if they've since been
  edited or withdrawn. It's also offered the latest revision's other options, which are *newer*, if
  they each fit the lot's own standard plan alone and pass rule 18's checks.
- A newer option that doesn't fit the lot's own standard plan, as when it uses a circuit that was
  drawn later, gets 422 `not_offered` until an estimator moves the lot.
- For an altered point, the amps that are compared are those of the circuit that the option puts it
  on. A room or a circuit that has only been renamed isn't the same, for an option that alters it.
- A lot keeps a newer option as it was when it was chosen, through later choices, edits and its
  withdrawal. Once it's dropped, it can only be chosen again as it then stands.
- A new design keeps a lot's newer options too, and is refused with `not_offered` if one doesn't fit
  its plan. But if its revision has an option with that code, the lot gets that one. Another house
  type's revision has to have them all.
- A buyer keeps a newer option that has since been withdrawn when an estimator moves the lot to a
  later revision. A withdrawn option of the lot's own revision still stops that move.
- The limits on options and changes are for each revision, so a lot with newer options may have more.
- Sending a design or a choice that's already in force succeeds, and makes no revision or version.
- `stale_revision` comes before an edit's 422s. Any `?revision=N` is stale for a plan whose house
  type doesn't exist yet. Withdrawing an option takes no revision.
- House types and lots are never deleted.
- A report names its version, and doesn't say when its work was done. README.md says what that
  means for a late one.
- Cables are recorded a whole room at a time, and once for each room.
- A point that's added to a room which still awaits cables isn't rework. It is in a wired room, and
  in one that was missing from any version that cables were recorded by.
- An installed point needs rework if its place, floor, kind, fitting, circuit, circuit's amps or
  linked points change. Renaming a room or a circuit isn't rework, nor is a change of `finish` alone.
- Undoing a change withdraws its open rework.
- A room can't be recorded while one of its points is installed in some other way, as when it has
  moved in from a wired room. Sign off that rework first. But if a later version has worked on it,
  that work stands and the room is recorded, with a spare unless the two are in the same place.
- A spare is always listed for removal, even if the point is later wanted there again.
- A room's cables count as work, by the version reported, on every point that this version has in
  that room, including one that was already on record there.
- Rework can't be signed off by an older version than any that has worked on the point, by cables or
  by a sign-off.
- Builds before the migration `confirm_earlier_cables` didn't save a room's version, so it's taken
  from the points that its cables added. If they added none, they count as work on none. Sign-offs
  that those builds accepted stand.
- A sign-off only gets `job_changed` if none of its points gets `old_sheet` or `no_rework`.
- Cables that find a point on record don't count as a new report of it, for `job_changed`.
- For points that builds before the migration `add_reported_in` recorded, the saved times say whether
  they were reported after a version was made. A tie counts as after.
- A report of cables or rework is recorded in full or not at all.
