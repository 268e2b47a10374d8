# Reviews

## 2027-01-08, at 59db89f

### What was tried
All of it was on the built server, with Postgres. Apart from what's below, nothing went wrong.
- Newer options along with edits, withdrawals, swaps, mirroring and moves between revisions, and
  the late reports that README.md lists.
- 150 random histories of 100 steps. Each preview matched its choice, no refused choice or edit of a
  house type changed a schedule, and the rework on installed points matched a record of the walls.
- A stranger and each role, repeated and reused idempotency keys, malformed bodies and queries,
  paging, and names with quotes, emoji and NUL.
- Sixty callers at once, on one lot and on sixty. A `kill -9` during sixty sales, then a restart and
  the same requests again, which left each lot with one new version.
- A plan with 2,492 rooms, and a lot with 35,000 changes from seven revisions' newer options. The
  slowest request took 4 s.

### Bug: a newer finish pack is sold though one of its swaps doesn't fit the lot
**Input.** Start with examples/cottage.json, and add lot 12 on revision 1. The estimator changes the
standard `kettle`'s fitting from `Double` to `Twin`, and then adds the option `chrome`:

    {"name": "Chrome", "changes": [
      {"action": "swap_fitting", "from": "Twin", "to": "Chrome twin"},
      {"action": "swap_fitting", "from": "One-gang", "to": "Chrome one-gang"}]}

Sales send `PUT /lots/12/options` with `{"version": 1, "options": ["chrome"]}`.

**The right answer** is 422 `not_offered`, about `chrome`, from the choice and from its preview.
README.md and NOTES.md say that a newer option has to fit the lot's own plan, and that a swap's
`from` has to be the fitting of a standard point or of some option's. Nothing that this lot can have
is a `Twin`. The service itself refuses this very option on revision 1's plan, with "an option
doesn't fit the standard plan" and a `misfit`.

**What it did.** It answered `{"version": 2}`, and the preview gave no warning. The switch became
chrome, but `kettle` stayed a plain `Double`. With the house wired, `kettle` was `installed`, with no
rework. So the buyer pays for chrome outlets and gets none. Moving the lot to revision 3 made
`kettle` a `Chrome twin`.

A swap's `room` does the same. Change the kitchen's code to `diner` after the lot is added, and make
the first swap `Double` to `Chrome double` in `diner`. That's sold too, with a plain `kettle`. A pack
with only that swap is refused, but with 409 `no_effect`, and not 422 `not_offered`.

### For the owner to decide
Each of these was seen. It follows a rule in README.md or NOTES.md, but could hurt someone.
1. **Moving a lot changes an option that's been sold, with no warning.** Revision 2 adds `toaster` as
   a `Double`, and revision 3 makes it a `Single`. A lot on revision 1 buys the `Single`, and it's
   wired. Moving that lot to revision 2 gives it the older `Double`, which the buyer never chose, and
   rework to fit it. A move to an edit that was made after the sale replaces it too.
2. **That move can't be undone.** Moving the lot back to revision 1 gets 422 `not_offered`, about
   `toaster`, though it had just been there with that option. Sales have to drop it first.
3. **A newer option's `alter` brings a later edit of the plan with it.** Revision 2 moves the
   standard `kettle` to the hall. A new option makes it a `USB` by `alter_point`, which has to repeat
   its place. On a wired lot on revision 1, that sale also moves `kettle` to the hall, as rework. A
   reader of "no later edit of the standard plan … comes with the sale" wouldn't expect that.
4. **A late report can leave the record wrong, with no rework.**
   - `kettle` is taken out by version 3, and the kitchen's cables by version 1 are reported after
     that. If the buyer wants it again, it shows as `installed`.
   - A move to the hall by version 2 is refused with `old_sheet` once version 3's has been signed
     off. Nothing lists the hall's cable.
   - A garage is chosen before any work, and the hall is then reported by version 1. The garage's
     cables get `not_awaited`, and its points are rework.
5. **A withdrawn option is still sold** to any lot whose own revision has it. That lot then can't be
   moved to the latest revision.
6. **A newer option that's been withdrawn can't be had back** if sales drop it by mistake.
7. **An option that changes nothing can be sold,** such as one that moves `kettle` to where it is.
   Only an option that has just swaps gets `no_effect`.

## 2027-01-08, second review, at 6367774
The code hasn't changed since the review above.

### What was tried
All of it was on the built server, with Postgres. Apart from what's below, nothing went wrong.
- Upgrades from 3b57283, straight to this build and by way of three others, with random histories on
  each. Every lot read as before. Also 27f07ce and adb0394, each running beside this build.
- 10,000 previews on 100 random designs, with every kind of change, against a separate model. The
  points and the kinds of clash matched, and the options blamed for a clash made it by themselves.
- Two servers on one database, with sixty callers adding lots and options, wiring and signing off.
  Revoking a token on one. Two electricians who hold different sheets for one point.
- Database connections cut during writes that were then retried, and a dump and restore.
- Misspelled and repeated fields, and codes and names such as `null`, `version`, `{}` and `\N`.
- A lot with 300 versions and 42,000 sign-offs, and a 3,900-point house after Postgres had analyzed
  only small ones. Adding that house takes 0.8 s, but of sixty added at once, 47 got 503.

### Bug: signing off an `add` drops an outlet that's installed in another room
**Input.** Start with examples/cottage.json, an option `hall-kettle` that moves `kettle` to the hall,
and lot 12. Ann and Bob are electricians. Each report is sent as soon as its work is done, and in order.

| Who | Request | Reply |
|-|-|-|
| Ann | `POST /lots/12/cables` `{"version": 1, "rooms": ["hall"]}` | 2 installed |
| Sales | `PUT /lots/12/options` `{"version": 1, "options": ["hall-kettle"]}` | Version 2 |
| Bob | `GET /lots/12/schedule` | One item: `add` `kettle` in the hall, with no `was` |
| Ann, still on her sheet | `POST /lots/12/cables` `{"version": 1, "rooms": ["kitchen"]}` | 1 installed |
| Bob, having added it | `POST /lots/12/finished-rework` `{"version": 2, "points": ["kettle"]}` | 1 signed off |

**The right answer.** There are now two outlets, and nobody was told to take out the kitchen's. So it
should still be listed as rework, or Bob should be told that his job has changed. SPEC.md says that
an installed point is never dropped without a rework item. README.md allows old sheets, and says that
reporting in order is how to avoid a record that differs from the walls. With the last two requests
the other way round, the service does list `remove` `kettle@kitchen`.

**What it did.** `kettle` is `installed` in the hall, the kitchen has no points, and `rework` is empty.
So the kitchen's outlet is on no schedule, with no warning. Finished rework says that Bob did a `move`
from the kitchen, a job that he never saw. The lot was at version 2 from his reading to his sign-off,
so checking the version wouldn't have warned him. With the last two requests sent at once, the outlet
was lost on 58 lots of 60.

It also happens with two sign-offs. In a wired house, the buyer picks an option that adds `tv` in the
hall (version 2), and then one that adds `tv` in the kitchen instead (version 3). Each sheet says only
`add`. Ann signs off by version 2, and then Bob by version 3. The hall's `tv` is gone, with no rework.

### For the owner to decide
Each of these was seen. None breaks a written rule, but each could hurt someone.
1. **A newer option can be sold onto a weaker circuit than it was drawn for.** Revision 2 raises
   `power` from 20 to 40 amps, and a new option then adds a 40 A cooker on it. A lot on revision 1
   buys that, and its schedule has the cooker on 20 amps. No estimator sees this.
2. **A report that's sent by mistake can't be taken back.** Once a room's cables are recorded on the
   wrong lot, its points are `installed`, and the real report gets `not_awaited`.
3. **One estimator can undo another's edit with no warning.** Two start from one revision, and each
   adds an outlet. Both get 200, and the latest revision has only the second's outlet.
4. **A buyer can pay for a finish pack that changes no fitting.** With `Double` to `Chrome` chosen for
   the whole house, the same swap for just the kitchen is sold too, if another room has a `Double`.
   Only the points' `finish` changes.
5. **A new circuit with no points is never rework.** An option that adds only a spare 32 A circuit,
   sold when every room is wired, leaves no job for anyone to fit it.
