# House wiring option packs

This is an HTTP service for a wiring contractor who builds many houses from a few standard designs.
It keeps its data in Postgres.

An estimator draws each *house type*, with a standard plan and the options that a buyer may add.
Sales staff choose the options for each *lot*, which is one house, and are told why if some of them
clash. Electricians get a room-by-room *schedule* for the lot, and report what they've wired. If the
house changes after its cables have gone in, the schedule lists the *rework*.

## Try it

You need Stet, Postgres 14 or later, bash, curl and openssl. In this folder, build the program and start it
on a development database, which is kept in data/:

```sh
stet build
export ADMIN_TOKEN=$(openssl rand -hex 16)
kit/bin/with-database tmp/main &
curl -s -o /dev/null --retry 30 --retry-delay 1 --retry-connrefused 127.0.0.1:8080/healthz

api() { curl -s -w '\n' -H "Authorization: Bearer $ADMIN_TOKEN" -X "$1" "127.0.0.1:8080$2" ${3:+--json "$3"}; }
```

An admin may act in any role, so this example uses one token throughout. It starts from an empty
database.

**An estimator defines a house type, two options and a lot.** Each edit of a house type makes a new
*revision*. Naming the one that you last read, as `?revision=N`, stops you from undoing someone else's
edit.

```sh
api PUT /house-types/cottage @examples/cottage.json
api PUT '/house-types/cottage/options/no-kettle?revision=1' '{"name": "Boiling tap", "changes": [
  {"action": "remove_point", "code": "kettle"}]}'
api PUT '/house-types/cottage/options/island?revision=2' '{"name": "Island", "changes": [
  {"action": "move_point", "code": "kettle", "to":
    {"room": "kitchen", "side": "left", "side_mm": 1800, "front_mm": 2000, "height_mm": 900}}]}'
api POST /lots '{"lot": "12", "house_type": "cottage", "is_mirrored": false}'
```

**Sales try both options.** Each change to a lot makes a new *version*, and has to name the latest.

```sh
api PUT /lots/12/options '{"version": 1, "options": ["island", "no-kettle"]}'
```

That's refused, with this reason: "There's more than one change to point kettle: option island moves
point kettle, and option no-kettle removes point kettle."

**An electrician wires the kitchen, and then the buyer asks for the island.**

```sh
api POST /lots/12/cables '{"version": 1, "rooms": ["kitchen"]}'
api PUT /lots/12/options '{"version": 1, "options": ["island"]}'
api GET /lots/12/schedule
```

The schedule now says that the kettle's outlet has to move. Here it is, without the hall:

```json
{
  "lot": {"lot": "12", "version": 2, "house_type": "cottage", "revision": 3, "is_mirrored": false,
    "options": ["island"]},
  "circuits": [
    {"code": "lights", "name": "Lighting", "amps": 6},
    {"code": "power", "name": "Kitchen power", "amps": 20}],
  "rooms": [
    {"code": "kitchen", "name": "Kitchen", "floor": 0, "awaits_cables": false, "points": [
      {"code": "kettle", "kind": "outlet", "fitting": "Double", "floor": 0,
        "at": {"room": "kitchen", "side": "left", "side_mm": 1800, "front_mm": 2000, "height_mm": 900},
        "circuit": "power", "amps": 20, "linked": [], "option": "island", "status": "rework"}]}],
  "rework": [
    {"point": "kettle", "action": "move",
      "was": {"kind": "outlet", "fitting": "Double", "floor": 0,
        "at": {"room": "kitchen", "side": "right", "side_mm": 0, "front_mm": 800, "height_mm": 1100},
        "circuit": "power", "amps": 20, "linked": []},
      "now": {"kind": "outlet", "fitting": "Double", "floor": 0,
        "at": {"room": "kitchen", "side": "left", "side_mm": 1800, "front_mm": 2000, "height_mm": 900},
        "circuit": "power", "amps": 20, "linked": []}}]
}
```

**The electrician moves it, and signs off the job.** Sending back the item's `was` says which outlet
they took out, so they're told if someone else's report has changed the job.

```sh
api POST /lots/12/finished-rework '{"version": 2, "points": ["kettle"], "was": {"kettle":
  {"kind": "outlet", "fitting": "Double", "floor": 0,
    "at": {"room": "kitchen", "side": "right", "side_mm": 0, "front_mm": 800, "height_mm": 1100},
    "circuit": "power", "amps": 20, "linked": []}}}'
```

The reply is `{"signed_off":1}`, and the schedule has no more rework. Stop the server with `kill $!`.

## How sure it is

These promises are **proved** of the code that works out houses, schedules and rework, so they hold
for every input:
- Every light has a switch, and every outlet, light and switch is in a room and on a circuit of its
  own house.
- Two options that change the same thing are never accepted together. A buyer gets the changes that
  they chose, and the house is otherwise standard.
- The order in which options are chosen never changes the house, or whether they're accepted.
- Whatever is on record as installed is on the schedule just as it is, or else is listed as rework.
- A sign-off never undoes work that was recorded from a later version.
- Choosing options never changes a lot's standard plan, or an option that the buyer keeps.

The proofs stop at the database. Saving and loading, the JSON of replies, who may call each route,
and requests that race or are retried are **only tested**. The proofs also cover only the work that's
on record, and a [late report](#late-reports) can leave that different from the walls.

[What's proved and what's tested](#whats-proved-and-whats-tested) has the full account.

## Using the API

NOTES.md has the finer rules that this page leaves out.

### Routes

Each route takes a bearer token, apart from `GET /healthz`. Anyone who's signed in may read all but the
accounts.

| Route | Who | What it does |
|-|-|-|
| `GET /accounts` | admin | Lists each account's `id`, `name`, `role`, and `has_token`, which says whether a token for it works now |
| `POST /accounts` | admin | Adds `{name, role}`. A role is `estimator`, `sales`, `electrician` or `admin` |
| `POST`, `DELETE /accounts/:id/token` | admin | Replaces or revokes the account's token. Account 1's is `ADMIN_TOKEN`, so change that and restart |
| `PUT /house-types/:code` | estimator | Sets `{name, standard}`, as in examples/cottage.json. Takes `?revision=N` |
| `PUT`, `DELETE /house-types/:code/options/:option` | estimator | Sets `{name, changes}`, or withdraws the option. `PUT` takes `?revision=N` |
| `GET /house-types`, `/house-types/:code` | | The latest revision, or `?revision=N` |
| `POST /lots` | estimator | Adds `{lot, house_type, is_mirrored}`, on the latest revision |
| `PUT /lots/:lot/design` | estimator | Moves it to `{version, house_type, revision, is_mirrored}` |
| `PUT /lots/:lot/options` | sales | Sets the whole choice, `{version, options}` |
| `GET /lots`, `/lots/:lot`, `/lots/:lot/versions` | | Lots, and who changed one when |
| `GET /lots/:lot/schedule` | | The circuits, each room's points, and the open rework |
| `GET /lots/:lot/preview?option=a&option=b` | | The schedule and rework, or the clashes, of a choice that isn't saved |
| `POST /lots/:lot/cables` | electrician | Records `{version, rooms}` as wired |
| `POST /lots/:lot/finished-rework` | electrician | Signs off the rework on `{version, points}`, which may also have `was` |
| `GET /lots/:lot/finished-rework` | | What has been signed off |

A refusal has an `error`, and may have a `code`, the thing that it's `about`, and `clashes`, each
with a `kind`, the `options` to blame and a `message`. A list has up to 100 `items`, or `?limit=N`,
and a `next` to send as `?after=`. On every route but `/healthz`, a query parameter that the route
doesn't take gets 400, with an `error` that names it, and nothing is changed. A write that's repeated
with the same `Idempotency-Key` gets its first reply, except for a new token.

### Revisions and versions

To set a house type or an option, add `?revision=N` with the revision that you read. If that isn't the
latest, you get 409 `stale_revision`, unless what you sent is already in force. **If it's absent or
empty, your edit replaces the plan or the option, and can undo someone else's with no warning.**

To change a lot, send the version that you were looking at. You get 409 `stale_version` if it's no
longer the latest.

An electrician sends the version that they worked from, which may be an old one. If that cables a
point which a later version has already put somewhere else, the second one is a *spare*. It's listed
as rework to remove, and signed off, under a label such as `kettle@kitchen`. A sign-off gets 409
`old_sheet` if a later version has worked on the point, by cables or by another sign-off.

### Plans and options

A *point* is an outlet, a light or a switch. Its place is measured from its room's left or right
wall as seen from the street, from the front wall and from the floor. An option's changes each have
an `action`:

| Action | Its other fields |
|-|-|
| `add_room`, `alter_room` | `code`, `room` |
| `add_circuit`, `alter_circuit` | `code`, `circuit` |
| `add_point`, `alter_point` | `code`, `point` |
| `move_point` | `code`, `to` |
| `remove_room`, `remove_circuit`, `remove_point` | `code` |
| `connect`, `disconnect` | `switch`, `light` |
| `swap_fitting` | `from`, `to`, and `room` unless it's for the whole house |

### Finish packs

A finish pack is an option that swaps one fitting for another, with changes like this:

    {"action": "swap_fitting", "from": "Double", "to": "Chrome double", "room": "kitchen"}

Swaps are made after all of the chosen options' other changes, and don't clash with them. Each point
whose fitting is exactly `from`, in the room where it has ended up, gets `to`, which has to differ. A
point is swapped once at most, and a room's swap beats one for the whole house. On the schedule, a
point's `finish` is the option that swapped it, and its `option` is the one that added, moved or
altered it. Rework goes by the final fitting, and not by `finish`.
- Two swaps from one fitting, both for the whole house or for one room, are a `same_thing` clash.
- A chosen option that only has swaps, and gives no point its fitting, is a `no_effect` clash. That's
  reported once there's no other.
- A swap's `from` has to be the fitting of a point that's standard, or that some option adds or
  alters. Its `room` has to be standard, or added by some option. Any edit of the house type that
  would break that gets 422 `bad_option`, with a `misfit`, `about` an option that has such a swap.

### Options that are newer than a lot

An option is on sale as soon as it's added. So a choice or a preview may have the options of the
lot's own revision, and the *newer* ones that its house type has gained since.
- The lot stays on its revision, so no later edit of the standard plan or of its older options comes
  with the sale.
- The buyer gets a newer option as it stands when they choose it. They keep it like that, even if
  it's edited or withdrawn, until they drop it or an estimator moves the lot to a revision that has it.
  Once it's dropped, it can only be chosen again as it then stands.
- It has to fit the lot's own standard plan alone. If it doesn't, or it was withdrawn before it was
  chosen, it gets 422 `not_offered`. So does a new design whose plan it doesn't fit, or another house
  type's that lacks it.

It's also only sold if it passes three checks, which compare the lot's standard plan with the latest:
1. Each standard circuit that it adds or alters a point on has the same amps in both.
2. Each of its swaps that matches a point in the latest plan matches one in the lot's.
3. Each room, circuit or point that it alters is the same in both.

If an option that's on sale fails one, or doesn't fit, it gets 422 `not_offered`, and the `error` says
that an estimator has to move the lot first. One that's already sold isn't checked against the
latest plan again, by a choice or a new design.

**What those checks can't see:**
- Which plan the option was drawn for. If a circuit goes up to 40 amps for a cooker and then back to
  20, the cooker is sold on 20. And a harmless option is refused if its circuit has changed.
- Loads, or what a fitting needs. Nothing knows that a cooker takes 40 amps.
- Other options. A swap that's only for their points isn't checked, nor are the amps that they set.
- How many points a swap matches. One is enough, though the latest plan may have more.
- Moves, removals and links, or a changed room that a point is added to. Those only have to fit, so
  an option that only moves a point is sold even if that point or its circuit has since changed.

### Jobs that change

Someone else's report can change a job without making a new version. An `add` becomes a `move` once
the point is cabled in another room. So a sign-off may say which job was done, with a `was` that maps
any of its points to the `was` of that rework item, or to null for an `add`:

    {"version": 2, "points": ["tv"], "was": {"tv": null}}

- An entry that differs from the record gets 409 `job_changed`, `about` that point.
- So does a point with no entry, unless it's a spare, if what's installed for it was reported after
  the signed version was made.
- An entry for a point that isn't being signed off gets 400.

After `job_changed`, read the schedule again, do the job that it lists now, and send its `was`.

### Late reports

A report names its version, and doesn't say when its work was done. So a late report is taken for
new work on an old sheet, and the record can then differ from the walls, with the wrong rework or
none. **To avoid that, report work in the order that it was done.** These are the cases:
- Cables by an old version put back a point that a later one took out. If the report was only late,
  the point is recorded though it's gone.
- Cables by a version from before a garage was chosen make the garage's points rework, even if it
  was chosen before any work began.
- Once cables are recorded by a version without some room, that room's own are refused, and its
  points have to be signed off as rework by the version that has them.
- A sign-off is refused if a later version has worked on the point. If it left a cable somewhere
  else, no rework lists that. Nor is a cable on record if its sign-off got `job_changed`.

### Limits

- A code is 1 to 40 lower-case letters, digits and hyphens.
- A plan may have 5,000 rooms, circuits, points and links in all.
- Each revision may have 200 options, with 5,000 changes among them. A lot with newer options may
  have more.
- Circuits' loads aren't checked.

## Running it for real

Set `DATABASE_URL` and an `ADMIN_TOKEN` of at least 16 bytes, and run the program by itself. It
listens on `HOST` and `PORT`, which are 127.0.0.1 and 8080 by default, and `HOSTS` lists the names
that it answers to. It migrates the database as it starts.

### Upgrading from an earlier build

Several copies can share a database, but an earlier build isn't always safe beside this one. You can
tell how old a build is by the migrations in its src/database.stet.

| If it lacks | What to do, and why |
|-|-|
| `confirm_earlier_cables` | Stop it before you start this one. Cables that it recorded after that migration had run wouldn't count as work on the points that they found on record. |
| `add_finish` | Stop it before you add a swap, since it can't read a revision that has one. |
| `add_newer_options` | Stop it before you sell a newer option, since it refuses a lot's newer options. |
| `add_reported_in` | Until you stop it, it doesn't check for changed jobs, or compare plans before a sale. |

## What's proved and what's tested

`stet prove --thorough` checks the proofs, and `stet test --thorough --scripts` runs the tests.

### Proved of houses
- A house is checked each time that it's built or loaded, and the check passes exactly when every
  light has a switch, every link joins a switch to a light, and every point has its room and its
  circuit in that house.
- Offered options are accepted exactly when each change but a swap fits the standard plan, no two
  changes name the same thing, the result passes that check, and each option that only has swaps
  changes some point's fitting.
- Before its swaps, the house has every other chosen change. It's standard in every other way,
  except that a removed point's links go with it. A mirror image only exchanges left and right.
- Each point that a chosen swap matches gets the winning swap's fitting, with its option as the
  finish. No other point has a finish, and swaps change nothing else.
- The order in which options are chosen never changes the house, or whether they're accepted. Nor
  does an accepted house depend on the order in which they were defined, or their changes listed.
  That those two orders change no refusal is only tested.

### Proved of edits and sales
- An edit of a house type that names a revision is only saved if that's the one that was read as the
  latest.
- No revision is saved with a swap whose `from` or `room` is nowhere in its plan or in its options'
  other changes.
- A lot is offered a newer option exactly when its changes, apart from swaps, fit the lot's plan
  alone, and the lot has either bought it, or it's on sale and passes the three checks.
- With just that option, each point that it adds or alters gets the same amps when it's sold as it
  would on the latest plan.
- A choice never changes the lot's standard plan, its revision's own options, or a newer option that
  the buyer keeps.
- A change to a lot is only saved if the caller named its latest version.
- Choosing options changes nothing else about the lot.
- A new design keeps the lot's list of options. What each of them does can change, since the lot gets
  the new revision's option wherever that has the same code.
- The house that's sent to be saved is built from the lot's revision, its options and its mirroring.
  A preview asks the same code for its house, with the options that it was sent.

### Proved of schedules
- A schedule has each circuit and room once, and each point once, in its own room, all in order. A
  point has its own details, exactly the switches or lights that it's linked to, the chosen option
  that added, moved or altered it, and its finish. Every light shows a switch.
- A point is `installed` exactly when it's on record just as it's wanted, `to_install` when it's
  missing from a room that awaits cables, and `rework` when the same schedule has an item for it.
- There's one rework item for each installed point that isn't wanted just as it is, even if only its
  fitting or switching has changed, and one for each point that's missing from a room that no longer
  awaits cables. There are no others. Each has the right action, what's installed and what's wanted.

### Proved of electricians' reports
- Cables are accepted exactly when each room is on the reported version and awaits them, and none of
  its points has rework to sign off first by that version. Those rooms then stop awaiting cables, and
  so does any room that the version lacks. Its other rooms stay as they were.
- Cables record just the points that aren't on record in those places, and change no installed
  point. If a point is already installed elsewhere, the new one is a spare, which is always rework.
  That a spare's label is unused is checked on every call.
- Cables count as work, by the reported version, on every point that it has in their rooms, even one
  that was on record. Apart from those and their spares, they count as work on no point.
- A sign-off is accepted exactly when each of its points has rework by the reported version, has had
  no work by a later one, and passes the rules in "Jobs that change". It makes those points match,
  records that version, and changes no other point. Once either kind of report has worked on a point,
  no older version can sign it off.
- What a sign-off takes out is the `was` that it sent. If it sent none, it's a spare, or else what
  every schedule of the signed version listed as that job's `was`. This takes it that each report
  knows the lot's latest version, which is only tested.

### Where the proofs stop
The proofs take what's read from the database as right, such as the lot's latest version, the newer
options that it has bought and those that are on sale. They don't see which rows are written, or that
the routes for schedules, previews, cables and sign-offs pass on the right lot's data, and show or
save the answer.

### Checked by the database and the compiler
The database checks these at each commit, whoever writes:
- A saved light has a link, and a new link joins a switch to a light. A point's room and circuit are
  in its own lot's copy.
- Revisions, lots' versions and their copies, and records of finished rework are never edited or
  deleted. Nothing is added to a copy once it's saved, and a lot is always at its latest version. So
  a lot's house only changes by a new version of that lot.
- An installed point is never edited, nor deleted without a new record of finished rework. A room
  that has stopped awaiting cables never starts again. The record that cables found a point already
  installed is never deleted, or put back to an older version.
- The first admin has no token but `ADMIN_TOKEN`.

The compiler checks that each table about house types, lots or work has one module that may write it,
as package.stet lists.

### Only tested
- A good request is saved and loads again, and a refused choice saves nothing.
- A request reads and writes only its own lot's rows.
- Work that an earlier build recorded is given the right version, and the right time of its report.
- Replies have the right JSON, a refusal gives the right reason, and a clash blames the right options.
- The latest revision's options are put on sale, and a preview answers as the choice would.
- Each role can only do its own job, and the list of accounts gives no token away.
- No route ignores a query parameter.
- The rules still hold when requests race or are retried.

The tests try every set of a sample's eleven options, and every set of five of those and four finish
packs in opposite orders. They send a write that breaks each of the database's rules, and run the
largest design on the built server.

Other tests are random. Histories of two lots and their house type run against a model of the walls,
which predicts each report's outcome and the open rework. Edits and sales run against a model of
which edit of each option a lot has. Edits from old and new revisions check that none that was saved
is lost.
