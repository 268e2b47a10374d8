# House wiring option packs

An HTTP service on Postgres that builds each home's wiring schedule from a house type and the
buyer's options. It explains options that clash, and lists rework for changes made after the cables
went in.

## Running it

It needs Postgres 14 or later. `stet build` writes the program to tmp/main.

    export ADMIN_TOKEN=$(openssl rand -hex 16)
    kit/bin/with-database tmp/main &

That serves http://127.0.0.1:8080 on a development database. For a real one, set `DATABASE_URL` and
run the program by itself. It also reads `HOST`, `PORT`, and `HOSTS` for the names it answers to.

## An example

An admin may act in any role, so this uses one token throughout.

    api() { curl -s -w '\n' -H "Authorization: Bearer $ADMIN_TOKEN" -X "$1" "127.0.0.1:8080$2" ${3:+--json "$3"}; }

    # An estimator defines a house type, two options and a mirrored lot.
    api PUT /house-types/cottage @examples/cottage.json
    api PUT /house-types/cottage/options/no-kettle '{"name": "Boiling tap", "changes": [
      {"action": "remove_point", "code": "kettle"}]}'
    api PUT /house-types/cottage/options/island '{"name": "Island", "changes": [
      {"action": "move_point", "code": "kettle", "to":
        {"room": "kitchen", "side": "left", "side_mm": 1800, "front_mm": 2000, "height_mm": 900}}]}'
    api POST /lots '{"lot": "12", "house_type": "cottage", "is_mirrored": true}'

    # Refused: "There's more than one change to point kettle: option island moves point kettle,
    # and option no-kettle removes point kettle."
    api PUT /lots/12/options '{"version": 1, "options": ["island", "no-kettle"]}'

    # The kitchen is wired, and then the buyer wants the island. The schedule lists a move.
    api POST /lots/12/cables '{"version": 1, "rooms": ["kitchen"]}'
    api PUT /lots/12/options '{"version": 1, "options": ["island"]}'
    api GET /lots/12/schedule
    api POST /lots/12/finished-rework '{"version": 2, "points": ["kettle"]}'

## Routes

Each takes a bearer token, apart from `GET /healthz`. Anyone who's signed in may read.

| Route | Who | What it does |
|-|-|-|
| `POST /accounts` | admin | Adds `{name, role}`. A role is `estimator`, `sales`, `electrician` or `admin` |
| `POST`, `DELETE /accounts/:id/token` | admin | Replaces or revokes the account's token |
| `PUT /house-types/:code` | estimator | Sets `{name, standard}`, as in examples/cottage.json |
| `PUT`, `DELETE /house-types/:code/options/:option` | estimator | Sets `{name, changes}`, or withdraws the option |
| `GET /house-types`, `/house-types/:code` | | The latest revision, or `?revision=N` |
| `POST /lots` | estimator | Adds `{lot, house_type, is_mirrored}`, on the latest revision |
| `PUT /lots/:lot/design` | estimator | Moves it to `{version, house_type, revision, is_mirrored}` |
| `PUT /lots/:lot/options` | sales | Sets the whole choice, `{version, options}` |
| `GET /lots`, `/lots/:lot`, `/lots/:lot/versions` | | Lots, and who changed one when |
| `GET /lots/:lot/schedule` | | The circuits, each room's points, and the open rework |
| `GET /lots/:lot/preview?option=a&option=b` | | The schedule and rework, or the clashes, of a choice that isn't saved |
| `POST /lots/:lot/cables` | electrician | Records `{version, rooms}` as wired |
| `POST /lots/:lot/finished-rework` | electrician | Signs off the rework on `{version, points}` |
| `GET /lots/:lot/finished-rework` | | What has been signed off |

Each edit of a house type makes a *revision*, and each change to a lot makes a *version*. To change a
lot, send the version that you were looking at, and get 409 if it's no longer the latest. An
electrician sends the version that they worked from, which may be an old one.

A *point* is an outlet, a light or a switch. Its place is measured from its room's left or right
wall as seen from the street, from the front wall and from the floor. An option's changes each have
an `action`:

| Action | Its other fields |
|-|-|
| `add_room`, `alter_room` | `code`, `room` |
| `add_circuit`, `alter_circuit` | `code`, `circuit` |
| `add_point`, `alter_point` | `code`, `point` |
| `move_point` | `code`, `to` |
| `remove_room`, `remove_circuit`, `remove_point` | `code` |
| `connect`, `disconnect` | `switch`, `light` |

A refusal has an `error`, and may have a `code`, the thing that it's `about`, and `clashes`, each
with a `kind`, the `options` to blame and a `message`. A list has `items`, and a `next` to send as
`?after=`. A write that's repeated with the same `Idempotency-Key` gets its first reply, except for
a new token.

## How sure it is

**Proved,** of the code that works out houses and rework:
- A house is checked each time that it's built or loaded, and the check passes exactly when every
  light has a switch, every link joins a switch to a light, and every point has its room and its
  circuit in that house.
- Offered options are accepted exactly when each change fits the standard plan, no two are about
  the same thing, and the result passes that check. The house then has every chosen change, and is
  standard in every other way. A mirror image only swaps left and right.
- The same options make the same house, or are refused, in any order.
- An installed point is either wanted just as it is, or has a rework item. So has a point that's
  missing from a room that no longer awaits cables. No item is for a point that's already right.
- Recording cables changes no installed point, and a sign-off changes only its own.

**Checked by the database** at each commit: a saved light has a link, a point's room and circuit are
in its own lot's copy, and an installed point is never edited, nor deleted without a record of
finished rework.

**Only tested:** saving and loading, the schedule's layout and its lists of linked points, which
options a clash blames, roles, lots staying apart from each other and from later revisions, and
requests that race or are retried. The tests include every set of a sample's eleven options, random
histories against a model of the walls, and the largest design on the built server.
