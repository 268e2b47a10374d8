// Work that an earlier build recorded, which saved less about it.
import server/scenarios { kill, start, wait }
import /src/main
import /src/samples { move, remove, spot }
import ./helpers/outcomes { expect_refused, outcome }
import ./helpers/plain_sql { commit }
import ./helpers/requests {
  add_lot, admin, change_design, choose, latest_revision, put_option, sign_off, wire,
}
import ./helpers/setups {
  waver_over_kettle, with_cottage_lot, with_two_story_lots, with_wired_kitchen,
}

with main

// Leaves the rows as a build without confirmed_point would have, and has the server fill that
// again.
fn upgrade() {
  kill()
  commit([
    "alter table confirmed_point disable trigger user",
    "delete from confirmed_point",
    "alter table confirmed_point enable trigger user",
    "delete from st_step where name = 'confirm_earlier_cables'",
  ])

  start([])
}

test "earlier cables count by their own version, even once the points that they added are reworked" {
  with_wired_kitchen(() => {
    waver_over_kettle()
    wired_by = each(2, 4)
    expect wire("a", wired_by, ["hall"]).status() == 200
    if each(false, true) {
      expect change_design("a", 4, latest_revision(), is_mirrored: true).status() == 200
      expect sign_off("a", 5, ["pendant", "door-switch"]).status() == 200
    }

    upgrade()
    expect outcome(sign_off("a", 3, ["kettle"])) == if wired_by == 4 { "old_sheet" } else { "done" }
  })
}

// The only point that the landing's cables add is the fridge, which had been taken out.
test "a point that's found on record in a second room counts by the later cables, old build or new" {
  with_two_story_lots(() => {
    _ = put_option(admin(), "bar", [move("kettle", spot("hall")), remove("fridge")])
    _ = put_option(admin(), "loft", [
      move("kettle", spot("landing")),
      move("fridge", spot("landing")),
      move("up", spot("hall")),
    ])
    _ = change_design("1", 1, latest_revision())
    _ = wire("1", 2, ["kitchen"])
    _ = choose("1", 2, ["bar"])
    expect sign_off("1", 3, ["kettle", "fridge"]).status() == 200
    expect wire("1", 3, ["hall"]).int_at("installed") == 2
    _ = choose("1", 3, ["loft"])
    expect sign_off("1", 4, ["kettle"]).status() == 200
    _ = choose("1", 4, ["no-kettle"])
    _ = choose("1", 5, ["loft"])
    expect wire("1", 6, ["landing"]).int_at("installed") == 1

    if each(false, true) { upgrade() }
    expect outcome(sign_off("1", 5, ["kettle"])) == "old_sheet"
  })
}

test "an earlier build's work counts as reported after a version by the times that it saved" {
  with_cottage_lot(["island", "hall-kettle"], () => {
    _ = add_lot("b")
    expect wire("a", 1, ["hall"]).status() == 200 and wire("b", 1, ["kitchen"]).status() == 200
    wait(1s)
    for lot in ["a", "b"] { expect choose(lot, 1, ["hall-kettle"]).status() == 200 }
    wait(1s)
    expect wire("a", 1, ["kitchen"]).status() == 200
    wait(1s)
    expect choose("a", 2, ["island"]).status() == 200
    commit([
      "alter table installed_point disable trigger user",
      "update installed_point set reported_in = null",
      "alter table installed_point enable trigger user",
    ])

    expect_refused(sign_off("a", 2, ["kettle"]), :job_changed, about: "kettle")
    expect sign_off("a", 3, ["kettle"]).status() == 200
    expect sign_off("b", 2, ["kettle"]).status() == 200
  })
}
