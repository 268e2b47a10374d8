// Jobs that someone else's report changes before they're signed off.
import tasks
import server/test_db
import /src/main
import ./helpers/outcomes { expect_refused, outcome }
import ./helpers/printouts { rework }
import ./helpers/requests { choose, schedule, sign_off, was_entry, wire }
import ./helpers/setups { with_cottage_lot }

with main

// Runs the scene with lot a, and options that move the kettle or add a tv.
fn with_jobs(scene: fn()) {
  with_cottage_lot(["island", "hall-kettle", "hall-tv", "kitchen-tv"], scene)
}

fn expect_only_move(point: Str, from_room: Str) {
  sheet = schedule("a")
  expect rework(sheet) == ["move {point}"] and sheet.text_at("rework.0.was.at.room") == from_room
}

// Returns the `was` to send for the first rework item that lot a has now.
fn first_job() -> Text {
  sheet = schedule("a")
  was_entry(sheet.text_at("rework.0.point"), sheet.json_at("rework.0.was"))
}

fn ask_for_kettle_in_wired_hall() {
  expect wire("a", 1, ["hall"]).status() == 200
  expect choose("a", 1, ["hall-kettle"]).int_at("version") == 2
  expect rework(schedule("a")) == ["add kettle"]
}

test "signing off an add doesn't drop an outlet that has since been cabled in another room" {
  with_jobs(() => {
    ask_for_kettle_in_wired_hall()
    expect wire("a", 1, ["kitchen"]).status() == 200

    before = test_db.read_rows()
    expect_refused(sign_off("a", 2, ["kettle"]), :job_changed, about: "kettle")
    expect_refused(
      sign_off("a", 2, ["kettle"], was: `{"kettle": null}`),
      :job_changed,
      about: "kettle",
    )
    expect sign_off("a", 2, ["kettle"], was: `{"pendant": null}`).status() == 400
    expect test_db.read_rows() == before
    expect_only_move("kettle", from_room: "kitchen")

    expect sign_off("a", 2, ["kettle"], was: first_job()).status() == 200
    expect rework(schedule("a")) == []
  })
}

test "signing off an add doesn't drop an outlet that another sign-off has since put in" {
  with_jobs(() => {
    expect wire("a", 1, ["hall", "kitchen"]).status() == 200
    expect choose("a", 1, ["hall-tv"]).int_at("version") == 2
    expect choose("a", 2, ["kitchen-tv"]).int_at("version") == 3
    expect sign_off("a", 2, ["tv"]).status() == 200

    expect_refused(sign_off("a", 3, ["tv"]), :job_changed, about: "tv")
    expect_only_move("tv", from_room: "hall")
  })
}

test "a move isn't signed off once its point has been moved somewhere else" {
  with_jobs(() => {
    expect wire("a", 1, ["hall", "kitchen"]).status() == 200
    expect choose("a", 1, ["hall-kettle"]).int_at("version") == 2
    expect choose("a", 2, ["island"]).int_at("version") == 3
    standard_outlet = first_job()
    expect sign_off("a", 2, ["kettle"]).status() == 200

    expect_refused(sign_off("a", 3, ["kettle"]), :job_changed, about: "kettle")
    expect_refused(
      sign_off("a", 3, ["kettle"], was: standard_outlet),
      :job_changed,
      about: "kettle",
    )
    expect_only_move("kettle", from_room: "hall")
  })
}

test "an add that's signed off before the other room's cables leaves a spare, which needs no was" {
  with_jobs(() => {
    ask_for_kettle_in_wired_hall()
    added = if each(false, true) { `{"kettle": null}` } else { `{}` }
    expect sign_off("a", 2, ["kettle"], was: added).status() == 200
    expect wire("a", 1, ["kitchen"]).status() == 200
    expect rework(schedule("a")) == ["remove kettle@kitchen"]

    spare: List<Text> = ["kettle@kitchen"]
    expect_refused(
      sign_off("a", 2, spare, was: `{"kettle@kitchen": null}`),
      :job_changed,
      about: spare[0],
    )
    expect sign_off("a", 2, spare).status() == 200
  })
}

test "a changed job is the last reason to refuse a sign-off, and then none of it is recorded" {
  with_jobs(() => {
    ask_for_kettle_in_wired_hall()
    expect choose("a", 2, ["hall-kettle", "hall-tv"]).int_at("version") == 3
    expect wire("a", 1, ["kitchen"]).status() == 200
    expect outcome(sign_off("a", 1, ["kettle"], was: `{"kettle": null}`)) == "no_rework"
    expect outcome(sign_off("a", 3, ["kettle", "pendant"])) == "no_rework"
    expect_refused(sign_off("a", 3, ["tv", "kettle"]), :job_changed, about: "kettle")

    line = schedule("a").json_at("rework.1.was")
    expect_refused(sign_off("a", 3, ["tv"], was: was_entry("tv", line)), :job_changed, about: "tv")
    kettles = was_entry("kettle", line)
    expect sign_off("a", 3, ["tv", "kettle"], was: kettles).int_at("signed_off") == 2
    expect outcome(sign_off("a", 2, ["kettle"], was: kettles)) == "old_sheet"
  })
}

test "cables that race with a choice are on its first schedule, or else stop its sign-off" {
  with_jobs(() => {
    expect wire("a", 1, ["hall"]).status() == 200
    seen = simulate(only: [], () => tasks.map_index(2, i => {
      if i == 0 { return outcome(wire("a", 1, ["kitchen"])) }
      expect choose("a", 1, ["hall-kettle"]).status() == 200
      schedule("a").text_at("rework.0.action")
    }))

    expect seen[0] == "done"
    if seen[1] == "add" {
      expect_refused(sign_off("a", 2, ["kettle"]), :job_changed, about: "kettle")
    }
  })
}

test "an add and another room's cables that come at once leave the other outlet as rework" {
  with_jobs(() => {
    ask_for_kettle_in_wired_hall()
    outcomes = simulate(only: [], () => tasks.map_index(2, i => {
      outcome(if i == 0 { wire("a", 1, ["kitchen"]) } else { sign_off("a", 2, ["kettle"]) })
    }))

    if outcomes == ["done", "done"] {
      expect rework(schedule("a")) == ["remove kettle@kitchen"]
    } else {
      expect outcomes == ["done", "job_changed"]
      expect_only_move("kettle", from_room: "kitchen")
    }
  })
}
