// Recording cables, and listing and signing off rework.
import tasks
import server/scenarios { kill, start }
import /src/main { with_server }
import /src/samples { add, link, move, remove, spot, two_story_plan }
import ./helpers/outcomes { expect_refused, outcome }
import ./helpers/printouts { rework }
import ./helpers/requests {
  add_lot, admin, change_design, choose, hire, latest_revision, offer, preview, put_option,
  put_plan, schedule, sign_off, was_entry, wire,
}
import ./helpers/setups {
  waver_over_kettle, with_cottage, with_cottage_lot, with_two_story_lots, with_wired_kitchen,
}

with main

test "a change after the cables are in is rework, until an electrician signs it off" {
  with_two_story_lots(() => {
    eli = hire("eli", :electrician)
    expect wire("1", 1, ["kitchen", "landing"], eli).int_at("installed") == 3
    expect rework(preview("1", ["no-kettle"])) == ["remove kettle"]
    _ = choose("1", 1, ["no-kettle", "lamp", "brass"])
    kill()
    start([])

    sheet = schedule("1")
    expect rework(sheet) == ["remove kettle", "add lamp", "alter up"]
    expect sheet.text_at("rework.0.was.at.room") == "kitchen"
    expect [0, 1, 2].map(i => sheet.text_at("rooms.{i}.points.0.status"))
      == ["to_install", "installed", "rework"]
    expect [0, 1].map(i => sheet.json_at("rooms.{i}.awaits_cables")) == ["true", "false"]
    expect rework(schedule("2")) == []

    expect sign_off("1", 2, ["kettle", "up"], by: eli).int_at("signed_off") == 2
    expect rework(schedule("1")) == ["add lamp"]
    finished = eli.get("/lots/1/finished-rework")
    expect finished.int_at("items.size") == 2 and finished.int_at("items.0.done_by") == 2
    expect finished.json_at("items.0.was") == sheet.json_at("rework.0.was")
  })
}

test "a point in a room that's gone is still listed, and so is a house that's turned over" {
  with_two_story_lots(() => {
    _ = choose("1", 1, ["garage"])
    _ = wire("1", 2, ["garage", "landing"])
    _ = choose("1", 2, [])
    expect rework(schedule("1")) == ["remove charger"]
    _ = change_design("1", 3, latest_revision(), is_mirrored: true)
    expect rework(schedule("1")) == ["remove charger", "move up"]
  })
}

test "a light that's given another switch is rework, and so are both switches" {
  with_cottage([], () => {
    offer("far-switch", [
      add("far-switch", :switch, "kitchen", "lights"),
      :connect(link("far-switch", "pendant")),
      :disconnect(link("door-switch", "pendant")),
    ])
    expect add_lot("a").status() == 201 and wire("a", 1, ["hall", "kitchen"]).status() == 200
    expect choose("a", 1, ["far-switch"]).status() == 200

    sheet = schedule("a")
    expect rework(sheet) == ["alter door-switch", "alter pendant", "add far-switch"]
    expect sheet.json_at("rework.0.now.linked") == "[]"
    expect sheet.json_at("rework.1.now.linked") == `["far-switch"]`
  })
}

test "a point that's installed while the buyer drops it is rework, whichever comes first" {
  with_two_story_lots(() => {
    statuses = simulate(only: [], () => tasks.map_index(2, i => {
      if i == 0 {
        choose("1", 1, ["no-kettle"]).status()
      } else {
        wire("1", 1, ["kitchen"]).status()
      }
    }))

    expect statuses == [200, 200]
    expect rework(schedule("1")) == ["remove kettle"]
  })
}

test "electricians who report at once don't undo or repeat each other's work" {
  with_two_story_lots(() => {
    rooms: List<Text> = ["hall", "kitchen", "kitchen"]
    expect tasks.map_index(3, i => wire("1", 1, [rooms[i]]).status()).sorted() == [200, 200, 409]
    expect [0, 1, 2].map(i => schedule("1").json_at("rooms.{i}.awaits_cables"))
      == ["false", "false", "true"]

    _ = choose("1", 1, ["island"])
    expect tasks.map_index(2, _ => sign_off("1", 2, ["kettle"]).status()).sorted() == [200, 409]
    expect admin().get("/lots/1/finished-rework").int_at("items.size") == 1
  })
}

test "a report that's partly wrong records nothing" {
  with_two_story_lots(() => {
    expect wire("1", 1, ["kitchen", "attic"]).text_at("about") == "attic"
    expect wire("1", 2, ["kitchen"]).text_at("code") == "no_such_version"
    expect wire("1", 1, []).status() == 400 and wire("3", 1, ["hall"]).status() == 404
    expect wire("1", 1, ["kitchen"]).int_at("installed") == 2

    _ = choose("1", 1, ["island"])
    expect sign_off("1", 2, ["kettle", "fridge"]).text_at("about") == "fridge"
    expect rework(schedule("1")) == ["move kettle"]
  })
}

test "a sign-off has to name a version that the lot has" {
  with_cottage_lot([], () => {
    for version in [0, 2] {
      expect_refused(sign_off("a", version, ["kettle"]), :no_such_version)
    }
  })
}

test "a retry signs off once, even if a reply is lost" {
  with_two_story_lots(() => {
    _ = wire("1", 1, ["kitchen"])
    _ = choose("1", 1, ["island"])
    eli = admin().with_header("idempotency-key", "k")
    _ = simulate(only: [:lost_reply], () => sign_off("1", 2, ["kettle"], by: eli))
    expect sign_off("1", 2, ["kettle"], by: eli).int_at("signed_off") == 1
    expect admin().get("/lots/1/finished-rework").int_at("items.size") == 1
  })
}

// ## Reports by old sheets

test "a point that's moved and then removed is gone, whichever is reported first" {
  with_server(() => {
    _ = put_plan(admin(), two_story_plan())
    _ = put_option(admin(), "island", [move("kettle", spot("kitchen", 2_000))])
    _ = put_option(admin(), "no-kettle", [remove("kettle")])
    _ = add_lot("1")
    _ = wire("1", 1, ["kitchen"])
    _ = choose("1", 1, ["island"])
    _ = choose("1", 2, ["no-kettle"])

    versions = each([2, 3], [3, 2])
    outcomes = simulate(only: [], () => tasks.map_index(2, i => outcome(sign_off("1", versions[i], [
      "kettle",
    ]))))
    by_version = if versions[0] == 2 { outcomes } else { outcomes.reversed() }
    is_moved = by_version[0] == "done"
    expect by_version == if is_moved { ["done", "job_changed"] } else { ["old_sheet", "done"] }
    if is_moved {
      island = was_entry("kettle", schedule("1").json_at("rework.0.was"))
      expect sign_off("1", 3, ["kettle"], was: island).status() == 200
    }

    expect rework(schedule("1")) == []
    expect admin().get("/lots/1/finished-rework").int_at("items.size") == 1 + Int(is_moved)
  })
}

test "an old report that's sent again doesn't put back a point that has since been taken out" {
  with_two_story_lots(() => {
    for lot in ["1", "2"] {
      _ = wire(lot, 1, ["kitchen"])
      _ = choose(lot, 1, ["garage"])
    }

    expect sign_off("1", 2, ["charger"]).status() == 200
    _ = choose("1", 2, [])
    expect sign_off("1", 3, ["charger"]).status() == 200
    _ = choose("1", 3, ["garage"])

    repeat = sign_off("1", 2, ["charger"])
    expect rework(schedule("1")) == ["add charger"]
    expect repeat.text_at("code") == "old_sheet"
    expect sign_off("1", 4, ["charger"]).status() == 200
    expect sign_off("2", 2, ["charger"]).status() == 200

    // It's the latest removal that counts.
    _ = choose("1", 4, [])
    expect sign_off("1", 5, ["charger"]).status() == 200
    expect sign_off("1", 4, ["charger"]).text_at("code") == "old_sheet"
  })
}

test "a point that's cabled in its old room and its new one leaves rework, though reported late" {
  with_server(() => {
    _ = put_plan(admin(), two_story_plan())
    _ = put_option(admin(), "bar", [move("kettle", spot("hall")), remove("fridge")])
    _ = add_lot("1")
    _ = choose("1", 1, ["bar"])
    expect outcome(wire("1", 2, ["hall"])) == "done"
    expect outcome(wire("1", 1, ["kitchen"])) == "done"

    sheet = schedule("1")
    expect sheet.int_at("rework.size") == 2
    for i in 0..2 {
      expect sheet.text_at("rework.{i}.action") == "remove"
      expect sheet.text_at("rework.{i}.was.at.room") == "kitchen"
    }

    fridge = was_entry("fridge", sheet.json_at("rework.0.was"))
    expect sign_off("1", 2, ["fridge", "kettle@kitchen"], was: fridge).int_at("signed_off") == 2
    expect rework(schedule("1")) == []
    expect admin().get("/lots/1/finished-rework").text_at("items.1.point") == "kettle@kitchen"
  })
}

test "a late sign-off doesn't take out a point that its room has since been wired with" {
  with_wired_kitchen(() => {
    waver_over_kettle()
    expect wire("a", 4, ["hall"]).int_at("installed") == 2

    late = sign_off("a", 3, ["kettle"])
    expect_refused(late, :old_sheet, about: "kettle")
    sheet = schedule("a")
    expect rework(sheet) == [] and sheet.text_at("rooms.0.code") == "hall"
    expect sheet.text_at("rooms.0.points.1.code") == "kettle"
    expect sheet.text_at("rooms.0.points.1.status") == "installed"

    expect choose("a", 4, ["no-kettle"]).int_at("version") == 5
    expect rework(schedule("a")) == ["remove kettle"]
    expect sign_off("a", 5, ["kettle"]).status() == 200
    expect rework(schedule("a")) == []
  })
}

test "cables count as work by the version that's reported, and not by the latest" {
  with_wired_kitchen(() => {
    waver_over_kettle()
    expect wire("a", 2, ["hall"]).status() == 200
    expect sign_off("a", 3, ["kettle"]).status() == 200
    expect rework(schedule("a")) == ["add kettle"]
  })
}

test "a room that's wired with a point keeps it, whether an older removal comes first or last" {
  with_wired_kitchen(() => {
    waver_over_kettle()
    outcomes = simulate(only: [], () => tasks.map_index(2, i => {
      outcome(if i == 0 { wire("a", 4, ["hall"]) } else { sign_off("a", 3, ["kettle"]) })
    }))

    expect outcomes == ["done", "old_sheet"] or outcomes == ["done", "done"]
    expect rework(schedule("a")) == []
    expect rework(preview("a", ["no-kettle"])) == ["remove kettle"]
  })
}
