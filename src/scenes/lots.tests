// Adding lots, choosing their options and moving them to other designs.
import json
import tasks
import /src/main
import /src/samples { remove }
import ./helpers/outcomes { expect_refused }
import ./helpers/printouts { rework }
import ./helpers/requests {
  add_lot, admin, change_design, choose, hire, latest_revision, put_house_type, put_option,
  schedule, wire,
}
import ./helpers/setups { readme_cottage, with_cottage_lot, with_two_story_lots }

with main

test "sales staff pick a lot's options, and each choice is a version" {
  with_two_story_lots(() => {
    sam = hire("sam", :sales)
    expect choose("1", 1, ["lamp", "island", "lamp"], sam).int_at("version") == 2
    expect choose("1", 1, ["island", "lamp"], sam).int_at("version") == 2  // Nothing has changed.
    expect sam.get("/lots/1").json_at("options") == `["island","lamp"]`
    expect sam.get("/lots").int_at("items.size") == 2
    expect sam.get("/lots").json_at("items.1.options") == "[]"

    history = sam.get("/lots/1/versions")
    expect history.int_at("items.size") == 2 and history.int_at("items.1.made_by") == 2
    expect choose("3", 1, [], sam).status() == 404
    expect add_lot("1").text_at("code") == "lot_exists"
  })
}

test "options that clash, or aren't offered, are explained and change nothing" {
  with_two_story_lots(() => {
    refused = choose("1", 1, ["no-kettle", "lamp", "island"])
    expect_refused(refused, :clash)
    expect refused.json_at("clashes.0.options") == `["island","no-kettle"]`
    expect choose("1", 1, ["no-up", "no-down"]).text_at("clashes.0.kind") == "no_switch"
    expect choose("1", 1, ["sauna"]).text_at("about") == "sauna"
    expect admin().get("/lots/1").int_at("version") == 1
  })
}

test "of two people who change a lot at once, one is told to look again" {
  with_two_story_lots(() => {
    picks: List<Text> = ["no-up", "no-down"]
    statuses = tasks.map_index(2, i => choose("1", 1, [picks[i]]).status())
    expect statuses.sorted() == [200, 409]
    winner = picks[if statuses[0] == 200 { 0 } else { 1 }]
    expect admin().get("/lots/1").json_at("options") == json.encode([winner])
  })
}

test "a lot stays on its revision until an estimator moves it, and keeps its options then" {
  with_two_story_lots(() => {
    _ = put_option(admin(), "no-fridge", [remove("fridge")])
    expect choose("2", 1, ["no-fridge"]).int_at("version") == 2
    expect admin().get("/lots/2").int_at("revision") == latest_revision() - 1
    expect change_design("1", 1, latest_revision()).int_at("version") == 2
    expect choose("1", 2, ["no-fridge"]).int_at("version") == 3

    _ = admin().delete("/house-types/cottage/options/no-fridge")
    expect change_design("1", 3, latest_revision()).text_at("about") == "no-fridge"
    expect change_design("1", 3, latest_revision() + 1).text_at("code") == "no_such_design"
  })
}

test "a lot that's moved to another house type keeps its options, and only what differs is rework" {
  with_cottage_lot(["hall-kettle"], () => {
    expect choose("a", 1, ["hall-kettle"]).int_at("version") == 2
    expect wire("a", 2, ["hall", "kitchen"]).status() == 200
    expect put_house_type(readme_cottage.replace("Double", "USB"), code: "villa").status() == 200
    option = admin().get("/house-types/cottage").json_at("options.hall-kettle")
    expect admin().put("/house-types/villa/options/hall-kettle", option).status() == 200

    expect change_design("a", 2, 2, house_type: "villa").int_at("version") == 3
    sheet = schedule("a")
    expect sheet.json_at("lot.options") == `["hall-kettle"]` and rework(sheet) == ["alter kettle"]
    for (part, fitting) in [("was", "Double"), ("now", "USB")] {
      expect sheet.text_at("rework.0.{part}.fitting") == fitting
      expect sheet.text_at("rework.0.{part}.at.room") == "hall"
    }
  })
}

test "a design that names a stale version is only accepted if it's in force already" {
  with_cottage_lot([], () => {
    for _ in 0..2 {
      mirrored = change_design("a", 1, 1, is_mirrored: true)
      expect mirrored.status() == 200 and mirrored.int_at("version") == 2
    }

    expect_refused(change_design("a", 1, 1, is_mirrored: false), :stale_version)
    expect admin().get("/lots/a/versions").int_at("items.size") == 2
  })
}

test "a lot of an unknown house type isn't added" {
  with_cottage_lot([], () => {
    expect_refused(add_lot("99", house_type: "manor"), :no_such_design)
    for path in ["", "/versions", "/schedule", "/preview", "/finished-rework"] {
      expect admin().get("/lots/99{path}").status() == 404
    }
  })
}
