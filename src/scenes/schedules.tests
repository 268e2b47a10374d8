// What a schedule or a preview shows, before any work is done.
import /src/main
import /src/samples { two_story_plan }
import ./helpers/requests { add_lot, admin, choose, preview, put_plan, schedule }
import ./helpers/setups { with_two_story_lots }

with main

test "a schedule goes room by room, and says which option each point came from" {
  with_two_story_lots(() => {
    _ = choose("1", 1, ["lamp", "heavy"])
    sheet = schedule("1")
    expect sheet.int_at("lot.version") == 2
    expect sheet.json_at("circuits.1") == `{"code":"power","name":"Power","amps":32}`
    expect [0, 1, 2].map(i => sheet.text_at("rooms.{i}.code")) == ["hall", "kitchen", "landing"]
    expect sheet.json_at("rooms.2.points.1.linked") == `["lamp","pendant"]`
    expect sheet.json_at("rooms.2.points.0")
      == `{"code":"lamp","kind":"light","fitting":"white","floor":1,"at":{"room":"landing",`
        + `"side":"left","side_mm":600,"front_mm":0,"height_mm":450},"circuit":"lights","amps":6,`
        + `"linked":["up"],"option":"lamp","status":"to_install"}`
  })
}

test "a room with no points is still on the schedule" {
  with_two_story_lots(() => {
    expect preview("1", ["no-power"]).json_at("rooms.1")
      == `{"code":"kitchen","name":"Kitchen","floor":0,"awaits_cables":true,"points":[]}`
  })
}

test "a mirrored lot has the same schedule, measured from the other side" {
  with_two_story_lots(() => {
    _ = add_lot("3", is_mirrored: true)
    for lot in ["1", "3"] { expect choose(lot, 1, ["island", "garage"]).status() == 200 }
    expect schedule("1").contains(`"left"`)
    expect schedule("3").json_at("rooms")
      == schedule("1").json_at("rooms").replace(`"left"`, `"right"`)
  })
}

test "options give the same schedule in any order, at once or one at a time" {
  with_two_story_lots(() => {
    picks: List<Text> = ["door", "no-down", "lamp", "garage", "heavy"]
    for count in 1..=picks.size { expect choose("1", count, picks[..count]).status() == 200 }
    expect choose("2", 1, picks.reversed()).status() == 200
    for part in ["rooms", "circuits", "lot.options"] {
      expect schedule("1").json_at(part) == schedule("2").json_at(part)
    }
  })
}

test "a lot's schedule doesn't change with another lot, or with its house type" {
  with_two_story_lots(() => {
    before = schedule("2").body
    expect choose("1", 1, ["no-power", "brass"]).status() == 200

    var plan = two_story_plan()
    plan.points["fridge"].fitting = "steel"
    expect put_plan(admin(), plan).status() == 200
    expect schedule("2").body == before
  })
}

test "a preview shows the schedule or the clashes, and saves nothing" {
  with_two_story_lots(() => {
    trial = preview("1", ["lamp", "garage"])
    expect preview("1", ["lamp", "no-up"]).text_at("code") == "clash"
    expect choose("1", 1, ["garage", "lamp"]).int_at("version") == 2
    expect trial.json_at("rooms") == schedule("1").json_at("rooms")
  })
}
