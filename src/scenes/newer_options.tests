// Selling a lot options that its house type has gained since the lot's own revision.
import json
import tasks
import server/scenarios { Reply }
import server/test_db
import /src/main
import /src/options { NamedPoint }
import /src/plan { Point }
import /src/samples { move, remove, spot, swap_fitting }
import ./helpers/outcomes { clashes, expect_no_effect, expect_refused, outcome }
import ./helpers/printouts { points_of, printout, rework }
import ./helpers/requests {
  add_lot, admin, change_design, choose, delete_option, hire, latest_revision, offer, preview,
  put_house_type, redraw, schedule, wire, withdraw,
}
import ./helpers/setups {
  offer_cottage_options, outlet, readme_cottage, with_cottage, with_cottage_lot,
}

with main

// Edits the option, which starts with a Double.
fn make_toaster_single() {
  offer("toaster", [:add_point(outlet("toaster", "Single", "kitchen"))])
}

// Returns all that can be read about a lot's house and its versions.
fn readings(lot: Str) -> List<Text> {
  ["", "/versions", "/schedule"].map(path => admin().get("/lots/{lot}{path}").body)
}

fn expect_needs_move(option: Str, reply: Reply) {
  expect_refused(reply, :not_offered, about: option)
  expect reply.text_at("error").contains("an estimator has to move the lot first")
}

// Tries a choice by version 1, whose preview has to get the same refusal.
fn refusal_of(lot: Str, chosen: [Text]) -> Reply {
  before = test_db.read_rows()
  trial = preview(lot, chosen)
  refused = choose(lot, 1, chosen)
  expect trial.status() == refused.status() and trial.body == refused.body
  expect test_db.read_rows() == before
  refused
}

// Runs the scene with README.md's cottage and options, a mirrored lot 12, a lot 13, and three
// options that were added after those.
fn with_newer_options(scene: fn()) {
  with_cottage(["no-kettle", "island"], () => {
    expect add_lot("12", is_mirrored: true).status() == 201 and add_lot("13").status() == 201

    as_added = readings("12") + readings("13")
    offer_cottage_options(["toaster", "hall-kettle", "chrome-outlets"])
    expect readings("12") + readings("13") == as_added
    scene()
  })
}

test "sales sell a newer option with an older one, in one version of just that lot" {
  with_newer_options(() => {
    next_door = readings("13")
    expect choose("12", 1, ["toaster", "island"], hire("sam", :sales)).body == `{"version":2}`
    points = points_of("12")
    expect points["toaster"].option == "toaster" and points["toaster"].wiring.at.side == "right"
    expect points["kettle"].option == "island"

    history = admin().get("/lots/12/versions")
    expect history.int_at("items.size") == 2 and history.int_at("items.1.made_by") == 2
    expect admin().get("/lots/12").body
      == `{"lot":"12","version":2,"house_type":"cottage","revision":3,"is_mirrored":true,`
        + `"options":["island","toaster"]}`
    expect readings("13") == next_door
  })
}

test "a preview takes newer options and finish packs, and saves nothing" {
  with_newer_options(() => {
    before = test_db.read_rows()
    trial = preview("13", ["toaster", "chrome-outlets"])
    for code in ["kettle", "toaster"] {
      entry = printout(trial).points[code]
      expect entry.wiring.fitting == "Chrome double" and entry.finish == "chrome-outlets"
    }

    expect test_db.read_rows() == before
    expect choose("13", 1, ["toaster", "chrome-outlets"]).status() == 200
    expect schedule("13").json_at("rooms") == trial.json_at("rooms")
  })
}

test "a newer option clashes like any other" {
  with_newer_options(() => {
    refused = refusal_of("13", ["hall-kettle", "island"])
    expect_refused(refused, :clash)
    expect clashes(refused) == ["same_thing: hall-kettle, island"]
    expect_no_effect(["chrome-outlets"], refusal_of("13", ["chrome-outlets", "no-kettle"]))
  })
}

test "a newer option in a wired room is rework, until it's dropped" {
  with_newer_options(() => {
    expect wire("13", 1, ["kitchen"]).status() == 200
    expect choose("13", 1, ["toaster"]).status() == 200
    expect rework(schedule("13")) == ["add toaster"]
    expect points_of("13")["kettle"].status == "installed"
    expect choose("13", 2, []).int_at("version") == 3
    expect rework(schedule("13")) == []
  })
}

test "a newer option is sold as it stands, and not if it's withdrawn or another house type's" {
  with_newer_options(() => {
    make_toaster_single()
    withdraw("hall-kettle")
    expect put_house_type(readme_cottage, code: "villa").status() == 200
    sauna = `{"name": "Sauna", "changes": []}`
    expect admin().put("/house-types/villa/options/sauna", sauna).status() == 200

    for option in ["hall-kettle", "sauna"] {
      refused = refusal_of("13", [option])
      expect_refused(refused, :not_offered, about: option)
      expect refused.text_at("error") == "revision 3 doesn't offer that option"
    }

    expect choose("13", 1, ["toaster"]).int_at("version") == 2
    expect points_of("13")["toaster"].wiring.fitting == "Single"
  })
}

test "a newer option can't be chosen by a stale version" {
  with_newer_options(() => {
    expect choose("13", 1, ["island"]).int_at("version") == 2
    before = readings("13")
    stale = choose("13", 1, ["toaster"])
    expect_refused(stale, :stale_version)
    expect readings("13") == before
    expect choose("13", 2, ["toaster"]).int_at("version") == 3
  })
}

test "an estimator can turn over a lot that has a newer option" {
  with_newer_options(() => {
    expect choose("12", 1, ["toaster", "island"]).status() == 200
    revision = admin().get("/lots/12").int_at("revision")
    expect change_design("12", 2, revision, by: hire("ann", :estimator)).int_at("version") == 3
    expect admin().get("/lots/12").json_at("options") == `["island","toaster"]`
    expect points_of("12")["toaster"].wiring.at.side == "left"
  })
}

test "a newer option brings no other edit with it, and the lot is still offered its own options" {
  with_newer_options(() => {
    _ = choose("13", 1, ["island"])
    _ = wire("13", 2, ["kitchen", "hall"])
    dimmed = readme_cottage.replace("One-gang", "Dimmer")
    expect put_house_type(dimmed).status() == 200
    offer("island", [move("kettle", spot("kitchen", 2_500))])
    withdraw("no-kettle")

    expect choose("13", 2, ["island", "toaster"]).status() == 200
    expect rework(schedule("13")) == ["add toaster"]
    expect choose("13", 3, ["no-kettle", "toaster"]).status() == 200
    expect rework(schedule("13")) == ["remove kettle", "add toaster"]
  })
}

test "a buyer keeps a newer option as it was sold, until they drop it" {
  with_newer_options(() => {
    _ = choose("13", 1, ["toaster"])
    make_toaster_single()
    _ = choose("12", 1, ["toaster"])
    is_withdrawn = each(false, true)
    if is_withdrawn { withdraw("toaster") }

    expect choose("13", 2, ["toaster"]).int_at("version") == 2  // Nothing has changed.
    for (lot, fitting) in [("13", "Double"), ("12", "Single")] {
      expect printout(preview(lot, ["toaster"])).points["toaster"].wiring.fitting == fitting
      expect choose(lot, 2, ["toaster", "hall-kettle"]).status() == 200
      expect change_design(lot, 3, 3, is_mirrored: lot == "13").int_at("version") == 4
      expect points_of(lot)["toaster"].wiring.fitting == fitting
    }

    expect choose("13", 4, []).status() == 200
    again = choose("13", 5, ["toaster"])
    if is_withdrawn {
      expect_refused(again, :not_offered, about: "toaster")
    } else {
      expect points_of("13")["toaster"].wiring.fitting == "Single"
    }
  })
}

test "a newer option that needs a newer plan isn't offered until the lot is moved to that" {
  with_newer_options(() => {
    redrawn = readme_cottage.replace("door-switch", "dimmer").replace(`"lights"`, `"lamps"`)
    expect put_house_type(redrawn).status() == 200
    offer("late", [each(move("dimmer", spot("hall")), samples.add("tv", :outlet, "hall", "lamps"))])

    expect_needs_move("late", refusal_of("13", ["late", "toaster"]))
    expect change_design("13", 1, latest_revision()).status() == 200
    expect choose("13", 2, ["late", "toaster"]).status() == 200
  })
}

test "a new design keeps a newer option, unless its revision has one with that code" {
  with_newer_options(() => {
    _ = choose("13", 1, ["toaster"])
    make_toaster_single()
    is_withdrawn = each(false, true)
    if is_withdrawn { withdraw("toaster") }

    expect change_design("13", 2, latest_revision()).int_at("version") == 3
    expect points_of("13")["toaster"].wiring.fitting
      == if is_withdrawn { "Double" } else { "Single" }
  })
}

test "a new design is refused if it can't offer an option, even though the latest revision can" {
  with_newer_options(() => {
    _ = choose("12", 1, ["island", "toaster"])
    expect_refused(change_design("12", 2, 1), :not_offered, about: "island")

    _ = choose("13", 1, ["toaster"])
    before = readings("13")
    expect put_house_type(readme_cottage, code: "villa").status() == 200
    expect_refused(change_design("13", 2, 1, house_type: "villa"), :not_offered, about: "toaster")
    expect readings("13") == before
  })
}

test "a lot isn't moved to a plan that its newer option doesn't fit" {
  with_newer_options(() => {
    _ = choose("13", 1, ["toaster"])
    withdraw("toaster")
    rewired = readme_cottage.replace("power", "sockets")
    expect put_house_type(rewired).status() == 200
    expect_refused(change_design("13", 2, latest_revision()), :not_offered, about: "toaster")
  })
}

test "a newer option that's withdrawn as it's chosen is either kept or never sold" {
  with_newer_options(() => {
    before = readings("13")
    outcomes = simulate(only: [], () => tasks.map_index(2, i => {
      if i == 0 { return outcome(choose("13", 1, ["toaster"])) }
      outcome(delete_option("toaster"))
    }))

    if outcomes == ["done", "done"] {
      expect choose("13", 2, ["toaster", "island"]).int_at("version") == 3
    } else {
      expect outcomes == ["not_offered", "done"] and readings("13") == before
    }
  })
}

// ## Options that were drawn on another plan

test "a cooker isn't sold onto a weaker circuit than the latest plan has" {
  with_cottage_lot([], () => {
    redraw(plan => plan.circuits["power"].amps = 40)
    offer("cooker", [:add_point(outlet("cooker", "40 A cooker", "kitchen"))])
    offer("shaver", [samples.add("shaver", :outlet, "hall", "lights")])

    expect_needs_move("cooker", refusal_of("a", ["cooker"]))
    expect choose("a", 1, ["shaver"]).int_at("version") == 2
    expect change_design("a", 2, 4).status() == 200
    expect choose("a", 3, ["cooker", "shaver"]).int_at("version") == 4
    expect points_of("a")["cooker"].wiring.amps == 40
  })
}

test "a buyer keeps an option whose circuit has changed since it was sold" {
  with_cottage_lot([], () => {
    offer_cottage_options(["toaster"])
    expect choose("a", 1, ["toaster"]).int_at("version") == 2
    redraw(plan => plan.circuits["power"].amps = 40)
    offer("no-kettle", [remove("kettle")])

    expect choose("a", 2, ["toaster", "no-kettle"]).int_at("version") == 3
    expect points_of("a")["toaster"].wiring.amps == 20
    expect change_design("a", 3, 1, is_mirrored: true).int_at("version") == 4
    expect admin().get("/lots/a").json_at("options") == `["no-kettle","toaster"]`
  })
}

test "a finish pack isn't sold if a swap is for a fitting that only the latest plan has" {
  with_cottage_lot([], () => {
    redraw(plan => plan.points["kettle"].fitting = "Twin")
    switches = swap_fitting("One-gang", "Chrome one-gang")
    offer("chrome", [swap_fitting("Twin", "Chrome twin"), switches])
    offer("tv", [:add_point(outlet("tv", "Twin", "hall"))])
    offer("switches", [switches])

    expect_needs_move("chrome", refusal_of("a", ["chrome"]))
    expect_needs_move("chrome", refusal_of("a", ["chrome", "tv"]))
    expect choose("a", 1, ["switches", "tv"]).int_at("version") == 2
  })
}

test "a finish pack isn't sold if a swap is for a room that only the latest plan has" {
  with_cottage_lot([], () => {
    renamed = readme_cottage.replace(`"kitchen"`, `"diner"`)
    expect put_house_type(renamed).status() == 200
    offer("chrome", [swap_fitting("Double", "Chrome double", "diner")])
    expect_needs_move("chrome", refusal_of("a", ["chrome"]))
  })
}

test "an option that alters a point isn't sold if the plan has since moved that point" {
  with_cottage_lot([], () => {
    redraw(plan => plan.points["kettle"].at = spot("hall"))
    offer("usb", [:alter_point(outlet("kettle", "USB", "hall"))])
    pendant = admin().get("/house-types/cottage").json_at("standard.points.pendant")
    batten = Point { ..json.decode<Point>(pendant), fitting: "Batten" }
    offer("batten", [:alter_point(NamedPoint { code: "pendant", point: batten })])

    expect_needs_move("usb", refusal_of("a", ["usb"]))
    expect choose("a", 1, ["batten"]).int_at("version") == 2
    expect points_of("a")["kettle"].wiring.at.room == "kitchen"
  })
}

test "an option that only moves a point is sold, and brings no later edit of that point" {
  with_cottage_lot([], () => {
    redraw(plan => {
      plan.points["kettle"].fitting = "Twin"
      plan.circuits["power"].amps = 40
    })

    offer_cottage_options(["hall-kettle"])

    expect choose("a", 1, ["hall-kettle"]).int_at("version") == 2
    kettle = points_of("a")["kettle"].wiring
    expect kettle.at.room == "hall" and kettle.fitting == "Double" and kettle.amps == 20
  })
}
