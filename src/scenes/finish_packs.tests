// Options that swap fittings.
import tasks
import server/scenarios { Reply }
import /src/main
import /src/options { Change, NamedRoom }
import /src/plan { Name, Room }
import /src/samples { move, spot, swap_fitting }
import ./helpers/outcomes { clashes, expect_no_effect, expect_refused }
import ./helpers/printouts { Entry, Place, points_of, printout, rework }
import ./helpers/requests {
  add_lot, admin, change_design, choose, delete_option, latest_revision, offer, preview,
  put_house_type, put_option, schedule, sign_off, wire, withdraw,
}
import ./helpers/setups { outlet, readme_cottage, with_cottage }

with main

fn garage_with(fitting: Name) -> List<Change> {
  [
    :add_room(NamedRoom { code: "garage", room: Room { name: "Garage", floor: 0 } }),
    :add_point(outlet("bench", fitting, "garage")),
  ]
}

// Runs the scene with README.md's cottage, some options that swap its fittings, and lot a.
fn with_finish_packs(scene: fn()) {
  with_cottage(["island", "no-kettle", "hall-kettle", "toaster", "chrome-outlets"], () => {
    offer("garage", garage_with("Metal"))
    offer("chrome", [
      swap_fitting("Double", "Chrome double"),
      swap_fitting("One-gang", "Chrome one-gang"),
    ])
    offer("steel-kitchen", [swap_fitting("Double", "Steel double", "kitchen")])
    offer("metal", [swap_fitting("Double", "Metal")])
    offer("sealed", [swap_fitting("Metal", "Sealed")])
    expect add_lot("a").status() == 201
    scene()
  })
}

// ## Which points are swapped

test "a swap goes with options that move, add or remove its points" {
  with_finish_packs(() => {
    _ = add_lot("b", is_mirrored: true)
    expect choose("b", 1, ["chrome", "island", "toaster"]).status() == 200
    points = points_of("b")
    expect points["kettle"].wiring.fitting == "Chrome double"
    expect points["kettle"].option == "island"
    expect points["kettle"].wiring.at is Place { side: "right", side_mm: 1_800, .. }
    expect points["toaster"].wiring.fitting == "Chrome double"
    expect points["toaster"].option == "toaster"
    expect points["door-switch"].wiring.fitting == "Chrome one-gang"
    expect points["door-switch"].option is none
    expect points["pendant"].wiring.fitting == "Pendant"
    expect points["pendant"].finish is none
    for code in ["kettle", "toaster", "door-switch"] { expect points[code].finish == "chrome" }

    expect choose("a", 1, ["chrome", "no-kettle"]).status() == 200
  })
}

test "a room's swap beats the whole house's, for the points that end up in that room" {
  with_finish_packs(() => {
    expect choose("a", 1, ["chrome", "steel-kitchen", "toaster", "hall-kettle"]).status() == 200
    points = points_of("a")
    expect points["toaster"].wiring.fitting == "Steel double"
    expect points["toaster"].finish == "steel-kitchen"
    expect points["kettle"].wiring.fitting == "Chrome double"
    expect points["kettle"].finish == "chrome"
    expect points["kettle"].wiring.at.room == "hall"
  })
}

test "one swap's result doesn't feed another" {
  with_finish_packs(() => {
    expect choose("a", 1, ["garage", "metal", "sealed"]).status() == 200
    points = points_of("a")
    expect points["kettle"].wiring.fitting == "Metal" and points["bench"].wiring.fitting == "Sealed"
  })
}

// ## Clashes

test "two swaps of one fitting are one clash, however many points have it" {
  with_finish_packs(() => {
    refused = choose("a", 1, ["chrome", "chrome-outlets", "toaster"])
    expect_refused(refused, :clash)
    expect clashes(refused) == ["same_thing: chrome, chrome-outlets"]
    expect refused.text_at("clashes.0.message").contains("fitting Double in the whole house")
    expect choose("a", 1, ["chrome", "chrome-outlets", "toaster", "sealed"]).body == refused.body

    twice = put_option(admin(), "twice", [swap_fitting("Metal", "A"), swap_fitting("Metal", "B")])
    expect_refused(twice, :bad_option)
    expect twice.text_at("clashes.0.kind") == "same_thing"
  })
}

test "a buyer can't choose or preview a finish that no point would get" {
  with_finish_packs(() => {
    expect_no_effect(["sealed"], choose("a", 1, ["sealed"]))
    expect_no_effect(["steel-kitchen"], choose("a", 1, ["steel-kitchen", "hall-kettle"]))
    expect_no_effect(["chrome-outlets"], choose("a", 1, ["chrome-outlets", "steel-kitchen"]))
    expect_no_effect(["metal", "sealed"], choose("a", 1, ["sealed", "no-kettle", "metal"]))
    expect_no_effect(["sealed"], preview("a", ["metal", "sealed"]))
    expect admin().get("/lots/a").int_at("version") == 1
  })
}

test "a lot isn't moved to a design in which its finish has no effect" {
  with_finish_packs(() => {
    expect choose("a", 1, ["island", "steel-kitchen"]).status() == 200
    offer("island", [move("kettle", spot("hall"))])
    expect_no_effect(["steel-kitchen"], change_design("a", 2, latest_revision()))
    expect admin().get("/lots/a").int_at("version") == 2
  })
}

// ## Defining swaps

fn expect_misfit(about: Str, named: Str, reply: Reply) {
  expect_refused(reply, :bad_option, about)
  expect clashes(reply) == ["misfit: {about}"]
  expect reply.text_at("clashes.0.message").contains("has {named}:")
}

test "a swap has to name a fitting and a room that the plan or some option has" {
  with_finish_packs(() => {
    before = latest_revision()
    for (named, slip) in [
      ("fitting double", swap_fitting("double", "Gold")),
      ("fitting Chrome double", swap_fitting("Chrome double", "Gold")),
      ("room kitchn", swap_fitting("Double", "Gold", "kitchn")),
    ] {
      expect_misfit("gold", named, put_option(admin(), "gold", [slip]))
    }

    expect latest_revision() == before
    offer("sealed-garage", [swap_fitting("Metal", "Sealed", "garage")])
    offer("gold", [swap_fitting("Brass", "Gold"), :alter_point(outlet("kettle", "Brass", "hall"))])
  })
}

test "a slip in a swap is reported along with the option's other clashes" {
  with_finish_packs(() => {
    refused = put_option(admin(), "gold", List.filled(2, swap_fitting("double", "Gold", "kitchn")))
    expect List.filled_by(refused.int_at("clashes.size"), i => refused.text_at("clashes.{i}.kind"))
      == ["misfit", "misfit", "same_thing"]
  })
}

test "no withdrawal, edit or new plan takes away what a swap names" {
  with_finish_packs(() => {
    before = latest_revision()
    expect_misfit("sealed", "fitting Metal", delete_option("garage"))
    expect_misfit("sealed", "fitting Metal", put_option(admin(), "garage", garage_with("Double")))
    expect_misfit("garage", "fitting Tin", put_option(admin(), "garage", [
      swap_fitting("Tin", "A"),
    ]))
    dimmed = readme_cottage.replace("One-gang", "Dimmer")
    expect_misfit("chrome", "fitting One-gang", put_house_type(dimmed))
    expect latest_revision() == before

    offer("sealed", [swap_fitting("Double", "Sealed", "garage")])
    expect_misfit("sealed", "room garage", delete_option("garage"))
    for option in ["sealed", "garage"] { withdraw(option) }
  })
}

test "of a new swap and the withdrawal of what it names, only the first is accepted" {
  with_cottage([], () => {
    offer("garage", garage_with("Metal"))
    statuses = simulate(only: [], () => tasks.map_index(2, i => {
      if i == 0 {
        put_option(admin(), "sealed", [swap_fitting("Metal", "Sealed")]).status()
      } else {
        delete_option("garage").status()
      }
    }))

    expect statuses.sorted() == [200, 422] and latest_revision() == 3
  })
}

test "a swap reads back as it was sent, and a malformed one is refused" {
  with_finish_packs(() => {
    path = "/house-types/cottage/options/gold"
    pack = `{"name":"Gold","changes":[{"action":"swap_fitting","from":"Double","to":"Gilt"},`
      + `{"action":"swap_fitting","from":"Double","to":"double","room":"hall"}]}`
    expect admin().put(path, pack).status() == 200

    // A `room` that's empty or misspelled mustn't be taken for the whole house.
    for (right, wrong) in [("Gilt", "Double"), ("Gilt", ""), ("hall", ""), ("room", "rooms")] {
      expect admin().put(path, pack.replace(right, wrong)).status() == 400
    }

    expect admin().get("/house-types/cottage").json_at("options.gold") == pack
  })
}

test "a swap whose room is null is for the whole house" {
  with_cottage([], () => {
    chrome = `{"name":"Chrome","changes":[`
      + `{"action":"swap_fitting","from":"Double","to":"Chrome","room":null}]}`
    expect admin().put("/house-types/cottage/options/chrome", chrome).status() == 200
    expect admin().get("/house-types/cottage").json_at("options.chrome")
      == chrome.replace(`,"room":null`, "")
    offer("steel", [swap_fitting("Double", "Steel")])
    expect add_lot("a").status() == 201

    refused = choose("a", 1, ["chrome", "steel"])
    expect_refused(refused, :clash)
    expect clashes(refused) == ["same_thing: chrome, steel"]
    expect choose("a", 1, ["chrome"]).int_at("version") == 2
    expect points_of("a")["kettle"].wiring.fitting == "Chrome"
  })
}

// ## Rework

test "a new fitting is rework, and the same fitting from another option isn't" {
  with_finish_packs(() => {
    expect wire("a", 1, ["kitchen"]).status() == 200
    trial = preview("a", ["chrome"])
    expect choose("a", 1, ["chrome"]).int_at("version") == 2
    sheet = schedule("a")
    for part in ["rooms", "rework"] { expect trial.json_at(part) == sheet.json_at(part) }
    expect rework(sheet) == ["alter kettle"]
    expect sheet.text_at("rework.0.was.fitting") == "Double"
    expect sheet.text_at("rework.0.now.fitting") == "Chrome double"
    expect printout(sheet).points["door-switch"].status == "to_install"

    expect sign_off("a", 2, ["kettle"]).status() == 200
    expect choose("a", 2, ["chrome-outlets"]).status() == 200
    expect rework(schedule("a")) == []
    expect points_of("a")["kettle"]
      is Entry { status: "installed", finish: some("chrome-outlets"), .. }
  })
}

test "an installed point that moves out of a swap's room is one item, with both fittings" {
  with_finish_packs(() => {
    expect choose("a", 1, ["steel-kitchen", "toaster"]).int_at("version") == 2
    expect wire("a", 2, ["kitchen"]).status() == 200
    expect choose("a", 2, ["steel-kitchen", "toaster", "hall-kettle"]).status() == 200

    sheet = schedule("a")
    expect rework(sheet) == ["move kettle"]
    expect sheet.text_at("rework.0.was.fitting") == "Steel double"
    expect sheet.text_at("rework.0.was.at.room") == "kitchen"
    expect sheet.text_at("rework.0.now.fitting") == "Double"
    expect sheet.text_at("rework.0.now.at.room") == "hall"
  })
}
