// The house types and lots that scenes start from.
import /src/main { with_server }
import /src/options { Change, NamedPoint }
import /src/plan { Code, Name, Point }
import /src/samples { move, remove, spot, swap_fitting, two_story_plan, two_story_with_finishes }
import ./requests {
  add_lot, admin, choose, offer, put_house_type, put_option, put_plan, sign_off, wire,
}

// ## The two-story house of samples.tests

// Runs the scene with the two-story house, all of its options, and lots 1 and 2.
pub fn with_two_story_lots(scene: fn()) {
  with_server(() => {
    expect put_plan(admin(), two_story_plan()).status() == 200
    for code, pack in two_story_with_finishes().packs {
      expect put_option(admin(), code, pack.changes).status() == 200
    }

    expect add_lot("1").status() == 201 and add_lot("2").status() == 201
    scene()
  })
}

// ## README.md's cottage

pub const readme_cottage: Str = embed "../../../examples/cottage.json"

pub fn outlet(code: Code, fitting: Name, room: Code) -> NamedPoint {
  NamedPoint { code, point: Point { kind: :outlet, fitting, circuit: "power", at: spot(room) } }
}

// The options that a scene can offer by their codes alone.
fn cottage_option(code: Str) -> Change {
  match code {
    "island" => move("kettle", spot("kitchen", 1_800))
    "no-kettle" => remove("kettle")
    "hall-kettle" => move("kettle", spot("hall"))
    "toaster" => :add_point(outlet("toaster", "Double", "kitchen"))
    "hall-tv" => :add_point(outlet("tv", "Double", "hall"))
    "kitchen-tv" => :add_point(outlet("tv", "Double", "kitchen"))
    "chrome-outlets" => swap_fitting("Double", "Chrome double")
    else => panic("the cottage has no such option")
  }
}

pub fn offer_cottage_options(codes: [Text]) {
  for code in codes { offer(code, [cottage_option(code)]) }
}

// Runs the scene with the cottage, these options and no lots.
pub fn with_cottage(options: [Text], scene: fn()) {
  with_server(() => {
    expect put_house_type(readme_cottage).status() == 200
    offer_cottage_options(options)
    scene()
  })
}

// The same, with a lot `a` that was added after the options.
pub fn with_cottage_lot(options: [Text], scene: fn()) {
  with_cottage(options, () => {
    expect add_lot("a").status() == 201
    scene()
  })
}

// Runs the scene with options for the kettle, and lot a's kitchen wired by version 1.
pub fn with_wired_kitchen(scene: fn()) {
  with_cottage_lot(["island", "no-kettle", "hall-kettle"], () => {
    expect wire("a", 1, ["kitchen"]).status() == 200
    scene()
  })
}

// Version 2 moves the kettle to the hall, which is signed off. 3 drops it, and 4 has it back.
pub fn waver_over_kettle() {
  expect choose("a", 1, ["hall-kettle"]).status() == 200
  expect sign_off("a", 2, ["kettle"]).status() == 200
  expect choose("a", 2, ["no-kettle"]).status() == 200
  expect choose("a", 3, ["hall-kettle"]).int_at("version") == 4
}
