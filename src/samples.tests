// A two-story house and its options, for the tests. It isn't README.md's cottage, which has one
// floor and three points.
import ./design { Design, Pack }
import ./options { Change, Move, Named, NamedCircuit, NamedPoint, NamedRoom, Swap }
import ./plan { Circuit, Code, Kind, Link, Millimeters, Name, Plan, Point, Room, Spot }

pub fn spot(room: Code, side_mm: Millimeters = 600) -> Spot {
  Spot { room, side: :left, side_mm, front_mm: 0, height_mm: 450 }
}

pub fn point(kind: Kind, room: Code, circuit: Code) -> Point {
  Point { kind, fitting: "white", circuit, at: spot(room) }
}

pub fn link(switch: Code, light: Code) -> Link { Link { switch, light } }

// The hall's light has a switch in the hall, and another on the landing.
pub fn two_story_plan() -> Plan {
  Plan {
    rooms: Map.of_pairs([
      ("landing", Room { name: "Landing", floor: 1 }),
      ("kitchen", Room { name: "Kitchen", floor: 0 }),
      ("hall", Room { name: "Hall", floor: 0 }),
    ]),
    circuits: Map.of_pairs([
      ("power", Circuit { name: "Power", amps: 20 }),
      ("lights", Circuit { name: "Lights", amps: 6 }),
    ]),
    points: Map.of_pairs([
      ("kettle", point(:outlet, "kitchen", "power")),
      ("fridge", point(:outlet, "kitchen", "power")),
      ("pendant", point(:light, "hall", "lights")),
      ("up", point(:switch, "landing", "lights")),
      ("down", point(:switch, "hall", "lights")),
    ]),
    links: Set.of([link("up", "pendant"), link("down", "pendant")]),
  }
}

pub fn add(code: Code, kind: Kind, room: Code, circuit: Code) -> Change {
  :add_point(NamedPoint { code, point: point(kind, room, circuit) })
}

pub fn move(code: Code, to: Spot) -> Change { :move_point(Move { code, to }) }
pub fn remove(code: Code) -> Change { :remove_point(Named { code }) }

pub fn swap_fitting(from: Name, to: Name, room: Code? = none) -> Change {
  :swap_fitting(Swap { from, to, room })
}

fn pack(code: Code, take changes: List<Change>) -> (Code, Pack) {
  (code, Pack { name: "An option", changes })
}

// Each of these options fits the plan alone, but many of them clash.
pub fn two_story_design() -> Design {
  Design {
    name: "Cottage",
    standard: two_story_plan(),
    packs: Map.of_pairs([
      pack("island", [move("kettle", spot("kitchen", 2_000))]),
      pack("no-kettle", [remove("kettle")]),
      pack("no-up", [remove("up")]),
      pack("no-down", [remove("down")]),
      pack("door", [add("door", :switch, "hall", "lights"), :connect(link("door", "pendant"))]),
      pack("lamp", [add("lamp", :light, "landing", "lights"), :connect(link("up", "lamp"))]),
      pack("brass", [
        :alter_point(NamedPoint {
          code: "pendant",
          point: Point { ..point(:light, "hall", "lights"), fitting: "brass" },
        }),
      ]),
      pack("heavy", [
        :alter_circuit(NamedCircuit {
          code: "power",
          circuit: Circuit { name: "Power", amps: 32 },
        }),
      ]),
      pack("garage", [
        :add_room(NamedRoom { code: "garage", room: Room { name: "Garage", floor: 0 } }),
        add("charger", :outlet, "garage", "power"),
      ]),
      pack("no-power", [
        :remove_circuit(Named { code: "power" }),
        remove("kettle"),
        remove("fridge"),
      ]),
      pack("bungalow", [:remove_room(Named { code: "landing" }), move("up", spot("kitchen"))]),
    ]),
  }
}

// The same, with four finish packs after its other options.
pub fn two_story_with_finishes() -> Design {
  var design = two_story_design()
  for (code, added) in [
    pack("chrome", [
      swap_fitting("white", "chrome"),
      :alter_room(NamedRoom { code: "hall", room: Room { name: "Lobby", floor: 0 } }),
    ]),
    pack("chrome-landing", [swap_fitting("white", "chrome", "landing")]),
    pack("brass-stairs", [
      swap_fitting("white", "brass", "hall"),
      swap_fitting("white", "brass", "landing"),
    ]),
    pack("gold", [swap_fitting("brass", "gold"), swap_fitting("brass", "gilt", "hall")]),
  ] {
    design.packs[code] = added
  }

  design
}
