// A small house, for all of the tests.
import ./options { Change, Move, Named, NamedPoint }
import ./plan { Circuit, Code, Kind, Link, Millimeters, Plan, Point, Room, Spot }

pub fn spot(room: Code, side_mm: Millimeters = 600) -> Spot {
  Spot { room, side: :left, side_mm, front_mm: 0, height_mm: 450 }
}

pub fn point(kind: Kind, room: Code, circuit: Code) -> Point {
  Point { kind, fitting: "white", circuit, at: spot(room) }
}

pub fn link(switch: Code, light: Code) -> Link { Link { switch, light } }

// The hall's light has a switch in the hall, and another on the landing.
pub fn cottage() -> Plan {
  Plan {
    rooms: Map.of_pairs([
      ("landing", Room { name: "Landing", floor: 1 }),
      ("kitchen", Room { name: "Kitchen", floor: 0 }),
      ("hall", Room { name: "Hall", floor: 0 }),
    ]),
    circuits: Map.of_pairs([
      ("power", Circuit { name: "Power", amps: 20 }),
      ("lights", Circuit { name: "Lights", amps: 6 }),
    ]),
    points: Map.of_pairs([
      ("kettle", point(:outlet, "kitchen", "power")),
      ("fridge", point(:outlet, "kitchen", "power")),
      ("pendant", point(:light, "hall", "lights")),
      ("up", point(:switch, "landing", "lights")),
      ("down", point(:switch, "hall", "lights")),
    ]),
    links: Set.of([link("up", "pendant"), link("down", "pendant")]),
  }
}

pub fn add(code: Code, kind: Kind, room: Code, circuit: Code) -> Change {
  :add_point(NamedPoint { code, point: point(kind, room, circuit) })
}

pub fn move(code: Code, to: Spot) -> Change { :move_point(Move { code, to }) }
pub fn remove(code: Code) -> Change { :remove_point(Named { code }) }
