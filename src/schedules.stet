// A lot's room-by-room schedule, with its open rework.
import format { Flat }
import json { Json }
import server/db { Tx }
import server/http { SignedIn }
import server/verbs { Verbs }
import ./copies
import ./design { BuiltHouse }
import ./lines { Line }
import ./lots { Lot }
import ./plan { Amps, Circuit, Code, Floor, Name, Plan, Room }
import ./site { Item, Label, Site }
import ./work

pub fn add_routes(edit router: http.Router<Text>) {
  router.query("GET /lots/:lot/schedule", show)

  // A preview needs as much time as the choice would.
  router.with(http.Options { cpu: 5s }, group => group.query("GET /lots/:lot/preview", preview))
}

fn show(_: SignedIn<Text>, edit tx: Tx, lot: Code) -> Schedule {
  current = lots.find(edit tx, lot)
  schedule(current, copies.load(edit tx, current.key()), work.load_site(edit tx, lot))
}

data Trial is http.Query { option: List<Code> = [] }

// Answers as choosing these options would, but saves nothing.
fn preview(_: SignedIn<Text>, edit tx: Tx, lot: Code, trial: Trial) -> Schedule {
  claim before lots.build(_, occasion, wanted) {
    any lots.find(_, code) returned found {
      code == lot and occasion == :choice(found) and wanted == found.with_options(trial.option)
    }
  }

  current = lots.find(edit tx, lot)
  (built, _) = lots.build(edit tx, :choice(current), current.with_options(trial.option))
  schedule(none, built, work.load_site(edit tx, lot))
}

// ## The whole schedule

// A preview has no `lot`, so that it can't be taken for a version to work from.
data Schedule is Json {
  lot: Lot?,
  circuits: List<CircuitEntry>,
  rooms: List<RoomEntry>,
  rework: List<Item>,
}

data CircuitEntry is Json { code: Code, name: Name, amps: Amps }

data RoomEntry is Json {
  code: Code,
  name: Name,
  floor: Floor,
  awaits_cables: Bool,
  points: List<PointEntry>,
}

type Status = to_install | installed | rework

data PointEntry is Json {
  code: Code,
  line: Flat<Line>,
  option: Code?,
  finish: Code?,
  status: Status,
}

// Rooms go by floor and then by code, and all else by code, so equal houses read the same.
fn schedule(lot: Lot?, built: BuiltHouse, site: Site) -> Schedule {
  claim result.lot == lot
  claim result.rework == site.rework(lines.of(built.house))
  claim lists_circuits(result.circuits, built.house.plan)
  claim lists_rooms(result.rooms, built.house.plan, site)
  claim every room in result.rooms { lists_points(room, lines.of(built.house), built, site) }

  wanted = lines.of(built.house)
  points = point_entries(wanted, built, site)
  rooms = room_entries(built.house.plan, site, points)
  prove every room in rooms { lists_points(room, wanted, built, site) } by {
    room_has_its_points(room, points, wanted, built, site)
  }

  Schedule { lot, circuits: circuit_entries(built.house.plan), rooms, rework: site.rework(wanted) }
}

// Nothing that's in the walls is left off the page. It's shown as installed, just as it is, or
// it's listed as rework.
pub proof fn installed_point_is_accounted_for(
  lot: Lot?,
  built: BuiltHouse,
  site: Site,
  point: Label,
) {
  claim if site.installed.get(point) is some(fitted) and schedule(lot, built, site) returns page {
    (any item in page.rework { item.point == point and item.was == fitted.line })
      or any room in page.rooms {
        any entry in room.points {
          entry.code == point and entry.line.value == fitted.line and entry.status == :installed
        }
      }
  }

  prove if built.house.plan.points.get(point) is some(drawn) {
    built.house.plan.rooms.has(drawn.at.room)
  }
}

// A point is marked as rework in its room exactly when the same page has an item for it.
pub proof fn status_agrees_with_rework(lot: Lot?, built: BuiltHouse, site: Site) {
  claim if schedule(lot, built, site) returns page {
    every room in page.rooms {
      every entry in room.points {
        (entry.status == :rework) == any item in page.rework { item.point == entry.code }
      }
    }
  }

  prove if schedule(lot, built, site) returns page {
    every room in page.rooms {
      every entry in room.points {
        (entry.status == :rework) == site.needs_rework(entry.code, lines.of(built.house))
      }
    }
  }
}

// ## Circuits

// Each of the plan's circuits is there once, in order.
spec fn lists_circuits(entries: [CircuitEntry], drawn: Plan) -> Bool {
  (every code, _ in drawn.circuits {
    any entry in entries { entry.code == code }
  })
    and (every entry in entries {
      drawn.circuits.get(entry.code) == Circuit { name: entry.name, amps: entry.amps }
    })
    and every i in 1..entries.size { entries[i - 1].code < entries[i].code }
}

fn circuit_entries(drawn: Plan) -> List<CircuitEntry> {
  claim lists_circuits(result, drawn)

  circuits = drawn.circuits.map((code, circuit) => {
    CircuitEntry { code, name: circuit.name, amps: circuit.amps }
  })

  circuits.sorted_by(circuit => circuit.code[..])
}

// ## Rooms

// Each of the plan's rooms is there once, in order.
spec fn lists_rooms(entries: [RoomEntry], drawn: Plan, site: Site) -> Bool {
  (every code, _ in drawn.rooms {
    any entry in entries { entry.code == code }
  })
    and (every entry in entries {
      drawn.rooms.get(entry.code) == Room { name: entry.name, floor: entry.floor }
        and entry.awaits_cables == site.awaits(entry.code)
    })
    and every i in 1..entries.size {
      (entries[i - 1].floor, entries[i - 1].code) < (entries[i].floor, entries[i].code)
    }
}

fn room_entries(drawn: Plan, site: Site, points: [PointEntry]) -> List<RoomEntry> {
  claim lists_rooms(result, drawn, site)
  claim every room in result {
    identical(room.points, points.filter(point => point.line.value.at.room == room.code))
  }

  by_room = points.group_by(point => point.line.value.at.room)
  rooms = drawn.rooms.map((code, room) => RoomEntry {
    code,
    name: room.name,
    floor: room.floor,
    awaits_cables: site.awaits(code),
    points: by_room.get(code) else [],
  })

  rooms.sorted_by(room => (room.floor, room.code[..]))
}

// ## Points

// The room has each of its own points once, in order, and no others.
spec fn lists_points(
  room: RoomEntry,
  wanted: Map<Code, Line>,
  built: BuiltHouse,
  site: Site,
) -> Bool {
  (every code, line in wanted {
    if line.at.room == room.code {
      any entry in room.points { entry.code == code }
    }
  })
    and (every entry in room.points {
      entry.line.value.at.room == room.code and entry.is_accurate(wanted, built, site)
    })
    and every i in 1..room.points.size { room.points[i - 1].code < room.points[i].code }
}

proof fn room_has_its_points(
  room: RoomEntry,
  points: [PointEntry],
  wanted: Map<Code, Line>,
  built: BuiltHouse,
  site: Site,
) {
  require every code, _ in wanted {
    any entry in points { entry.code == code }
  }

  require every entry in points { entry.is_accurate(wanted, built, site) }
  require points.strictly_sorted((a, b) => a.code < b.code)
  require identical(room.points, points.filter(point => point.line.value.at.room == room.code))
  claim lists_points(room, wanted, built, site)
}

// A point that's neither installed as it's wanted, nor waiting for the first cables, is rework.
spec fn PointEntry.is_accurate(
  self,
  wanted: Map<Code, Line>,
  built: BuiltHouse,
  site: Site,
) -> Bool {
  line = @line.value
  wanted.get(@code) == line
    and @option == built.sources.get(@code)
    and @finish == built.finishes.get(@code)
    and (@status == :installed) == (site.installed.get(@code)?.line == line)
    and (@status == :to_install) == (not site.installed.has(@code) and site.awaits(line.at.room))
}

fn point_entries(wanted: Map<Code, Line>, built: BuiltHouse, site: Site) -> List<PointEntry> {
  claim every code, _ in wanted {
    any entry in result { entry.code == code }
  }

  claim every entry in result { entry.is_accurate(wanted, built, site) }
  claim result.strictly_sorted((a, b) => a.code < b.code)

  wanted.keys().sorted().map(code => {
    status: Status = if site.rework_on(code, wanted) is not none {
      :rework
    } else if site.installed.has(code) {
      :installed
    } else {
      :to_install
    }

    PointEntry {
      code,
      line: Flat(wanted[code]),
      option: built.sources.get(code),
      finish: built.finishes.get(code),
      status,
    }
  })
}
