// A lot's room-by-room schedule, with its open rework.
import format { Flat }
import json { Json }
import server/db { Tx }
import server/http { SignedIn }
import server/verbs { Verbs }
import ./copies { LotCopy }
import ./lines { Line }
import ./lots { Lot }
import ./plan { Amps, Code, Floor, Name }
import ./site { Item, Site }
import ./work

pub fn add_routes(edit router: http.Router<Text>) {
  router.query("GET /lots/:lot/schedule", show)
  router.query("GET /lots/:lot/preview", preview)
}

// A preview has no `lot`, so that it can't be taken for a version to work from.
data Schedule is Json {
  lot: Lot?,
  circuits: List<CircuitEntry>,
  rooms: List<RoomEntry>,
  rework: List<Item>,
}

data CircuitEntry is Json { code: Code, name: Name, amps: Amps }

data RoomEntry is Json {
  code: Code,
  name: Name,
  floor: Floor,
  awaits_cables: Bool,
  points: List<PointEntry>,
}

type Status = to_install | installed | rework
data PointEntry is Json { code: Code, line: Flat<Line>, option: Code?, status: Status }

// Rooms go by floor and then by code, and all else by code, so equal houses read the same.
fn schedule(lot: Lot?, built: LotCopy, site: Site) -> Schedule {
  claim result.rework == site.rework(lines.of(built.house))

  drawn = built.house.plan
  var rooms = Map<Code, RoomEntry>()
  for code, room in drawn.rooms {
    rooms[code] = RoomEntry {
      code,
      name: room.name,
      floor: room.floor,
      awaits_cables: site.awaits(code),
      points: [],
    }
  }

  wanted = lines.of(built.house)
  for code in wanted.keys().sorted() {
    line = wanted[code]
    status: Status = if site.rework_on(code, wanted) is not none {
      :rework
    } else if site.installed.has(code) {
      :installed
    } else {
      :to_install
    }

    rooms[line.at.room].points.push(PointEntry {
      code,
      line: Flat(line),
      option: built.sources.get(code),
      status,
    })
  }

  circuits = drawn.circuits.map((code, circuit) => {
    CircuitEntry { code, name: circuit.name, amps: circuit.amps }
  })

  Schedule {
    lot,
    circuits: circuits.sorted_by(circuit => circuit.code[..]),
    rooms: rooms.values().sorted_by(room => (room.floor, room.code[..])),
    rework: site.rework(wanted),
  }
}

fn show(_: SignedIn<Text>, edit tx: Tx, lot: Code) -> Schedule {
  current = lots.find(edit tx, lot)
  schedule(current, copies.load(edit tx, current.key()), work.load_site(edit tx, lot))
}

data Trial is http.Query { option: List<Code> = [] }

// Answers as choosing these options would, but saves nothing.
fn preview(_: SignedIn<Text>, edit tx: Tx, lot: Code, trial: Trial) -> Schedule {
  wanted = lots.find(edit tx, lot).with_options(trial.option)
  schedule(none, lots.build(edit tx, wanted), work.load_site(edit tx, lot))
}
