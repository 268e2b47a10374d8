// Stores the copy of a house that belongs to one version of a lot. A copy is never changed, so an
// electrician can always name the one that they worked from.
import sql { Row }
import server/db { Tx }
import ./access { Planner }
import ./design { BuiltHouse }
import ./plan { Circuit, Code, House, Link, Plan, Point, Room }

pub data Key is Row { lot: Code, version: Int }

data RoomRow is Row { key: Key, code: Code, room: Room }
data CircuitRow is Row { key: Key, code: Code, circuit: Circuit }
data PointRow is Row { key: Key, code: Code, point: Point, option: Code?, finish: Code? }
data LinkRow is Row { key: Key, link: Link }

pub fn save(edit tx: Tx, by: Planner, key: Key, new: BuiltHouse) {
  drawn = new.house.plan
  rooms = drawn.rooms.map((code, room) => RoomRow { key, code, room })
  circuits = drawn.circuits.map((code, circuit) => CircuitRow { key, code, circuit })
  points = drawn.points.map((code, point) => {
    PointRow { key, code, point, option: new.sources.get(code), finish: new.finishes.get(code) }
  })

  links = drawn.links.map(link => LinkRow { key, link })

  _ = tx.insert_all(access.rooms_to_add(by), rooms)
  _ = tx.insert_all(access.circuits_to_add(by), circuits)
  _ = tx.insert_all(access.points_to_add(by), points)
  _ = tx.insert_all(access.links_to_add(by), links)
}

pub fn load(edit tx: Tx, key: Key) -> BuiltHouse {
  Key { lot, version } = key
  rooms =
    tx.all<RoomRow>("select * from {access.rooms()} where lot = {lot} and version = {version}")
  circuits = tx.all<CircuitRow>(
    "select * from {access.circuits()} where lot = {lot} and version = {version}"
  )
  points =
    tx.all<PointRow>("select * from {access.points()} where lot = {lot} and version = {version}")
  links =
    tx.all<LinkRow>("select * from {access.links()} where lot = {lot} and version = {version}")

  drawn = Plan {
    rooms: Map.of(rooms, row => (row.code, row.room)),
    circuits: Map.of(circuits, row => (row.code, row.circuit)),
    points: Map.of(points, row => (row.code, row.point)),
    links: Set.of(links.map(row => row.link)),
  }

  BuiltHouse {
    house: House.of(drawn) catch _ { panic("only a sound house is saved") },
    sources: Map.of_pairs(points.filter_map(row => (row.code, try row.option))),
    finishes: Map.of_pairs(points.filter_map(row => (row.code, try row.finish))),
  }
}
