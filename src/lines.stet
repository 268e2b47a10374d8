// What a schedule tells an electrician about each point.
import json { Json }
import sql { Row }
import ./plan { Amps, Code, Floor, House, Kind, Name, Spot }

// All that decides how a point is wired, so a change to any of it after the cable is in is rework.
// `linked` has a light's switches, or a switch's lights, in order.
pub data Line is Json, Row {
  kind: Kind,
  fitting: Name,
  floor: Floor,
  at: Spot,
  circuit: Code,
  amps: Amps,
  linked: List<Code>,
}

pub fn of(house: House) -> Map<Code, Line> {
  claim every code: Code { result.has(code) == house.plan.points.has(code) }
  claim every code, point in house.plan.points {
    result.get(code) is some(line)
      and line.kind == point.kind
      and line.fitting == point.fitting
      and line.at == point.at
      and line.circuit == point.circuit
      and house.plan.rooms.get(point.at.room)?.floor == line.floor
      and house.plan.circuits.get(point.circuit)?.amps == line.amps
  }

  drawn = house.plan
  linked = linked_points(house)
  var lines = Map<Code, Line>()
  for code, point in drawn.points {
    lines[code] = Line {
      kind: point.kind,
      fitting: point.fitting,
      floor: drawn.rooms[point.at.room].floor,
      at: point.at,
      circuit: point.circuit,
      amps: drawn.circuits[point.circuit].amps,
      linked: if linked.get(code) is some(others) { others.sorted() } else { [] },
    }
  }

  lines
}

fn linked_points(house: House) -> Map<Code, List<Code>> {
  var linked = Map<Code, List<Code>>()
  for link in house.plan.links {
    linked.get_or_insert(link.light, []).push(link.switch)
    linked.get_or_insert(link.switch, []).push(link.light)
  }

  linked
}
