// What a schedule tells an electrician about each point.
import json { Json }
import sql { Row }
import ./plan { Amps, Code, Floor, House, Kind, Link, Name, Spot }

// All that decides how a point is wired, so a change to any of it after the cable is in is rework.
// `linked` has a light's switches, or a switch's lights, in order.
pub data Line is Json, Row {
  kind: Kind,
  fitting: Name,
  floor: Floor,
  at: Spot,
  circuit: Code,
  amps: Amps,
  linked: List<Code>,
}

pub spec fn are_linked(links: Set<Link>, a: Code, b: Code) -> Bool {
  links.has(Link { switch: a, light: b }) or links.has(Link { switch: b, light: a })
}

// The codes are in order, and none is there twice.
pub spec fn is_ascending(codes: [Code]) -> Bool {
  every i in 1..codes.size { codes[i - 1] < codes[i] }
}

pub fn of(house: House) -> Map<Code, Line> {
  claim every code: Code { result.has(code) == house.plan.points.has(code) }
  claim every code, point in house.plan.points {
    result.get(code) is some(line)
      and line.kind == point.kind
      and line.fitting == point.fitting
      and line.at == point.at
      and line.circuit == point.circuit
      and house.plan.rooms.get(point.at.room)?.floor == line.floor
      and house.plan.circuits.get(point.circuit)?.amps == line.amps
  }

  claim every code, line in result {
    every other: Code {
      line.linked.has(other) == are_linked(house.plan.links, code, other)
    }
  }

  // The database returns links in any order, which mustn't look like a change of switching.
  claim every _, line in result { is_ascending(line.linked) }

  drawn = house.plan
  linked = linked_points(house)
  var lines = Map<Code, Line>()
  for code, point in drawn.points {
    lines[code] = Line {
      kind: point.kind,
      fitting: point.fitting,
      floor: drawn.rooms[point.at.room].floor,
      at: point.at,
      circuit: point.circuit,
      amps: drawn.circuits[point.circuit].amps,
      linked: if linked.get(code) is some(others) { others.sorted() } else { [] },
    }
  }

  lines
}

fn linked_points(house: House) -> Map<Code, List<Code>> {
  claim every code: Code, other: Code {
    times_listed(result, code, other) == Int(are_linked(house.plan.links, code, other))
  }

  var linked = Map<Code, List<Code>>()
  for link in house.plan.links {
    invariant every code: Code, other: Code {
      times_listed(linked, code, other) == Int(
        are_linked(house.plan.links, code, other)
          and not _rest.has(Link { switch: code, light: other })
          and not _rest.has(Link { switch: other, light: code })
      )
    }

    linked.get_or_insert(link.light, []).push(link.switch)
    linked.get_or_insert(link.switch, []).push(link.light)
  }

  linked
}

spec fn times_listed(linked: Map<Code, List<Code>>, code: Code, other: Code) -> Int {
  if linked.get(code) is some(others) { others.count_of(other) } else { 0 }
}

// No light is printed without a switch that the electrician can find on the same schedule.
pub proof fn light_shows_a_switch(house: House, printed: Map<Code, Line>, light: Code) {
  require identical(printed, of(house)), printed.get(light)?.kind == :light
  claim not printed[light].linked.is_empty()
  claim every other in printed[light].linked { printed.get(other)?.kind == :switch }

  prove house.plan.points.get(light)?.kind == :light
  prove every link in house.plan.links {
    if link.light == light { printed[light].linked.has(link.switch) }
  }
}
