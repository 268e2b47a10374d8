// A house's wiring: its rooms, circuits and points, and which switches work which lights.
import json { Json }
import sql { Row }

// What people call a thing, in a plan or in a path. It has one spelling, so two codes that look
// the same are the same.
pub type Code = Text where is_code(it), "must be 1 to 40 lower-case letters, digits and hyphens"

pub fn is_code(text: Str) -> Bool {
  1 <= text.size <= 40 and text.bytes.all(byte => byte is 'a'..='z' | '0'..='9' | '-')
}

pub type Name = Text where 1 <= it.char_count() <= 100
pub type Floor = Int where -9 <= it <= 99
pub type Amps = Int where 1 <= it <= 1_000
pub type Millimeters = Int where 0 <= it <= 100_000

pub data Room is Json, Row { name: Name, floor: Floor }
pub data Circuit is Json, Row { name: Name, amps: Amps }

pub type Side = left | right
pub Side is Json
pub Side is Row

// A place in a room, measured from one of its side walls, its front wall and its floor. Left and
// right are as seen from the street.
pub data Spot is Json, Row {
  room: Code,
  side: Side,
  side_mm: Millimeters,
  front_mm: Millimeters,
  height_mm: Millimeters,
}

pub type Kind = outlet | light | switch
pub Kind is Json
pub Kind is Row

// Anything that a cable runs to.
pub data Point is Json, Row { kind: Kind, fitting: Name, circuit: Code, at: Spot }

pub data Link is Json, Row { switch: Code, light: Code }

// Any plan at all, such as an estimator's draft. See `House` for one that can be built.
pub data Plan is Json {
  rooms: Map<Code, Room>,
  circuits: Map<Code, Circuit>,
  points: Map<Code, Point>,
  links: Set<Link>,
}

// ## What makes a plan sound

pub spec fn is_sound(plan: Plan) -> Bool {
  has_homes(plan) and has_real_links(plan) and has_switches(plan)
}

// Every point is in a room, and on a circuit, of the same plan.
spec fn has_homes(plan: Plan) -> Bool {
  every _, point in plan.points {
    plan.rooms.has(point.at.room) and plan.circuits.has(point.circuit)
  }
}

// Every link runs from a switch of the plan to a light of the plan.
spec fn has_real_links(plan: Plan) -> Bool {
  every link in plan.links {
    plan.points.get(link.switch) is some(from)
      and from.kind == :switch
      and plan.points.get(link.light) is some(to)
      and to.kind == :light
  }
}

spec fn has_switches(plan: Plan) -> Bool {
  every code, point in plan.points {
    if point.kind == :light {
      any link in plan.links { link.light == code }
    }
  }
}

pub type Fault =
  | no_room(point: Code, room: Code)
  | no_circuit(point: Code, circuit: Code)
  | broken_link(Link)
  | no_switch(light: Code)

fn Plan.is_real(self, link: Link) -> Bool {
  @points.get(link.switch)?.kind == :switch and @points.get(link.light)?.kind == :light
}

// Lists all that's wrong with the plan.
pub fn Plan.faults(self) -> List<Fault> {
  claim result.is_empty() == is_sound(self)

  var faults = List<Fault>(), switched = Set<Code>()
  for link in @links {
    invariant every code in switched {
      any other in @links { other.light == code }
    }

    invariant faults.is_empty() == every other in @links { _rest.has(other) or @is_real(other) }
    invariant if faults.is_empty() {
      every other in @links { _rest.has(other) or switched.has(other.light) }
    }

    if @is_real(link) { switched.add(link.light) } else { faults.push(:broken_link(link)) }
  }

  for code, point in @points {
    invariant faults.is_empty()
      == (has_real_links(self) and every other, done in @points {
        _rest.has(other)
          or (@rooms.has(done.at.room)
            and @circuits.has(done.circuit)
            and (done.kind != :light or switched.has(other)))
      })

    if not @rooms.has(point.at.room) { faults.push(:no_room(code, point.at.room)) }
    if not @circuits.has(point.circuit) { faults.push(:no_circuit(code, point.circuit)) }
    if point.kind == :light and not switched.has(code) { faults.push(:no_switch(code)) }
  }

  faults
}

// ## Houses

// A plan that can be built. Only these are saved for a lot, or made into a schedule.
pub type House { pub readonly plan: Plan }
  claim is_sound(@plan)

pub data Unsound { faults: List<Fault> }

pub fn House.of(take plan: Plan) -> House {
  claim fails == not is_sound(old plan)
  claim if succeeds { identical(result.plan, old plan) }

  faults = plan.faults()
  if not faults.is_empty() { fail Unsound { faults } }
  House { plan }
}

pub fn House.refit(edit self, point: Code, fitting: Name) {
  require @plan.points.has(point)
  claim identical(@plan, Plan { ..old @plan, points: @plan.points })
  claim @plan.points.get(point) == Point { ..(old @plan).points[point], fitting }
  claim every other: Code {
    other == point or @plan.points.get(other) == (old @plan).points.get(other)
  }

  @plan.points[point].fitting = fitting
}

// ## Mirror images

// Returns the house with left and right swapped, and nothing else changed.
pub fn House.mirrored(self) -> House {
  claim result.plan.rooms == @plan.rooms and result.plan.circuits == @plan.circuits
  claim result.plan.links == @plan.links
  claim every code: Code { result.plan.points.has(code) == @plan.points.has(code) }
  claim every code, point in @plan.points {
    result.plan.points.get(code) is some(image)
      and image.at.side != point.at.side
      and image == Point { ..point, at: Spot { ..point.at, side: image.at.side } }
  }

  var points = Map<Code, Point>()
  for code, point in @plan.points {
    side: Side = if point.at.side == :left { :right } else { :left }
    points[code] = Point { ..point, at: Spot { ..point.at, side } }
  }

  House { plan: Plan { ..@plan, points } }
}
