// The changes that option packs make, and how those of several packs are combined.
//
// Each change is about one thing, and is judged against the standard plan. Changes are only
// combined if they're about different things, so none can undo another, or depend on coming first.
// A swap of fittings can clash here like any other change. The rest is in design/swaps.stet.
import json { Json }
import ./plan { Circuit, Code, House, Link, Name, Plan, Point, Room, Spot }
import ./problems { Incompatible, Problem }

pub data Named { code: Code }
pub data NamedRoom { code: Code, room: Room }
pub data NamedCircuit { code: Code, circuit: Circuit }
pub data NamedPoint { code: Code, point: Point }
pub data Move { code: Code, to: Spot }

// With no `room`, it covers the whole house.
pub data Swap { from: Name, to: Name, room: Code? } where from != to, "must swap to another fitting"

// The points that a swap is for: those with this fitting, in one room or in the whole house.
pub data Target { fitting: Name, room: Code? }

pub fn Swap.target(self) -> Target { Target { fitting: @from, room: @room } }

// An `alter` replaces all that the plan says about its thing.
pub type Change =
  | add_room(NamedRoom)
  | alter_room(NamedRoom)
  | remove_room(Named)
  | add_circuit(NamedCircuit)
  | alter_circuit(NamedCircuit)
  | remove_circuit(Named)
  | add_point(NamedPoint)
  | alter_point(NamedPoint)
  | move_point(Move)
  | remove_point(Named)
  | connect(Link)
  | disconnect(Link)
  | swap_fitting(Swap)

pub Change is Json { tag = :member("action") }

pub type Thing = room(Code) | circuit(Code) | point(Code) | link(Link) | fitting(Target)

pub fn Change.thing(self) -> Thing {
  match self {
    :add_room(named) | :alter_room(named) => :room(named.code)
    :remove_room(named) => :room(named.code)
    :add_circuit(named) | :alter_circuit(named) => :circuit(named.code)
    :remove_circuit(named) => :circuit(named.code)
    :add_point(named) | :alter_point(named) => :point(named.code)
    :move_point(move) => :point(move.code)
    :remove_point(named) => :point(named.code)
    :connect(link) | :disconnect(link) => :link(link)
    :swap_fitting(swap) => :fitting(swap.target())
  }
}

pub fn Change.adds(self) -> Bool {
  self is :add_room(_) | :add_circuit(_) | :add_point(_) | :connect(_)
}

// Only what isn't in the standard plan can be added, and only what is can be altered or removed.
fn Change.fits(self, standard: Plan) -> Bool {
  claim result == match self {
    :add_room(named) => not standard.rooms.has(named.code)
    :alter_room(named) => standard.rooms.has(named.code)
    :remove_room(named) => standard.rooms.has(named.code)
    :add_circuit(named) => not standard.circuits.has(named.code)
    :alter_circuit(named) => standard.circuits.has(named.code)
    :remove_circuit(named) => standard.circuits.has(named.code)
    :add_point(named) => not standard.points.has(named.code)
    :alter_point(named) => standard.points.has(named.code)
    :move_point(move) => standard.points.has(move.code)
    :remove_point(named) => standard.points.has(named.code)
    :connect(link) => not standard.links.has(link)
    :disconnect(link) => standard.links.has(link)
    :swap_fitting(_) => true
  }

  is_in_plan = match @thing() {
    :room(code) => standard.rooms.has(code)
    :circuit(code) => standard.circuits.has(code)
    :point(code) => standard.points.has(code)
    :link(link) => standard.links.has(link)
    :fitting(_) => return true  // A swap may be for points that only other options have.
  }

  @adds() != is_in_plan
}

// ## What a buyer is promised

spec fn is_carried_out(change: Change, standard: Plan, built: Plan) -> Bool {
  match change {
    :add_room(named) | :alter_room(named) => built.rooms.get(named.code) == named.room
    :remove_room(named) => not built.rooms.has(named.code)
    :add_circuit(named) | :alter_circuit(named) => built.circuits.get(named.code) == named.circuit
    :remove_circuit(named) => not built.circuits.has(named.code)
    :add_point(named) | :alter_point(named) => built.points.get(named.code) == named.point
    :move_point(move) => standard.points.get(move.code) is some(was)
      and built.points.get(move.code) == Point { ..was, at: move.to }
    :remove_point(named) => not built.points.has(named.code)
    :connect(link) => built.links.has(link)
    :disconnect(link) => not built.links.has(link)
    :swap_fitting(_) => true  // See `Design.build` for what a swap promises.
  }
}

pub spec fn agree_on(thing: Thing, a: Plan, b: Plan) -> Bool {
  match thing {
    :room(code) => a.rooms.get(code) == b.rooms.get(code)
    :circuit(code) => a.circuits.get(code) == b.circuits.get(code)
    :point(code) => a.points.get(code) == b.points.get(code)
    :link(link) => a.links.has(link) == b.links.has(link)
    :fitting(_) => true
  }
}

// A standard link lasts for as long as both of its ends do.
spec fn is_standard(thing: Thing, standard: Plan, built: Plan) -> Bool {
  :link(link) = thing else return agree_on(thing, standard, built)
  built.links.has(link)
    == (standard.links.has(link) and built.points.has(link.switch) and built.points.has(link.light))
}

pub spec fn are_apart(changes: [Change]) -> Bool {
  every i in 0..changes.size {
    every j in 0..i { changes[i].thing() != changes[j].thing() }
  }
}

// The plan has all of the changes, and is standard in every other way.
pub spec fn is_built_from(built: Plan, standard: Plan, changes: [Change]) -> Bool {
  (every change in changes { is_carried_out(change, standard, built) }) and every thing: Thing {
    changes.any(change => change.thing() == thing) or is_standard(thing, standard, built)
  }
}

// The promise leaves nothing open, so the order of the changes can't matter.
pub proof fn same_changes_same_plan(
  a: Plan,
  standard_a: Plan,
  of_a: [Change],
  b: Plan,
  standard_b: Plan,
  of_b: [Change],
) {
  require standard_a == standard_b,
    is_built_from(a, standard_a, of_a),
    is_built_from(b, standard_b, of_b)
  require every change: Change { of_a.has(change) == of_b.has(change) }
  claim a == b

  prove every code: Code { agree_on(:room(code), a, b) }
  prove every code: Code { agree_on(:circuit(code), a, b) }
  prove every code: Code { agree_on(:point(code), a, b) }
  prove every link: Link { agree_on(:link(link), a, b) }
}

// On two standard plans, the same changes give a circuit one value, or else leave it as each had
// it.
pub proof fn circuit_is_changed_or_standard(
  a: Plan,
  standard_a: Plan,
  b: Plan,
  standard_b: Plan,
  changes: [Change],
  code: Code,
) {
  require is_built_from(a, standard_a, changes), is_built_from(b, standard_b, changes)
  claim agree_on(:circuit(code), a, b)
    or (is_standard(:circuit(code), standard_a, a) and is_standard(:circuit(code), standard_b, b))
}

// ## Combining changes

// Lists each thing that more than one change is about.
fn overlaps(changes: [Change]) -> List<Thing> {
  claim result.is_empty() == are_apart(changes)

  var seen = Set<Thing>(), repeated = Set<Thing>()
  for change in changes {
    if not seen.add(change.thing()) { repeated.add(change.thing()) }
  }

  repeated.into_list()
}

fn apply(edit plan: Plan, change: Change) {
  claim is_carried_out(change, old plan, plan)
  claim every thing: Thing { thing == change.thing() or agree_on(thing, old plan, plan) }

  match change {
    :add_room(named) | :alter_room(named) => plan.rooms[named.code] = named.room
    :remove_room(named) => plan.rooms.swap_remove(named.code)
    :add_circuit(named) | :alter_circuit(named) => plan.circuits[named.code] = named.circuit
    :remove_circuit(named) => plan.circuits.swap_remove(named.code)
    :add_point(named) | :alter_point(named) => plan.points[named.code] = named.point
    :move_point(move) => plan.points[move.code].at = move.to
    :remove_point(named) => plan.points.swap_remove(named.code)
    :connect(link) => plan.links.add(link)
    :disconnect(link) => plan.links.swap_remove(link)
    :swap_fitting(_) => {}
  }
}

fn applied(standard: Plan, changes: [Change]) -> Plan {
  proved require are_apart(changes) and changes.all(change => change.fits(standard))
  claim is_built_from(result, standard, changes)

  var built = copy standard
  for at, change in changes {
    invariant every i in 0..at { is_carried_out(changes[i], standard, built) }
    invariant every thing: Thing {
      (any i in 0..at { changes[i].thing() == thing }) or agree_on(thing, standard, built)
    }

    apply(edit built, change)
  }

  // A removed point takes its standard links with it. One that an option asked for stays, so that
  // it's reported as broken, and not quietly lost.
  links = built.links.filter(link => {
    not standard.links.has(link) or (built.points.has(link.switch) and built.points.has(link.light))
  })

  Plan { ..built, links }
}

pub spec fn are_compatible(standard: Plan, changes: [Change]) -> Bool {
  are_apart(changes)
    and changes.all(change => change.fits(standard))
    and plan.is_sound(applied(standard, changes))
}

// Returns the standard plan with all of the changes made, or fails with the reasons that it can't.
pub fn combine(standard: Plan, changes: [Change]) -> House {
  claim succeeds == are_compatible(standard, changes)
  claim if succeeds { is_built_from(result.plan, standard, changes) }

  misfits = changes.filter(change => not change.fits(standard))
  repeated = overlaps(changes)
  if not misfits.is_empty() or not repeated.is_empty() {
    fail Incompatible {
      problems: misfits.map(change => Problem.misfit(change))
        + repeated.map(thing => Problem.overlap(thing)),
    }
  }

  House.of(applied(standard, changes)) catch unsound {
    fail Incompatible { problems: unsound.faults.map(fault => Problem.fault(fault)) }
  }
}
