// Explains why a house can't be built, in terms of the options that are to blame.
import json { Json }
import ./design { Design }
import ./options { Change, Target, Thing }
import ./plan { Code, Link, Plan }
import ./problems { Problem }

pub type Kind = same_thing | misfit | no_room | no_circuit | broken_link | no_switch | no_effect

// `options` is empty if the fault is in the standard plan.
pub data Clash is Json { kind: Kind, options: List<Code>, message: Text }

data Cause { option: Code, change: Change }

// Lists what stops this house from being built. The list is the same in whatever order the options
// were chosen.
pub fn explain(design: Design, chosen: [Code], problems: [Problem]) -> List<Clash> {
  var causes = Map<Thing, List<Cause>>(), links_to = Map<Code, List<Link>>()
  for link in design.standard.links { links_to.get_or_insert(link.light, []).push(link) }
  for option, pack in design.packs {
    if not chosen.has(option) { continue }
    for change in pack.changes {
      causes.get_or_insert(change.thing(), []).push(Cause { option, change })
      if change is :connect(link) { links_to.get_or_insert(link.light, []).push(link) }
    }
  }

  var clashes = List<Clash>(), explained = Set<(Kind, Text)>()
  for problem in problems {
    // Thousands of changes may make one mistake, and its clash quotes them all.
    if not explained.add(summarize(problem)) { continue }

    var blamed = List<Cause>()
    for thing in things_behind(problem, design, links_to) {
      if causes.get(thing) is some(found) { blamed.extend(found) }
    }

    if problem is :fault(:broken_link(_) | :no_switch(_)) {
      blamed.retain(cause => can_break_links(cause.change, design.standard))
    }

    clashes.push(describe(problem, blamed.sorted_by(cause => cause.option[..])))
  }

  clashes.sort_by(clash => clash.message[..])
  clashes
}

// Returns the things that an option could have changed to cause the problem.
fn things_behind(problem: Problem, design: Design, links_to: Map<Code, List<Link>>) -> List<Thing> {
  match problem {
    :misfit(change) => [change.thing()]
    :unknown_fitting(target) => [:fitting(target)]
    :unknown_room(fitting, room) => [:fitting(Target { fitting, room })]
    :overlap(thing) => [thing]
    :fault(:no_room(point, room)) => [:point(point), :room(room)]
    :fault(:no_circuit(point, circuit)) => [:point(point), :circuit(circuit)]
    :fault(:broken_link(link)) => [:link(link), :point(link.switch), :point(link.light)]
    :fault(:no_switch(light)) => {
      var things: List<Thing> = [:point(light)]
      if links_to.get(light) is some(links) {
        for link in links { things.extend([Thing.link(link), :point(link.switch)]) }
      }

      things
    }
    :no_effect(option) =>
      design.packs[option].changes.map(change => change.thing()).sorted_by(thing => name(thing))
  }
}

// An option that only moves a light, or changes its fitting, isn't why it has no switch.
fn can_break_links(change: Change, standard: Plan) -> Bool {
  match change {
    :move_point(_) => false
    :alter_point(named) => standard.points.get(named.code)?.kind != named.point.kind
    else => true
  }
}

fn describe(problem: Problem, blamed: [Cause]) -> Clash {
  (kind, summary) = summarize(problem)
  reasons = blamed.map(cause => {
    "option {cause.option} {verb(cause.change)} {name(cause.change.thing())}"
  })

  var options = blamed.map(cause => cause.option)
  options.dedup()
  message = if reasons.is_empty() { "{summary}." } else { "{summary}: {reasons.join(", and ")}." }
  Clash { kind, options, message }
}

fn summarize(problem: Problem) -> (Kind, Text) {
  match problem {
    :misfit(change) => {
      has = if change.adds() { "already has" } else { "doesn't have" }
      (:misfit, "The standard plan {has} {name(change.thing())}")
    }
    :unknown_fitting(target) =>
      (:misfit, "No point in the standard plan or in any option has fitting {target.fitting}")
    :unknown_room(_, room) => (:misfit, "Neither the standard plan nor any option has room {room}")
    :overlap(thing) => (:same_thing, "There's more than one change to {name(thing)}")
    :fault(:no_room(point, room)) =>
      (:no_room, "Point {point} would be in room {room}, which the house wouldn't have")
    :fault(:no_circuit(point, circuit)) =>
      (:no_circuit, "Point {point} would be on circuit {circuit}, which the house wouldn't have")
    :fault(:broken_link(link)) => (
      :broken_link,
      "The link from {link.switch} to {link.light} wouldn't join a switch to a light",
    )
    :fault(:no_switch(light)) => (:no_switch, "Light {light} would have no switch")
    :no_effect(option) => (:no_effect, "No point would get its fitting from option {option}")
  }
}

fn verb(change: Change) -> Str {
  match change {
    :add_room(_) | :add_circuit(_) | :add_point(_) | :connect(_) => "adds"
    :alter_room(_) | :alter_circuit(_) | :alter_point(_) => "alters"
    :move_point(_) => "moves"
    :remove_room(_) | :remove_circuit(_) | :remove_point(_) | :disconnect(_) => "removes"
    :swap_fitting(_) => "swaps"
  }
}

fn name(thing: Thing) -> Text {
  match thing {
    :room(code) => "room {code}"
    :circuit(code) => "circuit {code}"
    :point(code) => "point {code}"
    :link(link) => "the link from {link.switch} to {link.light}"
    :fitting(target) => {
      place = if target.room is some(room) { "room {room}" } else { "the whole house" }
      "fitting {target.fitting} in {place}"
    }
  }
}
