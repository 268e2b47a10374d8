import tasks
import ./design { Pack }
import ./problems { Incompatible }
import ./samples {
  add, link, move, remove, spot, swap_fitting, two_story_design, two_story_with_finishes,
}

fn clashes_of(chosen: [Code], design: Design = two_story_design()) -> List<Clash> {
  _ = design.build(chosen, false) catch Incompatible(e) {
    return explain(design, chosen, e.problems)
  }

  []
}

fn messages(chosen: [Code]) -> List<Text> { clashes_of(chosen).map(clash => clash.message) }

test "a clash names the thing, and what each option does to it" {
  expect clashes_of(["no-kettle", "lamp", "island"]) == [
    Clash {
      kind: :same_thing,
      options: ["island", "no-kettle"],
      message: "There's more than one change to point kettle: option island moves point kettle, "
        + "and option no-kettle removes point kettle.",
    },
  ]
}

test "a light with no switch is blamed on those that took them, and not on its new fitting" {
  expect messages(["brass", "no-up", "no-down"]) == [
    "Light pendant would have no switch: option no-down removes point down, "
      + "and option no-up removes point up.",
  ]
}

test "an option clashes with one that removes what it relies on" {
  expect messages(["garage", "no-power"]) == [
    "Point charger would be on circuit power, which the house wouldn't have: "
      + "option garage adds point charger, and option no-power removes circuit power.",
  ]

  expect clashes_of(["lamp", "bungalow"]).map(clash => clash.kind) == [:no_room]
  expect clashes_of(["lamp", "no-up"]).map(clash => clash.kind) == [:no_switch, :broken_link]
}

test "an option that parts a switch from its light goes with one that removes the switch" {
  var design = two_story_design()
  design.packs["one-way"] = Pack { name: "One way", changes: [:disconnect(link("up", "pendant"))] }
  expect clashes_of(["one-way", "no-up"], design) == []
}

test "two swaps for one room clash, even if they agree and match no point" {
  var design = two_story_design()
  for code in ["gold", "gilt"] {
    design.packs[code] = Pack { name: "Gold", changes: [swap_fitting("brass", "gold", "hall")] }
  }

  expect clashes_of(["gold", "gilt"], design) == [
    Clash {
      kind: :same_thing,
      options: ["gilt", "gold"],
      message: "There's more than one change to fitting brass in room hall: option gilt swaps "
        + "fitting brass in room hall, and option gold swaps fitting brass in room hall.",
    },
  ]
}

test "only an option that has swaps and nothing else is refused for having no effect" {
  var design = two_story_design()
  gilding = swap_fitting("brass", "gold")
  design.packs["gold"] = Pack { name: "Gold", changes: [gilding] }
  design.packs["mixed"] = Pack { name: "Mixed", changes: [gilding, remove("fridge")] }
  design.packs["empty"] = Pack { name: "Empty", changes: [] }

  expect clashes_of(["gold", "brass"], design) == []
  expect clashes_of(["mixed", "empty"], design) == []
  expect clashes_of(["gold", "no-up", "no-down"], design).map(clash => clash.kind) == [:no_switch]
  expect clashes_of(["gold", "empty"], design) == [
    Clash {
      kind: :no_effect,
      options: ["gold"],
      message: "No point would get its fitting from option gold: "
        + "option gold swaps fitting brass in the whole house.",
    },
  ]
}

// Worked out by hand from the sample's options, without the code.
fn should_clash(chosen: [Code]) -> Bool {
  pairs: List<(Code, Code)> = [
    ("island", "no-kettle"),
    ("island", "no-power"),
    ("no-kettle", "no-power"),
    ("heavy", "no-power"),
    ("garage", "no-power"),
    ("no-up", "bungalow"),
    ("no-up", "lamp"),
    ("lamp", "bungalow"),
  ]

  pairs.any(((a, b)) => chosen.has(a) and chosen.has(b))
    or (chosen.has("no-up") and chosen.has("no-down") and not chosen.has("door"))
}

fn every_choice(offered: [Code]) -> List<List<Code>> {
  var choices: List<List<Code>> = [[]]
  for code in offered { choices.append(choices.map(chosen => chosen + [code])) }
  choices
}

// This tries all of the sample's 2,048 sets of options.
test "just the expected sets clash, each blaming two or more options, in either order" {
  for chosen in every_choice(two_story_design().packs.keys()) {
    found = clashes_of(chosen)
    expect found.is_empty() != should_clash(chosen)
    expect found == clashes_of(chosen.reversed())
    for clash in found {
      expect clash.options.size >= 2 and clash.options.all(option => chosen.has(option))
    }
  }
}

test "finishes give the same house or clashes, however options and their changes are ordered" {
  design = two_story_with_finishes()
  backward = Design {
    ..design,
    packs: Map.of(design.packs.keys().reversed(), code => {
      (code, Pack { ..design.packs[code], changes: design.packs[code].changes.reversed() })
    }),
  }

  others: List<Code> = ["brass", "bungalow", "lamp", "no-down", "door"]
  for chosen in every_choice(others + design.packs.keys().last_items(4)) {
    found = clashes_of(chosen, design)
    expect found == clashes_of(chosen.reversed(), backward)
    if found.is_empty() {
      expect design.build(chosen, true) == backward.build(chosen.reversed(), true)
    }
  }
}

// `number` makes changes to the same point differ.
fn mistake(kind: Kind, code: Code, number: Int) -> Change {
  match kind {
    :same_thing => if number % 2 == 0 { remove("kettle") } else { move("kettle", spot(code)) }
    :misfit => move(code, spot("hall", number))
    :no_room => add(code, :outlet, "attic", "power")
    :no_circuit => add(code, :outlet, "hall", "solar")
    :broken_link => :connect(link(code, "pendant"))
    :no_switch => add(code, :light, "hall", "lights")
    :no_effect => swap_fitting("model {code}", "gold")
  }
}

test "the largest option is explained in little memory, whatever it gets wrong and however often" {
  (kind, codes) = (each(Kind.all), each(1, 10, 2_500, 5_000))
  changes = List.filled_by(5_000, i => mistake(kind, "p{i % codes}", i))
  var design = two_story_design()
  design.packs["wrong"] = Pack { name: "Wrong", changes }

  limits = tasks.Limits { memory: 32 << 20 }
  found = tasks.isolated(limits: limits, () => clashes_of(["wrong"], design))
  expect found.any(clash => clash.kind == if codes == 5_000 { kind } else { :same_thing })
  expect Set.of(found.map(clash => clash.message)).size == found.size
}
