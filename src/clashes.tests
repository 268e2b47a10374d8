import ./samples { cottage_design }

fn clashes_of(chosen: [Code]) -> List<Clash> {
  design = cottage_design()
  _ = design.build(chosen, false) catch options.Incompatible(e) {
    return explain(design, chosen, e.problems)
  }

  []
}

fn messages(chosen: [Code]) -> List<Text> { clashes_of(chosen).map(clash => clash.message) }

test "a clash names the thing, and what each option does to it" {
  expect clashes_of(["no-kettle", "lamp", "island"]) == [
    Clash {
      kind: :same_thing,
      options: ["island", "no-kettle"],
      message: "There's more than one change to point kettle: option island moves point kettle, "
        + "and option no-kettle removes point kettle.",
    },
  ]
}

test "a light with no switch is blamed on those that took them, and not on its new fitting" {
  expect messages(["brass", "no-up", "no-down"]) == [
    "Light pendant would have no switch: option no-down removes point down, "
      + "and option no-up removes point up.",
  ]
}

test "an option clashes with one that removes what it relies on" {
  expect messages(["garage", "no-power"]) == [
    "Point charger would be on circuit power, which the house wouldn't have: "
      + "option garage adds point charger, and option no-power removes circuit power.",
  ]

  expect clashes_of(["lamp", "bungalow"]).map(clash => clash.kind) == [:no_room]
  expect clashes_of(["lamp", "no-up"]).map(clash => clash.kind) == [:no_switch, :broken_link]
}

// Worked out by hand from the cottage's options, without the code.
fn should_clash(chosen: [Code]) -> Bool {
  pairs: List<(Code, Code)> = [
    ("island", "no-kettle"),
    ("island", "no-power"),
    ("no-kettle", "no-power"),
    ("heavy", "no-power"),
    ("garage", "no-power"),
    ("no-up", "bungalow"),
    ("no-up", "lamp"),
    ("lamp", "bungalow"),
  ]

  pairs.any(((a, b)) => chosen.has(a) and chosen.has(b))
    or (chosen.has("no-up") and chosen.has("no-down") and not chosen.has("door"))
}

// This tries all of the cottage's 2,048 sets of options.
test "just the expected sets clash, each blaming two or more options, in either order" {
  offered = cottage_design().packs.keys()
  for bits in 0..(1 << offered.size) {
    var chosen = List<Code>()
    for at, code in offered {
      if ((bits >> at) & 1) == 1 { chosen.push(code) }
    }

    found = clashes_of(chosen)
    expect found.is_empty() != should_clash(chosen)
    expect found == clashes_of(chosen.reversed())
    for clash in found {
      expect clash.options.size >= 2 and clash.options.all(option => chosen.has(option))
    }
  }
}
