// A house type's design: its standard plan, and the option packs that a buyer may choose from.
//
// A house is *drawn* with the chosen options' changes, and then *built* by making their swaps,
// which are in design/swaps.stet.
part design/swaps, proofs/design

import json { Json }
import ./options { Change, Swap, Target, Thing }
import ./plan { Code, House, Name, Plan, Point }
import ./problems { Incompatible, Problem }

pub data Pack is Json { name: Name, changes: List<Change> }
pub data Design { name: Name, standard: Plan, packs: Map<Code, Pack> }
pub Design is Json { is_saved = true }

pub data NotOffered { option: Code }

// ## Drawing a house

spec fn Design.has_change(self, option: Code, thing: Thing) -> Bool {
  @packs.get(option) is some(pack) and any change in pack.changes { change.thing() == thing }
}

// No two of the options change the same thing, even in the same way.
spec fn Design.has_no_rivals(self, chosen: [Code]) -> Bool {
  every a: Code, b: Code, thing: Thing {
    if chosen.has(a) and chosen.has(b) and @has_change(a, thing) and @has_change(b, thing) {
      a == b
    }
  }
}

// Returns the chosen packs' changes, in the design's order and not the buyer's.
fn Design.changes(self, chosen: [Code]) -> List<Change> {
  claim every code, pack in @packs {
    if chosen.has(code) {
      every change in pack.changes { result.has(change) }
    }
  }

  claim every change in result {
    any code, pack in @packs { chosen.has(code) and pack.changes.has(change) }
  }

  // A change that two packs both make is here twice, so that they clash.
  claim result.size
    == @packs.keys().filter(code => chosen.has(code)).sum(code => @packs[code].changes.size)
  claim if options.are_apart(result) { @has_no_rivals(chosen) }

  codes = @packs.keys().filter(code => chosen.has(code))
  proof sizes_add_up(self, codes)
  proof rivals_overlap(self, codes)
  codes.flat_map(code => @packs[code].changes)
}

// Returns the house that has these options, before any fitting is swapped. They're drawn on the
// standard plan, so a mirror image has them mirrored too.
pub fn Design.draw(self, chosen: [Code], is_mirrored: Bool) -> House {
  claim succeeds
    == (chosen.all(code => @packs.has(code))
      and options.are_compatible(@standard, @changes(chosen)))
  claim if succeeds and not is_mirrored {
    options.is_built_from(result.plan, @standard, @changes(chosen))
  }

  claim if succeeds {
    drawn = options.combine(@standard, @changes(chosen))
    identical(result, if is_mirrored { drawn.mirrored() } else { drawn })
  }

  // No two of a buyer's options name the same thing. A link that goes with its point isn't named.
  claim if succeeds { @has_no_rivals(chosen) }

  if chosen.first_where(code => not @packs.has(code)) is some(option) { fail NotOffered { option } }
  house = options.combine(@standard, @changes(chosen))
  if is_mirrored { house.mirrored() } else { house }
}

// ## Building a house

// `sources` has the option that each point came from, unless it's standard. `finishes` has the one
// that swapped its fitting, if any did.
pub data BuiltHouse { house: House, sources: Map<Code, Code>, finishes: Map<Code, Code> }

// Returns the option that added, moved or altered each point that isn't standard.
fn Design.sources(self, chosen: [Code]) -> Map<Code, Code> {
  claim every point, option in result { chosen.has(option) and @has_change(option, :point(point)) }
  claim every option: Code, point: Code {
    if chosen.has(option) and @has_change(option, :point(point)) { result.has(point) }
  }

  var sources = Map<Code, Code>()
  for option, pack in @packs {
    invariant every done: Code, point: Code {
      if chosen.has(done) and not _rest.has(done) and @has_change(done, :point(point)) {
        sources.has(point)
      }
    }

    if not chosen.has(option) { continue }
    spec earlier = sources
    for at, change in pack.changes {
      invariant every point, _ in earlier { sources.has(point) }
      invariant every i in 0..at {
        if pack.changes[i].thing() is :point(point) { sources.has(point) }
      }

      if change.thing() is :point(code) { sources[code] = option }
    }
  }

  sources
}

fn Design.fit_out(self, chosen: [Code], drawn: House) -> BuiltHouse {
  claim differ_only_in_fittings(drawn.plan, result.house.plan)
  claim every code, _ in result.finishes { drawn.plan.points.has(code) }
  claim every code, point in drawn.plan.points { @is_finished(chosen, code, point, result) }
  claim identical(result.sources, @sources(chosen))

  (house, finishes) = make_swaps(drawn, @swaps(chosen))
  BuiltHouse { house, sources: @sources(chosen), finishes }
}

// Returns the house that a buyer of these options gets.
pub fn Design.build(self, chosen: [Code], is_mirrored: Bool) -> BuiltHouse {
  claim if succeeds {
    drawn = @draw(chosen, is_mirrored).plan
    differ_only_in_fittings(drawn, result.house.plan)
      and (every code, _ in result.finishes { drawn.points.has(code) })
      and every code, point in drawn.points { @is_finished(chosen, code, point, result) }
  }

  claim if succeeds { identical(result.sources, @sources(chosen)) }

  // Options that can be drawn are only refused if one of them would be wasted.
  claim if fails and @draw(chosen, is_mirrored) returns drawn {
    any option in chosen { @is_wasted(option, @fit_out(chosen, drawn)) }
  }

  // Nobody pays for nothing. Each finish pack swaps a point, and that point's fitting is new.
  claim if succeeds {
    every option in chosen { not @is_wasted(option, result) }
  }

  claim if succeeds {
    drawn = @draw(chosen, is_mirrored).plan
    every code, _ in result.finishes {
      result.house.plan.points.get(code)?.fitting != drawn.points.get(code)?.fitting
    }
  }

  built = @fit_out(chosen, @draw(chosen, is_mirrored))
  wasted = @without_effect(chosen, built)
  if not wasted.is_empty() {
    prove wasted.has(wasted[0]) and chosen.has(wasted[0]) and @is_wasted(wasted[0], built)
    fail Incompatible { problems: wasted.map(option => Problem.no_effect(option)) }
  }

  built
}

// ## Order makes no difference

// The same options make the same house, or are both refused, in whatever order they're chosen.
pub proof fn order_is_ignored(design: Design, a: [Code], b: [Code], is_mirrored: Bool) {
  require every code: Code { a.has(code) == b.has(code) }
  claim identical(design.changes(a), design.changes(b))
  claim identical(
    design.draw(a, is_mirrored) catch _ { none },
    design.draw(b, is_mirrored) catch _ { none },
  )

  filter_same(design.packs.keys(), code => a.has(code), code => b.has(code))
}

spec fn Design.lists(self, chosen: [Code], option: Code, change: Change) -> Bool {
  chosen.has(option) and @packs.get(option) is some(pack) and pack.changes.has(change)
}

spec fn list_the_same(a: Design, of_a: [Code], b: Design, of_b: [Code]) -> Bool {
  every option: Code, change: Change {
    a.lists(of_a, option, change) == b.lists(of_b, option, change)
  }
}

// A built house depends on which changes each chosen option has, and not on the order in which
// the options were chosen or defined, or their changes listed.
pub proof fn listing_is_ignored(
  a: Design,
  of_a: [Code],
  b: Design,
  of_b: [Code],
  is_mirrored: Bool,
) {
  require a.standard == b.standard
  require list_the_same(a, of_a, b, of_b)
  claim if a.draw(of_a, is_mirrored) returns first and b.draw(of_b, is_mirrored) returns second {
    a.fit_out(of_a, first) == b.fit_out(of_b, second)
  } by {
    same_drawing(a, of_a, b, of_b, is_mirrored)
    same_sources(a, of_a, b, of_b)
    one_swap_each(a, of_a)
    same_finishes(
      a,
      of_a,
      a.draw(of_a, is_mirrored).plan,
      a.fit_out(of_a, a.draw(of_a, is_mirrored)),
      b,
      of_b,
      b.draw(of_b, is_mirrored).plan,
      b.fit_out(of_b, b.draw(of_b, is_mirrored)),
    )
  }

  claim if a.build(of_a, is_mirrored) returns first and b.build(of_b, is_mirrored) returns second {
    first == second
  }
}
