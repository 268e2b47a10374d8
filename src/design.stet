// A house type's design: its standard plan, and the option packs that a buyer may choose from.
part proofs/design

import json { Json }
import ./finishes { Finish, Finished }
import ./options { Change, Incompatible, Problem, Swap, Target, Thing }
import ./plan { Code, House, Name, Plan, Point }

pub data Pack is Json { name: Name, changes: List<Change> }
pub data Design { name: Name, standard: Plan, packs: Map<Code, Pack> }
pub Design is Json { is_saved = true }

pub data NotOffered { option: Code }

spec fn Design.has_change(self, option: Code, thing: Thing) -> Bool {
  @packs.get(option) is some(pack) and any change in pack.changes { change.thing() == thing }
}

// No two of the options change the same thing, even in the same way.
spec fn Design.has_no_rivals(self, chosen: [Code]) -> Bool {
  every a: Code, b: Code, thing: Thing {
    if chosen.has(a) and chosen.has(b) and @has_change(a, thing) and @has_change(b, thing) {
      a == b
    }
  }
}

// Returns the chosen packs' changes, in the design's order and not the buyer's.
fn Design.changes(self, chosen: [Code]) -> List<Change> {
  claim every code, pack in @packs {
    if chosen.has(code) {
      every change in pack.changes { result.has(change) }
    }
  }

  claim every change in result {
    any code, pack in @packs { chosen.has(code) and pack.changes.has(change) }
  }

  // A change that two packs both make is here twice, so that they clash.
  claim result.size
    == @packs.keys().filter(code => chosen.has(code)).sum(code => @packs[code].changes.size)
  claim if options.are_apart(result) { @has_no_rivals(chosen) }

  codes = @packs.keys().filter(code => chosen.has(code))
  proof sizes_add_up(self, codes)
  proof rivals_overlap(self, codes)
  codes.flat_map(code => @packs[code].changes)
}

// Returns the house that has these options, before any fitting is swapped. They're drawn on the
// standard plan, so a mirror image has them mirrored too.
pub fn Design.draw(self, chosen: [Code], is_mirrored: Bool) -> House {
  claim succeeds
    == (chosen.all(code => @packs.has(code))
      and options.are_compatible(@standard, @changes(chosen)))
  claim if succeeds and not is_mirrored {
    options.is_built_from(result.plan, @standard, @changes(chosen))
  }

  claim if succeeds {
    drawn = options.combine(@standard, @changes(chosen))
    identical(result, if is_mirrored { drawn.mirrored() } else { drawn })
  }

  // No two of a buyer's options name the same thing. A link that goes with its point isn't named.
  claim if succeeds { @has_no_rivals(chosen) }

  if chosen.first_where(code => not @packs.has(code)) is some(option) { fail NotOffered { option } }
  house = options.combine(@standard, @changes(chosen))
  if is_mirrored { house.mirrored() } else { house }
}

// Returns the option that added, moved or altered each point that isn't standard.
pub fn Design.sources(self, chosen: [Code]) -> Map<Code, Code> {
  claim every point, option in result { chosen.has(option) and @has_change(option, :point(point)) }
  claim every option: Code, point: Code {
    if chosen.has(option) and @has_change(option, :point(point)) { result.has(point) }
  }

  var sources = Map<Code, Code>()
  for option, pack in @packs {
    invariant every done: Code, point: Code {
      if chosen.has(done) and not _rest.has(done) and @has_change(done, :point(point)) {
        sources.has(point)
      }
    }

    if not chosen.has(option) { continue }
    spec earlier = sources
    for at, change in pack.changes {
      invariant every point, _ in earlier { sources.has(point) }
      invariant every i in 0..at {
        if pack.changes[i].thing() is :point(point) { sources.has(point) }
      }

      if change.thing() is :point(code) { sources[code] = option }
    }
  }

  sources
}

// The same options make the same house, or are both refused, in whatever order they're chosen.
pub proof fn order_is_ignored(design: Design, a: [Code], b: [Code], is_mirrored: Bool) {
  require every code: Code { a.has(code) == b.has(code) }
  claim identical(design.changes(a), design.changes(b))
  claim identical(
    design.draw(a, is_mirrored) catch _ { none },
    design.draw(b, is_mirrored) catch _ { none },
  )

  filter_same(design.packs.keys(), code => a.has(code), code => b.has(code))
}

// ## Swapping fittings

spec fn Design.has_swap(self, option: Code, swap: Swap) -> Bool {
  @packs.get(option) is some(pack) and pack.changes.has(:swap_fitting(swap))
}

pub spec fn matches(swap: Swap, point: Point) -> Bool {
  swap.from == point.fitting and (swap.room is none or swap.room == point.at.room)
}

// A swap for the whole house gives way to any chosen one for the point's room.
spec fn Design.is_beaten(self, chosen: [Code], swap: Swap, point: Point) -> Bool {
  swap.room is none and any option: Code, rival: Swap {
    chosen.has(option)
      and @has_swap(option, rival)
      and matches(rival, point)
      and rival.room is not none
  }
}

// The point that was drawn like this has the winning swap's fitting and option. If no swap matches
// it, it has its own fitting and no finish.
spec fn Design.is_finished(
  self,
  chosen: [Code],
  code: Code,
  point: Point,
  built: Finished,
) -> Bool {
  fitting = built.house.plan.points.get(code)?.fitting
  if built.finishes.get(code) is some(option) {
    chosen.has(option) and any swap: Swap {
      @has_swap(option, swap)
        and matches(swap, point)
        and not @is_beaten(chosen, swap, point)
        and fitting == swap.to
    }
  } else {
    fitting == point.fitting and every option: Code, swap: Swap {
      if chosen.has(option) and @has_swap(option, swap) { not matches(swap, point) }
    }
  }
}

// The option has swaps and no other changes, and no point has its finish.
spec fn Design.is_wasted(self, option: Code, built: Finished) -> Bool {
  @packs.get(option) is some(pack)
    and pack.changes.size > 0
    and (every change in pack.changes { change is :swap_fitting(_) })
    and every _, finish in built.finishes { finish != option }
}

fn Design.swaps(self, chosen: [Code]) -> Map<Target, Finish> {
  claim every target, finish in result {
    chosen.has(finish.option) and any swap: Swap {
      @has_swap(finish.option, swap) and swap.target() == target and swap.to == finish.fitting
    }
  }

  claim every option: Code, swap: Swap {
    if chosen.has(option) and @has_swap(option, swap) { result.has(swap.target()) }
  }

  var swaps = Map<Target, Finish>()
  for option, pack in @packs {
    invariant every done: Code, swap: Swap {
      if chosen.has(done) and not _rest.has(done) and @has_swap(done, swap) {
        swaps.has(swap.target())
      }
    }

    if not chosen.has(option) { continue }
    spec earlier = swaps
    for at, change in pack.changes {
      invariant every target, _ in earlier { swaps.has(target) }
      invariant every i in 0..at {
        if pack.changes[i] is :swap_fitting(done) { swaps.has(done.target()) }
      }

      :swap_fitting(swap) = change else continue
      swaps[swap.target()] = Finish { option, fitting: swap.to }
    }
  }

  swaps
}

fn Design.swapped(self, chosen: [Code], drawn: House) -> Finished {
  claim finishes.differ_only_in_fittings(drawn.plan, result.house.plan)
  claim every code, _ in result.finishes { drawn.plan.points.has(code) }
  claim every code, point in drawn.plan.points { @is_finished(chosen, code, point, result) }

  finishes.apply(drawn, @swaps(chosen))
}

fn Pack.only_swaps(self) -> Bool {
  not @changes.is_empty() and @changes.all(change => change is :swap_fitting(_))
}

// Lists the chosen options that the buyer would pay for and get nothing from.
fn Design.without_effect(self, chosen: [Code], built: Finished) -> List<Code> {
  claim every option: Code {
    result.has(option) == (chosen.has(option) and @is_wasted(option, built))
  }

  used = Set.of(built.finishes.values())
  @packs.keys().filter(option => {
    chosen.has(option) and @packs[option].only_swaps() and not used.has(option)
  })
}

// Returns the house that a buyer of these options gets.
pub fn Design.build(self, chosen: [Code], is_mirrored: Bool) -> Finished {
  claim if succeeds {
    drawn = @draw(chosen, is_mirrored).plan
    finishes.differ_only_in_fittings(drawn, result.house.plan)
      and (every code, _ in result.finishes { drawn.points.has(code) })
      and every code, point in drawn.points { @is_finished(chosen, code, point, result) }
  }

  // Options that can be drawn are only refused if one of them would be wasted.
  claim if fails and @draw(chosen, is_mirrored) returns drawn {
    any option in chosen { @is_wasted(option, @swapped(chosen, drawn)) }
  }

  // Nobody pays for nothing. Each finish pack swaps a point, and that point's fitting is new.
  claim if succeeds {
    every option in chosen { not @is_wasted(option, result) }
  }

  claim if succeeds {
    drawn = @draw(chosen, is_mirrored).plan
    every code, _ in result.finishes {
      result.house.plan.points.get(code)?.fitting != drawn.points.get(code)?.fitting
    }
  }

  built = @swapped(chosen, @draw(chosen, is_mirrored))
  wasted = @without_effect(chosen, built)
  if not wasted.is_empty() {
    prove wasted.has(wasted[0]) and chosen.has(wasted[0]) and @is_wasted(wasted[0], built)
    fail Incompatible { problems: wasted.map(option => Problem.no_effect(option)) }
  }

  built
}

spec fn Design.lists(self, chosen: [Code], option: Code, change: Change) -> Bool {
  chosen.has(option) and @packs.get(option) is some(pack) and pack.changes.has(change)
}

spec fn list_the_same(a: Design, of_a: [Code], b: Design, of_b: [Code]) -> Bool {
  every option: Code, change: Change {
    a.lists(of_a, option, change) == b.lists(of_b, option, change)
  }
}

// A house and its finishes depend on which changes each chosen option has, and not on the order in
// which the options were chosen or defined, or their changes listed.
pub proof fn listing_is_ignored(
  a: Design,
  of_a: [Code],
  b: Design,
  of_b: [Code],
  is_mirrored: Bool,
) {
  require a.standard == b.standard
  require list_the_same(a, of_a, b, of_b)
  claim if a.draw(of_a, is_mirrored) returns first and b.draw(of_b, is_mirrored) returns second {
    a.swapped(of_a, first) == b.swapped(of_b, second)
  } by {
    same_drawing(a, of_a, b, of_b, is_mirrored)
    one_swap_each(a, of_a)
    same_finishes(
      a,
      of_a,
      a.draw(of_a, is_mirrored).plan,
      a.swapped(of_a, a.draw(of_a, is_mirrored)),
      b,
      of_b,
      b.draw(of_b, is_mirrored).plan,
      b.swapped(of_b, b.draw(of_b, is_mirrored)),
    )
  }

  claim if a.build(of_a, is_mirrored) returns first and b.build(of_b, is_mirrored) returns second {
    first == second
  }
}

// ## Typing slips in swaps

spec fn gives_fitting(change: Change, fitting: Name) -> Bool {
  match change {
    :add_point(named) | :alter_point(named) => named.point.fitting == fitting
    else => false
  }
}

spec fn Design.has_fitting(self, fitting: Name) -> Bool {
  (any _, point in @standard.points { point.fitting == fitting }) or any _, pack in @packs {
    any change in pack.changes { gives_fitting(change, fitting) }
  }
}

spec fn Design.has_room(self, room: Code) -> Bool {
  @standard.rooms.has(room) or any _, pack in @packs {
    any change in pack.changes { change is :add_room(named) and named.code == room }
  }
}

spec fn Design.is_slip(self, swap: Swap) -> Bool {
  not @has_fitting(swap.from) or (swap.room is some(room) and not @has_room(room))
}

pub spec fn Design.has_no_slips(self) -> Bool {
  every option: Code, swap: Swap { not (@has_swap(option, swap) and @is_slip(swap)) }
}

// The fittings and rooms that a swap may name.
data Known { fittings: Set<Name>, rooms: Set<Code> }

fn Design.known(self) -> Known {
  claim every fitting: Name { result.fittings.has(fitting) == @has_fitting(fitting) }
  claim every room: Code { result.rooms.has(room) == @has_room(room) }

  changes = @changes(@packs.keys())
  fittings = changes.filter_map(change => match change {
    :add_point(named) | :alter_point(named) => some(named.point.fitting)
    else => none
  })

  rooms =
    changes.filter_map(change => if change is :add_room(named) { some(named.code) } else { none })
  Known {
    fittings: Set.of(@standard.points.map((_, point) => point.fitting) + fittings),
    rooms: Set.of(@standard.rooms.keys() + rooms),
  }
}

fn Known.slips_in(self, change: Change) -> List<Problem> {
  :swap_fitting(swap) = change else return []
  var slips = List<Problem>()
  if not @fittings.has(swap.from) { slips.push(:unknown_fitting(swap.target())) }
  if swap.room is some(room) and not @rooms.has(room) { slips.push(:unknown_room(swap.from, room)) }

  slips
}

// Returns the options whose swaps name a fitting or a room that's nowhere in the design.
pub fn Design.slips(self) -> Map<Code, List<Problem>> {
  claim every option: Code {
    result.has(option) == any swap: Swap { @has_swap(option, swap) and @is_slip(swap) }
  }

  claim every _, found in result { not found.is_empty() }

  known = @known()
  var slips = Map<Code, List<Problem>>()
  for option, pack in @packs {
    found = pack.changes.flat_map(change => known.slips_in(change))
    if not found.is_empty() { slips[option] = found }
  }

  slips
}
