// A house type's design: its standard plan, and the option packs that a buyer may choose from.
part proofs/design

import json { Json }
import ./finishes { Finish, Finished }
import ./options { Change, Incompatible, Problem, Target, Thing }
import ./plan { Code, House, Name, Plan }

pub data Pack is Json { name: Name, changes: List<Change> }
pub data Design { name: Name, standard: Plan, packs: Map<Code, Pack> }
pub Design is Json { is_saved = true }

pub data NotOffered { option: Code }

spec fn Design.has_change(self, option: Code, thing: Thing) -> Bool {
  @packs.get(option) is some(pack) and any change in pack.changes { change.thing() == thing }
}

// No two of the options change the same thing, even in the same way.
spec fn Design.has_no_rivals(self, chosen: [Code]) -> Bool {
  every a: Code, b: Code, thing: Thing {
    if chosen.has(a) and chosen.has(b) and @has_change(a, thing) and @has_change(b, thing) {
      a == b
    }
  }
}

// Returns the chosen packs' changes, in the design's order and not the buyer's.
fn Design.changes(self, chosen: [Code]) -> List<Change> {
  claim every code, pack in @packs {
    if chosen.has(code) {
      every change in pack.changes { result.has(change) }
    }
  }

  claim every change in result {
    any code, pack in @packs { chosen.has(code) and pack.changes.has(change) }
  }

  // A change that two packs both make is here twice, so that they clash.
  claim result.size
    == @packs.keys().filter(code => chosen.has(code)).sum(code => @packs[code].changes.size)
  claim if options.are_apart(result) { @has_no_rivals(chosen) }

  codes = @packs.keys().filter(code => chosen.has(code))
  proof sizes_add_up(self, codes)
  proof rivals_overlap(self, codes)
  codes.flat_map(code => @packs[code].changes)
}

// Returns the house that has these options, before any fitting is swapped. They're drawn on the
// standard plan, so a mirror image has them mirrored too.
pub fn Design.draw(self, chosen: [Code], is_mirrored: Bool) -> House {
  claim succeeds
    == (chosen.all(code => @packs.has(code))
      and options.are_compatible(@standard, @changes(chosen)))
  claim if succeeds and not is_mirrored {
    options.is_built_from(result.plan, @standard, @changes(chosen))
  }

  claim if succeeds {
    drawn = options.combine(@standard, @changes(chosen))
    identical(result, if is_mirrored { drawn.mirrored() } else { drawn })
  }

  // No two of a buyer's options name the same thing. A link that goes with its point isn't named.
  claim if succeeds { @has_no_rivals(chosen) }

  if chosen.first_where(code => not @packs.has(code)) is some(option) { fail NotOffered { option } }
  house = options.combine(@standard, @changes(chosen))
  if is_mirrored { house.mirrored() } else { house }
}

fn Design.swaps(self, chosen: [Code]) -> Map<Target, Finish> {
  var swaps = Map<Target, Finish>()
  for option, pack in @packs {
    if not chosen.has(option) { continue }
    for change in pack.changes {
      :swap_fitting(swap) = change else continue
      swaps[swap.target()] = Finish { option, fitting: swap.to }
    }
  }

  swaps
}

fn Pack.only_swaps(self) -> Bool {
  not @changes.is_empty() and @changes.all(change => change is :swap_fitting(_))
}

// Lists the chosen options that the buyer would pay for and get nothing from.
fn Design.without_effect(self, chosen: [Code], built: Finished) -> List<Code> {
  used = Set.of(built.finishes.values())
  @packs.keys().filter(option => {
    chosen.has(option) and @packs[option].only_swaps() and not used.has(option)
  })
}

// Returns the house that a buyer of these options gets.
pub fn Design.build(self, chosen: [Code], is_mirrored: Bool) -> Finished {
  built = finishes.apply(@draw(chosen, is_mirrored), @swaps(chosen))
  wasted = @without_effect(chosen, built)
  if not wasted.is_empty() {
    fail Incompatible { problems: wasted.map(option => Problem.no_effect(option)) }
  }

  built
}

// Returns the option that added, moved or altered each point that isn't standard.
pub fn Design.sources(self, chosen: [Code]) -> Map<Code, Code> {
  claim every point, option in result { chosen.has(option) and @has_change(option, :point(point)) }
  claim every option: Code, point: Code {
    if chosen.has(option) and @has_change(option, :point(point)) { result.has(point) }
  }

  var sources = Map<Code, Code>()
  for option, pack in @packs {
    invariant every done: Code, point: Code {
      if chosen.has(done) and not _rest.has(done) and @has_change(done, :point(point)) {
        sources.has(point)
      }
    }

    if not chosen.has(option) { continue }
    spec earlier = sources
    for at, change in pack.changes {
      invariant every point, _ in earlier { sources.has(point) }
      invariant every i in 0..at {
        if pack.changes[i].thing() is :point(point) { sources.has(point) }
      }

      if change.thing() is :point(code) { sources[code] = option }
    }
  }

  sources
}

// The same options make the same house, or are both refused, in whatever order they're chosen.
pub proof fn order_is_ignored(design: Design, a: [Code], b: [Code], is_mirrored: Bool) {
  require every code: Code { a.has(code) == b.has(code) }
  claim identical(design.changes(a), design.changes(b))
  claim identical(
    design.draw(a, is_mirrored) catch _ { none },
    design.draw(b, is_mirrored) catch _ { none },
  )

  filter_same(design.packs.keys(), code => a.has(code), code => b.has(code))
}

// ## Typing slips in swaps

// The fittings and rooms that a swap may name.
data Known { fittings: Set<Name>, rooms: Set<Code> }

fn Design.known(self) -> Known {
  var fittings = Set.of(@standard.points.map((_, point) => point.fitting))
  var rooms = Set.of(@standard.rooms.keys())
  for _, pack in @packs {
    for change in pack.changes {
      match change {
        :add_point(named) | :alter_point(named) => fittings.add(named.point.fitting)
        :add_room(named) => rooms.add(named.code)
        else => {}
      }
    }
  }

  Known { fittings, rooms }
}

fn Known.slips_in(self, change: Change) -> List<Problem> {
  :swap_fitting(swap) = change else return []
  var slips = List<Problem>()
  if not @fittings.has(swap.from) { slips.push(:unknown_fitting(swap.target())) }
  if swap.room is some(room) and not @rooms.has(room) { slips.push(:unknown_room(swap.from, room)) }

  slips
}

// Returns the options whose swaps name a fitting or a room that's nowhere in the design.
pub fn Design.slips(self) -> Map<Code, List<Problem>> {
  known = @known()
  var slips = Map<Code, List<Problem>>()
  for option, pack in @packs {
    found = pack.changes.flat_map(change => known.slips_in(change))
    if not found.is_empty() { slips[option] = found }
  }

  slips
}
