// Swaps of fittings: which points they change, which options they leave with no effect, and the
// typing slips that they can have. They're made once a house has all of its other changes.
part of design

// ## What a swap promises

spec fn Design.has_swap(self, option: Code, swap: Swap) -> Bool {
  @packs.get(option) is some(pack) and pack.changes.has(:swap_fitting(swap))
}

pub spec fn matches(swap: Swap, point: Point) -> Bool {
  swap.from == point.fitting and (swap.room is none or swap.room == point.at.room)
}

// A swap for the whole house gives way to any chosen one for the point's room.
spec fn Design.is_beaten(self, chosen: [Code], swap: Swap, point: Point) -> Bool {
  swap.room is none and any option: Code, rival: Swap {
    chosen.has(option)
      and @has_swap(option, rival)
      and matches(rival, point)
      and rival.room is not none
  }
}

// The point that was drawn like this has the winning swap's fitting and option. If no swap matches
// it, it has its own fitting and no finish.
spec fn Design.is_finished(
  self,
  chosen: [Code],
  code: Code,
  point: Point,
  built: BuiltHouse,
) -> Bool {
  fitting = built.house.plan.points.get(code)?.fitting
  if built.finishes.get(code) is some(option) {
    chosen.has(option) and any swap: Swap {
      @has_swap(option, swap)
        and matches(swap, point)
        and not @is_beaten(chosen, swap, point)
        and fitting == swap.to
    }
  } else {
    fitting == point.fitting and every option: Code, swap: Swap {
      if chosen.has(option) and @has_swap(option, swap) { not matches(swap, point) }
    }
  }
}

spec fn differ_only_in_fittings(a: Plan, b: Plan) -> Bool {
  identical(b, Plan { ..a, points: b.points })
    and (every code: Code { a.points.has(code) == b.points.has(code) })
    and every code, point in a.points {
      b.points.get(code) is some(other) and other == Point { ..point, fitting: other.fitting }
    }
}

// ## Making swaps

// The fitting that a swap gives, and the option that it's in.
data Finish { option: Code, fitting: Name }

fn Design.swaps(self, chosen: [Code]) -> Map<Target, Finish> {
  claim every target, finish in result {
    chosen.has(finish.option) and any swap: Swap {
      @has_swap(finish.option, swap) and swap.target() == target and swap.to == finish.fitting
    }
  }

  claim every option: Code, swap: Swap {
    if chosen.has(option) and @has_swap(option, swap) { result.has(swap.target()) }
  }

  var swaps = Map<Target, Finish>()
  for option, pack in @packs {
    invariant every done: Code, swap: Swap {
      if chosen.has(done) and not _rest.has(done) and @has_swap(done, swap) {
        swaps.has(swap.target())
      }
    }

    if not chosen.has(option) { continue }
    spec earlier = swaps
    for at, change in pack.changes {
      invariant every target, _ in earlier { swaps.has(target) }
      invariant every i in 0..at {
        if pack.changes[i] is :swap_fitting(done) { swaps.has(done.target()) }
      }

      :swap_fitting(swap) = change else continue
      swaps[swap.target()] = Finish { option, fitting: swap.to }
    }
  }

  swaps
}

fn winner(swaps: Map<Target, Finish>, point: Point) -> Finish? {
  swaps.get(Target { fitting: point.fitting, room: point.at.room })
    else swaps.get(Target { fitting: point.fitting, room: none })
}

// Returns the house with its new fittings, and the option that gave each. Each point is looked up
// as it was drawn, so one swap's result never feeds another.
fn make_swaps(drawn: House, swaps: Map<Target, Finish>) -> (House, Map<Code, Code>) {
  claim differ_only_in_fittings(drawn.plan, result.0.plan)
  claim every code, _ in result.1 { drawn.plan.points.has(code) }
  claim every code, point in drawn.plan.points {
    (house, finishes) = result
    finishes.get(code) == winner(swaps, point)?.option
      and house.plan.points.get(code)?.fitting == (winner(swaps, point)?.fitting else point.fitting)
  }

  var house = copy drawn, finishes = Map<Code, Code>()
  for code, point in drawn.plan.points {
    invariant every done, was in drawn.plan.points {
      if not _rest.has(done) and winner(swaps, was) is some(won) {
        finishes.get(done) == won.option
          and house.plan.points.get(done) == Point { ..was, fitting: won.fitting }
      } else {
        not finishes.has(done) and house.plan.points.get(done) == was
      }
    }

    finish = winner(swaps, point) else continue
    house.refit(code, finish.fitting)
    finishes[code] = finish.option
  }

  (house, finishes)
}

// ## Options with no effect

// The option has swaps and no other changes, and no point has its finish.
spec fn Design.is_wasted(self, option: Code, built: BuiltHouse) -> Bool {
  @packs.get(option) is some(pack)
    and pack.changes.size > 0
    and (every change in pack.changes { change is :swap_fitting(_) })
    and every _, finish in built.finishes { finish != option }
}

fn Pack.only_swaps(self) -> Bool {
  not @changes.is_empty() and @changes.all(change => change is :swap_fitting(_))
}

// Lists the chosen options that the buyer would pay for and get nothing from.
fn Design.without_effect(self, chosen: [Code], built: BuiltHouse) -> List<Code> {
  claim every option: Code {
    result.has(option) == (chosen.has(option) and @is_wasted(option, built))
  }

  used = Set.of(built.finishes.values())
  @packs.keys().filter(option => {
    chosen.has(option) and @packs[option].only_swaps() and not used.has(option)
  })
}

// ## Typing slips

spec fn gives_fitting(change: Change, fitting: Name) -> Bool {
  match change {
    :add_point(named) | :alter_point(named) => named.point.fitting == fitting
    else => false
  }
}

spec fn Design.has_fitting(self, fitting: Name) -> Bool {
  (any _, point in @standard.points { point.fitting == fitting }) or any _, pack in @packs {
    any change in pack.changes { gives_fitting(change, fitting) }
  }
}

spec fn Design.has_room(self, room: Code) -> Bool {
  @standard.rooms.has(room) or any _, pack in @packs {
    any change in pack.changes { change is :add_room(named) and named.code == room }
  }
}

spec fn Design.is_slip(self, swap: Swap) -> Bool {
  not @has_fitting(swap.from) or (swap.room is some(room) and not @has_room(room))
}

pub spec fn Design.has_no_slips(self) -> Bool {
  every option: Code, swap: Swap { not (@has_swap(option, swap) and @is_slip(swap)) }
}

// The fittings and rooms that a swap may name.
data Known { fittings: Set<Name>, rooms: Set<Code> }

fn Design.known(self) -> Known {
  claim every fitting: Name { result.fittings.has(fitting) == @has_fitting(fitting) }
  claim every room: Code { result.rooms.has(room) == @has_room(room) }

  changes = @changes(@packs.keys())
  fittings = changes.filter_map(change => match change {
    :add_point(named) | :alter_point(named) => some(named.point.fitting)
    else => none
  })

  rooms =
    changes.filter_map(change => if change is :add_room(named) { some(named.code) } else { none })
  Known {
    fittings: Set.of(@standard.points.map((_, point) => point.fitting) + fittings),
    rooms: Set.of(@standard.rooms.keys() + rooms),
  }
}

fn Known.slips_in(self, change: Change) -> List<Problem> {
  :swap_fitting(swap) = change else return []
  var slips = List<Problem>()
  if not @fittings.has(swap.from) { slips.push(:unknown_fitting(swap.target())) }
  if swap.room is some(room) and not @rooms.has(room) { slips.push(:unknown_room(swap.from, room)) }

  slips
}

// Returns the options whose swaps name a fitting or a room that's nowhere in the design.
pub fn Design.slips(self) -> Map<Code, List<Problem>> {
  claim every option: Code {
    result.has(option) == any swap: Swap { @has_swap(option, swap) and @is_slip(swap) }
  }

  claim every _, found in result { not found.is_empty() }

  known = @known()
  var slips = Map<Code, List<Problem>>()
  for option, pack in @packs {
    found = pack.changes.flat_map(change => known.slips_in(change))
    if not found.is_empty() { slips[option] = found }
  }

  slips
}
