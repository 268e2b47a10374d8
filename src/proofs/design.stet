// Lemmas about putting several packs' changes in one list, and about their order.
part of design

proof fn sizes_add_up(design: Design, codes: [Code]) {
  require every code in codes { design.packs.has(code) }
  claim codes.flat_map(code => design.packs[code].changes).size
    == codes.sum(code => design.packs[code].changes.size)

  if not codes.is_empty() { sizes_add_up(design, codes[..codes.size - 1]) }
}

proof fn rivals_overlap(design: Design, codes: [Code]) {
  require every code in codes { design.packs.has(code) }
  claim if options.are_apart(codes.flat_map(code => design.packs[code].changes)) {
    design.has_no_rivals(codes)
  }

  changes = codes.flat_map(code => design.packs[code].changes)
  prove every a: Code, b: Code, thing: Thing {
    if a != b
        and codes.has(a)
        and codes.has(b)
        and design.has_change(a, thing)
        and design.has_change(b, thing) {
      not options.are_apart(changes)
    }
  } by {
    rivals_are_counted(design, codes, a, b, thing)
  }
}

proof fn rivals_are_counted(design: Design, codes: [Code], a: Code, b: Code, thing: Thing) {
  require every code in codes { design.packs.has(code) }
  require a != b, design.has_change(a, thing), design.has_change(b, thing)
  claim codes.flat_map(code => design.packs[code].changes).count(change => change.thing() == thing)
    >= Int(codes.has(a)) + Int(codes.has(b))

  if not codes.is_empty() {
    rivals_are_counted(design, codes[..codes.size - 1], a, b, thing)
  }
}

// ## The same changes in another order

proof fn same_drawing(a: Design, of_a: [Code], b: Design, of_b: [Code], is_mirrored: Bool) {
  require a.standard == b.standard, list_the_same(a, of_a, b, of_b)
  claim if a.draw(of_a, is_mirrored) returns first and b.draw(of_b, is_mirrored) returns second {
    first.plan == second.plan
  } by {
    changes_are_listed(a, of_a)
    changes_are_listed(b, of_b)
    one = options.combine(a.standard, a.changes(of_a))
    other = options.combine(b.standard, b.changes(of_b))
    options.same_changes_same_plan(
      one.plan,
      a.standard,
      a.changes(of_a),
      other.plan,
      b.standard,
      b.changes(of_b),
    )
    same_image(one, other)
  }
}

proof fn same_image(a: House, b: House) {
  require a.plan == b.plan
  claim if a.mirrored() returns first and b.mirrored() returns second {
    first.plan == second.plan
  } by {
    prove every code: Code {
      a.mirrored().plan.points.get(code) == b.mirrored().plan.points.get(code)
    } by {
      prove a.plan.points.get(code) == b.plan.points.get(code)
    }

    prove a.mirrored().plan.points == b.mirrored().plan.points
    prove a.mirrored().plan.rooms == b.mirrored().plan.rooms
    prove a.mirrored().plan.circuits == b.mirrored().plan.circuits
    prove a.mirrored().plan.links == b.mirrored().plan.links
  }
}

proof fn changes_are_listed(design: Design, chosen: [Code]) {
  claim every change: Change {
    design.changes(chosen).has(change) == any option: Code { design.lists(chosen, option, change) }
  }
}

proof fn same_sources(a: Design, of_a: [Code], b: Design, of_b: [Code]) {
  require list_the_same(a, of_a, b, of_b), a.has_no_rivals(of_a)
  claim a.sources(of_a) == b.sources(of_b)

  prove every point: Code { a.sources(of_a).get(point) == b.sources(of_b).get(point) }
}

spec fn Design.has_one_swap_each(self, chosen: [Code]) -> Bool {
  every a: Code, b: Code, swap: Swap, other: Swap {
    if chosen.has(a)
        and chosen.has(b)
        and @has_swap(a, swap)
        and @has_swap(b, other)
        and swap.target() == other.target() {
      a == b and swap == other
    }
  }
}

proof fn one_swap_each(design: Design, chosen: [Code]) {
  require options.are_apart(design.changes(chosen))
  claim design.has_one_swap_each(chosen)

  prove every option: Code, swap: Swap {
    if chosen.has(option) and design.has_swap(option, swap) {
      design.has_change(option, :fitting(swap.target()))
        and design.changes(chosen).has(:swap_fitting(swap))
    }
  }
}

proof fn same_finishes(
  a: Design,
  of_a: [Code],
  drawn_a: Plan,
  first: BuiltHouse,
  b: Design,
  of_b: [Code],
  drawn_b: Plan,
  second: BuiltHouse,
) {
  require drawn_a == drawn_b, a.has_one_swap_each(of_a)
  require list_the_same(a, of_a, b, of_b), first.sources == second.sources
  require differ_only_in_fittings(drawn_a, first.house.plan),
    differ_only_in_fittings(drawn_b, second.house.plan)
  require every code, _ in first.finishes { drawn_a.points.has(code) }
  require every code, _ in second.finishes { drawn_b.points.has(code) }
  require every code, point in drawn_a.points { a.is_finished(of_a, code, point, first) }
  require every code, point in drawn_b.points { b.is_finished(of_b, code, point, second) }
  claim first == second

  prove every option: Code, swap: Swap {
    (of_a.has(option) and a.has_swap(option, swap))
      == (of_b.has(option) and b.has_swap(option, swap))
  } by {
    prove a.lists(of_a, option, :swap_fitting(swap)) == b.lists(of_b, option, :swap_fitting(swap))
  }

  prove every code, point in drawn_a.points {
    first.finishes.get(code) == second.finishes.get(code)
      and first.house.plan.points.get(code) == second.house.plan.points.get(code)
  } by {
    prove a.is_finished(of_a, code, point, first) and b.is_finished(of_b, code, point, second)
  }

  prove every code: Code { first.finishes.get(code) == second.finishes.get(code) }
  prove every code: Code {
    first.house.plan.points.get(code) == second.house.plan.points.get(code)
  }

  prove first.finishes == second.finishes
  prove first.house.plan.points == second.house.plan.points
  prove first.house.plan == second.house.plan
}
