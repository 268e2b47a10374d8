// The options that a lot may have beside those of its own revision. They're drawn on the lot's own
// standard plan, so one is only sold if what it relies on in the latest plan is there too.
import ./design { Design, Pack }
import ./lines
import ./options { NamedPoint, Swap, Target }
import ./plan { Code, House, Plan }

pub type Packs = Map<Code, Pack>

// `held` has the lot's newer options as they were sold. Any other comes from the `latest` revision,
// which is none if nothing is being sold.
pub data Offer { held: Packs = Map(), latest: Design? = none }

pub fn Offer.is_on_sale(self, option: Str) -> Bool {
  @latest is some(latest) and latest.packs.has(option)
}

spec fn Offer.for_sale(self, own: Plan, option: Code) -> Pack? {
  if @latest is some(latest)
      and latest.packs.get(option) is some(pack)
      and plans_agree(pack, own, latest.standard) {
    pack
  } else {
    none
  }
}

spec fn Offer.newer_pack(self, own: Design, option: Code) -> Pack? {
  found = if @held.has(option) { @held.get(option) } else { @for_sale(own.standard, option) }
  if not own.packs.has(option)
      and found is some(pack)
      and options.are_compatible(own.standard, pack.changes) {
    pack
  } else {
    none
  }
}

fn fits_alone(pack: Pack, standard: Plan) -> Bool {
  _ = options.combine(standard, pack.changes) catch _ { return false }
  true
}

// Returns the latest revision's options that carry over to the lot's plan.
fn Offer.sellable(self, own: Plan) -> Packs {
  claim every option: Code { result.get(option) == @for_sale(own, option) }

  latest = @latest else return Map()
  new_targets = targets_in(latest.standard).difference(targets_in(own))
  latest.packs.filter((_, pack) => carries_over(pack, own, latest.standard, new_targets))
}

// Returns the chosen options that the lot's own revision lacks, and that it can be offered.
pub fn Offer.pick(self, own: Design, chosen: [Code]) -> Packs {
  claim every option: Code {
    result.get(option) == if chosen.has(option) { @newer_pack(own, option) } else { none }
  }

  sellable = @sellable(own.standard)
  var newer: Packs = Map()
  for option in chosen {
    if own.packs.has(option) { continue }
    pack = @held.get(option) else sellable.get(option) else continue
    if fits_alone(pack, own.standard) { newer[option] = pack }
  }

  newer
}

// Returns the design that a lot with these newer options is built from.
pub fn extend(take own: Design, newer: Packs) -> Design {
  claim identical(result.standard, (old own).standard)
  claim every option: Code {
    result.packs.get(option) == (newer.get(option) else (old own).packs.get(option))
  }

  claim if newer.is_empty() { identical(result, old own) }

  for option, pack in newer { own.packs[option] = pack }
  own
}

// Whatever is on sale, a choice never swaps the plan or an option for another behind a buyer's
// back.
pub proof fn nothing_sold_is_replaced(offer: Offer, own: Design, chosen: [Code]) {
  claim if extend(own, offer.pick(own, chosen)) returns design {
    identical(design.standard, own.standard)
      and (every option, pack in own.packs { design.packs.get(option) == pack })
      and every option, sold in offer.held {
        if not own.packs.has(option) and design.packs.get(option) is some(pack) { pack == sold }
      }
  }

  claim if chosen.all(option => own.packs.has(option)) {
    identical(extend(own, offer.pick(own, chosen)), own)
  }
}

// ## Comparing the lot's plan with the latest

// What a newer option needs of the lot's plan and the latest, to be sold.
spec fn plans_agree(pack: Pack, own: Plan, latest: Plan) -> Bool {
  amps_agree(pack, own, latest)
    and swaps_agree(pack, own, latest)
    and alters_agree(pack, own, latest)
}

spec fn amps_agree(pack: Pack, own: Plan, latest: Plan) -> Bool {
  every named: NamedPoint {
    if pack.changes.has(:add_point(named)) or pack.changes.has(:alter_point(named)) {
      own.circuits.get(named.point.circuit)?.amps == latest.circuits.get(named.point.circuit)?.amps
    }
  }
}

spec fn has_match(plan: Plan, swap: Swap) -> Bool {
  any _, point in plan.points { design.matches(swap, point) }
}

spec fn swaps_agree(pack: Pack, own: Plan, latest: Plan) -> Bool {
  every swap: Swap {
    if pack.changes.has(:swap_fitting(swap)) and has_match(latest, swap) { has_match(own, swap) }
  }
}

// An `alter` repeats all of its thing, so it would bring any other edit of that with it.
spec fn alters_agree(pack: Pack, own: Plan, latest: Plan) -> Bool {
  every change in pack.changes {
    if change is :alter_room(_) | :alter_circuit(_) | :alter_point(_) {
      options.agree_on(change.thing(), own, latest)
    }
  }
}

fn has_same_amps(circuit: Code, own: Plan, latest: Plan) -> Bool {
  own.circuits.get(circuit)?.amps == latest.circuits.get(circuit)?.amps
}

// Returns the targets of all swaps that would match one of the plan's points.
fn targets_in(plan: Plan) -> Set<Target> {
  claim every swap: Swap { result.has(swap.target()) == has_match(plan, swap) }

  in_house = plan.points.map((_, point) => Target { fitting: point.fitting, room: none })
  in_rooms = plan.points.map((_, point) => Target { fitting: point.fitting, room: point.at.room })
  Set.of(in_house + in_rooms)
}

// An option may fit the lot's plan, and yet rely on an edit that only the latest one has.
fn carries_over(pack: Pack, own: Plan, latest: Plan, new_targets: Set<Target>) -> Bool {
  proved require every swap: Swap {
    new_targets.has(swap.target()) == (has_match(latest, swap) and not has_match(own, swap))
  }

  claim result == plans_agree(pack, own, latest)

  pack.changes.all(change => match change {
    :add_point(named) => has_same_amps(named.point.circuit, own, latest)
    :alter_point(named) => has_same_amps(named.point.circuit, own, latest)
      and own.points.get(named.code) == latest.points.get(named.code)
    :alter_room(named) => own.rooms.get(named.code) == latest.rooms.get(named.code)
    :alter_circuit(named) => own.circuits.get(named.code) == latest.circuits.get(named.code)
    :swap_fitting(swap) => not new_targets.has(swap.target())
    :add_room(_) | :add_circuit(_) | :move_point(_) | :connect(_) => true
    :remove_room(_) | :remove_circuit(_) | :remove_point(_) | :disconnect(_) => true
  })
}

// The lot, whose design is `own`, buys this option from `latest`.
spec fn is_sold(pack: Pack, own: Design, latest: Design) -> Bool {
  any option: Code { Offer { latest }.newer_pack(own, option) == pack }
}

// A point that an option puts in has the amps that it would have in a house on the latest plan.
pub proof fn points_get_their_amps(
  pack: Pack,
  own: Design,
  latest: Design,
  bought: House,
  drawn: House,
  named: NamedPoint,
) {
  require is_sold(pack, own, latest)
  require options.is_built_from(bought.plan, own.standard, pack.changes)
  require options.is_built_from(drawn.plan, latest.standard, pack.changes)
  require pack.changes.has(:add_point(named)) or pack.changes.has(:alter_point(named))
  claim lines.of(bought).get(named.code)?.amps == lines.of(drawn).get(named.code)?.amps

  options.circuit_is_changed_or_standard(
    bought.plan, own.standard, drawn.plan, latest.standard, pack.changes, named.point.circuit,
  )
}
