// What a lot may buy. It can always have the options of its own revision. Any other is *newer*, and
// is drawn on the lot's own standard plan, so it's only sold if what it relies on in the latest
// plan is there too.
import error
import json { AsText, Json }
import server/db { Tx }
import server/row
import ./access
import ./copies { Key }
import ./design { Design, Pack }
import ./house_types
import ./lines
import ./lots { Lot }
import ./options { NamedPoint, Swap, Target }
import ./plan { Code, House, Plan }
import ./refusals

pub type Packs = Map<Code, Pack>

// `held` has the lot's newer options as they were sold. Any other comes from the `latest` revision,
// which is none if nothing is being sold.
pub data Offer { held: Packs = Map(), latest: Design? = none }

// ## Finding a lot's offer

// Why a lot's house is being built. Each Lot here is its latest version.
pub type Occasion = new_lot | new_design(Lot) | choice(Lot)

// The newer options that are saved with each version of a lot.
pub type SavedPacks = distinct Packs
pub SavedPacks is Json { is_saved = true }

fn load_held(edit tx: Tx, key: Key) -> Packs {
  saved = row.required(tx.one<AsText<SavedPacks>>("""
    select newer_options from {access.versions()} where lot = {key.lot} and version = {key.version}
    """))

  saved.value.value
}

// `own` is the design in `wanted`'s revision. Nothing is read unless that lacks one of its options.
pub fn find(edit tx: Tx, occasion: Occasion, wanted: Lot, own: Design) -> Offer {
  claim if succeeds
      and occasion is :new_design(was) | :choice(was)
      and was.house_type == wanted.house_type
      and wanted.options.any(option => not own.packs.has(option)) {
    any load_held(_, key) returned held { key == was.key() and identical(result.held, held) }
  }

  claim if succeeds and result.latest is some(on_sale) {
    occasion is :choice(_)
      and any house_types.find_revision(_, house_type, number) returned some(latest) {
        house_type == wanted.house_type
          and number is none
          and identical(on_sale, latest.design.value)
      }
  }

  newer = wanted.options.filter(option => not own.packs.has(option))
  if newer.is_empty() { return Offer {} }

  var offer = Offer {}
  match occasion {
    :new_lot => {}
    // Newer options don't go with a lot to another house type.
    :new_design(was) => if was.house_type == wanted.house_type {
      offer.held = load_held(edit tx, was.key())
    }
    :choice(was) => {
      offer.held = load_held(edit tx, was.key())
      if newer.any(option => not was.options.has(option)) {
        latest = house_types.require_revision(edit tx, wanted.house_type)
        offer.latest = take latest.design.value
      }
    }
  }

  offer
}

// ## Picking from an offer

spec fn Offer.pack_if_plans_agree(self, own: Plan, option: Code) -> Pack? {
  if @latest is some(latest)
      and latest.packs.get(option) is some(pack)
      and plans_agree(pack, own, latest.standard) {
    pack
  } else {
    none
  }
}

spec fn Offer.newer_pack(self, own: Design, option: Code) -> Pack? {
  found = if @held.has(option) {
    @held.get(option)
  } else {
    @pack_if_plans_agree(own.standard, option)
  }

  if not own.packs.has(option)
      and found is some(pack)
      and options.are_compatible(own.standard, pack.changes) {
    pack
  } else {
    none
  }
}

fn fits_alone(pack: Pack, standard: Plan) -> Bool {
  _ = options.combine(standard, pack.changes) catch _ { return false }
  true
}

// Returns the latest revision's options that carry over to the lot's plan.
fn Offer.packs_that_carry_over(self, own: Plan) -> Packs {
  claim every option: Code { result.get(option) == @pack_if_plans_agree(own, option) }

  latest = @latest else return Map()
  new_targets = targets_in(latest.standard).difference(targets_in(own))
  latest.packs.filter((_, pack) => carries_over(pack, own, latest.standard, new_targets))
}

// Returns the chosen options that the lot's own revision lacks, and that it can be offered.
pub fn Offer.pick(self, own: Design, chosen: [Code]) -> Packs {
  claim every option: Code {
    result.get(option) == if chosen.has(option) { @newer_pack(own, option) } else { none }
  }

  carried_over = @packs_that_carry_over(own.standard)
  var newer: Packs = Map()
  for option in chosen {
    if own.packs.has(option) { continue }
    pack = @held.get(option) else carried_over.get(option) else continue
    if fits_alone(pack, own.standard) { newer[option] = pack }
  }

  newer
}

// The refusal of an option that the lot's revision lacks, and that `pick` left out.
pub fn Offer.refusal(self, option: Code, revision: Int) -> error.Error {
  refusal = if @latest is some(latest) and latest.packs.has(option) {
    error.new(
      422,
      "that option doesn't suit revision {revision}, so an estimator has to move the lot first",
      code: "not_offered",
    )
  } else {
    error.new(422, "revision {revision} doesn't offer that option", code: "not_offered")
  }

  refusals.about(refusal, option)
}

// Returns the design that a lot with these newer options is built from.
pub fn extend(take own: Design, newer: Packs) -> Design {
  claim identical(result.standard, (old own).standard)
  claim every option: Code {
    result.packs.get(option) == (newer.get(option) else (old own).packs.get(option))
  }

  claim if newer.is_empty() { identical(result, old own) }

  for option, pack in newer { own.packs[option] = pack }
  own
}

// Whatever is on sale, a choice never swaps the plan or an option for another behind a buyer's
// back.
pub proof fn nothing_sold_is_replaced(offer: Offer, own: Design, chosen: [Code]) {
  claim if extend(own, offer.pick(own, chosen)) returns design {
    identical(design.standard, own.standard)
      and (every option, pack in own.packs { design.packs.get(option) == pack })
      and every option, sold in offer.held {
        if not own.packs.has(option) and design.packs.get(option) is some(pack) { pack == sold }
      }
  }

  claim if chosen.all(option => own.packs.has(option)) {
    identical(extend(own, offer.pick(own, chosen)), own)
  }
}

// ## Comparing the lot's plan with the latest

// What a newer option needs of the lot's plan and the latest, to be sold.
spec fn plans_agree(pack: Pack, own: Plan, latest: Plan) -> Bool {
  amps_agree(pack, own, latest)
    and swaps_agree(pack, own, latest)
    and alters_agree(pack, own, latest)
}

spec fn amps_agree(pack: Pack, own: Plan, latest: Plan) -> Bool {
  every named: NamedPoint {
    if pack.changes.has(:add_point(named)) or pack.changes.has(:alter_point(named)) {
      own.circuits.get(named.point.circuit)?.amps == latest.circuits.get(named.point.circuit)?.amps
    }
  }
}

spec fn has_match(plan: Plan, swap: Swap) -> Bool {
  any _, point in plan.points { design.matches(swap, point) }
}

spec fn swaps_agree(pack: Pack, own: Plan, latest: Plan) -> Bool {
  every swap: Swap {
    if pack.changes.has(:swap_fitting(swap)) and has_match(latest, swap) { has_match(own, swap) }
  }
}

// An `alter` repeats all of its thing, so it would bring any other edit of that with it.
spec fn alters_agree(pack: Pack, own: Plan, latest: Plan) -> Bool {
  every change in pack.changes {
    if change is :alter_room(_) | :alter_circuit(_) | :alter_point(_) {
      options.agree_on(change.thing(), own, latest)
    }
  }
}

fn has_same_amps(circuit: Code, own: Plan, latest: Plan) -> Bool {
  own.circuits.get(circuit)?.amps == latest.circuits.get(circuit)?.amps
}

// Returns the targets of all swaps that would match one of the plan's points.
fn targets_in(plan: Plan) -> Set<Target> {
  claim every swap: Swap { result.has(swap.target()) == has_match(plan, swap) }

  in_house = plan.points.map((_, point) => Target { fitting: point.fitting, room: none })
  in_rooms = plan.points.map((_, point) => Target { fitting: point.fitting, room: point.at.room })
  Set.of(in_house + in_rooms)
}

// An option may fit the lot's plan, and yet rely on an edit that only the latest one has.
fn carries_over(pack: Pack, own: Plan, latest: Plan, new_targets: Set<Target>) -> Bool {
  proved require every swap: Swap {
    new_targets.has(swap.target()) == (has_match(latest, swap) and not has_match(own, swap))
  }

  claim result == plans_agree(pack, own, latest)

  pack.changes.all(change => match change {
    :add_point(named) => has_same_amps(named.point.circuit, own, latest)
    :alter_point(named) => has_same_amps(named.point.circuit, own, latest)
      and own.points.get(named.code) == latest.points.get(named.code)
    :alter_room(named) => own.rooms.get(named.code) == latest.rooms.get(named.code)
    :alter_circuit(named) => own.circuits.get(named.code) == latest.circuits.get(named.code)
    :swap_fitting(swap) => not new_targets.has(swap.target())
    :add_room(_) | :add_circuit(_) | :move_point(_) | :connect(_) => true
    :remove_room(_) | :remove_circuit(_) | :remove_point(_) | :disconnect(_) => true
  })
}

// The lot, whose design is `own`, buys this option from `latest`.
spec fn is_bought_from(pack: Pack, own: Design, latest: Design) -> Bool {
  any option: Code { Offer { latest }.newer_pack(own, option) == pack }
}

// A point that an option puts in has the amps that it would have in a house on the latest plan.
pub proof fn points_get_their_amps(
  pack: Pack,
  own: Design,
  latest: Design,
  bought: House,
  drawn: House,
  named: NamedPoint,
) {
  require is_bought_from(pack, own, latest)
  require options.is_built_from(bought.plan, own.standard, pack.changes)
  require options.is_built_from(drawn.plan, latest.standard, pack.changes)
  require pack.changes.has(:add_point(named)) or pack.changes.has(:alter_point(named))
  claim lines.of(bought).get(named.code)?.amps == lines.of(drawn).get(named.code)?.amps

  options.circuit_is_changed_or_standard(
    bought.plan, own.standard, drawn.plan, latest.standard, pack.changes, named.point.circuit,
  )
}
