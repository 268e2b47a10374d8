// The options that a lot may have beside those of its own revision. They're drawn on the lot's own
// standard plan, so selling one brings in none of the other edits that have been made since.
import ./design { Design, Pack }
import ./lines
import ./options { NamedPoint }
import ./plan { Code, Plan }

pub type Packs = Map<Code, Pack>

// `held` has the lot's newer options as they were sold. Any other comes from the `latest` revision,
// which is none if nothing is being sold.
pub data Offer { held: Packs = Map(), latest: Design? = none }

spec fn Offer.for_sale(self, option: Code) -> Pack? {
  if @latest is some(latest) and latest.packs.get(option) is some(pack) { pack } else { none }
}

spec fn Offer.newer_pack(self, own: Design, option: Code) -> Pack? {
  found = if @held.has(option) { @held.get(option) } else { @for_sale(option) }
  if not own.packs.has(option)
      and found is some(pack)
      and options.are_compatible(own.standard, pack.changes) {
    pack
  } else {
    none
  }
}

fn fits_alone(pack: Pack, standard: Plan) -> Bool {
  _ = options.combine(standard, pack.changes) catch _ { return false }
  true
}

// Returns the chosen options that the lot's own revision lacks, and that it can be offered.
pub fn Offer.pick(self, own: Design, chosen: [Code]) -> Packs {
  claim every option: Code {
    result.get(option) == if chosen.has(option) { @newer_pack(own, option) } else { none }
  }

  var newer: Packs = Map()
  for option in chosen {
    if own.packs.has(option) { continue }
    pack = @held.get(option) else @latest?.packs.get(option) else continue
    if fits_alone(pack, own.standard) { newer[option] = pack }
  }

  newer
}

// Returns the design that a lot with these newer options is built from.
pub fn extend(take own: Design, newer: Packs) -> Design {
  claim identical(result.standard, (old own).standard)
  claim every option: Code {
    result.packs.get(option) == (newer.get(option) else (old own).packs.get(option))
  }

  claim if newer.is_empty() { identical(result, old own) }

  for option, pack in newer { own.packs[option] = pack }
  own
}

// Whatever is on sale, a choice never swaps the plan or an option for another behind a buyer's
// back.
pub proof fn nothing_sold_is_replaced(offer: Offer, own: Design, chosen: [Code]) {
  claim if extend(own, offer.pick(own, chosen)) returns design {
    identical(design.standard, own.standard)
      and (every option, pack in own.packs { design.packs.get(option) == pack })
      and every option, sold in offer.held {
        if not own.packs.has(option) and design.packs.get(option) is some(pack) { pack == sold }
      }
  }

  claim if chosen.all(option => own.packs.has(option)) {
    identical(extend(own, offer.pick(own, chosen)), own)
  }
}

// ## What a sale never does to a buyer

// The lot, whose design is `own`, buys this option from `latest`.
spec fn is_sold(pack: Pack, own: Design, latest: Design) -> Bool {
  any option: Code { Offer { latest }.newer_pack(own, option) == pack }
}

// A point that an option puts in has the amps that it would have in a house on the latest plan.
pub proof fn points_get_their_amps(pack: Pack, own: Design, latest: Design, named: NamedPoint) {
  require is_sold(pack, own, latest)
  require pack.changes.has(:add_point(named)) or pack.changes.has(:alter_point(named))
  claim if options.combine(own.standard, pack.changes) returns bought
      and options.combine(latest.standard, pack.changes) returns drawn {
    lines.of(bought).get(named.code)?.amps == lines.of(drawn).get(named.code)?.amps
  }
}
