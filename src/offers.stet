// The options that a lot may have beside those of its own revision. They're drawn on the lot's own
// standard plan, so selling one brings in none of the other edits that have been made since.
import ./design { Design, Pack }
import ./options
import ./plan { Code, Plan }

pub type Packs = Map<Code, Pack>

// `held` has the lot's newer options as they were sold, and `on_sale` has those that may be added.
pub data Offer { held: Packs = Map(), on_sale: Packs = Map() }

fn fits_alone(pack: Pack, standard: Plan) -> Bool {
  _ = options.combine(standard, pack.changes) catch _ { return false }
  true
}

// Returns the chosen options that the lot's own revision lacks, and that it can be offered.
pub fn Offer.pick(self, own: Design, chosen: [Code]) -> Packs {
  var newer: Packs = Map()
  for option in chosen {
    if own.packs.has(option) { continue }
    pack = @held.get(option) else @on_sale.get(option) else continue
    if fits_alone(pack, own.standard) { newer[option] = pack }
  }

  newer
}

// Returns the design that a lot with these newer options is built from.
pub fn extend(take own: Design, newer: Packs) -> Design {
  for option, pack in newer { own.packs[option] = pack }
  own
}
