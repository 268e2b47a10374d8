// A house type's design: its standard plan, and the option packs that a buyer may choose from.
import json { Json }
import ./options { Change }
import ./plan { Code, House, Name, Plan }

pub data Pack is Json { name: Name, changes: List<Change> }
pub data Design { name: Name, standard: Plan, packs: Map<Code, Pack> }
pub Design is Json { is_saved = true }

pub data NotOffered { option: Code }

// Returns the chosen packs' changes, in the design's order and not the buyer's.
fn Design.changes(self, chosen: [Code]) -> List<Change> {
  claim every code, pack in @packs {
    if chosen.has(code) {
      every change in pack.changes { result.has(change) }
    }
  }

  claim every change in result {
    any code, pack in @packs { chosen.has(code) and pack.changes.has(change) }
  }

  // A change that two packs both make is here twice, so that they clash.
  claim result.size
    == @packs.keys().filter(code => chosen.has(code)).sum(code => @packs[code].changes.size)

  codes = @packs.keys().filter(code => chosen.has(code))
  proof sizes_add_up(self, codes)
  codes.flat_map(code => @packs[code].changes)
}

proof fn sizes_add_up(design: Design, codes: [Code]) {
  require every code in codes { design.packs.has(code) }
  claim codes.flat_map(code => design.packs[code].changes).size
    == codes.sum(code => design.packs[code].changes.size)

  if not codes.is_empty() { sizes_add_up(design, codes[..codes.size - 1]) }
}

// Returns the house that has these options. They're drawn on the standard plan, so a mirror image
// has them mirrored too.
pub fn Design.build(self, chosen: [Code], is_mirrored: Bool) -> House {
  claim succeeds
    == (chosen.all(code => @packs.has(code))
      and options.are_compatible(@standard, @changes(chosen)))
  claim if succeeds and not is_mirrored {
    options.is_built_from(result.plan, @standard, @changes(chosen))
  }

  claim if succeeds {
    drawn = options.combine(@standard, @changes(chosen))
    identical(result, if is_mirrored { drawn.mirrored() } else { drawn })
  }

  if chosen.first_where(code => not @packs.has(code)) is some(option) { fail NotOffered { option } }
  house = options.combine(@standard, @changes(chosen))
  if is_mirrored { house.mirrored() } else { house }
}

// Returns the option that added, moved or altered each point that isn't standard.
pub fn Design.sources(self, chosen: [Code]) -> Map<Code, Code> {
  var sources = Map<Code, Code>()
  for option, pack in @packs {
    if not chosen.has(option) { continue }
    for change in pack.changes {
      if change.thing() is :point(code) { sources[code] = option }
    }
  }

  sources
}

// The same options make the same house, or are both refused, in whatever order they're chosen.
pub proof fn order_is_ignored(design: Design, a: [Code], b: [Code], is_mirrored: Bool) {
  require every code: Code { a.has(code) == b.has(code) }
  claim identical(design.changes(a), design.changes(b))
  claim identical(
    design.build(a, is_mirrored) catch _ { none },
    design.build(b, is_mirrored) catch _ { none },
  )

  filter_same(design.packs.keys(), code => a.has(code), code => b.has(code))
}
