// Lemmas about putting several packs' changes in one list.
part of design

proof fn sizes_add_up(design: Design, codes: [Code]) {
  require every code in codes { design.packs.has(code) }
  claim codes.flat_map(code => design.packs[code].changes).size
    == codes.sum(code => design.packs[code].changes.size)

  if not codes.is_empty() { sizes_add_up(design, codes[..codes.size - 1]) }
}

proof fn rivals_overlap(design: Design, codes: [Code]) {
  require every code in codes { design.packs.has(code) }
  claim if options.are_apart(codes.flat_map(code => design.packs[code].changes)) {
    design.has_no_rivals(codes)
  }

  changes = codes.flat_map(code => design.packs[code].changes)
  prove every a: Code, b: Code, thing: Thing {
    if a != b
        and codes.has(a)
        and codes.has(b)
        and design.has_change(a, thing)
        and design.has_change(b, thing) {
      not options.are_apart(changes)
    }
  } by {
    rivals_are_counted(design, codes, a, b, thing)
  }
}

proof fn rivals_are_counted(design: Design, codes: [Code], a: Code, b: Code, thing: Thing) {
  require every code in codes { design.packs.has(code) }
  require a != b, design.has_change(a, thing), design.has_change(b, thing)
  claim codes.flat_map(code => design.packs[code].changes).count(change => change.thing() == thing)
    >= Int(codes.has(a)) + Int(codes.has(b))

  if not codes.is_empty() {
    rivals_are_counted(design, codes[..codes.size - 1], a, b, thing)
  }
}
