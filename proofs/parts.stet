// The steps that prove a fold's stems and loops.

part of breakdown

// What `describe` has listed when it gets to `first`. If the pair there carries a stem on, that
// stem is unfinished, and has no loop yet.
spec fn are_parts_before(fold: Pairing, first: Int, stems: [Stem], loops: [Loop]) -> Bool {
  is_unfinished = fold.is_stacked_in(first)
  stems.size == loops.size + (if is_unfinished { 1 } else { 0 })
    and (every at, part in loops {
      is_stem(fold, stems[at]) and is_loop_at(fold, stems[at].run().past() - 1, part)
    })
    and if is_unfinished {
      stem = stems[loops.size]
      is_run(fold, stem)
        and stem.run().past() == first
        and stem.energy == fold.end(stem.outer.first) + fold.stacks(stem.outer.first, first)
    }
}

pub proof fn pair_is_in_a_stem(strand: Strand, energies: EnergyTable, fold: Fold) {
  require is_described(strand, energies, fold)
  claim every pair in fold.pairs {
    any stem in fold.stems { stem.run().has(pair.first, pair.last) }
  }
}
