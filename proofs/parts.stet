// Lemmas about a fold's stems and loops.

part of breakdown

pub proof fn pair_is_in_a_stem(strand: Strand, energies: EnergyTable, fold: Fold) {
  require is_described(strand, energies, fold)
  claim every pair in fold.pairs {
    any stem in fold.stems {
      stem.outer.first <= pair.first < stem.past()
        and pair.last == stem.outer.last - (pair.first - stem.outer.first)
    }
  }

  prove every at, pair in fold.pairs { firsts(fold.stems)[at] == pair.first }
}
