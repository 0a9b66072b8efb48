// Finds an RNA sequence's most stable fold, and shows which of its stems have close rivals.

import ./breakdown { Fold }
import ./energies { EnergyTable }
import ./search
import ./strand { BadStrand, Strand }

// Returns the most stable fold without crossing pairs. `sequence` is written from its 5' end in the
// letters ACGU, in either case, and T is read as U. `keep_unpaired` has positions, counted from 0.
export fn fold(sequence: Str, energies: EnergyTable, keep_unpaired: [Size]) -> Fold
    fails BadStrand {
  search.best_fold(Strand.parse(sequence, keep_unpaired), energies, :nothing)
}
