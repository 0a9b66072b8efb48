// What it means for a fold to be within the margin: `is_within` for the claims, and `is_close` for
// the code. Neither calls the other, so that one slip can't change both.

import ./breakdown { Fold }
import ./energies { EnergyTable }
import ./model
import ./strand { Strand }

// How far above the best energy a fold still counts as close, in the table's unit. A fold that's
// exactly this far above does count.
pub type Margin = Int where it >= 0, "the margin can't be negative"

// Whether these partners are a fold with an energy up to `limit`, which is the best fold's energy
// plus the margin.
pub spec fn is_within(
  strand: Strand,
  energies: EnergyTable,
  limit: Int,
  partners: List<Size?>,
) -> Bool {
  model.is_fold(strand, partners) and model.energy_of(strand, energies, partners) <= limit
}

// Whether the fold is within the margin of the best.
pub fn is_close(fold: Fold, best: Fold, margin: Margin) -> Bool {
  // The best fold is no worse than the open chain, so even the largest margin can be added to it.
  proved require best.energy <= 0
  claim never panics
  claim result == (fold.energy - best.energy <= margin)

  fold.energy <= best.energy + margin
}
