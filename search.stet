// Finds the most stable fold.

import ./breakdown { Fold, describe }
import ./energies { EnergyTable }
import ./strand { Strand }
import ./tables
import ./traceback

pub fn best_fold(strand: Strand, energies: EnergyTable) -> Fold {
  filled = tables.fill(strand, energies)
  partners = traceback.best_partners(strand, energies, filled)

  // The traceback isn't trusted. Its fold is checked, and scored afresh from the researcher's
  // table.
  fold = describe(strand, energies, partners) else panic("the traceback didn't give a fold")
  if fold.energy != filled.exterior[0] { panic("the traceback's fold isn't the tables' best") }
  fold
}
