// Finds the most stable fold that a ban permits.

import ./ban { Ban }
import ./breakdown { Fold, describe }
import ./energies { EnergyTable }
import ./strand { Strand }
import ./tables
import ./traceback

pub fn best_fold(strand: Strand, energies: EnergyTable, ban: Ban) -> Fold {
  filled = tables.fill(strand, energies, ban)
  partners = traceback.best_partners(strand, energies, ban, filled)

  // The traceback isn't trusted. Its fold is checked, and scored afresh from the researcher's
  // table.
  fold = describe(strand, energies, partners) else panic("the traceback didn't give a fold")
  if not ban.permits(partners) { panic("the traceback's fold is banned") }
  if fold.energy != filled.exterior[0] { panic("the traceback's fold isn't the tables' best") }
  fold
}
