// Finds the most stable fold that a ban permits.

import ./ban { Ban, obeys }
import ./breakdown { Fold, describe, is_described }
import ./energies { EnergyTable }
import ./model
import ./recurrences { Filled }
import ./strand { Strand }
import ./tables
import ./traceback

// Whether the fold obeys the ban, and no other that does is more stable.
pub spec fn is_best(strand: Strand, energies: EnergyTable, ban: Ban, fold: Fold) -> Bool {
  is_described(strand, energies, fold) and obeys(fold.partners, ban) and every other: List<Size?> {
    if model.is_fold(strand, other) and obeys(other, ban) {
      fold.energy <= model.energy_of(strand, energies, other)
    }
  }
}

pub fn best_fold(strand: Strand, energies: EnergyTable, ban: Ban) -> Fold {
  proved require ban.fits(strand.size())
  claim never panics
  claim terminates
  claim -500_000_000 <= result.energy <= 0
  claim is_best(strand, energies, ban, result)

  filled = tables.fill(strand, energies, ban)
  spec solved = Filled { strand, energies, ban, tables: filled }
  proof recurrences.whole_can_fold(solved)
  prove every other: List<Size?> {
    if model.is_fold(strand, other) and obeys(other, ban) {
      filled.exterior[0] <= model.energy_of(strand, energies, other)
    }
  } by {
    spec rival = model.Pairing { strand, energies, partners: other }
    model.whole_is_span(rival)
    recurrences.no_fold_is_lower(solved, rival, solved.whole())
  }

  partners = traceback.best_partners(strand, energies, ban, filled)

  proof recurrences.plan_is_a_best_fold(solved, model.Pairing { strand, energies, partners })

  // The fold is scored afresh from the researcher's table. These checks are proved to pass, and
  // stay since they cost little and a build needn't have been proved.
  fold = describe(strand, energies, partners) else panic("the traceback didn't give a fold")
  if not ban.permits(partners) { panic("the traceback's fold is banned") }
  if fold.energy != filled.exterior[0] { panic("the traceback's fold isn't the tables' best") }

  fold
}
