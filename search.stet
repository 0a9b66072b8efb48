// Finds the most stable fold that a demand permits.

import ./breakdown { Fold, describe, is_described }
import ./demand { Demand, obeys }
import ./energies { EnergyTable }
import ./model
import ./recurrences { Filled }
import ./strand { Strand }
import ./tables { impossible, max_reach }
import ./traceback

// Whether the fold obeys the demand, and beats every other that does.
pub spec fn is_best(strand: Strand, energies: EnergyTable, demand: Demand, fold: Fold) -> Bool {
  is_described(strand, energies, fold)
    and obeys(fold.partners, demand)
    and every other: List<Size?> {
      if model.is_fold(strand, other) and obeys(other, demand) {
        beats(strand, energies, fold, other)
      }
    }
}

// The same if there's a fold, and otherwise whether no fold obeys the demand.
pub spec fn is_best_if_any(
  strand: Strand,
  energies: EnergyTable,
  demand: Demand,
  found: Fold?,
) -> Bool {
  if found is some(fold) { return is_best(strand, energies, demand, fold) }
  every other: List<Size?> { not (model.is_fold(strand, other) and obeys(other, demand)) }
}

// Whether the fold is more stable than the other, or is as stable and doesn't lose the tie.
pub spec fn beats(strand: Strand, energies: EnergyTable, fold: Fold, other: List<Size?>) -> Bool {
  energy = model.energy_of(strand, energies, other)
  fold.energy < energy or (fold.energy == energy and not model.wins_tie(other, fold.partners))
}

// For a demand that needs no base to pair, and so allows the open chain at least.
pub fn best_fold(strand: Strand, energies: EnergyTable, demand: Demand) -> Fold {
  proved require demand.fits(strand.size()), demand.spares(0, strand.size())
  claim never panics
  claim terminates
  claim -max_reach <= result.energy <= 0
  claim is_best(strand, energies, demand, result)

  best_if_any(strand, energies, demand) else panic("the open chain obeys the demand")
}

// Returns none if no fold obeys the demand.
pub fn best_if_any(strand: Strand, energies: EnergyTable, demand: Demand) -> Fold? {
  proved require demand.fits(strand.size())
  claim never panics
  claim terminates
  claim is_best_if_any(strand, energies, demand, result)
  claim if result is some(fold) { fold.energy.abs() <= impossible }
  claim if demand.spares(0, strand.size()) {
    result is some(fold) and -max_reach <= fold.energy <= 0
  }

  filled = tables.fill(strand, energies, demand)
  spec solved = Filled { strand, energies, demand, tables: filled }
  prove solved.is_lowest(solved.whole(), solved.value(solved.whole()))
  prove every other: List<Size?> {
    if model.is_fold(strand, other) and obeys(other, demand) { solved.is_real(solved.whole()) }
  } by {
    recurrences.rival_makes_it_real(solved, other)
  }

  if not filled.has_fold() { return none }

  partners = traceback.best_partners(strand, energies, demand, filled)

  spec plan = model.Pairing { strand, energies, partners }
  proof recurrences.plan_is_a_best_fold(solved, plan)

  // The fold is scored afresh from the researcher's table. These checks are proved to pass, and
  // stay since they cost little and a build needn't have been proved.
  fold = describe(strand, energies, partners) else panic("the traceback didn't give a fold")
  if not demand.permits(partners) { panic("the traceback's fold disobeys the demand") }
  if fold.energy != filled.exterior[0] { panic("the traceback's fold isn't the tables' best") }

  prove every other: List<Size?> {
    if model.is_fold(strand, other) and obeys(other, demand) {
      beats(strand, energies, fold, other)
    }
  } by {
    recurrences.plan_beats(solved, plan, other)
  }

  fold
}

// The rule for ties leaves nothing to chance: any search that's correct gives the same pairs.
pub proof fn best_is_unique(
  strand: Strand,
  energies: EnergyTable,
  demand: Demand,
  one: Fold,
  other: Fold,
) {
  require is_best(strand, energies, demand, one), is_best(strand, energies, demand, other)
  claim one.partners == other.partners

  prove beats(strand, energies, one, other.partners)
    and beats(strand, energies, other, one.partners)
  prove every to in 0..=one.partners.size { model.agree_before(one.partners, other.partners, to) }
}
