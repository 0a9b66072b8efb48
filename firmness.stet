// Judges how firm a stem is, by searching for the best folds without it. If it's partly rivaled,
// cores.stet finds the part that holds.

import ./breakdown { Fold, Stem }
import ./cores { firm_core, is_core }
import ./demand { Demand }
import ./energies { EnergyTable }
import ./margins { Margin, is_close, is_within }
import ./run { Run }
import ./search
import ./strand { Strand }

pub type Firmness =
  // Every fold within the margin has all of the stem's pairs.
  | firm
  // Some fold within the margin lacks part of the stem, but each has at least one of its pairs.
  | partly_rivaled
  // Some fold within the margin has none of the stem's pairs.
  | rivaled

// How firm a stem is, and the folds that show it. They're given even if they're beyond the margin.
pub data Judgment {
  stem: Stem,
  firmness: Firmness,
  // The most stable fold that lacks at least one of the stem's pairs. Other folds within the margin
  // may lack many more of them than this one does.
  rival: Fold,
  // The most stable fold that has none of them.
  full_rival: Fold,
  // For a partly rivaled stem, the longest unbroken run of its pairs that every fold within the
  // margin has, or the outermost of equally long ones. It's none if there's no such pair.
  core: Run?,
}

// Whether the rivals are the best that there are, and the verdict and the core follow from them.
pub spec fn Judgment.is_fair(self, strand: Strand, energies: EnergyTable, limit: Int) -> Bool {
  search.is_best(strand, energies, :lacking_some(@stem.run()), @rival)
    and search.is_best(strand, energies, :lacking_all(@stem.run()), @full_rival)
    and (@firmness == :firm) == not is_within(strand, energies, limit, @rival.partners)
    and (@firmness == :rivaled) == is_within(strand, energies, limit, @full_rival.partners)
    and if @firmness == :partly_rivaled {
      is_core(strand, energies, limit, @stem.run(), @core)
    } else {
      @core is none
    }
}

pub fn judge(
  strand: Strand,
  energies: EnergyTable,
  best: Fold,
  stem: Stem,
  margin: Margin,
) -> Judgment {
  require stem.length > 0
  proved require stem.run().lies_in(strand.size())
  proved require best.energy <= 0, best.partners.size == strand.size()
  claim never panics
  claim result.stem == stem and result.is_fair(strand, energies, best.energy + margin)

  rival = search.best_fold(strand, energies, :lacking_some(stem.run()))

  // If the first rival has none of the pairs, a second search would only find it again.
  lacking_all = Demand.lacking_all(stem.run())
  full_rival = if lacking_all.permits(rival.partners) {
    copy rival
  } else {
    search.best_fold(strand, energies, lacking_all)
  }

  firmness = verdict(rival, full_rival, best, margin)
  core = if firmness == :partly_rivaled {
    firm_core(strand, energies, best, stem.run(), rival, margin)
  } else {
    none
  }

  Judgment { stem, firmness, rival, full_rival, core }
}

fn verdict(rival: Fold, full_rival: Fold, best: Fold, margin: Margin) -> Firmness {
  proved require best.energy <= 0

  if not is_close(rival, best, margin) {
    :firm
  } else if not is_close(full_rival, best, margin) {
    :partly_rivaled
  } else {
    :rivaled
  }
}
