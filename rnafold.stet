// Finds an RNA sequence's most stable fold, shows which of its stems have close rivals, and checks
// the fold that it was designed to have.

import parallel
import ./appraisal { Appraisal, appraise }
import ./breakdown { Fold }
import ./design as designs { BadDesign, Design }
import ./energies { EnergyTable }
import ./firmness { Judgment, judge }
import ./margins { Margin, is_within }
import ./model
import ./notation
import ./run { lacks_some }
import ./search
import ./strand { BadStrand, Strand }
import ./twins { UnequalTwins }

// The most stable fold, and how firm its stems are.
pub data Analysis {
  fold: Fold,
  // One for each of the fold's stems, in the same order.
  judgments: List<Judgment>,
}

// Each export claims which inputs it refuses, then what its answer is, and then the harms that it
// rules out. The refusals that all three share are claimed once, by `admit` at the end.

// Finds the same fold as `fold` does, and judges each of its stems against `margin`. That takes up
// to two more searches for each stem, and for a core usually one or two, but at most one for each
// of its stem's pairs. The stems are judged on several threads. It refuses the same inputs.
export fn analyze(
  sequence: Str,
  energies: EnergyTable,
  keep_unpaired: [Size],
  margin: Margin,
) -> Analysis fails BadStrand | UnequalTwins {
  claim never panics
  claim terminates
  claim succeeds == (admit(sequence, energies, keep_unpaired) returns _)
  claim if admit(sequence, energies, keep_unpaired) fails problem { fails problem }

  claim if succeeds and admit(sequence, energies, keep_unpaired) returns parsed {
    search.is_best(parsed, energies, :nothing, result.fold)
      and result.judgments.map(judgment => judgment.stem) == result.fold.stems
      and every judgment in result.judgments {
        judgment.is_fair(parsed, energies, result.fold.energy + margin)
      }
  }

  // A core is a shorter run of its own stem's pairs, and is whole in the rival that she's shown.
  claim if succeeds {
    every judgment in result.judgments {
      if judgment.core is some(core) {
        core.is_part_of(judgment.stem.run())
          and core.length < judgment.stem.length
          and not lacks_some(judgment.rival.partners, core)
      }
    }
  }

  // The harm: she trusts a stem, and a fold within her margin lacks it.
  claim if succeeds and admit(sequence, energies, keep_unpaired) returns parsed {
    every judgment in result.judgments {
      every other: List<Size?> {
        if judgment.firmness == :firm
            and is_within(parsed, energies, result.fold.energy + margin, other) {
          not lacks_some(other, judgment.stem.run())
        }
      }
    }
  }

  // The same harm, for a core that she builds on.
  claim if succeeds and admit(sequence, energies, keep_unpaired) returns parsed {
    every judgment in result.judgments {
      every other: List<Size?> {
        if judgment.core is some(core)
            and is_within(parsed, energies, result.fold.energy + margin, other) {
          not lacks_some(other, core)
        }
      }
    }
  }

  // The same harm, from the pairs' side: a close fold lacks one of hers, and no verdict warns her.
  claim if succeeds and admit(sequence, energies, keep_unpaired) returns parsed {
    every pair in result.fold.pairs {
      every other: List<Size?> {
        if is_within(parsed, energies, result.fold.energy + margin, other)
            and model.partner_in(other, pair.first) != pair.last {
          any judgment in result.judgments {
            judgment.firmness != :firm
              and judgment.stem.outer.first <= pair.first < judgment.stem.run().past()
          }
        }
      }
    }
  }

  strand = admit(sequence, energies, keep_unpaired)
  best = search.best_fold(strand, energies, :nothing)
  judgments = parallel.map(best.stems, stem => judge(strand, energies, best, stem, margin))
  proof breakdown.pair_is_in_a_stem(strand, energies, best)
  prove every at, stem in best.stems { judgments[at].stem == stem }
  Analysis { fold: best, judgments }
}

// Returns the most stable fold without crossing pairs. `sequence` is written from its 5' end in the
// letters ACGU, in either case, and T is read as U. `keep_unpaired` has positions, counted from 0.
// If those are in order, it still refuses a table in which any stack differs from its twin.
export fn fold(sequence: Str, energies: EnergyTable, keep_unpaired: [Size]) -> Fold
    fails BadStrand | UnequalTwins {
  claim never panics
  claim terminates
  claim succeeds == (admit(sequence, energies, keep_unpaired) returns _)
  claim if admit(sequence, energies, keep_unpaired) fails problem { fails problem }

  claim if succeeds and admit(sequence, energies, keep_unpaired) returns parsed {
    search.is_best(parsed, energies, :nothing, result)
  }

  // The harm: a base that she kept unpaired comes back with a partner.
  claim if succeeds {
    every at in keep_unpaired { model.partner_in(result.partners, at) == -1 }
  }

  strand = admit(sequence, energies, keep_unpaired)
  search.best_fold(strand, energies, :nothing)
}

// Checks whether the sequence forms the fold that's intended. `design` has a character for each
// base: matching brackets for a pair, `.` for a base that's unpaired, and `?` for one that may do
// anything. It restricts nothing. This takes up to one search for each pair, and for each dot on a
// base that may pair. They run on several threads. It refuses what `analyze` does before it looks
// at the design.
export fn check_design(
  sequence: Str,
  energies: EnergyTable,
  keep_unpaired: [Size],
  margin: Margin,
  design: Str,
) -> Appraisal fails BadStrand | UnequalTwins | BadDesign {
  claim never panics
  claim terminates
  claim succeeds
    == (admit(sequence, energies, keep_unpaired) returns parsed
      and (Design.parse(design, parsed) returns _))
  claim if admit(sequence, energies, keep_unpaired) fails BadStrand(problem) {
    fails BadStrand(problem)
  }

  claim if admit(sequence, energies, keep_unpaired) fails UnequalTwins(problem) {
    fails UnequalTwins(problem)
  }

  claim if fails and admit(sequence, energies, keep_unpaired) returns parsed {
    fails BadDesign(problem) and problem.is_true_of(design.bytes, parsed)
  }

  claim if succeeds
      and admit(sequence, energies, keep_unpaired) returns parsed
      and Design.parse(design, parsed) returns intended {
    result.is_fair(parsed, energies, intended, margin)
  }

  // The harm: she trusts her design, and a fold within her margin isn't what she wrote. Or she
  // gives it up, and one is.
  claim if succeeds and admit(sequence, energies, keep_unpaired) returns parsed {
    every other: List<Size?> {
      if is_within(parsed, energies, result.fold.energy + margin, other) {
        result.verdict != if notation.is_followed(design.bytes, other) { :missed } else { :firm }
      }
    }
  }

  // The same harm, for one mark that she trusts.
  claim if succeeds and admit(sequence, energies, keep_unpaired) returns parsed {
    every judgment in result.marks {
      every other: List<Size?> {
        if judgment.is_firm and is_within(parsed, energies, result.fold.energy + margin, other) {
          not designs.breaks(other, judgment.mark)
        }
      }
    }
  }

  // The harm: the match isn't what she wrote, or she's warned by a rival that is.
  claim if succeeds {
    notation.is_followed(design.bytes, result.best_match.partners)
      and if result.verdict != :firm {
        result.rival is some(rival)
          and rival.energy <= result.fold.energy + margin
          and not notation.is_followed(design.bytes, rival.partners)
      }
  }

  strand = admit(sequence, energies, keep_unpaired)
  intended = Design.parse(design, strand)

  // The harms above speak of the text that she wrote, and `appraise` of the design read from it.
  prove every other: List<Size?> {
    if model.is_fold(strand, other) {
      designs.matches(other, intended) == notation.is_followed(design.bytes, other)
    }
  } by {
    designs.matching_follows_the_text(strand, intended, design.bytes, other)
  }

  appraise(strand, energies, intended, margin)
}

// Reads the strand and checks the table, as each export does first.
fn admit(sequence: Str, energies: EnergyTable, keep_unpaired: [Size]) -> Strand
    fails BadStrand | UnequalTwins {
  claim never panics
  claim terminates
  claim succeeds
    == ((Strand.parse(sequence, keep_unpaired) returns _) and twins.are_equal(energies))
  claim if succeeds { result == Strand.parse(sequence, keep_unpaired) }
  claim if fails BadStrand(problem) { problem.is_true_of(sequence, keep_unpaired) }
  claim if fails UnequalTwins(problem) {
    (Strand.parse(sequence, keep_unpaired) returns _) and problem.is_true_of(energies)
  }

  // The harm: she's answered from a table that gives some stack, in any RNA, two energies.
  claim if succeeds {
    every rna: Strand {
      every first: Int {
        every last: Int { model.reads_the_same(rna, energies, first, last) }
      }
    }
  }

  strand = Strand.parse(sequence, keep_unpaired)
  twins.check(energies)
  strand
}
