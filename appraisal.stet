// Judges a design, by searching for the best fold that matches it and the best that breaks each
// mark.

part proofs/rival

import parallel
import ./breakdown { Fold, is_described }
import ./design { Design, Mark, breaks, matches, matching_breaks_no_mark }
import ./energies { EnergyTable }
import ./margins { Margin, is_close, is_within }
import ./model { is_fold, wins_tie }
import ./search { beats }
import ./strand { Strand }

pub type Verdict =
  // Every fold within the margin matches the design.
  | firm
  // Some do, and some don't.
  | contested
  // None does.
  | missed

// Whether a mark holds, and the fold that shows it.
pub data MarkJudgment {
  mark: Mark,
  // The most stable fold that breaks the mark, or none if no fold can.
  breaker: Fold?,
  // Whether no fold within the margin breaks it.
  is_firm: Bool,
}

// How a design fares. The margin counts from `fold`, and each of the others is given even if it's
// beyond the margin.
pub data Appraisal {
  verdict: Verdict,
  // The most stable fold, whatever the design is.
  fold: Fold,
  // The most stable fold that breaks no mark. Its energy may be above 0.
  best_match: Fold,
  // The most stable fold that breaks any mark, or none if every fold matches.
  rival: Fold?,
  // One for each mark, in order of its first position.
  marks: List<MarkJudgment>,
}

// Whether each fold is the best of its kind, and each verdict follows from them.
pub spec fn Appraisal.is_fair(
  self,
  strand: Strand,
  energies: EnergyTable,
  design: Design,
  margin: Margin,
) -> Bool {
  limit = @fold.energy + margin
  search.is_best(strand, energies, :nothing, @fold)
    and search.is_best(strand, energies, :matching(design), @best_match)
    and is_rival(strand, energies, design, @rival)
    and design.is_listed_by(@marks.map(judgment => judgment.mark))
    and (every judgment in @marks {
      has_best_breaker(strand, energies, judgment)
        and judgment.is_firm == not casts_doubt(strand, energies, limit, judgment.breaker)
    })
    and (@verdict == :firm) == not casts_doubt(strand, energies, limit, @rival)
    and (@verdict == :missed) == not is_within(strand, energies, limit, @best_match.partners)
}

// Whether this is the best fold that doesn't match, or is none and every fold matches.
pub spec fn is_rival(strand: Strand, energies: EnergyTable, design: Design, rival: Fold?) -> Bool {
  (if rival is some(fold) {
    is_described(strand, energies, fold) and not matches(fold.partners, design)
  })
    and every other: List<Size?> {
      if is_fold(strand, other) and not matches(other, design) {
        rival is some(fold) and beats(strand, energies, fold, other)
      }
    }
}

pub spec fn has_best_breaker(
  strand: Strand,
  energies: EnergyTable,
  judgment: MarkJudgment,
) -> Bool {
  search.is_best_if_any(strand, energies, :breaking(judgment.mark), judgment.breaker)
}

// A rival or a breaker casts doubt only if there is one, and it's within the margin.
spec fn casts_doubt(strand: Strand, energies: EnergyTable, limit: Int, rival: Fold?) -> Bool {
  rival is some(fold) and is_within(strand, energies, limit, fold.partners)
}

pub fn appraise(
  strand: Strand,
  energies: EnergyTable,
  design: Design,
  margin: Margin,
) -> Appraisal {
  proved require design.is_possible(strand)
  claim never panics
  claim terminates
  claim result.is_fair(strand, energies, design, margin)

  best = search.best_fold(strand, energies, :nothing)

  // The design's own pairs are the fold that shows that there's a match.
  prove matches(design.partners, design)
  best_match = search.best_if_any(strand, energies, :matching(design))
    else panic("a design that was accepted has a match")

  listed = design.marks()
  prove every mark in listed { mark.lies_in(strand.size()) }
  marks = parallel.map(listed, mark => judge_mark(strand, energies, best, mark, margin))
  prove every at, mark in listed { marks[at].mark == mark }
  prove marks.map(judgment => judgment.mark) == listed
  prove every judgment in marks { has_best_breaker(strand, energies, judgment) }

  rival = best_breaker(marks, proof_only(strand.size()))
  proof best_breaker_is_the_rival(strand, energies, design, marks, rival)

  // The best fold is within the margin, and is either the match or the rival.
  prove best_match.energy == best.energy or casts_doubt(strand, energies, best.energy, rival)
  is_rival_close = rival is some(fold) and is_close(fold, best, margin)
  verdict: Verdict = if not is_rival_close {
    :firm
  } else if is_close(best_match, best, margin) {
    :contested
  } else {
    :missed
  }

  Appraisal { verdict, fold: best, best_match, rival, marks }
}

fn judge_mark(
  strand: Strand,
  energies: EnergyTable,
  best: Fold,
  mark: Mark,
  margin: Margin,
) -> MarkJudgment {
  proved require mark.lies_in(strand.size()),
    search.is_best(strand, energies, :nothing, best),
    best.energy <= 0
  claim never panics
  claim result.mark == mark and has_best_breaker(strand, energies, result)
  claim result.is_firm == not casts_doubt(strand, energies, best.energy + margin, result.breaker)

  // A search is slow, so none is spent on a mark that no fold can break.
  claim if result.breaker is none { search.best_if_any never called }

  proof dot_breaks_if_it_may_pair(strand, mark)

  // If the best fold breaks the mark, a search would only find it again.
  breaker: Fold? = if mark.is_broken_by(best.partners) {
    copy best
  } else if mark is :unpaired(at) and not strand.has_possible_partner(at) {
    none
  } else {
    search.best_if_any(strand, energies, :breaking(mark))
  }

  is_breaker_close = breaker is some(fold) and is_close(fold, best, margin)
  MarkJudgment { mark, breaker, is_firm: not is_breaker_close }
}

// A fold that doesn't match breaks some mark, so the best of them is the best of the marks' own.
fn best_breaker(marks: [MarkJudgment], size: ProofOnly<Size>) -> Fold? {
  proved require every judgment in marks {
    if judgment.breaker is some(fold) { fold.partners.size == size }
  }

  claim never panics
  claim leads(result, marks, marks.size)

  var rival: Fold? = none
  for at, judgment in marks {
    invariant leads(rival, marks, at)

    breaker = judgment.breaker else continue
    if rival is some(leader) and not is_ahead(breaker, leader) { continue }
    rival = breaker
  }

  rival
}

// Whether a fold is more stable than the other, or is as stable and wins the tie.
fn is_ahead(fold: Fold, other: Fold) -> Bool {
  proved require fold.partners.size == other.partners.size
  claim never panics
  claim result == outranks(fold, other)

  if fold.energy != other.energy { return fold.energy < other.energy }
  for at, partner in fold.partners {
    if partner != other.partners[at] { return (partner else -1) > (other.partners[at] else -1) }
  }

  false
}
