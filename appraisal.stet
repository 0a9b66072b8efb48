// Judges a design, by searching for the best fold that matches it and the best that breaks each
// mark.

import parallel
import ./breakdown { Fold }
import ./design { Design, Mark }
import ./energies { EnergyTable }
import ./firmness { Margin }
import ./search
import ./strand { Strand }

pub type Verdict =
  // Every fold within the margin matches the design.
  | firm
  // Some do, and some don't.
  | contested
  // None does.
  | missed

// Whether a mark holds, and the fold that shows it.
pub data MarkJudgment {
  mark: Mark,
  // The most stable fold that breaks the mark, or none if no fold can.
  breaker: Fold?,
  // Whether no fold within the margin breaks it.
  is_firm: Bool,
}

// How a design fares. The margin counts from `fold`, and each of the others is given even if it's
// beyond the margin.
pub data Appraisal {
  verdict: Verdict,
  // The most stable fold, whatever the design is.
  fold: Fold,
  // The most stable fold that breaks no mark. Its energy may be above 0.
  best_match: Fold,
  // The most stable fold that breaks any mark, or none if every fold matches.
  rival: Fold?,
  // One for each mark, in order of its first position.
  marks: List<MarkJudgment>,
}

pub fn appraise(
  strand: Strand,
  energies: EnergyTable,
  design: Design,
  margin: Margin,
) -> Appraisal {
  best = search.best_fold(strand, energies, :nothing)
  best_match = search.best_if_any(strand, energies, :breaking(design))
    else panic("the design's own pairs are a fold that matches")
  marks = parallel.map(design.marks(), mark => judge_mark(strand, energies, best, mark, margin))
  rival = best_breaker(marks)
  verdict: Verdict = if not is_close(rival, best, margin) {
    :firm
  } else if is_close(best_match, best, margin) {
    :contested
  } else {
    :missed
  }

  Appraisal { verdict, fold: best, best_match, rival, marks }
}

fn judge_mark(
  strand: Strand,
  energies: EnergyTable,
  best: Fold,
  mark: Mark,
  margin: Margin,
) -> MarkJudgment {
  // If the best fold breaks the mark, a search would only find it again.
  breaker: Fold? = if mark.is_broken_by(best.partners) {
    copy best
  } else {
    search.best_if_any(strand, energies, :keeping(mark))
  }

  MarkJudgment { mark, is_firm: not is_close(breaker, best, margin), breaker }
}

// A fold that doesn't match breaks some mark, so the best of them is the best of the marks' own.
fn best_breaker(marks: [MarkJudgment]) -> Fold? {
  var rival: Fold? = none
  for judgment in marks {
    breaker = judgment.breaker else continue
    if rival is some(leader) and not is_ahead(breaker, leader) { continue }
    rival = breaker
  }

  rival
}

// Whether a fold is more stable than the other, or is as stable and wins the tie.
fn is_ahead(fold: Fold, other: Fold) -> Bool {
  if fold.energy != other.energy { return fold.energy < other.energy }
  for at, partner in fold.partners {
    if partner != other.partners[at] { return (partner else -1) > (other.partners[at] else -1) }
  }

  false
}

// Whether there's a fold, and it's within the margin.
fn is_close(fold: Fold?, best: Fold, margin: Margin) -> Bool {
  fold is some(found) and found.energy - best.energy <= margin
}
