// The energies here are made up.

import random
import ./exhaustive { as_candidate }
import ./samples { Question, partners_of, random_design, random_question, tied_question }
import ./strand { Pair }

fn answer(question: Question, design: Str, margin: Margin) -> Appraisal {
  strand = question.strand()
  appraise(strand, question.energies, Design.parse(design, strand), margin)
}

fn marks_of(design: Str) -> List<Mark> {
  var marks = List<Mark>()
  for at, partner in partners_of(design) {
    if design.bytes[at] == '.' { marks.push(:unpaired(at)) }
    if design.bytes[at] == '(' and partner is some(last) {
      marks.push(:pair(Pair { first: at, last }))
    }
  }

  marks
}

test "the whole answer is what the exhaustive search's folds say" (seed: u32) {
  set_time_limit(120s)
  var rng = random.new(seed)
  length = each(0, 5, 10, 13, 16)
  for question in [random_question(edit rng, length), tied_question(edit rng, length)] {
    folds = exhaustive.every_fold(question).sorted_by(fold => fold.rank())

    // The design comes from one of the best folds, or from any. The margins that matter are those
    // at a close fold's energy, and just short of it.
    intended = folds[rng.below(min(folds.size, [1, 4, folds.size][rng.below(3)]))]
    design = random_design(edit rng, intended.partners)
    gap = folds[rng.below(min(folds.size, 6))].energy - folds[0].energy
    margin = max(gap - rng.below(2), 0)
    close = folds.filter(fold => fold.energy <= folds[0].energy + margin)

    found = answer(question, design, margin)
    expect as_candidate(found.fold) == folds[0]
    expect as_candidate(found.best_match) == folds.first_where(fold => fold.matches(design))
    expect as_candidate(found.rival) == folds.first_where(fold => not fold.matches(design))
    expect (found.verdict == :firm) == close.all(fold => fold.matches(design))
    expect (found.verdict == :missed) == not close.any(fold => fold.matches(design))
    expect found.marks.map(judgment => judgment.mark) == marks_of(design)
    for judgment in found.marks {
      expect as_candidate(judgment.breaker) == folds.first_where(fold => fold.breaks(judgment.mark))
      expect judgment.is_firm == not close.any(fold => fold.breaks(judgment.mark))
    }
  }
}
