// The energies here are made up.

import random
import ./exhaustive { Candidate, as_candidate }
import ./firmness { Firmness }
import ./plain
import ./run { Run }
import ./samples {
  Question, made_up_table, pair_names, partners_of, random_question, tied_question,
}
import ./strand { Pair }

test "a sequence is read and folded" {
  best = fold("ggggtaaacccc", made_up_table(), [])
  expect best.partners == partners_of("((((....))))")
  expect fold("GGGG AAACCCC", made_up_table(), []) fails :not_a_base(4)
}

test "a stack is looked up by its outer pair and then its inner, each with its 5' base first" {
  outer = each(0..6)
  inner = each(0..6)
  (outside, inside) = (pair_names[outer], pair_names[inner])
  sequence = "{outside[..1]}{inside[..1]}AAA{inside[1..]}{outside[1..]}"

  // Nothing else costs anything, and each stack pays, so that it forms.
  var energies = EnergyTable { ..made_up_table(), stem_end: [0; 6], hairpin: [0] }
  for edit row in energies.stack {
    for edit energy in row { energy -= 100 }
  }

  expect fold(sequence, energies, [2, 3, 4]).energy == energies.stack[outer][inner]
}

fn verdicts(sequence: Str, margin: Margin, keep_unpaired: [Size] = []) -> List<Firmness> {
  analyze(sequence, made_up_table(), keep_unpaired, margin).judgments.map(each => each.firmness)
}

test "a sequence that doesn't fold has nothing to judge" {
  expect verdicts(each("", "G", "GAAAC", "AAAAAAAAAA"), 100) == []
}

test "a verdict changes when the margin reaches a rival" {
  // The hairpin is 40 - 203 - 322 - 313 + 2 + 450 = -346, and -181 without its outer pair.
  hairpin = "AGCGAAAACGCU"
  judgment = analyze(hairpin, made_up_table(), [], 0).judgments[0]
  expect judgment.rival.partners == partners_of(".(((....))).")
  expect judgment.full_rival.partners == partners_of("............")
  expect verdicts(hairpin, 164) == [:firm]
  expect verdicts(hairpin, 165) == [:partly_rivaled]
  expect verdicts(hairpin, 345) == [:partly_rivaled]
  expect verdicts(hairpin, 346) == [:rivaled]
  expect verdicts(hairpin, Int.max_value()) == [:rivaled]
}

test "a stem that ties with another isn't firm, until the other is ruled out" {
  // The Gs can pair with either run of Cs, and both loops are past the end of the table's list.
  switch = "GGGGAAAAAACCCCACCCC"
  expect verdicts(switch, 0) == [:rivaled]
  expect verdicts(switch, 0, [10, 11, 12, 13]) == [:firm]
}

test "each verdict is what the folds within the margin say" (seed: u32) {
  var rng = random.new(seed)
  for length in 10..=16 {
    question = random_question(edit rng, length).with_equal_twins()
    folds = exhaustive.every_fold(question)
    lowest = exhaustive.best_of(folds).energy

    // The margins that matter are those at a close fold's energy, and just short of it.
    gaps = folds.map(candidate => candidate.energy - lowest).sorted()
    margin = max(gaps[rng.below(min(gaps.size, 6))] - rng.below(2), 0)
    close = folds.filter(candidate => candidate.energy <= lowest + margin)

    analysis = analyze(question.sequence, question.energies, question.keep_unpaired, margin)
    expect analysis.fold.partners == exhaustive.best_of(folds).partners
    expect analysis.judgments.map(judgment => judgment.stem) == analysis.fold.stems
    for judgment in analysis.judgments {
      (outer, pairs) = (judgment.stem.outer, judgment.stem.length)
      lacking_one = folds.filter(other => other.count_pairs(outer.first, outer.last, pairs) < pairs)
      lacking_all = folds.filter(other => other.count_pairs(outer.first, outer.last, pairs) == 0)
      expect judgment.rival.partners == exhaustive.best_of(lacking_one).partners
      expect judgment.full_rival.partners == exhaustive.best_of(lacking_all).partners
      match judgment.firmness {
        :firm => expect not lacking_one.any(other => close.has(other))
        :partly_rivaled => {
          expect lacking_one.any(other => close.has(other))
          expect not lacking_all.any(other => close.has(other))
        }
        :rivaled => expect lacking_all.any(other => close.has(other))
      }
    }
  }
}

test "a core is the longest run that every fold within the margin has" (seed: u32) {
  var rng = random.new(seed)
  for length in 12..=16 {
    // Stems only grow long enough to fray where stacks pay.
    var question = random_question(edit rng, length).with_equal_twins()
    for edit row in question.energies.stack {
      for edit energy in row { energy = -energy.abs() }
    }

    folds = exhaustive.every_fold(question)
    lowest = exhaustive.best_of(folds).energy
    for gap in folds.map(candidate => candidate.energy - lowest).sorted().first_items(5) {
      for margin in [max(gap - 1, 0), gap] {
        close = folds.filter(candidate => candidate.energy <= lowest + margin)
        analysis = analyze(question.sequence, question.energies, question.keep_unpaired, margin)
        for judgment in analysis.judgments {
          expect judgment.core == core_among(close, judgment.stem.outer, judgment.stem.length)
        }
      }
    }
  }
}

// A stem's core, worked out from all the folds within the margin.
fn core_among(close: [Candidate], outer: Pair, pairs: Size) -> Run? {
  runs = close[0].runs_among(outer.first, outer.last, pairs).filter(((start, end, size)) => {
    close.all(other => other.count_pairs(start, end, size) == size)
  })

  // A firm stem has no core, and a rivaled one has no such run.
  (first, last, length) = try runs.min_by(((start, _, size)) => (-size, start))
  if length == pairs { return none }

  Run { outer: Pair { first, last }, length }
}

test "on longer sequences, the fold and its rivals are the plain version's" (seed: u32) {
  set_time_limit(120s)
  var rng = random.new(seed)
  length = 25 + rng.below(25)
  expect_plain_answers(random_question(edit rng, length).with_equal_twins(), edit rng)
}

test "ties inside multiloops are settled as the plain version settles them" (seed: u32) {
  set_time_limit(120s)
  var rng = random.new(seed)
  length = 20 + rng.below(30)
  expect_plain_answers(tied_question(edit rng, length), edit rng)
}

// Compares the fold, and the rivals of one of its stems.
fn expect_plain_answers(question: Question, edit rng: random.Rng) {
  analysis = analyze(question.sequence, question.energies, question.keep_unpaired, 0)
  expect as_candidate(analysis.fold) == plain.best_fold(question)

  judgment = rng.choice(analysis.judgments) else return
  outer = judgment.stem.outer
  pairs = List.filled_by(judgment.stem.length, depth => (outer.first + depth, outer.last - depth))
  expect as_candidate(judgment.rival)
    == exhaustive.best_of(pairs.map(pair => plain.best_fold(question, [pair])))
  expect as_candidate(judgment.full_rival) == plain.best_fold(question, pairs)
}

test "a design is only refused if the sequence, the restrictions and the table aren't" {
  var unequal = made_up_table()
  unequal.stack[0][0] += 1
  expect check_design("ACGN", unequal, [], 0, "((((") fails :not_a_base(3)
  expect check_design("ACGU", unequal, [4], 0, "x") fails :no_such_position(4)
  expect check_design("ACGU", unequal, [], 0, "x") fails UnequalTwins { .. }
  expect check_design("ACGU", made_up_table(), [], 0, "x") fails :not_a_symbol(0)
}
