// The energies here are made up.

import random
import ./design { Design }
import ./exhaustive { Candidate, as_candidate }
import ./samples {
  Question, made_up_table, partners_of, random_design, random_question, tied_question,
}

fn answer(question: Question, demand: Demand = :nothing) -> Fold {
  best_fold(question.strand(), question.energies, demand)
}

fn folded(sequence: Str, keep_unpaired: [Size] = []) -> List<Size?> {
  answer(Question { sequence, keep_unpaired, energies: made_up_table() }).partners
}

test "a designed hairpin forms, unless its bases are kept unpaired" {
  expect folded("GGGGAAAACCCC") == partners_of("((((....))))")
  expect folded("GGGGAAAACCCC", [0]) == partners_of(".(((....))).")
  expect folded("GGGGAAAACCCC", [0, 1, 2]) == partners_of("............")
}

test "three stems meet in a multiloop" {
  expect folded("GCGCAGGGGAAAACCCCACACAGAAAACUGUGAGCGC")
    == partners_of("((((.((((....)))).(((((....))))).))))")
}

test "an interior loop may be far larger than the usual cap of 30 bases" {
  (before, after) = each((45, 60), (0, 70), (70, 0), (1, 70), (70, 1))
  sequence = "GGGG{"A".repeat(before)}CGCGAAAACGCG{"A".repeat(after)}CCCC"
  expect folded(sequence)
    == partners_of("(((({".".repeat(before)}((((....)))){".".repeat(after)}))))")
}

test "a tie goes to the fold that pairs the earliest base, with its farthest partner" {
  energies = EnergyTable { ..made_up_table(), stack: [[0; 6]; 6], stem_end: [0; 6], hairpin: [0] }
  expect answer(Question { sequence: "GAAACC", keep_unpaired: [], energies }).partners
    == partners_of("(....)")
}

test "a tie inside a multiloop goes to the earliest stem, and then to one more stem" {
  // All the folds that have a multiloop and only small hairpins tie.
  energies = EnergyTable {
    stack: [[0; 6]; 6],
    stem_end: [0; 6],
    hairpin: [0, 0, 0, 0, 0, 1],
    bulge: [1],
    interior: [1],
    asymmetry: [0],
    multiloop: -1,
    multiloop_stem: 0,
    multiloop_base: 0,
  }

  (sequence, drawing) = each(
    ("GGAAACGAAACCC", "((...)(....))"),
    ("GGAAACGGAAACAC", "((...)(....).)"),
    ("GGAAACGAAACGAAACC", "((...)(...)(...))"),
  )

  expect answer(Question { sequence, keep_unpaired: [], energies }).partners == partners_of(drawing)
}

test "the fold is the exhaustive search's, ties included" (seed: u32) {
  var rng = random.new(seed)
  for length in 0..=17 {
    question = random_question(edit rng, length)
    expect as_candidate(answer(question)) == exhaustive.best_of(exhaustive.every_fold(question))
  }
}

test "the best fold that lacks some or all of a stem is the exhaustive search's" (seed: u32) {
  var rng = random.new(seed)
  for length in 12..=17 {
    question = random_question(edit rng, length)
    folds = exhaustive.every_fold(question)
    for stem in answer(question).stems {
      (first, last, pairs) = (stem.outer.first, stem.outer.last, stem.length)
      lacking_one = folds.filter(fold => fold.count_pairs(first, last, pairs) < pairs)
      lacking_all = folds.filter(fold => fold.count_pairs(first, last, pairs) == 0)
      expect answer(question, :lacking_some(stem.run())).partners
        == exhaustive.best_of(lacking_one).partners
      expect answer(question, :lacking_all(stem.run())).partners
        == exhaustive.best_of(lacking_all).partners
    }
  }
}

fn answer_if_any(question: Question, demand: Demand) -> Candidate? {
  as_candidate(best_if_any(question.strand(), question.energies, demand))
}

test "a base that has to pair gets the best fold that pairs it, if there is one" (seed: u32) {
  var rng = random.new(seed)
  for question in [random_question(edit rng, 1 + rng.below(17)), tied_question(edit rng, 16)] {
    folds = exhaustive.every_fold(question)
    for at in 0..question.sequence.size {
      expect answer_if_any(question, :breaking(:unpaired(at)))
        == exhaustive.best_if_any(folds.filter(fold => fold.partners[at] is not none))
    }
  }
}

test "the fold that breaks a pair is the best that lacks it" (seed: u32) {
  var rng = random.new(seed)
  question = random_question(edit rng, 16)
  folds = exhaustive.every_fold(question)
  for pair in answer(question).pairs {
    expect answer_if_any(question, :breaking(:pair(pair)))
      == exhaustive.best_of(folds.filter(fold => fold.partners[pair.first] != pair.last))
  }
}

test "a design's match is the best of the exhaustive search's folds that match" (seed: u32) {
  var rng = random.new(seed)
  for question in [random_question(edit rng, rng.below(18)), tied_question(edit rng, 16)] {
    strand = question.strand()
    folds = exhaustive.every_fold(question)
    for _ in 0..10 {
      design = random_design(edit rng, folds[rng.below(folds.size)].partners)
      expect answer_if_any(question, :matching(Design.parse(design, strand)))
        == exhaustive.best_of(folds.filter(fold => fold.matches(design)))
    }
  }
}
