// The examples' sums are worked by hand from the made-up table.

import random
import ./exhaustive
import ./samples { made_up_table, partners_of, random_question }

fn described(sequence: Str, drawing: Str) -> Fold {
  strand = Strand.parse(sequence, []) catch _ { panic("the sample is RNA") }
  describe(strand, made_up_table(), partners_of(drawing)) else panic("the sample is a fold")
}

fn pair(first: Size, last: Size) -> Pair { Pair { first, last } }

test "an open chain has no parts and no energy" {
  fold = described("GGGAAACCC", ".........")
  expect fold.pairs.is_empty() and fold.stems.is_empty() and fold.loops.is_empty()
  expect fold.energy == 0
}

test "a stem has its stacks, read from the 5' side, and both ends" {
  fold = described("AGAUAAAAGUCA", ".(((....))).")
  expect fold.pairs == [pair(1, 10), pair(2, 9), pair(3, 8)]
  expect fold.stems == [Stem { outer: pair(1, 10), length: 3, energy: 2 - 221 - 56 + 55 }]
  expect fold.loops == [Loop { kind: :hairpin, closing: pair(3, 8), unpaired: 4, energy: 450 }]
  expect fold.energy == 230
}

test "a lone pair is both ends of its stem" {
  expect described("AAAAU", "(...)").stems == [Stem { outer: pair(0, 4), length: 1, energy: 80 }]
}

test "a loop that's larger than its list takes the last entry" {
  expect described("GAAAAAAAAAC", "(.........)").loops[0].energy == 520
}

test "a bulge on either side splits a stem in two" {
  fold = each(described("GAAGAAACC", "(..(...))"), described("GGAAACAAC", "((...)..)"))
  expect fold.stems.map(stem => stem.length) == [1, 1]
  expect fold.loops[0] == Loop { kind: :bulge, closing: pair(0, 8), unpaired: 2, energy: 360 }
  expect fold.energy == 4 + 360 + 4 + 500
}

test "an interior loop pays for its size and its asymmetry" {
  fold = each(described("GAGAAACAAAC", "(.(...)...)"), described("GAAAGAAACAC", "(...(...).)"))
  expect fold.loops[0]
    == Loop { kind: :interior, closing: pair(0, 10), unpaired: 4, energy: 170 + 70 }
}

test "a multiloop pays for each stem that meets it, and each base" {
  fold = described("GAGAAACGAAACAAC", "(.(...)(...)..)")
  expect fold.loops.map(part => part.kind) == [:multiloop, :hairpin, :hairpin]
  expect fold.loops[0].energy == 300 + 3 * 20 + 3 * 7
  expect fold.energy == 381 + 3 * 4 + 2 * 500
}

test "what isn't a fold is refused" {
  strand = Strand.parse("GGGAACCC", [2])
  fold = each(
    partners_of("(......"),                         // It's too short.
    partners_of("(...)..."),                        // G doesn't pair with A.
    partners_of("..(....)"),                        // Position 2 is kept unpaired.
    [5, 6, none, none, none, 0, 1, none],           // The pairs cross.
    [7, 7, none, none, none, none, none, 0],        // Position 7 has two partners.
    [0, none, none, none, none, none, none, none],  // A base pairs with itself.
    [8, none, none, none, none, none, none, none],  // The partner is past the end.
  )

  expect describe(strand, made_up_table(), fold) is none
}

test "every fold's parts add up to what the definitions give it" (seed: u32) {
  var rng = random.new(seed)
  question = random_question(edit rng, 14)
  strand = question.strand()
  for candidate in exhaustive.every_fold(question) {
    fold = describe(strand, question.energies, candidate.partners) else panic("it's a fold")
    expect fold.energy == candidate.energy
    expect fold.stems.sum(stem => stem.energy) + fold.loops.sum(part => part.energy) == fold.energy
    expect fold.stems.flat_map(stem => List.filled_by(stem.length, depth => stem.run().pair(depth)))
      == fold.pairs

    // Each stem goes as far in as it can, and closes the loop that's listed beside it.
    closing = fold.loops.map(part => part.closing)
    expect closing == fold.stems.map(stem => stem.run().pair(stem.length - 1))
    expect closing.all(inner => fold.partners[inner.first + 1] != inner.last - 1)
  }
}

// The claims walk a loop much as the code does, and the exhaustive search doesn't.
test "each stem and each loop has its own share of the energy" (seed: u32) {
  var rng = random.new(seed)
  question = random_question(edit rng, 15)
  strand = question.strand()
  for candidate in exhaustive.every_fold(question) {
    fold = describe(strand, question.energies, candidate.partners) else panic("it's a fold")
    pairs = exhaustive.pairs_of(candidate.partners)
    for stem in fold.stems {
      (first, last) = (stem.outer.first, stem.outer.last)
      shares = List.filled_by(stem.length, depth => {
        exhaustive.stem_share(question, pairs, first + depth, last - depth)
      })

      expect stem.energy == shares.sum()
    }

    for part in fold.loops {
      named = exhaustive.loop_of(question, pairs, part.closing.first, part.closing.last)
      expect part.kind.name == named.kind
      expect part.unpaired == named.unpaired and part.energy == named.energy
    }
  }
}
