// Inputs for the tests. Every energy here is MADE UP, and says nothing about real RNA.

import random
import ./energies { BySize, Energy, EnergyTable }
import ./strand { Strand }

pub data Question { sequence: Text, keep_unpaired: List<Size>, energies: EnergyTable }

pub fn Question.strand(self) -> Strand { Strand.parse(@sequence, @keep_unpaired) }

// The pairs, in the table's order.
pub const pair_names: List<Text> = ["AU", "CG", "GC", "UA", "GU", "UG"]

// Made-up energies of about the usual sizes, in hundredths of a kcal/mol. Each stack equals its
// twin and no other, so looking up any other entry gives a wrong energy.
pub fn made_up_table() -> EnergyTable {
  EnergyTable {
    stack: [
      [-101, -202, -203, -104, -55, -56],
      [-211, -312, -313, -203, -115, -116],
      [-221, -322, -312, -202, -125, -126],
      [-131, -221, -211, -101, -65, -66],
      [-66, -126, -116, -56, 15, 16],
      [-65, -125, -115, -55, 25, 15],
    ],
    stem_end: [40, 1, 2, 43, 54, 55],
    hairpin: [0, 0, 0, 500, 450, 470, 520],
    bulge: [0, 330, 360, 390],
    interior: [0, 0, 110, 150, 170, 210],
    asymmetry: [0, 30, 70],
    multiloop: 300,
    multiloop_stem: 20,
    multiloop_base: 7,
  }
}

// The row and column of an entry's twin, worked out from the pairs' names.
pub fn twin_of(outer: Int, inner: Int) -> (Int, Int) { (turned(inner), turned(outer)) }

fn turned(pair: Int) -> Int {
  letters = pair_names[pair].bytes.reversed()
  pair_names.find_where(name => name.bytes == letters) else panic("a pair forms either way round")
}

// Copies each stack to its twin, which leaves 21 energies that are unrelated.
pub fn Question.with_equal_twins(take self) -> Question {
  for outer in 0..6 {
    for inner in 0..6 {
      (row, column) = twin_of(outer, inner)
      @energies.stack[row][column] = @energies.stack[outer][inner]
    }
  }

  self
}

// Reads a fold that's drawn like "((...))".
pub fn partners_of(drawing: Str) -> List<Size?> {
  var partners = List<Size?>.filled(drawing.size, none), open = List<Size>()
  for at, mark in drawing.bytes {
    if mark == '(' { open.push(at) }
    if mark == ')' {
      first = open.pop() else panic("the brackets are balanced")
      partners[first] = at
      partners[at] = first
    }
  }

  partners
}

// Draws a sequence of this length, some restrictions and a table.
pub fn random_question(edit rng: random.Rng, length: Size) -> Question {
  // Few letters give many pairs, and so many folds.
  letters = ["ACGU", "ACGU", "GC", "GCU"][rng.below(4)]
  var sequence = "", keep_unpaired = List<Size>()
  for _ in 0..length { sequence.push(letters.bytes[rng.below(letters.size)]) }

  restricted_percent = [0, 0, 10, 30][rng.below(4)]
  for at in 0..length {
    if rng.below(100) < restricted_percent { keep_unpaired.push(at) }
  }

  Question { sequence, keep_unpaired, energies: random_table(edit rng) }
}

// Draws a question whose best folds tie, mostly in how they fill their multiloops.
pub fn tied_question(edit rng: random.Rng, length: Size) -> Question {
  var question = random_question(edit rng, length)

  // Small hairpins cost a multiloop nothing, however many it has. The other ways to fill it usually
  // cost something, which leaves room for several.
  question.energies = EnergyTable {
    stack: [[[-1, 0, 1, 1][rng.below(4)]; 6]; 6],
    stem_end: [0; 6],
    hairpin: [0, 0, 0, 0, rng.below(2), rng.below(4)],
    bulge: [rng.below(4)],
    interior: [rng.below(4)],
    asymmetry: [0],
    multiloop: -rng.below(2),
    multiloop_stem: 0,
    multiloop_base: 0,
  }

  question
}

// The energies have any sign and follow no trend, so that each kind of loop gets its turn to win.
// The smallest scales give many ties, and the largest reaches the ends of the range.
fn random_table(edit rng: random.Rng) -> EnergyTable {
  scale = [1, 3, 300, 100_000][rng.below(4)]
  var stack: [[Energy; 6]; 6] = [[0; 6]; 6], stem_end: [Energy; 6] = [0; 6]
  for outer in 0..6 {
    stem_end[outer] = random_energy(edit rng, scale) / 2
    for inner in 0..6 { stack[outer][inner] = random_energy(edit rng, scale) }
  }

  EnergyTable {
    stack,
    stem_end,
    hairpin: random_by_size(edit rng, scale, smallest: 3),
    bulge: random_by_size(edit rng, scale, smallest: 1),
    interior: random_by_size(edit rng, scale, smallest: 2),
    asymmetry: random_by_size(edit rng, scale, smallest: 0),
    multiloop: random_energy(edit rng, scale),
    multiloop_stem: random_energy(edit rng, scale),
    multiloop_base: random_energy(edit rng, scale) / 2,
  }
}

// Unless there's just one entry, those for the sizes below `smallest` have to be 0.
fn random_by_size(edit rng: random.Rng, scale: Int, smallest: Size) -> BySize {
  var energies = List<Energy>()
  size = 1 + rng.below([3, 7, 20][rng.below(3)])
  for at in 0..size {
    energies.push(if size > 1 and at < smallest { 0 } else { random_energy(edit rng, scale) })
  }

  energies
}

fn random_energy(edit rng: random.Rng, scale: Int) -> Energy { rng.below(2 * scale + 1) - scale }

// Draws a fold as a design, with a `?` in place of some of its pairs and dots.
pub fn random_design(edit rng: random.Rng, partners: [Size?]) -> Text {
  open_percent = [0, 30, 70, 90][rng.below(4)]
  is_open = List.filled_by(partners.size, _ => rng.below(100) < open_percent)

  var design = ""
  for at, partner in partners {
    other = partner else at
    design.add(
      if is_open[min(at, other)] {
        "?"
      } else if other > at {
        "("
      } else if other < at {
        ")"
      } else {
        "."
      }
    )
  }

  design
}
