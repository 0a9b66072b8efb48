// Checks that a table's stacks read the same from both strands, which a miscopied table's may not.

import ./energies { Energy, EnergyTable }
import ./model
import ./strand { PairKind }

// The entry `stack[outer][inner]`, and the energy that it holds.
pub data StackEntry { outer: PairKind, inner: PairKind, energy: Energy }

// Why a table was refused: one stack has two energies, depending on the strand that it's read from.
pub data UnequalTwins {
  // The first entry, by row and then by column, that differs from its twin.
  entry: StackEntry,
  // The same stack from the other strand: the pairs change places, and each is turned round.
  twin: StackEntry,
}

UnequalTwins is Shown {
  fn text(self) -> Text {
    "{@entry.name()} is {@entry.energy}, but its twin {@twin.name()} is {@twin.energy}. "
      + "They're the same stack, read from each strand, so they must be equal. "
      + "The inner pairs may have been copied in reverse"
  }
}

fn StackEntry.name(self) -> Text {
  "stack[{@outer.name.upper_ascii()}][{@inner.name.upper_ascii()}]"
}

// Whether a refusal shows two twins with the different energies that the table has for them, and
// no earlier entry differs from its twin.
pub spec fn UnequalTwins.is_true_of(self, energies: EnergyTable) -> Bool {
  Int(@twin.outer) == model.turned(Int(@entry.inner))
    and Int(@twin.inner) == model.turned(Int(@entry.outer))
    and @entry.energy == energies.stack[Int(@entry.outer)][Int(@entry.inner)]
    and @twin.energy == energies.stack[Int(@twin.outer)][Int(@twin.inner)]
    and @entry.energy != @twin.energy
    and are_equal_before(energies, 6 * Int(@entry.outer) + Int(@entry.inner))
}

pub spec fn are_equal(energies: EnergyTable) -> Bool { are_equal_before(energies, 36) }

// Whether the first `count` entries, by row and then by column, equal their twins.
spec fn are_equal_before(energies: EnergyTable, count: Int) -> Bool {
  every outer in 0..6 {
    every inner in 0..6 {
      6 * outer + inner >= count
        or energies.stack[outer][inner] == energies.stack[model.turned(inner)][model.turned(outer)]
    }
  }
}

pub fn check(energies: EnergyTable) fails UnequalTwins {
  claim succeeds == are_equal(energies)
  claim if fails problem { problem.is_true_of(energies) }

  for outer in PairKind.all {
    for inner in PairKind.all {
      entry = entry_at(energies, outer, inner)
      twin = entry_at(energies, turned(inner), turned(outer))
      if entry.energy != twin.energy { fail UnequalTwins { entry, twin } }
    }
  }
}

fn entry_at(energies: EnergyTable, outer: PairKind, inner: PairKind) -> StackEntry {
  StackEntry { outer, inner, energy: energies.stacking(outer, inner) }
}

table turned(pair: PairKind) -> PairKind {
  :au => :ua
  :cg => :gc
  :gc => :cg
  :ua => :au
  :gu => :ug
  :ug => :gu
}
