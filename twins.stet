// Checks that a table's stacks read the same from both strands, which a miscopied table's may not.

import ./energies { Energy, EnergyTable }
import ./strand { PairKind }

// The entry `stack[outer][inner]`, and the energy that it holds.
pub data StackEntry { outer: PairKind, inner: PairKind, energy: Energy }

// Why a table was refused: one stack has two energies, depending on the strand that it's read from.
pub data UnequalTwins {
  // The first entry, by row and then by column, that differs from its twin.
  entry: StackEntry,
  // The same stack from the other strand: the pairs change places, and each is turned round.
  twin: StackEntry,
}

UnequalTwins is Shown {
  fn text(self) -> Text {
    "{@entry.name()} is {@entry.energy}, but its twin {@twin.name()} is {@twin.energy}. "
      + "They're the same stack, read from each strand, so they must be equal. "
      + "The inner pairs may have been copied in reverse"
  }
}

fn StackEntry.name(self) -> Text {
  "stack[{@outer.name.upper_ascii()}][{@inner.name.upper_ascii()}]"
}

pub fn check(energies: EnergyTable) fails UnequalTwins {
  for outer in PairKind.all {
    for inner in PairKind.all {
      entry = entry_at(energies, outer, inner)
      twin = entry_at(energies, turned(inner), turned(outer))
      if entry.energy != twin.energy { fail UnequalTwins { entry, twin } }
    }
  }
}

fn entry_at(energies: EnergyTable, outer: PairKind, inner: PairKind) -> StackEntry {
  StackEntry { outer, inner, energy: energies.stacking(outer, inner) }
}

table turned(pair: PairKind) -> PairKind {
  :au => :ua
  :cg => :gc
  :gc => :cg
  :ua => :au
  :gu => :ug
  :ug => :gu
}
