// Fills the tables of lowest energies over the intervals of a strand, by Zuker's method.
//
// Each table has a row for each position that an interval can start at. A row needs only the rows
// after it, so it's worked out whole, by passes that the compiler turns into vector code.

import ./ban { Ban }
import ./energies { EnergyTable, for_size }
import ./strand { Strand, min_hairpin }

// Stands for "there's no such fold". A real energy is within 250 million of 0, since a pair and its
// two bases are charged at most five entries of the table. So a sum that includes this is never
// mistaken for a real one, and a sum of two cells still fits in 32 bits.
pub const impossible: i32 = 1_000_000_000

pub type Row = List<i32>

pub data Tables {
  // `stems[first][last]` is for a stem with that outer pair, and all that it encloses.
  stems: List<Row>,
  // `branches[from][to]` is for `from..to` as part of a multiloop, with at least one stem.
  branches: List<Row>,
  // `exterior[from]` is for the bases from there on, with no pair around them.
  exterior: Row,
  // If a whole stem is banned, `cut_short[first]` is like the cell of `stems` for its pair that
  // begins there, but for the folds that stop before its innermost pair.
  cut_short: Row,
}

pub fn fill(strand: Strand, energies: EnergyTable, ban: Ban) -> Tables {
  size = strand.size()
  blank = List.filled(size + 1, impossible)
  var stems = List.filled(size + 1, blank), branches = List.filled(size + 1, blank)
  var exterior = List.filled(size + 1, i32(0)), cut_short = copy blank

  // These two are only kept for the latest row. `forks` is like `branches`, with at least two
  // stems. `interiors[n][last]` is for an interior loop of n bases, before that size is charged.
  var forks = copy blank, interiors = List.filled(size + 1, blank)

  for first in reverse 0..size {
    widen_interiors(energies, stems, first, edit interiors)
    loops = loop_row(energies, stems, interiors, forks, first)
    stems[first] = stem_row(strand, energies, loops, stems[first + 1], first)
    apply_ban(strand, energies, ban, loops, first, edit stems[first], edit cut_short)
    forks = fork_row(strand, energies, stems[first], branches, forks, first)
    branches[first] = branch_row(energies, stems[first], branches[first + 1], forks, first)
    exterior[first] = exterior_cell(stems[first], exterior, first)
  }

  Tables { stems, branches, exterior, cut_short }
}

// Lowers each cell from `start` on to `cost` plus the cell of `source` that's `shift` before it.
simd fn lower(edit row: [i32], start: Size, source: [i32], shift: Size, cost: i32) {
  require shift <= start, source.size == row.size

  for at in start..row.size { row[at] = min(row[at], source[at - shift] + cost) }
}

// The first position that can close a loop from `first` around these bases and another stem.
fn earliest_close(first: Size, unpaired: Size) -> Size { first + unpaired + min_hairpin + 3 }

// Moves `interiors` on from the row after `first`. A loop with two or more bases on each side is a
// loop of that row with one more on each, and has the same asymmetry (Lyngsø, Zuker and Pedersen,
// 1999). So only those with a single base on one side are new, and no size needs to be left out.
fn widen_interiors(energies: EnergyTable, stems: [Row], first: Size, edit interiors: [Row]) {
  for size in reverse 2..stems.size - earliest_close(first, 0) {
    start = earliest_close(first, size)
    asymmetry = i32(for_size(energies.asymmetry, size - 2))
    interiors[size][start..].fill(impossible)
    lower(edit interiors[size], start, interiors[size - 2], 1, 0)
    lower(edit interiors[size], start, stems[first + 2], size, asymmetry)
    lower(edit interiors[size], start, stems[first + size], 2, asymmetry)
  }
}

// For each last position, the best loop that it could close with `first`, and all that's inside.
fn loop_row(energies: EnergyTable, stems: [Row], interiors: [Row], forks: Row, first: Size) -> Row {
  var loops = List.filled(forks.size, impossible)
  for last in first + 1..loops.size {
    loops[last] = i32(for_size(energies.hairpin, last - first - 1))
  }

  lower(edit loops, first, forks, 0, i32(energies.multiloop + energies.multiloop_stem))

  for size in 1..stems.size - earliest_close(first, 0) {
    start = earliest_close(first, size)
    bulge = i32(for_size(energies.bulge, size))
    lower(edit loops, start, stems[first + 1], size + 1, bulge)
    lower(edit loops, start, stems[first + size + 1], 1, bulge)
    lower(edit loops, start, interiors[size], 0, i32(for_size(energies.interior, size)))
  }

  loops
}

fn stem_row(strand: Strand, energies: EnergyTable, loops: Row, next: Row, first: Size) -> Row {
  var row = List.filled(loops.size, impossible)
  for last in first + 1..strand.size() {
    row[last] = stem_cell(strand, energies, first, last, loops[last], next[last - 1])
  }

  row
}

// A stem is either a lone pair around a loop, or one more pair on the stem that's inside it.
fn stem_cell(
  strand: Strand,
  energies: EnergyTable,
  first: Size,
  last: Size,
  inner_loop: i32,
  inner_stem: i32,
) -> i32 {
  kind = strand.pairing(first, last) else return impossible
  lone = inner_loop + i32(2 * energies.ending(kind))
  inner = strand.pairing(first + 1, last - 1) else return lone
  min(lone, inner_stem + i32(energies.extending(kind, inner)))
}

// Takes the banned folds out of a row of `stems`.
fn apply_ban(
  strand: Strand,
  energies: EnergyTable,
  ban: Ban,
  loops: Row,
  first: Size,
  edit row: [i32],
  edit cut_short: [i32],
) {
  match ban {
    :nothing => {}
    :each_pair(stem) => if stem.partner(first) is some(last) { row[last] = impossible }
    // A fold without the outer pair already lacks the stem, so only that pair's cell changes.
    :whole_stem(stem) => if stem.partner(first) is some(last) {
      is_innermost = stem.partner(first + 1) is none
      cut_short[first] = if is_innermost {
        impossible
      } else {
        stem_cell(strand, energies, first, last, loops[last], cut_short[first + 1])
      }

      if first == stem.outer.first { row[last] = cut_short[first] }
    }
  }
}

// With two stems or more, `first` is either unpaired, or starts a stem that has more after it.
fn fork_row(
  strand: Strand,
  energies: EnergyTable,
  stems: Row,
  branches: [Row],
  next: Row,
  first: Size,
) -> Row {
  var row = List.filled(next.size, impossible)
  lower(edit row, first, next, 0, i32(energies.multiloop_base))
  for last in first + 1..strand.size() {
    if strand.pairing(first, last) is none { continue }
    lower(edit row, last + 1, branches[last + 1], 0, stems[last] + i32(energies.multiloop_stem))
  }

  row
}

// With one stem or more, there's also the case where `first` starts the only one.
fn branch_row(energies: EnergyTable, stems: Row, next: Row, forks: Row, first: Size) -> Row {
  var row = copy forks
  lower(edit row, first, next, 0, i32(energies.multiloop_base))

  var only_stem = impossible
  for to in first + 1..row.size {
    only_stem =
      min(only_stem + i32(energies.multiloop_base), stems[to - 1] + i32(energies.multiloop_stem))
    row[to] = min(row[to], only_stem)
  }

  row
}

fn exterior_cell(stems: Row, exterior: Row, first: Size) -> i32 {
  var best = exterior[first + 1]
  for last in first + 1..exterior.size - 1 { best = min(best, stems[last] + exterior[last + 1]) }
  best
}
