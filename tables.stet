// Fills the tables of lowest energies over the intervals of a strand, by Zuker's method.
//
// Each table has a row for each position that an interval can start at. A row needs only the rows
// after it, so it's worked out whole, by passes that the compiler turns into vector code.

part proofs/ranges, proofs/loops, proofs/rows

import ./demand { Demand }
import ./energies { EnergyTable, for_size }
import ./gaps { Gaps }
import ./model { entry, may_pair }
import ./recurrences { Choice, Filled, Span, cell, cell_in, two_sided }
import ./strand { Strand, max_length, min_hairpin }

// The sum of two cells fits in 32 bits, which spares the vector code a test for overflow.
pub type Cell = i32 where -1_050_000_000 <= it <= 1_050_000_000

// The most that one base can lower an energy by. It's charged for no more than five entries of the
// researcher's table, and each of those is an `Energy`, so it's within 100,000 of 0.
const reach_per_base = 5 * 100_000

// The most that all the bases of the longest strand can.
pub const max_reach = max_length * reach_per_base

// Stands for "there's no such fold". No strand's bases can take more than half of this off, so a
// sum that includes it is never mistaken for a real energy.
pub const impossible: Cell = 2 * max_reach

pub type Row = List<Cell>

pub data Tables {
  // `stems[first][last]` is for a stem with that outer pair, and all that it encloses.
  stems: List<Row>,
  // `branches[from][to]` is for `from..to` as part of a multiloop, with at least one stem.
  branches: List<Row>,
  // `exterior[from]` is for the bases from there on, with no pair around them.
  exterior: Row,
  // If the fold has to lack some of a run, `cut_short[first]` is like the cell of `stems` for the
  // run's pair that begins there, but for the folds that stop before its innermost pair.
  cut_short: Row,
}

// Whether each table has a cell for every position in `0..=size`.
pub spec fn Tables.has_size(self, size: Int) -> Bool {
  are_in_range(@stems, 0, size + 1)
    and are_in_range(@branches, 0, size + 1)
    and is_exterior_in_range(@exterior, size + 1)
    and @cut_short.size == size + 1
}

// Whether any fold obeys the demand. If none does, the whole strand's cell is `impossible`, or
// within reach of it.
pub fn Tables.has_fold(self) -> Bool {
  @exterior[0] < impossible - reach_per_base * (@exterior.size - 1)
}

// The finished rows of `stems`, and the best of them over a range of either end. Large loops all
// cost the same, so they only need that best. A range stops at a base that has to pair.
type InnerStems {
  exact: List<Row>,
  // `ending_by[first][last]` allows any earlier end too.
  ending_by: List<Row>,
  // `starting_from[first][last]` allows any later start too.
  starting_from: List<Row>,
}

// Fills the rows from the last to the first, leaving out the folds that the demand forbids.
pub fn fill(strand: Strand, energies: EnergyTable, demand: Demand) -> Tables {
  proved require demand.fits(strand.size())
  claim never panics
  claim terminates

  claim Filled { strand, energies, demand, tables: result }.is_solved()
  claim result.has_size(strand.size())

  size = strand.size()
  gaps = Gaps.under(demand, size)
  blank = List.filled(size + 1, impossible)
  var unfilled = List<Row>.filled(size + 1, [])
  unfilled[size] = blank

  var stems = InnerStems { exact: unfilled, ending_by: unfilled, starting_from: unfilled }
  var branches = copy unfilled, exterior = List.filled(size + 1, Cell(0)), cut_short = copy blank

  // These two are only kept for the latest row. `forks` is like `branches`, with at least two
  // stems. `interiors[n][last]` is for an interior loop of n bases, before that size is charged,
  // and its last row is for all the large ones.
  var forks = copy blank, interiors = List.filled(large_loop(energies, size) + 1, blank)

  for first in reverse 0..size {
    // No sum of cells overflows, since each is within reach of its own bases.
    invariant stems.are_in_range(first, size + 1) and are_in_range(branches, first, size + 1)

    // However the other rows are filled, those so far solve their equations.
    invariant every filled: Filled {
      if is_asked(filled, strand, energies, demand)
          and has_rows(filled, first, stems.exact, branches, exterior, cut_short) {
        is_solved_from(filled, first)
          and holds_inner_stems(filled, first, stems)
          and holds_interiors(filled, first, interiors)
          and holds_branches(filled, first, 2, forks)
          and holds_branches(filled, first, 1, branches[first])
      }
    }

    spec was = Tables { stems: stems.exact, branches, exterior, cut_short }
    widen_interiors(energies, gaps, stems, first, edit interiors)
    loops = loop_row(energies, gaps, stems, interiors, forks, first)
    var row = stem_row(strand, energies, loops, stems.exact[first + 1], first)
    apply_demand(strand, energies, demand, loops, first, edit row, edit cut_short)

    forks = fork_row(strand, energies, gaps, row, branches, forks, first)
    branches[first] = branch_row(energies, gaps, row, branches[first + 1], forks, first)
    exterior[first] = exterior_cell(gaps, row, exterior, first)
    spec pairs = row
    stems.add_row(gaps, first, row)

    // The new row solves its equations too: first the pairs' cells, which the others are made from.
    prove are_pair_cells(
      strand,
      energies,
      demand,
      loops,
      was.stems[first + 1],
      first,
      pairs,
      cut_short,
    )
    prove every filled: Filled {
      if is_asked(filled, strand, energies, demand)
          and has_rows(filled, first, stems.exact, branches, exterior, cut_short) {
        has_rows(filled, first + 1, was.stems, was.branches, was.exterior, was.cut_short)
          and is_stem_row(filled, first, pairs)
          and holds_branches(filled, first, 2, forks)
          and holds_branches(filled, first, 1, branches[first])
          and is_solved_from(filled, first)
      }
    } by {
      prove has_rows(filled, first + 1, was.stems, was.branches, was.exterior, was.cut_short)
      prove holds_loops(filled, first, loops)
      pairs_are_solved(filled, loops, was.stems[first + 1], first, pairs, cut_short)
      prove holds_branches(filled, first, 1, branches[first])
      exterior_is_lowest(filled, pairs, was.exterior, first, exterior[first])
      row_is_solved(filled, first, branches[first])
    }
  }

  Tables { stems: stems.exact, branches, exterior, cut_short }
}

// The size from which every bulge costs the same, and so does every interior loop, but for its
// asymmetry. Even that is the same for those with a single base on one side.
fn large_loop(energies: EnergyTable, strand_size: Size) -> Size {
  listed = max(max(energies.bulge.size, energies.interior.size), energies.asymmetry.size + 2)
  max(min(listed, strand_size), 4)
}

fn InnerStems.add_row(edit self, gaps: Gaps, first: Size, take row: Row) {
  proved require gaps.room.size == row.size, gaps.demand.fits(row.size - 1)
  proved require first + 1 < row.size, @are_in_range(first + 1, row.size)
  proved require is_in_range(row, first, row.size)
  claim never panics
  claim @are_in_range(first, row.size) and @exact == (old @exact).with_item_at(first, row)

  claim every filled: Filled {
    if identical(filled.demand, gaps.demand)
        and holds_inner_stems(filled, first + 1, old self)
        and is_stem_row(filled, first, row) {
      holds_inner_stems(filled, first, self)
    }
  } by {
    prove every last in 0..row.size { holds_inner_stem(filled, first, last, self) } by {
      spec later = cell((old self).starting_from, first + 1, last)
      new_stem_is_held(filled, first, last, row, @ending_by[first][last], later)
    }
  }

  var ending_by = copy row, best = impossible
  for last in first..row.size {
    invariant is_running_min(gaps.demand, row, first, last - 1, best)
    invariant every at in 0..row.size {
      if first <= at < last {
        is_running_min(gaps.demand, row, first, at, ending_by[at])
      } else {
        ending_by[at] == row[at]
      }
    }

    best = if gaps.must_pair(last) { row[last] } else { min(best, row[last]) }
    ending_by[last] = best
  }

  var starting_from = copy row
  if not gaps.must_pair(first) {
    lower(edit starting_from, first, @starting_from[first + 1], 0, 0)
  }

  @exact[first] = row
  @ending_by[first] = ending_by
  @starting_from[first] = starting_from
}

// Lowers each cell from `start` on to `cost` plus the cell of `source` that's `shift` before it.
simd fn lower(edit row: [Cell], start: Size, source: [Cell], shift: Size, cost: Cell) {
  require shift <= start, source.size == row.size
  proved require every energy in source { energy + cost >= -1_050_000_000 }
  claim never panics
  claim every at in 0..row.size {
    row[at]
      == if at < start {
        Int((old row)[at])
      } else {
        min(Int((old row)[at]), Int(source[at - shift]) + cost)
      }
  }

  for at in start..row.size { row[at] = min(row[at], source[at - shift] + cost) }
}

// The same, for a `source` that has stems, and a row of the loops around them. A cell is left alone
// if the bases between the stem and the loop's end can't all be unpaired.
fn lower_across(
  gaps: Gaps,
  edit row: [Cell],
  start: Size,
  source: [Cell],
  shift: Size,
  cost: Cell,
) {
  proved require 1 <= shift <= start < row.size, source.size == row.size, gaps.room.size == row.size
  proved require every energy in source { energy + cost >= -1_050_000_000 }
  claim never panics
  claim every at in 0..row.size {
    row[at]
      == if at < start or not gaps.demand.spares(at - shift + 1, at) {
        Int((old row)[at])
      } else {
        min(Int((old row)[at]), Int(source[at - shift]) + cost)
      }
  }

  if gaps.allows_any() {
    lower(edit row, start, source, shift, cost)
  } else {
    lower_with_room(gaps.room, edit row, start, source, shift, cost)
  }
}

simd fn lower_with_room(
  room: [i32],
  edit row: [Cell],
  start: Size,
  source: [Cell],
  shift: Size,
  cost: Cell,
) {
  require shift <= start <= 1000, source.size == row.size, room.size == row.size
  proved require every energy in source { energy + cost >= -1_050_000_000 }
  claim never panics
  claim every at in 0..row.size {
    row[at]
      == if at < start or room[at] < shift - 1 {
        Int((old row)[at])
      } else {
        min(Int((old row)[at]), Int(source[at - shift]) + cost)
      }
  }

  between = i32(shift - 1)
  for at in start..row.size {
    lowered = min(row[at], source[at - shift] + cost)
    row[at] = if room[at] >= between { lowered } else { row[at] }
  }
}

// Takes out the loops that would leave the base after `first`, or the one before their end,
// unpaired when it has to pair.
fn drop_without_sides(gaps: Gaps, first: Size, edit row: [Cell], start: Size) {
  proved require first + 2 < start < row.size, gaps.room.size == row.size
  claim never panics
  claim every last in 0..row.size {
    row[last]
      == if last < start or has_sides(gaps.demand, first, last) {
        (old row)[last]
      } else {
        impossible
      }
  }

  if gaps.allows_any() { return }
  for last in start..row.size {
    if gaps.must_pair(first + 1) or gaps.must_pair(last - 1) { row[last] = impossible }
  }
}

// The first position that can close a loop from `first` around these bases and another stem.
fn earliest_close(first: Size, unpaired: Size) -> Size { first + unpaired + min_hairpin + 3 }

// Moves `interiors` on from the row after `first`. A loop with two or more bases on each side is a
// loop of that row with one more on each, and has the same asymmetry (Lyngsø, Zuker and Pedersen,
// 1999). So only those with a single base on one side are new, and no size needs to be left out.
fn widen_interiors(
  energies: EnergyTable,
  gaps: Gaps,
  stems: InnerStems,
  first: Size,
  edit interiors: [Row],
) {
  spec width = stems.exact.size
  proved require gaps.room.size == width
  proved require first + 1 < width, stems.are_in_range(first + 1, width)
  proved require is_large(energies, width - 1, interiors.size - 1)
  proved require every row in interiors { is_in_range(row, first + 2, width) }
  claim never panics
  claim every row in interiors { is_in_range(row, first + 1, width) }

  proved require is_blank_without_room(interiors, first + 1)
  claim is_blank_without_room(interiors, first)
  claim every filled: Filled {
    if is_for(filled, energies, gaps, width)
        and holds_inner_stems(filled, first + 1, stems)
        and holds_interiors(filled, first + 1, old interiors) {
      holds_interiors(filled, first, interiors)
    }
  } by {
    prove every size in 0..interiors.size {
      every last in 0..width { holds_interior(filled, first, size, last, interiors) }
    } by {
      widened_is_best(filled, stems, old interiors, first, size, last)
    }
  }

  // Each of the last three rows widens to a large loop.
  large = interiors.size - 1
  lower(edit interiors[large - 1], first, interiors[large], 0, 0)
  lower(edit interiors[large - 2], first, interiors[large - 1], 0, 0)

  spec merged = interiors

  // Going down, each row is read before it's replaced.
  for size in reverse 2..interiors.size {
    invariant every left in 0..size { interiors[left] == merged[left] }
    invariant every done in size..interiors.size {
      every last in 0..width {
        interiors[done][last]
          == widened(energies, gaps.demand, stems, old interiors, first, done, last)
      }
    }

    invariant every row in interiors { is_in_range(row, first + 1, width) }

    start = earliest_close(first, size)
    if start >= stems.exact.size { continue }

    asymmetry = i32(for_size(energies.asymmetry, size - 2))
    by_end = if size == large { stems.ending_by } else { stems.exact }
    by_start = if size == large { stems.starting_from } else { stems.exact }
    interiors[size][start..].copy_from(interiors[size - 2][start - 1..stems.exact.size - 1])
    lower_across(gaps, edit interiors[size], start, by_end[first + 2], size, asymmetry)
    if gaps.allows(first + 1, first + size) {
      lower(edit interiors[size], start, by_start[first + size], 2, asymmetry)
    }

    drop_without_sides(gaps, first, edit interiors[size], start)
  }
}

// For each last position, the best loop that it could close with `first`, and all that's inside.
fn loop_row(
  energies: EnergyTable,
  gaps: Gaps,
  stems: InnerStems,
  interiors: [Row],
  forks: Row,
  first: Size,
) -> Row {
  spec width = forks.size
  proved require gaps.room.size == width
  proved require first + 1 < width, stems.are_in_range(first + 1, width)
  proved require is_large(energies, width - 1, interiors.size - 1)
  proved require every row in interiors { is_in_range(row, first + 1, width) }
  proved require is_in_range(forks, first + 1, width)
  claim never panics
  claim is_loop_row_in_range(result, first, width)

  claim every filled: Filled {
    if is_for(filled, energies, gaps, width)
        and holds_inner_stems(filled, first + 1, stems)
        and holds_interiors(filled, first, interiors)
        and holds_branches(filled, first + 1, 2, forks) {
      holds_loops(filled, first, result)
    }
  } by {
    prove every last in first + 1..width {
      is_best_loop(filled, first, last, filled.size(), result[last])
    } by {
      spec sizes = min(interiors.size, last - first - 5)
      tried_is_best(filled, stems, interiors, forks, first, last, sizes)
    }
  }

  var loops = List.filled(forks.size, impossible)
  for last in first + 1..loops.size {
    if gaps.allows(first + 1, last) {
      loops[last] = i32(for_size(energies.hairpin, last - first - 1))
    }
  }

  lower(edit loops, first, forks, 0, i32(energies.multiloop + energies.multiloop_stem))

  large = interiors.size - 1
  for size in 1..interiors.size {
    invariant every last in first + 1..width {
      loops[last] == tried(
        energies,
        gaps.demand,
        stems,
        interiors,
        forks,
        first,
        last,
        min(size, last - first - 5),
      )
    }

    start = earliest_close(first, size)
    if start >= loops.size { break }

    bulge = i32(for_size(energies.bulge, size))
    by_end = if size == large { stems.ending_by } else { stems.exact }
    by_start = if size == large { stems.starting_from } else { stems.exact }
    lower_across(gaps, edit loops, start, by_end[first + 1], size + 1, bulge)
    if gaps.allows(first + 1, first + size + 1) {
      lower(edit loops, start, by_start[first + size + 1], 1, bulge)
    }

    lower(edit loops, start, interiors[size], 0, i32(for_size(energies.interior, size)))
  }

  loops
}

fn stem_row(strand: Strand, energies: EnergyTable, loops: Row, next: Row, first: Size) -> Row {
  spec width = strand.size() + 1
  proved require is_loop_row_in_range(loops, first, width), is_in_range(next, first + 1, width)
  claim never panics
  claim is_in_range(result, first, width)
  claim every last in 0..width {
    result[last] == stem_value(strand, energies, first, last, loops[last], cell_in(next, last - 1))
  }

  var row = List.filled(loops.size, impossible)
  for last in first + 1..strand.size() {
    row[last] = stem_cell(strand, energies, first, last, loops[last], next[last - 1])
  }

  row
}

// A stem is either a lone pair around a loop, or one more pair on the stem that's inside it.
fn stem_cell(
  strand: Strand,
  energies: EnergyTable,
  first: Size,
  last: Size,
  inner_loop: Cell,
  inner_stem: Cell,
) -> i32 {
  proved require first < last < strand.size()
  proved require -reach(first + 1, last) - 200_000 <= inner_loop <= impossible
  proved require -reach(first + 1, last - 1) <= inner_stem
  claim never panics
  claim -reach(first, last) <= result <= impossible
  claim result == stem_value(strand, energies, first, last, inner_loop, inner_stem)

  kind = strand.pairing(first, last) else return impossible

  // If a base inside has to pair, there may be no loop, and then there's no stem either.
  lone = min(inner_loop + i32(2 * energies.ending(kind)), impossible)
  inner = strand.pairing(first + 1, last - 1) else return lone
  min(lone, inner_stem + i32(energies.extending(kind, inner)))
}

// Takes the folds that disobey the demand out of a row of `stems`.
fn apply_demand(
  strand: Strand,
  energies: EnergyTable,
  demand: Demand,
  loops: Row,
  first: Size,
  edit row: [Cell],
  edit cut_short: [Cell],
) {
  spec width = strand.size() + 1
  proved require demand.fits(strand.size()), is_loop_row_in_range(loops, first, width)
  proved require is_in_range(row, first, width), is_cut_short_in_range(demand, cut_short, width)
  claim never panics
  claim is_in_range(row, first, width) and is_cut_short_in_range(demand, cut_short, width)
  claim every at in first + 1..width { cut_short[at] == (old cut_short)[at] }
  claim every next: Row {
    if are_pair_cells(strand, energies, :nothing, loops, next, first, old row, cut_short) {
      are_pair_cells(strand, energies, demand, loops, next, first, row, cut_short)
    }
  }

  match demand {
    :nothing | :breaking(:unpaired(_)) => {}
    :breaking(:pair(pair)) => if pair.first == first { row[pair.last] = impossible }
    :matching(design) => for last in first + 1..strand.size() {
      if not (design.lets_pair(first, last) and design.lets_pair(last, first)) {
        row[last] = impossible
      }
    }
    :lacking_all(run) => if run.partner(first) is some(last) { row[last] = impossible }
    // A fold without the outer pair already lacks the run, so only that pair's cell changes.
    :lacking_some(run) => if run.partner(first) is some(last) {
      is_innermost = run.partner(first + 1) is none
      cut_short[first] = if is_innermost {
        impossible
      } else {
        stem_cell(strand, energies, first, last, loops[last], cut_short[first + 1])
      }

      if first == run.outer.first { row[last] = cut_short[first] }
    }
  }
}

// With two stems or more, `first` is either unpaired, or starts a stem that has more after it.
fn fork_row(
  strand: Strand,
  energies: EnergyTable,
  gaps: Gaps,
  stems: Row,
  branches: [Row],
  next: Row,
  first: Size,
) -> Row {
  spec width = strand.size() + 1
  proved require gaps.room.size == width
  proved require first + 1 < width, is_in_range(stems, first, width)
  proved require is_in_range(next, first + 1, width), are_in_range(branches, first + 1, width)
  claim never panics
  claim is_in_range(result, first, width)
  claim every filled: Filled {
    if is_for(filled, energies, gaps, width)
        and identical(filled.strand, strand)
        and is_stem_row(filled, first, stems)
        and holds_branches(filled, first + 1, 2, next)
        and every from in first + 1..width { has_row(filled.tables.branches, branches, from) } {
      holds_branches(filled, first, 2, result)
    }
  } by {
    prove every to in first + 1..width { is_best_branch(filled, first, to, 2, result[to]) } by {
      fork_is_best(filled, stems, branches, next, first, to, result[to])
    }
  }

  var row = List.filled(next.size, impossible)
  if not gaps.must_pair(first) {
    lower(edit row, first + 1, next, 0, i32(energies.multiloop_base))
  }

  for last in first + 1..strand.size() {
    invariant row[first] == impossible
    invariant every to in first + 1..width {
      is_fork_cell(strand, energies, gaps.demand, stems, branches, next, first, to, last, row[to])
    }

    if strand.pairing(first, last) is none { continue }
    lower(edit row, last + 1, branches[last + 1], 0, stems[last] + i32(energies.multiloop_stem))
  }

  row
}

// With one stem or more, there's also the case where `first` starts the only one.
fn branch_row(
  energies: EnergyTable,
  gaps: Gaps,
  stems: Row,
  next: Row,
  forks: Row,
  first: Size,
) -> Row {
  spec width = forks.size
  proved require gaps.room.size == width
  proved require first + 1 < width, is_in_range(stems, first, width)
  proved require is_in_range(next, first + 1, width), is_in_range(forks, first, width)
  claim never panics
  claim is_in_range(result, first, width)
  claim every filled: Filled {
    if is_for(filled, energies, gaps, width)
        and is_stem_row(filled, first, stems)
        and holds_branches(filled, first + 1, 1, next)
        and holds_branches(filled, first, 2, forks) {
      holds_branches(filled, first, 1, result)
    }
  } by {
    prove every to in first + 1..width { is_best_branch(filled, first, to, 1, result[to]) } by {
      branch_is_best(filled, stems, next, forks, first, to, result[to])
    }
  }

  var row = copy forks
  if not gaps.must_pair(first) {
    lower(edit row, first + 1, next, 0, i32(energies.multiloop_base))
  }

  spec skipped = row
  var only_stem = impossible
  for to in first + 1..row.size {
    invariant -reach(first, to - 1) <= only_stem <= impossible + 100_000
    invariant is_lone_cell(
      energies,
      gaps.demand,
      stems,
      first,
      to - 1,
      impossible + 100_001,
      only_stem,
    )
    invariant every at in first..width {
      if first < at < to {
        is_branch_cell(energies, gaps.demand, stems, next, forks, first, at, row[at])
      } else {
        row[at] == skipped[at]
      }
    }

    ending_here = stems[to - 1] + i32(energies.multiloop_stem)
    only_stem = if gaps.must_pair(to - 1) {
      ending_here
    } else {
      min(only_stem + i32(energies.multiloop_base), ending_here)
    }

    row[to] = min(row[to], only_stem)
  }

  row
}

fn exterior_cell(gaps: Gaps, stems: Row, exterior: Row, first: Size) -> i32 {
  spec width = exterior.size
  proved require gaps.room.size == width
  proved require first + 1 < width, is_in_range(stems, first, width)
  proved require is_exterior_in_range(exterior, width)
  claim never panics
  claim -reach(first, width - 1) <= result <= impossible
  claim is_exterior_cell(gaps.demand, stems, exterior, first, width - 1, result)

  var best = if gaps.must_pair(first) { impossible } else { exterior[first + 1] }
  for last in first + 1..exterior.size - 1 { best = min(best, stems[last] + exterior[last + 1]) }

  best
}
