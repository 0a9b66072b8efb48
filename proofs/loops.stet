// Shows that a row of loops has the best loop for each pair, though it doesn't try them one by one.
//
// Each fact is about a `Filled`, which stands for the finished tables. The code keeps it for every
// `Filled` that has the rows so far, so filling another row can't undo it.

part of tables

spec fn is_for(filled: Filled, energies: EnergyTable, gaps: Gaps, width: Int) -> Bool {
  identical(filled.energies, energies)
    and identical(filled.demand, gaps.demand)
    and filled.size() + 1 == width
}

// Whether this is the finished row of `stems`, in which only pairs have an energy.
spec fn is_stem_row(filled: Filled, first: Int, row: Row) -> Bool {
  row.size == filled.size() + 1 and every last in 0..row.size {
    row[last] == cell(filled.tables.stems, first, last)
      and (row[last] == impossible
        or (row[last] < impossible and may_pair(filled.strand, first, last)))
  }
}

// The pairs that a cell of `InnerStems` stands for.
spec data PairRange { first: Int, last: Int, or_later_first: Bool, or_earlier_last: Bool }

spec fn PairRange.has(self, filled: Filled, choice: Choice) -> Bool {
  may_pair(filled.strand, choice.first, choice.last)
    and not choice.has_more
    and (choice.first == @first or (@or_later_first and choice.first > @first))
    and (choice.last == @last or (@or_earlier_last and choice.last < @last))
    and filled.demand.spares(@first, choice.first)
    and filled.demand.spares(choice.last + 1, @last + 1)
}

spec fn is_best_stem(filled: Filled, range: PairRange, energy: Int) -> Bool {
  opaque
  (every choice: Choice {
    if range.has(filled, choice) { energy <= filled.stem(choice) }
  })
    and (energy == impossible
      or any choice: Choice { range.has(filled, choice) and energy == filled.stem(choice) })
}

spec fn ends(first: Int, last: Int, or_earlier: Bool) -> PairRange {
  PairRange { first, last, or_later_first: false, or_earlier_last: or_earlier }
}

spec fn starts(first: Int, last: Int, or_later: Bool) -> PairRange {
  PairRange { first, last, or_later_first: or_later, or_earlier_last: false }
}

spec fn holds_inner_stems(filled: Filled, from: Int, stems: InnerStems) -> Bool {
  opaque
  every first in from..=filled.size() {
    every last in 0..=filled.size() { holds_inner_stem(filled, first, last, stems) }
  }
}

spec fn holds_inner_stem(filled: Filled, first: Int, last: Int, stems: InnerStems) -> Bool {
  is_best_stem(filled, ends(first, last, false), cell(stems.exact, first, last))
    and is_best_stem(filled, ends(first, last, true), cell(stems.ending_by, first, last))
    and is_best_stem(filled, starts(first, last, true), cell(stems.starting_from, first, last))
}

// Whether the cell is the lowest of the row's up to it, since the last base that has to pair.
spec fn is_running_min(demand: Demand, row: Row, first: Int, last: Int, best: Int) -> Bool {
  (every at in first..=last {
    if demand.spares(at + 1, last + 1) { best <= cell_in(row, at) }
  })
    and (best == impossible
      or any at in first..=last { demand.spares(at + 1, last + 1) and best == cell_in(row, at) })
}

proof fn new_stem_is_held(
  filled: Filled,
  first: Int,
  last: Int,
  row: Row,
  ending: Int,
  later: Int,
) {
  require is_stem_row(filled, first, row), 0 <= last < row.size
  require is_running_min(filled.demand, row, first, last, ending)
  require is_best_stem(filled, starts(first + 1, last, true), later)

  spec starting = if last < first {
    impossible
  } else if filled.demand.needs(first) {
    Int(row[last])
  } else {
    min(Int(row[last]), later)
  }

  claim is_best_stem(filled, ends(first, last, false), row[last])
  claim is_best_stem(filled, ends(first, last, true), ending)
  claim is_best_stem(filled, starts(first, last, true), starting)

  prove every at in 0..row.size {
    row[at] == filled.stem(Choice { first, last: at, has_more: false })
  }
}

// The cell for the stem at (first, last), or for any that ends earlier if the loop is large.
spec fn InnerStems.by_end(self, first: Int, last: Int, is_large: Bool) -> Int {
  cell(if is_large { @ending_by } else { @exact }, first, last)
}

spec fn InnerStems.by_start(self, first: Int, last: Int, is_large: Bool) -> Int {
  cell(if is_large { @starting_from } else { @exact }, first, last)
}

// The loops that (first, last) could close around one stem, with this many unpaired bases.
spec data LoopRange { first: Int, last: Int, size: Int, or_larger: Bool }

spec fn LoopRange.before(self, choice: Choice) -> Int { choice.first - @first - 1 }
spec fn LoopRange.after(self, choice: Choice) -> Int { @last - choice.last - 1 }

spec fn LoopRange.has(self, filled: Filled, choice: Choice, least_side: Int) -> Bool {
  size = @before(choice) + @after(choice)
  may_pair(filled.strand, choice.first, choice.last)
    and not choice.has_more
    and min(@before(choice), @after(choice)) >= least_side
    and (size == @size or (@or_larger and size > @size))
    and filled.demand.spares(@first + 1, choice.first)
    and filled.demand.spares(choice.last + 1, @last)
}

spec fn LoopRange.lopsided(self, filled: Filled, choice: Choice) -> Int {
  difference = @before(choice) - @after(choice)
  filled.stem(choice) + entry(filled.energies.asymmetry, max(difference, -difference))
}

// A cell with no loop is only charged for one asymmetry, so it stays near `impossible`.
spec fn is_best_interior(filled: Filled, range: LoopRange, energy: Int) -> Bool {
  opaque
  (every choice: Choice {
    if range.has(filled, choice, 1) { energy <= range.lopsided(filled, choice) }
  })
    and (energy >= impossible - 100_000 or any choice: Choice {
      range.has(filled, choice, 1) and energy == range.lopsided(filled, choice)
    })
}

spec fn holds_interiors(filled: Filled, first: Int, interiors: [Row]) -> Bool {
  opaque
  every size in 0..interiors.size {
    every last in 0..=filled.size() { holds_interior(filled, first, size, last, interiors) }
  }
}

spec fn holds_interior(filled: Filled, first: Int, size: Int, last: Int, interiors: [Row]) -> Bool {
  range = LoopRange { first, last, size, or_larger: size == interiors.size - 1 }
  is_best_interior(filled, range, cell(interiors, size, last))
}

// Whether the cells that have no room for their loop are still `impossible`.
spec fn is_blank_without_room(interiors: [Row], first: Int) -> Bool {
  every size in 0..interiors.size {
    every last in 0..interiors[size].size {
      if size < 2 or last < first + size + 6 { interiors[size][last] == impossible }
    }
  }
}

// Whether no loop of `large` bases or more is told apart from another by the table.
spec fn is_large(energies: EnergyTable, strand_size: Int, large: Int) -> Bool {
  large >= 4
    and (large >= strand_size
      or (large >= energies.bulge.size
        and large >= energies.interior.size
        and large >= energies.asymmetry.size + 2))
}

// The best interior loop of the row after, with one more base on each side.
spec fn narrower(interiors: [Row], size: Int, last: Int) -> Int {
  same = cell(interiors, size - 2, last - 1)
  if size < interiors.size - 1 { return same }
  min(same, min(cell(interiors, size - 1, last - 1), cell(interiors, size, last - 1)))
}

// Whether the demand lets the pair close a loop that has an unpaired base next to it on each side.
spec fn has_sides(demand: Demand, first: Int, last: Int) -> Bool {
  not demand.needs(first + 1) and not demand.needs(last - 1)
}

// Lowers a cell to a loop that leaves `from..to` unpaired, if the demand allows that.
spec fn lowered(demand: Demand, from: Int, to: Int, best: Int, energy: Int) -> Int {
  if demand.spares(from, to) { min(best, energy) } else { best }
}

// What a cell of `interiors` becomes.
spec fn widened(
  energies: EnergyTable,
  demand: Demand,
  stems: InnerStems,
  interiors: [Row],
  first: Int,
  size: Int,
  last: Int,
) -> Int {
  if size < 2 or last < first + size + 6 or not has_sides(demand, first, last) { return impossible }
  large = size == interiors.size - 1
  asymmetry = entry(energies.asymmetry, size - 2)
  one_before = stems.by_end(first + 2, last - size, large) + asymmetry
  one_after = stems.by_start(first + size, last - 2, large) + asymmetry
  best = lowered(demand, last - size + 1, last, narrower(interiors, size, last), one_before)
  lowered(demand, first + 1, first + size, best, one_after)
}

// An interior loop has one base before its stem, or one after it, or is a narrower one widened.
proof fn widened_is_best(
  filled: Filled,
  stems: InnerStems,
  interiors: [Row],
  first: Int,
  size: Int,
  last: Int,
) {
  require first >= 0, 0 <= size < interiors.size, 0 <= last <= filled.size()
  require is_large(filled.energies, filled.size(), interiors.size - 1)
  require holds_inner_stems(filled, first + 1, stems), holds_interiors(filled, first + 1, interiors)

  spec large = size == interiors.size - 1
  spec range = LoopRange { first, last, size, or_larger: large }
  claim is_best_interior(
    filled,
    range,
    widened(filled.energies, filled.demand, stems, interiors, first, size, last),
  )

  if size >= 2 and last >= first + size + 6 {
    narrower_is_best(filled, interiors, first, size, last)
    prove holds_inner_stem(filled, first + 2, last - size, stems)
    prove holds_inner_stem(filled, first + size, last - 2, stems)
  }
}

proof fn narrower_is_best(filled: Filled, interiors: [Row], first: Int, size: Int, last: Int) {
  require 2 <= size < interiors.size, 1 <= last <= filled.size()
  require holds_interiors(filled, first + 1, interiors)

  spec large = size == interiors.size - 1
  spec inner = LoopRange { first: first + 1, last: last - 1, size: size - 2, or_larger: large }
  claim is_best_interior(filled, inner, narrower(interiors, size, last))
}

// The energy of the loop that (first, last) would close, and of all that's inside it.
spec fn loop_total(filled: Filled, first: Int, last: Int, choice: Choice) -> Int {
  energies = filled.energies
  if choice.has_more {
    branches = Span { kind: :branches, from: first + 1, to: last }
    return energies.multiloop + energies.multiloop_stem + filled.total(branches, choice)
  }

  filled.stem(choice) + two_sided(energies, choice.first - first - 1, last - choice.last - 1)
}

// Whether the choice makes a multiloop, or another loop that has under `sizes` unpaired bases.
spec fn is_tried(filled: Filled, first: Int, last: Int, sizes: Int, choice: Choice) -> Bool {
  first < choice.first
    and choice.last < last
    and may_pair(filled.strand, choice.first, choice.last)
    and (choice.has_more or 0 < (choice.first - first - 1) + (last - choice.last - 1) < sizes)
    and filled.demand.spares(first + 1, choice.first)
    and (choice.has_more or filled.demand.spares(choice.last + 1, last))
}

spec fn is_best_loop(filled: Filled, first: Int, last: Int, sizes: Int, energy: Int) -> Bool {
  opaque
  hairpin = entry(filled.energies.hairpin, last - first - 1)
  may_be_hairpin = filled.demand.spares(first + 1, last)
  (not may_be_hairpin or energy <= hairpin)
    and (every choice: Choice {
      if is_tried(filled, first, last, sizes, choice) {
        energy <= loop_total(filled, first, last, choice)
      }
    })
    and ((may_be_hairpin and energy == hairpin)
      or energy >= impossible - reach(first + 1, last) - 200_000
      or any choice: Choice {
        is_tried(filled, first, last, sizes, choice)
          and energy == loop_total(filled, first, last, choice)
      })
}

spec fn holds_loops(filled: Filled, first: Int, loops: Row) -> Bool {
  opaque
  every last in first + 1..=filled.size() {
    is_best_loop(filled, first, last, filled.size(), cell_in(loops, last))
  }
}

// Whether this is the best choice for `from..to` in a multiloop, of those with at least `stems`.
spec fn is_best_branch(filled: Filled, from: Int, to: Int, stems: Int, energy: Int) -> Bool {
  opaque
  span = Span { kind: :branches, from, to }
  (every choice: Choice {
    if filled.offers(span, choice) and (choice.has_more or stems == 1) {
      energy <= filled.total(span, choice)
    }
  })
    and (energy >= impossible - reach(from, to) or any choice: Choice {
      filled.offers(span, choice)
        and (choice.has_more or stems == 1)
        and energy == filled.total(span, choice)
    })
}

// For a row of `branches` or `forks`.
spec fn holds_branches(filled: Filled, from: Int, stems: Int, row: Row) -> Bool {
  opaque
  every to in from..=filled.size() { is_best_branch(filled, from, to, stems, cell_in(row, to)) }
}

// What a loop's cell is once the sizes under `sizes` have been tried.
spec fn tried(
  energies: EnergyTable,
  demand: Demand,
  stems: InnerStems,
  interiors: [Row],
  forks: Row,
  first: Int,
  last: Int,
  sizes: Int,
) -> Int {
  decreases max(sizes, 0)

  if sizes <= 1 {
    multiloop = cell_in(forks, last) + energies.multiloop + energies.multiloop_stem
    return min(
      lowered(demand, first + 1, last, impossible, entry(energies.hairpin, last - first - 1)),
      multiloop,
    )
  }

  size = sizes - 1
  large = size == interiors.size - 1
  with_size(
    energies,
    demand,
    LoopRange { first, last, size, or_larger: large },
    tried(energies, demand, stems, interiors, forks, first, last, size),
    stems.by_end(first + 1, last - size - 1, large),
    stems.by_start(first + size + 1, last - 1, large),
    cell(interiors, size, last),
  )
}

// The best of the smaller loops, this size's bulge on each side, and its interior loops.
spec fn with_size(
  energies: EnergyTable,
  demand: Demand,
  range: LoopRange,
  smaller: Int,
  by_end: Int,
  by_start: Int,
  interior: Int,
) -> Int {
  (first, last, size) = (range.first, range.last, range.size)
  bulge = entry(energies.bulge, size)
  best = lowered(demand, last - size, last, smaller, by_end + bulge)
  min(
    lowered(demand, first + 1, first + size + 1, best, by_start + bulge),
    interior + entry(energies.interior, size),
  )
}

proof fn tried_is_best(
  filled: Filled,
  stems: InnerStems,
  interiors: [Row],
  forks: Row,
  first: Int,
  last: Int,
  sizes: Int,
) {
  require 0 <= first < last <= filled.size(), sizes <= interiors.size, sizes <= last - first - 5
  require is_large(filled.energies, filled.size(), interiors.size - 1)
  require holds_inner_stems(filled, first + 1, stems), holds_interiors(filled, first, interiors)
  require holds_branches(filled, first + 1, 2, forks)

  spec best = tried(filled.energies, filled.demand, stems, interiors, forks, first, last, sizes)
  spec is_done = sizes == interiors.size or sizes == last - first - 5
  claim is_best_loop(filled, first, last, if is_done { filled.size() } else { sizes }, best)

  decreases max(sizes, 0)

  if sizes > 1 {
    spec size = sizes - 1
    spec large = size == interiors.size - 1
    spec range = LoopRange { first, last, size, or_larger: large }
    tried_is_best(filled, stems, interiors, forks, first, last, size)
    try_size(
      filled,
      range,
      tried(filled.energies, filled.demand, stems, interiors, forks, first, last, size),
      stems.by_end(first + 1, last - size - 1, large),
      stems.by_start(first + size + 1, last - 1, large),
      cell(interiors, size, last),
    )
  }
}

// A loop with one stem is a bulge on either side, or an interior loop.
proof fn try_size(
  filled: Filled,
  range: LoopRange,
  smaller: Int,
  by_end: Int,
  by_start: Int,
  interior: Int,
) {
  spec (first, last, size, or_larger) = (range.first, range.last, range.size, range.or_larger)
  spec energies = filled.energies

  require 0 <= first, last <= filled.size(), 1 <= size < last - first - 5
  require not or_larger or size >= max(energies.bulge.size, energies.interior.size)
  require is_best_loop(filled, first, last, size, smaller),
    is_best_interior(filled, range, interior)
  require is_best_stem(filled, ends(first + 1, last - size - 1, or_larger), by_end)
  require is_best_stem(filled, starts(first + size + 1, last - 1, or_larger), by_start)

  spec best = with_size(energies, filled.demand, range, smaller, by_end, by_start, interior)
  spec is_done = or_larger or size == last - first - 6
  claim is_best_loop(filled, first, last, if is_done { filled.size() } else { size + 1 }, best)
}
