// Shows that the finished rows of each table solve their equations.

part of tables

spec fn is_asked(filled: Filled, strand: Strand, energies: EnergyTable, demand: Demand) -> Bool {
  identical(filled.strand, strand)
    and identical(filled.energies, energies)
    and identical(filled.demand, demand)
}

// Whether `filled` has these rows, from `first` on.
spec fn has_rows(
  filled: Filled,
  first: Int,
  stems: [Row],
  branches: [Row],
  exterior: Row,
  cut_short: Row,
) -> Bool {
  every at in first..=filled.size() {
    has_row(filled.tables.stems, stems, at)
      and has_row(filled.tables.branches, branches, at)
      and cell_in(filled.tables.exterior, at) == cell_in(exterior, at)
      and cell_in(filled.tables.cut_short, at) == cell_in(cut_short, at)
  }
}

spec fn has_row(finished: [Row], rows: [Row], at: Int) -> Bool {
  0 <= at < finished.size and at < rows.size and finished[at] == rows[at]
}

// Whether the equations hold for the spans whose cells are in the rows from `first` on.
spec fn is_solved_from(filled: Filled, first: Int) -> Bool {
  opaque
  every span: Span {
    if filled.has(span) and span.row() >= first { filled.is_lowest(span, filled.value(span)) }
  }
}

// What `stem_cell` works out.
spec fn stem_value(
  strand: Strand,
  energies: EnergyTable,
  first: Int,
  last: Int,
  inner_loop: Int,
  inner_stem: Int,
) -> Int {
  if not may_pair(strand, first, last) { return impossible }
  (kind, inner) =
    (model.kind_index(strand, first, last), model.kind_index(strand, first + 1, last - 1))
  end = energies.stem_end[kind]
  lone = min(inner_loop + 2 * end, Int(impossible))
  if not may_pair(strand, first + 1, last - 1) { return lone }
  min(lone, inner_stem + energies.stack[kind][inner] + end - energies.stem_end[inner])
}

// Whether `row` and `cut_short` have the cells for the pairs that begin at `first`.
spec fn are_pair_cells(
  strand: Strand,
  energies: EnergyTable,
  demand: Demand,
  loops: Row,
  next: Row,
  first: Int,
  row: Row,
  cut_short: Row,
) -> Bool {
  opaque
  row.size == strand.bases.size + 1
    and (every last in 0..row.size {
      row[last] == match demand {
        _ if demand.forbids(first, last) => Int(impossible)
        :lacking_some(run) if run.outer.first == first and run.outer.last == last =>
          cell_in(cut_short, first)
        else =>
          stem_value(strand, energies, first, last, cell_in(loops, last), cell_in(next, last - 1))
      }
    })
    and if demand is :lacking_some(run) and run.has(first, run.facing(first)) {
      last = run.facing(first)
      cell_in(cut_short, first)
        == if first + 1 == run.past() {
          Int(impossible)
        } else {
          stem_value(
            strand,
            energies,
            first,
            last,
            cell_in(loops, last),
            cell_in(cut_short, first + 1),
          )
        }
    }
}

// A pair encloses a loop, or is stacked on another.
proof fn pair_is_lowest(filled: Filled, span: Span, inner_loop: Int) {
  spec (first, last) = (span.from - 1, span.to)
  spec stacked = Choice { first: first + 1, last: last - 1, has_more: false }
  spec inner_stem = filled.value(filled.inner(span, stacked))
  spec best = stem_value(filled.strand, filled.energies, first, last, inner_loop, inner_stem)

  require span.is_in_pair(), may_pair(filled.strand, first, last)
  require is_best_loop(filled, first, last, filled.size(), inner_loop)

  claim filled.is_floor(span, best)
  claim if best < impossible - span.reach() { filled.is_reached(span, best) }
}

proof fn pairs_are_solved(
  filled: Filled,
  loops: Row,
  next: Row,
  first: Int,
  row: Row,
  cut_short: Row,
) {
  spec width = filled.size() + 1

  require 0 <= first < filled.size(), filled.demand.fits(filled.size())
  require holds_loops(filled, first, loops), is_loop_row_in_range(loops, first, width)
  require is_in_range(row, first, width), is_cut_short_in_range(filled.demand, cut_short, width)
  require are_pair_cells(
    filled.strand, filled.energies, filled.demand, loops, next, first, row, cut_short,
  )
  require every last in 0..width {
    cell(filled.tables.stems, first, last) == row[last]
      and cell(filled.tables.stems, first + 1, last) == cell_in(next, last)
  }

  require every at in first..=first + 1 {
    cell_in(filled.tables.cut_short, at) == cell_in(cut_short, at)
  }

  claim is_stem_row(filled, first, row)
  claim every span: Span {
    if filled.has(span) and span.is_in_pair() and span.row() == first {
      filled.is_lowest(span, filled.value(span))
    }
  } by {
    if filled.allows(span) { pair_is_lowest(filled, span, cell_in(loops, span.to)) }
  }
}

// Lowers a cell to a fold that leaves `first` unpaired, if the demand allows that.
spec fn skipping(demand: Demand, first: Int, best: Int, energy: Int) -> Int {
  if demand.needs(first) { best } else { min(best, energy) }
}

// A stem from `first` to `last`, and then more up to `to`.
spec fn forked(energies: EnergyTable, stems: Row, branches: [Row], last: Int, to: Int) -> Int {
  cell_in(stems, last) + energies.multiloop_stem + cell(branches, last + 1, to)
}

// Whether this is the cell of `forks`, once the stems that end before `tried` have been tried.
spec fn is_fork_cell(
  strand: Strand,
  energies: EnergyTable,
  demand: Demand,
  stems: Row,
  branches: [Row],
  next: Row,
  first: Int,
  to: Int,
  tried: Int,
  best: Int,
) -> Bool {
  skipped = skipping(demand, first, impossible, cell_in(next, to) + energies.multiloop_base)
  best <= skipped
    and (every last in first + 1..min(tried, to) {
      if may_pair(strand, first, last) { best <= forked(energies, stems, branches, last, to) }
    })
    and (best == skipped or any last in first + 1..min(tried, to) {
      may_pair(strand, first, last) and best == forked(energies, stems, branches, last, to)
    })
}

proof fn fork_is_best(
  filled: Filled,
  stems: Row,
  branches: [Row],
  next: Row,
  first: Int,
  to: Int,
  best: Int,
) {
  require 0 <= first < to <= filled.size(), is_stem_row(filled, first, stems)
  require every from in first + 1..=filled.size() {
    has_row(filled.tables.branches, branches, from)
  }

  require is_best_branch(filled, first + 1, to, 2, cell_in(next, to))
  require is_fork_cell(
    filled.strand, filled.energies, filled.demand, stems, branches, next, first, to, to, best,
  )
  claim is_best_branch(filled, first, to, 2, best)

  spec span = Span { kind: :branches, from: first, to }
  prove every last in first + 1..to {
    forked(filled.energies, stems, branches, last, to)
      == filled.total(span, Choice { first, last, has_more: true })
  }
}

// A stem that ends at `last`, and then unpaired bases up to `to`.
spec fn lone_branch(energies: EnergyTable, stems: Row, last: Int, to: Int) -> Int {
  cell_in(stems, last) + energies.multiloop_stem + (to - last - 1) * energies.multiloop_base
}

// Whether this is the best of those, or else is `other` or too high to be real.
spec fn is_lone_cell(
  energies: EnergyTable,
  demand: Demand,
  stems: Row,
  first: Int,
  to: Int,
  other: Int,
  best: Int,
) -> Bool {
  best <= other
    and (every last in first..to {
      if demand.spares(last + 1, to) { best <= lone_branch(energies, stems, last, to) }
    })
    and (best == other or best >= impossible - reach(first, to) or any last in first..to {
      cell_in(stems, last) != impossible
        and demand.spares(last + 1, to)
        and best == lone_branch(energies, stems, last, to)
    })
}

spec fn is_branch_cell(
  energies: EnergyTable,
  demand: Demand,
  stems: Row,
  next: Row,
  forks: Row,
  first: Int,
  to: Int,
  best: Int,
) -> Bool {
  other = skipping(demand, first, cell_in(forks, to), cell_in(next, to) + energies.multiloop_base)
  is_lone_cell(energies, demand, stems, first, to, other, best)
}

proof fn branch_is_best(
  filled: Filled,
  stems: Row,
  next: Row,
  forks: Row,
  first: Int,
  to: Int,
  best: Int,
) {
  require 0 <= first < to <= filled.size(), is_stem_row(filled, first, stems)
  require is_best_branch(filled, first + 1, to, 1, cell_in(next, to))
  require is_best_branch(filled, first, to, 2, cell_in(forks, to))
  require is_branch_cell(filled.energies, filled.demand, stems, next, forks, first, to, best)
  claim is_best_branch(filled, first, to, 1, best)

  spec span = Span { kind: :branches, from: first, to }
  prove every last in first..to {
    lone_branch(filled.energies, stems, last, to)
      == filled.total(span, Choice { first, last, has_more: false })
  }
}

// Whether this is the exterior's cell, once the stems that end before `tried` have been tried.
spec fn is_exterior_cell(
  demand: Demand,
  stems: Row,
  exterior: Row,
  first: Int,
  tried: Int,
  best: Int,
) -> Bool {
  skipped = skipping(demand, first, impossible, cell_in(exterior, first + 1))
  best <= skipped
    and (every last in first + 1..tried {
      best <= cell_in(stems, last) + cell_in(exterior, last + 1)
    })
    and (best == skipped
      or best >= impossible - reach(first, exterior.size - 1)
      or any last in first + 1..tried {
        cell_in(stems, last) != impossible
          and best == cell_in(stems, last) + cell_in(exterior, last + 1)
      })
}

proof fn exterior_is_lowest(filled: Filled, stems: Row, exterior: Row, first: Int, best: Int) {
  spec span = Span { kind: :exterior, from: first, to: filled.size() }
  spec next = Span { ..span, from: first + 1 }

  require 0 <= first < filled.size(), is_stem_row(filled, first, stems)
  require every from in first + 1..=filled.size() {
    cell_in(filled.tables.exterior, from) == cell_in(exterior, from)
  }

  require filled.is_lowest(next, filled.value(next)), -span.reach() <= best
  require exterior.size == filled.size() + 1
  require is_exterior_cell(filled.demand, stems, exterior, first, filled.size(), best)

  claim filled.is_lowest(span, best)

  prove every last in first + 1..filled.size() {
    cell_in(stems, last) + cell_in(exterior, last + 1)
      == filled.total(span, Choice { first, last, has_more: true })
  }
}

proof fn row_is_solved(filled: Filled, first: Int, branches: Row) {
  spec exterior = Span { kind: :exterior, from: first, to: filled.size() }

  require first >= 0,
    is_solved_from(filled, first + 1),
    filled.is_lowest(exterior, filled.value(exterior))
  require is_in_range(branches, first, filled.size() + 1),
    holds_branches(filled, first, 1, branches)
  require every to in 0..branches.size { cell(filled.tables.branches, first, to) == branches[to] }
  require every span: Span {
    if filled.has(span) and span.is_in_pair() and span.row() == first {
      filled.is_lowest(span, filled.value(span))
    }
  }

  claim is_solved_from(filled, first)
}
