// What each table promises: no cell is above the energy that a fold has there. Each promise is
// about one fold, and the functions that fill the tables keep it for every fold.

part of tables

spec fn is_fold_for(fold: Pairing, strand: Strand, energies: EnergyTable) -> Bool {
  fold.is_valid() and identical(fold.strand, strand) and identical(fold.energies, energies)
}

spec fn is_at_most(row: [Cell], at: Int, energy: Int) -> Bool {
  0 <= at < row.size and row[at] <= energy
}

// Whether the rows from `first` on are there, each with a cell for `0..=size`.
spec fn has_rows(rows: [Row], first: Int, size: Int) -> Bool {
  rows.size == size + 1 and every at in max(first, 0)..rows.size { rows[at].size == size + 1 }
}

spec fn InnerStems.has_rows(self, first: Int, size: Int) -> Bool {
  has_rows(@exact, first, size)
    and has_rows(@ending_by, first, size)
    and has_rows(@starting_from, first, size)
}

spec fn bounds_stem(fold: Pairing, first: Int, row: [Cell]) -> Bool {
  not fold.opens(first) or is_at_most(row, fold.partner(first), fold.stem_energy(first))
}

// Each of the fold's stems from `first` on is no better than any cell that stands for it.
spec fn bounds_inner_stems(fold: Pairing, first: Int, stems: InnerStems) -> Bool {
  opaque
  first >= 0 and stems.has_rows(first, fold.size()) and every inner in first..fold.size() {
    if fold.opens(inner) {
      last = fold.partner(inner)
      energy = fold.stem_energy(inner)
      is_at_most(stems.exact[inner], last, energy)
        and (every at in last..=fold.size() { is_at_most(stems.ending_by[inner], at, energy) })
        and every at in first..=inner { is_at_most(stems.starting_from[at], last, energy) }
    }
  }
}

// For a row of `branches` or `forks`, whose spans have at least `stems` stems.
spec fn bounds_branches(fold: Pairing, from: Int, stems: Int, row: [Cell]) -> Bool {
  opaque
  every to in from..=fold.size() {
    if fold.is_span(from, to) and model.stem_count(fold.partners, from, to) >= stems {
      is_at_most(row, to, fold.branch_energy(from, to))
    }
  }
}

spec fn bounds_exterior(fold: Pairing, from: Int, exterior: [Cell]) -> Bool {
  not fold.is_span(from, fold.size())
    or is_at_most(exterior, from, fold.energy_in(from, fold.size()))
}

// The cell for the interior loop that (first, last) would close around the stem at `inner`, whether
// or not the fold has that pair.
spec fn bounds_interior(
  fold: Pairing,
  first: Int,
  last: Int,
  inner: Int,
  interiors: [Row],
) -> Bool {
  before = inner - first - 1
  after = last - fold.partner(inner) - 1
  if not fold.opens(inner) or before < 1 or after < 1 { return true }

  asymmetry = model.entry(fold.energies.asymmetry, max(before - after, after - before))
  interiors.size > 0
    and is_at_most(
      interiors[min(before + after, interiors.size - 1)],
      last,
      fold.stem_energy(inner) + asymmetry,
    )
}

spec fn bounds_interiors(fold: Pairing, first: Int, interiors: [Row]) -> Bool {
  opaque
  every inner in first..fold.size() {
    every last in inner..=fold.size() { bounds_interior(fold, first, last, inner, interiors) }
  }
}

// The energy of the loop that the pair at `first` closes, and of all that's inside it.
spec fn enclosed_energy(fold: Pairing, first: Int) -> Int {
  last = fold.partner(first)
  model.loop_energy(fold.energies, fold.partners, first + 1, last) + fold.energy_in(first + 1, last)
}

spec fn bounds_loop(fold: Pairing, first: Int, loops: [Cell]) -> Bool {
  not fold.opens(first)
    or fold.is_stacked_in(first + 1)
    or is_at_most(loops, fold.partner(first), enclosed_energy(fold, first))
}

spec fn bounds_cut_short(fold: Pairing, ban: Ban, first: Int, cut_short: [Cell]) -> Bool {
  if ban is :whole_stem(stem)
      and stem.outer.first <= first
      and fold.opens(first)
      and has_pair(stem, fold.partners, first)
      and not has_pairs_from(stem, fold.partners, first) {
    is_at_most(cut_short, first, fold.stem_energy(first))
  } else {
    true
  }
}

// One of the fold's stems, with the cells that stand for it.
proof fn inner_stem_is_bounded(fold: Pairing, first: Int, stems: InnerStems, inner: Int) {
  require fold.is_valid(), bounds_inner_stems(fold, first, stems), first <= inner, fold.opens(inner)

  spec last = fold.partner(inner)
  spec energy = fold.stem_energy(inner)
  claim inner + 3 < last < fold.size() and stems.has_rows(first, fold.size())
  claim is_at_most(stems.exact[inner], last, energy)
  claim every at in last..=fold.size() { is_at_most(stems.ending_by[inner], at, energy) }
  claim every at in first..=inner { is_at_most(stems.starting_from[at], last, energy) }
}

spec fn by_end(stems: InnerStems, is_large: Bool) -> [Row] {
  if is_large { stems.ending_by } else { stems.exact }
}

spec fn by_start(stems: InnerStems, is_large: Bool) -> [Row] {
  if is_large { stems.starting_from } else { stems.exact }
}

// Whether a cell of `interiors` has tried the three ways to make a loop of its size.
spec fn is_widened(
  energies: EnergyTable,
  stems: InnerStems,
  first: Int,
  narrower: [Row],
  size: Int,
  last: Int,
  best: Int,
) -> Bool {
  large = size == narrower.size - 1
  asymmetry = model.entry(energies.asymmetry, size - 2)
  best <= cell(narrower, size - 2, last - 1)
    and best <= cell(by_end(stems, large), first + 2, last - size) + asymmetry
    and best <= cell(by_start(stems, large), first + size, last - 2) + asymmetry
}

// Whether a loop's cell has tried a hairpin, a multiloop, and the others that are under `sizes`.
spec fn tries_loops(
  energies: EnergyTable,
  stems: InnerStems,
  interiors: [Row],
  forks: [Cell],
  first: Int,
  sizes: Int,
  last: Int,
  best: Int,
) -> Bool {
  0 <= last < forks.size
    and best <= model.entry(energies.hairpin, last - first - 1)
    and best <= Int(forks[last]) + energies.multiloop + energies.multiloop_stem
    and every size in 1..min(sizes, last - first - 5) {
      tries_size(energies, stems, interiors, first, size, last, best)
    }
}

spec fn tries_size(
  energies: EnergyTable,
  stems: InnerStems,
  interiors: [Row],
  first: Int,
  size: Int,
  last: Int,
  best: Int,
) -> Bool {
  large = size == interiors.size - 1
  bulge = model.entry(energies.bulge, size)
  best <= cell(by_end(stems, large), first + 1, last - size - 1) + bulge
    and best <= cell(by_start(stems, large), first + size + 1, last - 1) + bulge
    and best <= cell(interiors, size, last) + model.entry(energies.interior, size)
}

// Whatever loop the fold has inside the pair at `first`, it's one of those that were tried.
proof fn loop_is_bounded(
  fold: Pairing,
  stems: InnerStems,
  interiors: [Row],
  forks: [Cell],
  first: Int,
  best: Int,
) {
  spec last = fold.partner(first)

  require fold.is_valid(), fold.opens(first), not fold.is_stacked_in(first + 1)
  require is_large(fold.energies, fold.size(), interiors.size - 1)
  require bounds_inner_stems(fold, first + 1, stems), bounds_interiors(fold, first, interiors)
  require bounds_branches(fold, first + 1, 2, forks)
  require tries_loops(fold.energies, stems, interiors, forks, first, interiors.size, last, best)

  claim best <= enclosed_energy(fold, first)

  spec count = model.stem_count(fold.partners, first + 1, last)
  if count == 0 {
    model.span_with_no_stem(fold, first + 1, last)
  } else if count == 1 {
    model.span_with_one_stem(fold, first + 1, last)
    spec inner = first + 1 + model.leading_count(fold.partners, first + 1, last)
    spec size = min(model.unpaired_count(fold.partners, first + 1, last), interiors.size - 1)
    prove tries_size(fold.energies, stems, interiors, first, size, last, best)
    prove bounds_interior(fold, first, last, inner, interiors)
  }
}

// A multiloop's only stem, and the unpaired bases after it.
spec fn lone_branch(energies: EnergyTable, stem: Int, unpaired: Int) -> Int {
  stem + energies.multiloop_stem + unpaired * energies.multiloop_base
}
