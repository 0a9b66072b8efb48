// Searches for a stem's core: the longest run of its pairs that every fold within the margin has.

part proofs/cores

import ./breakdown { Fold, describe }
import ./energies { EnergyTable }
import ./margins { Margin, is_close, is_within }
import ./run { Run, has_pair, lacks_all, lacks_some }
import ./search
import ./strand { Strand }

// Whether this is the longest firm part of `whole`, and the outermost of equally long ones, or is
// none and no part is firm.
pub spec fn is_core(
  strand: Strand,
  energies: EnergyTable,
  limit: Int,
  whole: Run,
  found: Run?,
) -> Bool {
  (if found is some(core) {
    core.is_part_of(whole) and is_firm(strand, energies, limit, core)
  })
    and every other: Run {
      if other.is_part_of(whole) and is_firm(strand, energies, limit, other) {
        found is some(core) and is_preferred(core, other)
      }
    }
}

// Whether every fold with an energy up to `limit` has all of the run's pairs.
spec fn is_firm(strand: Strand, energies: EnergyTable, limit: Int, part: Run) -> Bool {
  every other: List<Size?> {
    if is_within(strand, energies, limit, other) { not lacks_some(other, part) }
  }
}

spec fn is_preferred(part: Run, other: Run) -> Bool {
  part.length > other.length
    or (part.length == other.length and part.outer.first <= other.outer.first)
}

// Returns the longest firm part of `whole`, given a rival that's within the margin.
pub fn firm_core(
  strand: Strand,
  energies: EnergyTable,
  best: Fold,
  whole: Run,
  rival: Fold,
  margin: Margin,
) -> Run? {
  proved require whole.lies_in(strand.size())
  proved require is_within(strand, energies, best.energy + margin, rival.partners)
  proved require best.energy <= 0, best.partners.size == strand.size()
  claim never panics
  claim terminates
  claim is_core(strand, energies, best.energy + margin, whole, result)

  // These are the pairs that all the close folds so far have, so the core is among them.
  var shared = copy rival.partners
  drop_pairs_that_open(strand, energies, best, whole, margin, edit shared)
  narrow_by_searching(strand, energies, best, whole, margin, shared)
}

// Some close folds are just the best one less a pair. In a long stem there may be hundreds, and
// scoring one takes far less time than searching for it.
fn drop_pairs_that_open(
  strand: Strand,
  energies: EnergyTable,
  best: Fold,
  whole: Run,
  margin: Margin,
  edit shared: [Size?],
) {
  proved require whole.lies_in(strand.size())
  proved require best.energy <= 0, best.partners.size == strand.size()
  proved require has_firm_runs(strand, energies, best.energy + margin, whole, shared)
  claim never panics
  claim has_firm_runs(strand, energies, best.energy + margin, whole, shared)

  for depth in 0..whole.length {
    pair = whole.pair(depth)
    var opened = copy best.partners
    opened[pair.first] = none
    opened[pair.last] = none
    if describe(strand, energies, opened) is some(fold) and is_close(fold, best, margin) {
      intersect(edit shared, opened)
    }
  }
}

// The longest run that's left is either firm, or its search finds a close fold that rules some of
// it out.
fn narrow_by_searching(
  strand: Strand,
  energies: EnergyTable,
  best: Fold,
  whole: Run,
  margin: Margin,
  take shared: List<Size?>,
) -> Run? {
  proved require whole.lies_in(strand.size()), best.energy <= 0
  proved require has_firm_runs(strand, energies, best.energy + margin, whole, shared)
  claim never panics
  claim terminates
  claim is_core(strand, energies, best.energy + margin, whole, result)

  loop {
    invariant has_firm_runs(strand, energies, best.energy + margin, whole, shared)
    decreases shared.count(partner => partner is not none)

    candidate = try longest_part_in(whole, shared)
    nearest = search.best_fold(strand, energies, :lacking_some(candidate))
    if not is_close(nearest, best, margin) { return candidate }

    spec before = shared
    intersect(edit shared, nearest.partners)
    prove any at in 0..shared.size { shared[at] != before[at] }
  }
}

// Takes out the partners that the other fold doesn't have.
fn intersect(edit shared: [Size?], other: [Size?]) {
  proved require shared.size == other.size
  claim never panics
  claim every at in 0..shared.size {
    shared[at] == if (old shared)[at] == other[at] { other[at] } else { none }
  }

  claim if any at in 0..shared.size { shared[at] != (old shared)[at] } {
    shared.count(partner => partner is not none)
      < (old shared).count(partner => partner is not none)
  }

  for at, partner in other {
    if shared[at] != partner { shared[at] = none }
  }
}

// Returns the longest part of `whole` that the fold has, and the outermost if they tie.
fn longest_part_in(whole: Run, partners: [Size?]) -> Run? {
  proved require whole.lies_in(partners.size)
  claim never panics
  claim if result is some(part) {
    is_longest_part_in(part, whole, partners)
  } else {
    lacks_all(partners, whole)
  }

  var longest = Run { outer: whole.outer, length: 0 }, start = 0
  for depth in 0..whole.length {
    invariant 0 <= start <= depth

    // The fold has the pairs from `start` to here, and lacks the one before them.
    invariant every first in whole.outer.first + start..whole.outer.first + depth {
      has_pair(partners, whole, first)
    }

    invariant start == 0 or not has_pair(partners, whole, whole.outer.first + start - 1)

    // `longest` is empty only until the fold has one of the pairs.
    invariant if longest.length > 0 {
      is_part_in(longest, whole, partners) and longest.outer.first <= whole.outer.first + start
    } else {
      every first in whole.outer.first..whole.outer.first + depth {
        not has_pair(partners, whole, first)
      }
    }

    // No run that has ended by here is preferred to `longest`.
    invariant every other: Run {
      if is_part_in(other, whole, partners) and other.past() <= whole.outer.first + depth {
        is_preferred(longest, other)
      }
    }

    pair = whole.pair(depth)
    if partners[pair.first] != pair.last {
      start = depth + 1
    } else if depth + 1 - start > longest.length {
      longest = Run { outer: whole.pair(start), length: depth + 1 - start }
    }
  }

  if longest.length > 0 { longest } else { none }
}
