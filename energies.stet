// The researcher's table of energies.

import ./strand { PairKind, min_hairpin }

// An energy in the table's own unit, such as hundredths of a kcal/mol. Lower is more stable. Whole
// numbers keep sums and ties exact, and the range keeps any fold's total within 32 bits.
pub type Energy = Int where -100_000 <= it <= 100_000

// Energies by a number of bases, counted from 0. The last entry holds for every larger number too.
pub type BySize = List<Energy> where it.size >= 1, "a list of energies by size can't be empty"

// A loop's list has 0 for each size that no such loop can have. One that doesn't was probably
// copied from its first real size, and would charge every loop for another size.
pub type HairpinList = BySize
  where is_zero_below(it, min_hairpin),
    "the hairpin list is indexed from size 0, so its entries for sizes 0 to 2 must be 0"

pub type BulgeList = BySize
  where is_zero_below(it, 1),
    "the bulge list is indexed from size 0, so its entry for size 0 must be 0"

pub type InteriorList = BySize
  where is_zero_below(it, 2),
    "the interior list is indexed from size 0, so its entries for sizes 0 and 1 must be 0"

// A list of one entry is exempt, since that entry holds for every size.
fn is_zero_below(energies: [Energy], smallest: Size) -> Bool {
  energies.size == 1 or energies.first_items(smallest).all(energy => energy == 0)
}

// What each part of a fold costs. Bases that no pair encloses cost nothing.
pub data EnergyTable {
  // `stack[outer][inner]` is for a pair that lies directly inside another. Each index counts
  // through AU, CG, GC, UA, GU, UG, and both pairs are read with their 5' base first. So
  // 5'-GA…UC-3' is `stack[GC][AU]`. From the other strand that's `stack[UA][CG]`, its twin,
  // and a table is refused unless every entry equals its twin.
  stack: [[Energy; 6]; 6],
  // For each end of a stem, by the pair there, in the same order. A lone pair is both ends.
  stem_end: [Energy; 6],
  // For a loop with no stem inside it, by its unpaired bases. The smallest has 3. Each list is
  // indexed from size 0, and unless this one has just one entry, those for sizes 0 to 2 must be 0.
  hairpin: HairpinList,
  // For a loop with one stem inside it and unpaired bases on one side, by how many. Unless there's
  // just one entry, that for size 0 must be 0.
  bulge: BulgeList,
  // For a loop with one stem inside it and unpaired bases on both sides, by their total. Unless
  // there's just one entry, those for sizes 0 and 1 must be 0.
  interior: InteriorList,
  // Added to an interior loop, by the difference between its two sides.
  asymmetry: BySize,
  // For a loop with two or more stems inside it.
  multiloop: Energy,
  // Added to a multiloop for each stem that meets it, including the one that closes it.
  multiloop_stem: Energy,
  // Added to a multiloop for each of its unpaired bases.
  multiloop_base: Energy,
}

pub fn for_size(energies: BySize, size: Size) -> Energy { energies[min(size, energies.size - 1)] }

pub fn EnergyTable.stacking(self, outer: PairKind, inner: PairKind) -> Energy {
  @stack[Int(outer)][Int(inner)]
}

pub fn EnergyTable.ending(self, kind: PairKind) -> Energy { @stem_end[Int(kind)] }

// What a stem's energy changes by when it gains an outer pair, which becomes its end.
pub fn EnergyTable.extending(self, outer: PairKind, inner: PairKind) -> Int {
  @stacking(outer, inner) + @ending(outer) - @ending(inner)
}

// The energy of a bulge or an interior loop, from the unpaired bases on each side of its inner
// stem.
pub fn EnergyTable.two_sided(self, before: Size, after: Size) -> Int {
  if before == 0 or after == 0 { return for_size(@bulge, before + after) }
  for_size(@interior, before + after) + for_size(@asymmetry, (before - after).abs())
}
