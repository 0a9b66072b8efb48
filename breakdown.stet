// Splits a fold into its stems and loops, and works out the energy of each.

import ./energies { EnergyTable, for_size }
import ./strand { Pair, PairKind, Strand }

// A run of pairs, each directly inside the one before. A bulge ends a stem.
pub data Stem {
  // The outermost pair. The others are (first + 1, last - 1) and so on.
  outer: Pair,
  // How many pairs it has.
  length: Size,
  // Its stacks and its two ends.
  energy: Int,
}

pub type LoopKind = hairpin | bulge | interior | multiloop

// What the innermost pair of a stem encloses, up to the next stems.
pub data Loop {
  kind: LoopKind,
  // The innermost pair of the stem that closes it.
  closing: Pair,
  // How many unpaired bases it has.
  unpaired: Size,
  energy: Int,
}

// A fold and its energy. Each list is in order from the 5' end.
pub data Fold {
  // For each position, the one that it pairs with.
  partners: List<Size?>,
  pairs: List<Pair>,
  stems: List<Stem>,
  // The loop that each stem closes.
  loops: List<Loop>,
  // The sum of the stems' and the loops' energies. With no pairs it's 0.
  energy: Int,
}

// Whether each pair is one that the strand may form, is given from both sides and crosses no other.
pub fn is_fold_of(strand: Strand, partners: [Size?]) -> Bool {
  if partners.size != strand.size() { return false }
  for at in 0..partners.size {
    other = partners[at] else continue
    if other >= partners.size or partners[other] != at { return false }
    if other < at { continue }
    if strand.pairing(at, other) is none { return false }
    for inside in at + 1..other {
      if partners[inside] is some(partner) and not at < partner < other { return false }
    }
  }

  true
}

// Returns none if `partners` isn't a fold of the strand.
pub fn describe(strand: Strand, energies: EnergyTable, partners: [Size?]) -> Fold? {
  if not is_fold_of(strand, partners) { return none }

  var pairs = List<Pair>(), stems = List<Stem>(), loops = List<Loop>(), energy = 0
  for first in 0..partners.size {
    last = partners[first] else continue
    if last < first { continue }

    pair = Pair { first, last }
    pairs.push(pair)
    if first > 0 and partners[first - 1] == last + 1 { continue }  // Its stem is already listed.

    stem = stem_from(strand, energies, partners, pair)
    closed = loop_inside(energies, partners, stem.pair(stem.length - 1))
    stems.push(stem)
    loops.push(closed)
    energy += stem.energy + closed.energy
  }

  Fold { partners, pairs, stems, loops, energy }
}

// Returns the pair that lies `depth` pairs inside the outermost.
pub fn Stem.pair(self, depth: Size) -> Pair {
  Pair { first: @outer.first + depth, last: @outer.last - depth }
}

// Returns the other end of the stem's pair that begins at `first`, if it has one.
pub fn Stem.partner(self, first: Int) -> Size? {
  depth = first - @outer.first
  if 0 <= depth < @length { @pair(depth).last } else { none }
}

fn stem_from(strand: Strand, energies: EnergyTable, partners: [Size?], outer: Pair) -> Stem {
  var first = outer.first, last = outer.last
  var energy: Int = energies.ending(kind_of(strand, first, last))
  while partners[first + 1] == last - 1 {
    energy += energies.stacking(kind_of(strand, first, last), kind_of(strand, first + 1, last - 1))
    (first, last) = (first + 1, last - 1)
  }

  energy += energies.ending(kind_of(strand, first, last))
  Stem { outer, length: first - outer.first + 1, energy }
}

fn kind_of(strand: Strand, first: Int, last: Int) -> PairKind {
  strand.pairing(first, last) else panic("the fold's pairs have been checked")
}

fn loop_inside(energies: EnergyTable, partners: [Size?], closing: Pair) -> Loop {
  // Walk around the loop, stepping over each stem. `before` counts the bases up to the first.
  var stems = 0, unpaired = 0, before = 0, at = closing.first + 1
  while at < closing.last {
    if partners[at] is some(last) {
      stems += 1
      at = last + 1
    } else {
      if stems == 0 { before += 1 }
      unpaired += 1
      at += 1
    }
  }

  if stems == 0 {
    return Loop { kind: :hairpin, closing, unpaired, energy: for_size(energies.hairpin, unpaired) }
  }

  if stems == 1 {
    after = unpaired - before
    kind: LoopKind = if before == 0 or after == 0 { :bulge } else { :interior }
    return Loop { kind, closing, unpaired, energy: energies.two_sided(before, after) }
  }

  energy =
    energies.multiloop + (stems + 1) * energies.multiloop_stem + unpaired * energies.multiloop_base
  Loop { kind: :multiloop, closing, unpaired, energy }
}
