// Splits a fold into its stems and loops, and works out the energy of each.

part proofs/parts

import ./energies { EnergyTable, for_size }
import ./model { Pairing }
import ./run { Run }
import ./strand { Pair, PairKind, Strand }

// A run of pairs, each directly inside the one before. A bulge ends a stem.
pub data Stem {
  // The outermost pair. The others are (first + 1, last - 1) and so on.
  outer: Pair,
  // How many pairs it has.
  length: Size,
  // Its stacks and its two ends.
  energy: Int,
}

pub type LoopKind = hairpin | bulge | interior | multiloop

// What the innermost pair of a stem encloses, up to the next stems.
pub data Loop {
  kind: LoopKind,
  // The innermost pair of the stem that closes it.
  closing: Pair,
  // How many unpaired bases it has.
  unpaired: Size,
  energy: Int,
}

// A fold and its energy. Each list is in order from the 5' end.
pub data Fold {
  // For each position, the one that it pairs with.
  partners: List<Size?>,
  pairs: List<Pair>,
  stems: List<Stem>,
  // The loop that each stem closes.
  loops: List<Loop>,
  // The sum of the stems' and the loops' energies. With no pairs it's 0.
  energy: Int,
}

// Whether each pair is one that the strand may form, is given from both sides and crosses no other.
pub fn is_fold_of(strand: Strand, partners: [Size?]) -> Bool {
  claim never panics
  claim result == model.is_fold(strand, partners)

  if partners.size != strand.size() { return false }
  for at in 0..partners.size {
    other = partners[at] else continue
    if other >= partners.size or partners[other] != at { return false }
    if other < at { continue }
    if strand.pairing(at, other) is none { return false }
    for inside in at + 1..other {
      if partners[inside] is some(partner) and not at < partner < other { return false }
    }
  }

  true
}

// Whether the fold is one of this strand's, lists its own pairs and stems, and has the energy that
// the table gives it, in parts that add up.
pub spec fn is_described(strand: Strand, energies: EnergyTable, fold: Fold) -> Bool {
  pairing = Pairing { strand, energies, partners: fold.partners }
  model.is_fold(strand, fold.partners)
    and lists_pairs(fold.pairs, fold.partners, fold.partners.size)
    and shares_out(fold.stems, fold.pairs)
    and fold.loops.size == fold.stems.size
    and (every at, stem in fold.stems {
      is_stem(pairing, stem) and is_loop_at(pairing, stem.run().past() - 1, fold.loops[at])
    })
    and fold.energy == model.energy_of(strand, energies, fold.partners)
    and fold.energy == fold.stems.sum(stem => stem.energy) + fold.loops.sum(part => part.energy)
}

// Whether `pairs` has just the pairs that begin before `to`.
spec fn lists_pairs(pairs: [Pair], partners: [Size?], to: Int) -> Bool {
  (every pair in pairs { model.partner_in(partners, pair.first) == pair.last })
    and pairs.map(pair => pair.first)
      == range_list(0, to).filter(at => model.partner_in(partners, at) > at)
}

// Whether the stems go through the pairs in order, so that each pair is in just one.
spec fn shares_out(stems: [Stem], pairs: [Pair]) -> Bool {
  firsts(stems) == pairs.map(pair => Int(pair.first))
}

// Where the stems' pairs begin, one stem after another.
spec fn firsts(stems: [Stem]) -> [Int] {
  claim every first in result {
    any stem in stems { stem.outer.first <= first < stem.run().past() }
  }

  stem = stems.last() else return []
  firsts(stems[..stems.size - 1]) + range_list(stem.outer.first, stem.run().past())
}

// Whether the fold has each of the stem's pairs, and none directly around them.
pub spec fn is_run(fold: Pairing, stem: Stem) -> Bool {
  stem.length > 0
    and not fold.is_stacked_in(stem.outer.first)
    and every first in stem.outer.first..stem.run().past() {
      fold.opens(first) and fold.partner(first) == stem.run().facing(first)
    }
}

// Whether the run goes as far in as the fold's does, and is charged its stacks and its two ends.
spec fn is_stem(fold: Pairing, stem: Stem) -> Bool {
  (outermost, innermost) = (stem.outer.first, stem.run().past() - 1)
  is_run(fold, stem)
    and not fold.is_stacked_in(stem.run().past())
    and stem.energy == fold.end(outermost) + fold.stacks(outermost, innermost) + fold.end(innermost)
}

// Whether this is the loop that the fold's pair at `first` closes.
spec fn is_loop_at(fold: Pairing, first: Int, part: Loop) -> Bool {
  part.closing.first == first
    and part.closing.last == fold.partner(first)
    and is_loop(fold.energies, fold.partners, part)
}

// Whether the loop has the kind, the size and the energy of what its closing pair encloses.
spec fn is_loop(energies: EnergyTable, partners: [Size?], part: Loop) -> Bool {
  (from, to) = (part.closing.first + 1, part.closing.last)
  stems = model.stem_count(partners, from, to)
  before = model.leading_count(partners, from, to)
  has_both_sides = 0 < before < part.unpaired
  part.unpaired == model.unpaired_count(partners, from, to)
    and part.energy == model.loop_energy(energies, partners, from, to)
    and match part.kind {
      :hairpin => stems == 0
      :bulge => stems == 1 and not has_both_sides
      :interior => stems == 1 and has_both_sides
      :multiloop => stems >= 2
    }
}

// Returns none if `partners` isn't a fold of the strand.
pub fn describe(strand: Strand, energies: EnergyTable, partners: List<Size?>) -> Fold? {
  claim never panics
  claim (result is not none) == model.is_fold(strand, partners)
  claim if result is some(fold) {
    fold.partners == partners and is_described(strand, energies, fold)
  }

  if not is_fold_of(strand, partners) { return none }

  spec pairing = Pairing { strand, energies, partners }
  var pairs = List<Pair>(), stems = List<Stem>(), loops = List<Loop>()
  for first in 0..partners.size {
    invariant lists_pairs(pairs, partners, first) and shares_out(stems, pairs)
    invariant are_parts_before(pairing, first, stems, loops)
    invariant stems.sum(stem => stem.energy) + loops.sum(part => part.energy)
      == pairing.energy_before(first)

    // The parts are few and small, so their sum can't overflow.
    invariant stems.size <= first and loops.size <= first
    invariant every stem in stems { stem.energy.abs() <= 200_000 * (first + 1) }
    invariant every part in loops { part.energy.abs() <= 200_000_000 }

    last = partners[first] else continue
    if last < first { continue }

    prove model.is_sound_at(strand, partners, first)
      and model.is_sound_at(strand, partners, first + 1)
    spec earlier = stems
    pair = Pair { first, last }
    kind = kind_of(strand, first, last)
    pairs.push(pair)
    if first == 0 or partners[first - 1] != last + 1 {
      stems.push(Stem { outer: pair, length: 0, energy: energies.ending(kind) })
    }

    edit stem = stems[stems.size - 1]
    stem.length += 1
    if partners[first + 1] == last - 1 {
      stem.energy += energies.stacking(kind, kind_of(strand, first + 1, last - 1))
    } else {
      stem.energy += energies.ending(kind)
      loops.push(loop_inside(energies, partners, pair))
    }

    prove stems[..stems.size - 1] == earlier[..stems.size - 1]
    prove firsts(stems) == firsts(earlier) + [first]
  }

  prove every size in 0..=stems.size {
    stems[..size].sum(stem => stem.energy).abs() <= size * 200_200_000
  }

  prove every size in 0..=loops.size {
    loops[..size].sum(part => part.energy).abs() <= size * 200_000_000
  }

  energy = stems.sum(stem => stem.energy) + loops.sum(part => part.energy)
  Fold { partners, pairs, stems, loops, energy }
}

pub fn Stem.run(self) -> Run {
  // The claims about a stem go through this too, so they couldn't see a slip here.
  claim result.outer == @outer and result.length == @length

  Run { outer: @outer, length: @length }
}

fn kind_of(strand: Strand, first: Int, last: Int) -> PairKind {
  strand.pairing(first, last) else panic("the fold's pairs have been checked")
}

fn loop_inside(energies: EnergyTable, partners: [Size?], closing: Pair) -> Loop {
  spec from = closing.first + 1
  spec to = closing.last
  proved require closing.last < partners.size <= 1000, from <= to
  proved require every at in 0..partners.size { model.partner_in(partners, at) < partners.size }
  claim never panics
  claim result.energy.abs() <= 200_000_000
  claim result.closing == closing and is_loop(energies, partners, result)

  // Walk around the loop, stepping over each stem. `before` counts the bases up to the first.
  var stems = 0, unpaired = 0, before = 0, at = closing.first + 1
  while at < closing.last {
    invariant stems + unpaired <= at <= partners.size and 0 <= before <= unpaired and stems >= 0
    invariant stems + model.stem_count(partners, at, to) == model.stem_count(partners, from, to)
    invariant unpaired + model.unpaired_count(partners, at, to)
      == model.unpaired_count(partners, from, to)
    invariant model.leading_count(partners, from, to)
      == before + if stems == 0 { model.leading_count(partners, at, to) } else { 0 }

    if partners[at] is some(last) and last > at {
      stems += 1
      at = last + 1
    } else {
      if stems == 0 { before += 1 }
      unpaired += 1
      at += 1
    }
  }

  if stems == 0 {
    return Loop { kind: :hairpin, closing, unpaired, energy: for_size(energies.hairpin, unpaired) }
  }

  if stems == 1 {
    after = unpaired - before
    kind: LoopKind = if before == 0 or after == 0 { :bulge } else { :interior }
    return Loop { kind, closing, unpaired, energy: energies.two_sided(before, after) }
  }

  energy =
    energies.multiloop + (stems + 1) * energies.multiloop_stem + unpaired * energies.multiloop_base
  Loop { kind: :multiloop, closing, unpaired, energy }
}
