// What a fold is and what its energy is, for the claims to refer to. None of this is built, and it
// calls nothing that is.

part proofs/spans

import ./energies { Energy, EnergyTable }
import ./strand { Strand }

// Any way of giving a strand's bases partners, which may or may not be a fold.
pub spec data Pairing { strand: Strand, energies: EnergyTable, partners: List<Size?> }

// The position that `at` pairs with, or -1.
pub spec fn partner_in(partners: [Size?], at: Int) -> Int {
  if 0 <= at < partners.size and partners[at] is some(other) { other } else { -1 }
}

pub spec fn Pairing.partner(self, at: Int) -> Int { partner_in(@partners, at) }

// Where two bases come in the table's order of pairs, or -1 if they don't pair.
pub spec fn kind_index(strand: Strand, first: Int, last: Int) -> Int {
  claim -1 <= result < 6

  if not (0 <= first < strand.bases.size and 0 <= last < strand.bases.size) { return -1 }
  match (strand.bases[first], strand.bases[last]) {
    (:a, :u) => 0
    (:c, :g) => 1
    (:g, :c) => 2
    (:u, :a) => 3
    (:g, :u) => 4
    (:u, :g) => 5
    else => -1
  }
}

// Where a pair comes in that order once it's turned round.
pub spec fn turned(kind: Int) -> Int {
  claim 0 <= result < 6

  match kind {
    0 => 3
    1 => 2
    2 => 1
    3 => 0
    4 => 5
    else => 4
  }
}

// A check of that list against the bases, since the rule for twins rests on it.
pub proof fn turning_swaps_the_bases(strand: Strand, first: Int, last: Int) {
  require kind_index(strand, first, last) >= 0
  claim turned(kind_index(strand, first, last)) == kind_index(strand, last, first)
}

// Whether the stack inside the pair (first, last), if there is one, costs the same from the other
// strand. That's read from `last - 1`, so the inner pair comes first.
pub spec fn reads_the_same(strand: Strand, energies: EnergyTable, first: Int, last: Int) -> Bool {
  (outer, inner) = (kind_index(strand, first, last), kind_index(strand, first + 1, last - 1))
  (row, column) = (kind_index(strand, last - 1, first + 1), kind_index(strand, last, first))
  outer == -1
    or inner == -1
    or (row >= 0 and column >= 0 and energies.stack[outer][inner] == energies.stack[row][column])
}

pub spec fn may_pair(strand: Strand, first: Int, last: Int) -> Bool {
  0 <= first
    and first + 3 < last < strand.bases.size
    and kind_index(strand, first, last) >= 0
    and not strand.is_kept_unpaired[first]
    and not strand.is_kept_unpaired[last]
}

// Whether the bases in `from..to` pair only with each other.
pub spec fn is_closed(partners: [Size?], from: Int, to: Int) -> Bool {
  every at in from..to {
    partner_in(partners, at) == -1 or from <= partner_in(partners, at) < to
  }
}

// Whether the base at `at` is unpaired, or is in a pair that's allowed and that nothing crosses.
pub spec fn is_sound_at(strand: Strand, partners: [Size?], at: Int) -> Bool {
  other = partner_in(partners, at)
  if other == -1 { return true }
  partner_in(partners, other) == at
    and (other < at or (may_pair(strand, at, other) and is_closed(partners, at + 1, other)))
}

pub spec fn is_fold(strand: Strand, partners: [Size?]) -> Bool {
  partners.size == strand.bases.size
    and every at in 0..partners.size { is_sound_at(strand, partners, at) }
}

// The same rule, pair by pair. If `is_fold` were too loose a bad fold could be returned, and if it
// were too strict the claims would overlook some rivals.
pub proof fn fold_is_uncrossed_pairs(strand: Strand, partners: [Size?]) {
  require partners.size == strand.bases.size
  claim is_fold(strand, partners) == every first in 0..partners.size {
    last = partner_in(partners, first)
    last == -1
      or (partner_in(partners, last) == first
        and may_pair(strand, min(first, last), max(first, last))
        and every second in 0..partners.size {
          not (first < second < last < partner_in(partners, second))
        })
  }
}

// The rule for ties: where two folds first differ, the farther partner wins, and having none loses.
pub spec fn wins_tie(winner: [Size?], loser: [Size?]) -> Bool {
  any at in 0..winner.size {
    agree_before(winner, loser, at) and partner_in(winner, at) > partner_in(loser, at)
  }
}

pub spec fn agree_before(one: [Size?], other: [Size?], to: Int) -> Bool {
  every at in 0..to { partner_in(one, at) == partner_in(other, at) }
}

// The fold's energy.
pub spec fn energy_of(strand: Strand, energies: EnergyTable, partners: List<Size?>) -> Int {
  Pairing { strand, energies, partners }.energy_before(partners.size)
}

// What's charged to the pairs that begin before `to`.
pub spec fn Pairing.energy_before(self, to: Int) -> Int {
  if to <= 0 { 0 } else { @energy_before(to - 1) + @charge(to - 1) }
}

// Each pair is charged, at its first base, for what lies on each side of it.
pub spec fn Pairing.charge(self, first: Int) -> Int {
  if @partner(first) <= first { return 0 }
  if @is_stacked_in(first) { @inward(first) } else { @end(first) + @inward(first) }
}

// Whether a pair begins at `first`, directly inside another.
pub spec fn Pairing.is_stacked_in(self, first: Int) -> Bool {
  @partner(first) > first and @partner(first - 1) == @partner(first) + 1
}

pub spec fn Pairing.kind(self, first: Int) -> Int {
  max(kind_index(@strand, first, @partner(first)), 0)
}

pub spec fn Pairing.end(self, first: Int) -> Int { @energies.stem_end[@kind(first)] }

// The stacks between the pairs that begin in `from..=to`.
pub spec fn Pairing.stacks(self, from: Int, to: Int) -> Int {
  decreases max(to - from, 0)

  if to <= from {
    0
  } else {
    @stacks(from, to - 1) + @energies.stack[@kind(to - 1)][@kind(to)]
  }
}

// Inside a pair there's either another pair, or the stem's end and a loop.
pub spec fn Pairing.inward(self, first: Int) -> Int {
  if @is_stacked_in(first + 1) { return @energies.stack[@kind(first)][@kind(first + 1)] }
  @end(first) + loop_energy(@energies, @partners, first + 1, @partner(first))
}

// The energy of the loop whose closing pair encloses `from..to`.
pub spec fn loop_energy(energies: EnergyTable, partners: [Size?], from: Int, to: Int) -> Int {
  stems = stem_count(partners, from, to)
  unpaired = unpaired_count(partners, from, to)
  if stems == 0 { return entry(energies.hairpin, unpaired) }
  if stems >= 2 {
    return energies.multiloop
      + (stems + 1) * energies.multiloop_stem
      + unpaired * energies.multiloop_base
  }

  before = leading_count(partners, from, to)
  after = unpaired - before
  if before == 0 or after == 0 { return entry(energies.bulge, unpaired) }
  entry(energies.interior, unpaired)
    + entry(energies.asymmetry, max(before - after, after - before))
}

pub spec fn entry(by_size: [Energy], size: Int) -> Int {
  if by_size.size == 0 or size < 0 { return 0 }
  if size < by_size.size { by_size[size] } else { by_size[by_size.size - 1] }
}

// The stems in `from..to` that aren't inside another there.
pub spec fn stem_count(partners: [Size?], from: Int, to: Int) -> Int {
  claim result >= 0
  decreases max(to - from, 0)

  if from >= to { return 0 }
  last = partner_in(partners, from)
  if last > from {
    1 + stem_count(partners, last + 1, to)
  } else {
    stem_count(partners, from + 1, to)
  }
}

// The bases in `from..to` that are outside those stems.
pub spec fn unpaired_count(partners: [Size?], from: Int, to: Int) -> Int {
  claim result >= 0
  decreases max(to - from, 0)

  if from >= to { return 0 }
  last = partner_in(partners, from)
  if last > from {
    unpaired_count(partners, last + 1, to)
  } else {
    1 + unpaired_count(partners, from + 1, to)
  }
}

// The bases in `from..to` that come before the first stem.
pub spec fn leading_count(partners: [Size?], from: Int, to: Int) -> Int {
  claim result >= 0
  decreases max(to - from, 0)

  if from >= to or partner_in(partners, from) > from {
    0
  } else {
    1 + leading_count(partners, from + 1, to)
  }
}
