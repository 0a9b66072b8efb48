// An RNA sequence, and which of its bases may pair with each other.

import ./model

// Judging the stems takes a search for each one, so the time grows with the fourth power of the
// length.
export const max_length = 1000

// A strand can't turn back on itself in fewer bases than this.
export const min_hairpin = 3

pub type Base = a | c | g | u

// The bases of a pair, with the one that's nearer the 5' end first.
pub type PairKind = au | cg | gc | ua | gu | ug

// Two paired positions, counted from 0 at the 5' end. `first` is the smaller.
pub data Pair { first: Size, last: Size }

// Why a sequence or its restrictions were refused.
pub type BadStrand =
  // The character at this position isn't A, C, G, U or T.
  | not_a_base(Size)
  // The sequence has this many bases, which is over `max_length`.
  | too_long(Size)
  // This position was to be kept unpaired, but it's past the end of the sequence.
  | no_such_position(Size)

BadStrand is Shown {
  fn text(self) -> Text {
    match self {
      :not_a_base(at) => "the character at position {at} (from 0) isn't A, C, G, U or T"
      :too_long(length) => "the sequence has {length} bases, and the limit is {max_length}"
      :no_such_position(at) => "position {at} (from 0) can't be kept unpaired: it's past the end"
    }
  }
}

pub data Strand { bases: List<Base>, is_kept_unpaired: List<Bool> }
  where is_kept_unpaired.size == bases.size, bases.size <= max_length

table base_of(letter: u8) -> Base? {
  'A' or 'a'               => :a
  'C' or 'c'               => :c
  'G' or 'g'               => :g
  'U' or 'u' or 'T' or 't' => :u
  else                     => none
}

table pair_kind(first: Base, last: Base) -> PairKind? {
  :a | :u => :au
  :c | :g => :cg
  :g | :c => :gc
  :u | :a => :ua
  :g | :u => :gu
  :u | :g => :ug
  _  | _  => none
}

// Whether the strand has the sequence's bases, and keeps just those positions unpaired.
pub spec fn is_read_from(strand: Strand, sequence: Str, keep_unpaired: [Size]) -> Bool {
  strand.bases.size == sequence.size and every at in 0..sequence.size {
    spells(sequence.bytes[at], strand.bases[at])
      and strand.is_kept_unpaired[at] == keep_unpaired.has(at)
  }
}

spec fn spells(letter: u8, base: Base) -> Bool {
  match base {
    :a => letter is 'A' | 'a'
    :c => letter is 'C' | 'c'
    :g => letter is 'G' | 'g'
    :u => letter is 'U' | 'u' | 'T' | 't'
  }
}

// Whether a refusal points at something that's really wrong.
pub spec fn BadStrand.is_true_of(self, sequence: Str, keep_unpaired: [Size]) -> Bool {
  match self {
    :not_a_base(at) => sequence.bytes.find_where(letter => not "ACGUTacgut".bytes.has(letter)) == at
    :too_long(length) => length == sequence.size and length > 1000
    :no_such_position(at) => keep_unpaired.has(at) and at >= sequence.size
  }
}

pub fn Strand.parse(sequence: Str, keep_unpaired: [Size]) -> Strand fails BadStrand {
  claim if succeeds { is_read_from(result, sequence, keep_unpaired) }
  claim succeeds
    == (sequence.size <= 1000
      and (every letter in sequence.bytes { "ACGUTacgut".bytes.has(letter) })
      and every at in keep_unpaired { at < sequence.size })

  claim if fails problem { problem.is_true_of(sequence, keep_unpaired) }

  // Spaces are refused too, since skipping them would shift the positions that the caller counted.
  var bases = List<Base>()
  for at, letter in sequence.bytes { bases.push(base_of(letter) else fail :not_a_base(at)) }
  if bases.size > max_length { fail :too_long(bases.size) }

  var is_kept_unpaired = List.filled(bases.size, false)
  for at in keep_unpaired {
    if at >= bases.size { fail :no_such_position(at) }
    is_kept_unpaired[at] = true
  }

  Strand { bases, is_kept_unpaired }
}

pub fn Strand.size(self) -> Size { @bases.size }

// Whether the bases at two positions are of kinds that pair, wherever they are.
pub fn Strand.are_complementary(self, first: Size, last: Size) -> Bool {
  require first < @bases.size, last < @bases.size
  claim result == (model.kind_index(self, first, last) >= 0)

  pair_kind(@bases[first], @bases[last]) is not none
}

// Returns the kind of pair that two positions would form, or none if they may not pair.
pub fn Strand.pairing(self, first: Int, last: Int) -> PairKind? {
  require 0 <= first < @bases.size, 0 <= last < @bases.size
  claim (result is not none) == model.may_pair(self, first, last)
  claim if result is some(kind) { Int(kind) == model.kind_index(self, first, last) }

  if last - first <= min_hairpin { return none }
  if @is_kept_unpaired[first] or @is_kept_unpaired[last] { return none }
  pair_kind(@bases[first], @bases[last])
}

// Whether the base may pair with any other. One that's kept unpaired may not.
pub fn Strand.has_possible_partner(self, at: Size) -> Bool {
  require at < @bases.size
  claim result == any other in 0..@bases.size {
    model.may_pair(self, at, other) or model.may_pair(self, other, at)
  }

  for other in 0..@bases.size {
    if @pairing(min(at, other), max(at, other)) is not none { return true }
  }

  false
}
