// What the text of a design says, for the claims to refer to. None of this is built, and it calls
// nothing that is.

import ./model { may_pair, partner_in }
import ./strand { Strand }

pub spec fn is_symbol(character: u8) -> Bool { "().?".bytes.has(character) }

// How many more brackets have opened than closed before `to`.
pub spec fn depth(text: [u8], to: Int) -> Int {
  decreases max(to, 0)

  if not 0 < to <= text.size { return 0 }
  depth(text, to - 1) + if text[to - 1] == '(' { 1 } else if text[to - 1] == ')' { -1 } else { 0 }
}

// Whether a bracket opens at `first`, and is still open just before `to`.
pub spec fn is_open(text: [u8], first: Int, to: Int) -> Bool {
  0 <= first < to <= text.size
    and text[first] == '('
    and every at in first + 1..=to { depth(text, at) > depth(text, first) }
}

// Whether the bracket that opens at `first` closes at `last`.
pub spec fn is_pair(text: [u8], first: Int, last: Int) -> Bool {
  is_open(text, first, last)
    and last < text.size
    and text[last] == ')'
    and depth(text, last + 1) == depth(text, first)
}

pub spec fn are_partners(text: [u8], one: Int, other: Int) -> Bool {
  is_pair(text, one, other) or is_pair(text, other, one)
}

// Whether there's a bracket at `at` that has no partner.
pub spec fn is_unmatched(text: [u8], at: Int) -> Bool {
  0 <= at < text.size
    and text[at] is '(' | ')'
    and every other in 0..text.size { not are_partners(text, at, other) }
}

pub spec fn is_matched_before(text: [u8], to: Int) -> Bool {
  every at in 0..to { not is_unmatched(text, at) }
}

// Whether the text has a symbol for each base, and a partner for each bracket.
pub spec fn is_well_formed(text: [u8], strand: Strand) -> Bool {
  (every character in text { is_symbol(character) })
    and text.size == strand.bases.size
    and is_matched_before(text, text.size)
}

// Whether the strand allows each of the text's pairs that begins before `to`.
pub spec fn may_pair_before(text: [u8], strand: Strand, to: Int) -> Bool {
  every first in 0..to {
    every last in 0..text.size {
      if is_pair(text, first, last) { may_pair(strand, first, last) }
    }
  }
}

// Whether the fold has each of the text's pairs, and leaves each of its dots unpaired.
pub spec fn is_followed(text: [u8], partners: [Size?]) -> Bool {
  every first in 0..text.size {
    (if text[first] == '.' { partner_in(partners, first) == -1 }) and every last in 0..text.size {
      if is_pair(text, first, last) { partner_in(partners, first) == last }
    }
  }
}
