// Shows that a stack of open brackets finds the pairs that the notation defines.

part of design

// Whether the stack has just the brackets that are open before `to`, from the outermost.
spec fn are_open(text: [u8], to: Int, open: [Size]) -> Bool {
  open.size == depth(text, to)
    and (every at in 0..=to { depth(text, at) >= 0 })
    and every level, first in open { is_open(text, first, to) and depth(text, first) == level }
}

// Whether each bracket before `to` has its partner, or is on the stack.
spec fn are_paired_before(text: [u8], to: Int, open: [Size], partners: [Size?]) -> Bool {
  partners.size == text.size and every at in 0..text.size {
    other = partner_in(partners, at)
    if other == -1 {
      at >= to or text[at] is not '(' | ')' or open.get(depth(text, at)) == at
    } else {
      at < to and other < to and are_partners(text, at, other) and partner_in(partners, other) == at
    }
  }
}

proof fn brackets_do_not_cross(text: [u8], first: Int, last: Int, inside: Int, other: Int) {
  require notation.is_pair(text, first, last),
    first < inside < last,
    are_partners(text, inside, other)
  claim first < other < last
}

// If the strand allows each pair, the design is a fold of it.
proof fn pairs_are_a_fold(text: [u8], strand: Strand, partners: [Size?]) {
  require text.size == strand.bases.size, has_pairs_of(partners, text)
  require notation.may_pair_before(text, strand, text.size)
  claim model.is_fold(strand, partners)

  prove every first in 0..text.size {
    every inside in first + 1..partner_in(partners, first) {
      if partner_in(partners, inside) != -1 {
        first < partner_in(partners, inside) < partner_in(partners, first)
      }
    }
  } by {
    brackets_do_not_cross(
      text,
      first,
      partner_in(partners, first),
      inside,
      partner_in(partners, inside),
    )
  }
}
