// The fold that the researcher intends, read from a text such as "((...))??".

part proofs/brackets, proofs/marks

import ./model { partner_in }
import ./notation { are_partners, depth, is_open, is_symbol, is_unmatched }
import ./strand { Pair, Strand, min_hairpin }

pub data Design {
  // For each position, the one that it's meant to pair with.
  partners: List<Size?>,
  // False for a `?`, which may do anything.
  is_marked: List<Bool>,
} where is_marked.size == partners.size

// One thing that a design asks for.
pub type Mark =
  // Matching brackets. A fold breaks this mark if it lacks the pair.
  | pair(Pair)
  // A dot at this position. A fold breaks this mark if it pairs the base.
  | unpaired(Size)

pub spec fn breaks(partners: [Size?], mark: Mark) -> Bool {
  match mark {
    :pair(pair) => partner_in(partners, pair.first) != pair.last
    :unpaired(at) => partner_in(partners, at) != -1
  }
}

pub spec fn Mark.lies_in(self, size: Int) -> Bool {
  match self {
    :pair(pair) => pair.first < pair.last < size
    :unpaired(at) => at < size
  }
}

pub fn Mark.is_broken_by(self, partners: [Size?]) -> Bool {
  proved require @lies_in(partners.size)
  claim never panics
  claim result == breaks(partners, self)

  match self {
    :pair(pair) => partners[pair.first] != pair.last
    :unpaired(at) => partners[at] is not none
  }
}

// How many characters a design has, and how many bases its sequence has.
pub data Lengths { design: Size, sequence: Size }

// Why a design was refused: the first of these that's true. The last three are for the pair that
// begins earliest, of those that no fold could have.
pub type BadDesign =
  // This is the position of the first character that isn't a bracket, a dot or a question mark.
  | not_a_symbol(Size)
  // The design isn't as long as the sequence.
  | wrong_length(Lengths)
  // This is the lowest position of a bracket that has no partner.
  | unmatched_bracket(Size)
  // The pair's bases aren't AU, GC or GU, either way round.
  | cannot_pair(Pair)
  // There are fewer than `min_hairpin` bases between them.
  | too_close(Pair)
  // One of them is kept unpaired.
  | kept_unpaired(Pair)

BadDesign is Shown {
  fn text(self) -> Text {
    match self {
      :not_a_symbol(at) => "the design's character at position {at} (from 0) isn't one of ( ) . ?"
      :wrong_length(lengths) =>
        "the design has {lengths.design.with_noun("character", "characters")}, "
          + "but the sequence has {lengths.sequence.with_noun("base", "bases")}"
      :unmatched_bracket(at) => "the design's bracket at position {at} (from 0) has no partner"
      :cannot_pair(pair) => no_fold_has(pair, "its bases can't pair")
      :too_close(pair) => no_fold_has(pair, "its bases need at least {min_hairpin} between them")
      :kept_unpaired(pair) => no_fold_has(pair, "one of its bases is kept unpaired")
    }
  }
}

fn no_fold_has(pair: Pair, reason: Str) -> Text {
  "no fold can have the design's pair {pair.first}-{pair.last} (from 0): {reason}"
}

// Whether a refusal points at the first thing that's really wrong.
pub spec fn BadDesign.is_true_of(self, text: [u8], strand: Strand) -> Bool {
  has_only_symbols = every character in text { is_symbol(character) }
  match self {
    :not_a_symbol(at) => text.find_where(character => not is_symbol(character)) == at
    :wrong_length(lengths) => has_only_symbols
      and lengths.design == text.size
      and lengths.sequence == strand.bases.size
      and lengths.design != lengths.sequence
    :unmatched_bracket(at) => has_only_symbols
      and text.size == strand.bases.size
      and is_unmatched(text, at)
      and notation.is_matched_before(text, at)
    :cannot_pair(pair) | :too_close(pair) | :kept_unpaired(pair) => notation.is_well_formed(
      text, strand,
    )
      and notation.is_pair(text, pair.first, pair.last)
      and notation.may_pair_before(text, strand, pair.first)
      and is_first_reason(self, strand, pair)
  }
}

spec fn is_first_reason(problem: BadDesign, strand: Strand, pair: Pair) -> Bool {
  if model.kind_index(strand, pair.first, pair.last) == -1 { return problem == :cannot_pair(pair) }
  if pair.last - pair.first - 1 < 3 { return problem == :too_close(pair) }
  problem == :kept_unpaired(pair)
    and (strand.is_kept_unpaired[pair.first] or strand.is_kept_unpaired[pair.last])
}

// Whether the design has the text's pairs, and marks all but its question marks.
pub spec fn is_read_from(design: Design, text: [u8]) -> Bool {
  has_pairs_of(design.partners, text)
    and every at in 0..text.size { design.is_marked[at] == (text[at] != '?') }
}

spec fn has_pairs_of(partners: [Size?], text: [u8]) -> Bool {
  partners.size == text.size and every at in 0..text.size {
    partner_in(partners, at) < text.size
      and (partner_in(partners, at) != -1) == (text[at] is '(' | ')')
      and every other in 0..text.size {
        (partner_in(partners, at) == other) == are_partners(text, at, other)
      }
  }
}

// Whether the design's own pairs are a fold of the strand, and all of them are marks.
pub spec fn Design.is_possible(self, strand: Strand) -> Bool {
  model.is_fold(strand, @partners)
    and every at in 0..@partners.size { @is_marked[at] or partner_in(@partners, at) == -1 }
}

pub fn Design.parse(text: Str, strand: Strand) -> Design fails BadDesign {
  claim never panics
  claim succeeds
    == (notation.is_well_formed(text.bytes, strand)
      and notation.may_pair_before(text.bytes, strand, text.size))
  claim if succeeds {
    is_read_from(result, text.bytes) and result.is_possible(strand)
  }

  claim if fails problem { problem.is_true_of(text.bytes, strand) }

  if text.bytes.find_where(symbol => symbol is not '(' | ')' | '.' | '?') is some(at) {
    fail :not_a_symbol(at)
  }

  if text.size != strand.size() {
    fail :wrong_length(Lengths { design: text.size, sequence: strand.size() })
  }

  partners = match_brackets(text.bytes)
  for first, partner in partners {
    invariant notation.may_pair_before(text.bytes, strand, first)

    if partner is some(last) and first < last { check_pair(strand, Pair { first, last }) }
  }

  proof pairs_are_a_fold(text.bytes, strand, partners)
  Design { partners, is_marked: text.bytes.map(symbol => symbol != '?') }
}

fn match_brackets(text: [u8]) -> List<Size?> fails BadDesign {
  claim never panics
  claim if succeeds {
    has_pairs_of(result, text) and notation.is_matched_before(text, text.size)
  }

  claim if fails problem {
    problem is :unmatched_bracket(at)
      and is_unmatched(text, at)
      and notation.is_matched_before(text, at)
  }

  var partners = List<Size?>.filled(text.size, none), open = List<Size>()
  for at, symbol in text {
    invariant are_open(text, at, open) and are_paired_before(text, at, open, partners)

    if symbol == '(' { open.push(at) }
    if symbol == ')' {
      // If none is open, every earlier bracket has its partner.
      first = open.pop() else fail :unmatched_bracket(at)
      partners[first] = at
      partners[at] = first
    }
  }

  if open.first() is some(at) { fail :unmatched_bracket(at) }
  partners
}

fn check_pair(strand: Strand, pair: Pair) fails BadDesign {
  proved require pair.first < pair.last < strand.size()
  claim never panics
  claim succeeds == model.may_pair(strand, pair.first, pair.last)
  claim if fails problem { is_first_reason(problem, strand, pair) }

  if not strand.are_complementary(pair.first, pair.last) { fail :cannot_pair(pair) }
  if pair.last - pair.first <= min_hairpin { fail :too_close(pair) }
  if strand.is_kept_unpaired[pair.first] or strand.is_kept_unpaired[pair.last] {
    fail :kept_unpaired(pair)
  }
}

pub spec fn Design.has(self, mark: Mark) -> Bool {
  match mark {
    :pair(pair) => pair.first < pair.last and partner_in(@partners, pair.first) == pair.last
    :unpaired(at) => @is_marked.get(at) == true and partner_in(@partners, at) == -1
  }
}

pub spec fn Mark.first(self) -> Int {
  match self {
    :pair(pair) => pair.first
    :unpaired(at) => at
  }
}

// Whether these are just the design's marks, in order of their first positions.
pub spec fn Design.is_listed_by(self, marks: [Mark]) -> Bool {
  @is_listed_before(marks, @partners.size)
}

spec fn Design.is_listed_before(self, marks: [Mark], to: Int) -> Bool {
  (every mark in marks { @has(mark) and mark.first() < to })
    and (every mark: Mark {
      if @has(mark) and mark.first() < to { marks.has(mark) }
    })
    and every at in 1..marks.size { marks[at - 1].first() < marks[at].first() }
}

pub fn Design.marks(self) -> List<Mark> {
  claim never panics
  claim @is_listed_by(result)

  var marks = List<Mark>()
  for first, partner in @partners {
    // The marks so far are just those that begin earlier.
    invariant @is_listed_before(marks, first)

    if partner is some(last) {
      if first < last { marks.push(:pair(Pair { first, last })) }
    } else if @is_marked[first] {
      marks.push(:unpaired(first))
    }
  }

  marks
}

// Whether the base at `at` may have this partner, which is -1 for none.
pub spec fn Design.accepts(self, at: Int, partner: Int) -> Bool {
  @is_marked.get(at) != true or partner_in(@partners, at) == partner
}

pub spec fn matches(partners: [Size?], design: Design) -> Bool {
  every at in 0..design.partners.size { design.accepts(at, partner_in(partners, at)) }
}

pub fn Design.is_matched_by(self, partners: [Size?]) -> Bool {
  proved require partners.size == @partners.size
  claim never panics
  claim result == matches(partners, self)

  for at, is_marked in @is_marked {
    if is_marked and partners[at] != @partners[at] { return false }
  }

  true
}

// Whether a fold that matches may pair the base at `at` with `other`.
pub fn Design.lets_pair(self, at: Size, other: Size) -> Bool {
  proved require at < @partners.size
  claim never panics
  claim result == @accepts(at, other)

  not @is_marked[at] or @partners[at] == other
}
