// A run of pairs, which may be a stem or a part of one, and how much of it a fold has.

import ./model
import ./strand { Pair }

// Pairs that are each directly inside the one before, as in a stem or a part of one.
pub data Run {
  // The outermost pair. The others are (first + 1, last - 1) and so on.
  outer: Pair,
  // How many pairs it has.
  length: Size,
}

// The position just after the run's 5' side.
pub spec fn Run.past(self) -> Int { @outer.first + @length }

// The position on its 3' side that faces `first`.
pub spec fn Run.facing(self, first: Int) -> Int { @outer.last - (first - @outer.first) }

pub spec fn Run.has(self, first: Int, last: Int) -> Bool {
  @outer.first <= first < @past() and last == @facing(first)
}

// Whether the run has a pair, and each of its pairs is one of the other's.
pub spec fn Run.is_part_of(self, whole: Run) -> Bool {
  @length > 0 and whole.has(@outer.first, @outer.last) and @past() <= whole.past()
}

// Whether the run has a pair, and all of its pairs lie in a strand of this size.
pub spec fn Run.lies_in(self, size: Int) -> Bool {
  @length > 0 and @past() <= @facing(@past() - 1) and @outer.last < size
}

// Whether the fold has the run's pair that begins at `first`.
pub spec fn has_pair(partners: [Size?], run: Run, first: Int) -> Bool {
  last = run.facing(first)
  last >= 0 and model.partner_in(partners, first) == last
}

// Whether it has that pair and all of the run's that are inside it.
pub spec fn has_pairs_from(partners: [Size?], run: Run, from: Int) -> Bool {
  every first in from..run.past() { has_pair(partners, run, first) }
}

pub spec fn lacks_some(partners: [Size?], run: Run) -> Bool {
  not has_pairs_from(partners, run, run.outer.first)
}

pub spec fn lacks_all(partners: [Size?], run: Run) -> Bool {
  every first in run.outer.first..run.past() { not has_pair(partners, run, first) }
}

// Returns the pair that lies `depth` pairs inside the outermost.
pub fn Run.pair(self, depth: Size) -> Pair {
  Pair { first: @outer.first + depth, last: @outer.last - depth }
}

// Returns the other end of the run's pair that begins at `first`, if it has one.
pub fn Run.partner(self, first: Int) -> Size? {
  depth = first - @outer.first
  if 0 <= depth < @length { @pair(depth).last } else { none }
}

// Returns how many of the run's pairs the fold has.
pub fn Run.count_in(self, partners: [Size?]) -> Size {
  proved require @lies_in(partners.size)
  claim never panics
  claim (result < @length) == lacks_some(partners, self)
  claim (result == 0) == lacks_all(partners, self)

  var count = 0
  for depth in 0..@length {
    // The count so far is full just when no pair was missing.
    invariant (count == depth)
      == every first in @outer.first..@outer.first + depth { has_pair(partners, self, first) }

    pair = @pair(depth)
    if partners[pair.first] == pair.last { count += 1 }
  }

  count
}
