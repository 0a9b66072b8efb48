// A run of pairs, apart from any fold or energy.

import ./strand { Pair }

// Pairs that are each directly inside the one before, as in a stem or a part of one.
pub data Run {
  // The outermost pair. The others are (first + 1, last - 1) and so on.
  outer: Pair,
  // How many pairs it has.
  length: Size,
}

// The position just after the run's 5' side.
pub spec fn Run.past(self) -> Int { @outer.first + @length }

// The position on its 3' side that faces `first`.
pub spec fn Run.facing(self, first: Int) -> Int { @outer.last - (first - @outer.first) }

pub spec fn Run.has(self, first: Int, last: Int) -> Bool {
  @outer.first <= first < @past() and last == @facing(first)
}

// Whether the run has a pair, and each of its pairs is one of the other's.
pub spec fn Run.is_part_of(self, whole: Run) -> Bool {
  @length > 0 and whole.has(@outer.first, @outer.last) and @past() <= whole.past()
}

// Returns the pair that lies `depth` pairs inside the outermost.
pub fn Run.pair(self, depth: Size) -> Pair {
  Pair { first: @outer.first + depth, last: @outer.last - depth }
}

// Returns the other end of the run's pair that begins at `first`, if it has one.
pub fn Run.partner(self, first: Int) -> Size? {
  depth = first - @outer.first
  if 0 <= depth < @length { @pair(depth).last } else { none }
}
