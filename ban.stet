// What a fold has to do without, to be a rival or to match a design.

import ./design { Design, Mark, breaks, matches }
import ./model
import ./run { Run }

pub type Ban =
  | nothing
  // The fold has to lack at least one of this stem's pairs. It may be part of a longer stem.
  | whole_stem(Run)
  // The fold has to lack all of them.
  | each_pair(Run)
  // The fold has to break this mark of a design.
  | keeping(Mark)
  // The fold has to match this design.
  | breaking(Design)

// Whether the stem has a pair, and all of its pairs lie in a strand of this size.
pub spec fn lies_in(stem: Run, size: Int) -> Bool {
  stem.length > 0 and stem.past() <= stem.facing(stem.past() - 1) and stem.outer.last < size
}

// Whether the ban rules out this pair in any fold.
pub spec fn Ban.forbids(self, first: Int, last: Int) -> Bool {
  match self {
    :nothing | :whole_stem(_) | :keeping(:unpaired(_)) => false
    :each_pair(stem) => stem.has(first, last)
    :keeping(:pair(pair)) => first == pair.first and last == pair.last
    :breaking(design) => not (design.accepts(first, last) and design.accepts(last, first))
  }
}

// Whether the ban rules out every fold that leaves this base unpaired.
pub spec fn Ban.needs(self, at: Int) -> Bool {
  match self {
    :nothing | :whole_stem(_) | :each_pair(_) | :keeping(:pair(_)) => false
    :keeping(:unpaired(base)) => at == base
    :breaking(design) => not design.accepts(at, -1)
  }
}

// Whether it needs none of the bases in `from..to` to pair.
pub spec fn Ban.spares(self, from: Int, to: Int) -> Bool {
  every at in from..to { not @needs(at) }
}

pub spec fn Ban.fits(self, size: Int) -> Bool {
  match self {
    :nothing => true
    :whole_stem(stem) | :each_pair(stem) => lies_in(stem, size)
    :keeping(mark) => mark.lies_in(size)
    :breaking(design) => design.partners.size == size
  }
}

// Whether the fold has the stem's pair that begins at `first`.
pub spec fn has_pair(stem: Run, partners: [Size?], first: Int) -> Bool {
  last = stem.facing(first)
  last >= 0 and model.partner_in(partners, first) == last
}

// Whether it has that pair and all of the stem's that are inside it.
pub spec fn has_pairs_from(stem: Run, partners: [Size?], from: Int) -> Bool {
  every first in from..stem.outer.first + stem.length { has_pair(stem, partners, first) }
}

pub spec fn lacks_some(stem: Run, partners: [Size?]) -> Bool {
  not has_pairs_from(stem, partners, stem.outer.first)
}

pub spec fn lacks_all(stem: Run, partners: [Size?]) -> Bool {
  every first in stem.outer.first..stem.outer.first + stem.length {
    not has_pair(stem, partners, first)
  }
}

pub spec fn obeys(partners: [Size?], ban: Ban) -> Bool {
  match ban {
    :nothing => true
    :whole_stem(stem) => lacks_some(stem, partners)
    :each_pair(stem) => lacks_all(stem, partners)
    :keeping(mark) => breaks(partners, mark)
    :breaking(design) => matches(partners, design)
  }
}

pub fn Ban.permits(self, partners: [Size?]) -> Bool {
  proved require @fits(partners.size)
  claim never panics
  claim result == obeys(partners, self)

  match self {
    :nothing => true
    :whole_stem(stem) => kept_pairs(stem, partners) < stem.length
    :each_pair(stem) => kept_pairs(stem, partners) == 0
    :keeping(mark) => mark.is_broken_by(partners)
    :breaking(design) => design.is_matched_by(partners)
  }
}

// Whether the fold has to give this base a partner.
pub fn Ban.needs_paired(self, at: Size) -> Bool {
  proved require if self is :breaking(design) { at < design.partners.size }
  claim never panics
  claim result == @needs(at)

  match self {
    :nothing | :whole_stem(_) | :each_pair(_) | :keeping(:pair(_)) => false
    :keeping(:unpaired(base)) => at == base
    :breaking(design) => design.is_marked[at] and design.partners[at] is not none
  }
}

fn kept_pairs(stem: Run, partners: [Size?]) -> Size {
  proved require lies_in(stem, partners.size)
  claim never panics
  claim (result < stem.length) == lacks_some(stem, partners)
  claim (result == 0) == lacks_all(stem, partners)

  var kept = 0
  for depth in 0..stem.length {
    pair = stem.pair(depth)
    if partners[pair.first] == pair.last { kept += 1 }
  }

  kept
}
