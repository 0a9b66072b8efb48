// What a fold has to do without, to be a rival or to match a design.

import ./design { Design, Mark, breaks, matches }
import ./run { Run, lacks_all, lacks_some }

pub type Ban =
  | nothing
  // The fold has to lack at least one of this run's pairs.
  | whole_run(Run)
  // The fold has to lack all of them.
  | each_pair(Run)
  // The fold has to break this mark of a design.
  | keeping(Mark)
  // The fold has to match this design.
  | breaking(Design)

// Whether the ban rules out this pair in any fold.
pub spec fn Ban.forbids(self, first: Int, last: Int) -> Bool {
  match self {
    :nothing | :whole_run(_) | :keeping(:unpaired(_)) => false
    :each_pair(run) => run.has(first, last)
    :keeping(:pair(pair)) => first == pair.first and last == pair.last
    :breaking(design) => not (design.accepts(first, last) and design.accepts(last, first))
  }
}

// Whether the ban rules out every fold that leaves this base unpaired.
pub spec fn Ban.needs(self, at: Int) -> Bool {
  match self {
    :nothing | :whole_run(_) | :each_pair(_) | :keeping(:pair(_)) => false
    :keeping(:unpaired(base)) => at == base
    :breaking(design) => not design.accepts(at, -1)
  }
}

// Whether it needs none of the bases in `from..to` to pair.
pub spec fn Ban.spares(self, from: Int, to: Int) -> Bool {
  every at in from..to { not @needs(at) }
}

pub spec fn Ban.fits(self, size: Int) -> Bool {
  match self {
    :nothing => true
    :whole_run(run) | :each_pair(run) => run.lies_in(size)
    :keeping(mark) => mark.lies_in(size)
    :breaking(design) => design.partners.size == size
  }
}

pub spec fn obeys(partners: [Size?], ban: Ban) -> Bool {
  match ban {
    :nothing => true
    :whole_run(run) => lacks_some(partners, run)
    :each_pair(run) => lacks_all(partners, run)
    :keeping(mark) => breaks(partners, mark)
    :breaking(design) => matches(partners, design)
  }
}

pub fn Ban.permits(self, partners: [Size?]) -> Bool {
  proved require @fits(partners.size)
  claim never panics
  claim result == obeys(partners, self)

  match self {
    :nothing => true
    :whole_run(run) => run.count_in(partners) < run.length
    :each_pair(run) => run.count_in(partners) == 0
    :keeping(mark) => mark.is_broken_by(partners)
    :breaking(design) => design.is_matched_by(partners)
  }
}

// Whether the fold has to give this base a partner.
pub fn Ban.needs_paired(self, at: Size) -> Bool {
  proved require if self is :breaking(design) { at < design.partners.size }
  claim never panics
  claim result == @needs(at)

  match self {
    :nothing | :whole_run(_) | :each_pair(_) | :keeping(:pair(_)) => false
    :keeping(:unpaired(base)) => at == base
    :breaking(design) => design.is_marked[at] and design.partners[at] is not none
  }
}
