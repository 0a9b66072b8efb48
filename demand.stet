// What a search demands of a fold, so that it finds a rival or a design's match.

import ./design { Design, Mark, breaks, matches }
import ./run { Run, lacks_all, lacks_some }

pub type Demand =
  // Any fold will do.
  | nothing
  // The fold has to lack at least one of this run's pairs.
  | lacking_some(Run)
  // The fold has to lack all of them.
  | lacking_all(Run)
  // The fold has to break this mark of a design.
  | breaking(Mark)
  // The fold has to match this design.
  | matching(Design)

// Whether the demand rules out this pair in any fold.
pub spec fn Demand.forbids(self, first: Int, last: Int) -> Bool {
  match self {
    :nothing | :lacking_some(_) | :breaking(:unpaired(_)) => false
    :lacking_all(run) => run.has(first, last)
    :breaking(:pair(pair)) => first == pair.first and last == pair.last
    :matching(design) => not (design.accepts(first, last) and design.accepts(last, first))
  }
}

// Whether the demand rules out every fold that leaves this base unpaired.
pub spec fn Demand.needs(self, at: Int) -> Bool {
  match self {
    :nothing | :lacking_some(_) | :lacking_all(_) | :breaking(:pair(_)) => false
    :breaking(:unpaired(base)) => at == base
    :matching(design) => not design.accepts(at, -1)
  }
}

// Whether it needs none of the bases in `from..to` to pair.
pub spec fn Demand.spares(self, from: Int, to: Int) -> Bool {
  every at in from..to { not @needs(at) }
}

pub spec fn Demand.fits(self, size: Int) -> Bool {
  match self {
    :nothing => true
    :lacking_some(run) | :lacking_all(run) => run.lies_in(size)
    :breaking(mark) => mark.lies_in(size)
    :matching(design) => design.partners.size == size
  }
}

pub spec fn obeys(partners: [Size?], demand: Demand) -> Bool {
  match demand {
    :nothing => true
    :lacking_some(run) => lacks_some(partners, run)
    :lacking_all(run) => lacks_all(partners, run)
    :breaking(mark) => breaks(partners, mark)
    :matching(design) => matches(partners, design)
  }
}

pub fn Demand.permits(self, partners: [Size?]) -> Bool {
  proved require @fits(partners.size)
  claim never panics
  claim result == obeys(partners, self)

  match self {
    :nothing => true
    :lacking_some(run) => run.count_in(partners) < run.length
    :lacking_all(run) => run.count_in(partners) == 0
    :breaking(mark) => mark.is_broken_by(partners)
    :matching(design) => design.is_matched_by(partners)
  }
}

// Whether the fold has to give this base a partner.
pub fn Demand.needs_paired(self, at: Size) -> Bool {
  proved require if self is :matching(design) { at < design.partners.size }
  claim never panics
  claim result == @needs(at)

  match self {
    :nothing | :lacking_some(_) | :lacking_all(_) | :breaking(:pair(_)) => false
    :breaking(:unpaired(base)) => at == base
    :matching(design) => design.is_marked[at] and design.partners[at] is not none
  }
}
