// What a rival fold has to do without.

import ./breakdown { Stem }

pub type Ban =
  | nothing
  // The fold has to lack at least one of this stem's pairs.
  | whole_stem(Stem)
  // The fold has to lack all of them.
  | each_pair(Stem)

pub fn Ban.permits(self, partners: [Size?]) -> Bool {
  match self {
    :nothing => true
    :whole_stem(stem) => kept_pairs(stem, partners) < stem.length
    :each_pair(stem) => kept_pairs(stem, partners) == 0
  }
}

fn kept_pairs(stem: Stem, partners: [Size?]) -> Size {
  var kept = 0
  for depth in 0..stem.length {
    pair = stem.pair(depth)
    if partners[pair.first] == pair.last { kept += 1 }
  }

  kept
}
