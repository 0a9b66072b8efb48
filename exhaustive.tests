// The exhaustive search that the library has to match. It lists every fold and scores each one
// from the definitions, and calls nothing of the library's.

import ./breakdown { Fold }
import ./design { Mark }
import ./energies { Energy }
import ./samples { Question, made_up_table, partners_of }

// For each position, the one that it pairs with.
pub data Candidate { partners: List<Size?>, energy: Int }

// One of the library's folds, if there is one, in the form that the slow searches give.
pub fn as_candidate(found: Fold?) -> Candidate? {
  fold = try found
  Candidate { partners: fold.partners, energy: fold.energy }
}

pub fn every_fold(question: Question) -> List<Candidate> {
  folds_between(question, 0, question.sequence.size).map(partners => {
    Candidate { partners, energy: energy_of(question, partners) }
  })
}

pub fn best_of(folds: [Candidate]) -> Candidate {
  folds.min_by(fold => fold.rank()) else panic("the open chain is always a fold")
}

pub fn best_if_any(folds: [Candidate]) -> Candidate? {
  if folds.is_empty() { none } else { best_of(folds) }
}

// The lowest rank is the best. Of two folds with the same energy, that's the one that's ahead at
// the first position where they differ. A farther partner is ahead of a nearer one, and any is
// ahead of none.
pub fn Candidate.rank(self) -> (Int, List<Int>) {
  (@energy, @partners.map(partner => -(partner else -1)))
}

// How many of the `length` pairs from (first, last) inward the fold has.
pub fn Candidate.count_pairs(self, first: Int, last: Int, length: Size) -> Int {
  List.filled_by(length, depth => @partners[first + depth] == last - depth).count(holds => holds)
}

// Every unbroken run of those pairs that the fold has, as (first, last, length).
pub fn Candidate.runs_among(self, first: Int, last: Int, length: Size) -> List<(Int, Int, Size)> {
  var runs = List<(Int, Int, Size)>()
  for depth in 0..length {
    for pairs in 1..=length - depth {
      if @count_pairs(first + depth, last - depth, pairs) == pairs {
        runs.push((first + depth, last - depth, pairs))
      }
    }
  }

  runs
}

pub fn Candidate.matches(self, design: Str) -> Bool {
  intended = partners_of(design)
  List
    .filled_by(design.size, at => design.bytes[at] == '?' or @partners[at] == intended[at])
    .all(holds => holds)
}

pub fn Candidate.breaks(self, mark: Mark) -> Bool {
  match mark {
    :pair(pair) => not pairs_of(@partners).has((pair.first, pair.last))
    :unpaired(at) => @partners.has(at)
  }
}

// The first base is either unpaired, or pairs with a later one, which splits the rest in two.
fn folds_between(question: Question, from: Int, to: Int) -> List<List<Size?>> {
  if from == to { return [[]] }

  var folds = List<List<Size?>>()
  for rest in folds_between(question, from + 1, to) { folds.push(joined(none, [], rest)) }
  for last in from + 1..to {
    if not may_pair(question, from, last) { continue }
    rests = folds_between(question, last + 1, to)
    for inside in folds_between(question, from + 1, last) {
      var closed = copy inside
      closed.push(from)
      for rest in rests { folds.push(joined(last, closed, rest)) }
    }
  }

  folds
}

fn joined(first: Size?, middle: [Size?], rest: [Size?]) -> List<Size?> {
  var partners: List<Size?> = [first]
  partners.extend(middle)
  partners.extend(rest)
  partners
}

pub fn may_pair(question: Question, first: Int, last: Int) -> Bool {
  last - first > 3
    and not question.keep_unpaired.any(at => at == first or at == last)
    and kind_at(question, first, last) is not none
}

// The position of a pair's kind in the table's order.
pub fn kind_at(question: Question, first: Int, last: Int) -> Int? {
  letters = (question.sequence.bytes[first], question.sequence.bytes[last])
  match letters {
    ('A', 'U') => 0
    ('C', 'G') => 1
    ('G', 'C') => 2
    ('U', 'A') => 3
    ('G', 'U') => 4
    ('U', 'G') => 5
    else => none
  }
}

pub fn energy_of(question: Question, partners: [Size?]) -> Int {
  pairs = pairs_of(partners)
  var total = 0
  for (i, j) in pairs {
    total += stem_share(question, pairs, i, j)
    if not pairs.has((i + 1, j - 1)) { total += loop_of(question, pairs, i, j).energy }
  }

  total
}

pub fn pairs_of(partners: [Size?]) -> List<(Int, Int)> {
  var pairs = List<(Int, Int)>()
  for i, partner in partners {
    if partner is some(j) and i < j { pairs.push((i, j)) }
  }

  pairs
}

// What the pair (i, j) adds to its stem: each end that it's at, and its stack on the next pair in.
pub fn stem_share(question: Question, pairs: [(Int, Int)], i: Int, j: Int) -> Int {
  energies = question.energies
  kind = kind_at(question, i, j) else panic("these bases don't pair")
  outward = if pairs.has((i - 1, j + 1)) { 0 } else { energies.stem_end[kind] }
  if not pairs.has((i + 1, j - 1)) { return outward + energies.stem_end[kind] }

  inner_kind = kind_at(question, i + 1, j - 1) else panic("these bases don't pair")
  outward + energies.stack[kind][inner_kind]
}

pub data NamedLoop { kind: Text, unpaired: Int, energy: Int }

// The loop that the pair (i, j) closes.
pub fn loop_of(question: Question, pairs: [(Int, Int)], i: Int, j: Int) -> NamedLoop {
  energies = question.energies
  inside = pairs.filter(((k, l)) => i < k and l < j)
  children = inside.filter(((k, l)) => not inside.any(((m, n)) => m < k and l < n))
  unpaired = j - i - 1 - children.sum(((k, l)) => l - k + 1)
  match children {
    [] => NamedLoop { kind: "hairpin", unpaired, energy: entry(energies.hairpin, unpaired) }
    [(k, l)] if k == i + 1 or l == j - 1 => {
      NamedLoop { kind: "bulge", unpaired, energy: entry(energies.bulge, unpaired) }
    }
    [(k, l)] => {
      asymmetry = entry(energies.asymmetry, ((k - i) - (j - l)).abs())
      energy = entry(energies.interior, unpaired) + asymmetry
      NamedLoop { kind: "interior", unpaired, energy }
    }
    else => {
      energy = energies.multiloop
        + energies.multiloop_stem * (children.size + 1)
        + energies.multiloop_base * unpaired
      NamedLoop { kind: "multiloop", unpaired, energy }
    }
  }
}

pub fn entry(energies: [Energy], size: Int) -> Int {
  energies.get(size) else energies[energies.size - 1]
}

test "it finds the folds that can be listed by hand" {
  // The open chain, four lone pairs, and the one stack.
  question = Question { sequence: "GGAAACC", keep_unpaired: [], energies: made_up_table() }
  expect every_fold(question).size == 1 + 4 + 1
  expect every_fold(Question { ..question, keep_unpaired: [0] }).size == 1 + 2
}
