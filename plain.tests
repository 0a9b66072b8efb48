// The textbook recurrences, which try every inner pair of every loop. They reach lengths that the
// exhaustive search can't, and call nothing of the library's.
//
// Each cell keeps its whole fold, and a tie is settled by comparing the two. So there's no
// traceback, and the order in which things are tried doesn't matter.

import random
import ./exhaustive { Candidate, entry, kind_at, may_pair }
import ./samples { Question, random_question, tied_question }

// Far beyond any sum of real energies.
const no_fold = 1 << 50

// The best fold that has none of the `banned` pairs.
pub fn best_fold(question: Question, banned: [(Int, Int)] = []) -> Candidate {
  energies = question.energies
  size = question.sequence.size
  nothing = Candidate { partners: [], energy: no_fold }
  blank = List.filled(size + 1, List.filled(size + 1, nothing))

  // Each is indexed by an interval's first and last positions. `closed` is for a pair and what it
  // encloses, `stem` adds its outer end, and `multi` is for one or more stems in a multiloop.
  var closed = copy blank, stem = copy blank, multi = copy blank
  for i in reverse 0..size {
    for j in i + 1..size {
      if may_pair(question, i, j) and not banned.has((i, j)) {
        kind = kind_at(question, i, j) else panic("these bases pair")
        var inside = best_loop(question, stem, multi, i, j)
        inside.energy += energies.stem_end[kind]
        if kind_at(question, i + 1, j - 1) is some(inner) {
          stacked = closed[i + 1][j - 1]
          inside.offer(stacked.energy + energies.stack[kind][inner], () => copy stacked.partners)
        }

        var partners = copy inside.partners
        partners.insert(0, j)
        partners.push(i)
        closed[i][j] = Candidate { partners, energy: inside.energy }
        stem[i][j] = Candidate { partners, energy: inside.energy + energies.stem_end[kind] }
      }

      var best = Candidate { ..stem[i][j], energy: stem[i][j].energy + energies.multiloop_stem }
      base = energies.multiloop_base
      best.offer(multi[i + 1][j].energy + base, () => unpaired(1) + multi[i + 1][j].partners)
      best.offer(multi[i][j - 1].energy + base, () => multi[i][j - 1].partners + unpaired(1))
      for k in i + 1..j { best.offer_both(multi[i][k], multi[k + 1][j]) }
      multi[i][j] = best
    }
  }

  var prefixes: List<Candidate> = [Candidate { partners: [], energy: 0 }]
  for j in 0..size {
    var best = Candidate { ..prefixes[j], partners: prefixes[j].partners + unpaired(1) }
    for i in 0..j { best.offer_both(prefixes[i], stem[i][j]) }
    prefixes.push(best)
  }

  prefixes[size]
}

// The best loop that (i, j) can close, and all that's inside it.
fn best_loop(
  question: Question,
  stem: [List<Candidate>],
  multi: [List<Candidate>],
  i: Int,
  j: Int,
) -> Candidate {
  energies = question.energies
  var best = Candidate { partners: unpaired(j - i - 1), energy: entry(energies.hairpin, j - i - 1) }
  for k in i + 1..j {
    best.offer_both(
      multi[i + 1][k - 1],
      multi[k][j - 1],
      energies.multiloop + energies.multiloop_stem,
    )
    for l in k + 1..j {
      (before, after) = (k - i - 1, j - l - 1)
      if before + after == 0 or stem[k][l].partners.is_empty() { continue }
      cost = if before > 0 and after > 0 {
        entry(energies.interior, before + after) + entry(energies.asymmetry, (before - after).abs())
      } else {
        entry(energies.bulge, before + after)
      }

      best.offer(stem[k][l].energy + cost, () => {
        unpaired(before) + stem[k][l].partners + unpaired(after)
      })
    }
  }

  best
}

// Keeps the better of two folds of an interval. The other's partners are only built if they matter.
fn Candidate.offer(edit self, energy: Int, partners: fn() -> List<Size?>) {
  if energy > @energy or energy > no_fold / 2 { return }
  other = Candidate { partners: partners(), energy }
  if energy < @energy or other.rank() < @rank() { self = other }
}

fn Candidate.offer_both(edit self, left: Candidate, right: Candidate, cost: Int = 0) {
  @offer(left.energy + right.energy + cost, () => left.partners + right.partners)
}

fn unpaired(count: Size) -> List<Size?> { List.filled(count, none) }

test "it agrees with the exhaustive search, ties included" (seed: u32) {
  var rng = random.new(seed)
  for question in [random_question(edit rng, 16), tied_question(edit rng, 16)] {
    expect best_fold(question) == exhaustive.best_of(exhaustive.every_fold(question))
  }
}
