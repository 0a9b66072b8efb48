// The textbook recurrences, which try every inner pair of every loop. They reach lengths that the
// exhaustive search can't, and call nothing of the library's.

import random
import ./exhaustive { entry, kind_at, may_pair }
import ./samples { Question, random_question }

// Far beyond any sum of real energies.
const no_fold = 1 << 50

// The lowest energy of any fold that has none of the `banned` pairs.
pub fn lowest_energy(question: Question, banned: [(Int, Int)] = []) -> Int {
  energies = question.energies
  size = question.sequence.size
  blank = List.filled(size + 1, List.filled(size + 1, no_fold))

  // Each is indexed by an interval's first and last positions. `closed` is for what a pair
  // encloses, `stem` adds its outer end, and `multi` is for one or more stems in a multiloop.
  var closed = copy blank, stem = copy blank, multi = copy blank
  for i in reverse 0..size {
    for j in i + 1..size {
      if may_pair(question, i, j) and not banned.has((i, j)) {
        kind = kind_at(question, i, j) else panic("these bases pair")
        var inside: Int = entry(energies.hairpin, j - i - 1)
        for k in i + 1..j {
          fork = multi[i + 1][k - 1] + multi[k][j - 1]
          inside = min(inside, fork + energies.multiloop + energies.multiloop_stem)
          for l in k + 1..j {
            (before, after) = (k - i - 1, j - l - 1)
            if before > 0 and after > 0 {
              asymmetry = entry(energies.asymmetry, (before - after).abs())
              inside =
                min(inside, stem[k][l] + entry(energies.interior, before + after) + asymmetry)
            } else if before + after > 0 {
              inside = min(inside, stem[k][l] + entry(energies.bulge, before + after))
            }
          }
        }

        closed[i][j] = inside + energies.stem_end[kind]
        if kind_at(question, i + 1, j - 1) is some(inner) {
          closed[i][j] = min(closed[i][j], closed[i + 1][j - 1] + energies.stack[kind][inner])
        }

        stem[i][j] = closed[i][j] + energies.stem_end[kind]
      }

      shorter = min(multi[i + 1][j], multi[i][j - 1]) + energies.multiloop_base
      multi[i][j] = min(shorter, stem[i][j] + energies.multiloop_stem)
      for k in i + 1..j {
        multi[i][j] = min(multi[i][j], multi[i][k] + multi[k + 1][j])
      }
    }
  }

  var prefix = List.filled(size + 1, 0)
  for j in 0..size {
    prefix[j + 1] = prefix[j]
    for i in 0..j { prefix[j + 1] = min(prefix[j + 1], prefix[i] + stem[i][j]) }
  }

  prefix[size]
}

test "it agrees with the exhaustive search" (seed: u32) {
  var rng = random.new(seed)
  question = random_question(edit rng, 16)
  expect lowest_energy(question) == exhaustive.best_of(exhaustive.every_fold(question)).energy
}
