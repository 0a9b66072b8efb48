import random
import ./exhaustive
import ./samples { random_question }

test "the lowest energy is the exhaustive search's" (seed: u32) {
  var rng = random.new(seed)
  for length in 0..=16 {
    question = random_question(edit rng, length)
    tables = fill(question.strand(), question.energies, :nothing)
    expect Int(tables.exterior[0]) == exhaustive.every_fold(question).map(fold => fold.energy).min()
  }
}
