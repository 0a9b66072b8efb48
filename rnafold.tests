// The energies here are made up.

import ./samples { made_up_table, partners_of }

test "a sequence is read and folded" {
  best = fold("ggggtaaacccc", made_up_table(), [])
  expect best.partners == partners_of("((((....))))")
  expect fold("GGGG AAACCCC", made_up_table(), []) fails :not_a_base(4)
}
