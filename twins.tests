// The energies here are made up.

import ./samples { made_up_table, pair_names, twin_of }

fn refusal(energies: EnergyTable) -> UnequalTwins? {
  check(energies) catch problem { return problem }
  none
}

fn entry_of(energies: EnergyTable, place: (Int, Int)) -> StackEntry {
  (row, column) = place
  StackEntry { outer: named(row), inner: named(column), energy: energies.stack[row][column] }
}

fn named(pair: Int) -> PairKind {
  PairKind.from_name(pair_names[pair].lower_ascii()) else panic("each name is a pair's")
}

test "an entry that's off by 1 is refused, unless it's its own twin" {
  place = (each(0..6), each(0..6))
  twin = twin_of(place.0, place.1)
  var energies = made_up_table()
  energies.stack[place.0][place.1] += each(-1, 1)
  if place == twin {
    expect check(energies) succeeds
  } else {
    (first, second) = if place < twin { (place, twin) } else { (twin, place) }
    expect refusal(energies)
      == UnequalTwins { entry: entry_of(energies, first), twin: entry_of(energies, second) }
  }
}

test "the first unequal entry is found by row, and then by column" {
  var energies = made_up_table()
  for (row, column) in [(1, 0), (0, 5), (0, 4)] { energies.stack[row][column] = 0 }
  expect check(energies) fails UnequalTwins { entry: StackEntry { outer: :au, inner: :gu, .. }, .. }
}

test "a table with its inner pairs reversed is refused" {
  var energies = made_up_table()
  for edit row in energies.stack { row = [row[3], row[2], row[1], row[0], row[5], row[4]] }
  expect check(energies) fails UnequalTwins { .. }
}

test "a table with its rows and columns swapped isn't caught" {
  var energies = made_up_table()
  for outer, row in made_up_table().stack {
    for inner, energy in row { energies.stack[inner][outer] = energy }
  }

  expect energies != made_up_table()
  expect check(energies) succeeds
}
