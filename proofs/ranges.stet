// How low a cell can go, which shows that no sum of cells overflows.

part of tables

// The most that the bases in `from..to` can lower an energy by.
pub spec fn reach(from: Int, to: Int) -> Int { reach_per_base * max(to - from, 0) }

// Whether each cell is within reach of the bases from `first` to it.
spec fn is_in_range(row: [Cell], first: Int, width: Int) -> Bool {
  row.size == width
    and width <= 1001
    and every at in 0..row.size { -reach(first, at) <= row[at] <= impossible }
}

// Whether the rows from `first` on are there, and in range.
spec fn are_in_range(rows: [Row], first: Int, width: Int) -> Bool {
  rows.size == width
    and width <= 1001
    and every at in max(first, 0)..rows.size { is_in_range(rows[at], at, width) }
}

spec fn InnerStems.are_in_range(self, first: Int, width: Int) -> Bool {
  are_in_range(@exact, first, width)
    and are_in_range(@ending_by, first, width)
    and are_in_range(@starting_from, first, width)
}

// A loop may cost two entries more than its bases do.
spec fn is_loop_row_in_range(loops: [Cell], first: Int, width: Int) -> Bool {
  loops.size == width and every last in 0..width {
    -reach(first + 1, last) - 200_000 <= loops[last] <= impossible
  }
}

spec fn is_cut_short_in_range(demand: Demand, cut_short: [Cell], width: Int) -> Bool {
  cut_short.size == width
    and if demand is :lacking_some(run) {
      every first in 0..width {
        -reach(first, run.facing(first)) <= cut_short[first] <= impossible
      }
    }
}

spec fn is_exterior_in_range(exterior: [Cell], width: Int) -> Bool {
  exterior.size == width
    and width <= 1001
    and every from in 0..width { -reach(from, width - 1) <= exterior[from] <= impossible }
}
