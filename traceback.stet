// Reads the pairs of a best fold back out of the filled tables.
//
// Every choice is tried from the 5' end, with the farthest partner first and "unpaired" last. That
// order is what breaks ties.

import ./ban { Ban }
import ./energies { EnergyTable }
import ./strand { Pair, Strand, min_hairpin }
import ./tables { Tables }

type Trace {
  strand: read Strand,
  energies: read EnergyTable,
  ban: Ban,
  tables: read Tables,
  partners: List<Size?>,
  // The outer pairs of the stems that have been chosen, but not yet followed inward.
  pending: List<Pair> = [],
}

pub fn best_partners(
  strand: Strand,
  energies: EnergyTable,
  ban: Ban,
  tables: Tables,
) -> List<Size?> {
  var trace = Trace { strand, energies, ban, tables, partners: List.filled(strand.size(), none) }
  trace.choose_exterior()
  while trace.pending.pop() is some(outer) { trace.follow_stem(outer) }
  trace.partners
}

fn Trace.stem_energy(self, first: Int, last: Int) -> Int { @tables.stems[first][last] }

fn Trace.choose_exterior(edit self) {
  var first = 0
  while first < @strand.size() {
    if @exterior_partner(first) is some(last) {
      @pending.push(Pair { first, last })
      first = last
    }

    first += 1
  }
}

fn Trace.exterior_partner(self, first: Size) -> Size? {
  exterior = @tables.exterior
  for last in reverse first + 1..@strand.size() {
    if @stem_energy(first, last) + exterior[last + 1] == exterior[first] { return last }
  }

  none
}

fn Trace.follow_stem(edit self, outer: Pair) {
  var first = outer.first, last = outer.last, energy = @stem_energy(first, last)
  var must_stop_short = false
  loop {
    @partners[first] = last
    @partners[last] = first

    kind = @strand.pairing(first, last) else panic("a cell with a real energy is a pair")
    if @ban is :whole_stem(stem) and stem.outer == (Pair { first, last }) { must_stop_short = true }
    inner_energy: Int = if must_stop_short {
      @tables.cut_short[first + 1]
    } else {
      @stem_energy(first + 1, last - 1)
    }

    if @strand.pairing(first + 1, last - 1) is some(inner)
        and inner_energy + @energies.extending(kind, inner) == energy {
      (first, last, energy) = (first + 1, last - 1, inner_energy)
    } else {
      @choose_loop(Pair { first, last }, energy - 2 * @energies.ending(kind))
      return
    }
  }
}

// Finds the stems inside `closing` that make up this energy. If there are none, it's a hairpin.
fn Trace.choose_loop(edit self, closing: Pair, energy: Int) {
  multiloop = @energies.multiloop + 2 * @energies.multiloop_stem
  for first in closing.first + 1..closing.last {
    before = first - closing.first - 1
    for last in reverse first + min_hairpin + 1..closing.last {
      after = closing.last - last - 1
      rest = energy - @stem_energy(first, last)
      branches = rest - multiloop - before * @energies.multiloop_base
      if branches == @tables.branches[last + 1][closing.last] {
        @pending.push(Pair { first, last })
        @choose_branches(last + 1, closing.last)
        return
      }

      if before + after > 0 and rest == @energies.two_sided(before, after) {
        @pending.push(Pair { first, last })
        return
      }
    }
  }
}

// Finds the rest of a multiloop's stems, of which there's at least one.
fn Trace.choose_branches(edit self, from: Size, to: Size) {
  var start = from
  loop {
    (stem, has_more) = @first_branch(start, to)
    @pending.push(stem)
    if not has_more { return }
    start = stem.last + 1
  }
}

// Returns the first stem in `from..to`, and whether another follows it.
fn Trace.first_branch(self, from: Size, to: Size) -> (Pair, Bool) {
  energy = Int(@tables.branches[from][to]) - @energies.multiloop_stem
  for first in from..to {
    for last in reverse first + min_hairpin + 1..to {
      rest = energy - (first - from) * @energies.multiloop_base - @stem_energy(first, last)
      if rest == @tables.branches[last + 1][to] { return (Pair { first, last }, true) }
      if rest == (to - last - 1) * @energies.multiloop_base { return (Pair { first, last }, false) }
    }
  }

  panic("a cell with a real energy has a stem that explains it")
}
