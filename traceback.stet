// Reads the pairs of a best fold back out of the filled tables.
//
// Every choice is tried from the 5' end, with the farthest partner first and "unpaired" last. That
// order is what breaks ties. It also means that a search ends before it would step over a base that
// has to pair, so only the bases after a loop's last stem are tested for that.

part proofs/trace

import ./demand { Demand }
import ./energies { EnergyTable }
import ./gaps { Gaps }
import ./model { Pairing, partner_in }
import ./recurrences { Choice, Filled, Span }
import ./strand { Pair, Strand, min_hairpin }
import ./tables { Tables }

type Trace {
  strand: read Strand,
  energies: read EnergyTable,
  demand: Demand,
  gaps: Gaps,
  tables: read Tables,
  partners: List<Size?>,
  // The outer pairs of the stems that have been chosen, but not yet followed inward.
  pending: List<Pair> = [],
}

pub fn best_partners(
  strand: Strand,
  energies: EnergyTable,
  demand: Demand,
  tables: Tables,
) -> List<Size?> {
  spec filled = Filled { strand, energies, demand, tables }
  proved require filled.can_fold(filled.whole()), tables.has_size(strand.size())
  claim never panics
  claim terminates
  claim result.size == strand.size()
  claim filled.is_followed(Pairing { strand, energies, partners: result }, filled.whole())

  gaps = Gaps.under(demand, strand.size())
  var trace = Trace {
    strand,
    energies,
    demand,
    gaps,
    tables,
    partners: List.filled(strand.size(), none),
  }

  trace.choose_exterior()
  while trace.pending.pop() is some(outer) {
    invariant trace.is_on_plan() and identical(trace.filled(), filled)
    invariant every at in 0..strand.size() { trace.covers(at) }
    decreases trace.work_left()

    trace.follow_stem(outer)
  }

  trace.partners
}

fn Trace.stem_energy(self, first: Int, last: Int) -> Int { @tables.stems[first][last] }

fn Trace.choose_exterior(edit self) {
  proved require @is_on_plan()
  claim never panics
  claim @has_advanced(old self, 0, @strand.size())

  var first = 0
  while first < @strand.size() {
    invariant @has_advanced(old self, 0, first)
      and is_planned(@filled(), exterior_from(@filled(), first))

    proof take_pick(@filled(), exterior_from(@filled(), first))
    if @exterior_partner(first) is some(last) {
      @pending.push(Pair { first, last })
      first = last
    }

    first += 1
  }
}

fn Trace.exterior_partner(self, first: Size) -> Size? {
  spec span = exterior_from(@filled(), first)
  proved require @is_ready(), first < @strand.size(), is_planned(@filled(), span)
  claim never panics
  claim if result is some(last) {
    @filled().pick(span) == Choice { first, last, has_more: true }
  } else {
    goal(@filled(), first) == -1 and is_planned(@filled(), exterior_from(@filled(), first + 1))
  }

  exterior = @tables.exterior
  for last in reverse first + 1..@strand.size() {
    proof try_pair(@filled(), span, first, last)
    if @stem_energy(first, last) + exterior[last + 1] == exterior[first] { return last }
  }

  proof skip_exterior_base(@filled(), first)
  none
}

fn Trace.follow_stem(edit self, outer: Pair) {
  proved require @is_on_plan(), is_planned_pair(@filled(), enclosed_by(outer))
  claim never panics
  claim @has_advanced(old self, outer.first, outer.last + 1)
  claim @work_left() < (old self).work_left() + outer.last + 1 - outer.first

  var first = outer.first, last = outer.last, energy = @stem_energy(first, last)
  var must_stop_short = false
  loop {
    spec span = Span {
      kind: if must_stop_short { :cut_short } else { :enclosed },
      from: first + 1,
      to: last,
    }

    invariant @is_on_plan()
      and @pending == old @pending
      and outer.first <= first < last <= outer.last
    invariant is_planned_pair(@filled(), span) and energy == @filled().value(span)
    invariant every at in 0..@partners.size {
      if (old self).covers(at) or outer.first <= at < first or last < at <= outer.last {
        @covers(at)
      }
    }

    decreases last - first

    proof take_pick(@filled(), span)
    proof try_stack(@filled(), span)
    @partners[first] = last
    @partners[last] = first

    kind = @strand.pairing(first, last) else panic("a cell with a real energy is a pair")
    if @demand is :lacking_some(run) and run.outer == (Pair { first, last }) {
      must_stop_short = true
    }

    inner_energy: Int = if must_stop_short {
      @tables.cut_short[first + 1]
    } else {
      @stem_energy(first + 1, last - 1)
    }

    if @strand.pairing(first + 1, last - 1) is some(inner)
        and inner_energy + @energies.extending(kind, inner) == energy {
      (first, last, energy) = (first + 1, last - 1, inner_energy)
    } else {
      @choose_loop(Pair { first, last }, energy - 2 * @energies.ending(kind), proof_only(span))
      return
    }
  }
}

// Finds the stems inside `closing` that make up this energy. If there are none, it's a hairpin.
fn Trace.choose_loop(edit self, closing: Pair, energy: Int, span: ProofOnly<Span>) {
  proved require @is_on_plan(), is_planned(@filled(), span), span.is_in_pair()
  proved require span.from == closing.first + 1, span.to == closing.last
  proved require energy == @filled().value(span) - 2 * @filled().end(closing.first, closing.last)
  proved require @filled().is_passed(span, span.from, span.to - 2)
  claim never panics
  claim @has_advanced(old self, span.from, span.to)

  proof take_pick(@filled(), span)
  multiloop = @energies.multiloop + 2 * @energies.multiloop_stem
  for first in closing.first + 1..closing.last {
    // No earlier choice has matched, so the next that does is the plan's.
    invariant @filled().is_passed(span, first, span.to - 1)

    before = first - closing.first - 1
    for last in reverse first + min_hairpin + 1..closing.last {
      proof try_pair(@filled(), span, first, last)
      after = closing.last - last - 1
      rest = energy - @stem_energy(first, last)
      branches = rest - multiloop - before * @energies.multiloop_base
      if branches == @tables.branches[last + 1][closing.last] {
        @pending.push(Pair { first, last })
        @choose_branches(last + 1, closing.last)
        return
      }

      if before + after > 0
          and rest == @energies.two_sided(before, after)
          and @gaps.allows(last + 1, closing.last) {
        @pending.push(Pair { first, last })
        return
      }
    }
  }
}

// Finds the rest of a multiloop's stems, of which there's at least one.
fn Trace.choose_branches(edit self, from: Size, to: Size) {
  proved require @is_on_plan(), is_planned(@filled(), Span { kind: :branches, from, to })
  claim never panics
  claim @has_advanced(old self, from, to)

  var start = from
  loop {
    spec span = Span { kind: :branches, from: start, to }

    invariant @has_advanced(old self, from, start) and is_planned(@filled(), span) and from <= start
    decreases max(to - start, 0)

    proof take_pick(@filled(), span)
    (stem, has_more) = @first_branch(start, to)
    @pending.push(stem)
    if not has_more { return }
    start = stem.last + 1
  }
}

// Returns the first stem in `from..to`, and whether another follows it.
fn Trace.first_branch(self, from: Size, to: Size) -> (Pair, Bool) {
  spec span = Span { kind: :branches, from, to }
  proved require @is_ready(), @filled().can_fold(span)
  claim never panics
  claim @filled().pick(span)
    == Choice { first: result.0.first, last: result.0.last, has_more: result.1 }

  proof recurrences.pick_can_fold(@filled(), span)
  energy = Int(@tables.branches[from][to]) - @energies.multiloop_stem
  for first in from..to {
    invariant @filled().is_passed(span, first, to - 1)

    for last in reverse first + min_hairpin + 1..to {
      invariant @filled().is_passed(span, first, last - 1)

      proof try_pair(@filled(), span, first, last)
      rest = energy - (first - from) * @energies.multiloop_base - @stem_energy(first, last)
      if rest == @tables.branches[last + 1][to] { return (Pair { first, last }, true) }
      if rest == (to - last - 1) * @energies.multiloop_base and @gaps.allows(last + 1, to) {
        return (Pair { first, last }, false)
      }
    }
  }

  panic("a cell with a real energy has a stem that explains it")
}
