// The equations that the filled tables solve, for the proofs to refer to. None of this is built.
//
// Each cell stands for a span of the strand. A fold of the span either has no stem, or has a first
// one, which leaves two smaller spans: the one inside that pair, and the rest. The cell is the
// lowest total of all those choices.

part proofs/splits, proofs/plan, proofs/ties

import ./demand { Demand, obeys }
import ./energies { EnergyTable }
import ./model { Pairing, entry, may_pair }
import ./run { has_pairs_from }
import ./strand { Strand }
import ./tables { Row, Tables, impossible, reach }

// A question, and tables that may or may not answer it.
pub spec data Filled { strand: Strand, energies: EnergyTable, demand: Demand, tables: Tables }

pub spec type SpanKind =
  // It goes to the end of the strand, with no pair around it.
  | exterior
  // It's part of a multiloop, and has at least one stem.
  | branches
  // It's all that a pair encloses. That pair is charged too, as if its stem began there.
  | enclosed
  // The same, for a pair of a run that the fold has to lack some of, but has all of so far.
  | cut_short

pub spec data Span { kind: SpanKind, from: Int, to: Int }

// A span's first pair, and whether its rest is folded too, or left unpaired.
pub spec data Choice { first: Int, last: Int, has_more: Bool }

pub spec fn Filled.size(self) -> Int { @strand.bases.size }

pub spec fn Filled.whole(self) -> Span { Span { kind: :exterior, from: 0, to: @size() } }

pub spec fn Span.is_in_pair(self) -> Bool { @kind == :enclosed or @kind == :cut_short }

pub spec fn cell(rows: [Row], row: Int, at: Int) -> Int {
  if 0 <= row < rows.size { cell_in(rows[row], at) } else { impossible }
}

pub spec fn cell_in(row: Row, at: Int) -> Int {
  if 0 <= at < row.size { row[at] } else { impossible }
}

pub spec fn Filled.value(self, span: Span) -> Int {
  match span.kind {
    :exterior => cell_in(@tables.exterior, span.from)
    :branches => cell(@tables.branches, span.from, span.to)
    :enclosed => cell(@tables.stems, span.from - 1, span.to)
    :cut_short => cell_in(@tables.cut_short, span.from - 1)
  }
}

pub spec fn Filled.stem(self, choice: Choice) -> Int {
  cell(@tables.stems, choice.first, choice.last)
}

// Whether the stem around the span has to stop before the innermost pair of the demand's run.
pub spec fn Filled.must_stop_short(self, span: Span) -> Bool {
  span.kind == :cut_short
    or (span.kind == :enclosed
      and @demand is :lacking_some(run)
      and run.outer.first == span.from - 1
      and run.outer.last == span.to)
}

// Whether the span has a cell.
pub spec fn Filled.has(self, span: Span) -> Bool {
  0 <= span.from <= span.to <= @size() and match span.kind {
    :exterior => span.to == @size()
    :branches => true
    :enclosed => 0 < span.from and span.to < @size()
    :cut_short => @demand is :lacking_some(run) and run.has(span.from - 1, span.to)
  }
}

// Whether the strand and the demand allow the pair around the span, if there is one.
pub spec fn Filled.allows(self, span: Span) -> Bool {
  if not span.is_in_pair() { return true }
  may_pair(@strand, span.from - 1, span.to)
    and not @demand.forbids(span.from - 1, span.to)
    and not (@demand is :lacking_some(run) and @must_stop_short(span) and span.from == run.past())
}

// The exterior's rest is always folded, since that may leave it unpaired too.
pub spec fn Filled.has_room(self, span: Span, choice: Choice) -> Bool {
  span.from <= choice.first
    and choice.last < span.to
    and may_pair(@strand, choice.first, choice.last)
    and (choice.has_more or span.kind != :exterior)
}

// Whether the demand lets the choice leave the bases before its pair unpaired, and any after it.
pub spec fn Filled.offers(self, span: Span, choice: Choice) -> Bool {
  @has_room(span, choice)
    and @demand.spares(span.from, choice.first)
    and (choice.has_more or @demand.spares(choice.last + 1, span.to))
}

// Whether the span may have no stem. A multiloop's branches can't do without one.
pub spec fn Filled.may_be_bare(self, span: Span) -> Bool {
  span.kind != :branches and @demand.spares(span.from, span.to)
}

pub spec fn Span.is_stacked(self, choice: Choice) -> Bool {
  @is_in_pair() and choice.first == @from and choice.last == @to - 1 and not choice.has_more
}

pub spec fn Filled.inner(self, span: Span, choice: Choice) -> Span {
  is_cut = span.is_stacked(choice) and @must_stop_short(span)
  Span {
    kind: if is_cut { :cut_short } else { :enclosed },
    from: choice.first + 1,
    to: choice.last,
  }
}

pub spec fn Span.rest(self, choice: Choice) -> Span {
  Span {
    kind: if @kind == :exterior { :exterior } else { :branches },
    from: choice.last + 1,
    to: @to,
  }
}

pub spec fn Filled.kind(self, first: Int, last: Int) -> Int {
  max(model.kind_index(@strand, first, last), 0)
}

pub spec fn Filled.end(self, first: Int, last: Int) -> Int {
  @energies.stem_end[@kind(first, last)]
}

// The energy of a span with no stem.
pub spec fn Filled.bare(self, span: Span) -> Int {
  if not span.is_in_pair() { return 0 }
  2 * @end(span.from - 1, span.to) + entry(@energies.hairpin, span.to - span.from)
}

pub spec fn two_sided(energies: EnergyTable, before: Int, after: Int) -> Int {
  if before == 0 or after == 0 { return entry(energies.bulge, before + after) }
  entry(energies.interior, before + after)
    + entry(energies.asymmetry, max(before - after, after - before))
}

// What a choice costs, apart from the two spans that it leaves.
pub spec fn Filled.cost(self, span: Span, choice: Choice) -> Int {
  if span.kind == :exterior { return 0 }

  (before, after) = (choice.first - span.from, span.to - choice.last - 1)
  branch = @energies.multiloop_stem + before * @energies.multiloop_base
  if span.kind == :branches {
    return branch + if choice.has_more { 0 } else { after * @energies.multiloop_base }
  }

  end = @end(span.from - 1, span.to)
  if span.is_stacked(choice) {
    stack = @energies.stack[@kind(span.from - 1, span.to)][@kind(choice.first, choice.last)]
    return stack + end - @end(choice.first, choice.last)
  }

  if choice.has_more {
    return 2 * end + @energies.multiloop + @energies.multiloop_stem + branch
  }

  2 * end + two_sided(@energies, before, after)
}

pub spec fn Filled.total(self, span: Span, choice: Choice) -> Int {
  opaque
  rest = if choice.has_more { @value(span.rest(choice)) } else { 0 }
  @cost(span, choice) + @value(@inner(span, choice)) + rest
}

// The row of its table that has the span's cell.
pub spec fn Span.row(self) -> Int {
  if @is_in_pair() { @from - 1 } else { @from }
}

pub spec fn Span.reach(self) -> Int { reach(@row(), @to) }

// Whether the cell is too low to have come from an impossible one.
pub spec fn Filled.is_real(self, span: Span) -> Bool { @value(span) < impossible - span.reach() }

// Whether no choice is below this energy.
pub spec fn Filled.is_floor(self, span: Span, energy: Int) -> Bool {
  (not @may_be_bare(span) or energy <= @bare(span)) and every choice: Choice {
    if @offers(span, choice) { energy <= @total(span, choice) }
  }
}

// Whether some choice has this energy.
pub spec fn Filled.is_reached(self, span: Span, energy: Int) -> Bool {
  (@may_be_bare(span) and energy == @bare(span))
    or any choice: Choice { @offers(span, choice) and energy == @total(span, choice) }
}

// Whether this is the right energy for the span's cell.
pub spec fn Filled.is_lowest(self, span: Span, energy: Int) -> Bool {
  opaque
  energy >= -span.reach()
    and (if @allows(span) { @is_floor(span, energy) })
    and if energy < impossible - span.reach() { @allows(span) and @is_reached(span, energy) }
}

pub spec fn Filled.is_solved(self) -> Bool {
  opaque
  every span: Span {
    if @has(span) { @is_lowest(span, @value(span)) }
  }
}
