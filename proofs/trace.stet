// Shows that the traceback writes out the tables' plan, and that each of its searches succeeds.

part of traceback

spec fn Trace.filled(self) -> Filled {
  Filled { strand: @strand, energies: @energies, demand: @demand, tables: @tables }
}

// The partner that the whole strand's plan gives to `at`.
spec fn goal(filled: Filled, at: Int) -> Int { filled.planned(filled.whole(), at) }

// Whether the whole strand's plan has this span's.
spec fn is_planned(filled: Filled, span: Span) -> Bool {
  opaque
  filled.can_fold(span)
    and every at in span.from..span.to { goal(filled, at) == filled.planned(span, at) }
}

// The same, for the span and the pair around it.
spec fn is_planned_pair(filled: Filled, span: Span) -> Bool {
  is_planned(filled, span)
    and goal(filled, span.from - 1) == span.to
    and goal(filled, span.to) == span.from - 1
}

spec fn is_unpaired(filled: Filled, from: Int, to: Int) -> Bool {
  every at in from..to { goal(filled, at) == -1 }
}

spec fn enclosed_by(pair: Pair) -> Span {
  Span { kind: :enclosed, from: pair.first + 1, to: pair.last }
}

spec fn Trace.is_ready(self) -> Bool {
  @filled().can_fold(@filled().whole())
    and @tables.has_size(@strand.bases.size)
    and @gaps.is_for(@demand, @strand.bases.size)
}

// Whether all that's been written or is pending is in the plan.
spec fn Trace.is_on_plan(self) -> Bool {
  @is_ready()
    and @partners.size == @strand.bases.size
    and (every at in 0..@partners.size {
      @partners[at] is none or partner_in(@partners, at) == goal(@filled(), at)
    })
    and every pair in @pending { is_planned_pair(@filled(), enclosed_by(pair)) }
}

// Whether the base has its partner in the plan, or will get it from a pending stem.
spec fn Trace.covers(self, at: Int) -> Bool {
  partner_in(@partners, at) == goal(@filled(), at)
    or any pair in @pending { pair.first <= at <= pair.last }
}

// How many bases the pending stems span.
spec fn Trace.work_left(self) -> Int { @pending.sum(pair => max(pair.last + 1 - pair.first, 1)) }

// Whether `from..to` has been covered since `before`, and nothing has been lost.
spec fn Trace.has_advanced(self, before: Trace, from: Int, to: Int) -> Bool {
  @is_on_plan()
    and @work_left() <= before.work_left() + (to - from)
    and every at in 0..@partners.size {
      if before.covers(at) or from <= at < to { @covers(at) }
    }
}

// Follows the plan one choice further.
proof fn take_pick(filled: Filled, span: Span) {
  require is_planned(filled, span)
  claim filled.can_fold(span) and filled.allows(span)
  claim if filled.pick(span) is some(choice) {
    filled.offers(span, choice)
      and is_unpaired(filled, span.from, choice.first)
      and is_planned_pair(filled, filled.inner(span, choice))
      and if choice.has_more {
        is_planned(filled, span.rest(choice))
      } else {
        is_unpaired(filled, choice.last + 1, span.to)
      }
  } else {
    span.kind != :branches and is_unpaired(filled, span.from, span.to)
  }

  recurrences.pick_can_fold(filled, span)
}

// What the traceback's test of the pair (first, last) shows.
proof fn try_pair(filled: Filled, span: Span, first: Int, last: Int) {
  spec more = Choice { first, last, has_more: true }
  spec alone = Choice { first, last, has_more: false }

  require filled.can_fold(span),
    span.from <= first < last < span.to,
    filled.is_passed(span, first, last)

  claim if filled.total(span, more) == filled.value(span) {
    filled.pick(span) == more
  } else if span.kind != :exterior
      and filled.total(span, alone) == filled.value(span)
      and filled.demand.spares(last + 1, span.to) {
    filled.pick(span) == alone
  } else {
    filled.is_passed(span, first, last - 1)
  }

  // The pick is still to come, so the bases that have been passed are ones that it leaves unpaired.
  recurrences.pick_can_fold(filled, span)
  prove filled.demand.spares(span.from, first)
  if filled.total(span, alone) == filled.value(span) {
    recurrences.real_has_real_parts(filled, span, alone)
  }
}

// A stack is the first choice inside a pair, since it leaves no room for another stem.
proof fn try_stack(filled: Filled, span: Span) {
  spec stacked = Choice { first: span.from, last: span.to - 1, has_more: false }

  require filled.can_fold(span), span.is_in_pair()

  claim if filled.is_best(span, stacked) {
    filled.pick(span) == stacked
  } else {
    filled.is_passed(span, span.from, span.to - 2)
  }

  claim filled.total(span, stacked)
    == filled.cost(span, stacked) + filled.value(filled.inner(span, stacked))
}

spec fn exterior_from(filled: Filled, from: Int) -> Span {
  Span { kind: :exterior, from, to: filled.size() }
}

// If no stem begins at `first`, the plan is that of the bases after it.
proof fn skip_exterior_base(filled: Filled, first: Int) {
  spec (span, next) = (exterior_from(filled, first), exterior_from(filled, first + 1))

  require is_planned(filled, span), first < filled.size(), filled.is_passed(span, first, first)

  claim goal(filled, first) == -1 and is_planned(filled, next)

  prove filled.is_lowest(span, filled.value(span)) and filled.is_lowest(next, filled.value(next))
  prove filled.value(span) == filled.value(next)
  prove filled.pick(span) == filled.pick(next)
}
