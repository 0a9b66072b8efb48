// The plan is the fold that takes the first best choice in each span. This shows that it's a fold,
// has the tables' energy and obeys the demand. The traceback then only has to follow it.

part of recurrences

pub spec fn Filled.is_best(self, span: Span, choice: Choice) -> Bool {
  @offers(span, choice) and @total(span, choice) == @value(span)
}

// The earliest base comes first, then its farthest partner, and then a rest that has more stems.
pub spec fn Choice.precedes(self, other: Choice) -> Bool {
  if @first != other.first { return @first < other.first }
  if @last != other.last { return @last > other.last }
  @has_more and not other.has_more
}

// Whether no choice that precedes the pair (first, last) is a best one.
pub spec fn Filled.is_passed(self, span: Span, first: Int, last: Int) -> Bool {
  every choice: Choice {
    if choice.precedes(Choice { first, last, has_more: true }) { not @is_best(span, choice) }
  }
}

// The first best choice. If there's none, the span is left bare.
pub spec fn Filled.pick(self, span: Span) -> Choice? {
  opaque

  claim if result is some(picked) { @is_best(span, picked) }
  claim every choice: Choice {
    if @is_best(span, choice) { result is some(picked) and not choice.precedes(picked) }
  }

  @pick_from(span, span.from, span.to - 1)
}

spec fn Filled.pick_from(self, span: Span, first: Int, last: Int) -> Choice? {
  claim if result is some(picked) { @is_best(span, picked) }
  claim every choice: Choice {
    if @is_best(span, choice) and not choice.precedes(Choice { first, last, has_more: true }) {
      result is some(picked) and not choice.precedes(picked)
    }
  }

  decreases (max(span.to - first, 0), max(last - first, 0))

  if first >= span.to { return none }
  if last <= first { return @pick_from(span, first + 1, span.to - 1) }
  (more, alone) = (Choice { first, last, has_more: true }, Choice { first, last, has_more: false })
  if @is_best(span, more) { return more }
  if @is_best(span, alone) { return alone }
  @pick_from(span, first, last - 1)
}

// The partner that the span's plan gives to `at`, or -1.
pub spec fn Filled.planned(self, span: Span, at: Int) -> Int {
  decreases max(span.to - span.from, 0)

  choice = @pick(span) else return -1
  if at == choice.first { return choice.last }
  if at == choice.last { return choice.first }
  if choice.first < at < choice.last { return @planned(@inner(span, choice), at) }
  if at > choice.last and choice.has_more { @planned(span.rest(choice), at) } else { -1 }
}

// Whether the tables are solved, and have a real energy for the span.
pub spec fn Filled.can_fold(self, span: Span) -> Bool {
  @is_solved() and @demand.fits(@size()) and @size() <= 1000 and @has(span) and @is_real(span)
}

// A choice that explains a real energy is made of real ones, so its pair needs no test.
pub proof fn real_has_real_parts(filled: Filled, span: Span, choice: Choice) {
  require filled.can_fold(span), span.from <= choice.first < choice.last < span.to
  require filled.total(span, choice) == filled.value(span)

  spec inner = filled.inner(span, choice)
  spec rest = span.rest(choice)
  claim may_pair(filled.strand, choice.first, choice.last) and filled.can_fold(inner)
  claim if choice.has_more { filled.can_fold(rest) }

  prove filled.cost(span, choice)
    >= inner.reach() + (if choice.has_more { rest.reach() } else { 0 }) - span.reach()
}

pub proof fn pick_can_fold(filled: Filled, span: Span) {
  require filled.can_fold(span)
  claim filled.allows(span)
  claim if filled.pick(span) is some(choice) {
    filled.can_fold(filled.inner(span, choice))
      and if choice.has_more { filled.can_fold(span.rest(choice)) }
  } else {
    filled.may_be_bare(span) and filled.value(span) == filled.bare(span)
  }

  // The picked choice explains a real energy, so its parts are real too.
  if filled.pick(span) is some(choice) { real_has_real_parts(filled, span, choice) }
}

// Whether the fold has the span's plan.
pub spec fn Filled.is_followed(self, fold: Pairing, span: Span) -> Bool {
  opaque
  @can_fold(span) and every at in span.from..span.to { fold.partner(at) == @planned(span, at) }
}

proof fn follow_pick(filled: Filled, fold: Pairing, span: Span) {
  require filled.is_followed(fold, span)
  claim filled.can_fold(span) and filled.allows(span)
  claim if filled.pick(span) is some(choice) {
    fold.is_blank(span.from, choice.first)
      and fold.partner(choice.first) == choice.last
      and fold.partner(choice.last) == choice.first
      and filled.is_followed(fold, filled.inner(span, choice))
      and if choice.has_more {
        filled.is_followed(fold, span.rest(choice))
      } else {
        fold.is_blank(choice.last + 1, span.to)
      }
  } else {
    filled.may_be_bare(span) and fold.is_blank(span.from, span.to)
  }

  pick_can_fold(filled, span)
}

pub proof fn plan_is_sound(filled: Filled, fold: Pairing, span: Span) {
  require filled.is_followed(fold, span)
  claim model.is_closed(fold.partners, span.from, span.to)
  claim every at in span.from..span.to { model.is_sound_at(filled.strand, fold.partners, at) }
  decreases max(span.to - span.from, 0)

  follow_pick(filled, fold, span)
  if filled.pick(span) is some(choice) {
    plan_is_sound(filled, fold, filled.inner(span, choice))
    if choice.has_more { plan_is_sound(filled, fold, span.rest(choice)) }
  }
}

proof fn plan_makes_pick(filled: Filled, fold: Pairing, span: Span) {
  require filled.is_about(fold), filled.is_span_of(fold, span), filled.is_followed(fold, span)
  claim filled.pick(span) == if span.has_stem(fold) { some(span.choice(fold)) } else { none }

  follow_pick(filled, fold, span)
  if span.has_stem(fold) {
    spec choice = span.choice(fold)
    spec rest = span.rest(choice)
    split_at_stem(filled, fold, span)
    if filled.is_followed(fold, rest) { follow_pick(filled, fold, rest) }
    if choice.has_more and span.kind != :exterior { split_at_stem(filled, fold, rest) }
  } else {
    split_bare(filled, fold, span)
  }
}

pub proof fn plan_has_the_energy(filled: Filled, fold: Pairing, span: Span) {
  require filled.is_about(fold), filled.is_span_of(fold, span), filled.is_followed(fold, span)
  claim span.energy(fold) == filled.value(span)
  decreases max(span.to - span.from, 0)

  follow_pick(filled, fold, span)
  plan_makes_pick(filled, fold, span)
  if span.has_stem(fold) {
    spec choice = span.choice(fold)
    split_at_stem(filled, fold, span)
    plan_has_the_energy(filled, fold, filled.inner(span, choice))
    if choice.has_more { plan_has_the_energy(filled, fold, span.rest(choice)) }
  } else {
    split_bare(filled, fold, span)
  }
}

// Whether the partner that the fold gives to `at`, or the lack of one, is no reason to reject it.
pub spec fn Filled.obeys_at(self, fold: Pairing, at: Int) -> Bool {
  other = fold.partner(at)
  if @demand is :lacking_some(run) {
    at != run.outer.first or not has_pairs_from(fold.partners, run, at)
  } else if other == -1 {
    not @demand.needs(at)
  } else {
    not @demand.forbids(min(at, other), max(at, other))
  }
}

pub proof fn plan_obeys_the_demand(filled: Filled, fold: Pairing, span: Span) {
  require filled.is_followed(fold, span)
  claim filled.stops_short(fold, span)
  claim every at in span.from..span.to { filled.obeys_at(fold, at) }
  decreases max(span.to - span.from, 0)

  follow_pick(filled, fold, span)
  if filled.pick(span) is some(choice) {
    plan_obeys_the_demand(filled, fold, filled.inner(span, choice))
    if choice.has_more {
      follow_pick(filled, fold, span.rest(choice))
      plan_obeys_the_demand(filled, fold, span.rest(choice))
    }
  }
}

pub proof fn plan_is_a_best_fold(filled: Filled, fold: Pairing) {
  require filled.is_followed(fold, filled.whole()), fold.partners.size == filled.size()
  require identical(fold.strand, filled.strand), identical(fold.energies, filled.energies)
  claim filled.is_rival_in(fold, filled.whole()) and model.is_fold(fold.strand, fold.partners)
  claim fold.energy_before(filled.size()) == filled.value(filled.whole())

  plan_is_sound(filled, fold, filled.whole())
  plan_has_the_energy(filled, fold, filled.whole())
  plan_obeys_the_demand(filled, fold, filled.whole())
}
