// Every fold makes one of the choices in each of its spans, so none is below the tables.

part of recurrences

pub spec fn Filled.is_about(self, fold: Pairing) -> Bool {
  @demand.fits(@size())
    and fold.is_valid()
    and identical(fold.strand, @strand)
    and identical(fold.energies, @energies)
}

// Whether the fold has a span of this kind there.
pub spec fn Filled.is_span_of(self, fold: Pairing, span: Span) -> Bool {
  @has(span)
    and if span.is_in_pair() {
      fold.opens(span.from - 1) and fold.partner(span.from - 1) == span.to
    } else {
      fold.is_span(span.from, span.to) and (span.kind == :exterior or span.has_stem(fold))
    }
}

// Whether the fold lacks a later pair of the demand's run, if the span calls for that.
pub spec fn Filled.stops_short(self, fold: Pairing, span: Span) -> Bool {
  if @demand is :lacking_some(run) and @must_stop_short(span) {
    not has_pairs_from(fold.partners, run, span.from)
  } else {
    true
  }
}

pub spec fn Span.has_stem(self, fold: Pairing) -> Bool {
  model.stem_count(fold.partners, @from, @to) > 0
}

pub spec fn Span.energy(self, fold: Pairing) -> Int {
  match @kind {
    :exterior => fold.energy_in(@from, @to)
    :branches => fold.branch_energy(@from, @to)
    :enclosed | :cut_short => fold.stem_energy(@from - 1)
  }
}

// The choice that the fold makes in a span that has a stem.
pub spec fn Span.choice(self, fold: Pairing) -> Choice {
  first = @from + model.leading_count(fold.partners, @from, @to)
  last = fold.partner(first)
  has_more = @kind == :exterior or model.stem_count(fold.partners, last + 1, @to) > 0
  Choice { first, last, has_more }
}

pub proof fn split_bare(filled: Filled, fold: Pairing, span: Span) {
  require filled.is_about(fold), filled.is_span_of(fold, span), not span.has_stem(fold)
  claim span.kind != :branches and span.energy(fold) == filled.bare(span)
  claim fold.is_blank(span.from, span.to)

  model.span_with_no_stem(fold, span.from, span.to)
}

pub proof fn split_at_stem(filled: Filled, fold: Pairing, span: Span) {
  require filled.is_about(fold), filled.is_span_of(fold, span), span.has_stem(fold)

  spec choice = span.choice(fold)
  spec inner = filled.inner(span, choice)
  spec rest = span.rest(choice)
  claim filled.has_room(span, choice) and fold.is_blank(span.from, choice.first)
  claim fold.partner(choice.last) == choice.first
  claim if filled.allows(span) { filled.is_span_of(fold, inner) }
  claim if choice.has_more {
    filled.is_span_of(fold, rest)
  } else {
    fold.is_blank(rest.from, rest.to)
  }

  claim span.energy(fold)
    == filled.cost(span, choice)
      + inner.energy(fold)
      + if choice.has_more { rest.energy(fold) } else { 0 }

  if span.is_in_pair() { model.inside_is_span(fold, span.from - 1) }
  if not span.is_in_pair() or not fold.is_stacked_in(span.from) {
    model.span_with_a_stem(fold, span.from, span.to)
    if not choice.has_more { model.span_with_no_stem(fold, rest.from, rest.to) }
    prove not span.is_stacked(choice)
  }
}

// Whether the fold obeys the demand, and has this span.
pub spec fn Filled.is_rival_in(self, fold: Pairing, span: Span) -> Bool {
  @is_about(fold)
    and obeys(fold.partners, @demand)
    and @is_span_of(fold, span)
    and (span.kind != :cut_short or @stops_short(fold, span))
}

pub proof fn rival_is_allowed(filled: Filled, fold: Pairing, span: Span) {
  require filled.is_rival_in(fold, span)
  claim filled.allows(span) and filled.stops_short(fold, span)
  claim if span.has_stem(fold) {
    filled.offers(span, span.choice(fold))
  } else {
    filled.may_be_bare(span)
  }

  if span.has_stem(fold) {
    split_at_stem(filled, fold, span)
  } else {
    split_bare(filled, fold, span)
  }
}

pub proof fn no_fold_is_lower(filled: Filled, fold: Pairing, span: Span) {
  require filled.is_solved(), filled.is_rival_in(fold, span)
  claim filled.value(span) <= span.energy(fold)
  decreases max(span.to - span.from, 0)

  rival_is_allowed(filled, fold, span)
  if span.has_stem(fold) {
    spec choice = span.choice(fold)
    split_at_stem(filled, fold, span)
    no_fold_is_lower(filled, fold, filled.inner(span, choice))
    if choice.has_more { no_fold_is_lower(filled, fold, span.rest(choice)) }
    prove filled.value(span) <= filled.total(span, choice)
  } else {
    split_bare(filled, fold, span)
  }
}

// No fold is high enough to be taken for an impossible one.
pub proof fn no_fold_is_out_of_reach(filled: Filled, fold: Pairing, span: Span) {
  require filled.is_rival_in(fold, span)
  claim span.energy(fold) <= 400_000 * (span.to - span.row())
  decreases max(span.to - span.from, 0)

  if span.has_stem(fold) {
    spec choice = span.choice(fold)
    spec unpaired = choice.first
      - span.from
      + if choice.has_more { 0 } else { span.to - choice.last - 1 }
    split_at_stem(filled, fold, span)
    no_fold_is_out_of_reach(filled, fold, filled.inner(span, choice))
    if choice.has_more { no_fold_is_out_of_reach(filled, fold, span.rest(choice)) }

    // The choice itself costs at most four entries for each base that it accounts for.
    prove filled.cost(span, choice) <= 400_000 * (unpaired + 1 + span.from - span.row())
  } else {
    split_bare(filled, fold, span)
  }
}

pub proof fn rival_makes_it_real(filled: Filled, other: List<Size?>) {
  spec rival = Pairing { strand: filled.strand, energies: filled.energies, partners: other }

  require filled.is_solved(), filled.demand.fits(filled.size()), filled.size() <= 1000
  require model.is_fold(filled.strand, other), obeys(other, filled.demand)

  claim filled.is_real(filled.whole())

  no_fold_is_lower(filled, rival, filled.whole())
  no_fold_is_out_of_reach(filled, rival, filled.whole())
}
