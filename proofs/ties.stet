// Shows that the plan wins every tie.

part of recurrences

// A fold that ties with a cell makes a best choice there, and ties in the spans that it leaves.
proof fn tie_is_a_best_choice(filled: Filled, rival: Pairing, span: Span) {
  require filled.is_solved(), filled.is_tied_in(rival, span), span.has_stem(rival)

  spec choice = span.choice(rival)
  claim filled.is_best(span, choice) and filled.is_tied_in(rival, filled.inner(span, choice))
  claim if choice.has_more { filled.is_tied_in(rival, span.rest(choice)) }

  rival_is_allowed(filled, rival, span)
  split_at_stem(filled, rival, span)
  no_fold_is_lower(filled, rival, filled.inner(span, choice))
  if choice.has_more { no_fold_is_lower(filled, rival, span.rest(choice)) }
  prove filled.is_lowest(span, filled.value(span))
}

pub spec fn Filled.is_tied_in(self, rival: Pairing, span: Span) -> Bool {
  @is_rival_in(rival, span) and span.energy(rival) == @value(span)
}

// While the two folds agree, they make the same choices. Where they first differ, the plan's
// choice precedes the rival's.
pub proof fn plan_wins_at(filled: Filled, plan: Pairing, rival: Pairing, span: Span, at: Int) {
  require filled.is_followed(plan, span), filled.is_tied_in(rival, span), span.from <= at < span.to
  require every earlier in span.from..at { rival.partner(earlier) == plan.partner(earlier) }
  claim rival.partner(at) <= plan.partner(at)
  decreases max(span.to - span.from, 0)

  follow_pick(filled, plan, span)
  if span.has_stem(rival) {
    spec choice = span.choice(rival)
    split_at_stem(filled, rival, span)
    tie_is_a_best_choice(filled, rival, span)
    if filled.pick(span) is some(picked) and at > picked.first {
      if picked.has_more { follow_pick(filled, plan, span.rest(picked)) }
      if at < choice.last {
        plan_wins_at(filled, plan, rival, filled.inner(span, choice), at)
      } else if at > choice.last and choice.has_more {
        plan_wins_at(filled, plan, rival, span.rest(choice), at)
      }
    }
  } else {
    split_bare(filled, rival, span)
  }
}

pub proof fn plan_beats(filled: Filled, plan: Pairing, other: List<Size?>) {
  spec rival = Pairing { strand: filled.strand, energies: filled.energies, partners: other }
  spec (lowest, energy) = (filled.value(filled.whole()), rival.energy_before(other.size))

  require filled.is_followed(plan, filled.whole())
  require model.is_fold(filled.strand, other), obeys(other, filled.demand)

  claim lowest < energy or (lowest == energy and not model.wins_tie(other, plan.partners))

  no_fold_is_lower(filled, rival, filled.whole())
  prove every at in 0..other.size {
    if lowest == energy and model.agree_before(other, plan.partners, at) {
      rival.partner(at) <= plan.partner(at)
    }
  } by {
    plan_wins_at(filled, plan, rival, filled.whole(), at)
  }
}
