// Shows that the best of the marks' breakers is the best fold that doesn't match, and which
// marks have a breaker.

part of appraisal

spec fn outranks(fold: Fold, other: Fold) -> Bool {
  fold.energy < other.energy
    or (fold.energy == other.energy and wins_tie(fold.partners, other.partners))
}

// Whether this is one of the first `count` breakers, and none of them outranks it.
spec fn leads(rival: Fold?, marks: [MarkJudgment], count: Int) -> Bool {
  (rival is none or any at in 0..min(count, marks.size) { marks[at].breaker == rival })
    and every at in 0..min(count, marks.size) {
      if marks[at].breaker is some(other) { rival is some(fold) and not outranks(other, fold) }
    }
}

// Of two folds that differ, one wins the tie. So what wins over one fold wins over any that
// doesn't.
proof fn tie_is_won_over_one(winner: [Size?], loser: [Size?], other: [Size?]) {
  require winner.size == loser.size, other.size == loser.size, wins_tie(winner, loser)
  claim wins_tie(winner, other) or wins_tie(other, loser)
}

proof fn best_breaker_is_the_rival(
  strand: Strand,
  energies: EnergyTable,
  design: Design,
  marks: [MarkJudgment],
  rival: Fold?,
) {
  spec listed = marks.map(judgment => judgment.mark)

  require design.is_possible(strand), design.is_listed_by(listed), leads(rival, marks, marks.size)
  require every judgment in marks { has_best_breaker(strand, energies, judgment) }

  claim is_rival(strand, energies, design, rival)

  prove every at, judgment in marks { listed[at] == judgment.mark }
  if rival is some(fold) {
    matching_breaks_no_mark(strand, design, listed, fold.partners)
  }

  prove every other: List<Size?> {
    if is_fold(strand, other) and not matches(other, design) {
      rival is some(fold) and beats(strand, energies, fold, other)
    }
  } by {
    matching_breaks_no_mark(strand, design, listed, other)
    if marks.first_where(judgment => breaks(other, judgment.mark)) is some(judgment) {
      if judgment.breaker is some(breaker) and rival is some(fold) {
        prove beats(strand, energies, breaker, other) and not outranks(breaker, fold)
        if wins_tie(other, fold.partners) {
          tie_is_won_over_one(other, fold.partners, breaker.partners)
        }
      }
    }
  }
}

// Some fold breaks a dot just when its base may pair, since that one pair is a fold.
proof fn dot_breaks_if_it_may_pair(strand: Strand, mark: Mark) {
  require mark.lies_in(strand.size())
  claim if mark is :unpaired(at) {
    strand.has_possible_partner(at)
      == any other: List<Size?> { is_fold(strand, other) and breaks(other, mark) }
  }

  if mark is :unpaired(at) {
    prove every partner in 0..strand.size() {
      if model.may_pair(strand, at, partner) or model.may_pair(strand, partner, at) {
        any other: List<Size?> { is_fold(strand, other) and breaks(other, mark) }
      }
    } by {
      spec lone =
        List<Size?>.filled(strand.size(), none).with_item_at(at, partner).with_item_at(partner, at)
      prove is_fold(strand, lone) and breaks(lone, mark)
    }
  }
}
