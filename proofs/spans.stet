// How a fold's energy splits over the spans of its strand. Nothing here is about the tables.

part of model

pub spec fn Pairing.size(self) -> Int { @strand.bases.size }

pub spec fn Pairing.is_valid(self) -> Bool {
  opaque
  is_fold(@strand, @partners)
}

pub spec fn Pairing.opens(self, first: Int) -> Bool { @partner(first) > first >= 0 }

pub spec fn Pairing.energy_in(self, from: Int, to: Int) -> Int {
  @energy_before(to) - @energy_before(from)
}

// The energy of the pair at `first` and all that it encloses, if a stem began there.
pub spec fn Pairing.stem_energy(self, first: Int) -> Int {
  opaque
  @end(first) + @inward(first) + @energy_in(first + 1, @partner(first))
}

// The energy of `from..to` as part of a multiloop.
pub spec fn Pairing.branch_energy(self, from: Int, to: Int) -> Int {
  opaque
  @energy_in(from, to)
    + stem_count(@partners, from, to) * @energies.multiloop_stem
    + unpaired_count(@partners, from, to) * @energies.multiloop_base
}

// Whether `from..to` is a stretch of one loop, with whole stems on it.
pub spec fn Pairing.is_span(self, from: Int, to: Int) -> Bool {
  opaque
  0 <= from <= to <= @size() and is_closed(@partners, from, to) and not @is_stacked_in(from)
}

pub spec fn Pairing.is_blank(self, from: Int, to: Int) -> Bool {
  every at in from..to { @partner(at) == -1 }
}

pub proof fn inside_is_span(fold: Pairing, first: Int) {
  require fold.is_valid(), fold.opens(first)

  spec last = fold.partner(first)
  claim may_pair(fold.strand, first, last) and fold.partner(last) == first
  claim fold.is_stacked_in(first + 1) or fold.is_span(first + 1, last)
  claim if fold.is_stacked_in(first + 1) {
    may_pair(fold.strand, first + 1, last - 1)
      and fold.partner(last - 1) == first + 1
      and fold.energy_in(first + 1, last) == fold.stem_energy(first + 1) - fold.end(first + 1)
  }
}

pub proof fn span_with_no_stem(fold: Pairing, from: Int, to: Int) {
  require fold.is_valid(), fold.is_span(from, to), stem_count(fold.partners, from, to) == 0
  claim unpaired_count(fold.partners, from, to) == to - from and fold.energy_in(from, to) == 0
  claim fold.branch_energy(from, to) == (to - from) * fold.energies.multiloop_base
  claim fold.is_blank(from, to)
  decreases max(to - from, 0)

  if from < to { span_with_no_stem(fold, from + 1, to) }
}

// A span with a stem is some unpaired bases, its first stem, and then another span.
pub proof fn span_with_a_stem(fold: Pairing, from: Int, to: Int) {
  require fold.is_valid(), fold.is_span(from, to), stem_count(fold.partners, from, to) > 0

  spec first = from + leading_count(fold.partners, from, to)
  spec next = fold.partner(first) + 1
  claim may_pair(fold.strand, first, next - 1) and fold.partner(next - 1) == first
  claim next <= to and fold.is_blank(from, first) and fold.is_span(next, to)
  claim stem_count(fold.partners, from, to) == 1 + stem_count(fold.partners, next, to)
  claim unpaired_count(fold.partners, from, to)
    == first - from + unpaired_count(fold.partners, next, to)
  claim fold.energy_in(from, to) == fold.stem_energy(first) + fold.energy_in(next, to)

  decreases max(to - from, 0)

  if not fold.opens(from) { span_with_a_stem(fold, from + 1, to) }
}
