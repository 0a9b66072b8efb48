// Shows that three ways of saying that a fold matches agree: by its bases, its marks and its text.

part of design

// The mark that a marked base belongs to.
spec fn Design.mark_at(self, at: Size) -> Mark {
  other = @partners.get(at) else none
  if other is some(partner) {
    :pair(Pair { first: min(at, partner), last: max(at, partner) })
  } else {
    :unpaired(at)
  }
}

pub proof fn matching_breaks_no_mark(
  strand: Strand,
  design: Design,
  marks: [Mark],
  partners: [Size?],
) {
  require design.is_possible(strand), design.is_listed_by(marks), model.is_fold(strand, partners)
  claim matches(partners, design) == every mark in marks { not breaks(partners, mark) }

  prove every at in 0..design.partners.size {
    if not design.accepts(at, partner_in(partners, at)) {
      design.has(design.mark_at(at)) and breaks(partners, design.mark_at(at))
    }
  }
}

pub proof fn matching_follows_the_text(
  strand: Strand,
  design: Design,
  text: [u8],
  partners: [Size?],
) {
  require is_read_from(design, text),
    notation.is_well_formed(text, strand),
    model.is_fold(strand, partners)
  claim matches(partners, design) == notation.is_followed(text, partners)
}
