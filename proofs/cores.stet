// What the search for a core knows between its steps.

part of cores

// Whether these partners have every firm part of `whole`.
spec fn has_firm_runs(
  strand: Strand,
  energies: EnergyTable,
  limit: Int,
  whole: Run,
  partners: [Size?],
) -> Bool {
  partners.size == strand.size() and every part: Run {
    if part.is_part_of(whole) and is_firm(strand, energies, limit, part) {
      not lacks_some(partners, part)
    }
  }
}

// Whether the fold has this part of `whole`, and any other that it has is shorter, or is as long
// and lies farther in.
spec fn is_longest_part_in(part: Run, whole: Run, partners: [Size?]) -> Bool {
  is_part_in(part, whole, partners) and every other: Run {
    if is_part_in(other, whole, partners) { is_preferred(part, other) }
  }
}

spec fn is_part_in(part: Run, whole: Run, partners: [Size?]) -> Bool {
  part.is_part_of(whole) and not lacks_some(partners, part)
}
