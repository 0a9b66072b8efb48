fn read_design(text: Str, sequence: Str = "GGGGAAAACCCC", keep_unpaired: [Size] = []) -> Design {
  Design.parse(text, Strand.parse(sequence, keep_unpaired))
}

test "each pair and each dot is a mark, in order of its first position" {
  expect read_design(".(?(.??.)?).").marks() == [
    :unpaired(0),
    :pair(Pair { first: 1, last: 10 }),
    :pair(Pair { first: 3, last: 8 }),
    :unpaired(4),
    :unpaired(7),
    :unpaired(11),
  ]

  expect read_design("????????????").marks() == []
  expect read_design("", "").marks() == []
}

test "a wrong character is refused first, and then a wrong length" {
  expect read_design(each("((((xxxx))))", "((((x", "((((é", ")))) ")) fails :not_a_symbol(4)
  expect read_design("((((....)))") fails :wrong_length(Lengths { design: 11, sequence: 12 })
  expect read_design("") fails :wrong_length(Lengths { design: 0, sequence: 12 })
  expect read_design(".", "") fails :wrong_length(Lengths { design: 1, sequence: 0 })
}

test "the lowest bracket with no partner is refused, before any pair" {
  expect read_design("((((....))).") fails :unmatched_bracket(0)
  expect read_design(".(((....))))") fails :unmatched_bracket(11)
  expect read_design("().(((..)..(") fails :unmatched_bracket(3)
  expect read_design("().)).((....") fails :unmatched_bracket(3)
}

test "the earliest pair that no fold could have is refused, for its first reason" {
  expect read_design("(((((..)))))") fails :cannot_pair(Pair { first: 4, last: 7 })
  expect read_design("....(..)....", keep_unpaired: [4]) fails :cannot_pair(Pair {
    first: 4,
    last: 7,
  })

  expect read_design("((..))", "GGAACC") fails :too_close(Pair { first: 1, last: 4 })
  expect read_design("((..))", "GGAACC", [1]) fails :too_close(Pair { first: 1, last: 4 })
  expect read_design(each("((((....))))", "(((((..)))))"), keep_unpaired: [
    9, 10,
  ]) fails :kept_unpaired(Pair { first: 1, last: 10 })
  expect read_design("((((....))))", keep_unpaired: [2]) fails :kept_unpaired(Pair {
    first: 2,
    last: 9,
  })

  expect read_design("(...)", "GAAAU", [1, 2, 3]) succeeds
}
