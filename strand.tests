test "letters are read in either case, and T as U" {
  expect Strand.parse("ACGUTacgut", []).bases == [:a, :c, :g, :u, :u, :a, :c, :g, :u, :u]
}

test "any other character is refused at its position" {
  other = each("N", " ", "\n", "-", "é")
  expect Strand.parse("AC{other}G", []) fails :not_a_base(2)
}

test "the longest sequence is accepted, and one more base is refused" {
  expect Strand.parse("A".repeat(1000), []).size() == 1000
  expect Strand.parse("A".repeat(1001), []) fails :too_long(1001)
}

test "a restriction past the end is refused" {
  expect Strand.parse("ACGU", [3]) succeeds
  expect Strand.parse("ACGU", [0, 4]) fails :no_such_position(4)
  expect Strand.parse("", [0]) fails :no_such_position(0)
}

test "a wrong character is refused first, then the length, and then the first restriction given" {
  expect Strand.parse("A".repeat(1000) + "N", []) fails :not_a_base(1000)
  expect Strand.parse("A".repeat(1001), [2000]) fails :too_long(1001)
  expect Strand.parse("ACGU", [9, 4]) fails :no_such_position(9)
}

test "only AU, GC and GU pair, either way round" {
  first = each("A", "C", "G", "U")
  last = each("A", "C", "G", "U")
  kind = Strand.parse("{first}AAA{last}", []).pairing(0, 4)
  expect kind == PairKind.from_name("{first}{last}".lower_ascii())
}

test "a pair needs three bases between its own" {
  strand = Strand.parse("GGAACC", [])
  expect strand.pairing(0, 4) == :gc
  expect strand.pairing(1, 4) is none
  expect strand.pairing(4, 0) is none
}

test "restrictions may come in any order, and repeat" {
  strand = Strand.parse("GGAAACC", [6, 0, 6])
  expect strand.pairing(0, 5) is none and strand.pairing(1, 6) is none
  expect strand.pairing(1, 5) == :gc
}
