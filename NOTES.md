# Notes

## Open questions
None.

## Rules that must always hold
1. **The fold is a real one.** No pairs cross, no base has two partners, only bases that can pair
   do, and the bases that I kept unpaired stay unpaired. That goes for every fold that I'm shown.
2. **No fold that my table and restrictions allow is more stable** than the one that I'm given,
   however large its loops are.
3. **The stems and loops add up to the reported energy,** which is what my table gives that fold.
   They're the fold's own stems and loops, whole, and each has its own kind, size and energy.
4. **A stem is never called firm when a fold that lacks it comes within my margin.** A fold lacks
   a stem if it misses even one of its pairs, and one that's exactly at the margin is within it.
   A core is a shorter stem that's called firm, so this goes for cores too.
5. **A stem is only doubted for a reason:** I'm shown the fold within my margin that lacks it.
6. **The same question always gets the same answer,** even when folds tie.
7. **A question within the limits always gets an answer,** unless rule 8 or 16 refuses its table, or
   rule 13 its design.
8. **I never get a fold or a verdict from a table in which a stack differs from its twin,** whatever
   the sequence is. The twin is the same stack read from the other strand, as `stack[UA][CG]` is of
   `stack[GC][AU]`. My table is never repaired or reordered.
9. **A table is refused for that only when it's true:** the two entries that I'm shown are twins,
   and hold the two different energies that I'm shown.
10. **Neither my design nor any of its marks is called firm when a fold within my margin breaks it.**
    Whenever one isn't called firm, I'm shown such a fold. The margin counts from the best fold.
11. **The match really matches my design, and no fold that matches is more stable,** even if its
    energy is above 0. My design is called missed only when that match is beyond my margin.
12. **A design restricts nothing.** The best fold is the one that I'd get without it. The rival, and
    the fold that breaks each mark, are the most stable that there are, and win their ties by the
    usual rule. One is left out only if there's no such fold.
13. **A design is refused only for the first of these that's true,** and after every other refusal:
    it has a character other than `(`, `)`, `.` and `?`, its length isn't the sequence's, a bracket
    has no partner, or no fold could have one of its pairs.
14. **A core is an unbroken run of its own stem's pairs, is shorter than that stem, and is whole in
    the rival that I'm shown.** No fold within my margin lacks any of its pairs, no longer run of that
    stem is firm, and it's the outermost of equally long ones. A partly rivaled stem has one unless
    none of its pairs is firm, and no other stem does.
15. **A core changes no fold, energy, rival, verdict or refusal.**
16. **I never get a fold or a verdict from a table that breaks the rule for lists,** whatever the
    sequence is, and my table is never repaired. In a list of more than one entry, each entry for a
    size that no loop can have is 0: 0 to 2 for hairpins, 0 for bulges, and 0 and 1 for interior loops.

## Other rules
- When any base is kept unpaired, the second line of both of the small caller's reports says which,
  with the positions rising and each given once. With none, there's no such line.
- A dot on a base that can't pair, such as one that's kept unpaired, takes about as long as a `?`.
  It's still a mark, which is firm and has no breaker.
- Judging 1,000 random bases with the small caller's table takes only a few seconds, cores included.
