# Notes

## Rules that must always hold
1. **The fold is a real one.** No pairs cross, no base has two partners, only bases that can pair
   do, and the bases that I kept unpaired stay unpaired. That goes for every fold that I'm shown.
2. **No fold that my table and restrictions allow is more stable** than the one that I'm given,
   however large its loops are.
3. **The stems and loops add up to the reported energy,** which is what my table gives that fold.
   They're the fold's own stems and loops, whole, and each has its own kind, size and energy.
4. **Nothing is called firm when a fold within my margin lacks it or breaks it,** whether it's a
   stem, a core, my design or one of its marks. When a stem, my design or a mark isn't called firm,
   I'm shown such a fold. A fold lacks a stem or a core if it misses even one of its pairs. The
   margin counts from the best fold, and a fold that's exactly at the margin is within it.
   A partly rivaled stem has a core unless none of its pairs is firm, and no other stem has one. The
   core is the longest firm, unbroken run of that stem's own pairs, and the outermost of equally
   long ones. So it's shorter than the stem, and is whole in the rival that I'm shown.
5. **The same question always gets the same answer,** even when folds tie.
6. **A question within the limits always gets an answer,** unless rule 7 refuses its table, or rule
   10 its design.
7. **I never get a fold or a verdict from a table with unequal twins or a shifted list,** whatever
   the sequence is, and my table is never repaired or reordered.
   - A stack's twin is the same stack read from the other strand, as `stack[UA][CG]` is of
     `stack[GC][AU]`. A table is refused for its twins only when the two entries that I'm shown are
     twins, and hold the two different energies that I'm shown.
   - A list of more than one entry counts as shifted unless it has 0 for each size that no loop can
     have: 0 to 2 for hairpins, 0 for bulges, and 0 and 1 for interior loops.
8. **The match really matches my design, and no fold that matches is more stable,** even if its
   energy is above 0. My design is called missed only when that match is beyond my margin.
9. **A design restricts nothing.** The best fold is the one that I'd get without it. The rival, and
   the fold that breaks each mark, are the most stable that there are, and win their ties by the
   usual rule. One is left out only if there's no such fold.
10. **A design is refused only for the first of these that's true,** and after every other refusal:
    it has a character other than `(`, `)`, `.` and `?`, its length isn't the sequence's, a bracket
    has no partner, or no fold could have one of its pairs.

## Other rules
- When any base is kept unpaired, the second line of both of the small caller's reports says which,
  with the positions rising and each given once. With none, there's no such line.
- The small caller shows the sequence as it was typed, even in lower case or with T.
- Judging 1,000 random bases with the small caller's table takes only a few seconds, cores included.
