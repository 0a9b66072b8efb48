# Notes

## Open questions
- **When does a fold "lack" a stem?** SPEC.md could mean that it misses one of the stem's pairs, or
  all of them. `firm` takes the cautious reading, and so is true under both: no fold within the
  margin misses even one pair. The other two verdicts tell the readings apart.
- **Is a fold that's exactly at the margin "within" it?** We say yes, so a tie is never firm, even
  with a margin of 0.
- **Should a partly rivaled stem say how much of it could be lost?** Today it's shown with its
  nearest rival, which may lack one end pair while another close fold lacks most of them. Judging
  each pair would tell, but takes a search for each pair in place of one or two for each stem.
- **Should she be warned of a close fold that only adds a stem?** It lacks none of hers, so today
  every verdict may be `firm`, or there may be no stems to judge. It could still cover bases that she
  needs free. The alternative is to report the nearest fold that differs at all.
- **Should a `stack` table be refused if it reads differently from the other strand?** In a measured
  one, `stack[GC][AU]` equals `stack[UA][CG]`, and so on. Today any table is taken as given. Checking
  that would catch most whose inner pairs are reversed, but would refuse some made-up ones too.

## Rules that must always hold
1. **The fold is a real one.** No pairs cross, no base has two partners, only bases that can pair
   do, and the bases that I kept unpaired stay unpaired. That goes for each rival too.
2. **No fold that my table and restrictions allow is more stable** than the one that I'm given,
   however large its loops are.
3. **The stems and loops add up to the reported energy,** which is what my table gives that fold.
   They're the fold's own stems and loops, whole, and each has its own kind, size and energy.
4. **A stem is never called firm when a fold that lacks it comes within my margin.**
5. **A stem is only doubted for a reason:** I'm shown the fold within my margin that lacks it.
6. **The same question always gets the same answer,** even when folds tie.
7. **A question within the limits always gets an answer.**
