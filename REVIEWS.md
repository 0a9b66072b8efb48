# Reviews

## 2027-01-06, at 4bfc8c8
**No bug found.** All energies here are made up, and are the small caller's unless it says otherwise.

### What I tried
I used the small caller, and Rust callers of my own on the crate from `stet build`.
- **An exhaustive search of my own,** on 100,000 questions of 0 to 24 bases. Every fold, tie, part,
  rival, verdict, core, match and mark agreed. The tables included ones that are all 0, full of ties
  or at ±100,000. Margins were at a close fold's energy, 1 under it, or `i64::MAX`.
- **1,000 bases:** random, repeats such as CAG and GU, tables that are all 0 or all ±100,000, and
  designs of up to 332 nested stems. The folds' parts were right when scored afresh. `analyze` took
  under 5 s, or up to 18 s with lists padded to 1,001 or a million entries, which changed no answer.
- **One change at a time,** on 400 sequences of 30 to 199 bases: keeping the unpaired bases unpaired,
  mirroring the sequence and table, and checking the stems and cores as a design. All agreed.
- **The crate:** 12 callers at once, and limits of 1, 3 and 64 threads, gave the same answer. Too little
  memory or stack (32 KB) gave a clean error. 200 calls that were stopped by a time limit each ended
  within 17 ms of it, memory didn't grow, and a later call was right.
- **Odd input:** empty, mixed case, T, a newline, non-ASCII, 1,001 bases, repeated and huge positions,
  energies out of range, an empty list and bad designs. The ticket's six cases are right too.

### Gaps for the owner to decide
1. **Many stems that fray get no core.** This is the open question in NOTES.md. GGCACAAAAGUGCC at a
   margin of 300 gets none, and "may lose a few of its pairs, or most", though checking it as a design
   shows that 1-12 of length 3 is firm. In 3,000 random sequences of 16 to 80 bases at a margin of 200,
   465 of 1,036 partly rivaled stems had no core, and each of them had a firm pair. No false core is
   given, but someone who's screening may drop a good sequence. Should a shorter core be given?
2. **A loop list that's copied from its first real size is silently shifted.** README.md says that lists
   start at size 0, but the smallest hairpin has 3 bases. With the table in its example, GGACAAAAGUCC
   at a margin of 100 is firm at -270. With `hairpin: vec![540, 480, 650]`, which leaves out the three
   unused entries, it's rivaled at -100. Should a table say which size each list starts at?
3. **Some miscopied stacks pass the check of twins,** as README.md warns. Set `stack[GC][CG]` to -400
   and `stack[CG][GC]` to -100, and CGGAAAACCG has no pairs. Swap that table's rows and columns, and it
   has a hairpin at -180 that's firm at a margin of 100. The ticket for twins accepted that, but didn't
   mention mistakes in an entry that's its own twin. With `stack[GC][CG]` at 300 in place of -300,
   GGCACAAAAGUGCC loses its firm hairpin. Is the warning enough?

I also saw the two gaps that the ticket for twins settled, so they need no new decision. At a margin
of 100, GGGGAAAACCCCAAGCAAAAAUGC is all firm with no word of its close second hairpin, and the rival of
CGGGGGUGCCGGGCAUCCUUCGACAGCGUG shows only the nearest loss, of one pair. With no measured energies, I
couldn't try what the simple loop model costs.

## 2027-01-06, at 7071a47
**No bug found.** I looked where the review above didn't, and its gaps still stand. All energies are
made up, and are the small caller's unless it says otherwise.

### What I tried
My Rust callers used the crate from `stet release`, which is the one that ships.
- **Longer sequences, against a slow search of my own** that tries every interior loop and breaks ties
  by comparing whole folds. On 973 questions of 25 to 110 bases, every fold, rival, verdict, core, match
  and breaker agreed, pair for pair. On 23 of 285 to 520 bases and 3 of 993 to 1,000, so did the fold,
  the match, three breakers and, in 16 of them, one stem's judgment. I planted designs in the sequences,
  and drew tables that tie, lie near ±100,000, or make the largest loops the cheapest.
- **A workbench that stays open:** 90,000 sequences mixed with 270,000 refusals, and then 3,000 threads
  that each made one call. Memory didn't grow. A call after a `fork` was right.
- **Memory:** 2,400 calls under limits from 1 byte to 30 MB each gave the usual answer or `TooLarge`.
  Under valgrind, 116 more questions agreed with the slow search, and it reported nothing.
- **What the small caller prints,** on 600 sequences. Its parts added up, its verdicts and cores agreed
  with its `^` marks, and each of 1,282 rivals had the same energy when it was given back as a design.
- **Pasted or misplaced input:** a FASTA heading, `5'-…-3'`, two strands joined by `&`, a design with
  `[ ]` or an energy after it, `--design` twice or out of place, 240 million bases, and an energy that
  would wrap to 5 in 32 bits. Each was refused.

### Gaps for the owner to decide
The margin is 100 in each.
1. **A design can be firm only because of the bases that are kept unpaired.** GACGGGUCGCCCGUC with
   `(((((.....)))))` is firm with its loop, 5 to 9, kept unpaired. Without that it's missed, 320 above
   `((((((...))))))`. Of 13,804 random hairpin designs that were firm with their loops kept unpaired,
   4,410 were missed without. That's the rule, but someone who lists the bases that she *hopes* stay
   free may order an RNA in which they pair. The small caller's report doesn't mention restrictions.
   Should README.md say to keep only bases that can't pair in the lab, and to use dots for the rest?
2. **A workbench that unloads the library as a plugin crashes.** I put the crate in a `cdylib`. A thread
   loaded it, analyzed 300 bases, unloaded it and ended, and the process died of a segmentation fault.
   It doesn't when the plugin is linked with `-z nodelete`. `stet doc BIND-RUST` gives that rule, but
   README.md, which ships in the crate, doesn't. Should it?
3. **Reversed inner pairs can pass the check of twins,** as README.md warns. With `stack[CG][CG]` and
   `stack[GC][GC]` at -100, GGGGAAAACCCC has no pairs. That table with its inner pairs reversed is
   accepted, and gives a firm hairpin at -380. It's the mistake that the check is for, though only a
   table that's the same with its rows and columns swapped hides it. Is the warning enough?
4. **A dot takes as long on a base that's kept unpaired, though no fold can break it.** I took 1,000
   random bases, kept the last 940 unpaired, used loop lists that go to size 1,000, and checked the best
   fold as a design. It took 76 s, or 4 s with `?` for those bases, for the same verdict, match and
   rival. That's within README.md's times. Is it worth making quicker?

The ticket for twins settled the loop model, so this needs no new decision. GGGG, 100 As and CCCC make
a firm hairpin at -120, since a loop of 100 costs what one of 30 does. With a hairpin list that goes on
rising, to 910 at size 100, they have no pairs.
