# Reviews

## 2027-01-06, at 4bfc8c8
**No bug found.** All energies here are made up, and are the small caller's unless it says otherwise.

### What I tried
I used the small caller, and Rust callers of my own on the crate from `stet build`.
- **An exhaustive search of my own,** on 100,000 questions of 0 to 24 bases. Every fold, tie, part,
  rival, verdict, core, match and mark agreed. The tables included ones that are all 0, full of ties
  or at ±100,000. Margins were at a close fold's energy, 1 under it, or `i64::MAX`.
- **1,000 bases:** random, repeats such as CAG and GU, tables that are all 0 or all ±100,000, and
  designs of up to 332 nested stems. The folds' parts were right when scored afresh. `analyze` took
  under 5 s, or up to 18 s with lists padded to 1,001 or a million entries, which changed no answer.
- **One change at a time,** on 400 sequences of 30 to 199 bases: keeping the unpaired bases unpaired,
  mirroring the sequence and table, and checking the stems and cores as a design. All agreed.
- **The crate:** 12 callers at once, and limits of 1, 3 and 64 threads, gave the same answer. Too little
  memory or stack (32 KB) gave a clean error. 200 calls that were stopped by a time limit each ended
  within 17 ms of it, memory didn't grow, and a later call was right.
- **Odd input:** empty, mixed case, T, a newline, non-ASCII, 1,001 bases, repeated and huge positions,
  energies out of range, an empty list and bad designs. The ticket's six cases are right too.

### Gaps for the owner to decide
1. **Many stems that fray get no core.** This is the open question in NOTES.md. GGCACAAAAGUGCC at a
   margin of 300 gets none, and "may lose a few of its pairs, or most", though checking it as a design
   shows that 1-12 of length 3 is firm. In 3,000 random sequences of 16 to 80 bases at a margin of 200,
   465 of 1,036 partly rivaled stems had no core, and each of them had a firm pair. No false core is
   given, but someone who's screening may drop a good sequence. Should a shorter core be given?
2. **A loop list that's copied from its first real size is silently shifted.** README.md says that lists
   start at size 0, but the smallest hairpin has 3 bases. With the table in its example, GGACAAAAGUCC
   at a margin of 100 is firm at -270. With `hairpin: vec![540, 480, 650]`, which leaves out the three
   unused entries, it's rivaled at -100. Should a table say which size each list starts at?
3. **Some miscopied stacks pass the check of twins,** as README.md warns. Set `stack[GC][CG]` to -400
   and `stack[CG][GC]` to -100, and CGGAAAACCG has no pairs. Swap that table's rows and columns, and it
   has a hairpin at -180 that's firm at a margin of 100. The ticket for twins accepted that, but didn't
   mention mistakes in an entry that's its own twin. With `stack[GC][CG]` at 300 in place of -300,
   GGCACAAAAGUGCC loses its firm hairpin. Is the warning enough?

I also saw the two gaps that the ticket for twins settled, so they need no new decision. At a margin
of 100, GGGGAAAACCCCAAGCAAAAAUGC is all firm with no word of its close second hairpin, and the rival of
CGGGGGUGCCGGGCAUCCUUCGACAGCGUG shows only the nearest loss, of one pair. With no measured energies, I
couldn't try what the simple loop model costs.
