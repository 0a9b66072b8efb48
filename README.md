# RNA Fold Finder

This library tells a Rust program how an RNA is likely to fold, and how far to trust that, so that
you can check a sequence before you order it. You give it the sequence, your own table of energies
and any bases to keep unpaired. It has no energies of its own, and **every energy in this repository
is made up.**

A **fold** is a set of base pairs that don't cross, and the best fold is the most stable one, which
has the lowest energy. The library finds it, and splits it into **stems**, which are unbroken runs
of pairs, and the loops that they close. Another fold may be nearly as stable, so you choose a
**margin**, which is how far above the best energy a fold still counts as close. A stem is **firm**
if every fold within your margin has all of its pairs. Its **rival** is the best fold that lacks even
one of them. If only part of a stem is firm, the longest such part is its **core**. You can also
write down the fold that you intend, as a **design**, and have the library check that.

**Keep unpaired only bases that can't pair in the lab.** Every fold and verdict supposes that they
can't, so a hairpin may be firm only because of them. Check the bases that you only hope stay free
with a design's dots (see Check a design).

## Try it
These commands build the library and run the small caller in hosts/rust, which has a made-up table.
Its arguments are a sequence, a margin of 100, and one position to keep unpaired.
```sh
stet build --lib rust rnafold.stet -o dist/rust
cargo run -q --manifest-path hosts/rust/Cargo.toml -- GCGCGAAAACGCGCAAGGGGAAAACCCCCAA 100 0
```
```text
MADE-UP energies, in 0.01 kcal/mol. Positions count from 0.
Kept unpaired: 0. This report supposes that they can't pair.
GCGCGAAAACGCGCAAGGGGAAAACCCCCAA
.((((....))))...((((....))))...  -760
  -900  stem 1-12 of length 4
   520  hairpin with 4 unpaired
  -900  stem 16-27 of length 4
   520  hairpin with 4 unpaired
Stem 1-12 is firm. The nearest fold that lacks any of it is
..(((....)))....((((....))))...  +300
Stem 16-27 may not form at all, as in
.((((....))))...((((.....))))..  +10
```
Matching brackets are a pair, and a dot is an unpaired base. The best fold has two hairpins, whose
parts add up to -760. The first stem is firm, since its rival is 300 above the best. The second
isn't, since a fold that has none of its pairs is only 10 above.

## What's proved, and what's only tested
Stet, the language that the library is written in, proves these for every call that isn't rejected
as an invalid argument (see Limits):
- **The call ends without aborting.** It reads your sequence, restrictions and design as you wrote
  them, and answers unless it refuses one of those or your table.
- **It refuses just what this page says it does, for a true reason.** A bad sequence or restriction
  is reported first, then the first stack in your table that differs from its twin (see Twin
  stacks), and then the first fault in your design.
- **Every fold that you're shown is a real one.** It has only allowed pairs, none of them cross, and
  the bases that you kept unpaired stay so.
- **The best fold is the best** that your table and restrictions allow, and wins any tie by the rule
  under The model, which leaves just one right answer. In the same way, each other fold that you're
  shown is the best of its kind, and one is left out only if there's no such fold.
- **Each fold's parts are its own, and add up.** Its pairs are listed in order, each in exactly one
  whole stem. Each stem and loop has the right size and energy, and each loop the right kind. Their
  sum is the reported energy, which is what your table gives the fold.
- **Nothing is called firm if a fold within your margin lacks or breaks any of it,** whether it's a
  stem, a core, a design or one of a design's pairs and dots. Every stem of the best fold is judged,
  and so is every pair and dot of a design. Each verdict and core is just the one that's defined
  below.

The limits on your table, margin and positions, including the rule for loop lists, are **checked on
every call.** Each fold is also checked again before it's returned, though that's proved to pass.

These are **only tested:**
- Values pass correctly to and from Rust, even when several threads call at once.
- The small caller prints what the library found, and a refusal's message is worded correctly.
- An invalid argument is reported before unequal twins, and the faults of a sequence and its
  restrictions are reported in the order under Limits.
- The proofs mean the same as this page does by a fold, its energy and a design. To test that, whole
  answers are compared with an exhaustive search at up to 16 bases, and longer ones with slow
  searches.

The proofs are about the Stet code, and not the crate that's generated around it. They suppose that
memory and the caller's stack don't run out, that you don't stop the call, and that the threads give
what a plain loop would. They don't say how long a call takes.

## Call it from Rust
Add `stet_rnafold = { path = "dist/rust" }` to your dependencies. For a crate to ship, build with
`stet release` in place of `stet build`, so that the proofs are checked first.
```rust
use stet_rnafold::{analyze, EnergyTable, Firmness};

fn main() -> Result<(), Box<dyn std::error::Error>> {
    // Made-up energies, in hundredths of a kcal/mol.
    let table = EnergyTable {
        stack: [[-250; 6]; 6],
        stem_end: [50, 0, 0, 50, 50, 50],
        hairpin: vec![0, 0, 0, 540, 480, 650],
        bulge: vec![0, 380, 320],
        interior: vec![0, 0, 150, 170, 200],
        asymmetry: vec![0, 60, 120],
        multiloop: 340,
        multiloop_stem: 40,
        multiloop_base: 0,
    };
    let (keep_unpaired, margin) = ([5, 6], 100);
    let analysis = analyze("GGCACAAAAGUGCC", &table, &keep_unpaired, margin)?;

    assert_eq!((analysis.fold.pairs.len(), analysis.fold.energy), (5, -520));
    assert_eq!(analysis.judgments[0].firmness, Firmness::Firm);
    Ok(())
}
```
There are two other calls. `fold` returns just the best fold, and is much quicker on a long
sequence, and `check_design` is described below. `cargo doc` shows every field.

**On Linux, link a plugin that holds this crate with `-z nodelete`, or never unload it.** A thread
that has called the crate calls it again as it ends, and that crashes the process if the plugin is
gone. With cargo, have the plugin's build.rs print `cargo:rustc-cdylib-link-arg=-Wl,-z,nodelete`.

## How firm a stem is
| Verdict | Among the folds within your margin of the best |
|-|-|
| `Firm` | every one has all of the stem's pairs |
| `PartlyRivaled` | one lacks part of the stem, but each has at least one of its pairs |
| `Rivaled` | one has none of its pairs |

A fold that's exactly at the margin is within it. Each judgment has the best fold that lacks part of
the stem (`rival`) and the best that lacks all of it (`full_rival`).

**`rival` is the nearest such fold, and not the one that loses most.** It may lack just an end pair,
while another fold within your margin lacks nearly the whole stem. To see which of its pairs hold,
check it as a design.

A partly rivaled stem's `core` is the shorter stem that you can build on. It's the longest unbroken
run of the stem's pairs that every fold within your margin has, or the outermost of equally long
ones, and one pair is enough. A partly rivaled stem has no core only if none of its pairs is firm,
and firm and rivaled stems never have one. A core is shorter than its stem, and is whole in `rival`.
It's a `Run`, which has an `outer` pair and a `length`. It has no energy, and isn't among the fold's
`stems`. For GGCACAAAAGUGCC at a margin of 270, the small caller ends with "Its core 0-13 of length
4 is firm." At 300, `.((((....)))).` is within the margin too, so the core is 1-12 of length 3.

Only the best fold's own stems are judged. Even if all of them are firm, a fold within your margin
may have another stem as well.

## Check a design
`check_design` takes what `analyze` does, and then the fold that you intend. So does the small
caller:
```sh
cargo run -q --manifest-path hosts/rust/Cargo.toml -- GGGGAAAACCCCAAGCAAAAAUGC 100 --design '((((....))))............'
```
```text
MADE-UP energies, in 0.01 kcal/mol. Positions count from 0.
The design is contested: some folds within the margin match it, and some don't.
GGGGAAAACCCCAAGCAAAAAUGC
((((....))))............  design
              ^^^    ^^^  not firm
((((....))))............  best fold   -380
((((....))))............  match       -380
((((....))))..(((....)))  rival       -310
```
A design has a character for each base. Matching `(` and `)` are a pair that you intend, `.` is a
base that you intend unpaired, and `?` may do anything. Each pair and each `.` is a **mark**. A fold
**breaks** a mark if it lacks that pair, or pairs that base, and **matches** if it breaks none. A
design restricts nothing, and the bases that you keep unpaired stay so in every fold.

| Field of `Appraisal` | What it has |
|-|-|
| `verdict` | `Firm` if every fold within your margin matches, `Missed` if none does, or else `Contested` |
| `fold` | The best fold, which the margin counts from |
| `best_match` | The best fold that matches, even if its energy is above 0 |
| `rival` | The best fold that doesn't match, or `None` if every fold does |
| `marks` | Each `mark` by its first position, the best fold that breaks it (`breaker`, or `None` if no fold can), and `is_firm` if no fold within your margin does |

Each fold is given even if it's beyond the margin. A dot on a base that can't pair is still a mark,
which is firm and has no breaker. A design is refused with a `BadDesign`, after every other refusal,
for the first of these that's true:

| Case | What it gives |
|-|-|
| `NotASymbol` | The position of the first character that isn't one of those four |
| `WrongLength` | The design's length and the sequence's |
| `UnmatchedBracket` | The lowest position of a bracket that has no partner |
| `CannotPair`, `TooClose`, `KeptUnpaired` | The earliest pair that no fold could have, under the first of those reasons that's true of it |

## The model
- AU, GC and GU pair, with at least 3 bases between them. Lone pairs are allowed.
- A **stem** costs a `stack` entry for each two of its pairs that are next to each other, and a
  `stem_end` entry for each end. Pairs are indexed in the order AU, CG, GC, UA, GU, UG. In
  `stack[outer][inner]` both are read 5' base first, though some published tables reverse the inner.
  Reorder such a table first (see Twin stacks).
- A **hairpin** or a **bulge** costs by its size, and an **interior loop** by its size and the
  difference between its sides. Those lists are indexed from size 0, and the last entry holds for
  all larger sizes (see Loop lists). No loop is too large to be considered.
- A **multiloop** costs a fixed amount, plus an amount for each stem that meets it and each unpaired
  base. Bases outside every pair cost nothing, so the open chain is 0.
- There are no dangling ends, mismatches, special loops, stacking across a bulge or between stems,
  or pseudoknots. So a published table won't give quite the published energies.
- **Ties:** at the first position from the 5' end where two folds differ, the one that pairs it with
  the farther base wins, and leaving it unpaired loses.

### Loop lists
**In a list of more than one entry, each entry for a size that no loop can have must be 0.** Those
sizes are 0 to 2 in `hairpin`, 0 in `bulge`, and 0 and 1 in `interior`. So hairpins that cost 540,
480 and 650 from size 3 are written `0, 0, 0, 540, 480, 650`. `asymmetry` has no such sizes.

All three calls reject any other table as `InvalidArgument`, whatever the sequence is, and the
message names the list. It may have been copied from its first real size. The library never shifts
it back.

**A shifted list that happens to begin with zeros still passes,** and may give you a different
verdict.

### Twin stacks
A stack is the same whichever strand it's read from. So each entry of `stack` has a **twin**: swap
the outer pair with the inner, and turn each pair round. The twin of `stack[GC][AU]` is
`stack[UA][CG]`, and six entries, such as `stack[GC][CG]`, are their own twins.

All three calls refuse a table in which any entry differs from its twin, even by 1, and whatever
the sequence is. They fail with `UnequalTwins`, which has the first such entry (by row, then by
column), its twin and both energies. The inner pairs may have been copied in reverse. The library
never repairs or reorders a table.

**The check can't catch every miscopied table.** One whose rows and columns are swapped passes it,
and may give you a different fold. So does one with a mistake in an entry that's its own twin. Even
reversed inner pairs pass, if the right table is the same with its rows and columns swapped.

## Limits
A call is rejected as `InvalidArgument`, whatever its sequence is, unless all of these hold:
- Each energy is a whole number within ±100,000, in a unit of your choice.
- No list of energies is empty, or breaks the rule under Loop lists.
- The margin is 0 or more.
- No position is over 2^56, as the `usize` that's left when 0 - 1 wraps would be.

A sequence has at most 1,000 of the letters ACGU, in either case, and T is read as U. Positions
count from 0. A call fails with a `BadStrand` for the first wrong character, or else for a sequence
that's too long, or else for the first position in your list that's past the end. Twins are compared
after that.

In Rust, `BadStrand` and `UnequalTwins` are the two cases of `FoldFailure` and of `AnalyzeFailure`,
which an error's `failed()` returns. `CheckDesignFailure` has those and `BadDesign`.

## Speed
| Measured on four cores | `fold` | `analyze` | `check_design` |
|-|-:|-:|-:|
| 300 random bases, with the small caller's table | 5 ms | 60 ms | 0.4 s |
| 1,000 random bases, with that table | 70 ms | 2 s | 15 s |
| 1,000 random bases, with lists that go to size 1,000 | 0.5 s | 11 s | 90 s |

`analyze` takes up to two searches for each stem, so a fold with hundreds of stems takes longer. A
core usually takes one or two more, and at most one for each pair of its stem. A perfect hairpin of
1,000 bases takes under 0.5 s with the small caller's table, even if hundreds of its pairs may open.

`check_design` takes a search for each mark that the best fold doesn't break, so a `?` saves time.
The designs above are the best fold itself, with no `?`, and 1,000 dots on GUGU… take about 23 s.
But it's proved that a dot takes no search if its base is kept unpaired, or has nothing to pair
with, so such a dot takes about as long as a `?`.

The calls above took at most 150 MB. `analyze` and `check_design` use every core of the processor,
and about 20 MB more for each at 1,000 bases, unless you set `stet::Limits::loop_threads`. To stop a
long call, build with `--cancelable`, and set `stet::Limits::time` or `stop_when`.

## For its programmers
`stet prove --thorough` checks the proofs, and `stet test --thorough --scripts` runs the tests,
including those in Rust. NOTES.md has the rules that must always hold.

| File | What it has |
|-|-|
| rnafold.stet | The three exports, and what they promise |
| strand.stet, energies.stet, design.stet | The inputs |
| twins.stet | The check that each stack equals its twin |
| tables.stet, traceback.stet, search.stet | The search for a best fold |
| demand.stet, gaps.stet | What a search demands of a fold, and which bases it may then leave unpaired |
| breakdown.stet, run.stet | A fold's stems and loops, and how much of a run of pairs it has |
| margins.stet | What it means to be within the margin |
| firmness.stet, cores.stet, appraisal.stet | A stem's verdict, its core, and a design's verdict |
| model.stet, notation.stet | What the claims mean by a fold, its energy, a tie, a turned pair and a design's text |
| recurrences.stet | The equations that the tables solve, which only the proofs use |
| proofs/ | The lemmas: for the tables (ranges, loops, rows), from the equations to the best fold (spans, splits, plan, ties), for the traceback (trace), for the breakdown (parts), for a core (cores) and for a design (brackets, marks, rival) |
| exhaustive.tests, plain.tests | The slow searches that the tests compare with |
| hosts/rust/, test/hosts.sh | The small caller and the Rust tests, and the script that runs them |

These tests draw made-up tables at random, and score folds by definitions of their own:
- Folds, rivals, verdicts and cores match an exhaustive search at up to 16 bases.
- Folds and rivals match the plain recurrences pair for pair at up to 49 bases, on tables that are
  drawn to tie inside multiloops too.
- From Rust, each part of a fold is scored afresh at up to 1,000 bases, and of a rival at up to 286,
  with lists that may be longer than the sequence.
- From Rust, a slow search finds no better fold at up to 284 bases, and no better rival at up to
  128. It agrees on cores at up to 128 too.
- A design's whole answer matches the exhaustive search at up to 16 bases. From Rust, the slow
  search finds no better match, and no better breaker for a few of its marks, at up to 128.
