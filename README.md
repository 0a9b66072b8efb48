# RNA Fold Finder

A library for Rust that finds an RNA sequence's most stable fold without crossing pairs. You give it
the sequence, your table of energies and any bases to keep unpaired. It returns the pairs, the energy
of each stem and loop, and how firm each stem is. It can also check the fold that you designed. It has
no energies of its own, and **every energy in this repository is made up.**

**Keep unpaired only bases that can't pair in the lab.** Every fold and verdict supposes that they
can't, so a hairpin may be firm only because of them. Check the bases that you only hope stay free
with a design's dots (see Check a design).

## Try it
```sh
stet build --lib rust rnafold.stet -o dist/rust
cargo run -q --manifest-path hosts/rust/Cargo.toml -- GCGCGAAAACGCGCAAGGGGAAAACCCCCAA 100 0
```
That runs the small caller in hosts/rust, with a margin of 100, and keeps position 0 unpaired:
```text
MADE-UP energies, in 0.01 kcal/mol. Positions count from 0.
Kept unpaired: 0. This report supposes that they can't pair.
GCGCGAAAACGCGCAAGGGGAAAACCCCCAA
.((((....))))...((((....))))...  -760
  -900  stem 1-12 of length 4
   520  hairpin with 4 unpaired
  -900  stem 16-27 of length 4
   520  hairpin with 4 unpaired
Stem 1-12 is firm. The nearest fold that lacks any of it is
..(((....)))....((((....))))...  +300
Stem 16-27 may not form at all, as in
.((((....))))...((((.....))))..  +10
```

## Call it
Add `stet_rnafold = { path = "dist/rust" }` to your dependencies. For a crate to ship, build with
`stet release` in place of `stet build`, which checks the proofs first.
```rust
use stet_rnafold::{analyze, EnergyTable, Firmness};

fn main() -> Result<(), Box<dyn std::error::Error>> {
    // Made-up energies, in hundredths of a kcal/mol.
    let table = EnergyTable {
        stack: [[-250; 6]; 6],
        stem_end: [50, 0, 0, 50, 50, 50],
        hairpin: vec![0, 0, 0, 540, 480, 650],
        bulge: vec![0, 380, 320],
        interior: vec![0, 0, 150, 170, 200],
        asymmetry: vec![0, 60, 120],
        multiloop: 340,
        multiloop_stem: 40,
        multiloop_base: 0,
    };
    let (keep_unpaired, margin) = ([5, 6], 100);
    let analysis = analyze("GGCACAAAAGUGCC", &table, &keep_unpaired, margin)?;

    assert_eq!((analysis.fold.pairs.len(), analysis.fold.energy), (5, -520));
    assert_eq!(analysis.judgments[0].firmness, Firmness::Firm);
    Ok(())
}
```
`fold` returns just the fold, and is much quicker on a long sequence. `cargo doc` shows every field.

**On Linux, link a plugin that holds this crate with `-z nodelete`, or never unload it.** A thread that
has called the crate calls it again as it ends, and that crashes the process if the plugin is gone.
With cargo, have the plugin's build.rs print `cargo:rustc-cdylib-link-arg=-Wl,-z,nodelete`.

## How firm a stem is
| Verdict | Among the folds within your margin of the best |
|-|-|
| `Firm` | every one has all of the stem's pairs |
| `PartlyRivaled` | one lacks part of the stem, but each has at least one of its pairs |
| `Rivaled` | one has none of its pairs |

A fold that's exactly at the margin is within it. Each judgment has the best fold that lacks part of
the stem (`rival`) and the best that lacks all of it (`full_rival`).

**`rival` is the nearest such fold, and not the one that loses most.** It may lack just an end pair,
while another fold within your margin lacks nearly the whole stem. To see which of its pairs hold,
check it as a design.

A partly rivaled stem may also have a **firm core** (`core`), the shorter stem that you can build on.
It's the longest unbroken run of the stem's pairs that every fold within your margin has, or the
outermost of equally long ones, and one pair is enough. It's a `Run`, which has its `outer` pair and
its `length`. It has no energy, and isn't among the fold's `stems`. Firm and rivaled stems have none.
The small caller prints it under the rival, as for GGCACAAAAGUGCC at a margin of 270:
```text
((((......))))  +270
Its core 0-13 of length 4 is firm.
```
At a margin of 300, `.((((....)))).` is within it too, so the core is 1-12 of length 3. A partly
rivaled stem has no core only if each of its pairs is missing from some fold within your margin.

Only the best fold's own stems are judged. Even if all of them are firm, a fold within your margin
may have another stem as well.

## Check a design
`check_design` takes what `analyze` does, and then the fold that you intend. So does the small caller:
```sh
cargo run -q --manifest-path hosts/rust/Cargo.toml -- GGGGAAAACCCCAAGCAAAAAUGC 100 --design '((((....))))............'
```
```text
MADE-UP energies, in 0.01 kcal/mol. Positions count from 0.
The design is contested: some folds within the margin match it, and some don't.
GGGGAAAACCCCAAGCAAAAAUGC
((((....))))............  design
              ^^^    ^^^  not firm
((((....))))............  best fold   -380
((((....))))............  match       -380
((((....))))..(((....)))  rival       -310
```
A design has a character for each base. Matching `(` and `)` are a pair that you intend, `.` is a
base that you intend unpaired, and `?` may do anything. Each pair and each `.` is a **mark**. A fold
**breaks** a mark if it lacks that pair, or pairs that base, and **matches** if it breaks none. A
design restricts nothing, and the bases that you keep unpaired stay so in every fold.

| Field of `Appraisal` | What it has |
|-|-|
| `verdict` | `Firm` if every fold within your margin matches, `Missed` if none does, or else `Contested` |
| `fold` | The best fold, which the margin counts from |
| `best_match` | The best fold that matches, even if its energy is above 0 |
| `rival` | The best fold that doesn't match, or `None` if every fold does |
| `marks` | Each `mark` by its first position, the best fold that breaks it (`breaker`, or `None` if no fold can), and `is_firm` if no fold within your margin does |

Each fold is given even if it's beyond the margin. A design is refused with a `BadDesign`, after
every other refusal, for the first of these that's true:

| Case | What it gives |
|-|-|
| `NotASymbol` | The position of the first character that isn't one of those four |
| `WrongLength` | The design's length and the sequence's |
| `UnmatchedBracket` | The lowest position of a bracket that has no partner |
| `CannotPair`, `TooClose`, `KeptUnpaired` | The earliest pair that no fold could have, under the first of those reasons that's true of it |

## The model
- AU, GC and GU pair, with at least 3 bases between them. Lone pairs are allowed.
- A **stem** is an unbroken run of pairs. It costs a `stack` entry for each two that are next to each
  other, and a `stem_end` entry for each end. Pairs are indexed in the order AU, CG, GC, UA, GU, UG.
  In `stack[outer][inner]` both are read 5' base first, though some published tables reverse the inner.
  Reorder such a table first (see Twin stacks).
- A **hairpin** or a **bulge** costs by its size, and an **interior loop** by its size and the
  difference between its sides. Those lists are indexed from size 0, and the last entry holds for all
  larger sizes (see Loop lists). No loop is too large to be considered.
- A **multiloop** costs a fixed amount, plus an amount for each stem that meets it and each unpaired
  base. Bases outside every pair cost nothing, so the open chain is 0.
- There are no dangling ends, mismatches, special loops, stacking across a bulge or between stems, or
  pseudoknots. So a published table won't give quite the published energies.
- **Ties:** at the first position from the 5' end where two folds differ, the one that pairs it with
  the farther base wins, and leaving it unpaired loses.

## Loop lists
**In a list of more than one entry, each entry for a size that no loop can have must be 0.** Those
sizes are 0 to 2 in `hairpin`, 0 in `bulge`, and 0 and 1 in `interior`. So hairpins that cost 540, 480
and 650 from size 3 are written `0, 0, 0, 540, 480, 650`. `asymmetry` has no such sizes.

All three calls reject any other table as `InvalidArgument`, whatever the sequence is, and the message
names the list. It may have been copied from its first real size. The library never shifts it back.

**A shifted list that happens to begin with zeros still passes,** and may give you a different verdict.

## Twin stacks
A stack is the same whichever strand it's read from. So each entry of `stack` has a **twin**: swap
the outer pair with the inner, and turn each pair round. The twin of `stack[GC][AU]` is
`stack[UA][CG]`, and six entries, such as `stack[GC][CG]`, are their own twins.

All three calls refuse a table in which any entry differs from its twin, even by 1, and whatever
the sequence is. They fail with `UnequalTwins`, which has the first such entry (by row, then by
column), its twin and both energies. The inner pairs may have been copied in reverse. The library
never repairs or reorders a table.

**The check can't catch every miscopied table.** One whose rows and columns are swapped passes it,
and may give you a different fold. So does one with a mistake in an entry that's its own twin. Even
reversed inner pairs pass, if the right table is the same with its rows and columns swapped.

## Limits
A sequence has at most 1,000 of the letters ACGU, in either case, and T is read as U. Anything else,
or a restriction past its end, fails with a `BadStrand`. Positions count from 0. Energies are whole
numbers within ±100,000 in a unit of your choice, no list may be empty or break the rule under Loop
lists, and the margin is 0 or more. A call that breaks one of those is rejected as `InvalidArgument`.
So is a position over 2^56, such as the `usize` that's left when 0 - 1 wraps. Twins are only compared
if none of that is wrong.

In Rust, `BadStrand` and `UnequalTwins` are the two cases of `FoldFailure` and of `AnalyzeFailure`,
which an error's `failed()` returns. `CheckDesignFailure` has those and `BadDesign`.

| Measured on four cores | `fold` | `analyze` |
|-|-:|-:|
| 300 random bases, with lists that stop at size 30 | 7 ms | 55 ms |
| 1,000 random bases, with the same lists | 80 ms | 2 s |
| 1,000 random bases, with lists that go to size 1,000 | 0.5 s | 11 s |
| The same long lists, and a contrived fold of 249 stems | 0.5 s | 33 s |
| The same long lists, and 142 stems that each take a search for a core | 0.5 s | 39 s |

A core usually takes one or two searches, and at most one for each pair of its stem. A perfect hairpin
of 1,000 bases is analyzed in about 0.5 s with the short lists, even if hundreds of its pairs may open.

`check_design` takes a search for each mark that the best fold keeps, so a `?` saves time. But a dot
takes none if its base is kept unpaired, or has nothing to pair with. These designs are the best fold
itself, with no `?`:

| Measured on four cores | Marks | `check_design` |
|-|-:|-:|
| 300 random bases, with the small caller's table | 217 | 0.3 s |
| 1,000 random bases, with that table | 731 | 13 s |
| 1,000 bases of GUGU…, all of them dots | 1,000 | 20 s |
| 1,000 random bases, with lists that go to size 1,000 | 731 | 80 s |

Those took at most 150 MB. `analyze` and `check_design` use every core, and about 20 MB more for each
at 1,000 bases, unless you set `stet::Limits::loop_threads`. To stop a long call, build with
`--cancelable`, and set `stet::Limits::time` or `stop_when`.

## What's proved
These hold for every call that isn't rejected as `InvalidArgument` (see Limits). Folds and energies
are as model.stet defines them, and a design's brackets as notation.stet does.
- A call ends, and doesn't abort. It answers unless it refuses the sequence, the restrictions, a
  table's twins or a design.
- A sequence or a restriction is refused just when Limits says, and the reason that you're given is
  true. Otherwise it's read as you gave it.
- No fold or verdict comes from a table in which a stack differs from its twin.
- An `UnequalTwins` has two entries that are twins, with the two different energies that your table
  has for them, and no earlier entry differs from its twin. A bad sequence or restriction is
  reported first.
- The fold and each rival have only allowed pairs, and none that cross.
- No fold that your table and restrictions allow has a lower energy than the one reported, and none
  with the same energy wins by the rule for ties. That leaves just one right answer.
- In the same way, each `rival` is the best fold that lacks part of its stem, and each `full_rival` is
  the best that lacks all of it. Each stem gets the verdict that those two energies call for.
- No fold within your margin lacks any pair of a stem that's called firm. If one lacks a pair of the
  best fold, that pair's stem is reported, and isn't called firm.
- No fold within your margin lacks any pair of a core.
- A core is the longest firm run of its stem's pairs, and the outermost of equally long ones. It's
  shorter than the stem, and is whole in `rival`.
- Only a partly rivaled stem has a core, and it has one whenever any of its pairs is firm.
- In the fold and in each rival, `pairs` has just its pairs, in order, and each is in exactly one of
  the `stems`. A stem goes as far out and as far in as the pairs do.
- Each stem has the energy of its own stacks and ends. The loop that's listed beside it is the one
  that it closes, with the right kind, size and energy. Those parts add up to the reported energy,
  which is what your table gives the fold's pairs.

For a design:
- It's refused just when it has a fault that's listed under Check a design. You get the first such
  fault, with the right position, lengths or pair. A `BadStrand` or an `UnequalTwins` comes before it.
- Its marks are just the pairs and dots that you wrote, in order.
- The best fold is the best of all, the match is the best that matches, the rival is the best that
  doesn't, and each breaker is the best that breaks its mark, ties included. A rival or a breaker is
  `None` only if there's no such fold.
- Each of them is a real fold that keeps your restrictions, with its parts as above.
- The design, and each mark, is called firm just when no fold within your margin breaks it. If it
  isn't, the rival or the breaker is such a fold.
- It's called missed just when the match is beyond your margin.
- No search is made for the breaker of a mark that no fold can break.

**Where the proofs stop:** they suppose that memory and the caller's stack don't run out, that you
don't stop the call, and that the threads give what a plain loop would. They don't say how long a call
takes. They're about the Stet code, and not the crate that's generated around it. And they can't show
that model.stet and notation.stet say what this page does.

**Checked on every call:** that the table and the margin are within Limits, including the rule for
loop lists, and no position is over 2^56, as they come in from Rust. Each fold is also checked again
before it's returned, though those checks are proved to pass.

**Only tested:** the passing of values to and from Rust, the wording of a refusal, that an
`InvalidArgument` comes before `UnequalTwins`, calls from several threads at once, the small caller,
and that model.stet is the model above. The tests below use random made-up tables, and score folds by
definitions of their own.
- Folds, rivals, verdicts and cores match an exhaustive search at up to 16 bases.
- Folds and rivals match the plain recurrences pair for pair at up to 49 bases, on tables that are
  drawn to tie inside multiloops too.
- From Rust, each part of a fold is scored afresh at up to 1,000 bases, and of a rival at up to 286,
  with lists that may be longer than the sequence.
- From Rust, a slow search finds no better fold at up to 284 bases, and no better rival at up to 128.
  It agrees on cores at up to 128 too.
- A design's whole answer matches the exhaustive search at up to 16 bases. From Rust, the slow search
  finds no better match, and no better breaker for a few of its marks, at up to 128.

## Where things are
| File | What it has |
|-|-|
| rnafold.stet | The three exports, and what they promise |
| strand.stet, energies.stet, design.stet | The inputs |
| twins.stet | The check that each stack equals its twin |
| tables.stet, traceback.stet, search.stet | The search for a best fold |
| breakdown.stet, run.stet | A fold's stems and loops, and a bare run of pairs |
| demand.stet, gaps.stet | What a search demands of a fold, and which bases it may then leave unpaired |
| firmness.stet, appraisal.stet | Rivals and verdicts, for a stem and for a design |
| cores.stet | The search for a stem's core |
| margins.stet | What it means to be within the margin |
| model.stet | What the claims mean by a fold, its energy, a tie and a turned pair |
| notation.stet | What they mean by a design's text |
| recurrences.stet | The equations that the tables solve, which only the proofs use |
| proofs/ | The lemmas: for the tables (ranges, loops, rows), from the equations to the best fold (spans, splits, plan, ties), for the traceback (trace), for the breakdown (parts), for a core (cores) and for a design (brackets, marks, rival) |
| exhaustive.tests, plain.tests | The slow searches that the tests compare with |
| hosts/rust/, test/hosts.sh | The Rust caller, and the script that runs its tests |
