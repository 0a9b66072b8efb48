# RNA Fold Finder

A library for Rust that finds an RNA sequence's most stable fold without crossing pairs. You give it
the sequence, your table of energies and any bases to keep unpaired. It returns the pairs, the energy
of each stem and loop, and how firm each stem is. It has no energies of its own, and **every energy
in this repository is made up.**

## Try it
```sh
stet build --lib rust rnafold.stet -o dist/rust
cargo run -q --manifest-path hosts/rust/Cargo.toml -- GCGCGAAAACGCGCAAGGGGAAAACCCCCAA 100 0
```
That runs the small caller in hosts/rust, with a margin of 100, and keeps position 0 unpaired:
```text
MADE-UP energies, in 0.01 kcal/mol. Positions count from 0.
GCGCGAAAACGCGCAAGGGGAAAACCCCCAA
.((((....))))...((((....))))...  -760
  -900  stem 1-12 of length 4
   520  hairpin with 4 unpaired
  -900  stem 16-27 of length 4
   520  hairpin with 4 unpaired
Stem 1-12 is firm. The nearest fold without all of it is
..(((....)))....((((....))))...  +300
Stem 16-27 may not form at all, as in
.((((....))))...((((.....))))..  +10
```

## Call it
Add `stet_rnafold = { path = "dist/rust" }` to your dependencies. For a crate to ship, build with
`stet release` in place of `stet build`, which checks the proofs first.
```rust
use stet_rnafold::{analyze, EnergyTable, Firmness};

fn main() -> Result<(), Box<dyn std::error::Error>> {
    // Made-up energies, in hundredths of a kcal/mol.
    let table = EnergyTable {
        stack: [[-250; 6]; 6],
        stem_end: [50, 0, 0, 50, 50, 50],
        hairpin: vec![0, 0, 0, 540, 480, 650],
        bulge: vec![0, 380, 320],
        interior: vec![0, 0, 150, 170, 200],
        asymmetry: vec![0, 60, 120],
        multiloop: 340,
        multiloop_stem: 40,
        multiloop_base: 0,
    };
    let (keep_unpaired, margin) = ([5, 6], 100);
    let analysis = analyze("GGCACAAAAGUGCC", &table, &keep_unpaired, margin)?;

    assert_eq!((analysis.fold.pairs.len(), analysis.fold.energy), (5, -520));
    assert_eq!(analysis.judgments[0].firmness, Firmness::Firm);
    Ok(())
}
```
`fold` returns just the fold, and is much quicker on a long sequence. `cargo doc` shows every field.

## How firm a stem is
| Verdict | Among the folds within your margin of the best |
|-|-|
| `Firm` | every one has all of the stem's pairs |
| `PartlyRivaled` | one lacks part of the stem, but each has at least one of its pairs |
| `Rivaled` | one has none of its pairs |

A fold that's exactly at the margin is within it. Each judgment has the best fold that lacks part of
the stem (`rival`) and the best that lacks all of it (`full_rival`). Look at the first when a stem is
partly rivaled: it may have lost one end pair, or nearly everything.

## The model
- AU, GC and GU pair, with at least 3 bases between them. Lone pairs are allowed.
- A **stem** is an unbroken run of pairs. It costs a `stack` entry for each two that are next to each
  other, and a `stem_end` entry for each end. Pairs are indexed in the order AU, CG, GC, UA, GU, UG.
  In `stack[outer][inner]` both are read 5' base first, though some published tables reverse the inner.
- A **hairpin** or a **bulge** costs by its size, and an **interior loop** by its size and the
  difference between its sides. Those lists are indexed from size 0, and the last entry holds for all
  larger sizes. No loop is too large to be considered.
- A **multiloop** costs a fixed amount, plus an amount for each stem that meets it and each unpaired
  base. Bases outside every pair cost nothing, so the open chain is 0.
- There are no dangling ends, mismatches, special loops, stacking across a bulge or between stems, or
  pseudoknots. So a published table won't give quite the published energies.
- **Ties:** at the first position from the 5' end where two folds differ, the one that pairs it with
  the farther base wins, and leaving it unpaired loses.

## Limits
A sequence has at most 1,000 of the letters ACGU, in either case, and T is read as U. Anything else,
or a restriction past its end, fails with a `BadStrand`. Positions count from 0. Energies are whole
numbers within ±100,000 in a unit of your choice, no list may be empty, and the margin is 0 or more.
A call that breaks one of those is rejected as `InvalidArgument`.

| Measured on four cores | `fold` | `analyze` |
|-|-:|-:|
| 300 random bases, with lists that stop at size 30 | 7 ms | 55 ms |
| 1,000 random bases, with the same lists | 80 ms | 2 s |
| 1,000 random bases, with lists that go to size 1,000 | 0.5 s | 11 s |
| The same long lists, and a contrived fold of 249 stems | 0.5 s | 33 s |

Those took at most 130 MB. `analyze` uses every core, unless you set `stet::Limits::loop_threads`.

## What's proved
These hold for every answer that a call returns, with folds and energies as model.stet defines them.
- No fold that your table and restrictions allow has a lower energy than the one reported.
- No fold within your margin lacks any pair of a stem that's called firm.
- No fold that lacks part of a stem is below its `rival`, and none that lacks all of it is below its
  `full_rival`. Each reported stem gets the verdict that those two energies call for.
- In the fold and in each rival, the stems and loops add up to the reported energy, which is what
  your table gives its pairs.
- The sequence and the restrictions are read as given, and are refused only as Limits says.

**Checked on every call:** the traceback isn't proved. Each fold that it gives is checked to have only
allowed pairs that don't cross, to lack the stem if it's a rival, and to reach the lowest energy in
the tables. The checks are proved to let no wrong fold through. If one failed, the call would end as
`Aborted`, with no answer.

**Only tested:** that a call does return an answer, the rule for ties, how pairs are grouped into
stems and loops, each part's own share of the energy, and the passing of values to and from Rust. On
random made-up tables, folds, rivals and verdicts match an exhaustive search at up to 16 bases, and
their energies match the plain recurrences at up to 49. The Rust tests run 1,000 bases.

## Where things are
| File | What it has |
|-|-|
| rnafold.stet | The two exports, and what they promise |
| strand.stet, energies.stet | The inputs |
| tables.stet, traceback.stet, search.stet | The search for a best fold |
| breakdown.stet | A fold's stems and loops |
| ban.stet, firmness.stet | Rivals and verdicts |
| model.stet, proofs/ | The definitions that the claims use, and their lemmas |
| exhaustive.tests, plain.tests | The slow searches that the tests compare with |
| hosts/rust/, test/hosts.sh | The Rust caller, and the script that runs its tests |
