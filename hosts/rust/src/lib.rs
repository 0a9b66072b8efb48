//! The workbench's side of the job: a table of energies, and drawing.
use stet_rnafold::{EnergyTable, Fold};

// The README's example is run as a test.
#[cfg(doctest)]
#[doc = include_str!("../../../README.md")]
struct Readme;

/// MADE-UP energies of about the usual sizes, in hundredths of a kcal/mol. They weren't measured,
/// so don't order an RNA on their word.
pub fn made_up_table() -> EnergyTable {
    // By size, up to 30 bases, with 0 for the sizes that no such loop can have.
    let rising = |smallest: i64, base: i64, step: i64| {
        (0..=30).map(|size| if size < smallest { 0 } else { base + step * size }).collect()
    };
    EnergyTable {
        stack: [
            // AU    CG    GC    UA    GU    UG
            [-100, -200, -200, -100, -50, -50],   // AU
            [-200, -300, -300, -200, -150, -150], // CG
            [-200, -300, -300, -200, -150, -150], // GC
            [-100, -200, -200, -100, -50, -50],   // UA
            [-50, -150, -150, -50, 0, 0],         // GU
            [-50, -150, -150, -50, 0, 0],         // UG
        ],
        stem_end: [50, 0, 0, 50, 50, 50],
        hairpin: rising(3, 480, 10),
        bulge: rising(1, 300, 10),
        interior: rising(2, 140, 10),
        asymmetry: vec![0, 60, 120, 180, 240, 300],
        multiloop: 340,
        multiloop_stem: 40,
        multiloop_base: 5,
    }
}

/// Draws a fold in dot-bracket notation.
pub fn dot_bracket(fold: &Fold) -> String {
    let mut marks = vec!['.'; fold.partners.len()];
    for pair in &fold.pairs {
        marks[pair.first] = '(';
        marks[pair.last] = ')';
    }
    marks.into_iter().collect()
}
