//! What the tests share. Each file of tests uses only some of it.
#![allow(dead_code)]
use stet_rnafold::{stet, EnergyTable, Fold, Run, Stem, MAX_LENGTH};

pub const LONGEST: usize = MAX_LENGTH as usize;

/// The made-up table in the README's example.
pub fn readme_table() -> EnergyTable {
    EnergyTable {
        stack: [[-250; 6]; 6],
        stem_end: [50, 0, 0, 50, 50, 50],
        hairpin: vec![0, 0, 0, 540, 480, 650],
        bulge: vec![0, 380, 320],
        interior: vec![0, 0, 150, 170, 200],
        asymmetry: vec![0, 60, 120],
        multiloop: 340,
        multiloop_stem: 40,
        multiloop_base: 0,
    }
}

/// The same energies, with each list's last entry repeated until it has this many.
pub fn padded(mut table: EnergyTable, entries: usize) -> EnergyTable {
    for list in [&mut table.hairpin, &mut table.bulge, &mut table.interior, &mut table.asymmetry] {
        list.resize(entries, *list.last().unwrap());
    }
    table
}

/// The row and column of the twin of `stack[outer][inner]`.
pub fn twin_of(outer: usize, inner: usize) -> (usize, usize) {
    // AU, CG, GC, UA, GU, UG turn into UA, GC, CG, AU, UG, GU.
    const TURNED: [usize; 6] = [3, 2, 1, 0, 5, 4];
    (TURNED[inner], TURNED[outer])
}

/// Random bases, which are the same on every call.
pub fn scrambled(length: usize) -> String {
    let mut state = 1u64;
    let mut letter = || {
        state = state.wrapping_mul(6364136223846793005).wrapping_add(1442695040888963407);
        ['A', 'C', 'G', 'U'][(state >> 62) as usize]
    };
    (0..length).map(|_| letter()).collect()
}

/// The message, if the call was rejected as an invalid argument.
pub fn rejection<T, F>(result: Result<T, stet::Error<F>>) -> Option<String> {
    match result {
        Err(stet::Error::Call(e)) if e.kind == stet::ErrorKind::InvalidArgument => {
            Some(e.to_string())
        }
        _ => None,
    }
}

pub fn run_of(stem: &Stem) -> Run {
    Run { outer: stem.outer, length: stem.length }
}

/// The run's pairs, from the outermost in.
pub fn pairs_of(Run { outer, length }: Run) -> Vec<(usize, usize)> {
    (0..length).map(|depth| (outer.first + depth, outer.last - depth)).collect()
}

pub fn has_pair(fold: &Fold, (first, last): (usize, usize)) -> bool {
    fold.partners[first] == Some(last)
}

pub fn has_run(fold: &Fold, run: Run) -> bool {
    pairs_of(run).into_iter().all(|pair| has_pair(fold, pair))
}
