//! Draws sequences, restrictions, tables and designs from a seed. All energies are made up.
use crate::common::twin_of;
use stet_rnafold::{fold, EnergyTable};

struct Rng(u64);

impl Rng {
    fn below(&mut self, limit: usize) -> usize {
        self.0 = self.0.wrapping_mul(6364136223846793005).wrapping_add(1442695040888963407);
        (self.0 >> 33) as usize % limit
    }

    fn one_of<T: Copy>(&mut self, choices: &[T]) -> T {
        choices[self.below(choices.len())]
    }

    fn energy(&mut self, (low, high): (i64, i64)) -> i64 {
        low + self.below((high - low + 1) as usize) as i64
    }

    /// The list may be short, about as long as the sequence, or longer. Unless it has just one
    /// entry, those for the sizes below `smallest` have to be 0.
    fn by_size(&mut self, range: (i64, i64), length: usize, smallest: usize) -> Vec<i64> {
        let size = match self.below(4) {
            0 => 1 + self.below(40),
            1 => length - 8 + self.below(12),
            _ => 1 + self.below(length + 100),
        };
        let mut list: Vec<i64> = (0..size).map(|_| self.energy(range)).collect();

        // One size gets a reward, so that a loop of that size may win however large it is.
        list[self.below(size)] = -range.1.abs();
        if size > 1 {
            list[..smallest.min(size)].fill(0);
        }
        list
    }
}

pub struct Question {
    pub sequence: String,
    pub keep_unpaired: Vec<usize>,
    pub table: EnergyTable,
}

/// Copies each stack to its twin, which leaves 21 energies that are unrelated.
fn with_equal_twins(mut stack: [[i64; 6]; 6]) -> [[i64; 6]; 6] {
    for outer in 0..6 {
        for inner in 0..6 {
            let (row, column) = twin_of(outer, inner);
            stack[row][column] = stack[outer][inner];
        }
    }
    stack
}

pub fn draw(seed: u64, length: usize) -> Question {
    let rng = &mut Rng(seed.wrapping_mul(0x9e3779b97f4a7c15));
    let letters = rng.one_of(&["ACGU", "ACGU", "GC", "GU", "AAAAAAGC"]).as_bytes();
    let sequence = (0..length).map(|_| rng.one_of(letters) as char).collect();

    // With most bases kept unpaired, the loops reach far into the lists.
    let percent = rng.one_of(&[0, 10, 60, 95]);
    let keep_unpaired = (0..length).filter(|_| rng.below(100) < percent).collect();

    // The first range gives ties, and the last drives the tables as low as they go.
    let range = rng.one_of(&[(-1, 1), (-300, 300), (-100_000, 100_000), (-100_000, -99_999)]);

    // Stems only grow long where stacks pay and loops cost.
    let top = i64::abs(range.1);
    let (stacks, ends, range) =
        rng.one_of(&[(range, range, range), ((-top / 2, 0), (0, top / 8), (top / 2, top))]);
    let table = EnergyTable {
        stack: with_equal_twins([(); 6].map(|_| [(); 6].map(|_| rng.energy(stacks)))),
        stem_end: [(); 6].map(|_| rng.energy(ends)),
        hairpin: rng.by_size(range, length, 3),
        bulge: rng.by_size(range, length, 1),
        interior: rng.by_size(range, length, 2),
        asymmetry: rng.by_size(range, length, 0),
        multiloop: rng.energy(range),
        multiloop_stem: rng.energy(range),
        multiloop_base: rng.energy(range),
    };
    Question { sequence, keep_unpaired, table }
}

/// Draws a design from the fold that another table gives, with `?` for many of its marks.
pub fn draw_design(seed: u64, question: &Question) -> String {
    let (rng, length) = (&mut Rng(seed), question.sequence.len());
    let other = fold(&question.sequence, &draw(!seed, length).table, &question.keep_unpaired);
    let percent = rng.one_of(&[10, 30, 100]);
    let mut design = vec!['?'; length];
    for (at, partner) in other.unwrap().partners.into_iter().enumerate() {
        match partner {
            _ if rng.below(100) >= percent => {}
            None => design[at] = '.',
            Some(last) if last > at => (design[at], design[last]) = ('(', ')'),
            Some(_) => {}
        }
    }
    design.into_iter().collect()
}
