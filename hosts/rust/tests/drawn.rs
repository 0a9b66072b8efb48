//! Draws questions up to the library's limits, and scores each answer afresh. All energies are
//! made up.
use stet_rnafold::{analyze, fold, EnergyTable, Firmness, Fold, LoopKind, Stem, MAX_LENGTH};

const LONGEST: usize = MAX_LENGTH as usize;

struct Rng(u64);

impl Rng {
    fn below(&mut self, limit: usize) -> usize {
        self.0 = self.0.wrapping_mul(6364136223846793005).wrapping_add(1442695040888963407);
        (self.0 >> 33) as usize % limit
    }

    fn one_of<T: Copy>(&mut self, choices: &[T]) -> T {
        choices[self.below(choices.len())]
    }

    fn energy(&mut self, (low, high): (i64, i64)) -> i64 {
        low + self.below((high - low + 1) as usize) as i64
    }

    /// The list may be short, about as long as the sequence, or longer.
    fn by_size(&mut self, range: (i64, i64), length: usize) -> Vec<i64> {
        let size = match self.below(4) {
            0 => 1 + self.below(40),
            1 => length - 8 + self.below(12),
            _ => 1 + self.below(length + 100),
        };
        let mut list: Vec<i64> = (0..size).map(|_| self.energy(range)).collect();

        // One size gets a reward, so that a loop of that size may win however large it is.
        list[self.below(size)] = -range.1.abs();
        list
    }
}

struct Question {
    sequence: String,
    keep_unpaired: Vec<usize>,
    table: EnergyTable,
}

fn draw(seed: u64, length: usize) -> Question {
    let rng = &mut Rng(seed.wrapping_mul(0x9e3779b97f4a7c15));
    let letters = rng.one_of(&["ACGU", "ACGU", "GC", "GU", "AAAAAAGC"]).as_bytes();
    let sequence = (0..length).map(|_| rng.one_of(letters) as char).collect();

    // With most bases kept unpaired, the loops reach far into the lists.
    let percent = rng.one_of(&[0, 10, 60, 95]);
    let keep_unpaired = (0..length).filter(|_| rng.below(100) < percent).collect();

    // The first range gives ties, and the last drives the tables as low as they go.
    let range = rng.one_of(&[(-1, 1), (-300, 300), (-100_000, 100_000), (-100_000, -99_999)]);

    // Stems only grow long where stacks pay and loops cost.
    let top = i64::abs(range.1);
    let (stacks, ends, range) =
        rng.one_of(&[(range, range, range), ((-top / 2, 0), (0, top / 8), (top / 2, top))]);
    let table = EnergyTable {
        stack: [(); 6].map(|_| [(); 6].map(|_| rng.energy(stacks))),
        stem_end: [(); 6].map(|_| rng.energy(ends)),
        hairpin: rng.by_size(range, length),
        bulge: rng.by_size(range, length),
        interior: rng.by_size(range, length),
        asymmetry: rng.by_size(range, length),
        multiloop: rng.energy(range),
        multiloop_stem: rng.energy(range),
        multiloop_base: rng.energy(range),
    };
    Question { sequence, keep_unpaired, table }
}

impl Question {
    fn kind(&self, first: usize, last: usize) -> usize {
        assert!(last - first > 3);
        assert!(!self.keep_unpaired.contains(&first) && !self.keep_unpaired.contains(&last));
        let letters = format!("{}{}", &self.sequence[first..=first], &self.sequence[last..=last]);
        ["AU", "CG", "GC", "UA", "GU", "UG"].iter().position(|kind| *kind == letters).unwrap()
    }

    fn stem_energy(&self, stem: &Stem) -> i64 {
        let kind = |depth| self.kind(stem.outer.first + depth, stem.outer.last - depth);
        let stacks: i64 = (1..stem.length).map(|at| self.table.stack[kind(at - 1)][kind(at)]).sum();
        self.table.stem_end[kind(0)] + stacks + self.table.stem_end[kind(stem.length - 1)]
    }

    /// Scores a loop from its runs of unpaired bases, which its inner stems separate.
    fn loop_energy(&self, runs: &[usize]) -> (LoopKind, i64) {
        let entry = |list: &[i64], size: usize| list[size.min(list.len() - 1)];
        let (table, unpaired) = (&self.table, runs.iter().sum());
        match *runs {
            [_] => (LoopKind::Hairpin, entry(&table.hairpin, unpaired)),
            [0, _] | [_, 0] => (LoopKind::Bulge, entry(&table.bulge, unpaired)),
            [before, after] => {
                let asymmetry = entry(&table.asymmetry, before.abs_diff(after));
                (LoopKind::Interior, entry(&table.interior, unpaired) + asymmetry)
            }
            _ => {
                let stems = table.multiloop_stem * runs.len() as i64;
                let bases = table.multiloop_base * unpaired as i64;
                (LoopKind::Multiloop, table.multiloop + stems + bases)
            }
        }
    }

    /// Reads the brackets from left to right, and expects the parts that the fold lists.
    fn check(&self, fold: &Fold) {
        let mut open = vec![(usize::MAX, vec![0])];
        let mut loops = vec![];
        for (at, partner) in fold.partners.iter().enumerate() {
            match *partner {
                None => *open.last_mut().unwrap().1.last_mut().unwrap() += 1,
                Some(last) if last > at => open.push((at, vec![0])),
                Some(first) => {
                    let (opened, runs) = open.pop().unwrap();
                    assert_eq!((opened, fold.partners[first]), (first, Some(at)));
                    if runs != [0, 0] {
                        loops.push((first, at, runs.iter().sum(), self.loop_energy(&runs)));
                    }
                    open.last_mut().unwrap().1.push(0);
                }
            }
        }
        assert_eq!((fold.partners.len(), open.len()), (self.sequence.len(), 1));

        loops.sort_by_key(|part| part.0);
        let listed = fold.loops.iter().map(|part| {
            (part.closing.first, part.closing.last, part.unpaired, (part.kind, part.energy))
        });
        assert_eq!(listed.collect::<Vec<_>>(), loops);

        let mut total = 0;
        for (stem, closed) in fold.stems.iter().zip(&fold.loops) {
            assert_eq!(pairs_kept(stem, fold), stem.length);
            assert_eq!(stem.outer.first + stem.length - 1, closed.closing.first);
            assert_eq!(stem.energy, self.stem_energy(stem));
            total += stem.energy + closed.energy;
        }
        assert_eq!(fold.stems.iter().map(|stem| stem.length).sum::<usize>(), fold.pairs.len());
        assert_eq!(fold.partners.iter().flatten().count(), 2 * fold.pairs.len());
        assert_eq!(fold.energy, total);
    }
}

fn pairs_kept(stem: &Stem, fold: &Fold) -> usize {
    let outer = stem.outer;
    (0..stem.length).filter(|at| fold.partners[outer.first + at] == Some(outer.last - at)).count()
}

#[test]
fn long_sequences_fold_with_lists_of_any_length() {
    let mut largest_inner_loop = 0;
    for seed in 0..48 {
        let length = if seed % 4 == 0 { LONGEST } else { 50 + 19 * seed as usize };
        let question = draw(seed, length);
        println!("seed {seed}");
        let best = fold(&question.sequence, &question.table, &question.keep_unpaired).unwrap();
        question.check(&best);

        let two_sided = |kind| matches!(kind, LoopKind::Bulge | LoopKind::Interior);
        let sizes = best.loops.iter().filter(|part| two_sided(part.kind)).map(|part| part.unpaired);
        largest_inner_loop = sizes.fold(largest_inner_loop, usize::max);
    }
    assert!(largest_inner_loop > 200, "the draws no longer reach far into the lists");
}

#[test]
fn every_stem_of_a_long_sequence_gets_its_rivals() {
    let mut verdicts = vec![];
    for seed in 100..160 {
        let question = draw(seed, 50 + 4 * (seed as usize - 100));
        let Question { sequence, keep_unpaired, table } = &question;
        let margin = table.multiloop.abs() / 4;
        println!("seed {seed}");
        let analysis = analyze(sequence, table, keep_unpaired, margin).unwrap();
        assert_eq!(analysis.fold, fold(sequence, table, keep_unpaired).unwrap());
        assert_eq!(analysis.judgments.len(), analysis.fold.stems.len());

        let is_close = |rival: &Fold| rival.energy <= analysis.fold.energy + margin;
        for (judgment, stem) in analysis.judgments.iter().zip(&analysis.fold.stems) {
            let (rival, full_rival) = (&judgment.rival, &judgment.full_rival);
            question.check(rival);
            question.check(full_rival);
            assert_eq!(&judgment.stem, stem);
            assert!(pairs_kept(stem, rival) < stem.length && pairs_kept(stem, full_rival) == 0);
            assert!(analysis.fold.energy <= rival.energy && rival.energy <= full_rival.energy);
            assert_eq!(judgment.firmness == Firmness::Firm, !is_close(rival));
            assert_eq!(judgment.firmness == Firmness::Rivaled, is_close(full_rival));
            verdicts.push(judgment.firmness);
        }
    }
    for verdict in [Firmness::Firm, Firmness::PartlyRivaled, Firmness::Rivaled] {
        assert!(verdicts.contains(&verdict), "the draws no longer give {verdict:?}");
    }
}
