//! Draws questions up to the library's limits, scores each answer afresh, and looks for a better
//! one. All energies are made up.
use common::{has_pair, has_run, pairs_of, run_of, twin_of, LONGEST};
use std::{cmp::Reverse, collections::BTreeSet};
use stet_rnafold::{analyze, check_design, fold, EnergyTable, Firmness, Fold, LoopKind};
use stet_rnafold::{Mark, Pair, Run, Stem};

mod common;

struct Rng(u64);

impl Rng {
    fn below(&mut self, limit: usize) -> usize {
        self.0 = self.0.wrapping_mul(6364136223846793005).wrapping_add(1442695040888963407);
        (self.0 >> 33) as usize % limit
    }

    fn one_of<T: Copy>(&mut self, choices: &[T]) -> T {
        choices[self.below(choices.len())]
    }

    fn energy(&mut self, (low, high): (i64, i64)) -> i64 {
        low + self.below((high - low + 1) as usize) as i64
    }

    /// The list may be short, about as long as the sequence, or longer. Unless it has just one
    /// entry, those for the sizes below `smallest` have to be 0.
    fn by_size(&mut self, range: (i64, i64), length: usize, smallest: usize) -> Vec<i64> {
        let size = match self.below(4) {
            0 => 1 + self.below(40),
            1 => length - 8 + self.below(12),
            _ => 1 + self.below(length + 100),
        };
        let mut list: Vec<i64> = (0..size).map(|_| self.energy(range)).collect();

        // One size gets a reward, so that a loop of that size may win however large it is.
        list[self.below(size)] = -range.1.abs();
        if size > 1 {
            list[..smallest.min(size)].fill(0);
        }
        list
    }
}

struct Question {
    sequence: String,
    keep_unpaired: Vec<usize>,
    table: EnergyTable,
}

/// Copies each stack to its twin, which leaves 21 energies that are unrelated.
fn with_equal_twins(mut stack: [[i64; 6]; 6]) -> [[i64; 6]; 6] {
    for outer in 0..6 {
        for inner in 0..6 {
            let (row, column) = twin_of(outer, inner);
            stack[row][column] = stack[outer][inner];
        }
    }
    stack
}

fn draw(seed: u64, length: usize) -> Question {
    let rng = &mut Rng(seed.wrapping_mul(0x9e3779b97f4a7c15));
    let letters = rng.one_of(&["ACGU", "ACGU", "GC", "GU", "AAAAAAGC"]).as_bytes();
    let sequence = (0..length).map(|_| rng.one_of(letters) as char).collect();

    // With most bases kept unpaired, the loops reach far into the lists.
    let percent = rng.one_of(&[0, 10, 60, 95]);
    let keep_unpaired = (0..length).filter(|_| rng.below(100) < percent).collect();

    // The first range gives ties, and the last drives the tables as low as they go.
    let range = rng.one_of(&[(-1, 1), (-300, 300), (-100_000, 100_000), (-100_000, -99_999)]);

    // Stems only grow long where stacks pay and loops cost.
    let top = i64::abs(range.1);
    let (stacks, ends, range) =
        rng.one_of(&[(range, range, range), ((-top / 2, 0), (0, top / 8), (top / 2, top))]);
    let table = EnergyTable {
        stack: with_equal_twins([(); 6].map(|_| [(); 6].map(|_| rng.energy(stacks)))),
        stem_end: [(); 6].map(|_| rng.energy(ends)),
        hairpin: rng.by_size(range, length, 3),
        bulge: rng.by_size(range, length, 1),
        interior: rng.by_size(range, length, 2),
        asymmetry: rng.by_size(range, length, 0),
        multiloop: rng.energy(range),
        multiloop_stem: rng.energy(range),
        multiloop_base: rng.energy(range),
    };
    Question { sequence, keep_unpaired, table }
}

impl Question {
    /// The pair's place in the table's order, if the pair is allowed.
    fn kind(&self, first: usize, last: usize) -> Option<usize> {
        let is_kept = |at| self.keep_unpaired.contains(&at);
        if last <= first + 3 || is_kept(first) || is_kept(last) {
            return None;
        }
        let letters = [first, last].map(|at| self.sequence.as_bytes()[at]);
        [b"AU", b"CG", b"GC", b"UA", b"GU", b"UG"].iter().position(|kind| **kind == letters)
    }

    fn stem_energy(&self, stem: &Stem) -> i64 {
        let kind = |depth| self.kind(stem.outer.first + depth, stem.outer.last - depth).unwrap();
        let stacks: i64 = (1..stem.length).map(|at| self.table.stack[kind(at - 1)][kind(at)]).sum();
        self.table.stem_end[kind(0)] + stacks + self.table.stem_end[kind(stem.length - 1)]
    }

    /// Scores a loop from its runs of unpaired bases, which its inner stems separate.
    fn loop_energy(&self, runs: &[usize]) -> (LoopKind, i64) {
        let entry = |list: &[i64], size: usize| list[size.min(list.len() - 1)];
        let (table, unpaired) = (&self.table, runs.iter().sum());
        match *runs {
            [_] => (LoopKind::Hairpin, entry(&table.hairpin, unpaired)),
            [0, _] | [_, 0] => (LoopKind::Bulge, entry(&table.bulge, unpaired)),
            [before, after] => {
                let asymmetry = entry(&table.asymmetry, before.abs_diff(after));
                (LoopKind::Interior, entry(&table.interior, unpaired) + asymmetry)
            }
            _ => {
                let stems = table.multiloop_stem * runs.len() as i64;
                let bases = table.multiloop_base * unpaired as i64;
                (LoopKind::Multiloop, table.multiloop + stems + bases)
            }
        }
    }

    /// Reads the brackets from left to right, and expects the parts that the fold lists.
    fn check(&self, fold: &Fold) {
        let mut open = vec![(usize::MAX, vec![0])];
        let mut loops = vec![];
        for (at, partner) in fold.partners.iter().enumerate() {
            match *partner {
                None => *open.last_mut().unwrap().1.last_mut().unwrap() += 1,
                Some(last) if last > at => open.push((at, vec![0])),
                Some(first) => {
                    let (opened, runs) = open.pop().unwrap();
                    assert_eq!((opened, fold.partners[first]), (first, Some(at)));
                    if runs != [0, 0] {
                        loops.push((first, at, runs.iter().sum(), self.loop_energy(&runs)));
                    }
                    open.last_mut().unwrap().1.push(0);
                }
            }
        }
        assert_eq!((fold.partners.len(), open.len()), (self.sequence.len(), 1));

        loops.sort_by_key(|part| part.0);
        let listed = fold.loops.iter().map(|part| {
            (part.closing.first, part.closing.last, part.unpaired, (part.kind, part.energy))
        });
        assert_eq!(listed.collect::<Vec<_>>(), loops);

        let mut total = 0;
        for (stem, closed) in fold.stems.iter().zip(&fold.loops) {
            assert!(has_run(fold, run_of(stem)));
            assert_eq!(stem.outer.first + stem.length - 1, closed.closing.first);
            assert_eq!(stem.energy, self.stem_energy(stem));
            total += stem.energy + closed.energy;
        }
        assert_eq!(fold.stems.iter().map(|stem| stem.length).sum::<usize>(), fold.pairs.len());
        assert_eq!(fold.partners.iter().flatten().count(), 2 * fold.pairs.len());
        assert_eq!(fold.energy, total);
    }

    /// The lowest energy of a fold with no banned pair.
    fn lowest_energy(&self, banned: &[(usize, usize)]) -> i64 {
        self.lowest_total(|first, last| (!banned.contains(&(first, last))).then_some(0))
    }

    /// The same, where `extra` adds to each pair's energy, or bans the pair. It tries every pair
    /// inside every other, with none of the library's short cuts for large loops.
    fn lowest_total(&self, extra: impl Fn(usize, usize) -> Option<i64>) -> i64 {
        const NO_FOLD: i64 = 1 << 50;
        let (table, size) = (&self.table, self.sequence.len());

        // By first position: each pair's last, and the energy of a stem that starts with the pair.
        let mut stems: Vec<Vec<(usize, i64)>> = vec![vec![]; size];
        // `[from][to]` as part of a multiloop, with at least one stem and with at least two.
        let mut one = vec![vec![NO_FOLD; size + 1]; size + 1];
        let mut two = one.clone();
        let mut exterior = vec![0; size + 1];

        for first in (0..size).rev() {
            for last in first..size {
                let Some(kind) = self.kind(first, last) else { continue };
                let Some(extra) = extra(first, last) else { continue };
                let multiloop = table.multiloop + table.multiloop_stem + two[first + 1][last];
                let mut inside = multiloop.min(self.loop_energy(&[last - first - 1]).1);
                for (inner_first, inner_stems) in (first + 1..last).zip(&stems[first + 1..]) {
                    for &(inner_last, inner) in inner_stems.iter().take_while(|stem| stem.0 < last)
                    {
                        let runs = [inner_first - first - 1, last - inner_last - 1];
                        let between = if runs == [0, 0] {
                            // A stack takes the place of the two ends that meet.
                            let inner_kind = self.kind(inner_first, inner_last).unwrap();
                            table.stack[kind][inner_kind]
                                - table.stem_end[kind]
                                - table.stem_end[inner_kind]
                        } else {
                            self.loop_energy(&runs).1
                        };
                        inside = inside.min(between + inner);
                    }
                }
                stems[first].push((last, inside + 2 * table.stem_end[kind] + extra));
            }

            for to in first + 1..=size {
                let mut lone = one[first + 1][to] + table.multiloop_base;
                let mut forked = two[first + 1][to] + table.multiloop_base;
                for &(last, stem) in stems[first].iter().take_while(|stem| stem.0 < to) {
                    let branch = stem + table.multiloop_stem;
                    lone = lone.min(branch + (to - last - 1) as i64 * table.multiloop_base);
                    forked = forked.min(branch + one[last + 1][to]);
                }
                (one[first][to], two[first][to]) = (lone.min(forked), forked);
            }

            let paired = stems[first].iter().map(|&(last, stem)| stem + exterior[last + 1]);
            exterior[first] = paired.fold(exterior[first + 1], i64::min);
        }
        exterior[0]
    }
}

#[test]
fn long_sequences_fold_with_lists_of_any_length() {
    let mut largest_inner_loop = 0;
    for seed in 0..48 {
        let length = if seed % 4 == 0 { LONGEST } else { 50 + 19 * seed as usize };
        let question = draw(seed, length);
        println!("seed {seed}");
        let best = fold(&question.sequence, &question.table, &question.keep_unpaired).unwrap();
        question.check(&best);

        let two_sided = |kind| matches!(kind, LoopKind::Bulge | LoopKind::Interior);
        let sizes = best.loops.iter().filter(|part| two_sided(part.kind)).map(|part| part.unpaired);
        largest_inner_loop = sizes.fold(largest_inner_loop, usize::max);
    }
    assert!(largest_inner_loop > 200, "the draws no longer reach far into the lists");
}

#[test]
fn every_stem_of_a_long_sequence_gets_its_rivals() {
    let mut verdicts = vec![];
    for seed in 100..160 {
        let question = draw(seed, 50 + 4 * (seed as usize - 100));
        let Question { sequence, keep_unpaired, table } = &question;
        let margin = table.multiloop.abs() / 4;
        println!("seed {seed}");
        let analysis = analyze(sequence, table, keep_unpaired, margin).unwrap();
        assert_eq!(analysis.fold, fold(sequence, table, keep_unpaired).unwrap());
        assert_eq!(analysis.judgments.len(), analysis.fold.stems.len());

        let is_close = |rival: &Fold| rival.energy <= analysis.fold.energy + margin;
        for (judgment, stem) in analysis.judgments.iter().zip(&analysis.fold.stems) {
            let (rival, full_rival) = (&judgment.rival, &judgment.full_rival);
            question.check(rival);
            question.check(full_rival);
            assert_eq!(&judgment.stem, stem);
            assert!(!has_run(rival, run_of(stem)));
            assert!(!pairs_of(run_of(stem)).into_iter().any(|pair| has_pair(full_rival, pair)));
            assert!(analysis.fold.energy <= rival.energy && rival.energy <= full_rival.energy);
            assert_eq!(judgment.firmness == Firmness::Firm, !is_close(rival));
            assert_eq!(judgment.firmness == Firmness::Rivaled, is_close(full_rival));
            verdicts.push(judgment.firmness);
        }
    }
    for verdict in [Firmness::Firm, Firmness::PartlyRivaled, Firmness::Rivaled] {
        assert!(verdicts.contains(&verdict), "the draws no longer give {verdict:?}");
    }
}

#[test]
fn no_fold_of_a_long_sequence_is_more_stable() {
    for seed in 200..240 {
        let question = draw(seed, 50 + 6 * (seed as usize - 200));
        let best = fold(&question.sequence, &question.table, &question.keep_unpaired).unwrap();
        assert_eq!(best.energy, question.lowest_energy(&[]), "seed {seed}");
    }
}

#[test]
fn no_rival_in_a_long_sequence_is_overlooked() {
    let mut long_stems = 0;
    for seed in 300..420 {
        let question = draw(seed, 50 + 2 * (seed as usize % 40));
        let analysis =
            analyze(&question.sequence, &question.table, &question.keep_unpaired, 0).unwrap();
        let Some(judgment) = analysis.judgments.iter().max_by_key(|each| each.stem.length) else {
            continue;
        };

        let pairs = pairs_of(run_of(&judgment.stem));
        let lacking_one = pairs.iter().map(|&pair| question.lowest_energy(&[pair])).min();
        assert_eq!(Some(judgment.rival.energy), lacking_one, "seed {seed}");
        assert_eq!(judgment.full_rival.energy, question.lowest_energy(&pairs), "seed {seed}");
        long_stems += usize::from(pairs.len() >= 3);
    }
    assert!(long_stems >= 10, "the draws no longer give long stems");
}

#[test]
fn a_core_in_a_long_sequence_is_the_longest_firm_run() {
    let (mut left_by_rival, mut shorter, mut withheld) = (0, 0, 0);
    for seed in 700..1500 {
        // Stems seldom fray under a drawn table, so half of the questions get the small caller's.
        let mut question = draw(seed, 50 + 2 * (seed as usize % 40));
        if seed % 2 == 1 {
            question.table = workbench::made_up_table();
        }
        let Question { sequence, keep_unpaired, table } = &question;
        let longest_stem = |margin| {
            let judgments = analyze(sequence, table, keep_unpaired, margin).unwrap().judgments;
            judgments.into_iter().max_by_key(|each| each.stem.length)
        };
        let Some(judgment) = longest_stem(0) else { continue };
        if judgment.rival.energy == judgment.full_rival.energy {
            continue;
        }

        let pairs = pairs_of(run_of(&judgment.stem));
        let without: Vec<_> = pairs.iter().map(|&pair| question.lowest_energy(&[pair])).collect();
        let depths = Vec::from_iter(0..pairs.len());
        let longest_run = |has: &dyn Fn(usize) -> bool| {
            let run = depths.split(|&at| !has(at)).min_by_key(|run| Reverse(run.len())).unwrap();
            let (first, last) = pairs[*run.first()?];
            Some(Run { outer: Pair { first, last }, length: run.len() })
        };
        let left = longest_run(&|at| has_pair(&judgment.rival, pairs[at]));

        // The core can only change where the margin reaches a fold that lacks one more pair.
        let partly_rivaled = judgment.rival.energy..judgment.full_rival.energy;
        let edges = without.iter().chain([&partly_rivaled.end]).flat_map(|&edge| [edge - 1, edge]);
        let best = question.lowest_energy(&[]);
        for limit in BTreeSet::from_iter(edges.filter(|limit| partly_rivaled.contains(limit))) {
            let expected = longest_run(&|at| without[at] > limit);
            assert_eq!(longest_stem(limit - best).unwrap().core, expected, "seed {seed}");
            match expected {
                None => withheld += 1,
                _ if expected == left => left_by_rival += 1,
                _ => shorter += 1,
            }
        }
    }
    let counts = [left_by_rival, shorter, withheld];
    assert!(counts.iter().all(|&count| count >= 10), "the draws give too few of some: {counts:?}");
}

/// Draws a design from the fold that another table gives, with `?` for many of its marks.
fn draw_design(seed: u64, question: &Question) -> String {
    let (rng, length) = (&mut Rng(seed), question.sequence.len());
    let other = fold(&question.sequence, &draw(!seed, length).table, &question.keep_unpaired);
    let percent = rng.one_of(&[10, 30, 100]);
    let mut design = vec!['?'; length];
    for (at, partner) in other.unwrap().partners.into_iter().enumerate() {
        match partner {
            _ if rng.below(100) >= percent => {}
            None => design[at] = '.',
            Some(last) if last > at => (design[at], design[last]) = ('(', ')'),
            Some(_) => {}
        }
    }
    design.into_iter().collect()
}

fn breaks(fold: &Fold, mark: &Mark) -> bool {
    match mark {
        Mark::Pair(pair) => !fold.pairs.contains(pair),
        Mark::Unpaired(at) => fold.partners[*at].is_some(),
    }
}

#[test]
fn no_match_or_breaker_in_a_long_sequence_is_overlooked() {
    // The slow search forces a pair by a reward that outweighs any fold, which the library doesn't.
    const REWARD: i64 = 1 << 36;
    let (mut forced_pairs, mut forced_bases) = (0, 0);
    for seed in 500..620 {
        let question = draw(seed, 50 + 2 * (seed as usize % 40));
        let Question { sequence, keep_unpaired, table } = &question;
        let design = draw_design(seed, &question);
        println!("seed {seed}");
        let found = check_design(sequence, table, keep_unpaired, 0, &design).unwrap();

        question.check(&found.best_match);
        assert!(!found.marks.iter().any(|each| breaks(&found.best_match, &each.mark)));
        let is_intended = |first, last| {
            let pair = Mark::Pair(Pair { first, last });
            found.marks.iter().any(|each| each.mark == pair)
        };
        let lowest = question.lowest_total(|first, last| {
            match [first, last].map(|at| design.as_bytes()[at]) {
                [b'?', b'?'] => Some(0),
                _ => is_intended(first, last).then_some(-REWARD),
            }
        });
        let pairs = design.matches('(').count() as i64;
        assert_eq!(found.best_match.energy, lowest + pairs * REWARD);
        forced_pairs += usize::from(pairs > 0 && found.best_match != found.fold);

        // These are the marks that take a search.
        let kept = found.marks.iter().filter(|each| !breaks(&found.fold, &each.mark));
        for judgment in kept.step_by(5).take(4) {
            let lowest = match judgment.mark {
                Mark::Pair(pair) => Some(question.lowest_energy(&[(pair.first, pair.last)])),
                Mark::Unpaired(at) => {
                    let reward = |first, last| if first == at || last == at { -REWARD } else { 0 };
                    let total = question.lowest_total(|first, last| Some(reward(first, last)));
                    forced_bases += usize::from(total < -REWARD / 2);
                    (total < -REWARD / 2).then_some(total + REWARD)
                }
            };
            assert_eq!(judgment.breaker.as_ref().map(|breaker| breaker.energy), lowest);
            if let Some(breaker) = &judgment.breaker {
                question.check(breaker);
                assert!(breaks(breaker, &judgment.mark));
            }
        }
    }
    assert!(forced_pairs >= 20 && forced_bases >= 50, "the draws no longer force many pairs");
}
