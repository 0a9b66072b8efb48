//! Draws questions up to the library's limits, scores each answer afresh, and looks for a better
//! one. All energies are made up.
use common::{has_pair, has_run, pairs_of, run_of, LONGEST};
use questions::{draw, draw_design, Question};
use std::{cmp::Reverse, collections::BTreeSet};
use stet_rnafold::{analyze, check_design, fold, Firmness, Fold, LoopKind, Mark, Pair, Run};

#[path = "../common/mod.rs"]
mod common;
mod questions;
mod scoring;
mod slow_search;

#[test]
fn long_sequences_fold_with_lists_of_any_length() {
    let mut largest_inner_loop = 0;
    for seed in 0..48 {
        let length = if seed % 4 == 0 { LONGEST } else { 50 + 19 * seed as usize };
        let question = draw(seed, length);
        println!("seed {seed}");
        let best = fold(&question.sequence, &question.table, &question.keep_unpaired).unwrap();
        question.check(&best);

        let two_sided = |kind| matches!(kind, LoopKind::Bulge | LoopKind::Interior);
        let sizes = best.loops.iter().filter(|part| two_sided(part.kind)).map(|part| part.unpaired);
        largest_inner_loop = sizes.fold(largest_inner_loop, usize::max);
    }
    assert!(largest_inner_loop > 200, "the draws no longer reach far into the lists");
}

#[test]
fn every_stem_of_a_long_sequence_gets_its_rivals() {
    let mut verdicts = vec![];
    for seed in 100..160 {
        let question = draw(seed, 50 + 4 * (seed as usize - 100));
        let Question { sequence, keep_unpaired, table } = &question;
        let margin = table.multiloop.abs() / 4;
        println!("seed {seed}");
        let analysis = analyze(sequence, table, keep_unpaired, margin).unwrap();
        assert_eq!(analysis.fold, fold(sequence, table, keep_unpaired).unwrap());
        assert_eq!(analysis.judgments.len(), analysis.fold.stems.len());

        let is_close = |rival: &Fold| rival.energy <= analysis.fold.energy + margin;
        for (judgment, stem) in analysis.judgments.iter().zip(&analysis.fold.stems) {
            let (rival, full_rival) = (&judgment.rival, &judgment.full_rival);
            question.check(rival);
            question.check(full_rival);
            assert_eq!(&judgment.stem, stem);
            assert!(!has_run(rival, run_of(stem)));
            assert!(!pairs_of(run_of(stem)).into_iter().any(|pair| has_pair(full_rival, pair)));
            assert!(analysis.fold.energy <= rival.energy && rival.energy <= full_rival.energy);
            assert_eq!(judgment.firmness == Firmness::Firm, !is_close(rival));
            assert_eq!(judgment.firmness == Firmness::Rivaled, is_close(full_rival));
            verdicts.push(judgment.firmness);
        }
    }
    for verdict in [Firmness::Firm, Firmness::PartlyRivaled, Firmness::Rivaled] {
        assert!(verdicts.contains(&verdict), "the draws no longer give {verdict:?}");
    }
}

#[test]
fn no_fold_of_a_long_sequence_is_more_stable() {
    for seed in 200..240 {
        let question = draw(seed, 50 + 6 * (seed as usize - 200));
        let best = fold(&question.sequence, &question.table, &question.keep_unpaired).unwrap();
        assert_eq!(best.energy, question.lowest_energy(&[]), "seed {seed}");
    }
}

#[test]
fn no_rival_in_a_long_sequence_is_overlooked() {
    let mut long_stems = 0;
    for seed in 300..420 {
        let question = draw(seed, 50 + 2 * (seed as usize % 40));
        let analysis =
            analyze(&question.sequence, &question.table, &question.keep_unpaired, 0).unwrap();
        let Some(judgment) = analysis.judgments.iter().max_by_key(|each| each.stem.length) else {
            continue;
        };

        let pairs = pairs_of(run_of(&judgment.stem));
        let lacking_one = pairs.iter().map(|&pair| question.lowest_energy(&[pair])).min();
        assert_eq!(Some(judgment.rival.energy), lacking_one, "seed {seed}");
        assert_eq!(judgment.full_rival.energy, question.lowest_energy(&pairs), "seed {seed}");
        long_stems += usize::from(pairs.len() >= 3);
    }
    assert!(long_stems >= 10, "the draws no longer give long stems");
}

#[test]
fn a_core_in_a_long_sequence_is_the_longest_firm_run() {
    // A core may be the longest run that the rival has, or other close folds may narrow it.
    let (mut as_in_rival, mut narrowed, mut no_firm_pair) = (0, 0, 0);
    for seed in 700..1500 {
        // Stems seldom fray under a drawn table, so half of the questions get the small caller's.
        let mut question = draw(seed, 50 + 2 * (seed as usize % 40));
        if seed % 2 == 1 {
            question.table = workbench::made_up_table();
        }
        let Question { sequence, keep_unpaired, table } = &question;
        let longest_stem = |margin| {
            let judgments = analyze(sequence, table, keep_unpaired, margin).unwrap().judgments;
            judgments.into_iter().max_by_key(|each| each.stem.length)
        };
        let Some(judgment) = longest_stem(0) else { continue };
        if judgment.rival.energy == judgment.full_rival.energy {
            continue;
        }

        let pairs = pairs_of(run_of(&judgment.stem));
        let without: Vec<_> = pairs.iter().map(|&pair| question.lowest_energy(&[pair])).collect();
        let depths = Vec::from_iter(0..pairs.len());
        let longest_run = |has: &dyn Fn(usize) -> bool| {
            let run = depths.split(|&at| !has(at)).min_by_key(|run| Reverse(run.len())).unwrap();
            let (first, last) = pairs[*run.first()?];
            Some(Run { outer: Pair { first, last }, length: run.len() })
        };
        let rivals_run = longest_run(&|at| has_pair(&judgment.rival, pairs[at]));

        // The core can only change where the margin reaches a fold that lacks one more pair.
        let partly_rivaled = judgment.rival.energy..judgment.full_rival.energy;
        let edges = without.iter().chain([&partly_rivaled.end]).flat_map(|&edge| [edge - 1, edge]);
        let best = question.lowest_energy(&[]);
        for limit in BTreeSet::from_iter(edges.filter(|limit| partly_rivaled.contains(limit))) {
            let expected = longest_run(&|at| without[at] > limit);
            assert_eq!(longest_stem(limit - best).unwrap().core, expected, "seed {seed}");
            match expected {
                None => no_firm_pair += 1,
                _ if expected == rivals_run => as_in_rival += 1,
                _ => narrowed += 1,
            }
        }
    }
    let counts = [as_in_rival, narrowed, no_firm_pair];
    assert!(counts.iter().all(|&count| count >= 10), "the draws give too few of some: {counts:?}");
}

fn breaks(fold: &Fold, mark: &Mark) -> bool {
    match mark {
        Mark::Pair(pair) => !fold.pairs.contains(pair),
        Mark::Unpaired(at) => fold.partners[*at].is_some(),
    }
}

#[test]
fn no_match_or_breaker_in_a_long_sequence_is_overlooked() {
    // The slow search forces a pair by a reward that outweighs any fold, which the library doesn't.
    const REWARD: i64 = 1 << 36;
    let (mut forced_pairs, mut forced_bases) = (0, 0);
    for seed in 500..620 {
        let question = draw(seed, 50 + 2 * (seed as usize % 40));
        let Question { sequence, keep_unpaired, table } = &question;
        let design = draw_design(seed, &question);
        println!("seed {seed}");
        let found = check_design(sequence, table, keep_unpaired, 0, &design).unwrap();

        question.check(&found.best_match);
        assert!(!found.marks.iter().any(|each| breaks(&found.best_match, &each.mark)));
        let is_intended = |first, last| {
            let pair = Mark::Pair(Pair { first, last });
            found.marks.iter().any(|each| each.mark == pair)
        };
        let lowest = question.lowest_total(|first, last| {
            match [first, last].map(|at| design.as_bytes()[at]) {
                [b'?', b'?'] => Some(0),
                _ => is_intended(first, last).then_some(-REWARD),
            }
        });
        let pairs = design.matches('(').count() as i64;
        assert_eq!(found.best_match.energy, lowest + pairs * REWARD);
        forced_pairs += usize::from(pairs > 0 && found.best_match != found.fold);

        // These are the marks that take a search.
        let unbroken = found.marks.iter().filter(|each| !breaks(&found.fold, &each.mark));
        for judgment in unbroken.step_by(5).take(4) {
            let lowest = match judgment.mark {
                Mark::Pair(pair) => Some(question.lowest_energy(&[(pair.first, pair.last)])),
                Mark::Unpaired(at) => {
                    let reward = |first, last| if first == at || last == at { -REWARD } else { 0 };
                    let total = question.lowest_total(|first, last| Some(reward(first, last)));
                    forced_bases += usize::from(total < -REWARD / 2);
                    (total < -REWARD / 2).then_some(total + REWARD)
                }
            };
            assert_eq!(judgment.breaker.as_ref().map(|breaker| breaker.energy), lowest);
            if let Some(breaker) = &judgment.breaker {
                question.check(breaker);
                assert!(breaks(breaker, &judgment.mark));
            }
        }
    }
    assert!(forced_pairs >= 20 && forced_bases >= 50, "the draws no longer force many pairs");
}
