//! Runs the longest sequences that the library takes. All energies are made up.
use common::{has_run, padded, run_of, scrambled, LONGEST};
use std::fmt::Debug;
use stet_rnafold::{analyze, check_design, fold, stet, EnergyTable, Firmness, Fold};
use stet_rnafold::{Run, Verdict};
use workbench::{dot_bracket, made_up_table};

mod common;

fn flat_table(energy: i64) -> EnergyTable {
    EnergyTable {
        stack: [[energy; 6]; 6],
        stem_end: [energy; 6],
        hairpin: vec![energy],
        bulge: vec![energy],
        interior: vec![energy],
        asymmetry: vec![energy],
        multiloop: energy,
        multiloop_stem: energy,
        multiloop_base: energy,
    }
}

fn sum_of_parts(fold: &Fold) -> i64 {
    fold.stems.iter().zip(&fold.loops).map(|(stem, closed)| stem.energy + closed.energy).sum()
}

#[test]
fn the_longest_sequence_is_analyzed() {
    let analysis = analyze(&scrambled(LONGEST), &made_up_table(), &[], 100).unwrap();
    let best = &analysis.fold;
    assert!(best.stems.len() > 20);
    assert_eq!(sum_of_parts(best), best.energy);

    // Each rival is a fold too, so it must not disprove another stem's verdict or core.
    assert!(analysis.judgments.iter().any(|each| each.core.is_some()));
    let rivals = analysis.judgments.iter().flat_map(|each| [&each.rival, &each.full_rival]);
    for rival in rivals {
        assert_eq!(sum_of_parts(rival), rival.energy);
        assert!(rival.energy >= best.energy);
        for judgment in &analysis.judgments {
            let has_stem = has_run(rival, run_of(&judgment.stem));
            assert!(has_stem || rival.energy >= judgment.rival.energy);
            assert!(
                has_stem || rival.energy > best.energy + 100 || judgment.firmness != Firmness::Firm
            );
            if let Some(core) = judgment.core {
                assert!(has_run(rival, core) || rival.energy > best.energy + 100);
            }
        }
    }
}

#[test]
fn the_ends_of_the_range_of_energies_fit() {
    let sequence = "GC".repeat(LONGEST / 2);
    assert_eq!(fold(&sequence, &flat_table(100_000), &[]).unwrap().energy, 0);
    let best = fold(&sequence, &flat_table(-100_000), &[]).unwrap();
    assert!(best.energy < -100_000_000);
    assert_eq!(sum_of_parts(&best), best.energy);
}

#[test]
fn the_longest_stem_is_judged() {
    let sequence = format!("{}AAAA{}", "G".repeat(498), "C".repeat(498));
    let analysis = analyze(&sequence, &made_up_table(), &[], 299).unwrap();
    assert_eq!(analysis.fold.energy, 497 * -300 + 520);
    assert_eq!(analysis.judgments[0].firmness, Firmness::Firm);
    assert_eq!(analysis.judgments[0].full_rival.energy, 496 * -300 + 530);

    let frayed = analyze(&sequence, &made_up_table(), &[], 300).unwrap();
    let core = frayed.judgments[0].core.unwrap();
    assert_eq!((core.outer.first, core.outer.last, core.length), (1, 998, 497));
}

#[test]
fn a_long_stem_with_many_weak_pairs_gets_its_core() {
    // An AU between two CGs opens for 560, and a CG between two others for 760.
    let arm = format!("{}CCCCCCCCA{}CCC", "CCCA".repeat(60), "CCCA".repeat(61));
    let other_arm: String =
        arm.chars().rev().map(|base| if base == 'A' { 'U' } else { 'G' }).collect();
    let sequence = format!("{arm}AAAA{other_arm}");
    let judged =
        |margin| analyze(&sequence, &made_up_table(), &[], margin).unwrap().judgments.remove(0);

    let judgment = judged(560);
    let Run { outer, length } = judgment.core.unwrap();
    assert_eq!((judgment.stem.length, outer.first, length), (496, 240, 8));

    let judgment = judged(760);
    assert_eq!((judgment.firmness, judgment.core), (Firmness::PartlyRivaled, None));
}

#[test]
fn a_list_that_repeats_its_last_entry_gives_the_same_fold() {
    let (sequence, short) = (scrambled(LONGEST), made_up_table());
    let long = padded(short.clone(), 2 * LONGEST);
    assert_eq!(fold(&sequence, &long, &[]).unwrap(), fold(&sequence, &short, &[]).unwrap());
}

#[test]
fn the_longest_design_is_checked() {
    // The best fold breaks none of its own marks, so each of them takes a search.
    let (sequence, table) = (scrambled(LONGEST), made_up_table());
    let best = fold(&sequence, &table, &[]).unwrap();
    let found = check_design(&sequence, &table, &[], 100, &dot_bracket(&best)).unwrap();
    assert_eq!((&found.fold, &found.best_match), (&best, &best));
    assert_eq!(found.marks.len(), LONGEST - best.pairs.len());

    let breakers = found.marks.iter().map(|each| each.breaker.as_ref().unwrap());
    for (judgment, breaker) in found.marks.iter().zip(breakers.clone()) {
        assert_eq!(sum_of_parts(breaker), breaker.energy);
        assert_eq!(judgment.is_firm, breaker.energy > best.energy + 100);
    }
    assert_eq!(found.rival.map(|rival| rival.energy), breakers.map(|each| each.energy).min());
    assert_eq!(found.verdict, Verdict::Contested);
}

#[test]
fn the_least_stable_match_fits() {
    // Every hairpin and multiloop costs the most that it can, and no pair may be left out.
    let sequence = format!("{}GAAAC{}AA", "GGAAAC".repeat(141), "C".repeat(141)) + "GAAACA";
    let design = format!("{}(???){}??", "((???)".repeat(141), ")".repeat(141)) + "(???)?";
    assert_eq!(sequence.len(), LONGEST);
    let found = check_design(&sequence, &flat_table(100_000), &[], 0, &design).unwrap();
    assert_eq!((found.verdict, found.fold.energy), (Verdict::Missed, 0));
    assert_eq!(found.best_match.energy, (143 * 3 + 141 * 6) * 100_000);
}

fn assert_same_on_any_threads<T: Debug + PartialEq + Sync>(call: impl Fn() -> T + Sync) {
    let alone = stet::Limits::new().loop_threads(1).run(&call);
    std::thread::scope(|scope| {
        for _ in 0..4 {
            scope.spawn(|| assert_eq!(call(), alone));
        }
    });
}

#[test]
fn the_answer_is_the_same_on_one_thread_and_for_callers_at_once() {
    let (sequence, table) = (scrambled(200), made_up_table());
    assert_same_on_any_threads(|| analyze(&sequence, &table, &[], 100).unwrap());
}

#[test]
fn a_design_gets_the_same_answer_on_one_thread_and_for_callers_at_once() {
    let (sequence, table) = (scrambled(120), made_up_table());
    let design = dot_bracket(&fold(&sequence, &table, &[10, 60]).unwrap());
    assert_same_on_any_threads(|| check_design(&sequence, &table, &[], 100, &design).unwrap());
}
