//! Finds the firm cores of stems that fray. All energies are made up.
use common::run_of;
use stet_rnafold::{analyze, fold, EnergyTable, Firmness, Judgment, Pair, Run};
use workbench::{dot_bracket, made_up_table};

mod common;

fn judged(sequence: &str, margin: i64) -> Judgment {
    analyze(sequence, &made_up_table(), &[], margin).unwrap().judgments.remove(0)
}

fn run(first: usize, last: usize, length: usize) -> Run {
    Run { outer: Pair { first, last }, length }
}

#[track_caller]
fn assert_frays(judgment: Judgment, stem: Run, rival: (&str, i64), core: Option<Run>) {
    assert_eq!(run_of(&judgment.stem), stem);
    assert_eq!((dot_bracket(&judgment.rival).as_str(), judgment.rival.energy), rival);
    assert_eq!((judgment.firmness, judgment.core), (Firmness::PartlyRivaled, core));
}

#[test]
fn a_stem_may_fray_at_its_inner_end() {
    let judgment = judged("GGCACAAAAGUGCC", 270);
    assert_frays(judgment, run(0, 13, 5), ("((((......))))", -210), Some(run(0, 13, 4)));
}

#[test]
fn a_stem_may_fray_at_its_outer_end() {
    let judgment = judged("ACGCAAAAGCGU", 200);
    assert_frays(judgment, run(0, 11, 4), (".(((....))).", -80), Some(run(1, 10, 3)));
}

#[test]
fn bases_with_other_partners_are_not_in_the_core() {
    let judgment = judged("GGACCGAAAAAUCGGGUCC", 100);
    assert_frays(judgment, run(0, 18, 5), ("(((((((....)))).)))", -370), Some(run(0, 18, 3)));
}

#[test]
fn the_longest_run_is_the_core() {
    let judgment = judged("CGGGUACCGAAAACGGUGUUCG", 300);
    assert_frays(judgment, run(0, 21, 9), ("(((.(((((....))))).)))", -520), Some(run(4, 17, 5)));
}

#[test]
fn the_outermost_of_equally_long_runs_is_the_core() {
    let judgment = judged("GCGGGUACCAAAAGGUGUUCGC", 290);
    assert_frays(judgment, run(0, 21, 9), ("((((.((((....)))).))))", -520), Some(run(0, 21, 4)));
}

#[test]
fn one_pair_is_enough() {
    let table = EnergyTable { hairpin: vec![0, 0, 0, 0, 0, -250], ..made_up_table() };
    let judgment = analyze("GCAAAGC", &table, &[], 50).unwrap().judgments.remove(0);
    assert_frays(judgment, run(0, 6, 2), ("(.....)", -250), Some(run(0, 6, 1)));
}

#[test]
fn a_firm_or_rivaled_stem_has_no_core() {
    for (margin, firmness) in [(269, Firmness::Firm), (480, Firmness::Rivaled)] {
        let judgment = judged("GGCACAAAAGUGCC", margin);
        assert_eq!((judgment.firmness, judgment.core), (firmness, None));
    }

    let analysis = analyze("GCGCGAAAACGCGCAAGGGGAAAACCCCCAA", &made_up_table(), &[0], 100).unwrap();
    let found = analysis.judgments.iter().map(|each| (each.stem.outer, each.firmness, each.core));
    assert_eq!(
        found.collect::<Vec<_>>(),
        [
            (Pair { first: 1, last: 12 }, Firmness::Firm, None),
            (Pair { first: 16, last: 27 }, Firmness::Rivaled, None),
        ]
    );
}

#[test]
fn a_core_shrinks_as_the_margin_reaches_folds_that_lack_it() {
    let (sequence, stem, rival) = ("GGCACAAAAGUGCC", run(0, 13, 5), ("((((......))))", -210));

    // This fold is 300 above the best, and frays at the end that's whole in the rival.
    let other = fold(sequence, &made_up_table(), &[0]).unwrap();
    assert_eq!((dot_bracket(&other).as_str(), other.energy), (".((((....)))).", -480 + 300));

    assert_frays(judged(sequence, 299), stem, rival, Some(run(0, 13, 4)));
    assert_frays(judged(sequence, 300), stem, rival, Some(run(1, 12, 3)));
    assert_frays(judged(sequence, 479), stem, rival, Some(run(1, 12, 2)));
}

#[test]
fn several_folds_may_leave_equally_long_runs() {
    let judgment = judged("GCAUACUAAAAAGUGUGC", 400);
    assert_frays(judgment, run(0, 17, 7), ("((((((......))))))", -260), Some(run(1, 16, 2)));
}

#[test]
fn a_core_may_lie_outside_the_longest_run_of_the_rival() {
    // The rival leaves two runs of 3, and a fold that's exactly at the margin frays the outer one.
    let judgment = judged("AGCGGGGCUCGGCUUUGC", 300);
    assert_frays(judgment, run(1, 17, 7), (".(((.(((...))).)))", -130), Some(run(5, 13, 3)));
}

#[test]
fn a_stem_with_no_firm_pair_has_no_core() {
    let table = EnergyTable {
        stack: [[-100; 6]; 6],
        stem_end: [0; 6],
        hairpin: vec![-500],
        bulge: vec![0],
        interior: vec![0],
        asymmetry: vec![0],
        multiloop: 0,
        multiloop_stem: 0,
        multiloop_base: 0,
    };
    let mut analysis = analyze("GCAAAAGC", &table, &[], 100).unwrap();
    assert_eq!(analysis.fold.energy, -600);
    assert_frays(analysis.judgments.remove(0), run(0, 7, 2), ("(......)", -500), None);
}

#[test]
fn a_base_that_is_kept_unpaired_moves_the_stem_and_its_core() {
    for (keep_unpaired, stem, core) in
        [(&[][..], run(0, 15, 6), run(1, 14, 4)), (&[15], run(1, 14, 5), run(2, 13, 3))]
    {
        let analysis = analyze("GGGCACAAAAGUGCCC", &made_up_table(), keep_unpaired, 300).unwrap();
        let judgment = &analysis.judgments[0];
        assert_eq!(run_of(&judgment.stem), stem);
        assert_eq!(judgment.core, Some(core));
    }
}
