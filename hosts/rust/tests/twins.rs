//! Tables in which a stack may differ from its twin. All energies are made up.
use common::readme_table;
use stet_rnafold::PairKind::{self, Au, Cg, Gc, Gu, Ua, Ug};
use stet_rnafold::{analyze, check_design, fold, AnalyzeFailure, BadStrand, EnergyTable, Firmness};
use stet_rnafold::{CheckDesignFailure, FoldFailure, StackEntry, UnequalTwins};
use workbench::{dot_bracket, made_up_table};

mod common;

/// The outer pair, the inner pair and the energy.
type Entry = (PairKind, PairKind, i64);

/// The table in the README's example, with some stacks changed.
fn table_with(changes: &[Entry]) -> EnergyTable {
    let index = |pair| [Au, Cg, Gc, Ua, Gu, Ug].iter().position(|&kind| kind == pair).unwrap();
    let mut table = readme_table();
    for &(outer, inner, energy) in changes {
        table.stack[index(outer)][index(inner)] = energy;
    }
    table
}

fn assert_folds(sequence: &str, table: &EnergyTable, drawing: &str, energy: i64) {
    let best = fold(sequence, table, &[]).unwrap();
    assert_eq!((dot_bracket(&best).as_str(), best.energy), (drawing, energy));
    assert_eq!(analyze(sequence, table, &[], 100).unwrap().fold, best);
}

fn assert_refused(sequence: &str, table: &EnergyTable, entry: Entry, twin: Entry) {
    let [entry, twin] =
        [entry, twin].map(|(outer, inner, energy)| StackEntry { outer, inner, energy });
    let why = UnequalTwins { entry, twin };
    let folded = fold(sequence, table, &[]).unwrap_err().failed();
    assert_eq!(folded, Some(FoldFailure::UnequalTwins(why.clone())));
    let analyzed = analyze(sequence, table, &[], 100).unwrap_err().failed();
    assert_eq!(analyzed, Some(AnalyzeFailure::UnequalTwins(why)));
}

#[test]
fn a_table_of_equal_stacks_is_accepted() {
    let analysis = analyze("GGCACAAAAGUGCC", &table_with(&[]), &[5, 6], 100).unwrap();
    assert_eq!((analysis.fold.pairs.len(), analysis.fold.energy), (5, -520));
    assert_eq!(analysis.judgments[0].firmness, Firmness::Firm);
}

#[test]
fn unequal_twins_are_refused_whatever_the_sequence() {
    for sequence in ["GGACAAAAGUCC", "AAAA", ""] {
        assert_refused(sequence, &table_with(&[(Gc, Au, -300)]), (Gc, Au, -300), (Ua, Cg, -250));
    }
}

#[test]
fn the_message_names_both_entries_and_the_likely_cause() {
    let table = table_with(&[(Gc, Au, -300)]);
    let message = "stack[GC][AU] is -300, but its twin stack[UA][CG] is -250. \
        They're the same stack, read from each strand, so they must be equal. \
        The inner pairs may have been copied in reverse";
    assert_eq!(fold("", &table, &[]).unwrap_err().to_string(), message);
    assert_eq!(analyze("", &table, &[], 100).unwrap_err().to_string(), message);
}

#[test]
fn equal_twins_give_a_stem_the_same_energy_from_either_strand() {
    let table = table_with(&[(Gc, Au, -300), (Ua, Cg, -300)]);
    assert_folds("GGACAAAAGUCC", &table, "((((....))))", -320);
    assert_folds("GUCCAAAAGGAC", &table, "((((....))))", -320);
}

#[test]
fn an_entry_that_is_its_own_twin_may_hold_anything() {
    let table = table_with(&[(Gc, Cg, -400), (Cg, Gc, -100)]);
    assert_folds("GGCAAAAGCC", &table, "(((....)))", -170);
    assert_folds("CGGAAAACCG", &table, "..........", 0);
}

#[test]
fn that_table_is_refused_with_its_inner_pairs_reversed() {
    let table = table_with(&[(Gc, Gc, -400), (Cg, Cg, -100)]);
    assert_refused("CGGAAAACCG", &table, (Cg, Cg, -100), (Gc, Gc, -400));
}

#[test]
fn the_first_entry_that_differs_is_given() {
    let table = table_with(&[(Ug, Ug, -251)]);
    assert_refused("GGACAAAAGUCC", &table, (Gu, Gu, -250), (Ug, Ug, -251));
    let table = table_with(&[(Ug, Ug, -251), (Ua, Ua, -249)]);
    assert_refused("GGACAAAAGUCC", &table, (Au, Au, -250), (Ua, Ua, -249));
}

#[test]
fn a_bad_strand_is_refused_before_unequal_twins() {
    let table = table_with(&[(Gc, Au, -300)]);
    for (sequence, kept, why) in [
        ("ACGN", &[][..], BadStrand::NotABase(3)),
        ("ACGU", &[4], BadStrand::NoSuchPosition(4)),
        (&"A".repeat(1001), &[], BadStrand::TooLong(1001)),
    ] {
        let folded = fold(sequence, &table, kept).unwrap_err().failed();
        assert_eq!(folded, Some(FoldFailure::BadStrand(why.clone())));
        let analyzed = analyze(sequence, &table, kept, 100).unwrap_err().failed();
        assert_eq!(analyzed, Some(AnalyzeFailure::BadStrand(why)));
    }
}

#[test]
fn unequal_twins_are_refused_before_a_bad_design() {
    let mut table = made_up_table();
    table.stack[2][0] = -300;
    let why = UnequalTwins {
        entry: StackEntry { outer: Gc, inner: Au, energy: -300 },
        twin: StackEntry { outer: Ua, inner: Cg, energy: -200 },
    };
    let checked = check_design("GGACAAAAGUCC", &table, &[], 100, "x").unwrap_err().failed();
    assert_eq!(checked, Some(CheckDesignFailure::UnequalTwins(why)));
}
