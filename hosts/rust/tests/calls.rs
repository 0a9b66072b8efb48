//! Calls the built library as a workbench would. All energies are made up.
use common::{rejection, twin_of};
use stet_rnafold::{analyze, check_design, fold};
use stet_rnafold::{BadStrand, EnergyTable, Firmness, FoldFailure, LoopKind};
use workbench::{dot_bracket, made_up_table};

mod common;

#[test]
fn a_hairpin_comes_back_with_its_parts() {
    let best = fold("GGGGAAAACCCC", &made_up_table(), &[]).unwrap();
    assert_eq!(dot_bracket(&best), "((((....))))");
    assert_eq!((best.stems[0].length, best.stems[0].energy), (4, -900));
    assert_eq!((best.loops[0].kind, best.loops[0].energy), (LoopKind::Hairpin, 520));
    assert_eq!(best.energy, -380);
}

#[test]
fn bases_can_be_kept_unpaired() {
    let best = fold("GGGGAAAACCCC", &made_up_table(), &[0, 11]).unwrap();
    assert_eq!(dot_bracket(&best), ".(((....))).");
}

#[test]
fn a_bad_strand_says_what_is_wrong() {
    let why = |sequence: &str, kept: &[usize]| {
        fold(sequence, &made_up_table(), kept).unwrap_err().failed()
    };
    assert_eq!(why("ACNG", &[]), Some(FoldFailure::BadStrand(BadStrand::NotABase(2))));
    assert_eq!(why("ACGU", &[4]), Some(FoldFailure::BadStrand(BadStrand::NoSuchPosition(4))));
    assert_eq!(why(&"A".repeat(1001), &[]), Some(FoldFailure::BadStrand(BadStrand::TooLong(1001))));
}

#[test]
fn a_bad_table_is_rejected() {
    for table in [
        EnergyTable { bulge: vec![], ..made_up_table() },
        EnergyTable { hairpin: vec![0, 0, 0, 100_001], ..made_up_table() },
        EnergyTable { hairpin: vec![0, 100_001], ..made_up_table() },
        EnergyTable { stack: [[-100_001; 6]; 6], ..made_up_table() },
    ] {
        assert!(rejection(fold("GGGGAAAACCCC", &table, &[])).is_some());
    }
}

#[test]
fn a_bad_argument_is_rejected_before_unequal_twins() {
    let mut table = EnergyTable { stack: [[-250; 6]; 6], ..made_up_table() };
    table.stack[2][0] = -100_001;
    assert!(rejection(fold("ACGU", &table, &[])).is_some());
    assert!(rejection(analyze("ACGU", &table, &[], 100)).is_some());

    table.stack[2][0] = -300;
    assert!(rejection(analyze("ACGU", &table, &[], -1)).is_some());
    assert!(rejection(fold("ACGU", &table, &[usize::MAX])).is_some());
    assert!(
        rejection(fold("ACGU", &EnergyTable { bulge: vec![1, 1], ..table.clone() }, &[])).is_some()
    );
    assert!(rejection(fold("ACGU", &EnergyTable { bulge: vec![], ..table }, &[])).is_some());
}

/// Every energy in the table, but for the entries that have to be 0.
fn entries(table: &mut EnergyTable) -> Vec<&mut i64> {
    let EnergyTable {
        stack,
        stem_end,
        hairpin,
        bulge,
        interior,
        asymmetry,
        multiloop,
        multiloop_stem,
        multiloop_base,
    } = table;
    let lists = [&mut hairpin[3..], &mut bulge[1..], &mut interior[2..], asymmetry];
    let lists = lists.into_iter().flatten();
    let multiloop = [multiloop, multiloop_stem, multiloop_base];
    stack.iter_mut().flatten().chain(stem_end).chain(lists).chain(multiloop).collect()
}

// The proof that no sum overflows supposes this of every entry.
#[test]
fn each_energy_is_held_to_its_range() {
    for at in 0..entries(&mut made_up_table()).len() {
        for energy in [i64::MIN, -100_001, -100_000, 100_000, 100_001, 1 << 32, i64::MAX] {
            let mut table = made_up_table();
            *entries(&mut table)[at] = energy;

            // Only a stack that's in range gets an equal twin, so each range is tested alone.
            let is_in_range = (-100_000..=100_000).contains(&energy);
            if is_in_range && at < 36 {
                let (row, column) = twin_of(at / 6, at % 6);
                table.stack[row][column] = energy;
            }

            let folded = fold("GGGGAAAACCCC", &table, &[]);
            let analyzed = analyze("GGGGAAAACCCC", &table, &[], 0);
            if is_in_range {
                assert_eq!(folded.unwrap(), analyzed.unwrap().fold);
            } else {
                assert!(rejection(folded).is_some(), "{energy} at entry {at}");
                assert!(rejection(analyzed).is_some(), "{energy} at entry {at}");
            }
        }
    }
}

#[test]
fn a_huge_position_is_refused() {
    let keeping = |at| fold("GGGGAAAACCCC", &made_up_table(), &[at]);
    for at in [1 << 32, 1 << 56] {
        assert_eq!(
            keeping(at).unwrap_err().failed(),
            Some(FoldFailure::BadStrand(BadStrand::NoSuchPosition(at)))
        );
    }

    // A Stet `Size` stops there, so the crate refuses these before the library sees them.
    for at in [(1 << 56) + 1, usize::MAX] {
        assert!(rejection(keeping(at)).is_some());
    }
}

#[test]
fn a_stem_is_judged_against_the_margin() {
    let judged = |margin| {
        analyze("GGGGAAAACCCC", &made_up_table(), &[], margin).unwrap().judgments.remove(0)
    };
    assert_eq!(judged(299).firmness, Firmness::Firm);
    assert_eq!(judged(300).firmness, Firmness::PartlyRivaled);
    assert_eq!(dot_bracket(&judged(300).rival), ".(((....))).");
    assert_eq!(judged(310).firmness, Firmness::Rivaled);
    assert_eq!(dot_bracket(&judged(310).full_rival), "(((.....))).");
    assert_eq!(judged(i64::MAX).firmness, Firmness::Rivaled);
}

#[test]
fn a_negative_margin_is_rejected() {
    assert!(rejection(analyze("GGGGAAAACCCC", &made_up_table(), &[], -1)).is_some());
    assert!(rejection(check_design("ACGU", &made_up_table(), &[], -1, "x")).is_some());
}
