//! Calls the built library as a workbench would. All energies are made up.
use stet_rnafold::{analyze, fold, stet, BadStrand, EnergyTable, Firmness, LoopKind};
use workbench::{dot_bracket, made_up_table};

fn is_rejected<T>(result: Result<T, stet::Error<BadStrand>>) -> bool {
    matches!(result, Err(stet::Error::Call(e)) if e.kind == stet::ErrorKind::InvalidArgument)
}

#[test]
fn a_hairpin_comes_back_with_its_parts() {
    let best = fold("GGGGAAAACCCC", &made_up_table(), &[]).unwrap();
    assert_eq!(dot_bracket(&best), "((((....))))");
    assert_eq!((best.stems[0].length, best.stems[0].energy), (4, -900));
    assert_eq!((best.loops[0].kind, best.loops[0].energy), (LoopKind::Hairpin, 520));
    assert_eq!(best.energy, -380);
}

#[test]
fn bases_can_be_kept_unpaired() {
    let best = fold("GGGGAAAACCCC", &made_up_table(), &[0, 11]).unwrap();
    assert_eq!(dot_bracket(&best), ".(((....))).");
}

#[test]
fn a_bad_strand_says_what_is_wrong() {
    let why = |sequence: &str, kept: &[usize]| {
        fold(sequence, &made_up_table(), kept).unwrap_err().failed()
    };
    assert_eq!(why("ACNG", &[]), Some(BadStrand::NotABase(2)));
    assert_eq!(why("ACGU", &[4]), Some(BadStrand::NoSuchPosition(4)));
    assert_eq!(why(&"A".repeat(1001), &[]), Some(BadStrand::TooLong(1001)));
}

#[test]
fn a_bad_table_is_rejected() {
    for table in [
        EnergyTable { bulge: vec![], ..made_up_table() },
        EnergyTable { hairpin: vec![0, 100_001], ..made_up_table() },
        EnergyTable { stack: [[-100_001; 6]; 6], ..made_up_table() },
    ] {
        assert!(is_rejected(fold("GGGGAAAACCCC", &table, &[])));
    }
}

#[test]
fn a_stem_is_judged_against_the_margin() {
    let judged = |margin| {
        analyze("GGGGAAAACCCC", &made_up_table(), &[], margin).unwrap().judgments.remove(0)
    };
    assert_eq!(judged(299).firmness, Firmness::Firm);
    assert_eq!(judged(300).firmness, Firmness::PartlyRivaled);
    assert_eq!(dot_bracket(&judged(300).rival), ".(((....))).");
    assert_eq!(judged(310).firmness, Firmness::Rivaled);
    assert_eq!(dot_bracket(&judged(310).full_rival), "(((.....))).");
    assert_eq!(judged(i64::MAX).firmness, Firmness::Rivaled);
}

#[test]
fn a_negative_margin_is_rejected() {
    assert!(is_rejected(analyze("GGGGAAAACCCC", &made_up_table(), &[], -1)));
}
