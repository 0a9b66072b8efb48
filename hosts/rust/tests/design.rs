//! Checks designs as a workbench would. All energies are made up.
use stet_rnafold::Verdict::{Contested, Firm, Missed};
use stet_rnafold::{check_design, fold, Appraisal, BadDesign, BadStrand, CheckDesignFailure};
use stet_rnafold::{Fold, Lengths, Mark, Pair};
use workbench::{dot_bracket, made_up_table};

fn check(sequence: &str, design: &str, margin: i64) -> Appraisal {
    let found = check_design(sequence, &made_up_table(), &[], margin, design).unwrap();
    assert_eq!(found.fold, fold(sequence, &made_up_table(), &[]).unwrap());
    found
}

fn shown(fold: &Fold) -> String {
    format!("{} {}", dot_bracket(fold), fold.energy)
}

/// The best fold, the match and the rival.
fn folds(found: &Appraisal) -> [String; 3] {
    [
        shown(&found.fold),
        shown(&found.best_match),
        found.rival.as_ref().map_or("none".into(), shown),
    ]
}

fn breaker(found: &Appraisal, mark: Mark) -> Option<String> {
    found.marks.iter().find(|each| each.mark == mark).unwrap().breaker.as_ref().map(shown)
}

fn not_firm(found: &Appraisal) -> Vec<Mark> {
    found.marks.iter().filter(|each| !each.is_firm).map(|each| each.mark.clone()).collect()
}

fn pair(first: usize, last: usize) -> Mark {
    Mark::Pair(Pair { first, last })
}

#[test]
fn a_design_is_firm_until_the_margin_reaches_its_rival() {
    let found = check("GGCACAAAAGUGCC", "(((((....)))))", 269);
    assert_eq!(found.verdict, Firm);
    assert_eq!(
        folds(&found),
        ["(((((....))))) -480", "(((((....))))) -480", "((((......)))) -210"]
    );
    assert_eq!((found.marks.len(), not_firm(&found)), (9, vec![]));
    assert_eq!(breaker(&found, Mark::Unpaired(5)).unwrap(), "(((..(....)))) 340");
    assert_eq!(breaker(&found, Mark::Unpaired(7)), None);
    assert_eq!(breaker(&found, Mark::Unpaired(8)), None);

    let found = check("GGCACAAAAGUGCC", "(((((....)))))", 270);
    assert_eq!((found.verdict, not_firm(&found)), (Contested, vec![pair(4, 9)]));
}

#[test]
fn each_pair_of_a_stem_is_judged_for_itself() {
    let (sequence, design) = ("CGGGGGUGCCGGGCAUCCUUCGACAGCGUG", "?((((((((???))))))))??????????");
    let found = check(sequence, design, 100);
    let best = ".((((((((...)))))))).......... -590";
    assert_eq!(found.verdict, Contested);
    assert_eq!(folds(&found), [best, best, "..(((((((...)))))))........... -590"]);
    let energies = found.marks.iter().map(|each| each.breaker.as_ref().unwrap().energy);
    assert_eq!(energies.collect::<Vec<_>>(), [-590, -580, -530, -530, -530, -460, -320, -320]);
    assert_eq!(not_firm(&found), [1, 2, 3, 4, 5].map(|first| pair(first, 20 - first)));
    assert_eq!(breaker(&found, pair(5, 15)).unwrap(), "(((((((((...))).))))))........ -530");

    let found = check(sequence, design, 0);
    assert_eq!((found.verdict, not_firm(&found)), (Contested, vec![pair(1, 19)]));
}

#[test]
fn a_close_fold_that_pairs_a_dot_contests_the_design() {
    let sequence = "GGGGAAAACCCCAAGCAAAAAUGC";
    let found = check(sequence, "((((....))))????????????", 100);
    assert_eq!(found.verdict, Firm);
    assert_eq!(folds(&found)[2], ".(((....)))............. -80");

    let design = "((((....))))............";
    let found = check(sequence, design, 100);
    assert_eq!(found.verdict, Contested);
    assert_eq!(folds(&found)[1..], [&format!("{design} -380"), "((((....))))..(((....))) -310"]);
    assert_eq!(not_firm(&found), [14, 15, 16, 21, 22, 23].map(Mark::Unpaired));

    let found = check_design(sequence, &made_up_table(), &[14], 100, design).unwrap();
    assert_eq!((found.verdict, breaker(&found, Mark::Unpaired(14))), (Firm, None));
    assert_eq!(breaker(&found, Mark::Unpaired(15)).unwrap(), "((((....))))...((....)). -10");
}

#[test]
fn a_dot_on_a_base_that_is_kept_unpaired_is_a_firm_mark() {
    let found = check_design("GGGGAAAACCCC", &made_up_table(), &[0], 100, ".(((....))).").unwrap();
    let first = &found.marks[0];
    assert_eq!((&first.mark, first.is_firm, &first.breaker), (&Mark::Unpaired(0), true, &None));
}

#[test]
fn a_design_is_missed_until_the_margin_reaches_its_match() {
    for (margin, verdict) in [(309, Missed), (310, Contested), (i64::MAX, Contested)] {
        let found = check("GGGGAAAACCCC", "?(???????)??", margin);
        assert_eq!(folds(&found), ["((((....)))) -380", "(((.....))). -70", "((((....)))) -380"]);
        assert_eq!((found.verdict, found.marks.len()), (verdict, 1));
        assert_eq!(not_firm(&found), [pair(1, 9)]);
    }
}

#[test]
fn a_match_may_be_less_stable_than_the_open_chain() {
    let found = check("GAAAAC", "(....)", 100);
    assert_eq!(folds(&found), ["...... 0", "(....) 520", "...... 0"]);
    assert_eq!((found.verdict, not_firm(&found)), (Missed, vec![pair(0, 5)]));
    assert!((1..5).all(|at| breaker(&found, Mark::Unpaired(at)).is_none()));
}

#[test]
fn a_design_with_no_marks_is_firm_at_any_margin() {
    for (sequence, design) in [("GGGGAAAACCCC", "????????????"), ("", "")] {
        for margin in [0, 100, i64::MAX] {
            let found = check(sequence, design, margin);
            assert_eq!((found.verdict, &found.best_match), (Firm, &found.fold));
            assert_eq!((found.rival, found.marks), (None, vec![]));
        }
    }
}

#[test]
fn a_design_with_no_pairs_is_missed_by_a_hairpin() {
    let found = check("GGGGAAAACCCC", "............", 100);
    assert_eq!((found.verdict, shown(&found.best_match)), (Missed, "............ 0".into()));
    assert_eq!(not_firm(&found), [0, 1, 2, 3, 8, 9, 10, 11].map(Mark::Unpaired));
}

#[test]
fn an_open_chain_is_firm_until_the_margin_reaches_its_only_rival() {
    let found = check("GAAAAC", "......", 519);
    assert_eq!((found.verdict, folds(&found)[2].as_str()), (Firm, "(....) 520"));

    let found = check("GAAAAC", "......", 520);
    assert_eq!((found.verdict, not_firm(&found)), (Contested, [0, 5].map(Mark::Unpaired).into()));
}

#[test]
fn a_dot_has_no_breaker_if_its_only_partner_is_kept_unpaired() {
    let found = check_design("GAAAAC", &made_up_table(), &[5], 520, "......").unwrap();
    assert_eq!((found.verdict, &found.rival), (Firm, &None));
    assert!((0..6).all(|at| breaker(&found, Mark::Unpaired(at)).is_none()));
}

fn refusal(sequence: &str, design: &str, keep_unpaired: &[usize]) -> CheckDesignFailure {
    let checked = check_design(sequence, &made_up_table(), keep_unpaired, 100, design);
    checked.unwrap_err().failed().unwrap()
}

#[test]
fn a_design_that_cannot_be_read_is_refused() {
    for (design, why) in [
        ("((((xxxx))))", BadDesign::NotASymbol(4)),
        ("((((x", BadDesign::NotASymbol(4)),
        ("((((....)))", BadDesign::WrongLength(Lengths { design: 11, sequence: 12 })),
        ("((((....))).", BadDesign::UnmatchedBracket(0)),
        (".(((....))))", BadDesign::UnmatchedBracket(11)),
    ] {
        assert_eq!(refusal("GGGGAAAACCCC", design, &[]), CheckDesignFailure::BadDesign(why));
    }
}

#[test]
fn a_pair_that_no_fold_could_have_is_refused() {
    let pair = |first, last| Pair { first, last };
    for (sequence, design, keep_unpaired, why) in [
        ("GGGGAAAACCCC", "(((((..)))))", &[][..], BadDesign::CannotPair(pair(4, 7))),
        ("GGGGAAAACCCC", "((((....))))", &[9, 10], BadDesign::KeptUnpaired(pair(1, 10))),
        ("GGAACC", "((..))", &[], BadDesign::TooClose(pair(1, 4))),
    ] {
        assert_eq!(refusal(sequence, design, keep_unpaired), CheckDesignFailure::BadDesign(why));
    }
}

#[test]
fn a_bad_sequence_is_refused_before_its_design() {
    let why = CheckDesignFailure::BadStrand(BadStrand::NotABase(3));
    assert_eq!(refusal("ACGN", "((((", &[]), why);
}
