//! Tables whose loop lists may not begin at size 0. All energies are made up.
use common::{readme_table, rejection};
use stet_rnafold::{analyze, check_design, fold, EnergyTable, Firmness};

mod common;

const HAIRPIN: &str = "GGACAAAAGUCC";

fn with_list(name: &str, entries: &[i64]) -> EnergyTable {
    let mut table = readme_table();
    *match name {
        "hairpin" => &mut table.hairpin,
        "bulge" => &mut table.bulge,
        "interior" => &mut table.interior,
        "asymmetry" => &mut table.asymmetry,
        _ => panic!("there's no {name} list"),
    } = entries.to_vec();
    table
}

#[track_caller]
fn assert_rejected(sequence: &str, name: &str, entries: &[i64]) {
    let (table, design) = (with_list(name, entries), "?".repeat(sequence.len()));
    for message in [
        rejection(fold(sequence, &table, &[])),
        rejection(analyze(sequence, &table, &[], 100)),
        rejection(check_design(sequence, &table, &[], 100, &design)),
    ] {
        let message = message.unwrap_or_else(|| panic!("{name}: {entries:?} wasn't rejected"));
        assert!(message.contains(&format!("the {name} list is indexed from size 0")), "{message}");
    }
}

#[test]
fn a_list_that_begins_at_size_0_gives_a_firm_hairpin() {
    let analysis = analyze(HAIRPIN, &readme_table(), &[], 100).unwrap();
    assert_eq!((analysis.fold.energy, analysis.judgments[0].firmness), (-270, Firmness::Firm));
}

#[test]
fn a_shifted_list_is_rejected_whatever_the_sequence() {
    for sequence in [HAIRPIN, "", "GGXC"] {
        assert_rejected(sequence, "hairpin", &[540, 480, 650]);
        assert_rejected(sequence, "hairpin", &[0, 0, 540, 480, 650]);
        assert_rejected(sequence, "hairpin", &[0, 540]);
        assert_rejected(sequence, "bulge", &[380, 320]);
        assert_rejected(sequence, "interior", &[0, 150, 170, 200]);
    }
}

#[test]
fn one_entry_or_only_zeros_or_any_asymmetry_is_accepted() {
    let energy = |name, entries| fold(HAIRPIN, &with_list(name, entries), &[]).unwrap().energy;
    assert_eq!(energy("hairpin", &[480]), -270);
    assert_eq!(energy("hairpin", &[0, 0]), -750);
    assert_eq!(energy("asymmetry", &[60, 120]), -270);
}

#[test]
fn a_list_is_rejected_just_when_it_charges_a_loop_that_cannot_exist() {
    for (name, smallest) in [("hairpin", 3), ("bulge", 1), ("interior", 2), ("asymmetry", 0)] {
        // These are all the lists of up to five entries that are each -1, 0 or 1.
        for size in 1..=5 {
            for digits in 0..3i64.pow(size) {
                let entries: Vec<_> = (0..size).map(|at| digits / 3i64.pow(at) % 3 - 1).collect();
                if size > 1 && entries.iter().take(smallest).any(|&energy| energy != 0) {
                    assert_rejected(HAIRPIN, name, &entries);
                } else {
                    let table = with_list(name, &entries);
                    let best = fold(HAIRPIN, &table, &[]).unwrap();
                    assert_eq!(analyze(HAIRPIN, &table, &[], 100).unwrap().fold, best);
                    let checked = check_design(HAIRPIN, &table, &[], 100, "????????????");
                    assert_eq!(checked.unwrap().fold, best);
                }
            }
        }
    }
}
