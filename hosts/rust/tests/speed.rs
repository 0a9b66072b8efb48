//! Compares how long two calls take. It's the only test here, so that none runs beside it. All
//! energies are made up.
use common::{padded, scrambled};
use std::time::Instant;
use stet_rnafold::{check_design, fold, Mark, MarkJudgment};
use workbench::{dot_bracket, made_up_table};

mod common;

#[test]
fn dots_on_bases_that_are_kept_unpaired_take_about_as_long_as_question_marks() {
    let (sequence, kept) = (scrambled(1000), Vec::from_iter(60..1000));
    let table = padded(made_up_table(), 1001);
    let timed = |design: &str| {
        let start = Instant::now();
        (check_design(&sequence, &table, &kept, 100, design).unwrap(), start.elapsed())
    };

    let dotted = dot_bracket(&fold(&sequence, &table, &kept).unwrap());
    let (mut expected, usual) = timed(&format!("{}{}", &dotted[..60], "?".repeat(940)));
    let (found, taken) = timed(&dotted);

    let unbroken = |&at| MarkJudgment { mark: Mark::Unpaired(at), breaker: None, is_firm: true };
    expected.marks.extend(kept.iter().map(unbroken));
    assert_eq!(found, expected);

    // A search for each of those dots would take 20 times as long.
    assert!(taken < 4 * usual, "dots took {taken:?}, and question marks {usual:?}");
}
