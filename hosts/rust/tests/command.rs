//! Runs the small caller as a researcher would. All energies are made up.
use std::os::unix::{ffi::OsStrExt, net::UnixDatagram, net::UnixStream};
use std::{ffi::OsStr, net::Shutdown, os::fd::OwnedFd, process::Command};

fn workbench(args: &[impl AsRef<OsStr>]) -> Command {
    let mut command = Command::new(env!("CARGO_BIN_EXE_workbench"));
    command.args(args);
    command
}

/// Returns the exit code, the output and the errors.
fn run(command: &mut Command) -> (Option<i32>, String, String) {
    let ended = command.output().unwrap();
    let text = |bytes| String::from_utf8(bytes).unwrap();
    (ended.status.code(), text(ended.stdout), text(ended.stderr))
}

fn refusal(why: &str) -> (Option<i32>, String, String) {
    (Some(1), String::new(), format!("{why}\n"))
}

const USAGE: &str =
    "usage: workbench SEQUENCE MARGIN [POSITION_TO_KEEP_UNPAIRED]... [--design DESIGN]";

#[test]
fn it_prints_what_the_readme_shows() {
    let readme = include_str!("../../../README.md");
    let examples: Vec<_> = readme.split("Cargo.toml -- ").skip(1).collect();
    assert_eq!(examples.len(), 2);
    for example in examples {
        let (args, rest) = example.split_once('\n').unwrap();
        let args: Vec<_> = args.split(' ').map(|arg| arg.trim_matches('\'')).collect();
        let shown = rest.split_once("```text\n").unwrap().1.split_once("```").unwrap().0;
        assert_eq!(run(&mut workbench(&args)), (Some(0), shown.into(), String::new()));
    }
}

#[test]
fn each_verdict_is_shown_with_its_rival() {
    for (margin, verdict, rival) in [
        ("299", "is firm. The nearest fold that lacks any of it is", ".(((....))).  +300"),
        (
            "300",
            "may lose a few of its pairs, or most. The nearest fold that lacks any is",
            ".(((....))).  +300\nIts core 1-10 of length 3 is firm.",
        ),
        ("310", "may not form at all, as in", "(((.....))).  +310"),
    ] {
        let (_, output, _) = run(&mut workbench(&["GGGGAAAACCCC", margin]));
        assert_eq!(output.split_once("Stem 0-11 ").unwrap().1, format!("{verdict}\n{rival}\n"));
    }
}

#[test]
fn the_core_that_is_shown_is_firm_at_that_margin() {
    let output = |margin| run(&mut workbench(&["GGCACAAAAGUGCC", margin])).1;
    assert!(output("270").ends_with("((((......))))  +270\nIts core 0-13 of length 4 is firm.\n"));
    assert!(output("300").ends_with("((((......))))  +270\nIts core 1-12 of length 3 is firm.\n"));
}

#[test]
fn a_partial_rival_is_not_shown_as_the_most_that_a_stem_could_lose() {
    let sequence = "CGGGGGUGCCGGGCAUCCUUCGACAGCGUG";

    // Keeping a base unpaired brings out a fold within 100 that has only 3 of the stem's 8 pairs.
    let (_, restricted, _) = run(&mut workbench(&[sequence, "100", "15"]));
    assert!(restricted.contains("(((((((((...))).))))))........  -530"));

    // The nearest rival has 7 of them.
    let (_, output, _) = run(&mut workbench(&[sequence, "100"]));
    assert!(output.contains(".((((((((...))))))))..........  -590"));
    assert_eq!(
        output.split_once("Stem 1-19 ").unwrap().1,
        "may lose a few of its pairs, or most. The nearest fold that lacks any is\n\
         ..(((((((...)))))))...........  +0\n\
         Its core 6-14 of length 3 is firm.\n"
    );
}

#[test]
fn a_refusal_says_what_is_wrong() {
    let too_long = "A".repeat(1001);
    for (args, why) in [
        (&["ACGU"][..], USAGE),
        (&["ACGU", "1.5"], USAGE),
        (&["ACGU", "0", "-1"], USAGE),
        (&["ACNG", "0"], "the character at position 2 (from 0) isn't A, C, G, U or T"),
        (&["ACGU", "0", "4"], "position 4 (from 0) can't be kept unpaired: it's past the end"),
        (&[&too_long, "0"], "the sequence has 1001 bases, and the limit is 1000"),
    ] {
        assert_eq!(run(&mut workbench(args)), refusal(why));
    }
}

#[test]
fn an_argument_that_is_not_utf8_is_refused() {
    // This is a no-break space, as it's pasted from a Latin-1 file.
    let odd = OsStr::from_bytes(b"GG\xa0");
    let not_a_base = "the character at position 2 (from 0) isn't A, C, G, U or T";
    assert_eq!(run(&mut workbench(&[odd, "0".as_ref()])), refusal(not_a_base));
    assert_eq!(run(&mut workbench(&["ACGU".as_ref(), odd])), refusal(USAGE));
}

#[test]
fn it_stops_quietly_when_its_reader_has_gone() {
    let (output, _reader) = UnixStream::pair().unwrap();
    output.shutdown(Shutdown::Write).unwrap();
    let ended = run(workbench(&["GGGGAAAACCCC", "0"]).stdout(OwnedFd::from(output)));
    assert_eq!(ended, (Some(0), String::new(), String::new()));
}

#[test]
fn it_fails_when_it_cannot_write() {
    // Every write to an unconnected socket fails, as it would on a full disk.
    let unwritable = || UnixDatagram::unbound().unwrap();
    let why = unwritable().send(b"x").unwrap_err().to_string();
    let mut command = workbench(&["GGGGAAAACCCC", "0"]);
    assert_eq!(run(command.stdout(OwnedFd::from(unwritable()))), refusal(&why));
    assert_eq!(run(command.stderr(OwnedFd::from(unwritable()))).0, Some(1));
}

/// What's printed for a design, after the line that says that the energies are made up.
fn design_lines(args: &[&str]) -> Vec<String> {
    let (code, output, errors) = run(&mut workbench(args));
    assert_eq!((code, errors.as_str()), (Some(0), ""));
    output.lines().skip(1).map(String::from).collect()
}

#[test]
fn both_ends_of_a_pair_that_is_not_firm_are_pointed_out() {
    assert_eq!(
        design_lines(&["GGGGAAAACCCC", "309", "--design", "?(???????)??"]),
        [
            "The design is missed: no fold within the margin matches it.",
            "GGGGAAAACCCC",
            "?(???????)??  design",
            " ^       ^    not firm",
            "((((....))))  best fold   -380",
            "(((.....))).  match        -70",
            "((((....))))  rival       -380",
        ]
    );
}

#[test]
fn a_design_is_checked_with_the_bases_that_are_kept_unpaired() {
    let design = "((((....))))............";
    let lines = design_lines(&["GGGGAAAACCCCAAGCAAAAAUGC", "100", "14", "--design", design]);
    assert_eq!(lines[0], "Kept unpaired: 14. This report supposes that they can't pair.");
    assert_eq!(lines[1], "The design is firm: every fold within the margin matches it.");
    assert_eq!(lines[4], format!("{:24}  every mark is firm", ""));
}

#[test]
fn a_design_that_every_fold_matches_has_no_rival() {
    for (sequence, design) in [("GGGGAAAACCCC", "????????????"), ("", "")] {
        let lines = design_lines(&[sequence, "100", "--design", design]);
        assert_eq!(lines[6..], ["There's no rival, since every fold matches."]);
    }
}

#[test]
fn a_refusal_of_a_design_says_what_is_wrong() {
    let no_fold = |rest| format!("no fold can have the design's pair {rest}");
    for (design, why) in [
        ("((x", "the design's character at position 2 (from 0) isn't one of ( ) . ?".into()),
        (".", "the design has 1 character, but the sequence has 7 bases".into()),
        ("((...).", "the design's bracket at position 0 (from 0) has no partner".into()),
        ("(...)..", no_fold("0-4 (from 0): its bases can't pair")),
        ("..(..).", no_fold("2-5 (from 0): its bases need at least 3 between them")),
        ("(.....)", no_fold("0-6 (from 0): one of its bases is kept unpaired")),
    ] {
        assert_eq!(run(&mut workbench(&["GGGAACC", "0", "6", "--design", design])), refusal(&why));
    }
    assert_eq!(run(&mut workbench(&["ACGU", "0", "--design"])), refusal(USAGE));
    assert_eq!(run(&mut workbench(&["ACGU", "--design", "...."])), refusal(USAGE));
}

#[test]
fn both_reports_say_which_bases_were_kept_unpaired() {
    let kept = "Kept unpaired: 5 6 7 8 9. This report supposes that they can't pair.";
    let (sequence, design) = ("GACGGGUCGCCCGUC", "(((((.....)))))");
    let question = [sequence, "100", "9", "5", "6", "7", "8", "5"];
    assert_eq!(
        design_lines(&[&question[..], &["--design", design]].concat()),
        [
            kept,
            "The design is firm: every fold within the margin matches it.",
            "GACGGGUCGCCCGUC",
            "(((((.....)))))  design",
            "                 every mark is firm",
            "(((((.....)))))  best fold   -470",
            "(((((.....)))))  match       -470",
            ".((((.....)))).  rival       -220",
        ]
    );
    assert_eq!(run(&mut workbench(&question)).1.lines().nth(1), Some(kept));

    let unrestricted = design_lines(&[sequence, "100", "--design", design]);
    assert_eq!(unrestricted[0], "The design is missed: no fold within the margin matches it.");
}

#[test]
fn every_report_names_just_the_bases_that_were_kept_unpaired() {
    // These are all the lists of up to three of these positions, in any order and with repeats.
    let positions = ["0", "5", "11"];
    for size in 0..=3 {
        for digits in 0..3usize.pow(size) {
            let kept: Vec<_> = (0..size).map(|at| positions[digits / 3usize.pow(at) % 3]).collect();
            let rising: Vec<_> = positions.into_iter().filter(|at| kept.contains(at)).collect();
            let rising = rising.join(" ");
            let line =
                format!("Kept unpaired: {rising}. This report supposes that they can't pair.");

            for design in [&[][..], &["--design", "?(((....)))?"], &["--design", "............"]] {
                let args = [&["GGGGAAAACCCC", "100"], &kept[..], design].concat();
                let (code, output, _) = run(&mut workbench(&args));
                let found = output.lines().enumerate().filter(|(_, text)| text.contains("Kept"));
                let expected = (size > 0).then_some((1, line.as_str()));
                assert_eq!((code, Vec::from_iter(found)), (Some(0), Vec::from_iter(expected)));
            }
        }
    }
}

/// What's printed for a sequence at a margin.
fn report(sequence: &str, margin: &str) -> String {
    let (code, output, errors) = run(&mut workbench(&[sequence, margin]));
    assert_eq!((code, errors.as_str()), (Some(0), ""));
    output
}

#[test]
fn each_stem_is_followed_by_the_loop_that_it_closes() {
    for (sequence, fold, closed) in [
        ("GGGGAGCGCAAAAGCGCCCCC", "((((.((((....))))))))  -970", "   310  bulge with 1 unpaired"),
        (
            "GGGGAGCGCAAAAGCGCAACCCC",
            "((((.((((....))))..))))  -1050",
            "   230  interior with 3 unpaired",
        ),
    ] {
        let output = report(sequence, "0");
        let lines = Vec::from_iter(output.lines());
        assert_eq!((lines[2], lines[4]), (fold, closed));
    }
}

#[test]
fn the_stems_of_a_multiloop_are_listed_from_the_5_prime_end() {
    let output = report("GCGCAGGGGAAAACCCCACGCGAAAACGCGAGCGC", "0");
    assert_eq!(
        Vec::from_iter(output.lines())[2..9],
        [
            "((((.((((....)))).((((....)))).))))  -1185",
            "  -900  stem 0-34 of length 4",
            "   475  multiloop with 3 unpaired",
            "  -900  stem 5-16 of length 4",
            "   520  hairpin with 4 unpaired",
            "  -900  stem 18-29 of length 4",
            "   520  hairpin with 4 unpaired",
        ]
    );
}

#[test]
fn a_sequence_that_does_not_fold_gets_just_the_open_chain() {
    assert_eq!(
        report("AAAAAAAA", "100"),
        "MADE-UP energies, in 0.01 kcal/mol. Positions count from 0.\nAAAAAAAA\n........  0\n"
    );
}

#[test]
fn the_sequence_is_shown_as_it_was_typed() {
    let (typed, usual) = ("ggcacaaaagtgcc", "GGCACAAAAGUGCC");
    assert_eq!(report(typed, "300").lines().nth(1), Some(typed));
    assert_eq!(report(typed, "300"), report(usual, "300").replace(usual, typed));
}
