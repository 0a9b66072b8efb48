//! Runs the small caller as a researcher would. All energies are made up.
use std::os::unix::{ffi::OsStrExt, net::UnixDatagram, net::UnixStream};
use std::{ffi::OsStr, net::Shutdown, os::fd::OwnedFd, process::Command};

fn workbench(args: &[impl AsRef<OsStr>]) -> Command {
    let mut command = Command::new(env!("CARGO_BIN_EXE_workbench"));
    command.args(args);
    command
}

/// Returns the exit code, the output and the errors.
fn run(command: &mut Command) -> (Option<i32>, String, String) {
    let ended = command.output().unwrap();
    let text = |bytes| String::from_utf8(bytes).unwrap();
    (ended.status.code(), text(ended.stdout), text(ended.stderr))
}

fn refusal(why: &str) -> (Option<i32>, String, String) {
    (Some(1), String::new(), format!("{why}\n"))
}

const USAGE: &str = "usage: workbench SEQUENCE MARGIN [POSITION_TO_KEEP_UNPAIRED]...";

#[test]
fn it_prints_what_the_readme_shows() {
    let readme = include_str!("../../../README.md");
    let between = |from, to| readme.split_once(from).unwrap().1.split_once(to).unwrap().0;
    let args: Vec<_> = between("Cargo.toml -- ", "\n").split(' ').collect();
    let shown = between("```text\n", "```");
    assert_eq!(run(&mut workbench(&args)), (Some(0), shown.into(), String::new()));
}

#[test]
fn each_verdict_is_shown_with_its_rival() {
    for (margin, verdict, rival) in [
        ("299", "is firm. The nearest fold that lacks any of it is", ".(((....))).  +300"),
        (
            "300",
            "may lose a few of its pairs, or most. The nearest fold that lacks any is",
            ".(((....))).  +300",
        ),
        ("310", "may not form at all, as in", "(((.....))).  +310"),
    ] {
        let (_, output, _) = run(&mut workbench(&["GGGGAAAACCCC", margin]));
        assert_eq!(output.split_once("Stem 0-11 ").unwrap().1, format!("{verdict}\n{rival}\n"));
    }
}

#[test]
fn a_partial_rival_is_not_shown_as_the_most_that_a_stem_could_lose() {
    let sequence = "CGGGGGUGCCGGGCAUCCUUCGACAGCGUG";

    // Keeping a base unpaired brings out a fold within 100 that has only 3 of the stem's 8 pairs.
    let (_, restricted, _) = run(&mut workbench(&[sequence, "100", "15"]));
    assert!(restricted.contains("(((((((((...))).))))))........  -530"));

    // The nearest rival has 7 of them.
    let (_, output, _) = run(&mut workbench(&[sequence, "100"]));
    assert!(output.contains(".((((((((...))))))))..........  -590"));
    assert_eq!(
        output.split_once("Stem 1-19 ").unwrap().1,
        "may lose a few of its pairs, or most. The nearest fold that lacks any is\n\
         ..(((((((...)))))))...........  +0\n"
    );
}

#[test]
fn a_refusal_says_what_is_wrong() {
    let too_long = "A".repeat(1001);
    for (args, why) in [
        (&["ACGU"][..], USAGE),
        (&["ACGU", "1.5"], USAGE),
        (&["ACGU", "0", "-1"], USAGE),
        (&["ACNG", "0"], "the character at position 2 (from 0) isn't A, C, G, U or T"),
        (&["ACGU", "0", "4"], "position 4 (from 0) can't be kept unpaired: it's past the end"),
        (&[&too_long, "0"], "the sequence has 1001 bases, and the limit is 1000"),
    ] {
        assert_eq!(run(&mut workbench(args)), refusal(why));
    }
}

#[test]
fn an_argument_that_is_not_utf8_is_refused() {
    // This is a no-break space, as it's pasted from a Latin-1 file.
    let odd = OsStr::from_bytes(b"GG\xa0");
    let not_a_base = "the character at position 2 (from 0) isn't A, C, G, U or T";
    assert_eq!(run(&mut workbench(&[odd, "0".as_ref()])), refusal(not_a_base));
    assert_eq!(run(&mut workbench(&["ACGU".as_ref(), odd])), refusal(USAGE));
}

#[test]
fn it_stops_quietly_when_its_reader_has_gone() {
    let (output, _reader) = UnixStream::pair().unwrap();
    output.shutdown(Shutdown::Write).unwrap();
    let ended = run(workbench(&["GGGGAAAACCCC", "0"]).stdout(OwnedFd::from(output)));
    assert_eq!(ended, (Some(0), String::new(), String::new()));
}

#[test]
fn it_fails_when_it_cannot_write() {
    // Every write to an unconnected socket fails, as it would on a full disk.
    let unwritable = || UnixDatagram::unbound().unwrap();
    let why = unwritable().send(b"x").unwrap_err().to_string();
    let mut command = workbench(&["GGGGAAAACCCC", "0"]);
    assert_eq!(run(command.stdout(OwnedFd::from(unwritable()))), refusal(&why));
    assert_eq!(run(command.stderr(OwnedFd::from(unwritable()))).0, Some(1));
}
