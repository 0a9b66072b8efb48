//! Folds a sequence with made-up energies, and prints how firm its stems are. Given a design, it
//! prints whether the sequence forms that instead.
use std::collections::BTreeSet;
use std::io::{self, ErrorKind, Write};
use std::{env, error::Error, process::ExitCode};
use stet_rnafold::{analyze, check_design};
use stet_rnafold::{Analysis, Appraisal, Firmness, Fold, Mark, Run, Verdict};
use workbench::{dot_bracket, made_up_table};

const USAGE: &str =
    "usage: workbench SEQUENCE MARGIN [POSITION_TO_KEEP_UNPAIRED]... [--design DESIGN]";
const HEADING: &str = "MADE-UP energies, in 0.01 kcal/mol. Positions count from 0.";

/// What the command line asks.
struct Request<'a> {
    sequence: &'a str,
    margin: i64,
    keep_unpaired: Vec<usize>,
    design: Option<&'a str>,
}

fn main() -> ExitCode {
    // A byte that isn't UTF-8 becomes U+FFFD, which is then refused like any other wrong character.
    let args: Vec<String> =
        env::args_os().skip(1).map(|arg| arg.to_string_lossy().into()).collect();
    match run(&args, &mut io::stdout()) {
        Ok(()) => ExitCode::SUCCESS,
        Err(error) if is_closed_pipe(&*error) => ExitCode::SUCCESS,
        Err(error) => {
            // If this can't be written either, the exit code still tells.
            let _ = writeln!(io::stderr(), "{error}");
            ExitCode::FAILURE
        }
    }
}

fn is_closed_pipe(error: &(dyn Error + 'static)) -> bool {
    error.downcast_ref::<io::Error>().is_some_and(|error| error.kind() == ErrorKind::BrokenPipe)
}

fn run(args: &[String], out: &mut impl Write) -> Result<(), Box<dyn Error>> {
    let Request { sequence, margin, keep_unpaired, design } = read_request(args).ok_or(USAGE)?;
    let table = made_up_table();
    if let Some(design) = design {
        let appraisal = check_design(sequence, &table, &keep_unpaired, margin, design)?;
        print_heading(out, &keep_unpaired)?;
        print_appraisal(out, sequence, design, &appraisal)?;
    } else {
        let analysis = analyze(sequence, &table, &keep_unpaired, margin)?;
        print_heading(out, &keep_unpaired)?;
        print_analysis(out, sequence, &analysis)?;
    }
    Ok(())
}

/// Returns `None` if the arguments don't fit `USAGE`.
fn read_request(args: &[String]) -> Option<Request<'_>> {
    let (args, design) = match args {
        [rest @ .., flag, design] if flag == "--design" => (rest, Some(design.as_str())),
        _ => (args, None),
    };
    let [sequence, margin, positions @ ..] = args else { return None };
    let margin = margin.parse().ok()?;
    let keep_unpaired = positions.iter().map(|at| at.parse().ok()).collect::<Option<_>>()?;
    Some(Request { sequence, margin, keep_unpaired, design })
}

/// Says what every report rests on.
fn print_heading(out: &mut impl Write, keep_unpaired: &[usize]) -> io::Result<()> {
    writeln!(out, "{HEADING}")?;
    if !keep_unpaired.is_empty() {
        write!(out, "Kept unpaired:")?;
        for at in BTreeSet::from_iter(keep_unpaired) {
            write!(out, " {at}")?;
        }
        writeln!(out, ". This report supposes that they can't pair.")?;
    }
    Ok(())
}

fn print_analysis(out: &mut impl Write, sequence: &str, analysis: &Analysis) -> io::Result<()> {
    let best = &analysis.fold;
    writeln!(out, "{sequence}\n{}  {}", dot_bracket(best), best.energy)?;
    print_parts(out, best)?;
    print_judgments(out, analysis)
}

fn print_parts(out: &mut impl Write, fold: &Fold) -> io::Result<()> {
    for (stem, closed) in fold.stems.iter().zip(&fold.loops) {
        let (outer, kind) = (stem.outer, closed.kind.as_ref());
        writeln!(
            out,
            "{:>6}  stem {}-{} of length {}",
            stem.energy, outer.first, outer.last, stem.length
        )?;
        writeln!(out, "{:>6}  {kind} with {} unpaired", closed.energy, closed.unpaired)?;
    }
    Ok(())
}

fn print_judgments(out: &mut impl Write, analysis: &Analysis) -> io::Result<()> {
    for judgment in &analysis.judgments {
        let (verdict, rival) = match judgment.firmness {
            Firmness::Firm => {
                ("is firm. The nearest fold that lacks any of it is", &judgment.rival)
            }
            Firmness::PartlyRivaled => (
                "may lose a few of its pairs, or most. The nearest fold that lacks any is",
                &judgment.rival,
            ),
            Firmness::Rivaled => ("may not form at all, as in", &judgment.full_rival),
        };
        let outer = judgment.stem.outer;
        writeln!(out, "Stem {}-{} {verdict}", outer.first, outer.last)?;
        writeln!(out, "{}  {:+}", dot_bracket(rival), rival.energy - analysis.fold.energy)?;
        if let Some(Run { outer, length }) = judgment.core {
            writeln!(out, "Its core {}-{} of length {length} is firm.", outer.first, outer.last)?;
        }
    }
    Ok(())
}

fn print_appraisal(
    out: &mut impl Write,
    sequence: &str,
    design: &str,
    appraisal: &Appraisal,
) -> io::Result<()> {
    let verdict = match appraisal.verdict {
        Verdict::Firm => "firm: every fold within the margin matches it",
        Verdict::Contested => "contested: some folds within the margin match it, and some don't",
        Verdict::Missed => "missed: no fold within the margin matches it",
    };
    writeln!(out, "The design is {verdict}.")?;
    writeln!(out, "{sequence}\n{design}  design")?;

    let mut pointers = vec![' '; design.len()];
    for judgment in appraisal.marks.iter().filter(|judgment| !judgment.is_firm) {
        match judgment.mark {
            Mark::Pair(pair) => (pointers[pair.first], pointers[pair.last]) = ('^', '^'),
            Mark::Unpaired(at) => pointers[at] = '^',
        }
    }
    let label = if pointers.contains(&'^') { "not firm" } else { "every mark is firm" };
    writeln!(out, "{}  {label}", String::from_iter(pointers))?;

    let line = |name, fold: &Fold| format!("{}  {name:<9} {:>6}", dot_bracket(fold), fold.energy);
    writeln!(out, "{}", line("best fold", &appraisal.fold))?;
    writeln!(out, "{}", line("match", &appraisal.best_match))?;
    match &appraisal.rival {
        Some(rival) => writeln!(out, "{}", line("rival", rival)),
        None => writeln!(out, "There's no rival, since every fold matches."),
    }
}
