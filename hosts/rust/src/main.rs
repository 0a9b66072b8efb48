//! Folds a sequence with made-up energies, and prints what the library found.
use std::{env, error::Error, process::ExitCode};
use stet_rnafold::{analyze, Analysis, Firmness, Fold};
use workbench::{dot_bracket, made_up_table};

const USAGE: &str = "usage: workbench SEQUENCE MARGIN [POSITION_TO_KEEP_UNPAIRED]...";

fn main() -> ExitCode {
    match run(&env::args().skip(1).collect::<Vec<_>>()) {
        Ok(()) => ExitCode::SUCCESS,
        Err(error) => {
            eprintln!("{error}");
            ExitCode::FAILURE
        }
    }
}

fn run(args: &[String]) -> Result<(), Box<dyn Error>> {
    let [sequence, margin, positions @ ..] = args else { return Err(USAGE.into()) };
    let margin = margin.parse().map_err(|_| USAGE)?;
    let keep_unpaired: Result<Vec<usize>, _> = positions.iter().map(|at| at.parse()).collect();
    let keep_unpaired = keep_unpaired.map_err(|_| USAGE)?;

    let analysis = analyze(sequence, &made_up_table(), &keep_unpaired, margin)?;
    let best = &analysis.fold;
    println!("MADE-UP energies, in 0.01 kcal/mol. Positions count from 0.");
    println!("{sequence}\n{}  {}", dot_bracket(best), best.energy);
    print_parts(best);
    print_judgments(&analysis);
    Ok(())
}

fn print_parts(fold: &Fold) {
    for (stem, closed) in fold.stems.iter().zip(&fold.loops) {
        let (outer, kind) = (stem.outer, closed.kind.as_ref());
        println!(
            "{:>6}  stem {}-{} of length {}",
            stem.energy, outer.first, outer.last, stem.length
        );
        println!("{:>6}  {kind} with {} unpaired", closed.energy, closed.unpaired);
    }
}

fn print_judgments(analysis: &Analysis) {
    for judgment in &analysis.judgments {
        let (verdict, rival) = match judgment.firmness {
            Firmness::Firm => ("is firm. The nearest fold without all of it is", &judgment.rival),
            Firmness::PartlyRivaled => ("may lose some pairs, as in", &judgment.rival),
            Firmness::Rivaled => ("may not form at all, as in", &judgment.full_rival),
        };
        let outer = judgment.stem.outer;
        println!("Stem {}-{} {verdict}", outer.first, outer.last);
        println!("{}  {:+}", dot_bracket(rival), rival.energy - analysis.fold.energy);
    }
}
