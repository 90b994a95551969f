//! Prints the phrases that some sagas share, given a text file for each.

use std::io::{self, Write};
use std::{env, error::Error, fs, path::Path, process::ExitCode};
use stock_phrases::spelling::Reader;

fn main() -> ExitCode {
    let args: Vec<_> = env::args_os().skip(1).collect();
    let (Some(rows), [_, _, _, ..]) = (args.first().and_then(|rows| rows.to_str()?.parse().ok()), &args[..])
    else {
        eprintln!("usage: stock_phrases ROWS SAGA SAGA...");
        return ExitCode::from(2);
    };

    let paths: Vec<&Path> = args[1..].iter().map(Path::new).collect();
    match print_phrases(rows, &paths) {
        Ok(()) => ExitCode::SUCCESS,
        Err(error) => {
            eprintln!("stock_phrases: {error}");
            ExitCode::FAILURE
        }
    }
}

fn print_phrases(rows: usize, paths: &[&Path]) -> Result<(), Box<dyn Error>> {
    let mut reader = Reader::default();
    for path in paths {
        let text = fs::read_to_string(path).map_err(|error| format!("{}: {error}", path.display()))?;
        reader.add_saga(&text).map_err(|error| format!("{}: {error}", path.display()))?;
    }

    let corpus = &reader.corpus;
    let found = corpus.search(rows)?;

    let mut out = io::stdout().lock();
    writeln!(out, "words sagas times  phrase")?;
    for phrase in &found.table {
        let mut sagas: Vec<_> = found.starts_of(phrase).into_iter().map(|at| corpus.saga_at(at)).collect();
        sagas.dedup();
        let names: Vec<_> =
            sagas.iter().map(|&saga| paths[saga].file_stem().unwrap_or_default().to_string_lossy()).collect();
        let text = reader.spell(corpus.words_of(phrase));
        writeln!(
            out,
            "{:5} {:5} {:5}  {text} ({})",
            phrase.length,
            phrase.sagas,
            phrase.occurrences,
            names.join(", ")
        )?;
    }

    writeln!(out, "{} of {} phrases", found.table.len(), found.phrase_count)?;
    Ok(())
}
