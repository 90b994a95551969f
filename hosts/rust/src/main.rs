//! Prints the phrases that some sagas share, given a text file for each manuscript.

mod arguments;

use arguments::{Request, USAGE};
use std::io::{self, Write};
use std::{env, error::Error, fs, process::ExitCode};
use stet_sagaphrases::Choices;
use stock_phrases::spelling::Reader;

fn main() -> ExitCode {
    let args: Vec<_> = env::args_os().skip(1).collect();
    let Some(request) = arguments::parse(&args) else {
        eprintln!("{USAGE}");
        return ExitCode::from(2);
    };

    match print_phrases(request) {
        Ok(()) => ExitCode::SUCCESS,
        Err(error) => {
            eprintln!("stock_phrases: {error}");
            ExitCode::FAILURE
        }
    }
}

fn print_phrases(request: Request) -> Result<(), Box<dyn Error>> {
    request.check_names()?;

    let Request { choices, trim_lists, rows, paths, saga_numbers, saga_names } = request;
    let mut reader = Reader::default();
    for path in paths {
        let text = fs::read_to_string(path).map_err(|error| format!("{}: {error}", path.display()))?;
        reader.add_manuscript(&text).map_err(|error| format!("{}: {error}", path.display()))?;
    }

    let corpus = &reader.corpus;
    let trim_words = trim_lists.iter().flat_map(|list| reader.look_up(list)).collect();
    let choices = Choices { saga_numbers: Some(saga_numbers.clone()), trim_words, ..choices };
    let found = corpus.search_with(&choices, rows)?;

    let mut out = io::stdout().lock();
    writeln!(out, "words sagas times  phrase")?;
    for phrase in &found.table {
        let mut sagas: Vec<_> =
            found.starts_of(phrase).into_iter().map(|at| saga_numbers[corpus.manuscript_at(at)]).collect();
        sagas.sort_unstable();
        sagas.dedup();
        let names: Vec<_> = sagas.iter().map(|&saga| saga_names[saga as usize].to_string_lossy()).collect();
        let text = reader.spell(corpus.words_of(phrase));
        writeln!(
            out,
            "{:5} {:5} {:5}  {text} ({})",
            phrase.length,
            phrase.sagas,
            phrase.occurrences,
            names.join(", ")
        )?;
    }

    writeln!(out, "{} of {} phrases", found.table.len(), found.phrase_count)?;
    Ok(())
}
