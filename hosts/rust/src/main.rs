//! Prints the phrases that some sagas share, given a text file for each manuscript.

mod arguments;

use arguments::{Manuscript, Request, USAGE};
use std::collections::HashMap;
use std::io::{self, Write};
use std::{env, error::Error, fs, process::ExitCode};
use stet_sagaphrases::{Choices, Order};
use stock_phrases::{spelling::Reader, Corpus, Findings};

fn main() -> ExitCode {
    let args: Vec<_> = env::args_os().skip(1).collect();
    let Some(request) = arguments::parse(&args) else {
        eprintln!("{USAGE}");
        return ExitCode::from(2);
    };

    match run(&request) {
        Ok(()) => ExitCode::SUCCESS,
        Err(error) => {
            eprintln!("stock_phrases: {error}");
            ExitCode::FAILURE
        }
    }
}

fn run(request: &Request) -> Result<(), Box<dyn Error>> {
    check_names(&request.manuscripts)?;
    let reader = read_files(&request.manuscripts)?;
    let found = reader.corpus.search_with(&choices(request, &reader), request.rows)?;
    Ok(print_table(&request.manuscripts, &reader, &found)?)
}

/// Refuses two sagas whose names would be shown alike, ignoring case.
fn check_names(manuscripts: &[Manuscript]) -> Result<(), String> {
    let mut firsts = HashMap::new();
    for manuscript in manuscripts {
        let first = *firsts.entry(manuscript.saga_name.to_lowercase()).or_insert(manuscript);
        if manuscript.saga_number != first.saga_number {
            return Err(format!(
                "two sagas would be named \"{}\", ignoring case: those of {} and {}\n\
                 Use --saga NAME FILE to give them different names, or exactly the same name if they're \
                 one saga.",
                first.saga_name,
                first.path.display(),
                manuscript.path.display()
            ));
        }
    }
    Ok(())
}

fn read_files(manuscripts: &[Manuscript]) -> Result<Reader, String> {
    let mut reader = Reader::default();
    for Manuscript { path, .. } in manuscripts {
        let text = fs::read_to_string(path).map_err(|error| format!("{}: {error}", path.display()))?;
        reader.add_manuscript(&text).map_err(|error| format!("{}: {error}", path.display()))?;
    }
    Ok(reader)
}

fn choices(Request { options, manuscripts, .. }: &Request, reader: &Reader) -> Choices {
    let defaults = Choices::default();
    Choices {
        saga_numbers: Some(manuscripts.iter().map(|manuscript| manuscript.saga_number).collect()),
        least_sagas: options.min_sagas.unwrap_or(defaults.least_sagas),
        least_words: options.min_words.unwrap_or(defaults.least_words),
        most_words: options.max_words,
        order: if options.by_sagas { Order::BySagas } else { defaults.order },
        trim_words: options.trim_lists.iter().flat_map(|list| reader.look_up(list)).collect(),
    }
}

fn print_table(manuscripts: &[Manuscript], reader: &Reader, found: &Findings) -> io::Result<()> {
    let mut out = io::stdout().lock();
    writeln!(out, "words sagas times  phrase")?;
    for phrase in &found.table {
        let text = reader.spell(reader.corpus.words_of(phrase));
        let names = saga_names(manuscripts, &reader.corpus, &found.starts_of(phrase)).join(", ");
        writeln!(out, "{:5} {:5} {:5}  {text} ({names})", phrase.length, phrase.sagas, phrase.occurrences)?;
    }

    writeln!(out, "{} of {} phrases", found.table.len(), found.phrase_count)
}

/// Names each saga that has one of the positions, in the order that the sagas were first given.
fn saga_names<'a>(manuscripts: &'a [Manuscript], corpus: &Corpus, positions: &[u32]) -> Vec<&'a str> {
    let mut sources: Vec<_> = positions.iter().map(|&at| &manuscripts[corpus.manuscript_at(at)]).collect();
    sources.sort_unstable_by_key(|source| source.saga_number);
    sources.dedup_by_key(|source| source.saga_number);
    sources.into_iter().map(|source| &*source.saga_name).collect()
}
