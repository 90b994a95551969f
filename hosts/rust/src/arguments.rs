//! Reads the command line.

use std::collections::HashMap;
use std::ffi::{OsStr, OsString};
use std::path::Path;
use std::str::FromStr;
use stet_sagaphrases::{Choices, Order};

pub const USAGE: &str = "\
usage: stock_phrases [--min-words N] [--max-words N] [--min-sagas N] [--by-sagas] [--trim WORDS]
                     ROWS SAGA SAGA...
Each SAGA is a FILE, or --saga NAME FILE for a manuscript of the saga NAME.
WORDS are the words to trim from the ends of phrases, with commas between them.";

#[derive(Default)]
pub struct Request<'a> {
    /// The limits and the order. The words to trim and the saga numbers are kept apart, below.
    pub choices: Choices,
    /// The list after each `--trim`. Its words have no numbers until the files are read.
    pub trim_lists: Vec<String>,
    pub rows: usize,
    /// Each manuscript's file.
    pub paths: Vec<&'a Path>,
    /// Each manuscript's saga, which is an index into `saga_names`.
    pub saga_numbers: Vec<u32>,
    /// The sagas, in the order that they were first given.
    pub saga_names: Vec<&'a OsStr>,
}

impl Request<'_> {
    /// Refuses two sagas whose names would be shown alike, ignoring case.
    pub fn check_names(&self) -> Result<(), String> {
        let name_of = |saga: u32| self.saga_names[saga as usize].to_string_lossy();
        let mut firsts = HashMap::new();
        for (&saga, path) in self.saga_numbers.iter().zip(&self.paths) {
            let (first_saga, first_path) =
                *firsts.entry(name_of(saga).to_lowercase()).or_insert((saga, path));
            if saga != first_saga {
                return Err(format!(
                    "two sagas would be named \"{}\", ignoring case: those of {} and {}\n\
                     Use --saga NAME FILE to give them different names, or exactly the same name if they're \
                     one saga.",
                    name_of(first_saga),
                    first_path.display(),
                    path.display()
                ));
            }
        }
        Ok(())
    }
}

/// Returns `None` if the arguments don't fit the usage. It's for the library to judge the choices.
pub fn parse(args: &[OsString]) -> Option<Request<'_>> {
    let mut args = args.iter().map(OsString::as_os_str);
    let mut request = Request::default();
    request.rows = loop {
        let arg = args.next()?;
        match arg.to_str()? {
            "--min-words" => request.choices.least_words = number(args.next()?)?,
            "--max-words" => request.choices.most_words = Some(number(args.next()?)?),
            "--min-sagas" => request.choices.least_sagas = number(args.next()?)?,
            "--by-sagas" => request.choices.order = Order::BySagas,
            "--trim" => request.trim_lists.push(list_text(value(args.next()?)?)),
            _ => break number(arg)?,
        }
    };

    // A bare file isn't in here, so no other file can join its saga.
    let mut named = HashMap::new();
    while let Some(arg) = args.next() {
        let new_saga = request.saga_names.len().try_into().ok()?;
        let (name, path, saga) = if arg == "--saga" {
            let (name, file) = (value(args.next()?)?, value(args.next()?)?);
            (name, Path::new(file), *named.entry(name).or_insert(new_saga))
        } else {
            let path = Path::new(value(arg)?);
            (path.file_stem().unwrap_or_default(), path, new_saga)
        };

        request.paths.push(path);
        request.saga_numbers.push(saga);
        if saga == new_saga {
            request.saga_names.push(name);
        }
    }

    (request.paths.len() >= 2).then_some(request)
}

fn number<T: FromStr>(arg: &OsStr) -> Option<T> {
    arg.to_str()?.parse().ok()
}

/// Marks any bytes that aren't UTF-8 as damage, since no file can have the word that they're in.
fn list_text(arg: &OsStr) -> String {
    let chunks = arg.as_encoded_bytes().utf8_chunks();
    chunks.flat_map(|chunk| [chunk.valid(), if chunk.invalid().is_empty() { "" } else { "[]" }]).collect()
}

/// Returns `None` for an option, where there should be a name, a file or a list of words.
fn value(arg: &OsStr) -> Option<&OsStr> {
    (!arg.as_encoded_bytes().starts_with(b"--")).then_some(arg)
}
