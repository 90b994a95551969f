//! Reads the command line.

use std::borrow::Cow;
use std::collections::HashMap;
use std::ffi::{OsStr, OsString};
use std::path::Path;
use std::str::FromStr;

pub const USAGE: &str = "\
usage: stock_phrases [--min-words N] [--max-words N] [--min-sagas N] [--by-sagas] [--trim WORDS]
                     ROWS SAGA SAGA...
Each SAGA is a FILE, or --saga NAME FILE for a manuscript of the saga NAME.
WORDS are the words to trim from the ends of phrases, with commas between them.";

pub struct Request<'a> {
    pub options: Options,
    pub rows: usize,
    pub manuscripts: Vec<Manuscript<'a>>,
}

/// The options as they were given. They can't be `Choices` until the files' words have numbers.
#[derive(Default)]
pub struct Options {
    pub min_words: Option<u64>,
    pub max_words: Option<u64>,
    pub min_sagas: Option<u64>,
    pub by_sagas: bool,
    /// The list after each `--trim`.
    pub trim_lists: Vec<String>,
}

pub struct Manuscript<'a> {
    pub path: &'a Path,
    /// The sagas are numbered from 0, in the order that they were first given.
    pub saga_number: u32,
    /// The name as a table shows it.
    pub saga_name: Cow<'a, str>,
}

/// Returns `None` if the arguments don't fit the usage. It's for the library to judge the choices.
pub fn parse(args: &[OsString]) -> Option<Request<'_>> {
    let mut args = args.iter().map(OsString::as_os_str);
    let mut options = Options::default();
    let rows = loop {
        let arg = args.next()?;
        match arg.to_str()? {
            "--min-words" => options.min_words = Some(number(args.next()?)?),
            "--max-words" => options.max_words = Some(number(args.next()?)?),
            "--min-sagas" => options.min_sagas = Some(number(args.next()?)?),
            "--by-sagas" => options.by_sagas = true,
            "--trim" => options.trim_lists.push(list_text(value(args.next()?)?)),
            _ => break number(arg)?,
        }
    };

    let manuscripts = manuscripts(args)?;
    (manuscripts.len() >= 2).then_some(Request { options, rows, manuscripts })
}

fn manuscripts<'a>(mut args: impl Iterator<Item = &'a OsStr>) -> Option<Vec<Manuscript<'a>>> {
    let mut manuscripts = vec![];
    let mut saga_count = 0;

    // A bare file isn't in here, so no other file can join its saga.
    let mut named = HashMap::new();
    while let Some(arg) = args.next() {
        let (name, path, saga_number) = if arg == "--saga" {
            let (name, file) = (value(args.next()?)?, value(args.next()?)?);
            (name, Path::new(file), *named.entry(name).or_insert(saga_count))
        } else {
            let path = Path::new(value(arg)?);
            (path.file_stem().unwrap_or_default(), path, saga_count)
        };

        manuscripts.push(Manuscript { path, saga_number, saga_name: name.to_string_lossy() });
        if saga_number == saga_count {
            saga_count += 1;
        }
    }
    Some(manuscripts)
}

fn number<T: FromStr>(arg: &OsStr) -> Option<T> {
    arg.to_str()?.parse().ok()
}

/// Marks any bytes that aren't UTF-8 as damage, since no file can have the word that they're in.
fn list_text(arg: &OsStr) -> String {
    let chunks = arg.as_encoded_bytes().utf8_chunks();
    chunks.flat_map(|chunk| [chunk.valid(), if chunk.invalid().is_empty() { "" } else { "[]" }]).collect()
}

/// Returns `None` for an option, where there should be a name, a file or a list of words.
fn value(arg: &OsStr) -> Option<&OsStr> {
    (!arg.as_encoded_bytes().starts_with(b"--")).then_some(arg)
}
