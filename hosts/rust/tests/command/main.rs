//! Tests the built caller. This file has the way to run it, and the outcomes that a test can expect.

mod files;
mod names;
mod options;
mod reading;
mod trimming;

use std::ffi::OsStr;
use std::fs;
use std::path::Path;
use std::process::{self, Command};
use std::sync::atomic::{AtomicUsize, Ordering};

const SAMPLES: &[(&str, &str)] = &[
    ("samples/bard.txt", include_str!("../../samples/bard.txt")),
    ("samples/grim.txt", include_str!("../../samples/grim.txt")),
    ("samples/thora.txt", include_str!("../../samples/thora.txt")),
];

const PHRASE: &str = "hann var mikill maðr";

/// The exit code, the output and the errors.
type Outcome = (i32, String, String);

/// Runs the caller in a new folder, which has a file for each path and text.
fn run(files: &[(&str, impl AsRef<[u8]>)], args: Vec<&OsStr>) -> Outcome {
    static RUNS: AtomicUsize = AtomicUsize::new(0);
    let name = format!("{}-{}", process::id(), RUNS.fetch_add(1, Ordering::Relaxed));
    let folder = Path::new(env!("CARGO_TARGET_TMPDIR")).join(name);
    for (path, text) in files {
        let path = folder.join(path);
        fs::create_dir_all(path.parent().unwrap()).unwrap();
        fs::write(path, text).unwrap();
    }

    let output =
        Command::new(env!("CARGO_BIN_EXE_stock_phrases")).current_dir(&folder).args(args).output().unwrap();
    fs::remove_dir_all(folder).unwrap();

    let text = |bytes| String::from_utf8(bytes).unwrap();
    (output.status.code().unwrap(), text(output.stdout), text(output.stderr))
}

/// Splits a command line, in which BARD, GRIM and THORA stand for the samples' paths.
fn args(line: &str) -> Vec<&OsStr> {
    let args = line.split(' ').map(|arg| match arg {
        "BARD" => "samples/bard.txt",
        "GRIM" => "samples/grim.txt",
        "THORA" => "samples/thora.txt",
        other => other,
    });
    args.map(OsStr::new).collect()
}

/// Compares two files, `a` and `b`, that have these texts.
fn compare(a: &str, b: &str) -> Outcome {
    run(&[("a", a), ("b", b)], args("9 a b"))
}

/// `lines` follow the heading. They begin with a line break, so that a test can line its rows up.
fn table(lines: &str) -> Outcome {
    (0, format!("words sagas times  phrase{lines}\n"), "".into())
}

fn only_row(words: usize, sagas: usize, times: usize, phrase_and_names: &str) -> Outcome {
    table(&format!("\n{words:5} {sagas:5} {times:5}  {phrase_and_names}\n1 of 1 phrases"))
}

fn no_phrases() -> Outcome {
    table("\n0 of 0 phrases")
}

fn refusal(reason: &str) -> Outcome {
    (1, "".into(), format!("stock_phrases: {reason}\n"))
}

fn usage() -> Outcome {
    let errors = "\
usage: stock_phrases [--min-words N] [--max-words N] [--min-sagas N] [--by-sagas] [--trim WORDS]
                     ROWS SAGA SAGA...
Each SAGA is a FILE, or --saga NAME FILE for a manuscript of the saga NAME.
WORDS are the words to trim from the ends of phrases, with commas between them.
";
    (2, "".into(), errors.into())
}
