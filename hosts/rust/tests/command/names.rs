//! Tests how manuscripts are grouped into sagas, and what those are named.

use crate::{args, no_phrases, only_row, refusal, run, table, Outcome, PHRASE, SAMPLES};
use std::ffi::OsStr;
use std::os::unix::ffi::OsStrExt;

/// A way to give a manuscript on the command line.
#[derive(Clone, Copy, Debug)]
struct Manuscript {
    /// What follows `--saga`, unless it's a bare file.
    saga: Option<&'static [u8]>,
    file: &'static str,
    shown_name: &'static str,
}

impl Manuscript {
    fn args(self) -> impl Iterator<Item = &'static OsStr> {
        let option = self.saga.into_iter().flat_map(|name| [OsStr::new("--saga"), OsStr::from_bytes(name)]);
        option.chain([OsStr::new(self.file)])
    }
}

fn name_refusal(name: &str, first_file: &str, second_file: &str) -> Outcome {
    refusal(&format!(
        "two sagas would be named \"{name}\", ignoring case: those of {first_file} and {second_file}\n\
         Use --saga NAME FILE to give them different names, or exactly the same name if they're one saga."
    ))
}

#[test]
fn it_counts_the_manuscripts_of_a_saga_as_one() {
    let lines = "
    7     2     2  nú er þar til máls at taka (dala, grim)
    6     2     2  hann var mikill maðr ok sterkr (dala, grim)
    5     2     3  hann var mikill maðr ok (dala, grim)
    5     2     3  þat var einn dag um (dala, grim)
    5     2     2  þeir skildu með vináttu ok (dala, grim)
5 of 5 phrases";
    assert_eq!(
        run(SAMPLES, args("--min-words 5 --max-words 7 10 --saga dala BARD GRIM --saga dala THORA")),
        table(lines)
    );
}

#[test]
fn files_with_one_name_can_be_grouped_or_told_apart() {
    let files = ["b", "njala.1", "njala.2"].map(|path| (path, PHRASE));
    for (line, times, names) in [
        ("9 --saga njala njala.1 --saga njala njala.2 b", 3, "njala, b"),
        ("9 --saga first njala.1 njala.2", 2, "first, njala"),
    ] {
        assert_eq!(run(&files, args(line)), only_row(4, 2, times, &format!("{PHRASE} ({names})")));
    }
}

#[test]
fn a_saga_may_be_named_after_a_bare_files_whole_path() {
    assert_eq!(
        run(SAMPLES, args("--min-sagas 3 --min-words 5 1 BARD --saga samples/bard.txt GRIM THORA")),
        table("\n    5     3     3  hann var mikill maðr ok (bard, samples/bard.txt, thora)\n1 of 2 phrases")
    );
}

#[test]
fn two_sagas_with_one_name_are_refused() {
    let files = ["a", "b", "njala.1", "njala.2", "A/njala.txt", "B/njala.txt"].map(|path| (path, PHRASE));
    for (line, expected) in [
        ("9 a b ./a", name_refusal("a", "a", "./a")),
        ("9 njala.1 njala.2", name_refusal("njala", "njala.1", "njala.2")),
        ("9 A/njala.txt B/njala.txt", name_refusal("njala", "A/njala.txt", "B/njala.txt")),
        ("9 --saga Njála a --saga njála b", name_refusal("Njála", "a", "b")),
        ("9 --saga njala a njala.1", name_refusal("njala", "a", "njala.1")),
    ] {
        assert_eq!(run(&files, args(line)), expected, "for {line}");
    }
}

#[test]
fn a_bare_file_with_another_sagas_name_is_refused_and_not_grouped() {
    for (files, expected) in [
        ("BARD --saga bard GRIM THORA", name_refusal("bard", "samples/bard.txt", "samples/grim.txt")),
        ("--saga grim BARD GRIM THORA", name_refusal("grim", "samples/bard.txt", "samples/grim.txt")),
        ("BARD BARD THORA", name_refusal("bard", "samples/bard.txt", "samples/bard.txt")),
    ] {
        assert_eq!(run(SAMPLES, args(&format!("1 {files}"))), expected);
    }
}

#[test]
fn names_are_checked_before_any_file_is_read() {
    assert_eq!(run(SAMPLES, args("9 lost.1 lost.2")), name_refusal("lost", "lost.1", "lost.2"));
}

#[test]
fn any_three_manuscripts_are_refused_just_if_two_sagas_would_show_one_name() {
    let ways = [
        (None, "njála", "njála"),
        (None, "njála.1", "njála"),
        (None, "old/NJÁLA.txt", "NJÁLA"),
        (None, "njála.1.txt", "njála.1"),
        (None, "njala", "njala"),
        (Some("njála".as_bytes()), "a", "njála"),
        (Some("Njála".as_bytes()), "b", "Njála"),
        (Some(b"egla"), "njála", "egla"),
        // These names aren't UTF-8, and look alike in a table.
        (Some(b"nj\xE1la"), "a", "nj\u{FFFD}la"),
        (Some(b"nj\xF3la"), "b", "nj\u{FFFD}la"),
    ]
    .map(|(saga, file, shown_name)| Manuscript { saga, file, shown_name });

    for given in ways.map(|a| ways.map(|b| ways.map(|c| [a, b, c]))).as_flattened().as_flattened() {
        let mut sagas: Vec<Manuscript> = vec![];
        for &manuscript in given {
            if manuscript.saga.is_none() || sagas.iter().all(|earlier| earlier.saga != manuscript.saga) {
                sagas.push(manuscript);
            }
        }

        let names: Vec<_> = sagas.iter().map(|saga| saga.shown_name).collect();
        let mut pairs = (0..sagas.len()).flat_map(|second| (0..second).map(move |first| (first, second)));
        let expected = match pairs.find(|&(a, b)| names[a].to_uppercase() == names[b].to_uppercase()) {
            Some((a, b)) => name_refusal(names[a], sagas[a].file, sagas[b].file),
            None if sagas.len() == 1 => no_phrases(),
            None => only_row(4, sagas.len(), 3, &format!("{PHRASE} ({})", names.join(", "))),
        };

        let files = given.map(|manuscript| (manuscript.file, PHRASE));
        let args = [OsStr::new("9")].into_iter().chain(given.iter().flat_map(|manuscript| manuscript.args()));
        assert_eq!(run(&files, args.collect()), expected, "for {given:?}");
    }
}
