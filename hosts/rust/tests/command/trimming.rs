//! Tests `--trim`.

use crate::{args, only_row, run, table, PHRASE, SAMPLES};
use std::ffi::OsStr;
use std::os::unix::ffi::OsStrExt;

/// Puts a `--trim` for each list before a command line. A list may have spaces, or any other bytes.
fn args_to_trim<'a>(lists: &'a [impl AsRef<[u8]>], line: &'a str) -> Vec<&'a OsStr> {
    let options = lists.iter().flat_map(|list| [OsStr::new("--trim"), OsStr::from_bytes(list.as_ref())]);
    options.chain(args(line)).collect()
}

#[test]
fn it_trims_the_same_words_however_they_are_listed() {
    let lines = "
    4     3     3  hann var mikill maðr (bard, grim, thora)
    4     3     3  þat var einn dag (bard, grim, thora)
    4     3     3  nú er þar til (bard, grim, thora)
    8     2     2  ok er nú kyrrt um hríð ok lýkr (bard, grim)
4 of 9 phrases";
    for lists in [
        &["OK,um,,dreki"][..],
        &["ok, um"],
        &["ok um"],
        &["ok", "um"],
        &[" ok", "um"],
        &["„OK“ um"],
        &["ok,[dag],um"],
    ] {
        let given = args_to_trim(lists, "--by-sagas --min-words 4 4 BARD GRIM THORA");
        assert_eq!(run(SAMPLES, given), table(lines), "for {lists:?}");
    }
}

#[test]
fn every_list_to_trim_counts_whatever_its_case() {
    let line = "--trim var,MAÐR --trim Ok --min-sagas 3 --min-words 3 --max-words 3 1 BARD GRIM THORA";
    assert_eq!(run(SAMPLES, args(line)), only_row(3, 3, 3, "hann var mikill (bard, grim, thora)"));
}

#[test]
fn it_trims_a_word_that_ends_in_a_parenthesis() {
    let files = [("a", "hann var mikill o(k) sterkr"), ("b", "hann var mikill o(k) vænn")];
    assert_eq!(run(&files, args("--trim o(k) 9 a b")), only_row(3, 2, 2, "hann var mikill (a, b)"));
}

#[test]
fn any_words_that_are_listed_as_a_file_writes_them_are_trimmed() {
    let words = [
        "ÞÁ",
        "o(k)",
        "„um“",
        "\u{201F}at\u{2E17}",
        "Skalla-Grímr",
        "\u{FEFF}e\u{AD}n\u{200B}",
        "ti- \r\n l",
        "<er>",
    ];
    let expected = only_row(4, 2, 2, "hann var mikill maðr (a, b)");
    for first in words {
        for second in words {
            for between in [",", ", ", " ", "\n", ";", "…", "--", " - "] {
                let list = format!("{first}{between}{second}");
                let files = ["a", "b"].map(|path| (path, format!("{PHRASE} {list}")));
                assert_eq!(run(&files, args_to_trim(&[&list], "9 a b")), expected, "for {list:?}");
            }

            let files = ["a", "b"].map(|path| (path, format!("{PHRASE} {first} {second}")));
            let lists = [first, second, ""];
            assert_eq!(run(&files, args_to_trim(&lists, "9 a b")), expected, "for {lists:?}");
        }
    }
}

#[test]
fn trimming_an_empty_or_unknown_word_does_nothing() {
    let line = "99 BARD GRIM THORA";
    for list in ["", ",", "dreki", "5", " ", "„“", "[ok]"] {
        assert_eq!(run(SAMPLES, args_to_trim(&[list], line)), run(SAMPLES, args(line)), "for {list:?}");
    }
}

#[test]
fn a_listed_word_with_a_bracket_or_bad_bytes_does_nothing_even_to_its_neighbors() {
    let bracketed = ["[maðr]", "[maðr", "maðr]", "ma[ðr]", "[]maðr", "[", "]"].map(str::as_bytes);
    let unreadable = [&bracketed[..], &[b"\xFF", b"ma\xC3\xB0r\xFF", b"ma\xF0r"]].concat();
    for kept in ["var maðr", "var ma\u{FFFD}r"] {
        let files = ["a", "b"].map(|path| (path, format!("{kept} en ok um")));
        let expected = only_row(2, 2, 2, &format!("{kept} (a, b)"));
        for &first in &unreadable {
            for &second in &unreadable {
                let list = [b"en ", first, b",ok,", second, b" um"].concat();
                let outcome = run(&files, args_to_trim(&[&list], "9 a b"));
                assert_eq!(outcome, expected, "for {}", list.escape_ascii());
            }
        }
    }
}
