//! Tests the files that are refused, and the odd ones that aren't.

use crate::{args, compare, no_phrases, only_row, refusal, run, usage, PHRASE, SAMPLES};

#[test]
fn it_names_a_file_that_it_cannot_read() {
    let (code, output, errors) = run(SAMPLES, args("5 BARD lost.txt"));
    assert_eq!((code, output.as_str()), (1, ""));
    assert!(errors.starts_with("stock_phrases: lost.txt: "), "{errors}");
}

#[test]
fn it_names_a_file_that_is_not_utf8() {
    let (code, output, errors) = run(&[("a", &b"ma\xF0r"[..]), ("b", PHRASE.as_bytes())], args("9 a b"));
    assert_eq!((code, output.as_str()), (1, ""));
    assert!(errors.starts_with("stock_phrases: a: "), "{errors}");
}

#[test]
fn it_names_a_file_with_an_unmatched_bracket() {
    assert_eq!(compare("hann [var", PHRASE), refusal("a: a [ has no ]"));
    assert_eq!(compare("hann var]", PHRASE), refusal("a: a ] has no ["));
}

#[test]
fn an_empty_file_shares_nothing() {
    assert_eq!(compare("", PHRASE), no_phrases());
}

#[test]
fn a_file_that_is_named_like_an_option_needs_its_folder() {
    let files = [("--a", PHRASE), ("b", PHRASE)];
    assert_eq!(run(&files, args("9 ./--a b")), only_row(4, 2, 2, "hann var mikill maðr (--a, b)"));
    assert_eq!(run(&files, args("9 --a b")), usage());
}

#[test]
fn a_file_counts_each_time_that_it_is_given() {
    for (line, times) in [("9 --saga x b --saga y b", 2), ("9 --saga x b --saga x b --saga y b", 3)] {
        let expected = only_row(4, 2, times, "hann var mikill maðr (x, y)");
        assert_eq!(run(&[("b", PHRASE)], args(line)), expected, "for {line}");
    }
}
