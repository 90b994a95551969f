//! Runs the built caller.

use std::ffi::OsStr;
use std::fs;
use std::os::unix::ffi::OsStrExt;
use std::path::Path;
use std::process::{self, Command};
use std::sync::atomic::{AtomicUsize, Ordering};

const SAMPLES: &[(&str, &str)] = &[
    ("samples/bard.txt", include_str!("../samples/bard.txt")),
    ("samples/grim.txt", include_str!("../samples/grim.txt")),
    ("samples/thora.txt", include_str!("../samples/thora.txt")),
];

const PHRASE: &str = "hann var mikill maðr";

/// The exit code, the output and the errors.
type Outcome = (i32, String, String);

/// Runs the caller in a new folder, which has a file for each path and text.
fn run(files: &[(&str, impl AsRef<[u8]>)], args: Vec<&OsStr>) -> Outcome {
    static RUNS: AtomicUsize = AtomicUsize::new(0);
    let name = format!("{}-{}", process::id(), RUNS.fetch_add(1, Ordering::Relaxed));
    let folder = Path::new(env!("CARGO_TARGET_TMPDIR")).join(name);
    for (path, text) in files {
        let path = folder.join(path);
        fs::create_dir_all(path.parent().unwrap()).unwrap();
        fs::write(path, text).unwrap();
    }

    let output =
        Command::new(env!("CARGO_BIN_EXE_stock_phrases")).current_dir(&folder).args(args).output().unwrap();
    fs::remove_dir_all(folder).unwrap();

    let text = |bytes| String::from_utf8(bytes).unwrap();
    (output.status.code().unwrap(), text(output.stdout), text(output.stderr))
}

/// Splits a command line, in which BARD, GRIM and THORA stand for the samples' paths.
fn args(line: &str) -> Vec<&OsStr> {
    let args = line.split(' ').map(|arg| match arg {
        "BARD" => "samples/bard.txt",
        "GRIM" => "samples/grim.txt",
        "THORA" => "samples/thora.txt",
        other => other,
    });
    args.map(OsStr::new).collect()
}

/// `lines` follow the heading. They begin with a line break, so that a test can line its rows up.
fn table(lines: &str) -> Outcome {
    (0, format!("words sagas times  phrase{lines}\n"), "".into())
}

fn only_row(words: usize, sagas: usize, times: usize, phrase_and_names: &str) -> Outcome {
    table(&format!("\n{words:5} {sagas:5} {times:5}  {phrase_and_names}\n1 of 1 phrases"))
}

fn no_phrases() -> Outcome {
    table("\n0 of 0 phrases")
}

fn refusal(reason: &str) -> Outcome {
    (1, "".into(), format!("stock_phrases: {reason}\n"))
}

fn usage() -> Outcome {
    let errors = "\
usage: stock_phrases [--min-words N] [--max-words N] [--min-sagas N] [--by-sagas] [--trim WORDS]
                     ROWS SAGA SAGA...
Each SAGA is a FILE, or --saga NAME FILE for a manuscript of the saga NAME.
WORDS are the words to trim from the ends of phrases, with commas between them.
";
    (2, "".into(), errors.into())
}

#[test]
fn it_prints_the_best_phrases_of_the_samples() {
    let lines = "
    8     2     2  ok er nú kyrrt um hríð ok lýkr (bard, grim)
    7     2     2  þat var einn dag um sumarit at (bard, thora)
    7     2     2  nú er þar til máls at taka (bard, grim)
    6     2     2  hann var mikill maðr ok sterkr (bard, grim)
    5     3     3  hann var mikill maðr ok (bard, grim, thora)
5 of 30 phrases";
    assert_eq!(run(SAMPLES, args("5 BARD GRIM THORA")), table(lines));
}

#[test]
fn it_names_a_file_that_it_cannot_read() {
    let (code, output, errors) = run(SAMPLES, args("5 BARD lost.txt"));
    assert_eq!((code, output.as_str()), (1, ""));
    assert!(errors.starts_with("stock_phrases: lost.txt: "), "{errors}");
}

#[test]
fn it_needs_a_number_of_rows_and_two_files() {
    for given in [vec![], args("5 BARD"), args("many BARD GRIM")] {
        assert_eq!(run(SAMPLES, given), usage());
    }
}

#[test]
fn it_ranks_by_sagas() {
    let lines = "
    5     3     3  hann var mikill maðr ok (bard, grim, thora)
    5     3     3  þat var einn dag um (bard, grim, thora)
    4     3     3  nú er þar til (bard, grim, thora)
    8     2     2  ok er nú kyrrt um hríð ok lýkr (bard, grim)
4 of 9 phrases";
    assert_eq!(run(SAMPLES, args("--by-sagas --min-words 4 4 BARD GRIM THORA")), table(lines));
}

#[test]
fn it_trims_the_same_words_however_they_are_listed() {
    let lines = "
    4     3     3  hann var mikill maðr (bard, grim, thora)
    4     3     3  þat var einn dag (bard, grim, thora)
    4     3     3  nú er þar til (bard, grim, thora)
    8     2     2  ok er nú kyrrt um hríð ok lýkr (bard, grim)
4 of 9 phrases";
    for lists in [
        &["OK,um,,dreki"][..],
        &["ok, um"],
        &["ok um"],
        &["ok", "um"],
        &[" ok", "um"],
        &["„OK“ um"],
        &["ok,[dag],um"],
    ] {
        let given = args_to_trim(lists, "--by-sagas --min-words 4 4 BARD GRIM THORA");
        assert_eq!(run(SAMPLES, given), table(lines), "for {lists:?}");
    }
}

#[test]
fn it_trims_a_word_that_ends_in_a_parenthesis() {
    let files = [("a", "hann var mikill o(k) sterkr"), ("b", "hann var mikill o(k) vænn")];
    assert_eq!(run(&files, args("--trim o(k) 9 a b")), only_row(3, 2, 2, "hann var mikill (a, b)"));
}

#[test]
fn every_list_to_trim_counts_whatever_its_case() {
    let line = "--trim var,MAÐR --trim Ok --min-sagas 3 --min-words 3 --max-words 3 1 BARD GRIM THORA";
    assert_eq!(run(SAMPLES, args(line)), only_row(3, 3, 3, "hann var mikill (bard, grim, thora)"));
}

#[test]
fn trimming_an_empty_or_unknown_word_does_nothing() {
    let line = "99 BARD GRIM THORA";
    for list in ["", ",", "dreki", "5", " ", "„“", "[ok]"] {
        assert_eq!(run(SAMPLES, args_to_trim(&[list], line)), run(SAMPLES, args(line)), "for {list:?}");
    }
}

#[test]
fn it_counts_the_manuscripts_of_a_saga_as_one() {
    let lines = "
    7     2     2  nú er þar til máls at taka (dala, grim)
    6     2     2  hann var mikill maðr ok sterkr (dala, grim)
    5     2     3  hann var mikill maðr ok (dala, grim)
    5     2     3  þat var einn dag um (dala, grim)
    5     2     2  þeir skildu með vináttu ok (dala, grim)
5 of 5 phrases";
    assert_eq!(
        run(SAMPLES, args("--min-words 5 --max-words 7 10 --saga dala BARD GRIM --saga dala THORA")),
        table(lines)
    );
}

#[test]
fn a_bare_file_with_another_sagas_name_is_refused_and_not_grouped() {
    for (files, expected) in [
        ("BARD --saga bard GRIM THORA", name_refusal("bard", "samples/bard.txt", "samples/grim.txt")),
        ("--saga grim BARD GRIM THORA", name_refusal("grim", "samples/bard.txt", "samples/grim.txt")),
        ("BARD BARD THORA", name_refusal("bard", "samples/bard.txt", "samples/bard.txt")),
    ] {
        assert_eq!(run(SAMPLES, args(&format!("1 {files}"))), expected);
    }
}

#[test]
fn a_saga_may_be_named_after_a_bare_files_whole_path() {
    assert_eq!(
        run(SAMPLES, args("--min-sagas 3 --min-words 5 1 BARD --saga samples/bard.txt GRIM THORA")),
        table("\n    5     3     3  hann var mikill maðr ok (bard, samples/bard.txt, thora)\n1 of 2 phrases")
    );
}

#[test]
fn choices_that_no_phrase_meets_give_no_rows() {
    assert_eq!(run(SAMPLES, args("5 --saga dala BARD --saga dala GRIM")), no_phrases());
    assert_eq!(run(SAMPLES, args("--min-sagas 4 5 BARD GRIM THORA")), no_phrases());
    assert_eq!(run(SAMPLES, args("--min-words 4294967297 5 BARD GRIM")), no_phrases());
}

#[test]
fn a_bad_option_gives_the_usage() {
    for line in [
        "--by-length 5 BARD GRIM",
        "--min-words",
        "--min-words 5 BARD GRIM",
        "--max-words many 5 BARD GRIM",
        "--min-sagas -1 5 BARD GRIM",
        "18446744073709551616 BARD GRIM THORA",
        "--min-sagas --by-sagas 5 BARD GRIM",
        "--trim",
        "--trim 5 BARD GRIM",
        "--trim --by-sagas 5 BARD GRIM",
        "5 BARD GRIM --trim ok",
        "--saga dala BARD 5 GRIM THORA",
        "5 BARD GRIM --by-sagas",
        "5 BARD GRIM --sage dala THORA",
        "5 BARD GRIM --saga",
        "5 BARD GRIM --saga dala",
        "5 BARD --saga dala --saga dala GRIM",
        "5 BARD --saga --saga dala GRIM",
        "5 --saga dala BARD",
    ] {
        assert_eq!(run(SAMPLES, args(line)), usage(), "for {line}");
    }
}

#[test]
fn refused_choices_give_the_reason() {
    for (options, reason) in [
        ("--min-words 0", "the least number of words can't be 0"),
        ("--min-words 3 --max-words 2", "the most words can't be below the least words"),
        ("--max-words 0", "the most words can't be below the least words"),
        ("--min-sagas 1", "the least number of sagas can't be below 2"),
    ] {
        assert_eq!(run(SAMPLES, args(&format!("{options} 5 BARD GRIM"))), refusal(reason));
    }
}

fn name_refusal(name: &str, first_file: &str, second_file: &str) -> Outcome {
    refusal(&format!(
        "two sagas would be named \"{name}\", ignoring case: those of {first_file} and {second_file}\n\
         Use --saga NAME FILE to give them different names, or exactly the same name if they're one saga."
    ))
}

#[test]
fn two_sagas_with_one_name_are_refused() {
    let files = ["a", "b", "njala.1", "njala.2", "A/njala.txt", "B/njala.txt"].map(|path| (path, PHRASE));
    for (line, expected) in [
        ("9 a b ./a", name_refusal("a", "a", "./a")),
        ("9 njala.1 njala.2", name_refusal("njala", "njala.1", "njala.2")),
        ("9 A/njala.txt B/njala.txt", name_refusal("njala", "A/njala.txt", "B/njala.txt")),
        ("9 --saga Njála a --saga njála b", name_refusal("Njála", "a", "b")),
        ("9 --saga njala a njala.1", name_refusal("njala", "a", "njala.1")),
    ] {
        assert_eq!(run(&files, args(line)), expected, "for {line}");
    }
}

#[test]
fn files_with_one_name_can_be_grouped_or_told_apart() {
    let files = ["b", "njala.1", "njala.2"].map(|path| (path, PHRASE));
    for (line, times, names) in [
        ("9 --saga njala njala.1 --saga njala njala.2 b", 3, "njala, b"),
        ("9 --saga first njala.1 njala.2", 2, "first, njala"),
    ] {
        assert_eq!(run(&files, args(line)), only_row(4, 2, times, &format!("{PHRASE} ({names})")));
    }
}

/// A way to give a manuscript on the command line.
#[derive(Clone, Copy, Debug)]
struct Manuscript {
    /// What follows `--saga`, unless it's a bare file.
    saga: Option<&'static [u8]>,
    file: &'static str,
    shown_name: &'static str,
}

impl Manuscript {
    fn args(self) -> impl Iterator<Item = &'static OsStr> {
        let option = self.saga.into_iter().flat_map(|name| [OsStr::new("--saga"), OsStr::from_bytes(name)]);
        option.chain([OsStr::new(self.file)])
    }
}

#[test]
fn any_three_manuscripts_are_refused_just_if_two_sagas_would_show_one_name() {
    let ways = [
        (None, "njála", "njála"),
        (None, "njála.1", "njála"),
        (None, "old/NJÁLA.txt", "NJÁLA"),
        (None, "njála.1.txt", "njála.1"),
        (None, "njala", "njala"),
        (Some("njála".as_bytes()), "a", "njála"),
        (Some("Njála".as_bytes()), "b", "Njála"),
        (Some(b"egla"), "njála", "egla"),
        // These names aren't UTF-8, and look alike in a table.
        (Some(b"nj\xE1la"), "a", "nj\u{FFFD}la"),
        (Some(b"nj\xF3la"), "b", "nj\u{FFFD}la"),
    ]
    .map(|(saga, file, shown_name)| Manuscript { saga, file, shown_name });

    for given in ways.map(|a| ways.map(|b| ways.map(|c| [a, b, c]))).as_flattened().as_flattened() {
        let mut sagas: Vec<Manuscript> = vec![];
        for &manuscript in given {
            if manuscript.saga.is_none() || sagas.iter().all(|earlier| earlier.saga != manuscript.saga) {
                sagas.push(manuscript);
            }
        }

        let names: Vec<_> = sagas.iter().map(|saga| saga.shown_name).collect();
        let mut pairs = (0..sagas.len()).flat_map(|second| (0..second).map(move |first| (first, second)));
        let expected = match pairs.find(|&(a, b)| names[a].to_uppercase() == names[b].to_uppercase()) {
            Some((a, b)) => name_refusal(names[a], sagas[a].file, sagas[b].file),
            None if sagas.len() == 1 => no_phrases(),
            None => only_row(4, sagas.len(), 3, &format!("{PHRASE} ({})", names.join(", "))),
        };

        let files = given.map(|manuscript| (manuscript.file, PHRASE));
        let args = [OsStr::new("9")].into_iter().chain(given.iter().flat_map(|manuscript| manuscript.args()));
        assert_eq!(run(&files, args.collect()), expected, "for {given:?}");
    }
}

/// Compares two files, `a` and `b`, that have these texts.
fn compare(a: &str, b: &str) -> Outcome {
    run(&[("a", a), ("b", b)], args("9 a b"))
}

fn assert_each_is_the_phrase(texts: &[&str]) {
    for text in texts {
        assert_eq!(compare(text, PHRASE), only_row(4, 2, 2, "hann var mikill maðr (a, b)"), "for {text:?}");
    }
}

#[test]
fn rare_quotes_and_hyphens_come_off_a_word() {
    assert_each_is_the_phrase(&[
        "\u{201F}hann var mikill maðr\u{201D}",
        "\u{201B}hann var mikill maðr\u{2019}",
        "\u{2E42}hann var mikill maðr\u{2E17}",
        "hann var \u{2010} mikill maðr\u{2011}",
    ]);
}

#[test]
fn an_invisible_character_stops_no_match() {
    assert_each_is_the_phrase(&[
        "hann var\u{200B} mikill maðr",
        "hann var\n\u{FEFF}mikill maðr",
        "hann var mik\u{AD}ill maðr",
        "hann var mikill maðr”\u{200E}",
    ]);
}

#[test]
fn a_word_that_is_split_over_lines_is_one_word() {
    assert_each_is_the_phrase(&[
        "hann var mik-\nill maðr",
        "hann var mik- \r\n  ill maðr",
        "hann var mik\u{AD}\nill maðr",
        "hann var mi\u{2010}\nk\u{2E17}\nill maðr",
    ]);
}

#[test]
fn a_dash_a_lone_hyphen_or_a_blank_line_joins_nothing() {
    assert_each_is_the_phrase(&[
        "hann var--\nmikill maðr",
        "hann var -\nmikill maðr",
        "hann var-\n\nmikill maðr-\n",
    ]);
}

#[test]
fn damage_to_either_part_of_a_split_word_makes_all_of_it_unreadable() {
    assert_eq!(
        compare("hann var mik-\n[ill] maðr", "hann var mik at finna"),
        only_row(2, 2, 2, "hann var (a, b)")
    );
    assert_eq!(compare("[mik]-\nill kona", "ill kona"), only_row(1, 2, 2, "kona (a, b)"));
}

/// Puts a `--trim` for each list before a command line. A list may have spaces, or any other bytes.
fn args_to_trim<'a>(lists: &'a [impl AsRef<[u8]>], line: &'a str) -> Vec<&'a OsStr> {
    let options = lists.iter().flat_map(|list| [OsStr::new("--trim"), OsStr::from_bytes(list.as_ref())]);
    options.chain(args(line)).collect()
}

#[test]
fn any_words_that_are_listed_as_a_file_writes_them_are_trimmed() {
    let words = [
        "ÞÁ",
        "o(k)",
        "„um“",
        "\u{201F}at\u{2E17}",
        "Skalla-Grímr",
        "\u{FEFF}e\u{AD}n\u{200B}",
        "ti- \r\n l",
        "<er>",
    ];
    let expected = only_row(4, 2, 2, "hann var mikill maðr (a, b)");
    for first in words {
        for second in words {
            for between in [",", ", ", " ", "\n", ";", "…", "--", " - "] {
                let list = format!("{first}{between}{second}");
                let files = ["a", "b"].map(|path| (path, format!("{PHRASE} {list}")));
                assert_eq!(run(&files, args_to_trim(&[&list], "9 a b")), expected, "for {list:?}");
            }

            let files = ["a", "b"].map(|path| (path, format!("{PHRASE} {first} {second}")));
            let lists = [first, second, ""];
            assert_eq!(run(&files, args_to_trim(&lists, "9 a b")), expected, "for {lists:?}");
        }
    }
}

#[test]
fn a_listed_word_with_a_bracket_or_bad_bytes_does_nothing_even_to_its_neighbors() {
    let bracketed = ["[maðr]", "[maðr", "maðr]", "ma[ðr]", "[]maðr", "[", "]"].map(str::as_bytes);
    let unreadable = [&bracketed[..], &[b"\xFF", b"ma\xC3\xB0r\xFF", b"ma\xF0r"]].concat();
    for kept in ["var maðr", "var ma\u{FFFD}r"] {
        let files = ["a", "b"].map(|path| (path, format!("{kept} en ok um")));
        let expected = only_row(2, 2, 2, &format!("{kept} (a, b)"));
        for &first in &unreadable {
            for &second in &unreadable {
                let list = [b"en ", first, b",ok,", second, b" um"].concat();
                let outcome = run(&files, args_to_trim(&[&list], "9 a b"));
                assert_eq!(outcome, expected, "for {}", list.escape_ascii());
            }
        }
    }
}

#[test]
fn no_rows_still_gives_the_count() {
    assert_eq!(run(SAMPLES, args("0 BARD GRIM THORA")), table("\n0 of 30 phrases"));
}

#[test]
fn the_last_of_two_limits_counts_and_a_number_may_fill_64_bits() {
    assert_eq!(
        run(SAMPLES, args("--min-words 9 --min-words 8 18446744073709551615 BARD GRIM THORA")),
        only_row(8, 2, 2, "ok er nú kyrrt um hríð ok lýkr (bard, grim)")
    );
}

#[test]
fn a_file_that_is_named_like_an_option_needs_its_folder() {
    let files = [("--a", PHRASE), ("b", PHRASE)];
    assert_eq!(run(&files, args("9 ./--a b")), only_row(4, 2, 2, "hann var mikill maðr (--a, b)"));
    assert_eq!(run(&files, args("9 --a b")), usage());
}

#[test]
fn a_file_counts_each_time_that_it_is_given() {
    for (line, times) in [("9 --saga x b --saga y b", 2), ("9 --saga x b --saga x b --saga y b", 3)] {
        let expected = only_row(4, 2, times, "hann var mikill maðr (x, y)");
        assert_eq!(run(&[("b", PHRASE)], args(line)), expected, "for {line}");
    }
}

#[test]
fn it_names_a_file_with_an_unmatched_bracket() {
    assert_eq!(compare("hann [var", PHRASE), (1, "".into(), "stock_phrases: a: a [ has no ]\n".into()));
    assert_eq!(compare("hann var]", PHRASE), (1, "".into(), "stock_phrases: a: a ] has no [\n".into()));
}

#[test]
fn it_names_a_file_that_is_not_utf8() {
    let (code, output, errors) = run(&[("a", &b"ma\xF0r"[..]), ("b", PHRASE.as_bytes())], args("9 a b"));
    assert_eq!((code, output.as_str()), (1, ""));
    assert!(errors.starts_with("stock_phrases: a: "), "{errors}");
}

#[test]
fn names_are_checked_before_any_file_is_read() {
    assert_eq!(run(SAMPLES, args("9 lost.1 lost.2")), name_refusal("lost", "lost.1", "lost.2"));
}

#[test]
fn a_folio_number_a_page_number_or_a_sign_splits_a_phrase() {
    let lines = "
    2     2     2  hann var (a, b)
    2     2     2  mikill maðr (a, b)
2 of 2 phrases";
    for mark in ["[12r]", "12", "|", "†"] {
        let text = format!("hann var {mark} mikill maðr");
        assert_eq!(compare(&text, PHRASE), table(lines), "for {mark}");
    }
}

#[test]
fn dots_zeros_and_daggers_are_not_damage() {
    assert_each_is_the_phrase(&["hann var ... mikill maðr"]);
    assert_eq!(compare("hann 000 † fór", "hon 000 † kom"), only_row(2, 2, 2, "000 † (a, b)"));
}

#[test]
fn words_have_to_be_written_alike_to_match() {
    for (a, b) in [
        ("\u{E1}", "a\u{301}"),
        ("konung(r)", "konungr"),
        ("<konungr>", "konungr"),
        ("Skalla\u{2010}Grímr", "Skalla-Grímr"),
    ] {
        assert_eq!(compare(a, b), no_phrases(), "for {a:?} and {b:?}");
    }
}

#[test]
fn an_empty_file_shares_nothing() {
    assert_eq!(compare("", PHRASE), no_phrases());
}

#[test]
fn a_name_loses_its_own_hyphen_at_the_end_of_a_line() {
    assert_eq!(compare("Skalla-\nGrímr", "Skalla-Grímr"), no_phrases());
    assert_eq!(compare("Skalla-\nGrímr", "Skallagrímr"), only_row(1, 2, 2, "skallagrímr (a, b)"));
}
