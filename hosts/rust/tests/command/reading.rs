//! Tests how a file's text is read as words and gaps.

use crate::{compare, no_phrases, only_row, table, PHRASE};

fn assert_each_is_the_phrase(texts: &[&str]) {
    for text in texts {
        assert_eq!(compare(text, PHRASE), only_row(4, 2, 2, "hann var mikill maðr (a, b)"), "for {text:?}");
    }
}

#[test]
fn rare_quotes_and_hyphens_come_off_a_word() {
    assert_each_is_the_phrase(&[
        "\u{201F}hann var mikill maðr\u{201D}",
        "\u{201B}hann var mikill maðr\u{2019}",
        "\u{2E42}hann var mikill maðr\u{2E17}",
        "hann var \u{2010} mikill maðr\u{2011}",
    ]);
}

#[test]
fn an_invisible_character_stops_no_match() {
    assert_each_is_the_phrase(&[
        "hann var\u{200B} mikill maðr",
        "hann var\n\u{FEFF}mikill maðr",
        "hann var mik\u{AD}ill maðr",
        "hann var mikill maðr”\u{200E}",
    ]);
}

#[test]
fn words_have_to_be_written_alike_to_match() {
    for (a, b) in [
        ("\u{E1}", "a\u{301}"),
        ("konung(r)", "konungr"),
        ("<konungr>", "konungr"),
        ("Skalla\u{2010}Grímr", "Skalla-Grímr"),
    ] {
        assert_eq!(compare(a, b), no_phrases(), "for {a:?} and {b:?}");
    }
}

#[test]
fn a_folio_number_a_page_number_or_a_sign_splits_a_phrase() {
    let lines = "
    2     2     2  hann var (a, b)
    2     2     2  mikill maðr (a, b)
2 of 2 phrases";
    for mark in ["[12r]", "12", "|", "†"] {
        let text = format!("hann var {mark} mikill maðr");
        assert_eq!(compare(&text, PHRASE), table(lines), "for {mark}");
    }
}

#[test]
fn dots_zeros_and_daggers_are_not_damage() {
    assert_each_is_the_phrase(&["hann var ... mikill maðr"]);
    assert_eq!(compare("hann 000 † fór", "hon 000 † kom"), only_row(2, 2, 2, "000 † (a, b)"));
}

#[test]
fn a_word_that_is_split_over_lines_is_one_word() {
    assert_each_is_the_phrase(&[
        "hann var mik-\nill maðr",
        "hann var mik- \r\n  ill maðr",
        "hann var mik\u{AD}\nill maðr",
        "hann var mi\u{2010}\nk\u{2E17}\nill maðr",
    ]);
}

#[test]
fn a_name_loses_its_own_hyphen_at_the_end_of_a_line() {
    assert_eq!(compare("Skalla-\nGrímr", "Skalla-Grímr"), no_phrases());
    assert_eq!(compare("Skalla-\nGrímr", "Skallagrímr"), only_row(1, 2, 2, "skallagrímr (a, b)"));
}

#[test]
fn a_dash_a_lone_hyphen_or_a_blank_line_joins_nothing() {
    assert_each_is_the_phrase(&[
        "hann var--\nmikill maðr",
        "hann var -\nmikill maðr",
        "hann var-\n\nmikill maðr-\n",
    ]);
}

#[test]
fn damage_to_either_part_of_a_split_word_makes_all_of_it_unreadable() {
    assert_eq!(
        compare("hann var mik-\n[ill] maðr", "hann var mik at finna"),
        only_row(2, 2, 2, "hann var (a, b)")
    );
    assert_eq!(compare("[mik]-\nill kona", "ill kona"), only_row(1, 2, 2, "kona (a, b)"));
}
