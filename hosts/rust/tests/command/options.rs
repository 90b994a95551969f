//! Tests the table that each limit and order gives, and the options that are refused.

use crate::{args, no_phrases, only_row, refusal, run, table, usage, SAMPLES};

#[test]
fn it_prints_the_best_phrases_of_the_samples() {
    let lines = "
    8     2     2  ok er nú kyrrt um hríð ok lýkr (bard, grim)
    7     2     2  þat var einn dag um sumarit at (bard, thora)
    7     2     2  nú er þar til máls at taka (bard, grim)
    6     2     2  hann var mikill maðr ok sterkr (bard, grim)
    5     3     3  hann var mikill maðr ok (bard, grim, thora)
5 of 30 phrases";
    assert_eq!(run(SAMPLES, args("5 BARD GRIM THORA")), table(lines));
}

#[test]
fn no_rows_still_gives_the_count() {
    assert_eq!(run(SAMPLES, args("0 BARD GRIM THORA")), table("\n0 of 30 phrases"));
}

#[test]
fn it_ranks_by_sagas() {
    let lines = "
    5     3     3  hann var mikill maðr ok (bard, grim, thora)
    5     3     3  þat var einn dag um (bard, grim, thora)
    4     3     3  nú er þar til (bard, grim, thora)
    8     2     2  ok er nú kyrrt um hríð ok lýkr (bard, grim)
4 of 9 phrases";
    assert_eq!(run(SAMPLES, args("--by-sagas --min-words 4 4 BARD GRIM THORA")), table(lines));
}

#[test]
fn the_last_of_two_limits_counts_and_a_number_may_fill_64_bits() {
    assert_eq!(
        run(SAMPLES, args("--min-words 9 --min-words 8 18446744073709551615 BARD GRIM THORA")),
        only_row(8, 2, 2, "ok er nú kyrrt um hríð ok lýkr (bard, grim)")
    );
}

#[test]
fn choices_that_no_phrase_meets_give_no_rows() {
    assert_eq!(run(SAMPLES, args("5 --saga dala BARD --saga dala GRIM")), no_phrases());
    assert_eq!(run(SAMPLES, args("--min-sagas 4 5 BARD GRIM THORA")), no_phrases());
    assert_eq!(run(SAMPLES, args("--min-words 4294967297 5 BARD GRIM")), no_phrases());
}

#[test]
fn refused_choices_give_the_reason() {
    for (options, reason) in [
        ("--min-words 0", "the least number of words can't be 0"),
        ("--min-words 3 --max-words 2", "the most words can't be below the least words"),
        ("--max-words 0", "the most words can't be below the least words"),
        ("--min-sagas 1", "the least number of sagas can't be below 2"),
    ] {
        assert_eq!(run(SAMPLES, args(&format!("{options} 5 BARD GRIM"))), refusal(reason));
    }
}

#[test]
fn it_needs_a_number_of_rows_and_two_files() {
    for given in [vec![], args("5 BARD"), args("many BARD GRIM")] {
        assert_eq!(run(SAMPLES, given), usage());
    }
}

#[test]
fn a_bad_option_gives_the_usage() {
    for line in [
        "--by-length 5 BARD GRIM",
        "--min-words",
        "--min-words 5 BARD GRIM",
        "--max-words many 5 BARD GRIM",
        "--min-sagas -1 5 BARD GRIM",
        "18446744073709551616 BARD GRIM THORA",
        "--min-sagas --by-sagas 5 BARD GRIM",
        "--trim",
        "--trim 5 BARD GRIM",
        "--trim --by-sagas 5 BARD GRIM",
        "5 BARD GRIM --trim ok",
        "--saga dala BARD 5 GRIM THORA",
        "5 BARD GRIM --by-sagas",
        "5 BARD GRIM --sage dala THORA",
        "5 BARD GRIM --saga",
        "5 BARD GRIM --saga dala",
        "5 BARD --saga dala --saga dala GRIM",
        "5 BARD --saga --saga dala GRIM",
        "5 --saga dala BARD",
    ] {
        assert_eq!(run(SAMPLES, args(line)), usage(), "for {line}");
    }
}
