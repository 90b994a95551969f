//! Searches corpora of a million words, which is about as many as the family sagas have, and one that's
//! far larger.

mod made_up;
mod model;
mod rows;

use model::Model;
use rows::{rows_of, Row};
use std::time::{Duration, Instant};
use stet_sagaphrases::Choices;
use stock_phrases::{Corpus, Findings};

const SIZE: usize = 1_000_000;

/// Makes a module of four tests on a corpus, so that a failure names both the corpus and what went wrong.
macro_rules! compare_with_the_model {
    ($name:ident, $corpus:expr) => {
        mod $name {
            use super::*;

            #[test]
            fn index() {
                assert_index_is_the_models(&$corpus);
            }

            #[test]
            fn defaults() {
                assert_defaults_give_the_models_rows(&$corpus);
            }

            #[test]
            fn saga_numbers_order_and_limits() {
                assert_choices_give_the_models_rows(&$corpus, stock_phrase_searches);
            }

            #[test]
            fn trimming() {
                assert_choices_give_the_models_rows(&$corpus, trimming_searches);
            }
        }
    };
}

compare_with_the_model!(prose, made_up::prose(SIZE));
compare_with_the_model!(prose_with_huge_word_numbers, made_up::hashed_prose(SIZE));
compare_with_the_model!(a_manuscript_for_each_word, made_up::tiny_sagas(SIZE));

// It's smaller than the others, since the model takes quadratic time on it.
compare_with_the_model!(a_fibonacci_word, made_up::fibonacci(20_000));

fn assert_index_is_the_models(corpus: &Corpus) {
    let found = corpus.search(usize::MAX).unwrap();
    let (suffixes, shared) = Model::new(corpus).index();
    assert!(found.suffixes == suffixes);
    assert!(found.shared == shared);
}

fn assert_defaults_give_the_models_rows(corpus: &Corpus) {
    let found = corpus.search(usize::MAX).unwrap();
    assert_has_rows(corpus, &found, Model::new(corpus).rows(&Choices::default()));
    assert_eq!(corpus.search(1000).unwrap().table, found.table[..found.table.len().min(1000)]);
    assert!(corpus.search_with(&Choices::default(), usize::MAX).unwrap() == found);
}

/// Each search also has to keep its best rows in a small table, and leave the index as it is by default.
fn assert_choices_give_the_models_rows(corpus: &Corpus, searches: fn(&Corpus) -> [Choices; 2]) {
    let model = Model::new(corpus);
    let by_default = corpus.search(usize::MAX).unwrap();
    for choices in searches(corpus) {
        let found = corpus.search_with(&choices, usize::MAX).unwrap();
        assert_has_rows(corpus, &found, model.rows(&choices));
        assert_eq!(corpus.search_with(&choices, 50).unwrap().table, found.table[..found.table.len().min(50)]);
        assert!(found.suffixes == by_default.suffixes && found.shared == by_default.shared);
    }
}

fn stock_phrase_searches(corpus: &Corpus) -> [Choices; 2] {
    [made_up::stock_phrase_choices(corpus), limited_choices(corpus)]
}

fn trimming_searches(corpus: &Corpus) -> [Choices; 2] {
    // The list leaves out the commonest word, so that a corpus of two words still has phrases.
    let mut trim_words = made_up::linking_words(corpus);
    trim_words.pop();
    [Choices::default(), limited_choices(corpus)]
        .map(|choices| Choices { trim_words: trim_words.clone(), ..choices })
}

fn limited_choices(corpus: &Corpus) -> Choices {
    Choices { least_sagas: 7, least_words: 4, most_words: Some(8), ..made_up::stock_phrase_choices(corpus) }
}

/// Compares a row at a time, so that a failure doesn't print the whole table.
fn assert_has_rows(corpus: &Corpus, found: &Findings, expected: Vec<Row>) {
    assert_eq!((found.phrase_count, found.table.len()), (expected.len(), expected.len()));
    for (row, expected_row) in rows_of(corpus, found).into_iter().zip(expected) {
        assert_eq!(row, expected_row);
    }
}

#[test]
fn one_word_over_and_over_has_a_phrase_of_every_length() {
    let found = made_up::one_word(SIZE).search(SIZE).unwrap();
    let rows = found.table.iter().map(|phrase| (phrase.length, phrase.sagas, phrase.occurrences));
    let half = SIZE as u32 / 2;
    assert!(rows.eq((1..=half).rev().map(|length| (length, 2, 2 * (half - length + 1)))));
}

/// Half a million phrases nest here. To read each one back to its start would take many minutes.
#[test]
fn a_long_run_of_a_listed_word_is_trimmed_quickly() {
    let mut corpus = made_up::one_word(SIZE);
    corpus.words[0] = 1;
    corpus.words[SIZE / 2] = 1;

    let start = Instant::now();
    let found = corpus.search_with(&Choices { trim_words: vec![7], ..Choices::default() }, SIZE).unwrap();
    assert!(start.elapsed() < Duration::from_secs(20));
    assert_has_rows(&corpus, &found, vec![(&[1], 2, vec![0, SIZE as u32 / 2])]);
}

#[test]
fn a_copied_saga_is_one_phrase() {
    let found = made_up::two_copies(SIZE).search(SIZE).unwrap();
    let [phrase] = found.table[..] else { panic!("found {} phrases", found.phrase_count) };
    assert_eq!((phrase.length as usize, phrase.sagas), (SIZE / 2, 2));
    assert_eq!(found.starts_of(&phrase), [0, SIZE as u32 / 2]);
}

/// The proofs leave out the stack. The suffix sort goes deepest on a Fibonacci word, and huge word
/// numbers and a large table each take a quicksort.
#[test]
fn a_search_fits_on_a_small_stack() {
    for corpus in [made_up::fibonacci(SIZE), made_up::hashed_prose(SIZE)] {
        let choices = made_up::stock_phrase_choices(&corpus);
        let search = move || (corpus.search(SIZE).unwrap(), corpus.search_with(&choices, SIZE).unwrap());
        let expected = search();
        let small = std::thread::Builder::new().stack_size(256 << 10);
        let found = small.spawn(search).unwrap().join().unwrap();
        assert!(found == expected);
    }
}

/// Positions and lengths need more than 24 bits here.
#[test]
fn a_corpus_of_thirty_four_million_words() {
    let pairs = 17_000_000;
    let words = [3, 5].repeat(pairs as usize);
    let corpus = Corpus { words, manuscript_ends: vec![pairs, 2 * pairs], gaps: vec![] };
    let found = corpus.search(2).unwrap();
    assert_eq!((found.suffixes.len(), found.phrase_count), (2 * pairs as usize, pairs as usize / 2));

    let rows: Vec<_> = found.table.iter().map(|p| (p.length, p.sagas, found.starts_of(p))).collect();
    assert_eq!(rows, [(pairs, 2, vec![0, pairs]), (pairs - 2, 2, vec![0, 2, pairs, pairs + 2])]);
}
