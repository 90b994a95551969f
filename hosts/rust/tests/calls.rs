//! Tests what crosses between Rust and the library.

mod rows;

use rows::rows_of;
use stet_sagaphrases::{
    find_phrases, scratch_size, stet, BadCorpus, Buffer, Gap, Phrase, Refusal, MAX_WORDS,
};
use stock_phrases::Corpus;

fn three_sagas() -> Corpus {
    Corpus {
        words: vec![7, 8, 9, 1, /**/ 2, 7, 8, 9, /**/ 7, 8, 9],
        manuscript_ends: vec![4, 8, 11],
        gaps: vec![Gap { start: 10, end: 11 }],
    }
}

#[test]
fn the_buffers_are_filled_and_the_words_are_left_alone() {
    let corpus = three_sagas();
    let found = corpus.search(10).unwrap();
    assert_eq!(found.suffixes, [3, 4, 8, 5, 0, 9, 6, 1, 7, 2]);
    assert_eq!(found.shared, [0, 0, 0, 2, 3, 0, 1, 2, 0, 1]);

    assert_eq!(rows_of(&corpus, &found), [(&[7, 8, 9][..], 2, vec![0, 5]), (&[7, 8][..], 3, vec![0, 5, 8])]);
    assert_eq!(corpus, three_sagas());
}

#[test]
fn an_empty_table_counts_the_phrases() {
    let found = three_sagas().search(0).unwrap();
    assert_eq!((found.table.len(), found.phrase_count), (0, 2));
}

#[test]
fn an_empty_corpus_has_no_phrases() {
    let found = Corpus::default().search(10).unwrap();
    assert_eq!((found.suffixes.len(), found.phrase_count), (0, 0));
}

#[test]
fn a_bad_corpus_is_refused_with_its_reason() {
    let corpus = Corpus { gaps: vec![Gap { start: 3, end: 12 }], ..three_sagas() };
    let error = corpus.search(10).unwrap_err();
    assert_eq!(error.to_string(), "gap 0 runs past the last word");
    assert!(matches!(error, stet::Error::Failed(Refusal::BadCorpus(BadCorpus::GapPastTheEnd { gap: 0 }))));
}

#[test]
fn a_short_buffer_is_refused_before_anything_is_written() {
    let (mut suffixes, mut shared, mut scratch) = ([5; 2], [5; 2], [5; 7]);
    let mut table = [Phrase::default()];
    let result = find_phrases(&[1, 1], &[1, 2], &[], &mut suffixes, &mut shared, &mut scratch, &mut table);
    assert!(matches!(
        result,
        Err(stet::Error::Failed(Refusal::TooSmall { buffer: Buffer::Scratch, needed: 8 }))
    ));
    assert_eq!((suffixes, shared, scratch, table), ([5; 2], [5; 2], [5; 7], [Phrase::default()]));
}

#[test]
fn a_thread_with_too_little_stack_gets_an_error() {
    let tiny = std::thread::Builder::new().stack_size(32 << 10);
    let result = tiny.spawn(|| three_sagas().search(10)).unwrap().join().unwrap();
    assert!(matches!(result, Err(stet::Error::Call(error)) if error.kind == stet::ErrorKind::TooDeep));
}

#[test]
fn impossible_counts_have_no_scratch_size() {
    assert_eq!(scratch_size(MAX_WORDS, 40).unwrap(), 3 * MAX_WORDS + 40);
    let message = |words, sagas| scratch_size(words, sagas).unwrap_err().to_string();
    assert!(message(MAX_WORDS + 1, 40).contains("too many words"));
    assert!(message(1, 1 << 56).contains("too many sagas"));
}

#[test]
fn threads_can_search_the_same_words_at_once() {
    let words = (0..30_000u32).map(|at| at * at % 1009).collect();
    let corpus = Corpus { words, manuscript_ends: vec![9_000, 21_000, 30_000], gaps: vec![] };
    let alone = corpus.search(100).unwrap();
    std::thread::scope(|scope| {
        for _ in 0..4 {
            scope.spawn(|| assert_eq!(corpus.search(100).unwrap(), alone));
        }
    });
}
