//! Tests what crosses between Rust and the library in a search with choices.

mod rows;

use rows::rows_of;
use std::alloc::{GlobalAlloc, Layout, System};
use std::cell::Cell;
use stet_sagaphrases::{
    find_phrases_with, scratch_size, stet, BadChoices, Choices, Order, Phrase, Refusal, SearchRefusal,
};
use stock_phrases::Corpus;

fn three_manuscripts() -> Corpus {
    Corpus {
        words: vec![0, 1, 2, 3, /**/ 8, 1, 2, 9, /**/ 0, 1, 2, 3],
        manuscript_ends: vec![4, 8, 12],
        gaps: vec![],
    }
}

fn numbered(saga_numbers: &[u32]) -> Choices {
    Choices { saga_numbers: Some(saga_numbers.to_vec()), ..Choices::default() }
}

#[test]
fn a_row_has_its_occurrences_in_every_manuscript() {
    let corpus = three_manuscripts();
    let found = corpus.search_with(&numbered(&[2, 0, 2]), 10).unwrap();
    assert_eq!(rows_of(&corpus, &found), [(&[1, 2][..], 2, vec![1, 5, 9])]);
}

#[test]
fn a_trimmed_row_has_all_the_occurrences_of_what_is_left() {
    let corpus = three_manuscripts();
    let choices = Choices { trim_words: vec![u32::MAX, 3, 2, 3], ..Choices::default() };
    let found = corpus.search_with(&choices, 10).unwrap();
    assert_eq!(rows_of(&corpus, &found), [(&[0, 1][..], 2, vec![0, 8]), (&[1][..], 3, vec![1, 5, 9])]);
}

#[test]
fn bad_choices_are_refused_before_anything_is_written() {
    let Corpus { words, manuscript_ends, .. } = three_manuscripts();
    for (choices, reason) in [
        (Choices { least_words: 0, ..Choices::default() }, BadChoices::LeastWordsIsZero),
        (
            Choices { least_words: 3, most_words: Some(2), ..Choices::default() },
            BadChoices::MostWordsBelowLeast,
        ),
        (Choices { least_sagas: 1, ..Choices::default() }, BadChoices::LeastSagasBelowTwo),
        (numbered(&[0, 1]), BadChoices::NotOneSagaNumberEach { number_count: 2, manuscript_count: 3 }),
        (numbered(&[]), BadChoices::NotOneSagaNumberEach { number_count: 0, manuscript_count: 3 }),
        (numbered(&[0, 3, 1]), BadChoices::SagaNumberTooLarge { manuscript: 1 }),
    ] {
        let (mut suffixes, mut shared, mut scratch) = ([5; 12], [5; 12], [5; 39]);
        let mut table = [Phrase::default()];
        let result = find_phrases_with(
            &words,
            &manuscript_ends,
            &[],
            &choices,
            &mut suffixes,
            &mut shared,
            &mut scratch,
            &mut table,
        );
        assert!(matches!(result, Err(stet::Error::Failed(SearchRefusal::BadChoices(why))) if why == reason));
        assert_eq!((suffixes, shared, scratch, table), ([5; 12], [5; 12], [5; 39], [Phrase::default()]));
    }
}

/// A new case of `Refusal` would stop this from compiling, as it would a program of the owner's.
#[test]
fn find_phrases_has_no_new_refusals() {
    let corpus = Corpus { manuscript_ends: vec![4], ..three_manuscripts() };
    let Err(stet::Error::Failed(refusal)) = corpus.search(10) else { panic!("it wasn't refused") };
    match refusal {
        Refusal::BadCorpus(_) => {}
        Refusal::TooSmall { .. } => panic!("{refusal}"),
    }
}

thread_local!(static ALLOCATIONS: Cell<usize> = const { Cell::new(0) });

struct Counting;

unsafe impl GlobalAlloc for Counting {
    unsafe fn alloc(&self, layout: Layout) -> *mut u8 {
        ALLOCATIONS.set(ALLOCATIONS.get() + 1);
        System.alloc(layout)
    }

    unsafe fn dealloc(&self, block: *mut u8, layout: Layout) {
        System.dealloc(block, layout)
    }
}

#[global_allocator]
static ALLOCATOR: Counting = Counting;

/// The proofs leave out the bridge, which could copy the lists in Rust or in the library.
#[test]
fn passing_the_choices_allocates_nothing() {
    let size = 10_000;
    let words: Vec<u32> = (0..size as u32).map(|at| at % 7).collect();
    let ends: Vec<u32> = (1..=size as u32).collect();
    let numbers: Vec<u32> = ends.iter().map(|end| end % 5).collect();
    let choices = Choices { order: Order::BySagas, trim_words: (7..55).collect(), ..numbered(&numbers) };
    let (mut suffixes, mut shared) = (vec![0; size], vec![0; size]);
    let mut scratch = vec![0; scratch_size(size, size).unwrap()];
    let mut table = [Phrase::default(); 3];
    let mut search = || {
        find_phrases_with(&words, &ends, &[], &choices, &mut suffixes, &mut shared, &mut scratch, &mut table)
    };

    // A thread's first call may allocate.
    search().unwrap();
    let before = ALLOCATIONS.get();
    let summary = stet::Limits::new().memory(1).run(search).unwrap();
    assert_eq!((summary.phrase_count, ALLOCATIONS.get()), (7, before));
}
