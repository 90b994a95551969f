//! Searches corpora of a million words, which is about as many as the family sagas have, and one that's
//! far larger.

mod made_up;
mod rows;

use rows::{rows_of, Row};
use std::cmp::Reverse;
use std::collections::{BTreeMap, BTreeSet};
use std::time::{Duration, Instant};
use stet_sagaphrases::{Choices, Order};
use stock_phrases::{Corpus, Findings};

const SIZE: usize = 1_000_000;

/// Returns the words that can be read from each position.
fn plain_suffixes(corpus: &Corpus) -> Vec<&[u32]> {
    let breaks: BTreeSet<u32> =
        corpus.gaps.iter().map(|gap| gap.start).chain(corpus.manuscript_ends.clone()).collect();
    let mut suffixes: Vec<&[u32]> = (0..corpus.words.len())
        .map(|at| &corpus.words[at..*breaks.range(at as u32 + 1..).next().unwrap() as usize])
        .collect();
    for gap in &corpus.gaps {
        suffixes[gap.start as usize..gap.end as usize].fill(&[]);
    }
    suffixes
}

/// Finds the phrases without a suffix array, by growing each one a word at a time.
fn plain_rows<'a>(corpus: &Corpus, suffixes: &[&'a [u32]], choices: &Choices) -> Vec<Row<'a>> {
    let saga_of = |manuscript: usize| {
        choices.saga_numbers.as_ref().map_or(manuscript, |numbers| numbers[manuscript] as usize)
    };
    let mut found = BTreeSet::new();
    let mut rows = vec![];
    let mut to_grow = vec![(0, (0..suffixes.len() as u32).collect::<Vec<_>>())];
    while let Some((length, starts)) = to_grow.pop() {
        let sagas = starts.iter().map(|&at| saga_of(corpus.manuscript_at(at))).collect::<BTreeSet<_>>().len();
        if sagas < 2 {
            continue;
        }

        let mut by_next_word = BTreeMap::<u32, Vec<u32>>::new();
        for &at in &starts {
            if let Some(&word) = suffixes[at as usize].get(length) {
                by_next_word.entry(word).or_default().push(at);
            }
        }

        let word_before = |at: u32| suffixes[at.checked_sub(1)? as usize].get(..2).map(|pair| pair[0]);
        let extends_left =
            word_before(starts[0]).is_some_and(|word| starts.iter().all(|&at| word_before(at) == Some(word)));
        let extends_right = by_next_word.values().any(|longer| longer.len() == starts.len());
        if length > 0 && !extends_left {
            let words = &suffixes[starts[0] as usize][..length];
            if !extends_right {
                let last = words.iter().rposition(|word| !choices.trim_words.contains(word));
                found.extend(last.map(|last| &words[..=last]));
            }

            // A phrase that extends to the right may still be what another is trimmed to.
            if !extends_right || choices.trim_words.contains(by_next_word.keys().next().unwrap()) {
                rows.push((words, sagas, starts));
            }
        }
        to_grow.extend(by_next_word.into_values().map(|longer| (length + 1, longer)));
    }

    rows.retain(|(words, _, _)| found.contains(words));
    assert_eq!(rows.len(), found.len());

    let lengths = choices.least_words..=choices.most_words.unwrap_or(u64::MAX);
    rows.retain(|(words, sagas, _)| {
        lengths.contains(&(words.len() as u64)) && *sagas as u64 >= choices.least_sagas
    });
    rows.sort_by_key(|(words, sagas, starts)| (Reverse((words.len(), *sagas, starts.len())), *words));
    if choices.order == Order::BySagas {
        rows.sort_by_key(|(_, sagas, _)| Reverse(*sagas));
    }
    rows
}

fn assert_agrees_with_the_plain_search(corpus: &Corpus) {
    let found = corpus.search(usize::MAX).unwrap();
    let suffixes = plain_suffixes(corpus);

    let mut order: Vec<usize> = (0..suffixes.len()).filter(|&at| !suffixes[at].is_empty()).collect();
    order.sort_by_key(|&at| suffixes[at]);
    assert!(found.suffixes.iter().map(|&at| at as usize).eq(order.iter().copied()));

    let shared = order
        .windows(2)
        .map(|pair| suffixes[pair[0]].iter().zip(suffixes[pair[1]]).take_while(|(a, b)| a == b).count());
    assert!(found.shared.iter().map(|&words| words as usize).eq([0].into_iter().chain(shared)));

    assert_has_rows(corpus, &found, plain_rows(corpus, &suffixes, &Choices::default()));
    assert_eq!(corpus.search(1000).unwrap().table, found.table[..found.table.len().min(1000)]);
    assert!(corpus.search_with(&Choices::default(), usize::MAX).unwrap() == found);

    let by_sagas = made_up::stock_phrase_choices(corpus);
    let limited = Choices { least_sagas: 7, least_words: 4, most_words: Some(8), ..by_sagas.clone() };

    // The list leaves out the commonest word, so that a corpus of two words still has phrases.
    let mut trim_words = made_up::linking_words(corpus);
    trim_words.pop();
    let trimmed = Choices { trim_words: trim_words.clone(), ..Choices::default() };
    let trimmed_and_limited = Choices { trim_words, ..limited.clone() };
    for choices in [by_sagas, limited, trimmed, trimmed_and_limited] {
        let chosen = corpus.search_with(&choices, usize::MAX).unwrap();
        assert!(chosen.suffixes == found.suffixes && chosen.shared == found.shared);
        assert_has_rows(corpus, &chosen, plain_rows(corpus, &suffixes, &choices));
        assert_eq!(
            corpus.search_with(&choices, 50).unwrap().table,
            chosen.table[..chosen.table.len().min(50)]
        );
    }
}

/// Compares a row at a time, so that a failure doesn't print the whole table.
fn assert_has_rows(corpus: &Corpus, found: &Findings, expected: Vec<Row>) {
    assert_eq!((found.phrase_count, found.table.len()), (expected.len(), expected.len()));
    for (row, expected_row) in rows_of(corpus, found).into_iter().zip(expected) {
        assert_eq!(row, expected_row);
    }
}

#[test]
fn prose() {
    assert_agrees_with_the_plain_search(&made_up::prose(SIZE));
}

#[test]
fn prose_with_huge_word_numbers() {
    assert_agrees_with_the_plain_search(&made_up::hashed_prose(SIZE));
}

#[test]
fn a_saga_for_each_word() {
    assert_agrees_with_the_plain_search(&made_up::tiny_sagas(SIZE));
}

/// It's smaller than the others, since the plain search takes quadratic time on it.
#[test]
fn a_fibonacci_word() {
    assert_agrees_with_the_plain_search(&made_up::fibonacci(20_000));
}

#[test]
fn one_word_over_and_over_has_a_phrase_of_every_length() {
    let found = made_up::one_word(SIZE).search(SIZE).unwrap();
    let rows = found.table.iter().map(|phrase| (phrase.length, phrase.sagas, phrase.occurrences));
    let half = SIZE as u32 / 2;
    assert!(rows.eq((1..=half).rev().map(|length| (length, 2, 2 * (half - length + 1)))));
}

/// Half a million phrases nest here. To read each one back to its start would take many minutes.
#[test]
fn a_long_run_of_a_listed_word_is_trimmed_quickly() {
    let mut corpus = made_up::one_word(SIZE);
    corpus.words[0] = 1;
    corpus.words[SIZE / 2] = 1;

    let start = Instant::now();
    let found = corpus.search_with(&Choices { trim_words: vec![7], ..Choices::default() }, SIZE).unwrap();
    assert!(start.elapsed() < Duration::from_secs(20));
    assert_has_rows(&corpus, &found, vec![(&[1], 2, vec![0, SIZE as u32 / 2])]);
}

#[test]
fn a_copied_saga_is_one_phrase() {
    let found = made_up::two_copies(SIZE).search(SIZE).unwrap();
    let [phrase] = found.table[..] else { panic!("found {} phrases", found.phrase_count) };
    assert_eq!((phrase.length as usize, phrase.sagas), (SIZE / 2, 2));
    assert_eq!(found.starts_of(&phrase), [0, SIZE as u32 / 2]);
}

/// The proofs leave out the stack. The suffix sort goes deepest on a Fibonacci word, and huge word
/// numbers and a large table each take a quicksort.
#[test]
fn a_search_fits_on_a_small_stack() {
    for corpus in [made_up::fibonacci(SIZE), made_up::hashed_prose(SIZE)] {
        let choices = made_up::stock_phrase_choices(&corpus);
        let search = move || (corpus.search(SIZE).unwrap(), corpus.search_with(&choices, SIZE).unwrap());
        let expected = search();
        let small = std::thread::Builder::new().stack_size(256 << 10);
        let found = small.spawn(search).unwrap().join().unwrap();
        assert!(found == expected);
    }
}

/// Positions and lengths need more than 24 bits here.
#[test]
fn a_corpus_of_thirty_four_million_words() {
    let pairs = 17_000_000;
    let words = [3, 5].repeat(pairs as usize);
    let corpus = Corpus { words, manuscript_ends: vec![pairs, 2 * pairs], gaps: vec![] };
    let found = corpus.search(2).unwrap();
    assert_eq!((found.suffixes.len(), found.phrase_count), (2 * pairs as usize, pairs as usize / 2));

    let rows: Vec<_> = found.table.iter().map(|p| (p.length, p.sagas, found.starts_of(p))).collect();
    assert_eq!(rows, [(pairs, 2, vec![0, pairs]), (pairs - 2, 2, vec![0, 2, pairs, pairs + 2])]);
}
