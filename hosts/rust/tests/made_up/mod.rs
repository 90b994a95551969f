//! Makes up large corpora, for the tests and for timing.

use std::collections::BTreeMap;
use stet_sagaphrases::{Choices, Gap, Order};
use stock_phrases::Corpus;

struct Rng(u64);

impl Rng {
    fn below(&mut self, limit: usize) -> usize {
        self.0 ^= self.0 << 13;
        self.0 ^= self.0 >> 7;
        self.0 ^= self.0 << 17;
        ((self.0 as u128 * limit as u128) >> 64) as usize
    }

    /// Picks one of 131,071 words, each about as often as Zipf's law says.
    fn word(&mut self) -> u32 {
        let least = 1 << self.below(17);
        (least + self.below(least) - 1) as u32
    }
}

fn in_equal_manuscripts(words: Vec<u32>, count: usize) -> Corpus {
    let manuscript_ends = (1..=count).map(|done| (words.len() * done / count) as u32).collect();
    Corpus { words, manuscript_ends, gaps: vec![] }
}

/// Ranks by sagas, with saga numbers that are scattered, often shared and often unused.
pub fn stock_phrase_choices(corpus: &Corpus) -> Choices {
    let count = corpus.manuscript_ends.len();
    let mut rng = Rng(0x5A6A_5A6A_5A6A_5A6A);
    // The first two are different sagas, so that a corpus of two still has phrases.
    let numbers = (0..count).map(|at| if at < 2 { at } else { rng.below(count) } as u32);
    Choices { saga_numbers: Some(numbers.collect()), order: Order::BySagas, ..Choices::default() }
}

/// Lists up to four dozen of the commonest words to trim, with the commonest last.
pub fn linking_words(corpus: &Corpus) -> Vec<u32> {
    let mut counts = BTreeMap::<u32, usize>::new();
    for &word in corpus.words.iter().take(100_000) {
        *counts.entry(word).or_default() += 1;
    }

    let mut words: Vec<u32> = counts.keys().copied().collect();
    words.sort_by_key(|word| counts[word]);
    words.split_off(words.len().saturating_sub(48))
}

/// Forty manuscripts with stock phrases, borrowed passages, and a gap in every 2,000 words or so.
pub fn prose(size: usize) -> Corpus {
    let mut rng = Rng(0x5A6A_5A6A_5A6A_5A6A);
    let stock: Vec<Vec<u32>> =
        (0..2000).map(|_| (0..3 + rng.below(8)).map(|_| rng.word()).collect()).collect();
    let mut words = Vec::with_capacity(size + 200);
    while words.len() < size {
        match rng.below(5000) {
            0 if words.len() > 200 => {
                let from = rng.below(words.len() - 200);
                words.extend_from_within(from..from + rng.below(200));
            }
            1..=150 => words.extend(&stock[rng.below(stock.len())]),
            _ => words.push(rng.word()),
        }
    }

    words.truncate(size);
    let gaps = (0..size / 2000).map(|_| {
        let start = rng.below(size - 30);
        Gap { start: start as u32, end: (start + rng.below(30)) as u32 }
    });
    Corpus { gaps: gaps.collect(), ..in_equal_manuscripts(words, 40) }
}

/// The same prose, with word numbers that are spread over all of u32, as hashes would be.
pub fn hashed_prose(size: usize) -> Corpus {
    let mut corpus = prose(size);
    corpus.words.iter_mut().for_each(|word| *word = word.wrapping_mul(0x9E37_79B1));
    corpus
}

/// Two manuscripts that say one word over and over, so phrases nest as deeply as they can.
pub fn one_word(size: usize) -> Corpus {
    in_equal_manuscripts(vec![7; size], 2)
}

/// Two copies of a manuscript in which no word repeats.
pub fn two_copies(size: usize) -> Corpus {
    in_equal_manuscripts((0..size).map(|at| (at % (size / 2)) as u32).collect(), 2)
}

/// Each word is a manuscript, and so by default a saga of its own.
pub fn tiny_sagas(size: usize) -> Corpus {
    in_equal_manuscripts(prose(size).words, size)
}

/// A Fibonacci word, which takes the sort through the most levels.
pub fn fibonacci(size: usize) -> Corpus {
    let (mut words, mut previous_size) = (vec![0, 1], 1);
    while words.len() < size {
        let old_size = words.len();
        words.extend_from_within(..previous_size.min(size - old_size));
        previous_size = old_size;
    }
    in_equal_manuscripts(words, 40)
}
