//! What the library should answer, worked out with none of its code. Unlike the model in src/model.tests,
//! it's quick enough for a million words.

use crate::rows::Row;
use std::cmp::Reverse;
use std::collections::{BTreeMap, BTreeSet};
use stet_sagaphrases::{Choices, Order};
use stock_phrases::Corpus;

pub struct Model<'a> {
    corpus: &'a Corpus,
    /// The words that can be read from each position.
    suffixes: Vec<&'a [u32]>,
}

impl<'a> Model<'a> {
    pub fn new(corpus: &'a Corpus) -> Self {
        let breaks: BTreeSet<u32> =
            corpus.gaps.iter().map(|gap| gap.start).chain(corpus.manuscript_ends.clone()).collect();
        let mut suffixes: Vec<&[u32]> = (0..corpus.words.len())
            .map(|at| &corpus.words[at..*breaks.range(at as u32 + 1..).next().unwrap() as usize])
            .collect();
        for gap in &corpus.gaps {
            suffixes[gap.start as usize..gap.end as usize].fill(&[]);
        }
        Model { corpus, suffixes }
    }

    /// Returns the readable positions in order, and how many words each shares with the one before it.
    pub fn index(&self) -> (Vec<u32>, Vec<u32>) {
        let suffix = |at: u32| self.suffixes[at as usize];
        let mut positions: Vec<_> =
            (0..self.suffixes.len() as u32).filter(|&at| !suffix(at).is_empty()).collect();
        positions.sort_by_key(|&at| suffix(at));

        let common = |pair: &[u32]| {
            suffix(pair[0]).iter().zip(suffix(pair[1])).take_while(|(a, b)| a == b).count() as u32
        };
        let shared = [0].into_iter().chain(positions.windows(2).map(common)).collect();
        (positions, shared)
    }

    /// Finds the phrases without a suffix array, by growing each one a word at a time.
    pub fn rows(&self, choices: &Choices) -> Vec<Row<'a>> {
        let Model { corpus, suffixes } = self;
        let saga_of = |manuscript: usize| {
            choices.saga_numbers.as_ref().map_or(manuscript, |numbers| numbers[manuscript] as usize)
        };
        let mut found = BTreeSet::new();
        let mut rows = vec![];
        let mut to_grow = vec![(0, (0..suffixes.len() as u32).collect::<Vec<_>>())];
        while let Some((length, starts)) = to_grow.pop() {
            let sagas =
                starts.iter().map(|&at| saga_of(corpus.manuscript_at(at))).collect::<BTreeSet<_>>().len();
            if sagas < 2 {
                continue;
            }

            let mut by_next_word = BTreeMap::<u32, Vec<u32>>::new();
            for &at in &starts {
                if let Some(&word) = suffixes[at as usize].get(length) {
                    by_next_word.entry(word).or_default().push(at);
                }
            }

            let word_before = |at: u32| suffixes[at.checked_sub(1)? as usize].get(..2).map(|pair| pair[0]);
            let extends_left = word_before(starts[0])
                .is_some_and(|word| starts.iter().all(|&at| word_before(at) == Some(word)));
            let extends_right = by_next_word.values().any(|longer| longer.len() == starts.len());
            if length > 0 && !extends_left {
                let words = &suffixes[starts[0] as usize][..length];
                if !extends_right {
                    let last = words.iter().rposition(|word| !choices.trim_words.contains(word));
                    found.extend(last.map(|last| &words[..=last]));
                }

                // A phrase that extends to the right may still be what another is trimmed to.
                if !extends_right || choices.trim_words.contains(by_next_word.keys().next().unwrap()) {
                    rows.push((words, sagas, starts));
                }
            }
            to_grow.extend(by_next_word.into_values().map(|longer| (length + 1, longer)));
        }

        rows.retain(|(words, _, _)| found.contains(words));
        assert_eq!(rows.len(), found.len());

        let lengths = choices.least_words..=choices.most_words.unwrap_or(u64::MAX);
        rows.retain(|(words, sagas, _)| {
            lengths.contains(&(words.len() as u64)) && *sagas as u64 >= choices.least_sagas
        });
        rows.sort_by_key(|(words, sagas, starts)| (Reverse((words.len(), *sagas, starts.len())), *words));
        if choices.order == Order::BySagas {
            rows.sort_by_key(|(_, sagas, _)| Reverse(*sagas));
        }
        rows
    }
}
