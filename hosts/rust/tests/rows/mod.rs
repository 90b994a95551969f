//! Turns a table into rows that a test can write out.

use stock_phrases::{Corpus, Findings};

/// A phrase's words, how many sagas use it, and where it occurs.
pub type Row<'a> = (&'a [u32], usize, Vec<u32>);

pub fn rows_of<'a>(corpus: &'a Corpus, found: &Findings) -> Vec<Row<'a>> {
    let row = |phrase| (corpus.words_of(phrase), phrase.sagas as usize, found.starts_of(phrase));
    found.table.iter().map(row).collect()
}
