//! A small corpus tool, which shows how to call the library.

pub mod spelling;

use stet_sagaphrases::{
    find_phrases, find_phrases_with, scratch_size, stet, Choices, Gap, Phrase, Refusal, SearchRefusal,
    Summary,
};

/// The manuscripts, as the library is given them.
#[derive(Clone, Debug, Default, PartialEq)]
pub struct Corpus {
    pub words: Vec<u32>,
    pub manuscript_ends: Vec<u32>,
    pub gaps: Vec<Gap>,
}

/// The buffers that a search filled.
#[derive(Debug, PartialEq)]
pub struct Findings {
    pub suffixes: Vec<u32>,
    pub shared: Vec<u32>,
    pub table: Vec<Phrase>,
    pub phrase_count: usize,
}

impl Corpus {
    /// Finds the best `most_rows` phrases, taking each manuscript for a saga of its own.
    pub fn search(&self, most_rows: usize) -> Result<Findings, stet::Error<Refusal>> {
        self.search_in_new_buffers(most_rows, |suffixes, shared, scratch, table| {
            find_phrases(&self.words, &self.manuscript_ends, &self.gaps, suffixes, shared, scratch, table)
        })
    }

    /// Finds the best `most_rows` phrases that meet the choices.
    pub fn search_with(
        &self,
        choices: &Choices,
        most_rows: usize,
    ) -> Result<Findings, stet::Error<SearchRefusal>> {
        self.search_in_new_buffers(most_rows, |suffixes, shared, scratch, table| {
            find_phrases_with(
                &self.words,
                &self.manuscript_ends,
                &self.gaps,
                choices,
                suffixes,
                shared,
                scratch,
                table,
            )
        })
    }

    fn search_in_new_buffers<Why>(
        &self,
        most_rows: usize,
        search: impl FnOnce(
            &mut [u32],
            &mut [u32],
            &mut [u32],
            &mut [Phrase],
        ) -> Result<Summary, stet::Error<Why>>,
    ) -> Result<Findings, stet::Error<Why>> {
        let size = self.words.len();
        let needed = scratch_size(size, self.manuscript_ends.len()).map_err(stet::Error::Call)?;
        let (mut suffixes, mut shared, mut scratch) = (vec![0; size], vec![0; size], vec![0; needed]);

        // There are never more phrases than words.
        let mut table = vec![Phrase::default(); most_rows.min(size)];

        let summary = search(&mut suffixes, &mut shared, &mut scratch, &mut table)?;

        suffixes.truncate(summary.suffix_count);
        shared.truncate(summary.suffix_count);
        table.truncate(summary.row_count);
        Ok(Findings { suffixes, shared, table, phrase_count: summary.phrase_count })
    }

    pub fn words_of(&self, phrase: &Phrase) -> &[u32] {
        &self.words[phrase.start as usize..][..phrase.length as usize]
    }

    /// Returns the index of the manuscript that a position is in.
    pub fn manuscript_at(&self, position: u32) -> usize {
        self.manuscript_ends.partition_point(|&end| end <= position)
    }
}

impl Findings {
    /// Returns where each occurrence of a phrase starts, in the order of the text.
    pub fn starts_of(&self, phrase: &Phrase) -> Vec<u32> {
        let mut starts =
            self.suffixes[phrase.first_suffix as usize..][..phrase.occurrences as usize].to_vec();
        starts.sort_unstable();
        starts
    }
}
