// Finds the phrases that recur across sagas, in buffers that the caller provides.

import ./src/corpus { BadCorpus, Gap, max_words }
import ./src/ranking { Offered, Phrase }
import ./src/repeats
import ./src/suffixes as suffix_array

pub type Buffer = suffixes | shared | scratch

// Why a call was refused. It hasn't written to any buffer.
pub type Refusal = bad_corpus(BadCorpus) | too_small(buffer: Buffer, needed: Size)

Refusal is Shown {
  fn text(self) -> Text {
    match self {
      :bad_corpus(problem) => "{problem}"
      :too_small(buffer, needed) => "the {buffer.name} buffer needs room for {needed} numbers"
    }
  }
}

// How much of the buffers a call filled. What's past these counts has no meaning.
pub data Summary {
  // The entries of `suffixes` and of `shared`, one for each readable word.
  suffix_count: Size,
  // The rows of the table.
  row_count: Size,
  // The phrases that were found. If it's more than `row_count`, the table has the best of them.
  phrase_count: Size,
}

// Returns how many numbers `find_phrases` needs in its scratch buffer.
export fn scratch_size(word_count: Size, saga_count: Size) -> Size {
  require word_count <= max_words, "a corpus has too many words"
  require saga_count <= (1 << 56) - 3 * word_count, "a corpus has too many sagas"

  3 * word_count + saga_count
}

// Fills `table` with the phrases that two or more sagas use, with the longest first, and among
// those the ones in most sagas. No phrase crosses a saga's end or a gap, and one is left out if all
// its occurrences extend to the same longer phrase. The table may have any size, and there are
// never more phrases than words.
//
// `words` may hold any numbers. `saga_ends` has the position just past each saga, in order, so the
// last is the number of words. `gaps` may overlap and be in any order.
//
// `suffixes` and `shared` each need an entry for every word. `suffixes` gets the readable
// positions, sorted by the words from there to the next saga end or gap, and then by position.
// `shared` gets how many of those words each has in common with the one before it.
export fn find_phrases(
  words: [u32],
  saga_ends: [u32],
  gaps: [Gap],
  edit suffixes: [u32],
  edit shared: [u32],
  edit scratch: [u32],
  edit table: [Phrase],
) -> Summary fails Refusal {
  claim never allocates

  // No phrase crosses a saga's end or a gap.
  claim if succeeds {
    are_unbroken(table, result.row_count, words.size, saga_ends, gaps)
  }

  // A call is refused just when its boundaries are wrong or a buffer is short.
  claim succeeds
    == (corpus.is_well_formed(words.size, saga_ends, gaps)
      and suffixes.size >= words.size
      and shared.size >= words.size
      and scratch.size >= 3 * words.size + saga_ends.size)
  claim if fails {
    suffixes == old suffixes
      and shared == old shared
      and scratch == old scratch
      and table == old table
  }

  size = words.size
  corpus.check(size, saga_ends, gaps) catch problem { fail :bad_corpus(problem) }
  if suffixes.size < size { fail :too_small(:suffixes, size) }
  if shared.size < size { fail :too_small(:shared, size) }
  needed = scratch_size(size, saga_ends.size)
  if scratch.size < needed { fail :too_small(:scratch, needed) }

  search(
    words,
    saga_ends,
    gaps,
    edit suffixes[..size],
    edit shared[..size],
    edit table,
    reach: edit scratch[..size],
    spare_a: edit scratch[size..2 * size],
    spare_b: edit scratch[2 * size..3 * size],
    per_saga: edit scratch[3 * size..needed],
  )
}

// Each of the table's first rows is one or more words of the corpus, all in one passage.
spec fn are_unbroken(
  table: [Phrase],
  rows: Int,
  word_count: Int,
  saga_ends: [u32],
  gaps: [Gap],
) -> Bool {
  0 <= rows <= table.size and every row in table[..rows] {
    row.start < row.start + row.length <= word_count
      and corpus.is_unbroken(saga_ends, gaps, row.start, row.start + row.length)
  }
}

// `reach` lasts the whole search. Each stage has its own use for the spare buffers, and the sort
// borrows `shared` as a third.
fn search(
  words: [u32],
  saga_ends: [u32],
  gaps: [Gap],
  edit suffixes: [u32],
  edit shared: [u32],
  edit table: [Phrase],
  edit reach: [u32],
  edit spare_a: [u32],
  edit spare_b: [u32],
  edit per_saga: [u32],
) -> Summary {
  claim are_unbroken(table, result.row_count, reach.size, saga_ends, gaps)

  count = corpus.measure_reach(saga_ends, gaps, edit reach)
  suffix_array.sort(words, reach, edit suffixes, edit spare_a, edit spare_b, edit shared)
  order = suffixes[..count]
  suffix_array.measure_shared(words, reach, order, edit shared[..count], edit spare_a)
  var found: Offered = proof_only([])
  phrase_count = repeats.collect(
    words,
    saga_ends,
    reach,
    order,
    shared[..count],
    edit table,
    edit found,
    edit spare_a,
    edit spare_b,
    edit per_saga,
  )

  row_count = ranking.finish(edit table, phrase_count, found)
  Summary { suffix_count: count, row_count, phrase_count }
}
