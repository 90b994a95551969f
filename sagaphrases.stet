// Finds the phrases that recur across sagas, in buffers that the caller provides.

import ./src/choices { BadChoices, Choices }
import ./src/corpus { BadCorpus, Gap, max_words }
import ./src/proofs/indexing
import ./src/proofs/rows as row_proofs
import ./src/ranking { Offered, Phrase }
import ./src/repeats
import ./src/rules { Sagas }
import ./src/suffixes as suffix_array

pub type Buffer = suffixes | shared | scratch

// Why a call was refused. It hasn't written to any buffer.
pub type Refusal = bad_corpus(BadCorpus) | too_small(buffer: Buffer, needed: Size)

Refusal is Shown {
  fn text(self) -> Text {
    match self {
      :bad_corpus(problem) => "{problem}"
      :too_small(buffer, needed) => "the {buffer.name} buffer needs room for {needed} numbers"
    }
  }
}

// Why a search with choices was refused. It hasn't written to any buffer. These aren't cases of
// `Refusal`, since a program that matches on all of those has to keep compiling.
pub type SearchRefusal = bad_choices(BadChoices) | bad_input(Refusal)

SearchRefusal is Shown {
  fn text(self) -> Text {
    match self {
      :bad_choices(problem) => "{problem}"
      // These two speak of sagas, which would now read as saga numbers.
      :bad_input(:bad_corpus(:saga_ends_before_it_starts(manuscript))) =>
        "manuscript {manuscript} ends before it starts"
      :bad_input(:bad_corpus(:sagas_miss_the_end(last_end, word_count))) =>
        "the manuscripts end at {last_end}, but the words end at {word_count}"
      :bad_input(refusal) => "{refusal}"
    }
  }
}

// How much of the buffers a call filled. What's past these counts has no meaning.
pub data Summary {
  // The entries of `suffixes` and of `shared`, one for each readable word.
  suffix_count: Size,
  // The rows of the table.
  row_count: Size,
  // The phrases that were found. If it's more than `row_count`, the table has the best of them.
  phrase_count: Size,
}

// Returns how many numbers `find_phrases` needs in its scratch buffer.
export fn scratch_size(word_count: Size, saga_count: Size) -> Size {
  require word_count <= max_words, "a corpus has too many words"
  require saga_count <= (1 << 56) - 3 * word_count, "a corpus has too many sagas"
  claim result == 3 * word_count + saga_count

  3 * word_count + saga_count
}

// Fills `table` with the phrases that two or more sagas use, with the longest first, and among
// those the ones in most sagas. No phrase crosses a saga's end or a gap, and one is left out if all
// its occurrences extend to the same longer phrase. The table may have any size, and there are
// never more phrases than words.
//
// `words` may hold any numbers. `saga_ends` has the position just past each saga, in order, so the
// last is the number of words. `gaps` may overlap and be in any order.
//
// `suffixes` and `shared` each need an entry for every word. `suffixes` gets the readable
// positions, sorted by the words from there to the next saga end or gap, and then by position.
// `shared` gets how many of those words each has in common with the one before it.
export fn find_phrases(
  words: [u32],
  saga_ends: [u32],
  gaps: [Gap],
  edit suffixes: [u32],
  edit shared: [u32],
  edit scratch: [u32],
  edit table: [Phrase],
) -> Summary fails Refusal {
  // These are spelled out, so that a slip in the defaults can't change the claims too.
  spec choices = Choices {
    saga_numbers: none,
    least_sagas: 2,
    least_words: 1,
    most_words: none,
    order: :by_length,
    trim_words: [],
  }

  spec sagas = Sagas { words, ends: saga_ends, gaps, choices }

  claim never allocates

  // No run-time check stops a call, and every call ends. That it fits on the stack is only tested.
  claim never panics except ["deep recursion"]
  claim terminates

  // The suffixes are in order, and their shared lengths are exact.
  claim if succeeds {
    result.suffix_count <= words.size
      and sagas.is_index(suffixes[..result.suffix_count], shared[..result.suffix_count])
  }

  // Each row is a phrase that has to be found, with its exact counts and all its occurrences.
  claim if succeeds {
    result.row_count == min(result.phrase_count, table.size)
      and every row in table[..result.row_count] {
        sagas.is_wanted(row.start, row.length)
          and sagas.is_exact(row, suffixes[..result.suffix_count])
      }
  }

  // The rows are in order, and a phrase is left out only if they fill the table and all beat it.
  claim if succeeds {
    sagas.are_ranked(table[..result.row_count])
      and sagas.has_the_best(table[..result.row_count], result.phrase_count > table.size)
  }

  // The count of phrases is exact, whether or not they fit.
  claim if succeeds {
    sagas.has_phrase_count(result.phrase_count) and result.phrase_count <= words.size
  }

  // No phrase crosses a saga's end or a gap, at its `start` or at any other occurrence.
  claim if succeeds {
    are_unbroken(table, result.row_count, suffixes, words.size, saga_ends, gaps)
  }

  // A call is refused just when its boundaries are wrong or a buffer is short.
  claim succeeds
    == (corpus.is_well_formed(words.size, saga_ends, gaps)
      and suffixes.size >= words.size
      and shared.size >= words.size
      and scratch.size >= 3 * words.size + saga_ends.size)
  claim if fails {
    suffixes == old suffixes
      and shared == old shared
      and scratch == old scratch
      and table == old table
  }

  // A refusal's reason is true, and a buffer that's given the room that it asks for is big enough.
  claim if fails :bad_corpus(problem) { corpus.has_problem(words.size, saga_ends, gaps, problem) }
  claim if fails :too_small(buffer, room) {
    match buffer {
      :suffixes => suffixes.size < room == words.size
      :shared => shared.size < room == words.size
      :scratch => scratch.size < room == 3 * words.size + saga_ends.size
    }
  }

  check_and_search(
    words,
    saga_ends,
    gaps,
    Choices {},
    edit suffixes,
    edit shared,
    edit scratch,
    edit table,
  )
}

// Searches as `find_phrases` does, in buffers of the same sizes, for just the phrases that meet the
// limits in `choices`. A table that's too small gets the best of those in the chosen order, and
// `phrase_count` counts only those.
//
// Each stretch that `find_phrases` takes for a saga is a manuscript here, and `scratch_size` needs
// the number of those. A row counts each saga once, and has its occurrences in every manuscript. A
// manuscript's end stops a phrase, even if the next is of the same saga.
//
// Whether a phrase extends is judged on all its occurrences, whatever the limits. So a phrase
// that's too long doesn't bring back the parts that were left out in its favor. `suffixes` and
// `shared` don't depend on the choices.
//
// Any of `choices.trim_words` that end a phrase come off it. The row is for what's left, with that
// phrase's own counts, and the limits and the order go by it. If nothing is left, there's no row.
export fn find_phrases_with(
  words: [u32],
  manuscript_ends: [u32],
  gaps: [Gap],
  choices: Choices,
  edit suffixes: [u32],
  edit shared: [u32],
  edit scratch: [u32],
  edit table: [Phrase],
) -> Summary fails SearchRefusal {
  spec sagas = Sagas { words, ends: manuscript_ends, gaps, choices }

  claim never allocates

  // No run-time check stops a call, and every call ends. That it fits on the stack is only tested.
  claim never panics except ["deep recursion"]
  claim terminates

  // The suffixes are in order, and their shared lengths are exact.
  claim if succeeds {
    result.suffix_count <= words.size
      and sagas.is_index(suffixes[..result.suffix_count], shared[..result.suffix_count])
  }

  // Each row is a phrase that has to be found, with its exact counts and all its occurrences.
  claim if succeeds {
    result.row_count == min(result.phrase_count, table.size)
      and every row in table[..result.row_count] {
        sagas.is_wanted(row.start, row.length)
          and sagas.is_exact(row, suffixes[..result.suffix_count])
      }
  }

  // The rows are in order, and a phrase is left out only if they fill the table and all beat it.
  claim if succeeds {
    sagas.are_ranked(table[..result.row_count])
      and sagas.has_the_best(table[..result.row_count], result.phrase_count > table.size)
  }

  // The count of phrases is exact, whether or not they fit.
  claim if succeeds {
    sagas.has_phrase_count(result.phrase_count) and result.phrase_count <= words.size
  }

  // No row is for a phrase that only one saga has, in however many of its manuscripts.
  claim if succeeds {
    every row in table[..result.row_count] { sagas.is_in_different_sagas(row.start, row.length) }
  }

  // No row's phrase ends in a word that's listed to trim.
  claim if succeeds {
    every row in table[..result.row_count] { not ends_in_one_of(choices.trim_words, words, row) }
  }

  // No phrase crosses a manuscript's end or a gap, at its `start` or at any other occurrence.
  claim if succeeds {
    are_unbroken(table, result.row_count, suffixes, words.size, manuscript_ends, gaps)
  }

  // A call is refused just when its choices or boundaries are wrong, or a buffer is short.
  claim succeeds
    == (choices.are_valid(manuscript_ends.size)
      and corpus.is_well_formed(words.size, manuscript_ends, gaps)
      and suffixes.size >= words.size
      and shared.size >= words.size
      and scratch.size >= 3 * words.size + manuscript_ends.size)
  claim if fails {
    suffixes == old suffixes
      and shared == old shared
      and scratch == old scratch
      and table == old table
  }

  // A refusal's reason is true, and a buffer that's given the room that it asks for is big enough.
  claim if fails :bad_choices(problem) { choices.have_problem(manuscript_ends.size, problem) }
  claim if fails :bad_input(:bad_corpus(problem)) {
    corpus.has_problem(words.size, manuscript_ends, gaps, problem)
  }

  claim if fails :bad_input(:too_small(buffer, room)) {
    match buffer {
      :suffixes => suffixes.size < room == words.size
      :shared => shared.size < room == words.size
      :scratch => scratch.size < room == 3 * words.size + manuscript_ends.size
    }
  }

  choices.check(manuscript_ends.size) catch problem { fail :bad_choices(problem) }
  check_and_search(
    words,
    manuscript_ends,
    gaps,
    choices,
    edit suffixes,
    edit shared,
    edit scratch,
    edit table,
  ) catch refusal {
    fail :bad_input(refusal)
  }
}

// Refuses wrong boundaries and short buffers, or else divides up the scratch buffer and searches.
fn check_and_search(
  words: [u32],
  manuscript_ends: [u32],
  gaps: [Gap],
  choices: Choices,
  edit suffixes: [u32],
  edit shared: [u32],
  edit scratch: [u32],
  edit table: [Phrase],
) -> Summary fails Refusal {
  proved require choices.are_valid(manuscript_ends.size)

  size = words.size
  corpus.check(size, manuscript_ends, gaps) catch problem { fail :bad_corpus(problem) }
  if suffixes.size < size { fail :too_small(:suffixes, size) }
  if shared.size < size { fail :too_small(:shared, size) }
  needed = scratch_size(size, manuscript_ends.size)
  if scratch.size < needed { fail :too_small(:scratch, needed) }

  search(
    words,
    manuscript_ends,
    gaps,
    choices,
    edit suffixes[..size],
    edit shared[..size],
    edit table,
    reach: edit scratch[..size],
    spare_a: edit scratch[size..2 * size],
    spare_b: edit scratch[2 * size..3 * size],
    per_saga: edit scratch[3 * size..needed],
  )
}

// Each of the table's first rows is one or more words of the corpus, all in one passage, and so is
// each of the occurrences that it counts.
spec fn are_unbroken(
  table: [Phrase],
  rows: Int,
  suffixes: [u32],
  word_count: Int,
  manuscript_ends: [u32],
  gaps: [Gap],
) -> Bool {
  0 <= rows <= table.size and every row in table[..rows] {
    row.start < row.start + row.length <= word_count
      and corpus.is_unbroken(manuscript_ends, gaps, row.start, row.start + row.length)
      and row.first_suffix + row.occurrences <= suffixes.size
      and every rank in row.first_suffix..row.first_suffix + row.occurrences {
        suffixes[rank] + row.length <= word_count
          and corpus.is_unbroken(manuscript_ends, gaps, suffixes[rank], suffixes[rank] + row.length)
      }
  }
}

// A row that isn't in the corpus counts as ending in anything, so that a claim can't pass it.
spec fn ends_in_one_of(listed: [u32], words: [u32], row: Phrase) -> Bool {
  last = words.get(row.start + row.length - 1) else return true
  listed.has(last)
}

// `reach` lasts the whole search. Each stage has its own use for the spare buffers, and the sort
// borrows `shared` as a third.
fn search(
  words: [u32],
  manuscript_ends: [u32],
  gaps: [Gap],
  choices: Choices,
  edit suffixes: [u32],
  edit shared: [u32],
  edit table: [Phrase],
  edit reach: [u32],
  edit spare_a: [u32],
  edit spare_b: [u32],
  edit per_saga: [u32],
) -> Summary {
  spec sagas = Sagas { words, ends: manuscript_ends, gaps, choices }
  proved require corpus.is_well_formed(words.size, manuscript_ends, gaps),
    choices.are_valid(manuscript_ends.size)
  proved require suffixes.size == words.size, shared.size == words.size, reach.size == words.size
  proved require spare_a.size == words.size, spare_b.size == words.size
  proved require per_saga.size == manuscript_ends.size
  claim never panics except ["deep recursion"]
  claim result.phrase_count <= result.suffix_count <= words.size
  claim result.row_count == min(result.phrase_count, table.size)
  claim sagas.is_index(suffixes[..result.suffix_count], shared[..result.suffix_count])
  claim every row in table[..result.row_count] {
    sagas.is_wanted(row.start, row.length) and sagas.is_exact(row, suffixes[..result.suffix_count])
  }

  claim sagas.are_ranked(table[..result.row_count])
  claim sagas.has_the_best(table[..result.row_count], result.phrase_count > table.size)
  claim sagas.has_phrase_count(result.phrase_count)
  claim every row in table[..result.row_count] {
    sagas.is_in_different_sagas(row.start, row.length)
  }

  claim every row in table[..result.row_count] {
    not ends_in_one_of(choices.trim_words, words, row)
  }

  claim are_unbroken(table, result.row_count, suffixes, words.size, manuscript_ends, gaps)

  count = corpus.measure_reach(manuscript_ends, gaps, edit reach)
  suffix_array.sort(words, reach, edit suffixes, edit spare_a, edit spare_b, edit shared)
  order = suffixes[..count]
  suffix_array.measure_shared(words, reach, order, edit shared[..count], edit spare_a)
  spec index = indexing.Index { sagas, reach, order, shared: shared[..count] }
  proof indexing.index_keeps_the_rules(index)
  proof indexing.shared_words_are_in_the_corpus(index)

  var found: Offered = proof_only([])
  phrase_count = repeats.collect(
    words,
    manuscript_ends,
    choices,
    reach,
    order,
    shared[..count],
    edit table,
    edit found,
    edit spare_a,
    edit spare_b,
    edit per_saga,
  )

  row_count = ranking.finish(choices.order, edit table, phrase_count, found)
  proof {
    row_proofs.count_keeps_the_rules(index, found)
    row_proofs.table_keeps_the_rules(index, found, table[..row_count])
    prove every row in table[..row_count] {
      sagas.can_read(row.start, row.length)
        and row.first_suffix + row.occurrences <= count
        and every rank in row.first_suffix..row.first_suffix + row.occurrences {
          sagas.can_read(order[rank], row.length)
        }
    } by {
      row_proofs.row_can_be_read(index, row)
    }

    prove every row in table[..row_count] {
      sagas.is_in_different_sagas(row.start, row.length)
    } by {
      row_proofs.wanted_is_in_different_sagas(index, row.start, row.length)
    }
  }

  Summary { suffix_count: count, row_count, phrase_count }
}
