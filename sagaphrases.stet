// Finds the phrases that recur across sagas, in buffers that the caller provides.

import ./src/choices { BadChoices, Choices }
import ./src/corpus { BadCorpus, Gap, max_words }
import ./src/proofs/indexing
import ./src/proofs/rows as row_proofs
import ./src/ranking { Offered, Phrase }
import ./src/repeats
import ./src/rules { Buffers, Input }
import ./src/suffix_array

pub type Buffer = suffixes | shared | scratch

// Why a call was refused. It hasn't written to any buffer.
pub type Refusal = bad_corpus(BadCorpus) | too_small(buffer: Buffer, needed: Size)

Refusal is Shown {
  fn text(self) -> Text {
    match self {
      :bad_corpus(problem) => "{problem}"
      :too_small(buffer, needed) => "the {buffer.name} buffer needs room for {needed} numbers"
    }
  }
}

// Why a search with choices was refused. It hasn't written to any buffer. These aren't cases of
// `Refusal`, since a program that matches on all of those has to keep compiling.
pub type SearchRefusal = bad_choices(BadChoices) | bad_input(Refusal)

SearchRefusal is Shown {
  fn text(self) -> Text {
    match self {
      :bad_choices(problem) => "{problem}"
      // These two speak of sagas, which would now read as saga numbers.
      :bad_input(:bad_corpus(:saga_ends_before_it_starts(manuscript))) =>
        "manuscript {manuscript} ends before it starts"
      :bad_input(:bad_corpus(:sagas_miss_the_end(last_end, word_count))) =>
        "the manuscripts end at {last_end}, but the words end at {word_count}"
      :bad_input(refusal) => "{refusal}"
    }
  }
}

// How much of the buffers a call filled. What's past these counts has no meaning.
pub data Summary {
  // The entries of `suffixes` and of `shared`, one for each readable word.
  suffix_count: Size,
  // The rows of the table.
  row_count: Size,
  // The phrases that were found. If it's more than `row_count`, the table has the best of them.
  phrase_count: Size,
}

// Returns how many numbers `find_phrases` needs in its scratch buffer.
export fn scratch_size(word_count: Size, saga_count: Size) -> Size {
  require word_count <= max_words, "a corpus has too many words"
  require saga_count <= (1 << 56) - 3 * word_count, "a corpus has too many sagas"
  claim result == 3 * word_count + saga_count

  3 * word_count + saga_count
}

// Fills `table` with the phrases that two or more sagas use, with the longest first, and among
// those the ones in most sagas. No phrase crosses a saga's end or a gap, and one is left out if all
// its occurrences extend to the same longer phrase. The table may have any size, and there are
// never more phrases than words.
//
// `words` may hold any numbers. `saga_ends` has the position just past each saga, in order, so the
// last is the number of words. `gaps` may overlap and be in any order.
//
// `suffixes` and `shared` each need an entry for every word. `suffixes` gets the readable
// positions, sorted by the words from there to the next saga end or gap, and then by position.
// `shared` gets how many of those words each has in common with the one before it.
export fn find_phrases(
  words: [u32],
  saga_ends: [u32],
  gaps: [Gap],
  edit suffixes: [u32],
  edit shared: [u32],
  edit scratch: [u32],
  edit table: [Phrase],
) -> Summary fails Refusal {
  // These are spelled out, so that a slip in the defaults can't change the claims too.
  spec choices = Choices {
    saga_numbers: none,
    least_sagas: 2,
    least_words: 1,
    most_words: none,
    order: :by_length,
    trim_words: [],
  }

  spec input = Input { words, ends: saga_ends, gaps, choices }
  spec given = old Buffers { suffixes, shared, scratch, table }

  // The answer keeps each rule that `is_answer` lists, at the top of src/rules.stet.
  claim if succeeds { input.is_answer(result, suffixes, shared, table) }

  // Just the calls with bad input are refused, for a true reason, and with nothing written.
  claim succeeds == input.can_be_searched(given)
  claim if fails refusal { input.deserves_refusal(given, refusal) }
  claim if fails { Buffers { suffixes, shared, scratch, table } == given }

  // No run-time check stops a call, and every call ends. That it fits on the stack is only tested.
  claim never panics except ["deep recursion"]
  claim terminates
  claim never allocates

  check_and_search(
    words,
    saga_ends,
    gaps,
    Choices {},
    edit suffixes,
    edit shared,
    edit scratch,
    edit table,
  )
}

// Searches as `find_phrases` does, in buffers of the same sizes, for just the phrases that meet the
// limits in `choices`. A table that's too small gets the best of those in the chosen order, and
// `phrase_count` counts only those.
//
// Each stretch that `find_phrases` takes for a saga is a manuscript here, and `scratch_size` needs
// the number of those. A row counts each saga once, and has its occurrences in every manuscript. A
// manuscript's end stops a phrase, even if the next is of the same saga.
//
// Whether a phrase extends is judged on all its occurrences, whatever the limits. So a phrase
// that's too long doesn't bring back the parts that were left out in its favor. `suffixes` and
// `shared` don't depend on the choices.
//
// Any of `choices.trim_words` that end a phrase come off it. The row is for what's left, with that
// phrase's own counts, and the limits and the order go by it. If nothing is left, there's no row.
export fn find_phrases_with(
  words: [u32],
  manuscript_ends: [u32],
  gaps: [Gap],
  choices: Choices,
  edit suffixes: [u32],
  edit shared: [u32],
  edit scratch: [u32],
  edit table: [Phrase],
) -> Summary fails SearchRefusal {
  spec input = Input { words, ends: manuscript_ends, gaps, choices }
  spec given = old Buffers { suffixes, shared, scratch, table }

  // The answer keeps each rule that `is_answer` lists, at the top of src/rules.stet.
  claim if succeeds { input.is_answer(result, suffixes, shared, table) }

  // Just the calls with bad input are refused, for a true reason, and with nothing written.
  claim succeeds == input.can_be_searched(given)
  claim if fails refusal { input.deserves_search_refusal(given, refusal) }
  claim if fails { Buffers { suffixes, shared, scratch, table } == given }

  // No run-time check stops a call, and every call ends. That it fits on the stack is only tested.
  claim never panics except ["deep recursion"]
  claim terminates
  claim never allocates

  choices.check(manuscript_ends.size) catch problem { fail :bad_choices(problem) }
  check_and_search(
    words,
    manuscript_ends,
    gaps,
    choices,
    edit suffixes,
    edit shared,
    edit scratch,
    edit table,
  ) catch refusal {
    fail :bad_input(refusal)
  }
}

// Refuses wrong boundaries and short buffers, or else divides up the scratch buffer and searches.
fn check_and_search(
  words: [u32],
  manuscript_ends: [u32],
  gaps: [Gap],
  choices: Choices,
  edit suffixes: [u32],
  edit shared: [u32],
  edit scratch: [u32],
  edit table: [Phrase],
) -> Summary fails Refusal {
  proved require choices.are_valid(manuscript_ends.size)

  size = words.size
  corpus.check(size, manuscript_ends, gaps) catch problem { fail :bad_corpus(problem) }
  if suffixes.size < size { fail :too_small(:suffixes, size) }
  if shared.size < size { fail :too_small(:shared, size) }
  needed = scratch_size(size, manuscript_ends.size)
  if scratch.size < needed { fail :too_small(:scratch, needed) }

  search(
    words,
    manuscript_ends,
    gaps,
    choices,
    edit suffixes[..size],
    edit shared[..size],
    edit table,
    reach: edit scratch[..size],
    spare_a: edit scratch[size..2 * size],
    spare_b: edit scratch[2 * size..3 * size],
    per_saga: edit scratch[3 * size..needed],
  )
}

// `reach` lasts the whole search. Each stage has its own use for the spare buffers, and the sort
// borrows `shared` as a third.
fn search(
  words: [u32],
  manuscript_ends: [u32],
  gaps: [Gap],
  choices: Choices,
  edit suffixes: [u32],
  edit shared: [u32],
  edit table: [Phrase],
  edit reach: [u32],
  edit spare_a: [u32],
  edit spare_b: [u32],
  edit per_saga: [u32],
) -> Summary {
  spec input = Input { words, ends: manuscript_ends, gaps, choices }
  proved require corpus.is_well_formed(words.size, manuscript_ends, gaps),
    choices.are_valid(manuscript_ends.size)
  proved require suffixes.size == words.size, shared.size == words.size, reach.size == words.size
  proved require spare_a.size == words.size, spare_b.size == words.size
  proved require per_saga.size == manuscript_ends.size
  claim never panics except ["deep recursion"]
  claim input.is_answer(result, suffixes, shared, table)

  count = corpus.measure_reach(manuscript_ends, gaps, edit reach)
  suffix_array.sort(words, reach, edit suffixes, edit spare_a, edit spare_b, edit shared)
  readable = suffixes[..count]
  suffix_array.measure_shared(words, reach, readable, edit shared[..count], edit spare_a)
  spec index = indexing.Index { input, reach, suffixes: readable, shared: shared[..count] }
  proof indexing.index_keeps_the_rules(index)
  proof indexing.shared_words_are_in_the_corpus(index)

  var found: Offered = proof_only([])
  phrase_count = repeats.collect(
    words,
    manuscript_ends,
    choices,
    reach,
    readable,
    shared[..count],
    edit table,
    edit found,
    edit spare_a,
    edit spare_b,
    edit per_saga,
  )

  row_count = ranking.finish(choices.order, edit table, phrase_count, found)
  proof {
    row_proofs.count_keeps_the_rules(index, found)
    row_proofs.table_keeps_the_rules(index, found, table[..row_count])
    prove every row in table[..row_count] { input.can_read_all(row, readable) } by {
      row_proofs.row_can_be_read(index, row)
    }

    prove every row in table[..row_count] {
      input.is_in_different_sagas(row.start, row.length)
    } by {
      row_proofs.wanted_is_in_different_sagas(index, row.start, row.length)
    }
  }

  Summary { suffix_count: count, row_count, phrase_count }
}
