// Why trimming each group by itself finds just the trimmed phrases that rules.stet asks for.

import ../repeats { last_change_before, least_shared, trimmed_length }
import ../rules { Input }
import ../suffix_array
import ./counting
import ./indexing { Index }
import ./runs { Run, ranked }

pub proof fn trimmed_length_is_the_rules(input: Input, start: Int, whole: Int, length: Int) {
  decreases whole
  claim input.trims_to(start, whole, length)
    == (0 < length == trimmed_length(input.words, input.choices.trim_words, start, whole))

  if whole > 0 { trimmed_length_is_the_rules(input, start, whole - 1, length) }
}

// The same ranks are the run of all the words that they share, at any of their positions.
pub proof fn run_has_a_whole_phrase(index: Index, run: Run) {
  require index.is_right(), run.is_in(index), run.first + 1 < run.end

  spec whole = least_shared(index.shared, run.first, run.end)
  claim whole >= run.length, Run { ..run, length: whole }.is_in(index)

  repeats.least_is_least(index.shared, run.first, run.end)
  own = index.suffixes.find_where(at => at == run.start) else 0
  suffix_array.suffix_array_has_no_repeats(index.input.words, index.reach, index.suffixes)
  runs.occurs_across(index, whole, own, if own == run.first { run.end - 1 } else { run.first })
}

proof fn later_end_has_later_change(words_before: [Int], end: Int, later: Int) {
  require end <= later <= words_before.size
  decreases later
  claim last_change_before(words_before, end) <= last_change_before(words_before, later)

  if end < later and later > 0 { later_end_has_later_change(words_before, end, later - 1) }
}

// If a whole phrase trims to `run`'s, then so does the phrase of `run`'s own group.
pub proof fn own_group_trims_alike(index: Index, run: Run, longer: Run) {
  require index.is_right(), run.is_in(index), longer.is_in(index), longer.start == run.start
  require index.input.is_whole(run.start, longer.length)
  require index.input.trims_to(run.start, longer.length, run.length)
  claim run.first + 1 < run.end
  claim last_change_before(ranked(index).words_before, run.end) > run.first
  claim index.input.trims_to(
    index.suffixes[run.end - 1],
    least_shared(index.shared, run.first, run.end),
    run.length,
  )

  suffix_array.suffix_array_has_no_repeats(index.input.words, index.reach, index.suffixes)

  // The longer phrase's run is inside this one, so its words before differ here too.
  prove run.first <= longer.first and longer.end <= run.end
  runs.run_counts_sagas(index, longer)
  runs.run_extends_right(index, longer)
  runs.run_extends_left(index, longer)
  later_end_has_later_change(ranked(index).words_before, longer.end, run.end)

  // This group's phrase stops among the listed words that the longer one ends in.
  whole = least_shared(index.shared, run.first, run.end)
  repeats.least_is_least(index.shared, run.first, run.end)
  runs.run_has_the_occurrences(index, Run { ..run, length: whole })

  // So it trims to the same words, and does so at the occurrence that its row names.
  occurrences_trim_alike(index.input, run.start, whole, run.length, index.suffixes[run.end - 1])
}

proof fn occurrences_trim_alike(input: Input, start: Int, whole: Int, length: Int, at: Int) {
  require input.occurs_at(start, whole, at), input.trims_to(start, whole, length)
  claim input.trims_to(at, whole, length)
}

// With no words listed, the phrases to find are those of a search that knows nothing of trimming.
pub proof fn an_empty_list_trims_nothing(input: Input, start: Int, length: Int) {
  require input.choices.are_valid(input.ends.size), input.choices.trim_words.is_empty()
  claim input.is_wanted(start, length)
    == (input.meets_the_limits(start, length)
      and not input.extends_right(start, length)
      and not input.extends_left(start, length))

  if input.meets_the_limits(start, length) {
    _first = counting.nth_passing(0, input.ends.size, saga => input.occurs_in(start, length, saga))
    prove input.trims_to(start, length, length)
  }
}
