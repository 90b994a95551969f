// What the answer has to be, in terms of just the caller's words, ends, gaps and choices. The
// searches' claims are written with these. None of it runs, and none calls the library's code.
//
// A phrase is named by where one of its occurrences starts, and by its length.

import ../sagaphrases { Refusal, SearchRefusal, Summary }
import ./choices { Choices }
import ./corpus { Gap }
import ./proofs/counting { count_below, has_no_repeats, lists }
import ./ranking { Phrase }

// All that a search is asked. `ends` has the ends of the manuscripts, each of which is a saga of
// its own unless `choices` has saga numbers.
pub spec data Input { words: [u32], ends: [u32], gaps: [Gap], choices: Choices }

pub spec data Buffers { suffixes: [u32], shared: [u32], scratch: [u32], table: [Phrase] }

// All that a search promises of its summary, and of what it leaves in the buffers.
pub spec fn Input.is_answer(
  self,
  summary: Summary,
  suffixes: [u32],
  shared: [u32],
  table: [Phrase],
) -> Bool {
  Summary { suffix_count, row_count, phrase_count } = summary

  // There are no more phrases than words, and the table has as many of them as fit.
  phrase_count <= suffix_count <= min(@words.size, min(suffixes.size, shared.size))
    and row_count == min(phrase_count, table.size)
    // The suffixes are in order, and their shared lengths are exact.
    and @is_index(suffixes[..suffix_count], shared[..suffix_count])
    // Each row keeps the rules below.
    and (every row in table[..row_count] { @is_right_row(row, suffixes[..suffix_count]) })
    // The rows are in order, and a phrase is left out only if they fill the table and all beat it.
    and @are_ranked(table[..row_count])
    and @has_the_best(table[..row_count], phrase_count > table.size)
    // The count of phrases is exact, whether or not they fit.
    and @has_phrase_count(phrase_count)
}

// The last three rules follow from the first two. They state the harms directly, so that a slip in
// those longer definitions can't allow one.
pub spec fn Input.is_right_row(self, row: Phrase, suffixes: [u32]) -> Bool {
  // It's a phrase that has to be found, with its exact counts and all its occurrences.
  @is_wanted(row.start, row.length)
    and @is_exact(row, suffixes)
    // It crosses no manuscript's end or gap, at its `start` or at any other occurrence.
    and @can_read_all(row, suffixes)
    // It isn't in just one saga, in however many of that one's manuscripts.
    and @is_in_different_sagas(row.start, row.length)
    and not @ends_in_a_trim_word(row)
}

// A call is refused just when its choices or boundaries are wrong, or a buffer is short.
pub spec fn Input.can_be_searched(self, buffers: Buffers) -> Bool {
  @choices.are_valid(@ends.size)
    and corpus.is_well_formed(@words.size, @ends, @gaps)
    and buffers.suffixes.size >= @words.size
    and buffers.shared.size >= @words.size
    and buffers.scratch.size >= 3 * @words.size + @ends.size
}

// A refusal's reason is true, and a buffer that's given the room that it asks for is big enough.
pub spec fn Input.deserves_refusal(self, buffers: Buffers, refusal: Refusal) -> Bool {
  match refusal {
    :bad_corpus(problem) => corpus.has_problem(@words.size, @ends, @gaps, problem)
    :too_small(:suffixes, room) => buffers.suffixes.size < room == @words.size
    :too_small(:shared, room) => buffers.shared.size < room == @words.size
    :too_small(:scratch, room) => buffers.scratch.size < room == 3 * @words.size + @ends.size
  }
}

pub spec fn Input.deserves_search_refusal(self, buffers: Buffers, refusal: SearchRefusal) -> Bool {
  match refusal {
    :bad_choices(problem) => @choices.have_problem(@ends.size, problem)
    :bad_input(reason) => @deserves_refusal(buffers, reason)
  }
}

// These are one or more words of the corpus, with no manuscript's end or gap among them.
pub spec fn Input.can_read(self, start: Int, length: Int) -> Bool {
  0 <= start < start + length <= @words.size
    and corpus.is_unbroken(@ends, @gaps, start, start + length)
}

pub spec fn Input.occurs_at(self, start: Int, length: Int, at: Int) -> Bool {
  opaque

  @can_read(start, length)
    and @can_read(at, length)
    and @words[start..start + length] == @words[at..at + length]
}

pub spec fn Input.occurs_in_manuscript(self, start: Int, length: Int, manuscript: Int) -> Bool {
  0 <= manuscript < @ends.size
    and any at in (if manuscript == 0 { 0 } else { @ends[manuscript - 1] })..@ends[manuscript] {
      @occurs_at(start, length, at)
    }
}

pub spec fn Input.saga_of(self, manuscript: Int) -> Int {
  numbers = @choices.saga_numbers else return manuscript
  if 0 <= manuscript < numbers.size { numbers[manuscript] } else { -1 }
}

pub spec fn Input.occurs_in(self, start: Int, length: Int, saga: Int) -> Bool {
  any manuscript in 0..@ends.size {
    @saga_of(manuscript) == saga and @occurs_in_manuscript(start, length, manuscript)
  }
}

pub spec fn Input.occurrence_count(self, start: Int, length: Int) -> Int {
  count_below(@words.size, at => @occurs_at(start, length, at))
}

// Each saga counts once, however many of its manuscripts have the phrase.
pub spec fn Input.saga_count(self, start: Int, length: Int) -> Int {
  count_below(@ends.size, saga => @occurs_in(start, length, saga))
}

// Two manuscripts that aren't of the same saga both have the phrase. It doesn't rest on a count.
pub spec fn Input.is_in_different_sagas(self, start: Int, length: Int) -> Bool {
  opaque

  any a in 0..@ends.size {
    any b in 0..@ends.size {
      @saga_of(a) != @saga_of(b)
        and @occurs_in_manuscript(start, length, a)
        and @occurs_in_manuscript(start, length, b)
    }
  }
}

// All the phrase's occurrences are followed by the same word.
pub spec fn Input.extends_right(self, start: Int, length: Int) -> Bool {
  every at in 0..@words.size {
    not @occurs_at(start, length, at) or @occurs_at(start, length + 1, at)
  }
}

// All the phrase's occurrences come after the same word.
pub spec fn Input.extends_left(self, start: Int, length: Int) -> Bool {
  every at in 0..@words.size {
    not @occurs_at(start, length, at) or @occurs_at(start - 1, length + 1, at - 1)
  }
}

// The phrase is found before any limits or trimming: sagas share it, and it doesn't extend.
pub spec fn Input.is_whole(self, start: Int, length: Int) -> Bool {
  opaque

  @saga_count(start, length) >= 2
    and not @extends_right(start, length)
    and not @extends_left(start, length)
}

// Just `length` of the phrase's `whole` words are left, once the listed ones come off its end.
pub spec fn Input.trims_to(self, start: Int, whole: Int, length: Int) -> Bool {
  0 <= start < start + length <= start + whole <= @words.size
    and not @choices.trim_words.has(@words[start + length - 1])
    and every at in start + length..start + whole { @choices.trim_words.has(@words[at]) }
}

pub spec fn Input.meets_the_limits(self, start: Int, length: Int) -> Bool {
  @saga_count(start, length) >= @choices.least_sagas
    and length >= @choices.least_words
    and (if @choices.most_words is some(most) { length <= most } else { true })
}

// The phrase is one that the search has to find.
pub spec fn Input.is_wanted(self, start: Int, length: Int) -> Bool {
  opaque

  @meets_the_limits(start, length) and any whole in length..@words.size + 1 {
    @is_whole(start, whole) and @trims_to(start, whole, length)
  }
}

// What can be read from `a` and from `b` is the same for just `length` words, and there `a` sorts
// first: by a lower word, by ending sooner, or if they both end, by its position.
pub spec fn Input.sorts_before(self, a: Int, b: Int, length: Int) -> Bool {
  opaque

  (length == 0 or @occurs_at(a, length, b))
    and if @can_read(a, length + 1) {
      @can_read(b, length + 1) and @words[a + length] < @words[b + length]
    } else {
      @can_read(b, length + 1) or a < b
    }
}

// `suffixes` has each readable position once, in order, and `shared` has their shared lengths.
pub spec fn Input.is_index(self, suffixes: [u32], shared: [u32]) -> Bool {
  has_no_repeats(suffixes)
    and (every at in suffixes { @can_read(at, 1) })
    and (every at in 0..@words.size { not @can_read(at, 1) or lists(suffixes, at) })
    and shared.size == suffixes.size
    and (shared.size == 0 or shared[0] == 0)
    and every rank in 1..suffixes.size {
      @sorts_before(suffixes[rank - 1], suffixes[rank], shared[rank])
    }
}

// The row's counts are exact, and its part of `suffixes` has all its occurrences and nothing else.
pub spec fn Input.is_exact(self, row: Phrase, suffixes: [u32]) -> Bool {
  opaque

  end = row.first_suffix + row.occurrences
  row.occurrences == @occurrence_count(row.start, row.length)
    and row.sagas == @saga_count(row.start, row.length)
    and end <= suffixes.size
    and (every at in suffixes[row.first_suffix..end] { @occurs_at(row.start, row.length, at) })
    and every at in 0..@words.size {
      not @occurs_at(row.start, row.length, at) or lists(suffixes[row.first_suffix..end], at)
    }
}

// The row's phrase can be read at its `start`, and at each of the occurrences that it counts.
pub spec fn Input.can_read_all(self, row: Phrase, suffixes: [u32]) -> Bool {
  end = row.first_suffix + row.occurrences
  @can_read(row.start, row.length)
    and end <= suffixes.size
    and every rank in row.first_suffix..end { @can_read(suffixes[rank], row.length) }
}

// A row that isn't in the corpus counts as ending in one, so that a claim can't pass it.
pub spec fn Input.ends_in_a_trim_word(self, row: Phrase) -> Bool {
  last = @words.get(row.start + row.length - 1) else return true
  @choices.trim_words.has(last)
}

pub spec fn Input.is_row_for(self, row: Phrase, start: Int, length: Int) -> Bool {
  row.length == length and @occurs_at(start, length, row.start)
}

// The row's phrase is longer than the other. Or else it's in more sagas, or else it occurs more
// often, or else it has the lower word where they first differ. By sagas, the first two swap.
pub spec fn Input.ranks_above(self, row: Phrase, start: Int, length: Int) -> Bool {
  opaque

  sagas = @saga_count(start, length)
  occurrences = @occurrence_count(start, length)
  if row.length != length or row.sagas != sagas {
    return match @choices.order {
      :by_length => (row.length, row.sagas) > (length, sagas)
      :by_sagas => (row.sagas, row.length) > (sagas, length)
    }
  }

  if row.occurrences != occurrences { return row.occurrences > occurrences }
  any same in 0..length { @sorts_before(row.start, start, same) }
}

// Each row ranks above the later ones, so no phrase has two.
pub spec fn Input.are_ranked(self, rows: [Phrase]) -> Bool {
  every later in 0..rows.size {
    every earlier in 0..later {
      @ranks_above(rows[earlier], rows[later].start, rows[later].length)
    }
  }
}

// A wanted phrase has a row, unless some were left out and every row ranks above it.
pub spec fn Input.has_the_best(self, rows: [Phrase], are_some_left_out: Bool) -> Bool {
  every start in 0..@words.size {
    every length in 1..@words.size + 1 {
      if @is_wanted(start, length) {
        (any row in rows { @is_row_for(row, start, length) })
          or (are_some_left_out and every row in rows { @ranks_above(row, start, length) })
      }
    }
  }
}

// The list has one row for each wanted phrase, and no others.
pub spec fn Input.are_all_wanted(self, rows: [Phrase]) -> Bool {
  (every row in rows { @is_wanted(row.start, row.length) })
    and @has_the_best(rows, false)
    and every later in 0..rows.size {
      every earlier in 0..later {
        not @is_row_for(rows[earlier], rows[later].start, rows[later].length)
      }
    }
}

pub spec fn Input.has_phrase_count(self, count: Int) -> Bool {
  any rows: List<Phrase> { rows.size == count and @are_all_wanted(rows) }
}
