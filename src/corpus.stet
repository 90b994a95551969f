// Checks where the caller says that the manuscripts and gaps are, and works out how far a phrase
// can run from each position. A *passage* is a run of readable words in one manuscript, with no
// gap.

part proofs/stops

import ./proofs/counting { count_below }

// The most words in a corpus. A position is kept in 32 bits, and the sort uses one as a mark.
export const max_words: Size = (1 << 31) - 1

// A damaged stretch, from the word at `start` up to but not including the one at `end`. If the two
// are equal, no words stand in for the lost text, and the gap only parts `start` from the word
// before it.
pub data Gap { start: u32, end: u32 }

// What's wrong with a corpus. Manuscripts and gaps are counted from 0. The names and messages are
// those of `find_phrases`, where each manuscript is a saga.
pub type BadCorpus =
  | too_many_words
  | saga_ends_before_it_starts(saga: Size)
  | sagas_miss_the_end(last_end: Size, word_count: Size)
  | gap_ends_before_it_starts(gap: Size)
  | gap_past_the_end(gap: Size)

BadCorpus is Shown {
  fn text(self) -> Text {
    match self {
      :too_many_words => "a corpus can have at most {max_words} words"
      :saga_ends_before_it_starts(manuscript) => "saga {manuscript} ends before it starts"
      :sagas_miss_the_end(last_end, word_count) =>
        "the sagas end at {last_end}, but the words end at {word_count}"
      :gap_ends_before_it_starts(gap) => "gap {gap} ends before it starts"
      :gap_past_the_end(gap) => "gap {gap} runs past the last word"
    }
  }
}

// The manuscripts follow each other and cover all the words, and each gap is among them.
pub spec fn is_well_formed(word_count: Int, manuscript_ends: [u32], gaps: [Gap]) -> Bool {
  word_count < 1 << 31
    and (every manuscript in 1..manuscript_ends.size {
      manuscript_ends[manuscript - 1] <= manuscript_ends[manuscript]
    })
    and word_count
      == (if manuscript_ends.size == 0 { 0 } else { manuscript_ends[manuscript_ends.size - 1] })
    and (every gap in gaps { gap.start <= gap.end <= word_count })
}

// The corpus really has this problem, at the manuscript or the gap that it names.
pub spec fn has_problem(
  word_count: Int,
  manuscript_ends: [u32],
  gaps: [Gap],
  problem: BadCorpus,
) -> Bool {
  match problem {
    :too_many_words => word_count >= 1 << 31
    :saga_ends_before_it_starts(manuscript) => 0 < manuscript < manuscript_ends.size
      and manuscript_ends[manuscript] < manuscript_ends[manuscript - 1]
    :sagas_miss_the_end(last_end, words_end) => last_end == (manuscript_ends.last() else 0)
      and words_end == word_count
      and last_end != words_end
    :gap_ends_before_it_starts(gap) => gap < gaps.size and gaps[gap].end < gaps[gap].start
    :gap_past_the_end(gap) => gap < gaps.size and gaps[gap].end > word_count
  }
}

pub fn check(word_count: Size, manuscript_ends: [u32], gaps: [Gap]) fails BadCorpus {
  claim succeeds == is_well_formed(word_count, manuscript_ends, gaps)
  claim if fails problem { has_problem(word_count, manuscript_ends, gaps, problem) }

  if word_count > max_words { fail :too_many_words }

  for manuscript in 1..manuscript_ends.size {
    if manuscript_ends[manuscript] < manuscript_ends[manuscript - 1] {
      fail :saga_ends_before_it_starts(manuscript)
    }
  }

  last_end = manuscript_ends.last() else 0
  if last_end != word_count { fail :sagas_miss_the_end(last_end, word_count) }

  for index, gap in gaps {
    if gap.end < gap.start { fail :gap_ends_before_it_starts(index) }
    if gap.end > word_count { fail :gap_past_the_end(index) }
  }
}

// The words from `start` up to `end` are all in one manuscript, and on one side of each gap.
pub spec fn is_unbroken(manuscript_ends: [u32], gaps: [Gap], start: Int, end: Int) -> Bool {
  (every boundary in manuscript_ends { boundary <= start or end <= boundary })
    and (every gap in gaps { gap.end <= start or end <= gap.start })
}

// Each reach ends within the corpus, and goes down by one at each word until its passage ends.
pub spec fn counts_down(reach: [u32]) -> Bool {
  every at in 0..reach.size {
    at + reach[at] <= reach.size and (reach[at] <= 1 or reach[at + 1] == reach[at] - 1)
  }
}

// The words in each position's reach are unbroken, and one more wouldn't be.
pub spec fn is_reach(manuscript_ends: [u32], gaps: [Gap], reach: [u32]) -> Bool {
  every at in 0..reach.size {
    at + reach[at] <= reach.size
      and (reach[at] == 0 or is_unbroken(manuscript_ends, gaps, at, at + reach[at]))
      and (at + reach[at] == reach.size
        or not is_unbroken(manuscript_ends, gaps, at, at + reach[at] + 1))
  }
}

pub spec fn readable_before(reach: [u32], end: Int) -> Int {
  count_below(end, at => (reach.get(at) else 0) > 0)
}

// Sets `reach[at]` to the number of words from `at` to the end of its passage, which is 0 in a gap.
// Returns the number of readable words.
pub fn measure_reach(manuscript_ends: [u32], gaps: [Gap], edit reach: [u32]) -> Size {
  proved require is_well_formed(reach.size, manuscript_ends, gaps)
  claim never panics
  claim is_reach(manuscript_ends, gaps, reach), counts_down(reach)
  claim result == readable_before(reach, reach.size)

  // A phrase has to stop at the earliest start of the gaps that end after its first word, and a
  // manuscript's end acts as an empty gap. So note each start under its gap's end, and carry the
  // least one backward. That takes the same time however the gaps overlap.
  reach.fill(u32(reach.size))
  for end in manuscript_ends { note_stop(Gap { start: end, end }, edit reach) }

  for gap in gaps { note_stop(gap, edit reach) }

  spec stops = reach

  var stop = reach.size, readable: Size = 0
  for at in reverse 0..reach.size {
    invariant stop == first_stop(stops, at)
    invariant every other in 0..reach.size {
      reach[other]
        == if other < at { stops[other] } else { max(first_stop(stops, other) - other, 0) }
    }

    invariant readable
      == passing_before(stops, stops.size) - passing_before(stops, at)
      <= reach.size - at

    stop = min(stop, reach[at])
    reach[at] = u32(max(stop - at, 0))
    readable += Int(stop > at)
  }

  proof stops_give_reach(manuscript_ends, gaps, stops, reach)
  readable
}

fn note_stop(gap: Gap, edit stops: [u32]) {
  if gap.end > 0 { stops[gap.end - 1] = min(stops[gap.end - 1], gap.start) }
}
