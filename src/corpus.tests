fn gap(start: u32, end: u32) -> Gap { Gap { start, end } }

fn reach_of(word_count: Size, manuscript_ends: [u32], gaps: [Gap]) -> List<u32> {
  check(word_count, manuscript_ends, gaps)
  var reach = List.filled(word_count, u32(77))
  readable = measure_reach(manuscript_ends, gaps, edit reach)
  expect readable == reach.count(words => words > 0)
  reach
}

test "a phrase can reach the end of its manuscript" {
  expect reach_of(5, [3, 5], []) == [3, 2, 1, 2, 1]
}

test "a manuscript, or the whole corpus, may be empty" {
  expect reach_of(3, [0, 2, 2, 3, 3], []) == [2, 1, 1]
  expect reach_of(0, [], []) == []
  expect reach_of(0, [0, 0], [gap(0, 0)]) == []
}

test "a phrase stops at a gap, and none starts in one" {
  expect reach_of(6, [6], [gap(2, 4)]) == [2, 1, 0, 0, 2, 1]
  expect reach_of(3, [3], [gap(0, 3)]) == [0, 0, 0]
}

test "an empty gap parts its two neighbors" {
  expect reach_of(4, [4], [gap(0, 0), gap(1, 1), gap(4, 4)]) == [1, 3, 2, 1]
}

test "gaps may be unsorted, overlap, and run from one manuscript into the next" {
  expect reach_of(8, [4, 8], [gap(3, 6), gap(2, 3), gap(1, 4), gap(3, 6)])
    == [1, 0, 0, 0, 0, 0, 2, 1]
}

test "bad boundaries are refused" {
  expect check(5, [3, 2, 5], []) fails :saga_ends_before_it_starts(1)
  expect check(5, [3, 4], []) fails :sagas_miss_the_end(4, 5)
  expect check(5, [3, 6], []) fails :sagas_miss_the_end(6, 5)
  expect check(5, [], []) fails :sagas_miss_the_end(0, 5)
  expect check(5, [5], [gap(0, 1), gap(3, 2)]) fails :gap_ends_before_it_starts(1)
  expect check(5, [5], [gap(4, 6)]) fails :gap_past_the_end(0)
}

test "a corpus may have up to max_words" {
  expect check(2_147_483_647, [2_147_483_647], []) succeeds
  expect check(2_147_483_648, [2_147_483_648], []) fails :too_many_words
}

fn message(problem: BadCorpus) -> Text { "{problem}" }

test message {
  :too_many_words                => "a corpus can have at most 2147483647 words"
  :saga_ends_before_it_starts(3) => "saga 3 ends before it starts"
  :sagas_miss_the_end(4, 5)      => "the sagas end at 4, but the words end at 5"
  :gap_ends_before_it_starts(2)  => "gap 2 ends before it starts"
  :gap_past_the_end(0)           => "gap 0 runs past the last word"
}
