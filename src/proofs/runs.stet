// Why a run of sorted suffixes has just a phrase's occurrences, and so what it says of the phrase.

import ../corpus
import ../repeats { Ranked, echo_count, last_change_before, last_seen, least_shared, manuscript_at }
import ../suffix_array { common }
import ./counting { count_below, lists }
import ./indexing { Index, occurring_is_sharing, readable_is_in_reach }

pub spec fn ranked(index: Index) -> Ranked {
  Ranked.of(
    index.input.words, index.input.ends, index.input.choices, index.reach, index.suffixes,
    index.shared,
  )
}

// The ranks from `first` up to `end` have the suffixes that begin with the phrase at `start`.
pub spec data Run { start: Int, length: Int, first: Int, end: Int }

pub spec fn Run.is_in(self, index: Index) -> Bool {
  0 <= @first < @end <= index.suffixes.size
    and index.suffixes.size == index.shared.size
    and index.input.can_read(@start, @length)
    and (any rank in @first..@end { index.suffixes[rank] == @start })
    and index.shared[@first] < @length
    and (@end == index.shared.size or index.shared[@end] < @length)
    and every rank in @first + 1..@end { index.shared[rank] >= @length }
}

pub proof fn ranks_share_the_least(index: Index, low: Int, high: Int) {
  require index.is_right(), 0 <= low < high < index.suffixes.size
  decreases high
  claim common(index.input.words, index.reach, index.suffixes[low], index.suffixes[high])
    == least_shared(index.shared, low, high + 1)

  if low + 1 < high {
    suffixes = index.suffixes
    ranks_share_the_least(index, low, high - 1)
    suffix_array.common_across(
      index.input.words,
      index.reach,
      suffixes[low],
      suffixes[high - 1],
      suffixes[high],
    )
  }
}

// A phrase occurs at two ranks just if all the neighbors between them share it.
pub proof fn occurs_across(index: Index, length: Int, a: Int, b: Int) {
  require index.is_right(), 0 <= a < index.suffixes.size, 0 <= b < index.suffixes.size
  require index.input.can_read(index.suffixes[a], min(length, 1)), length >= 1
  require a != b or index.input.can_read(index.suffixes[a], length)
  claim index.input.occurs_at(index.suffixes[a], length, index.suffixes[b])
    == every rank in min(a, b) + 1..max(a, b) + 1 { index.shared[rank] >= length }

  if a != b {
    occurring_is_sharing(index, index.suffixes[a], length, index.suffixes[b])
    suffix_array.common_is_mutual(
      index.input.words,
      index.reach,
      index.suffixes[a],
      index.suffixes[b],
    )
    ranks_share_the_least(index, min(a, b), max(a, b))
    repeats.least_is_least(index.shared, min(a, b), max(a, b) + 1)
  }
}

pub proof fn run_has_the_occurrences(index: Index, run: Run) {
  require index.is_right(), run.is_in(index)
  claim every rank, at in index.suffixes {
    index.input.occurs_at(run.start, run.length, at) == (run.first <= rank < run.end)
  }

  claim every at in 0..index.reach.size {
    index.input.occurs_at(run.start, run.length, at)
      == lists(index.suffixes[run.first..run.end], at)
  }

  own = index.suffixes.find_where(at => at == run.start) else 0
  suffix_array.suffix_array_has_no_repeats(index.input.words, index.reach, index.suffixes)
  prove every rank, at in index.suffixes {
    index.input.occurs_at(run.start, run.length, at) == (run.first <= rank < run.end)
  } by {
    occurs_across(index, run.length, own, rank)
  }
}

pub proof fn run_counts_occurrences(index: Index, run: Run) {
  require index.is_right(), run.is_in(index)
  claim index.input.occurrence_count(run.start, run.length) == run.end - run.first

  run_has_the_occurrences(index, run)
  suffix_array.suffix_array_has_no_repeats(index.input.words, index.reach, index.suffixes)
  counting.count_of_listed(
    index.suffixes[run.first..run.end],
    index.input.words.size,
    at => index.input.occurs_at(run.start, run.length, at),
  )
}

proof fn last_seen_is_last(saga_by_rank: [Int], saga: Int, first: Int, end: Int) {
  require 0 <= first, 0 <= end <= saga_by_rank.size
  decreases end
  claim (last_seen(saga_by_rank, saga, end) >= first)
    == any rank in first..end { saga_by_rank[rank] == saga }

  if end > 0 { last_seen_is_last(saga_by_rank, saga, first, end - 1) }
}

// Each suffix that isn't an echo adds one saga.
proof fn echoes_leave_the_sagas(saga_by_rank: [Int], limit: Int, first: Int, end: Int) {
  require 0 <= first <= end <= saga_by_rank.size, every saga in saga_by_rank { 0 <= saga < limit }
  decreases end
  claim count_below(limit, saga => last_seen(saga_by_rank, saga, end) >= first)
    == end - first - echo_count(saga_by_rank, first, end)

  if first < end {
    echoes_leave_the_sagas(saga_by_rank, limit, first, end - 1)
    if last_seen(saga_by_rank, saga_by_rank[end - 1], end - 1) >= first {
      counting.same_tests(
        limit,
        saga => last_seen(saga_by_rank, saga, end - 1) >= first,
        saga => last_seen(saga_by_rank, saga, end) >= first,
      )
    } else {
      counting.one_more_passes(
        limit,
        saga_by_rank[end - 1],
        saga => last_seen(saga_by_rank, saga, end - 1) >= first,
        saga => last_seen(saga_by_rank, saga, end) >= first,
      )
    }
  }
}

proof fn run_has_the_manuscript(index: Index, run: Run, manuscript: Int) {
  require index.is_right(), run.is_in(index), 0 <= manuscript < index.input.ends.size

  spec ends = index.input.ends
  claim index.input.occurs_in_manuscript(run.start, run.length, manuscript)
    == any rank in run.first..run.end { manuscript_at(ends, index.suffixes[rank]) == manuscript }

  run_has_the_occurrences(index, run)
}

proof fn rank_has_a_saga(index: Index, rank: Int) {
  require index.is_right(), 0 <= rank < index.suffixes.size

  spec manuscript = manuscript_at(index.input.ends, index.suffixes[rank])
  claim 0 <= manuscript < index.input.ends.size
  claim ranked(index).saga_by_rank[rank] == index.input.saga_of(manuscript)
  claim 0 <= ranked(index).saga_by_rank[rank] < index.input.ends.size
}

proof fn run_has_the_saga(index: Index, run: Run, saga: Int) {
  require index.is_right(), run.is_in(index), 0 <= saga < index.input.ends.size
  claim index.input.occurs_in(run.start, run.length, saga)
    == (last_seen(ranked(index).saga_by_rank, saga, run.end) >= run.first)

  ends = index.input.ends
  saga_by_rank = ranked(index).saga_by_rank
  last_seen_is_last(saga_by_rank, saga, run.first, run.end)
  prove every rank in run.first..run.end {
    saga_by_rank[rank] != saga or index.input.occurs_in(run.start, run.length, saga)
  } by {
    rank_has_a_saga(index, rank)
  }

  prove every manuscript in 0..ends.size {
    if index.input.occurs_in_manuscript(run.start, run.length, manuscript) {
      any rank in run.first..run.end { saga_by_rank[rank] == index.input.saga_of(manuscript) }
    }
  } by {
    run_has_the_manuscript(index, run, manuscript)
  }
}

pub proof fn run_counts_sagas(index: Index, run: Run) {
  require index.is_right(), run.is_in(index)

  spec saga_by_rank = ranked(index).saga_by_rank
  claim index.input.saga_count(run.start, run.length)
    == run.end - run.first - echo_count(saga_by_rank, run.first, run.end)

  limit = index.input.ends.size

  prove every saga in 0..limit {
    index.input.occurs_in(run.start, run.length, saga)
      == (last_seen(saga_by_rank, saga, run.end) >= run.first)
  } by {
    run_has_the_saga(index, run, saga)
  }

  echoes_leave_the_sagas(saga_by_rank, limit, run.first, run.end)
}

// A phrase extends to the right just if all the neighbors in its run share more than it.
pub proof fn run_extends_right(index: Index, run: Run) {
  require index.is_right(), run.is_in(index), run.first + 1 < run.end
  claim index.input.extends_right(run.start, run.length)
    == (least_shared(index.shared, run.first, run.end) > run.length)

  run_has_the_occurrences(index, run)
  repeats.least_is_least(index.shared, run.first, run.end)
  own = index.suffixes.find_where(at => at == run.start) else 0
  other = if own == run.first { run.end - 1 } else { run.first }
  if least_shared(index.shared, run.first, run.end) > run.length {
    occurs_across(index, run.length + 1, own, other)
    prove every rank in run.first..run.end {
      index.input.occurs_at(run.start, run.length + 1, index.suffixes[rank])
    } by {
      occurs_across(index, run.length + 1, own, rank)
    }
  } else if index.input.extends_right(run.start, run.length) {
    if own != run.first { occurs_across(index, run.length + 1, own, run.first) }
    if own != run.end - 1 { occurs_across(index, run.length + 1, own, run.end - 1) }
  }
}

proof fn last_change_is_last(words_before: [Int], first: Int, end: Int) {
  require 0 <= first, first + 1 < end <= words_before.size
  decreases end
  claim (last_change_before(words_before, end) <= first)
    == (words_before[first] >= 0
      and every rank in first..end { words_before[rank] == words_before[first] })

  if first + 2 < end { last_change_is_last(words_before, first, end - 1) }
}

proof fn occurs_a_word_earlier(index: Index, start: Int, length: Int, at: Int) {
  require index.is_right(), index.input.occurs_at(start, length, at)

  spec word = repeats.word_or_none(index.input.words, index.reach, start)
  claim index.input.occurs_at(start - 1, length + 1, at - 1)
    == (word >= 0 and word == repeats.word_or_none(index.input.words, index.reach, at))
}

pub proof fn run_extends_left(index: Index, run: Run) {
  require index.is_right(), run.is_in(index), run.first + 1 < run.end

  spec words_before = ranked(index).words_before
  claim index.input.extends_left(run.start, run.length)
    == (last_change_before(words_before, run.end) <= run.first)

  word = repeats.word_or_none(index.input.words, index.reach, run.start)
  run_has_the_occurrences(index, run)
  last_change_is_last(words_before, run.first, run.end)
  prove every rank in run.first..run.end {
    index.input.occurs_at(run.start - 1, run.length + 1, index.suffixes[rank] - 1)
      == (word >= 0 and words_before[rank] == word)
  } by {
    occurs_a_word_earlier(index, run.start, run.length, index.suffixes[rank])
  }
}
