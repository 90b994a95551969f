// What the pass over the sorted suffixes knows at each rank.

part of repeats

// The groups that both `rank` and the rank before it are in, from the outermost. `lengths` has the
// length of each one's phrase.
spec fn is_stack(shared: [u32], firsts: [u32], lengths: [Int], rank: Int) -> Bool {
  0 < lengths.size <= firsts.size
    and lengths[0] == 0
    and firsts[0] == 0
    and (every level in 1..lengths.size {
      level - 1 <= firsts[level] < rank < shared.size
        and shared[firsts[level]] == lengths[level - 1]
        and least_shared(shared, firsts[level], rank + 1) == lengths[level]
    })
    and every inner in 0..lengths.size {
      every outer in 0..inner {
        lengths[outer] < lengths[inner] and (outer == 0 or firsts[outer] < firsts[inner])
      }
    }
}

// Each level has the echoes before `end` that are in its group, and aren't in the next level's. For
// the top level, those are `inner`.
spec fn are_echoes(
  saga_by_rank: [Int],
  firsts: [u32],
  echoes: [u32],
  top: Int,
  end: Int,
  inner: Int,
) -> Bool {
  0 <= top < firsts.size and top < echoes.size and every level in 0..top + 1 {
    echoes[level]
        + (if level == top { inner } else { echo_count(saga_by_rank, firsts[level + 1], end) })
      == echo_count(saga_by_rank, firsts[level], end)
  }
}

spec fn are_latest(saga_by_rank: [Int], latest: [u32], end: Int) -> Bool {
  every saga, rank in latest {
    last_seen(saga_by_rank, saga, end) == if rank == never_seen { -1 } else { Int(rank) }
  }
}

spec fn is_word(word: u32?, or_none: Int) -> Bool {
  if word is some(number) { number == or_none } else { or_none == -1 }
}

spec fn end_of(row: Phrase) -> Int { row.first_suffix + row.occurrences }

// The pass is done with the groups that end before `end`, and those that end there and are longer
// than `length`.
spec fn is_passed(row: Phrase, end: Int, length: Int) -> Bool {
  end_of(row) < end or (end_of(row) == end and row.length > length)
}

spec fn has_rows(ranked: Ranked, offered: [Phrase], end: Int, length: Int) -> Bool {
  opaque

  offered.all_distinct(row => row)
    and (every row in offered { ranked.is_row(row) and is_passed(row, end, length) })
    and every row: Phrase {
      not ranked.is_row(row) or not is_passed(row, end, length) or offered.has(row)
    }
}

pub proof fn least_is_least(shared: [u32], first: Int, end: Int) {
  require 0 <= first, first + 1 < end <= shared.size
  decreases end
  claim every rank in first + 1..end { least_shared(shared, first, end) <= shared[rank] }
  claim any rank in first + 1..end { least_shared(shared, first, end) == shared[rank] }

  if first + 2 < end { least_is_least(shared, first, end - 1) }
}

// A group only ends at a suffix that shares less than its phrase.
proof fn next_rank_starts(ranked: Ranked, offered: [Phrase], rank: Int, length: Int) {
  require 0 <= rank < ranked.shared.size, length <= ranked.shared[rank]
  require has_rows(ranked, offered, rank, length)
  claim has_rows(ranked, offered, rank + 1, ranked.shared[rank])
}

// No other group ends with this one, and has a length between it and the one that encloses it.
proof fn group_ends(ranked: Ranked, offered: [Phrase], group: Phrase) {
  require ranked.is_group(group.first_suffix, end_of(group), group.length), ranked.describes(group)
  require group.length == least_shared(ranked.shared, group.first_suffix, end_of(group))
  require has_rows(ranked, offered, end_of(group), group.length)

  spec length = trimmed_length(ranked.words, ranked.choices.trim_words, group.start, group.length)
  spec row = Phrase { ..group, length: u32(length) }
  spec outer = ranked.shared[row.first_suffix]
  spec more = if ranked.is_row(row) { offered + [row] } else { offered }
  claim not offered.has(row), has_rows(ranked, more, end_of(row), outer)

  least_is_least(ranked.shared, row.first_suffix, end_of(row))
}
