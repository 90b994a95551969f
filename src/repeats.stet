// Collects the phrases that sagas share, in one pass over the sorted suffixes.
//
// The suffixes that begin with a phrase are a run of neighbors. It's a *group* if they don't all go
// on with the same word. Groups nest, so the ones that the pass is inside form a stack, with the
// empty phrase at the bottom.
//
// To count a group's sagas, the pass counts its *echoes*: suffixes whose saga already has an
// earlier one in the group. Each is noted once, in the innermost group that has both, and handed
// outward as groups end (Hui, "Color Set Size Problem with Applications to String Matching").
//
// Trimming needs no second count. While a group's trimmed phrase is longer than the enclosing
// group's phrase, it has just the same suffixes. Once it isn't, the enclosing group's phrase trims
// to the same words, and is found whenever this one is, so the row is left to that group.

part proofs/groups

import ./choices { Choices }
import ./corpus
import ./ranking { Offered, Phrase }

// How many suffixes ahead the pass asks for the memory that it will need.
const lookahead = 16

// No suffix has this rank.
const never_seen = u32.max_value()

// What the pass reads of the suffix at each rank. One with no word before it has -1 for that.
pub spec data Ranked {
  words: [u32],
  suffixes: [u32],
  shared: [u32],
  saga_by_rank: [Int],
  words_before: [Int],
  choices: Choices,
}

pub spec fn manuscript_at(manuscript_ends: [u32], at: Int) -> Int {
  manuscript_ends.find_where(end => at < end) else manuscript_ends.size
}

pub spec fn saga_at(manuscript_ends: [u32], choices: Choices, at: Int) -> Int {
  manuscript = manuscript_at(manuscript_ends, at)
  numbers = choices.saga_numbers else return manuscript
  if manuscript < numbers.size { numbers[manuscript] } else { -1 }
}

pub spec fn word_or_none(words: [u32], reach: [u32], at: Int) -> Int {
  if 0 < at <= min(words.size, reach.size) and reach[at - 1] > 1 { words[at - 1] } else { -1 }
}

pub spec fn Ranked.of(
  words: [u32],
  manuscript_ends: [u32],
  choices: Choices,
  reach: [u32],
  suffixes: [u32],
  shared: [u32],
) -> Ranked {
  saga_by_rank = suffixes.map(at => saga_at(manuscript_ends, choices, at))
  Ranked {
    words,
    suffixes,
    shared,
    saga_by_rank,
    words_before: suffixes.map(at => word_or_none(words, reach, at)),
    choices,
  }
}

// The fewest words that two neighbors share, among the ranks from `first` up to `end`.
pub spec fn least_shared(shared: [u32], first: Int, end: Int) -> Int {
  decreases end
  claim result >= 0
  claim not (0 < end <= shared.size) or result <= shared[end - 1]

  if not (0 < end <= shared.size) { return 0 }
  if end <= first + 2 {
    shared[end - 1]
  } else {
    min(least_shared(shared, first, end - 1), shared[end - 1])
  }
}

// The last rank before `end` that's in this saga, or -1.
pub spec fn last_seen(saga_by_rank: [Int], saga: Int, end: Int) -> Int {
  decreases end
  claim -1 <= result < max(end, 0)

  if not (0 < end <= saga_by_rank.size) { return -1 }
  if saga_by_rank[end - 1] == saga { end - 1 } else { last_seen(saga_by_rank, saga, end - 1) }
}

pub spec fn echo_count(saga_by_rank: [Int], first: Int, end: Int) -> Int {
  decreases end
  claim 0 <= result <= max(end - first - 1, 0)

  if not (0 <= first < end <= saga_by_rank.size) { return 0 }
  echo_count(saga_by_rank, first, end - 1)
    + Int(last_seen(saga_by_rank, saga_by_rank[end - 1], end - 1) >= first)
}

// The last rank before `end` whose suffix doesn't come after the same word as its neighbor does.
pub spec fn last_change_before(words_before: [Int], end: Int) -> Int {
  decreases end
  claim 0 <= result < max(end, 1)

  if not (1 < end <= words_before.size) { return 0 }
  is_same = words_before[end - 1] == words_before[end - 2] and words_before[end - 1] >= 0
  if is_same { last_change_before(words_before, end - 1) } else { end - 1 }
}

// How many of the `whole` words at `start` are left, once the listed ones come off their end.
pub spec fn trimmed_length(words: [u32], listed: [u32], start: Int, whole: Int) -> Int {
  decreases whole
  claim 0 <= result <= max(whole, 0)

  if not (0 <= start < start + whole <= words.size) { return 0 }
  if listed.has(words[start + whole - 1]) {
    trimmed_length(words, listed, start, whole - 1)
  } else {
    whole
  }
}

// The ranks are a group's, and no other suffix shares the first `length` words of its phrase.
pub spec fn Ranked.is_group(self, first: Int, end: Int, length: Int) -> Bool {
  0 <= first
    and first + 1 < end <= @shared.size
    and length <= least_shared(@shared, first, end)
    and @shared[first] < length
    and (end == @shared.size or @shared[end] < length)
}

pub spec fn Ranked.describes(self, row: Phrase) -> Bool {
  end = row.first_suffix + row.occurrences
  0 < end <= @suffixes.size
    and row.start == @suffixes[end - 1]
    and row.sagas == row.occurrences - echo_count(@saga_by_rank, row.first_suffix, end)
}

// The row is for a group's trimmed phrase, which meets the limits, and doesn't always come after
// the same word.
pub spec fn Ranked.is_row(self, row: Phrase) -> Bool {
  opaque

  end = row.first_suffix + row.occurrences
  whole = least_shared(@shared, row.first_suffix, end)
  @is_group(row.first_suffix, end, row.length)
    and row.length == trimmed_length(@words, @choices.trim_words, row.start, whole)
    and @describes(row)
    and @choices.allow(row.length, row.sagas)
    and last_change_before(@words_before, end) > row.first_suffix
}

pub spec fn Ranked.are_the_rows(self, rows: [Phrase]) -> Bool {
  rows.all_distinct(row => row)
    and (every row in rows { @is_row(row) })
    and every row: Phrase { not @is_row(row) or rows.has(row) }
}

// Trims each phrase that can't be extended in all its occurrences, offers `table` those that then
// meet the limits, and returns how many there are. `firsts`, `echoes` and `latest` are scratch
// space.
pub fn collect(
  words: [u32],
  manuscript_ends: [u32],
  choices: Choices,
  reach: [u32],
  suffixes: [u32],
  shared: [u32],
  edit table: [Phrase],
  edit offered: Offered,
  edit firsts: [u32],
  edit echoes: [u32],
  edit latest: [u32],
) -> Size {
  require reach.size == words.size,
    shared.size == suffixes.size,
    latest.size == manuscript_ends.size
  require firsts.size >= suffixes.size, echoes.size >= suffixes.size
  proved require corpus.is_well_formed(words.size, manuscript_ends, []), offered.size == 0
  proved require choices.are_valid(manuscript_ends.size)
  proved require suffixes.size <= words.size, every at in suffixes { at < words.size }
  proved require shared.is_empty() or shared[0] == 0
  proved require every rank, at in suffixes { at + shared[rank] <= words.size }
  spec ranked = Ranked.of(words, manuscript_ends, choices, reach, suffixes, shared)
  claim never panics
  claim ranked.are_the_rows(offered), result == offered.size <= suffixes.size
  claim ranking.is_keeping(choices.order, table, offered)

  if suffixes.is_empty() { return 0 }

  // The stack has each group's first rank and its echoes. It needn't have their lengths, since a
  // group's first suffix shares exactly the enclosing group's phrase with the suffix before it.
  var top: Size = 0, top_length: u32 = 0
  spec var lengths: [Int] = [0]
  firsts[0] = 0
  echoes[0] = 0

  // The last rank whose suffix doesn't come after the same word as its neighbor does.
  var last_change: Size = 0, previous_word: u32? = none

  var found: Size = 0
  latest.fill(never_seen)
  for rank, at in suffixes {
    invariant lengths.size == top + 1, top_length == lengths[top] == (shared.get(rank) else 0)
    invariant is_stack(shared, firsts, lengths, rank)
    invariant last_change == last_change_before(ranked.words_before, rank)
    invariant rank == 0 or is_word(previous_word, ranked.words_before[rank - 1])
    invariant found == offered.size,
      found + top <= rank,
      ranking.is_keeping(choices.order, table, offered)
    invariant has_rows(ranked, offered, rank, top_length)

    // The stack has the echoes so far, and `latest` has each saga's last rank.
    invariant are_echoes(ranked.saga_by_rank, firsts, echoes, top, rank, 0),
      are_latest(ranked.saga_by_rank, latest, rank)

    if suffixes.get(rank + lookahead) is some(soon) {
      words.prefetch(Int(soon) - 1)
      reach.prefetch(Int(soon) - 1)
    }

    word = word_before(words, reach, at)
    if word is none or word != previous_word { last_change = rank }
    previous_word = word
    prove last_change == last_change_before(ranked.words_before, rank + 1)

    saga = find_saga(manuscript_ends, choices, at)
    note_echo(
      proof_only(ranked.saga_by_rank),
      rank,
      saga,
      firsts[..top + 1],
      edit echoes,
      edit latest,
    )

    // End the groups that the next suffix isn't in.
    next_length = if rank + 1 < shared.size { shared[rank + 1] } else { 0 }
    var first = u32(rank), inner_echoes: u32 = 0
    proof next_rank_starts(ranked, offered, rank, top_length)
    while top_length > next_length {
      invariant lengths.size == top + 1, first <= rank, top_length == lengths[top] == shared[first]
      invariant is_stack(shared, firsts, lengths, rank), top == 0 or firsts[top] < first
      invariant first == rank or least_shared(shared, first, rank + 1) > next_length
      invariant inner_echoes == echo_count(ranked.saga_by_rank, first, rank + 1)
      invariant are_echoes(ranked.saga_by_rank, firsts, echoes, top, rank + 1, inner_echoes)
      invariant has_rows(ranked, offered, rank + 1, top_length)

      first = firsts[top]
      inner_echoes += echoes[top]
      occurrences = u32(rank + 1 - first)
      sagas = occurrences - inner_echoes
      spec group = Phrase { start: at, length: top_length, sagas, occurrences, first_suffix: first }
      proof group_ends(ranked, offered, group)

      if sagas >= choices.least_sagas and last_change > first {
        length = if choices.trim_words.is_empty() {
          top_length
        } else {
          trim(words, choices.trim_words, at, top_length, max(shared[first], next_length))
        }

        if choices.allow(length, sagas) {
          phrase = Phrase { start: at, length, sagas, occurrences, first_suffix: first }
          ranking.offer(choices.order, edit table, found, offered, phrase)
          offered = proof_only(offered + [phrase])
          found += 1
        }
      }

      spec lengths = lengths[..top]
      top -= 1
      top_length = shared[first]
    }

    if top_length < next_length {
      top += 1
      top_length = next_length
      spec lengths = lengths + [next_length]
      firsts[top] = first
      echoes[top] = 0
    }

    echoes[top] += inner_echoes
  }

  found
}

// Returns how many of a group's words are left once the listed ones come off their end, or 0 if the
// row is left to the enclosing group. It doesn't read that group's words, or else the groups that
// nest in a long run of listed words would each read it all.
fn trim(words: [u32], listed: [u32], start: u32, whole: u32, enclosing_length: u32) -> u32 {
  proved require start + whole <= words.size <= corpus.max_words, enclosing_length <= whole
  spec length = trimmed_length(words, listed, start, whole)
  claim never panics
  claim result == if length > enclosing_length { length } else { 0 }

  for offset in reverse enclosing_length..whole {
    if not listed.has(words[start + offset]) { return offset + 1 }
  }

  0
}

// Returns none at the start of a passage, where a phrase can't be extended.
inline fn word_before(words: [u32], reach: [u32], at: u32) -> u32? {
  if at > 0 and reach[at - 1] > 1 { words[at - 1] } else { none }
}

inline fn find_saga(manuscript_ends: [u32], choices: Choices, at: u32) -> Size {
  proved require choices.are_valid(manuscript_ends.size)
  proved require any end in manuscript_ends { at < end }
  proved require every later in 0..manuscript_ends.size {
    every earlier in 0..later { manuscript_ends[earlier] <= manuscript_ends[later] }
  }

  claim result == saga_at(manuscript_ends, choices, at) < manuscript_ends.size

  manuscript = manuscript_ends.partition_point(end => end <= at)
  if choices.saga_numbers is some(numbers) { numbers[manuscript] } else { manuscript }
}

// If the suffix's saga has been seen before, notes an echo in the innermost group that has both.
// `firsts` is the stack.
inline fn note_echo(
  saga_by_rank: ProofOnly<List<Int>>,
  rank: Size,
  saga: Size,
  firsts: [u32],
  edit echoes: [u32],
  edit latest: [u32],
) {
  proved require rank < saga_by_rank.size <= corpus.max_words,
    saga == saga_by_rank[rank] < latest.size
  proved require are_latest(saga_by_rank, latest, rank)
  proved require are_echoes(saga_by_rank, firsts, echoes, firsts.size - 1, rank, 0), firsts[0] == 0
  proved require every inner in 0..firsts.size {
    every outer in 0..inner { firsts[outer] <= firsts[inner] }
  }

  claim never panics
  claim are_latest(saga_by_rank, latest, rank + 1)
  claim are_echoes(saga_by_rank, firsts, echoes, firsts.size - 1, rank + 1, 0)

  earlier = replace(edit latest[saga], u32(rank))
  if earlier != never_seen {
    echoes[firsts.partition_point(first => first <= earlier) - 1] += 1
  }
}
