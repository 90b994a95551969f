// Collects the phrases that sagas share, in one pass over the sorted suffixes.
//
// The suffixes that begin with a phrase are a run of neighbors. It's a *group* if they don't all go
// on with the same word. Groups nest, so the ones that the pass is inside form a stack, with the
// empty phrase at the bottom.
//
// To count a group's sagas, the pass counts its *echoes*: suffixes whose saga already has an
// earlier one in the group. Each is noted once, in the innermost group that has both, and handed
// outward as groups end (Hui, "Color Set Size Problem with Applications to String Matching").

import ./ranking { Offered, Phrase }

// How many suffixes ahead the pass asks for the memory that it will need.
const lookahead = 16

// No suffix has this rank.
const never_seen = u32.max_value()

// The phrase is no longer than what can be read from its start.
pub spec fn is_in_reach(phrase: Phrase, reach: [u32]) -> Bool {
  phrase.start < reach.size and 1 <= phrase.length <= reach[phrase.start]
}

// Offers `table` each phrase that's in two or more sagas and can't be extended in all its
// occurrences, and returns how many there are. `firsts`, `echoes` and `latest` are scratch space.
pub fn collect(
  words: [u32],
  saga_ends: [u32],
  reach: [u32],
  order: [u32],
  shared: [u32],
  edit table: [Phrase],
  edit offered: Offered,
  edit firsts: [u32],
  edit echoes: [u32],
  edit latest: [u32],
) -> Size {
  require reach.size == words.size, shared.size == order.size, latest.size == saga_ends.size
  require firsts.size >= order.size, echoes.size >= order.size
  proved require shared.is_empty() or shared[0] == 0
  proved require every rank in 1..order.size {
    order[rank] < reach.size and shared[rank] <= reach[order[rank]]
  }

  claim every row in table[..min(result, table.size)] { is_in_reach(row, reach) }

  if order.is_empty() { return 0 }

  // The stack has each group's first rank and its echoes. It needn't have their lengths, since a
  // group's first suffix shares exactly the enclosing group's phrase with the suffix before it.
  var top: Size = 0, top_length: u32 = 0
  firsts[0] = 0
  echoes[0] = 0

  // The last rank whose suffix doesn't come after the same word as its neighbor does.
  var last_change: Size = 0, previous_word: u32? = none

  var found: Size = 0
  latest.fill(never_seen)
  for rank, at in order {
    invariant rank == order.size or top_length == shared[rank]
    invariant is_nested(firsts, top, top_length, shared)

    if order.get(rank + lookahead) is some(soon) {
      words.prefetch(Int(soon) - 1)
      reach.prefetch(Int(soon) - 1)
    }

    word = word_before(words, reach, at)
    if word is none or word != previous_word { last_change = rank }
    previous_word = word

    saga = saga_ends.partition_point(end => end <= at)
    earlier = replace(edit latest[saga], u32(rank))
    if earlier != never_seen { echoes[innermost_with(firsts[..top + 1], earlier)] += 1 }

    // End the groups that the next suffix isn't in.
    next_length = if rank + 1 < shared.size { shared[rank + 1] } else { 0 }
    var first = u32(rank), inner_echoes: u32 = 0
    while top_length > next_length {
      invariant first < shared.size and top_length == shared[first] and top_length <= shared[rank]

      first = firsts[top]
      inner_echoes += echoes[top]
      occurrences = u32(rank + 1 - first)
      sagas = occurrences - inner_echoes
      if sagas >= 2 and last_change > first {
        phrase = Phrase { start: at, length: top_length, sagas, occurrences, first_suffix: first }
        ranking.offer(edit table, found, offered, phrase)
        offered = proof_only(offered + [phrase])
        found += 1
      }

      top -= 1
      top_length = shared[first]
    }

    if top_length < next_length {
      top += 1
      top_length = next_length
      firsts[top] = first
      echoes[top] = 0
    }

    echoes[top] += inner_echoes
  }

  found
}

// Each group on the stack has a longer phrase than the one that encloses it.
spec fn is_nested(firsts: [u32], top: Int, top_length: Int, shared: [u32]) -> Bool {
  0 <= top < firsts.size
    and (every level in 1..top + 1 { firsts[level] < shared.size })
    and (every level in 1..top { shared[firsts[level]] < shared[firsts[level + 1]] })
    and (top == 0 or shared[firsts[top]] < top_length)
}

// Returns none at the start of a passage, where a phrase can't be extended.
inline fn word_before(words: [u32], reach: [u32], at: u32) -> u32? {
  if at > 0 and reach[at - 1] > 1 { words[at - 1] } else { none }
}

// Returns the level of the innermost group on the stack that has an earlier rank in it.
inline fn innermost_with(firsts: [u32], rank: u32) -> Size {
  firsts.partition_point(first => first <= rank) - 1
}
