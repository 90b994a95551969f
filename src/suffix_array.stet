// Sorts a corpus's starting positions by the words that follow, and measures how much neighbors
// share. A *suffix* here is the words from a position to the end of its passage.

part proofs/symbols, proofs/neighbors

import sorted
import ./corpus
import ./induced_sort
import ./insertion
import ./proofs/counting { lists }

// How many positions ahead a loop asks for the memory that it will need.
const lookahead = 16

// Both positions are readable, and the suffix at `a` sorts before the one at `b`.
pub spec fn comes_before(words: [u32], reach: [u32], a: Int, b: Int) -> Bool {
  require reach.size == words.size
  decreases words.size - a

  if not (0 <= a < words.size and 0 <= b < words.size and reach[a] > 0 and reach[b] > 0) {
    return false
  }

  if words[a] != words[b] { return words[a] < words[b] }
  if reach[a] == 1 { return reach[b] > 1 or a < b }
  reach[b] > 1 and comes_before(words, reach, a + 1, b + 1)
}

// `suffixes` has all the readable positions and no others, in the order of their suffixes.
pub spec fn is_suffix_array(words: [u32], reach: [u32], suffixes: [u32]) -> Bool {
  reach.size == words.size
    and corpus.counts_down(reach)
    and (every at in suffixes { at < words.size and reach[at] > 0 })
    and (every at in 0..words.size { reach[at] == 0 or lists(suffixes, at) })
    and every later in 0..suffixes.size {
      every earlier in 0..later {
        comes_before(words, reach, suffixes[earlier], suffixes[later])
      }
    }
}

// How many words the suffixes at `a` and `b` begin with in common.
pub spec fn common(words: [u32], reach: [u32], a: Int, b: Int) -> Int {
  require reach.size == words.size
  decreases words.size - a
  claim result >= 0

  if not (0 <= a < words.size and 0 <= b < words.size) { return 0 }
  if reach[a] == 0 or reach[b] == 0 or words[a] != words[b] { return 0 }
  if reach[a] == 1 or reach[b] == 1 { 1 } else { 1 + common(words, reach, a + 1, b + 1) }
}

// `suffixes` is the suffix array, and `shared` has what each suffix shares with the one before it.
pub spec fn is_sorted_and_measured(
  words: [u32],
  reach: [u32],
  suffixes: [u32],
  shared: [u32],
) -> Bool {
  is_suffix_array(words, reach, suffixes)
    and shared.size == suffixes.size
    and every rank, length in shared {
      length == if rank == 0 { 0 } else { common(words, reach, suffixes[rank - 1], suffixes[rank]) }
    }
}

// Fills `suffixes` with the readable positions in the order of their suffixes, and then the
// unreadable ones. A suffix comes before any longer one that begins with it, and equal ones are in
// the order of their positions. The last three parameters are scratch space.
pub fn sort(
  words: [u32],
  reach: [u32],
  edit suffixes: [u32],
  edit symbols: [u32],
  edit sizes: [u32],
  edit cursors: [u32],
) {
  require reach.size == words.size, suffixes.size == words.size, symbols.size == words.size
  require sizes.size == words.size, cursors.size == words.size
  proved require words.size <= corpus.max_words, corpus.counts_down(reach)
  claim never panics except ["deep recursion"]
  claim is_suffix_array(words, reach, suffixes[..corpus.readable_before(reach, reach.size)])

  vocabulary = renumber(words, reach, edit symbols, edit sizes)
  alphabet = separate_passages(reach, edit symbols, edit sizes[..vocabulary])
  induced_sort.sort_suffixes(symbols, alphabet, edit suffixes, edit sizes, edit cursors)
  proof readable_come_first(words, reach, symbols, suffixes)
}

// Gives the readable words numbers that are in the same order as the caller's, and small enough to
// index a buffer. Returns a number above them all, which is at most `words.size`.
fn renumber(words: [u32], reach: [u32], edit small: [u32], edit spare: [u32]) -> Size {
  proved require words.size <= corpus.max_words
  proved require reach.size == words.size, small.size == words.size, spare.size == words.size
  claim never panics
  claim result <= words.size, are_renumbered(words, reach, small, result)

  var vocabulary: Size = 0
  for at, word in words {
    invariant every done in 0..at { reach[done] == 0 or words[done] < vocabulary }
    invariant at > 0 or vocabulary == 0

    if reach[at] > 0 { vocabulary = max(vocabulary, Int(word) + 1) }
  }

  if vocabulary <= words.size {
    small.copy_from(words)
    return vocabulary
  }

  spare.copy_from(words)
  sorted.sort_unstable(edit spare, (a, b) => a < b)
  prove every word in words { spare.has(word) }
  insertion.sort(edit spare, (a, b) => a < b)
  prove every word in words { spare.has(word) }
  count = drop_repeats(edit spare)
  for at, word in words {
    invariant every done in 0..at { small[done] < count and spare[small[done]] == words[done] }

    prove spare[..count].has(word)
    small[at] = u32(spare[..count].partition_point(other => other < word))
  }

  count
}

// Moves one of each number in a sorted list to its front, and returns how many there are.
fn drop_repeats(edit numbers: [u32]) -> Size {
  proved require numbers.size > 0
  proved require every later in 0..numbers.size {
    every earlier in 0..later { numbers[earlier] <= numbers[later] }
  }

  claim never panics
  claim result <= numbers.size, every number in old numbers { numbers[..result].has(number) }
  claim every later in 0..result {
    every earlier in 0..later { numbers[earlier] < numbers[later] }
  }

  var count: Size = 1
  for at in 1..numbers.size {
    if numbers[at] != numbers[count - 1] {
      numbers[count] = numbers[at]
      count += 1
    }
  }

  count
}

// Turns small word numbers into symbols that can be sorted as one text, and returns how many
// symbols there are. A passage's last word gets a symbol that's used nowhere else, just below that
// word's usual one, so no comparison goes past it. So the caller needn't reserve a word number as a
// separator. Unreadable words get the highest symbol.
fn separate_passages(reach: [u32], edit symbols: [u32], edit next_symbol: [u32]) -> Size {
  proved require reach.size == symbols.size <= corpus.max_words
  proved require every at, word in symbols { reach[at] == 0 or word < next_symbol.size }
  claim never panics
  claim are_symbols(old symbols, reach, symbols)
  claim result <= symbols.size, every symbol in symbols { symbol < result }

  // Count the symbols that each word needs, and then turn each count into the first of them.
  count_needed_symbols(symbols, reach, edit next_symbol)
  spec words = symbols
  spec counts = next_symbol
  total = add_up(edit next_symbol)
  prove every at in 0..words.size {
    reach[at] == 0 or symbol_at(words, reach, counts, at) < total
  } by {
    symbol_is_its_words(words, reach, counts, at)
  }

  for at in 0..symbols.size {
    invariant every word in 0..counts.size {
      next_symbol[word] == first_symbol(counts, word) + endings(words, reach, word, at)
    }

    invariant every other, symbol in symbols {
      is_done = other < at and reach[other] == 1
      symbol == if is_done { symbol_at(words, reach, counts, other) } else { words[other] }
    }

    if reach[at] == 1 {
      word = symbols[at]
      symbols[at] = next_symbol[word]
      next_symbol[word] += 1
    }
  }

  var has_unreadable = false
  for at in 0..symbols.size {
    invariant has_unreadable == (corpus.readable_before(reach, at) < at)
    invariant has_unreadable or every done in 0..at { reach[done] > 0 }

    if reach[at] > 1 {
      symbols[at] = next_symbol[symbols[at]]
    } else if reach[at] == 0 {
      symbols[at] = total
      has_unreadable = true
    }
  }

  proof symbols_are_separated(words, reach, counts, symbols)
  Int(total) + Int(has_unreadable)
}

fn count_needed_symbols(words: [u32], reach: [u32], edit counts: [u32]) {
  proved require reach.size == words.size <= corpus.max_words
  proved require every at, word in words { reach[at] == 0 or word < counts.size }
  claim never panics
  claim are_enough(words, reach, counts), counts.sum() <= corpus.readable_before(reach, reach.size)

  counts.fill(0)
  spec var inner_words = 0
  for at, word in words {
    invariant inner_words == corpus.readable_before(reach, at) - reach[..at].count_of(1)
    invariant counts.sum() <= inner_words, every count in counts { count <= 1 }
    invariant every done in 0..at { reach[done] <= 1 or counts[words[done]] == 1 }

    if reach[at] > 1 { counts[word] = 1 }
    spec inner_words += Int(reach[at] > 1)
  }

  spec usual = counts
  for at, word in words {
    invariant counts.sum() <= inner_words + reach[..at].count_of(1)
    invariant every other, count in counts {
      count == usual[other] + endings(words, reach, other, at)
    }

    if reach[at] == 1 { counts[word] += 1 }
  }
}

// Replaces each count with the sum of those before it, and returns the sum of them all.
fn add_up(edit counts: [u32]) -> u32 {
  proved require counts.sum() <= corpus.max_words
  claim never panics
  claim every word, first in counts { first == first_symbol(old counts, word) }
  claim result == first_symbol(old counts, counts.size) == (old counts).sum()

  proof first_symbol_is_sum(counts, counts.size)
  var total: u32 = 0
  for word in 0..counts.size {
    invariant total == first_symbol(old counts, word)

    total += replace(edit counts[word], total)
  }

  total
}

// Sets `shared[rank]` to the number of words that the suffix at `suffixes[rank]` has in common with
// the one before it, or 0 for the first. `suffixes` has just the readable positions, sorted.
// `by_position` is scratch space.
pub fn measure_shared(
  words: [u32],
  reach: [u32],
  suffixes: [u32],
  edit shared: [u32],
  edit by_position: [u32],
) {
  require reach.size == words.size, by_position.size == words.size, shared.size == suffixes.size
  proved require words.size <= corpus.max_words, is_suffix_array(words, reach, suffixes)
  claim never panics
  claim is_sorted_and_measured(words, reach, suffixes, shared)

  no_neighbor = u32(words.size)
  by_position.fill(no_neighbor)
  proof suffix_array_has_no_repeats(words, reach, suffixes)
  for rank in 1..suffixes.size {
    invariant every at, neighbor in by_position {
      neighbor == no_neighbor or comes_before(words, reach, neighbor, at)
    }

    by_position[suffixes[rank]] = suffixes[rank - 1]
  }

  spec neighbors = by_position
  proof neighbors_share_most(words, reach, suffixes, neighbors)

  // Each entry changes from a neighbor to a length. A suffix shares at most one word fewer than the
  // one that starts a word earlier, so going through the text in order takes linear time.
  var length: Size = 0
  for at in 0..words.size {
    // `length` is what the suffix before `at` shares with its neighbor.
    invariant length == if at == 0 { 0 } else { common(words, reach, neighbors[at - 1], at - 1) }

    // The entries before `at` are exact lengths, and the rest are still neighbors.
    invariant every other, entry in by_position {
      is_done = other < at
      entry
        == if is_done { common(words, reach, neighbors[other], other) } else { neighbors[other] }
    }

    if by_position.get(at + lookahead) is some(soon) {
      words.prefetch(soon)
      reach.prefetch(soon)
    }

    neighbor = by_position[at]
    if neighbor == no_neighbor {
      length = 0
    } else {
      length = extend_match(words, reach, neighbor, at, max(length - 1, 0))
    }

    by_position[at] = u32(length)
  }

  for rank, at in suffixes {
    shared[rank] = if rank == 0 { 0 } else { by_position[at] }
  }
}

// Returns how many words two suffixes share, given that it's at least `known`.
inline fn extend_match(words: [u32], reach: [u32], a: Size, b: Size, known: Size) -> Size {
  proved require reach.size == words.size, corpus.counts_down(reach), a < words.size, b < words.size
  proved require known <= common(words, reach, a, b)
  claim never panics
  claim result == common(words, reach, a, b) <= reach[a]

  proof common_is_exact(words, reach, a, b)
  limit = min(reach[a], reach[b])
  var length = known
  while length < limit and words[a + length] == words[b + length] { length += 1 }

  length
}
