// Sorts a corpus's starting positions by the words that follow, and measures how much neighbors
// share. A *suffix* here is the words from a position to the end of its passage.

import sorted
import ./corpus
import ./induced_sort

// How many positions ahead a loop asks for the memory that it will need.
const lookahead = 16

// Fills `order` with the readable positions in the order of their suffixes, and then the unreadable
// ones. A suffix comes before any longer one that begins with it, and equal ones are in the order
// of their positions. The last three parameters are scratch space.
pub fn sort(
  words: [u32],
  reach: [u32],
  edit order: [u32],
  edit symbols: [u32],
  edit sizes: [u32],
  edit cursors: [u32],
) {
  require reach.size == words.size, order.size == words.size, symbols.size == words.size
  require sizes.size == words.size, cursors.size == words.size

  vocabulary = renumber(words, reach, edit symbols, edit sizes)
  alphabet = separate_passages(reach, edit symbols, edit sizes[..vocabulary])
  induced_sort.sort_suffixes(symbols, alphabet, edit order, edit sizes, edit cursors)
}

// Gives the readable words numbers that are in the same order as the caller's, and small enough to
// index a buffer. Returns a number above them all, which is at most `words.size`.
fn renumber(words: [u32], reach: [u32], edit small: [u32], edit spare: [u32]) -> Size {
  var vocabulary: Size = 0
  for at, word in words {
    if reach[at] > 0 { vocabulary = max(vocabulary, Int(word) + 1) }
  }

  if vocabulary <= words.size {
    small.copy_from(words)
    return vocabulary
  }

  spare.copy_from(words)
  sorted.sort_unstable(edit spare, (a, b) => a < b)
  var count: Size = 1
  for at in 1..spare.size {
    if spare[at] != spare[count - 1] {
      spare[count] = spare[at]
      count += 1
    }
  }

  for at, word in words {
    small[at] = u32(spare[..count].partition_point(other => other < word))
  }

  count
}

// Turns small word numbers into symbols that can be sorted as one text, and returns how many
// symbols there are. A passage's last word gets a symbol that's used nowhere else, just below that
// word's usual one, so no comparison goes past it. So the caller needn't reserve a word number as a
// separator. Unreadable words get the highest symbol.
fn separate_passages(reach: [u32], edit symbols: [u32], edit next_symbol: [u32]) -> Size {
  // Count the symbols that each word needs, and then turn each count into the first of them.
  next_symbol.fill(0)
  for at, word in symbols {
    if reach[at] > 1 { next_symbol[word] = 1 }
  }

  for at, word in symbols {
    if reach[at] == 1 { next_symbol[word] += 1 }
  }

  var total: u32 = 0
  for edit entry in next_symbol { total += replace(edit entry, total) }

  for at in 0..symbols.size {
    if reach[at] == 1 {
      word = symbols[at]
      symbols[at] = next_symbol[word]
      next_symbol[word] += 1
    }
  }

  var has_unreadable = false
  for at in 0..symbols.size {
    if reach[at] > 1 {
      symbols[at] = next_symbol[symbols[at]]
    } else if reach[at] == 0 {
      symbols[at] = total
      has_unreadable = true
    }
  }

  Int(total) + Int(has_unreadable)
}

// Sets `shared[rank]` to the number of words that the suffix at `order[rank]` has in common with
// the one before it, or 0 for the first. `order` has just the readable positions, sorted.
// `by_position` is scratch space.
pub fn measure_shared(
  words: [u32],
  reach: [u32],
  order: [u32],
  edit shared: [u32],
  edit by_position: [u32],
) {
  require reach.size == words.size, by_position.size == words.size, shared.size == order.size
  proved require corpus.counts_down(reach)
  claim every rank in 1..order.size {
    order[rank] < reach.size and shared[rank] <= reach[order[rank]]
  }

  claim shared.is_empty() or shared[0] == 0

  no_neighbor = u32(words.size)
  by_position.fill(no_neighbor)
  for rank in 1..order.size { by_position[order[rank]] = order[rank - 1] }

  // Each entry changes from a neighbor to a length. A suffix shares at most one word fewer than the
  // one that starts a word earlier, so going through the text in order takes linear time.
  var length: Size = 0
  for at in 0..words.size {
    invariant if at == 0 { length == 0 } else { length <= reach[at - 1] }

    if by_position.get(at + lookahead) is some(soon) {
      words.prefetch(soon)
      reach.prefetch(soon)
    }

    neighbor = by_position[at]
    if neighbor == no_neighbor {
      length = 0
    } else {
      limit = min(reach[at], reach[neighbor])
      length = max(length - 1, 0)
      while length < limit and words[at + length] == words[neighbor + length] { length += 1 }
    }

    by_position[at] = u32(length)
  }

  for rank, at in order {
    shared[rank] = if rank == 0 { 0 } else { by_position[at] }
  }
}
