// Keeps the best phrases in a table of a fixed size.

import sorted

// A phrase that two or more sagas use.
pub data Phrase {
  // Where one of its occurrences starts in the word array.
  start: u32 = 0,
  // How many words it has.
  length: u32 = 0,
  // How many sagas use it.
  sagas: u32 = 0,
  // How often it occurs in all, counting occurrences that overlap.
  occurrences: u32 = 0,
  // Its occurrences start at the positions in `suffixes[first_suffix..first_suffix + occurrences]`.
  first_suffix: u32 = 0,
}

// Two phrases of the same length have different suffixes, so no two rows tie.
fn outranks(a: Phrase, b: Phrase) -> Bool {
  if a.length != b.length { return a.length > b.length }
  if a.sagas != b.sagas { return a.sagas > b.sagas }
  if a.occurrences != b.occurrences { return a.occurrences > b.occurrences }
  a.first_suffix < b.first_suffix
}

// Adds a phrase to a table that has been offered `offered` others. Once the table is full, it's a
// heap with its worst row first, and a better phrase takes that row's place.
pub fn offer(edit table: [Phrase], offered: Size, phrase: Phrase) {
  claim every row in table[..min(offered + 1, table.size)] {
    row == phrase or (old table)[..min(offered, table.size)].has(row)
  }

  if offered < table.size {
    table[offered] = phrase
    if offered + 1 == table.size {
      for row in reverse 0..table.size / 2 { sink(edit table, row) }
    }
  } else if table.size > 0 and outranks(phrase, table[0]) {
    table[0] = phrase
    sink(edit table, 0)
  }
}

// Moves a row down the heap until it's worse than its children.
fn sink(edit heap: [Phrase], from: Size) {
  claim is_permutation(heap, old heap)

  var row = from
  while 2 * row + 1 < heap.size {
    left = 2 * row + 1
    worse = if left + 1 < heap.size and outranks(heap[left], heap[left + 1]) {
      left + 1
    } else {
      left
    }

    if not outranks(heap[row], heap[worse]) { return }
    heap.swap(row, worse)
    row = worse
  }
}

// Puts the rows that were kept in order, with the best first, and returns how many there are.
pub fn finish(edit table: [Phrase], offered: Size) -> Size {
  claim result == min(offered, table.size)
  claim is_permutation(table[..result], (old table)[..result])

  rows = min(offered, table.size)
  sorted.sort_unstable(edit table[..rows], outranks)
  rows
}
