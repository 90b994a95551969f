// Keeps the best phrases in a table of a fixed size.

import sorted
import ./choices { Order }
import ./insertion

// A phrase that two or more sagas use.
pub data Phrase {
  // Where one of its occurrences starts in the word array.
  start: u32 = 0,
  // How many words it has.
  length: u32 = 0,
  // How many sagas use it.
  sagas: u32 = 0,
  // How often it occurs in all, counting occurrences that overlap.
  occurrences: u32 = 0,
  // Its occurrences start at the positions in `suffixes[first_suffix..first_suffix + occurrences]`.
  first_suffix: u32 = 0,
}

// The phrases that a table has been offered. Only proofs have this list, so it takes no memory.
pub type Offered = ProofOnly<List<Phrase>>

// The order of the table. It's written apart from `outranks`, so that a slip in one is caught.
pub spec fn is_better_row(order: Order, a: Phrase, b: Phrase) -> Bool {
  match order {
    :by_length => (a.length, a.sagas, a.occurrences, b.first_suffix)
      > (b.length, b.sagas, b.occurrences, a.first_suffix)
    :by_sagas => (a.sagas, a.length, a.occurrences, b.first_suffix)
      > (b.sagas, b.length, b.occurrences, a.first_suffix)
  }
}

// Two phrases of the same length have different suffixes, so no two rows tie.
//
// The library's proof of `sort_unstable` is made again for this comparison, and a harmless rewrite
// can lose it, which only `stet prove --thorough` shows. A claim here loses it too, so the callers'
// claims check the comparison instead.
fn outranks(order: Order, a: Phrase, b: Phrase) -> Bool {
  match order {
    :by_length => outranks_by_length(a, b)
    :by_sagas => outranks_by_sagas(a, b)
  }
}

fn outranks_by_length(a: Phrase, b: Phrase) -> Bool {
  if a.length != b.length { return a.length > b.length }
  if a.sagas != b.sagas { return a.sagas > b.sagas }
  if a.occurrences != b.occurrences { return a.occurrences > b.occurrences }
  a.first_suffix < b.first_suffix
}

fn outranks_by_sagas(a: Phrase, b: Phrase) -> Bool {
  if a.sagas != b.sagas { return a.sagas > b.sagas }
  if a.length != b.length { return a.length > b.length }
  if a.occurrences != b.occurrences { return a.occurrences > b.occurrences }
  a.first_suffix < b.first_suffix
}

// `rows` has some of the phrases, with none twice, and no phrase that's left out ranks above a row.
pub spec fn are_best_of(order: Order, rows: [Phrase], phrases: [Phrase]) -> Bool {
  rows.all_distinct(row => row)
    and (every row in rows { phrases.has(row) })
    and every phrase in phrases {
      rows.has(phrase)
        or (rows.size < phrases.size and rows.all(row => not is_better_row(order, phrase, row)))
    }
}

// The table has as many of the best phrases as fit. Once it's full, it's a heap.
pub spec fn is_keeping(order: Order, table: [Phrase], offered: [Phrase]) -> Bool {
  opaque

  are_best_of(order, table[..min(offered.size, table.size)], offered)
    and (offered.size < table.size or is_heap_from(order, table, 0))
}

// No row from `first` on ranks above its children.
spec fn is_heap_from(order: Order, heap: [Phrase], first: Int) -> Bool {
  every child in 1..heap.size {
    (child - 1) / 2 < first or not is_better_row(order, heap[(child - 1) / 2], heap[child])
  }
}

// Adds a phrase to a table that has been offered `count` others. Once the table is full, it's a
// heap with its worst row first, and a better phrase takes that row's place.
pub fn offer(order: Order, edit table: [Phrase], count: Size, offered: Offered, phrase: Phrase) {
  proved require offered.size == count, is_keeping(order, table, offered), not offered.has(phrase)
  claim never panics
  claim is_keeping(order, table, offered + [phrase])

  if count < table.size {
    table[count] = phrase
    if count + 1 == table.size {
      spec filled = table
      for row in reverse 0..table.size / 2 { sink(order, edit table, row) }

      proof best_in_any_order(order, filled, table, offered + [phrase])
    }
  } else if table.size > 0 {
    prove every row in 0..table.size { not is_better_row(order, table[0], table[row]) } by {
      first_is_worst(order, table, row)
    }

    if outranks(order, phrase, table[0]) {
      table[0] = phrase
      proof worst_is_replaced(order, old table, offered, phrase)
      sink(order, edit table, 0)
    }
  }
}

// Moves a row down the heap until it's worse than its children.
fn sink(order: Order, edit heap: [Phrase], from: Size) {
  proved require is_heap_from(order, heap, from + 1)
  claim never panics
  claim is_permutation(heap, old heap), is_heap_from(order, heap, from)

  var row = from
  while 2 * row + 1 < heap.size {
    // Only the sinking row can be out of place, and its children are no worse than its parent.
    invariant every child in 1..heap.size {
      parent = (child - 1) / 2
      if parent == row {
        row == from or not is_better_row(order, heap[(row - 1) / 2], heap[child])
      } else {
        parent < from or not is_better_row(order, heap[parent], heap[child])
      }
    }

    left = 2 * row + 1
    worse = if left + 1 < heap.size and outranks(order, heap[left], heap[left + 1]) {
      left + 1
    } else {
      left
    }

    if not outranks(order, heap[row], heap[worse]) { return }
    heap.swap(row, worse)
    row = worse
  }
}

// Puts the rows that were kept in order, with the best first, and returns how many there are.
pub fn finish(order: Order, edit table: [Phrase], count: Size, offered: Offered) -> Size {
  proved require offered.size == count, is_keeping(order, table, offered)
  claim never panics
  claim result == min(count, table.size), are_best_of(order, table[..result], offered)
  claim every later in 0..result {
    every earlier in 0..later { not is_better_row(order, table[later], table[earlier]) }
  }

  rows = min(count, table.size)
  presort(order, edit table[..rows])
  spec presorted = table[..rows]
  proof best_in_any_order(order, (old table)[..rows], presorted, offered)
  insertion.sort(edit table[..rows], (a, b) => outranks(order, a, b))
  rows
}

fn presort(order: Order, edit rows: [Phrase]) {
  claim never panics
  claim is_permutation(rows, old rows)

  sorted.sort_unstable(edit rows, (a, b) => outranks(order, a, b))
}

proof fn first_is_worst(order: Order, heap: [Phrase], row: Int) {
  require is_heap_from(order, heap, 0), 0 <= row < heap.size
  decreases row
  claim not is_better_row(order, heap[0], heap[row])

  if row > 0 { first_is_worst(order, heap, (row - 1) / 2) }
}

proof fn worst_is_replaced(order: Order, rows: [Phrase], offered: [Phrase], phrase: Phrase) {
  require are_best_of(order, rows, offered), 0 < rows.size <= offered.size, not offered.has(phrase)
  require is_better_row(order, phrase, rows[0]),
    every row in rows { not is_better_row(order, rows[0], row) }
  claim are_best_of(order, rows.with_item_at(0, phrase), offered + [phrase])
}

proof fn best_in_any_order(order: Order, rows: [Phrase], reordered: [Phrase], offered: [Phrase]) {
  require are_best_of(order, rows, offered), is_permutation(reordered, rows)
  claim are_best_of(order, reordered, offered)
}
