// The order of a text's suffixes, and what their rises and valleys say about it.

part of induced_sort

spec fn rises_at(text: [u32], at: Int) -> Bool {
  decreases text.size - at

  0 <= at < text.size - 1
    and (text[at] < text[at + 1] or (text[at] == text[at + 1] and rises_at(text, at + 1)))
}

spec fn is_valley(text: [u32], at: Int) -> Bool {
  0 < at < text.size - 1 and rises_at(text, at) and not rises_at(text, at - 1)
}

// The first valley after `at`, or else the end of the text.
spec fn next_valley(text: [u32], at: Int) -> Int {
  require 0 <= at < text.size
  decreases text.size - at
  claim at < result <= text.size
  claim result == text.size or is_valley(text, result)

  if at + 1 == text.size or is_valley(text, at + 1) { at + 1 } else { next_valley(text, at + 1) }
}

// The symbols from `at` up to the next valley.
spec fn stretch_at(text: [u32], at: Int) -> [u32] {
  require 0 <= at < text.size

  text[at..next_valley(text, at)]
}

// Suffixes are of the same *kind* if they begin with the same symbol, and both fall or both rise.
spec fn kind(text: [u32], at: Int) -> Int {
  if 0 <= at < text.size { 2 * text[at] + Int(rises_at(text, at)) } else { -1 }
}

proof fn precedes_is_transitive(text: [u32], a: Int, b: Int, c: Int) {
  require precedes(text, a, b), precedes(text, b, c)
  decreases text.size - a
  claim precedes(text, a, c)

  if a < text.size and text[a] == text[b] and text[b] == text[c] {
    precedes_is_transitive(text, a + 1, b + 1, c + 1)
  }
}

proof fn lower_kind_precedes(text: [u32], a: Int, b: Int) {
  require 0 <= a <= text.size, 0 <= b < text.size, kind(text, a) < kind(text, b)
  decreases text.size - a
  claim precedes(text, a, b)

  if a < text.size and text[a] == text[b] { lower_kind_precedes(text, a + 1, b + 1) }
}

proof fn equal_stretches_are_skipped(text: [u32], a: Int, b: Int) {
  require 0 <= a < text.size, 0 <= b < text.size, stretch_at(text, a) == stretch_at(text, b)
  claim precedes(text, a, b) == precedes(text, next_valley(text, a), next_valley(text, b))
}
