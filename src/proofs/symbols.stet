// Why sorting the symbols as one text sorts the suffixes of the passages.

part of suffix_array

// The small numbers of the readable words are below `limit`, and compare as the words do.
spec fn are_renumbered(words: [u32], reach: [u32], small: [u32], limit: Int) -> Bool {
  reach.size == words.size
    and small.size == words.size
    and (every at in 0..words.size { reach[at] == 0 or small[at] < limit })
    and every a in 0..words.size {
      every b in 0..words.size {
        reach[a] == 0 or reach[b] == 0 or (small[a] < small[b]) == (words[a] < words[b])
      }
    }
}

// How many of the passages that end before `end` have this last word.
spec fn endings(words: [u32], reach: [u32], word: Int, end: Int) -> Int {
  require end <= words.size, end <= reach.size
  decreases end
  claim 0 <= result <= max(end, 0)

  if end <= 0 { return 0 }
  endings(words, reach, word, end - 1) + Int(reach[end - 1] == 1 and words[end - 1] == word)
}

// A word has a symbol for each passage that it ends, and one more if it's used anywhere else.
spec fn are_enough(words: [u32], reach: [u32], counts: [u32]) -> Bool {
  reach.size == words.size and every at, word in words {
    reach[at] == 0
      or (word < counts.size
        and endings(words, reach, word, words.size) + Int(reach[at] > 1) <= counts[word])
  }
}

// The first of a word's symbols.
spec fn first_symbol(counts: [u32], word: Int) -> Int {
  require word <= counts.size
  decreases word
  claim result >= 0

  if word <= 0 { 0 } else { first_symbol(counts, word - 1) + counts[word - 1] }
}

proof fn first_symbol_is_sum(counts: [u32], word: Int) {
  require 0 <= word <= counts.size
  decreases word
  claim first_symbol(counts, word) == counts[..word].sum()

  if word > 0 { first_symbol_is_sum(counts, word - 1) }
}

spec fn symbol_at(words: [u32], reach: [u32], counts: [u32], at: Int) -> Int {
  require reach.size == words.size, 0 <= at < words.size

  if reach[at] == 0 or words[at] >= counts.size { return first_symbol(counts, counts.size) }
  first_symbol(counts, words[at])
    + endings(words, reach, words[at], if reach[at] == 1 { at } else { words.size })
}

proof fn symbol_is_its_words(words: [u32], reach: [u32], counts: [u32], at: Int) {
  require are_enough(words, reach, counts), 0 <= at < words.size, reach[at] > 0
  claim first_symbol(counts, words[at])
    <= symbol_at(words, reach, counts, at)
    < first_symbol(counts, words[at] + 1)
    <= first_symbol(counts, counts.size)
}

// A readable word's symbol is below another's just as its suffix's first word sorts first.
spec fn symbols_compare(words: [u32], reach: [u32], symbols: [u32], a: Int, b: Int) -> Bool {
  if reach[b] == 0 or words[a] < words[b] { return symbols[a] < symbols[b] }
  if words[a] > words[b] { return true }
  if reach[a] > 1 { return reach[b] == 1 or symbols[a] == symbols[b] }
  symbols[a] < symbols[b] or (reach[b] == 1 and a >= b)
}

spec fn are_symbols(words: [u32], reach: [u32], symbols: [u32]) -> Bool {
  reach.size == words.size and symbols.size == words.size and every a in 0..words.size {
    every b in 0..words.size {
      reach[a] == 0 or symbols_compare(words, reach, symbols, a, b)
    }
  }
}

proof fn symbols_are_separated(words: [u32], reach: [u32], counts: [u32], symbols: [u32]) {
  require are_enough(words, reach, counts), symbols.size == words.size
  require every at, symbol in symbols { symbol == symbol_at(words, reach, counts, at) }
  claim are_symbols(words, reach, symbols)
}

proof fn symbols_keep_order(words: [u32], reach: [u32], symbols: [u32], a: Int, b: Int) {
  require corpus.counts_down(reach), are_symbols(words, reach, symbols)
  require 0 <= a < words.size, induced_sort.precedes(symbols, a, b), reach[b] > 0, a != b
  decreases words.size - a
  claim comes_before(words, reach, a, b)

  if reach[a] > 1 and reach[b] > 1 and words[a] == words[b] {
    symbols_keep_order(words, reach, symbols, a + 1, b + 1)
  }
}

// The unreadable positions sort last, so the others fill the front of the order.
proof fn readable_come_first(words: [u32], reach: [u32], symbols: [u32], suffixes: [u32]) {
  require corpus.counts_down(reach), are_symbols(words, reach, symbols), suffixes.size == words.size
  require induced_sort.is_in_order(symbols, suffixes), every at in suffixes { at < words.size }
  require every at in 0..words.size { lists(suffixes, at) }
  claim is_suffix_array(words, reach, suffixes[..corpus.readable_before(reach, reach.size)])

  induced_sort.in_order_has_no_repeats(symbols, suffixes)
  prove every later in 0..suffixes.size {
    every earlier in 0..later {
      reach[suffixes[later]] == 0 or comes_before(words, reach, suffixes[earlier], suffixes[later])
    }
  } by {
    symbols_keep_order(words, reach, symbols, suffixes[earlier], suffixes[later])
  }

  count = suffixes.find_where(at => (reach.get(at) else 0) == 0) else suffixes.size
  prove every rank, at in suffixes { (reach[at] > 0) == (rank < count) }
  counting.count_of_listed(suffixes[..count], reach.size, at => (reach.get(at) else 0) > 0)
}
