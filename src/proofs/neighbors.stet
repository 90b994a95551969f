// How the order of two suffixes bounds the words that they share.

part of suffix_array

pub proof fn order_is_strict(words: [u32], reach: [u32], a: Int, b: Int) {
  require reach.size == words.size, comes_before(words, reach, a, b)
  decreases words.size - a
  claim a != b, not comes_before(words, reach, b, a)

  if words[a] == words[b] and reach[a] > 1 { order_is_strict(words, reach, a + 1, b + 1) }
}

pub proof fn common_is_mutual(words: [u32], reach: [u32], a: Int, b: Int) {
  require reach.size == words.size
  decreases words.size - a
  claim common(words, reach, a, b) == common(words, reach, b, a)

  if 0 <= a < words.size { common_is_mutual(words, reach, a + 1, b + 1) }
}

// The words that two suffixes share are equal and in reach, and the next two aren't.
pub proof fn common_is_exact(words: [u32], reach: [u32], a: Int, b: Int) {
  require reach.size == words.size, corpus.counts_down(reach)
  require 0 <= a < words.size, 0 <= b < words.size
  decreases words.size - a

  spec length = common(words, reach, a, b)
  claim length <= reach[a], length <= reach[b], words[a..a + length] == words[b..b + length]
  claim length == reach[a] or length == reach[b] or words[a + length] != words[b + length]
  claim if comes_before(words, reach, a, b) {
    if length == reach[a] {
      length < reach[b] or a < b
    } else {
      length < reach[b] and words[a + length] < words[b + length]
    }
  }

  if reach[a] > 1 and reach[b] > 1 and words[a] == words[b] {
    common_is_exact(words, reach, a + 1, b + 1)
  }
}

// Two suffixes share just what they both share with one that sorts between them.
pub proof fn common_across(words: [u32], reach: [u32], a: Int, between: Int, b: Int) {
  require reach.size == words.size
  require comes_before(words, reach, a, between), comes_before(words, reach, between, b)
  decreases words.size - a
  claim common(words, reach, a, b)
    == min(common(words, reach, a, between), common(words, reach, between, b))

  if words[a] == words[b] and reach[a] > 1 {
    common_across(words, reach, a + 1, between + 1, b + 1)
  }
}

// No suffix that sorts before a position shares more with it than its entry in `neighbors` does.
spec fn are_neighbors(words: [u32], reach: [u32], neighbors: [u32]) -> Bool {
  opaque

  reach.size == words.size and neighbors.size == words.size and every at, neighbor in neighbors {
    every other in 0..words.size {
      not comes_before(words, reach, other, at)
        or common(words, reach, other, at) <= common(words, reach, neighbor, at)
    }
  }
}

pub proof fn suffix_array_has_no_repeats(words: [u32], reach: [u32], suffixes: [u32]) {
  require is_suffix_array(words, reach, suffixes)
  claim counting.has_no_repeats(suffixes)

  prove every later in 0..suffixes.size {
    every earlier in 0..later { suffixes[earlier] != suffixes[later] }
  }
}

proof fn neighbors_share_most(words: [u32], reach: [u32], suffixes: [u32], neighbors: [u32]) {
  require is_suffix_array(words, reach, suffixes), neighbors.size == words.size
  require every rank in 1..suffixes.size { neighbors[suffixes[rank]] == suffixes[rank - 1] }
  claim are_neighbors(words, reach, neighbors)

  prove every i, at in suffixes {
    every j, other in suffixes {
      not comes_before(words, reach, other, at)
        or common(words, reach, other, at) <= common(words, reach, neighbors[at], at)
    }
  } by {
    order_is_strict(words, reach, other, at)
    if j < i - 1 { common_across(words, reach, other, suffixes[i - 1], at) }
  }
}
