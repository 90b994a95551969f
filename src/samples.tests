// Corpora for the tests of several modules.

import random
import ./corpus { Gap }

pub data Sample { words: List<u32>, manuscript_ends: List<u32>, gaps: List<Gap> }

// Reads a corpus in which each letter is a word, "|" ends a manuscript, "?" is an unreadable word
// and "," is an empty gap. An unreadable word is stored as an "a", so that reading it would find
// repeats.
pub fn parse(text: Str) -> Sample {
  var words = List<u32>(), manuscript_ends = List<u32>(), gaps = List<Gap>()
  for letter in text.bytes {
    at = u32(words.size)
    match letter {
      '|' => manuscript_ends.push(at)
      ',' => gaps.push(Gap { start: at, end: at })
      '?' => {
        gaps.push(Gap { start: at, end: at + 1 })
        words.push(0)
      }
      else => words.push(u32(letter - 'a'))
    }
  }

  manuscript_ends.push(u32(words.size))
  Sample { words, manuscript_ends, gaps }
}

// Returns one of the 5^size corpora that `size` of the characters "ab|?," can spell.
pub fn numbered(size: Size, number: Int) -> Sample {
  parse(List.filled_by(size, at => "ab|?,"[number / 5.pow(at) % 5]).utf8_lossy())
}

// Returns a corpus with few different words, which often copies from itself. Its word numbers may
// be small or spread over all of u32, and its gaps may be empty, unsorted and overlapping.
pub fn generate(seed: u32, most_words: Size) -> Sample {
  var rng = random.new(seed)
  size = rng.below(most_words + 1)
  vocabulary = 1 + rng.below(6)
  spacing = if rng.chance(0.5) { 1 } else { 0xFFFF_FFFF / max(vocabulary - 1, 1) }

  var words = List<u32>()
  while words.size < size {
    if words.size > 0 and rng.chance(0.15) {
      from = rng.below(words.size)
      for offset in 0..rng.below(10) { words.push(words[from + offset]) }
    } else {
      words.push(u32(rng.below(vocabulary) * spacing))
    }
  }

  words.truncate(size)
  manuscript_ends =
    List.filled_by(rng.below(8), _ => u32(rng.below(size + 1))).sorted() + [u32(size)]
  gaps = List.filled_by(rng.below(5), _ => {
    start = rng.below(size + 1)
    Gap { start: u32(start), end: u32(min(start + rng.below(4), size)) }
  })

  Sample { words, manuscript_ends, gaps }
}

// Returns a buffer with junk in it, as a caller's may have.
pub fn junk(size: Size) -> List<u32> { List.filled(size, u32(0xDEAD_BEEF)) }
