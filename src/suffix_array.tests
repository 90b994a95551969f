import ./corpus
import ./model { Index }
import ./samples { Sample, junk }

fn index(sample: Sample) -> Index {
  size = sample.words.size
  var reach = junk(size), suffixes = junk(size), a = junk(size), b = junk(size), c = junk(size)
  readable = corpus.measure_reach(sample.manuscript_ends, sample.gaps, edit reach)
  sort(sample.words, reach, edit suffixes, edit a, edit b, edit c)
  suffixes.truncate(readable)

  var shared = junk(readable)
  measure_shared(sample.words, reach, suffixes, edit shared, edit a)
  Index { suffixes, shared }
}

test "one passage is sorted like any text" {
  expect index(samples.parse("banana"))
    == Index { suffixes: [5, 3, 1, 0, 4, 2], shared: [0, 1, 3, 0, 0, 2] }
}

test "equal suffixes go by position, whatever follows their passages" {
  expect index(samples.parse("ab|c|ab,ab"))
    == Index { suffixes: [0, 3, 5, 1, 4, 6, 2], shared: [0, 2, 2, 0, 1, 1, 0] }
}

test "unreadable words are left out" {
  expect index(samples.parse("a?a")) == Index { suffixes: [0, 2], shared: [0, 1] }
  expect index(samples.parse("??")) == Index { suffixes: [], shared: [] }
}

test "no word number is reserved" {
  sample = Sample { words: [0xFFFF_FFFF, 0, 0xFFFF_FFFF, 0], manuscript_ends: [4], gaps: [] }
  expect index(sample) == Index { suffixes: [3, 1, 2, 0], shared: [0, 1, 0, 2] }
}

test "every tiny corpus is sorted as the model sorts it" {
  size = each(0..=6)
  for number in 0..5.pow(size) {
    sample = samples.numbered(size, number)
    expect index(sample) == model.index(sample)
  }
}

test "a random corpus is sorted as the model sorts it" (seed: u32) {
  sample = samples.generate(seed, 80)
  expect index(sample) == model.index(sample)
}
