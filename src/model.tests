// What the library should answer, worked out slowly from the words of SPEC.md and NOTES.md. It
// calls none of the library's code.

import ./choices { Choices }
import ./samples { Sample }

// Whether the words from `start` up to `end` are all readable, with no boundary or gap among them.
pub fn is_unbroken(sample: Sample, start: Int, end: Int) -> Bool {
  if start < 0 or end > sample.words.size { return false }

  every at in start..end {
    is_damaged = sample.gaps.any(gap => gap.start <= at < gap.end)
    is_after_break = sample.manuscript_ends.has(u32(at)) or sample.gaps.any(gap => gap.start == at)
    not is_damaged and (at == start or not is_after_break)
  }
}

// The words that can be read from `start` on.
pub fn suffix(sample: Sample, start: Int) -> [u32] {
  var end = start
  while is_unbroken(sample, start, end + 1) { end += 1 }
  sample.words[start..end]
}

pub data Index { suffixes: List<u32>, shared: List<u32> }

pub fn index(sample: Sample) -> Index {
  texts = List.filled_by(sample.words.size, at => suffix(sample, at))
  var suffixes = List.filled_by(texts.size, at => u32(at)).filter(at => texts[at].size > 0)
  suffixes.sort_with((a, b) => texts[a] < texts[b])

  shared = List.filled_by(suffixes.size, rank => {
    if rank == 0 { return u32(0) }
    u32(texts[suffixes[rank]].common_prefix(texts[suffixes[rank - 1]]).size)
  })

  Index { suffixes, shared }
}

pub data Row { words: List<u32>, sagas: Int, starts: List<u32> }

fn saga_count(sample: Sample, choices: Choices, starts: [u32]) -> Int {
  manuscripts = starts.map(start => sample.manuscript_ends.count(end => end <= start))
  if choices.saga_numbers is some(numbers) {
    Set.of(manuscripts.map(manuscript => numbers[manuscript])).size
  } else {
    Set.of(manuscripts).size
  }
}

// Every phrase that the table should have, in order.
pub fn rows(sample: Sample, choices: Choices) -> List<Row> {
  var starts_of = Map<List<u32>, List<u32>>()
  for start in 0..sample.words.size {
    readable = suffix(sample, start)
    for length in 1..=readable.size {
      starts_of.get_or_insert(readable[..length].list(), []).push(u32(start))
    }
  }

  // A longer phrase accounts for all of a shorter one's occurrences if it occurs just as often.
  var omitted = Set<List<u32>>()
  for words, starts in starts_of {
    for shorter in [words[1..], words[..words.size - 1]] {
      if starts_of.get(shorter) is some(others) and others.size == starts.size {
        omitted.add(shorter.list())
      }
    }
  }

  var trimmed = Set<List<u32>>()
  for words, starts in starts_of {
    if omitted.has(words) or saga_count(sample, choices, starts) < 2 { continue }
    last = words.find_last_where(word => not choices.trim_words.has(word)) else continue
    trimmed.add(words[..last + 1].list())
  }

  var found = List<Row>()
  for words, starts in starts_of {
    if trimmed.has(words) {
      found.push(Row { words, sagas: saga_count(sample, choices, starts), starts })
    }
  }

  found.retain(row => row.sagas >= choices.least_sagas and row.words.size >= choices.least_words)
  if choices.most_words is some(most) { found.retain(row => row.words.size <= most) }

  match choices.order {
    :by_length =>
      found.sorted_by(row => (-row.words.size, -row.sagas, -row.starts.size, row.words[..]))
    :by_sagas =>
      found.sorted_by(row => (-row.sagas, -row.words.size, -row.starts.size, row.words[..]))
  }
}
