// What the library should answer, worked out slowly from the words of SPEC.md. It calls none of the
// library's code.

import ./samples { Sample }

// Whether the words from `start` up to `end` are all readable, with no boundary or gap among them.
pub fn is_unbroken(sample: Sample, start: Int, end: Int) -> Bool {
  if start < 0 or end > sample.words.size { return false }

  every at in start..end {
    is_damaged = sample.gaps.any(gap => gap.start <= at < gap.end)
    is_after_break = sample.saga_ends.has(u32(at)) or sample.gaps.any(gap => gap.start == at)
    not is_damaged and (at == start or not is_after_break)
  }
}

// The words that can be read from `start` on.
pub fn suffix(sample: Sample, start: Int) -> [u32] {
  var end = start
  while is_unbroken(sample, start, end + 1) { end += 1 }
  sample.words[start..end]
}

pub data Index { order: List<u32>, shared: List<u32> }

pub fn index(sample: Sample) -> Index {
  suffixes = List.filled_by(sample.words.size, at => suffix(sample, at))
  var order = List.filled_by(suffixes.size, at => u32(at)).filter(at => suffixes[at].size > 0)
  order.sort_with((a, b) => suffixes[a] < suffixes[b])

  shared = List.filled_by(order.size, rank => {
    if rank == 0 { return u32(0) }
    u32(suffixes[order[rank]].common_prefix(suffixes[order[rank - 1]]).size)
  })

  Index { order, shared }
}
