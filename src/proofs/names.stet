// Why sorting the suffixes of the valleys' names sorts the valleys.

part of induced_sort

spec fn valleys_before(text: [u32], end: Int) -> Int { count_below(end, at => is_valley(text, at)) }

spec fn nonzeros_before(entries: [u32], end: Int) -> Int {
  count_below(end, at => 0 <= at < entries.size and entries[at] != 0)
}

// `kept` has the entries that aren't zero, in order.
spec fn are_nonzeros(entries: [u32], kept: [u32]) -> Bool {
  kept.size == nonzeros_before(entries, entries.size) and every at, entry in entries {
    entry == 0
      or (nonzeros_before(entries, at) < kept.size and kept[nonzeros_before(entries, at)] == entry)
  }
}

// Where the entry that's kept at `index` came from.
spec fn source_of(entries: [u32], index: Int) -> Int {
  require 0 <= index < nonzeros_before(entries, entries.size)
  claim 0 <= result < entries.size, entries[result] != 0, nonzeros_before(entries, result) == index

  nth_passing(index, entries.size, at => 0 <= at < entries.size and entries[at] != 0)
}

// No two valleys are adjacent, and neither end of the text is one.
proof fn valleys_are_sparse(text: [u32], end: Int) {
  require end >= 0
  decreases end
  claim 2 * valleys_before(text, end) <= end

  if end >= 2 { valleys_are_sparse(text, end - 2) }
}

// `sorted` has each valley once, in the order that the seeds induce.
spec fn are_induced_valleys(text: [u32], seeds: [Int], sorted: [u32]) -> Bool {
  sorted.size == valleys_before(text, text.size)
    and (every at in sorted { is_valley(text, at) })
    and (every at in 0..text.size { not is_valley(text, at) or lists(sorted, at) })
    and has_no_repeats(sorted)
    and every later in 0..sorted.size {
      every earlier in 0..later {
        is_induced_before(text, seeds, sorted[earlier], sorted[later])
      }
    }
}

proof fn kept_valleys(text: [u32], seeds: [Int], suffixes: [u32], kept: [u32]) {
  require is_induced_order(text, seeds, suffixes, true), are_nonzeros(suffixes, kept)
  claim are_induced_valleys(text, seeds, kept)

  prove every index, at in kept { at == suffixes[source_of(suffixes, index)] }

  counting.count_of_listed(kept, text.size, at => is_valley(text, at))
}

// The name of the last of the first `count` valleys in `sorted`.
spec fn last_name(text: [u32], sorted: [u32], count: Int) -> Int {
  require count <= sorted.size, every at in sorted { at < text.size }
  decreases count
  claim min(max(count, 0), 1) <= result <= max(count, 0)

  if count <= 1 { return max(count, 0) }
  last_name(text, sorted, count - 1)
    + Int(stretch_at(text, sorted[count - 1]) != stretch_at(text, sorted[count - 2]))
}

proof fn names_follow_stretches(text: [u32], sorted: [u32], earlier: Int, later: Int) {
  require 0 <= earlier <= later < sorted.size, every at in sorted { at < text.size }
  decreases later

  spec rise = last_name(text, sorted, later + 1) - last_name(text, sorted, earlier + 1)
  claim 0 <= rise <= later - earlier
  claim (rise == 0) == every rank in earlier..later + 1 {
    stretch_at(text, sorted[rank]) == stretch_at(text, sorted[earlier])
  }

  if earlier < later { names_follow_stretches(text, sorted, earlier, later - 1) }
}

// Two valleys with different names may still match, if one that doesn't is sorted between them.
proof fn names_are_in_order(text: [u32], seeds: [Int], sorted: [u32], earlier: Int, later: Int) {
  require are_induced_valleys(text, seeds, sorted), 0 <= earlier <= later < sorted.size

  spec a = sorted[earlier]
  spec b = sorted[later]
  claim last_name(text, sorted, earlier + 1) <= last_name(text, sorted, later + 1)
  claim if last_name(text, sorted, earlier + 1) == last_name(text, sorted, later + 1) {
    stretch_at(text, a) == stretch_at(text, b)
  } else {
    precedes(text, a, b)
  }

  names_follow_stretches(text, sorted, earlier, later)
  prove every rank in earlier..later + 1 {
    stretch_at(text, sorted[rank]) == stretch_at(text, a) or precedes(text, a, b)
  } by {
    precedes_is_transitive(text, a, sorted[rank], b)
  }
}

// Two valleys' names settle their order, unless they match as far as the next valleys.
spec fn names_compare(text: [u32], a: Int, b: Int, a_name: Int, b_name: Int) -> Bool {
  opaque

  is_valley(text, a)
    and is_valley(text, b)
    and (a_name != b_name or stretch_at(text, a) == stretch_at(text, b))
    and (a_name >= b_name or precedes(text, a, b))
}

spec fn are_only_at_valleys(text: [u32], names: [u32]) -> Bool {
  every half, name in names {
    name == 0 or is_valley(text, 2 * half) or is_valley(text, 2 * half + 1)
  }
}

// The valley at `at` has its name in `names[at / 2]`, and the other entries are zeros.
spec fn are_names(text: [u32], names: [u32], last: Int) -> Bool {
  text.size <= 2 * names.size
    and (every half, name in names {
      name <= last and (name != 0) == (is_valley(text, 2 * half) or is_valley(text, 2 * half + 1))
    })
    and every a in 0..text.size {
      every b in 0..text.size {
        if is_valley(text, a) and is_valley(text, b) {
          names_compare(text, a, b, names[a / 2], names[b / 2])
        }
      }
    }
}

spec fn are_sorted_valleys(text: [u32], sorted: [u32]) -> Bool {
  sorted.size == valleys_before(text, text.size)
    and (every at in sorted { is_valley(text, at) })
    and is_in_order(text, sorted)
}

proof fn naming_is_done(text: [u32], seeds: [Int], sorted: [u32], names: [u32]) {
  require are_induced_valleys(text, seeds, sorted), text.size <= 2 * names.size
  require are_only_at_valleys(text, names)
  require every rank, at in sorted { names[at / 2] == last_name(text, sorted, rank + 1) }

  spec last = last_name(text, sorted, sorted.size)
  claim are_names(text, names, last)
  claim last < sorted.size or are_sorted_valleys(text, sorted)

  prove every i, a in sorted {
    every j, b in sorted { names_compare(text, a, b, names[a / 2], names[b / 2]) }
  } by {
    names_are_in_order(text, seeds, sorted, min(i, j), max(i, j))
  }

  if last == sorted.size {
    prove every later in 0..sorted.size {
      every earlier in 0..later { precedes(text, sorted[earlier], sorted[later]) }
    } by {
      names_follow_stretches(text, sorted, later, sorted.size - 1)
    }
  }
}

// `reduced` has a name for each valley, in the order of the text.
spec fn is_reduction(text: [u32], reduced: [u32]) -> Bool {
  reduced.size == valleys_before(text, text.size) and every a in 0..text.size {
    every b in 0..text.size {
      if is_valley(text, a) and is_valley(text, b) {
        valleys_before(text, a) < reduced.size
          and valleys_before(text, b) < reduced.size
          and names_compare(
            text,
            a,
            b,
            reduced[valleys_before(text, a)] + 1,
            reduced[valleys_before(text, b)] + 1,
          )
      }
    }
  }
}

proof fn a_name_for_each_valley(text: [u32], names: [u32], last: Int, half: Int) {
  require are_names(text, names, last), 0 <= half <= names.size
  decreases half
  claim nonzeros_before(names, half) == valleys_before(text, 2 * half)

  if half > 0 { a_name_for_each_valley(text, names, last, half - 1) }
}

proof fn kept_names(text: [u32], names: [u32], last: Int, kept: [u32]) {
  require are_names(text, names, last), are_nonzeros(names, kept)
  claim kept.size == valleys_before(text, text.size), every name in kept { 1 <= name <= last }
  claim every at in 0..text.size {
    if is_valley(text, at) {
      valleys_before(text, at) < kept.size and kept[valleys_before(text, at)] == names[at / 2]
    }
  }

  a_name_for_each_valley(text, names, last, names.size)
  prove every index, name in kept { name == names[source_of(names, index)] }
}

proof fn next_valley_is_counted_next(text: [u32], at: Int) {
  require 0 <= at < text.size
  decreases text.size - at
  claim valleys_before(text, next_valley(text, at)) == valleys_before(text, at + 1)

  if at + 1 < text.size { next_valley_is_counted_next(text, at + 1) }
}

proof fn reduction_keeps_order(text: [u32], reduced: [u32], a: Int, b: Int) {
  require is_reduction(text, reduced)
  require a == text.size or is_valley(text, a), b == text.size or is_valley(text, b)
  require precedes(reduced, valleys_before(text, a), valleys_before(text, b))
  decreases text.size - a
  claim precedes(text, a, b)

  if a < text.size {
    a_name = reduced[valleys_before(text, a)] + 1
    b_name = reduced[valleys_before(text, b)] + 1
    unfold names_compare(text, a, b, a_name, b_name)
    if a_name == b_name {
      next_valley_is_counted_next(text, a)
      reduction_keeps_order(text, reduced, next_valley(text, a), next_valley(text, b))
    }
  }
}
