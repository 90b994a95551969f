// Facts about counting the numbers below some limit that pass a test.

pub spec fn count_below(limit: Int, passes: fn(Int) -> Bool) -> Int {
  decreases limit
  claim 0 <= result <= max(limit, 0)

  if limit <= 0 { 0 } else { count_below(limit - 1, passes) + Int(passes(limit - 1)) }
}

pub spec fn has_no_repeats(items: [u32]) -> Bool {
  every j in 0..items.size {
    every i in 0..j { items[i] != items[j] }
  }
}

pub proof fn same_tests(limit: Int, f: fn(Int) -> Bool, g: fn(Int) -> Bool) {
  require every n in 0..limit { f(n) == g(n) }
  claim count_below(limit, f) == count_below(limit, g)
}

pub proof fn one_more_passes(limit: Int, extra: Int, f: fn(Int) -> Bool, g: fn(Int) -> Bool) {
  require 0 <= extra < limit, not f(extra), every n in 0..limit { g(n) == (f(n) or n == extra) }
  decreases limit
  claim count_below(limit, g) == count_below(limit, f) + 1

  if extra < limit - 1 { one_more_passes(limit - 1, extra, f, g) }
}

pub spec fn lists(items: [u32], n: Int) -> Bool {
  any item in items { item == n }
}

// A list of different numbers that all pass is no longer than the count, and it's just as long
// only if it has them all.
pub proof fn count_of_listed(items: [u32], limit: Int, passes: fn(Int) -> Bool) {
  require has_no_repeats(items), every item in items { item < limit and passes(item) }
  claim items.size <= count_below(limit, passes)
  claim if items.size == count_below(limit, passes) {
    every n in 0..limit { not passes(n) or lists(items, n) }
  }

  claim if every n in 0..limit { not passes(n) or lists(items, n) } {
    items.size == count_below(limit, passes)
  }

  count_of_items(items, limit)
}

proof fn count_of_items(items: [u32], limit: Int) {
  require has_no_repeats(items), every item in items { item < limit }
  decreases items.size
  claim count_below(limit, n => lists(items, n)) == items.size

  if items.size > 0 {
    rest = items[..items.size - 1]
    count_of_items(rest, limit)
    one_more_passes(limit, items[items.size - 1], n => lists(rest, n), n => lists(items, n))
  }
}

// The number that passes, and has `count` smaller ones that do.
pub spec fn nth_passing(count: Int, limit: Int, passes: fn(Int) -> Bool) -> Int {
  require 0 <= count < count_below(limit, passes)
  decreases limit
  claim 0 <= result < limit, passes(result), count_below(result, passes) == count

  if count < count_below(limit - 1, passes) {
    nth_passing(count, limit - 1, passes)
  } else {
    limit - 1
  }
}
