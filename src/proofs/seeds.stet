// Why the sorted valleys can be moved to their buckets in place, and then induce the right order.

part of induced_sort

spec fn none_placed(text: [u32]) -> [Int] {
  claim result.size == text.size + 1, result[text.size] == -1
  claim every at in 0..text.size { result[at] == text.size }

  range_list(0, text.size).map(_ => text.size) + [-1]
}

proof fn sorted_valleys_are_all(text: [u32], sorted: [u32]) {
  require are_sorted_valleys(text, sorted)
  claim has_no_repeats(sorted)
  claim every at in 0..text.size { not is_valley(text, at) or lists(sorted, at) }

  counting.count_of_listed(sorted, text.size, at => is_valley(text, at))
}

pub proof fn in_order_has_no_repeats(text: [u32], suffixes: [u32]) {
  require is_in_order(text, suffixes)
  claim has_no_repeats(suffixes)
}

spec fn is_lower_or_waiting(text: [u32], ranks: [Int], of_kind: Int, at: Int) -> Bool {
  0 <= at < ranks.size
    and (kind(text, at) < of_kind or (kind(text, at) == of_kind and ranks[at] == text.size))
}

proof fn count_lower_or_waiting(text: [u32], ranks: [Int], of_kind: Int, end: Int) {
  require 0 <= end <= ranks.size
  decreases end
  claim count_below(end, at => is_lower_or_waiting(text, ranks, of_kind, at))
    == kinds_below(text, of_kind, end) + waiting(text, ranks, of_kind, end)

  if end > 0 { count_lower_or_waiting(text, ranks, of_kind, end - 1) }
}

proof fn all_fit_below(text: [u32], ranks: [Int], of_kind: Int, items: [u32]) {
  require ranks.size > text.size, has_no_repeats(items)
  require every at in items {
    at < text.size and is_lower_or_waiting(text, ranks, of_kind, at)
  }

  claim items.size <= first_rank(text, of_kind) + waiting(text, ranks, of_kind, text.size)

  counting.count_of_listed(items, text.size, at => is_lower_or_waiting(text, ranks, of_kind, at))
  count_lower_or_waiting(text, ranks, of_kind, text.size)
}

// The valleys from `rank` on have been moved, and are still in order.
spec fn are_moved_from(text: [u32], sorted: [u32], ranks: [Int], rank: Int) -> Bool {
  ranks.size == text.size + 1
    and (every index, at in sorted {
      at < text.size and (ranks[at] == text.size) == (index < rank)
    })
    and every later in 0..sorted.size {
      every earlier in 0..later {
        earlier < rank or ranks[sorted[earlier]] < ranks[sorted[later]]
      }
    }
}

// A valley never lands on one that hasn't been moved yet, since those all need ranks below it.
proof fn move_step(text: [u32], sorted: [u32], ranks: [Int], cursors: [u32], rank: Int) {
  require are_sorted_valleys(text, sorted), 0 <= rank < sorted.size
  require fills_backward(text, ranks, cursors), are_moved_from(text, sorted, ranks, rank + 1)

  spec at = sorted[rank]
  spec moved = ranks.with_item_at(at, cursors[text[at]] - 1)
  claim rank < cursors[text[at]]
  claim are_moved_from(text, sorted, moved, rank)

  in_order_has_no_repeats(text, sorted)
  back_has_room(text, ranks, cursors, at)

  all_fit_below(text, ranks, kind(text, at), sorted[..rank + 1])
  prove every later in rank + 1..sorted.size { moved[at] < ranks[sorted[later]] } by {
    if kind(text, at) < kind(text, sorted[later]) {
      lower_kind_ranks_lower(text, moved, at, sorted[later])
    }
  }
}

spec fn are_sorted_seeds(text: [u32], seeds: [Int]) -> Bool {
  seeds.size > text.size and every a in 0..text.size {
    every b in 0..text.size {
      if is_valley(text, a) and is_valley(text, b) and seeds[a] < seeds[b] { precedes(text, a, b) }
    }
  }
}

proof fn moved_seeds_are_sorted(text: [u32], sorted: [u32], seeds: [Int]) {
  require are_sorted_valleys(text, sorted), are_moved_from(text, sorted, seeds, 0)
  claim are_sorted_seeds(text, seeds)
  claim every at in 0..text.size { not is_valley(text, at) or seeds[at] != text.size }

  sorted_valleys_are_all(text, sorted)
}

proof fn sorted_seeds_sort_all(text: [u32], seeds: [Int], suffixes: [u32]) {
  require are_sorted_seeds(text, seeds), is_induced_order(text, seeds, suffixes, false)
  claim is_in_order(text, suffixes)

  prove every later in 0..suffixes.size {
    every earlier in 0..later { precedes(text, suffixes[earlier], suffixes[later]) }
  } by {
    equal_stretches_are_skipped(text, suffixes[earlier], suffixes[later])
  }
}
