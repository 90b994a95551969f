// What the two scans of an induction have done at each rank, and the order that they leave.

part of induced_sort

// `suffixes` has each suffix that's placed at its rank, and zeros elsewhere.
spec fn holds(suffixes: [u32], ranks: [Int]) -> Bool {
  ranks.size == suffixes.size + 1
    and (every at in 0..suffixes.size {
      ranks[at] == suffixes.size or (0 <= ranks[at] < suffixes.size and suffixes[ranks[at]] == at)
    })
    and (every rank, at in suffixes { at == 0 or (at < suffixes.size and ranks[at] == rank) })
}

// Just the valleys are placed.
spec fn are_seeds(text: [u32], seeds: [Int]) -> Bool {
  is_laid_out(text, seeds)
    and every at in 0..text.size { (seeds[at] != text.size) == is_valley(text, at) }
}

// The suffixes that rise, or those that fall, are ranked within their kinds as the next ones are.
spec fn follow_the_next(text: [u32], ranks: [Int], rising: Bool) -> Bool {
  opaque

  ranks.size == text.size + 1 and every a in 0..text.size {
    every b in 0..text.size {
      if rises_at(text, a) == rising and kind(text, a) == kind(text, b) {
        not (ranks[a] < ranks[b] < text.size) or ranks[a + 1] < ranks[b + 1]
      }
    }
  }
}

// A falling suffix is placed just if the forward scan has passed the next one.
spec fn is_placed_before(text: [u32], seeds: [Int], ranks: [Int], scan: Int) -> Bool {
  ranks.size == text.size + 1 and seeds.size == ranks.size and every at in 0..text.size {
    if rises_at(text, at) {
      ranks[at] == seeds[at]
    } else {
      (ranks[at] != text.size) == (ranks[at + 1] < scan)
    }
  }
}

// A rising suffix is placed just if the backward scan has passed the next one.
spec fn is_placed_after(text: [u32], fallen: [Int], ranks: [Int], scan: Int) -> Bool {
  ranks.size == text.size + 1 and fallen.size == ranks.size and every at in 0..text.size {
    if rises_at(text, at) {
      (ranks[at] != text.size) == (scan <= ranks[at + 1] < text.size)
    } else {
      ranks[at] == fallen[at] and ranks[at] != text.size
    }
  }
}

spec fn entry_for(text: [u32], at: Int) -> Int {
  if rises_at(text, at - 1) { at + follows_a_rise } else { at }
}

// What `suffixes` holds when the forward scan is at `scan`.
spec fn holds_forward(text: [u32], suffixes: [u32], ranks: [Int], scan: Int, erases: Bool) -> Bool {
  suffixes.size == text.size
    and ranks.size == text.size + 1
    and (every at in 0..text.size {
      ranks[at] == text.size
        or (0 <= ranks[at] < text.size
          and suffixes[ranks[at]]
            == if erases and ranks[at] < scan and not rises_at(text, at - 1) {
              0
            } else {
              entry_for(text, at)
            })
    })
    and (every rank, entry in suffixes {
      at = if entry < follows_a_rise { Int(entry) } else { entry - follows_a_rise }
      entry == 0 or (at < text.size and ranks[at] == rank)
    })
}

// What `suffixes` holds when the backward scan has done the ranks from `scan` on. Seeds may be left
// at the ranks that aren't filled yet, but they have no mark.
spec fn holds_backward(
  text: [u32],
  suffixes: [u32],
  ranks: [Int],
  scan: Int,
  erases: Bool,
) -> Bool {
  suffixes.size == text.size
    and ranks.size == text.size + 1
    and (every at in 0..text.size {
      ranks[at] == text.size
        or (0 <= ranks[at] < text.size
          and suffixes[ranks[at]]
            == if ranks[at] < scan and rises_at(text, at - 1) {
              at + follows_a_rise
            } else if erases and not is_valley(text, at) {
              0
            } else {
              at
            })
    })
    and (every rank, entry in suffixes {
      entry < follows_a_rise
        or (entry - follows_a_rise < text.size and ranks[entry - follows_a_rise] == rank)
    })
}

// The forward scan is over.
spec fn have_fallen(text: [u32], seeds: [Int], fallen: [Int]) -> Bool {
  are_seeds(text, seeds)
    and is_laid_out(text, fallen)
    and follow_the_next(text, fallen, false)
    and every at in 0..text.size {
      if rises_at(text, at) { fallen[at] == seeds[at] } else { fallen[at] != text.size }
    }
}

spec fn without_rising(text: [u32], fallen: [Int]) -> [Int] {
  claim result.size == fallen.size
  claim every at in 0..fallen.size {
    result[at] == if rises_at(text, at) { text.size } else { fallen[at] }
  }

  range_list(0, fallen.size).map(at => if rises_at(text, at) { text.size } else { fallen[at] })
}

// The forward scan places a suffix ahead of itself, and after the others of its kind.
proof fn forward_step(text: [u32], seeds: [Int], ranks: [Int], cursors: [u32], at: Int) {
  require fills_forward(text, ranks, cursors), 0 <= at < text.size, not rises_at(text, at)
  require ranks[at + 1] < text.size, is_placed_before(text, seeds, ranks, ranks[at + 1])
  require follow_the_next(text, ranks, false)

  spec rank = cursors[text[at]]
  claim ranks[at] == text.size, ranks[at + 1] < rank
  claim is_placed_before(text, seeds, ranks.with_item_at(at, rank), ranks[at + 1] + 1)
  claim follow_the_next(text, ranks.with_item_at(at, rank), false)

  front_has_room(text, ranks, cursors, at)
}

// The backward scan places a suffix ahead of itself, and before the others of its kind.
proof fn backward_step(text: [u32], fallen: [Int], ranks: [Int], cursors: [u32], at: Int) {
  require fills_backward(text, ranks, cursors), rises_at(text, at)
  require ranks[at + 1] < text.size, is_placed_after(text, fallen, ranks, ranks[at + 1] + 1)
  require follow_the_next(text, ranks, true)

  spec rank = cursors[text[at]] - 1
  claim ranks[at] == text.size, rank < ranks[at + 1]
  claim is_placed_after(text, fallen, ranks.with_item_at(at, rank), ranks[at + 1])
  claim follow_the_next(text, ranks.with_item_at(at, rank), true)

  runs_are_apart(text, kind(text, at + 1), kind(text, at))
}

// Every suffix is placed. Those of a kind are ranked as the next ones are, or if those are both
// valleys, as their seeds were.
spec fn is_induced(text: [u32], seeds: [Int], ranks: [Int]) -> Bool {
  is_laid_out(text, ranks)
    and seeds.size == ranks.size
    and (every at in 0..text.size { 0 <= ranks[at] < text.size })
    and every a in 0..text.size {
      every b in 0..text.size {
        if kind(text, a) == kind(text, b) and ranks[a] < ranks[b] {
          if is_valley(text, a + 1) and is_valley(text, b + 1) {
            seeds[a + 1] < seeds[b + 1]
          } else {
            ranks[a + 1] < ranks[b + 1]
          }
        }
      }
    }
}

proof fn scans_induce(text: [u32], seeds: [Int], fallen: [Int], ranks: [Int]) {
  require have_fallen(text, seeds, fallen), is_laid_out(text, ranks)
  require is_placed_after(text, fallen, ranks, 0), follow_the_next(text, ranks, true)
  claim is_induced(text, seeds, ranks)

  prove every at in 0..text.size { 0 <= ranks[at] < text.size }

  prove every a in 0..text.size {
    every b in 0..text.size {
      if kind(text, a) == kind(text, b) and ranks[a] < ranks[b] {
        if is_valley(text, a + 1) and is_valley(text, b + 1) {
          seeds[a + 1] < seeds[b + 1]
        } else {
          ranks[a + 1] < ranks[b + 1]
        }
      }
    }
  } by {
    if not rises_at(text, a) {
      if kind(text, b + 1) < kind(text, a + 1) {
        lower_kind_ranks_lower(text, fallen, b + 1, a + 1)
      }
    }
  }
}

// The suffix at `a` sorts before the one at `b`, or else they match as far as their next valleys,
// whose seeds were in that order.
spec fn is_induced_before(text: [u32], seeds: [Int], a: Int, b: Int) -> Bool {
  opaque

  0 <= a < text.size
    and 0 <= b < text.size
    and a != b
    and seeds.size > text.size
    and (precedes(text, a, b)
      or (stretch_at(text, a) == stretch_at(text, b)
        and is_valley(text, next_valley(text, a))
        and is_valley(text, next_valley(text, b))
        and seeds[next_valley(text, a)] < seeds[next_valley(text, b)]))
}

proof fn induced_order(text: [u32], seeds: [Int], ranks: [Int], a: Int, b: Int) {
  require is_induced(text, seeds, ranks), 0 <= a < text.size, 0 <= b < text.size
  require ranks[a] < ranks[b]
  decreases text.size - a
  claim is_induced_before(text, seeds, a, b)

  if kind(text, b) < kind(text, a) {
    lower_kind_ranks_lower(text, ranks, b, a)
  } else if kind(text, a) < kind(text, b) {
    lower_kind_precedes(text, a, b)
  } else if kind(text, a + 1) == kind(text, b + 1) and not is_valley(text, a + 1) {
    induced_order(text, seeds, ranks, a + 1, b + 1)
  }
}

// `suffixes` has every suffix, or only the valleys among zeros, in the order that the seeds induce.
spec fn is_induced_order(text: [u32], seeds: [Int], suffixes: [u32], only_valleys: Bool) -> Bool {
  (every at in suffixes {
    at < text.size and (not only_valleys or at == 0 or is_valley(text, at))
  })
    and (every at in 0..text.size {
      lists(suffixes, at) or (only_valleys and not is_valley(text, at))
    })
    and every later in 0..suffixes.size {
      every earlier in 0..later {
        (only_valleys and (suffixes[earlier] == 0 or suffixes[later] == 0))
          or is_induced_before(text, seeds, suffixes[earlier], suffixes[later])
      }
    }
}

proof fn order_is_induced(text: [u32], seeds: [Int], ranks: [Int], suffixes: [u32], erases: Bool) {
  require is_induced(text, seeds, ranks), holds_backward(text, suffixes, ranks, 0, erases)
  claim is_induced_order(text, seeds, suffixes, erases)

  pigeonhole_in_range(range_list(0, text.size), at => ranks.get(at) else 0, 0, text.size)

  prove every later in 0..suffixes.size {
    every earlier in 0..later {
      (erases and (suffixes[earlier] == 0 or suffixes[later] == 0))
        or is_induced_before(text, seeds, suffixes[earlier], suffixes[later])
    }
  } by {
    induced_order(text, seeds, ranks, suffixes[earlier], suffixes[later])
  }
}
