// Why a bucket always has room for the next suffix that's put in it.
// Each kind of suffix has a run of ranks to itself.

part of induced_sort

// Where the suffix at each position has been placed, or `text.size` if it hasn't. It ends with a -1
// for the empty suffix. Only proofs have this list, so it takes no memory.
type Ranks = ProofOnly<List<Int>>

spec fn is_text(text: [u32], alphabet: Int) -> Bool {
  text.size < follows_a_rise and every symbol in text { symbol < alphabet }
}

// How many of the suffixes that start before `end` have a kind below `limit`.
spec fn kinds_below(text: [u32], limit: Int, end: Int) -> Int {
  decreases end
  claim 0 <= result <= max(end, 0)
  claim limit > 0 or end > text.size or result == 0

  if end <= 0 {
    0
  } else {
    kinds_below(text, limit, end - 1) + Int(kind(text, end - 1) < limit)
  }
}

// Where a kind's run starts.
spec fn first_rank(text: [u32], of_kind: Int) -> Int { kinds_below(text, of_kind, text.size) }

spec fn are_sizes(text: [u32], sizes: [u32]) -> Bool {
  every symbol in 0..sizes.size {
    sizes[symbol] == first_rank(text, 2 * symbol + 2) - first_rank(text, 2 * symbol)
  }
}

spec fn are_at_starts(text: [u32], cursors: [u32]) -> Bool {
  every symbol in 0..cursors.size { cursors[symbol] == first_rank(text, 2 * symbol) }
}

spec fn are_at_ends(text: [u32], cursors: [u32]) -> Bool {
  every symbol in 0..cursors.size { cursors[symbol] == first_rank(text, 2 * symbol + 2) }
}

// How many of a kind's suffixes start before `end`, and aren't placed yet.
spec fn waiting(text: [u32], ranks: [Int], of_kind: Int, end: Int) -> Int {
  decreases end
  claim result >= 0

  if end <= 0 or end > ranks.size { return 0 }
  waiting(text, ranks, of_kind, end - 1)
    + Int(kind(text, end - 1) == of_kind and ranks[end - 1] == text.size)
}

// Each suffix that's placed has a rank of its own, in its kind's run.
spec fn is_laid_out(text: [u32], ranks: [Int]) -> Bool {
  ranks.size == text.size + 1
    and ranks[text.size] == -1
    and (every at in 0..text.size {
      ranks[at] == text.size
        or first_rank(text, kind(text, at)) <= ranks[at] < first_rank(text, kind(text, at) + 1)
    })
    and (every a in 0..text.size {
      every b in 0..text.size { a == b or ranks[a] == text.size or ranks[a] != ranks[b] }
    })
}

// Each cursor is just past the falling suffixes that are placed, and leaves room for the rest.
spec fn fills_forward(text: [u32], ranks: [Int], cursors: [u32]) -> Bool {
  is_text(text, cursors.size)
    and is_laid_out(text, ranks)
    and (every symbol in 0..cursors.size {
      first_rank(text, 2 * symbol) <= cursors[symbol]
        and cursors[symbol] + waiting(text, ranks, 2 * symbol, text.size)
          == first_rank(text, 2 * symbol + 1)
    })
    and (every at in 0..text.size {
      rises_at(text, at) or ranks[at] == text.size or ranks[at] < cursors[text[at]]
    })
}

// Each cursor is at the first rising suffix that's placed, and leaves room for the rest.
spec fn fills_backward(text: [u32], ranks: [Int], cursors: [u32]) -> Bool {
  is_text(text, cursors.size)
    and is_laid_out(text, ranks)
    and (every symbol in 0..cursors.size {
      cursors[symbol] <= first_rank(text, 2 * symbol + 2)
        and cursors[symbol] - waiting(text, ranks, 2 * symbol + 1, text.size)
          == first_rank(text, 2 * symbol + 1)
    })
    and (every at in 0..text.size { not rises_at(text, at) or cursors[text[at]] <= ranks[at] })
}

proof fn lower_kind_ranks_lower(text: [u32], ranks: [Int], a: Int, b: Int) {
  require is_laid_out(text, ranks), 0 <= a <= text.size, 0 <= b <= text.size
  require ranks[a] < text.size, kind(text, a) < kind(text, b)
  claim ranks[a] < ranks[b]
}

proof fn one_stops_waiting(text: [u32], ranks: [Int], at: Int, rank: Int, of_kind: Int, end: Int) {
  require 0 <= at < ranks.size, 0 <= end <= ranks.size, ranks[at] == text.size, rank != text.size
  decreases end
  claim waiting(text, ranks.with_item_at(at, rank), of_kind, end)
    == waiting(text, ranks, of_kind, end) - Int(at < end and kind(text, at) == of_kind)

  if end > 0 { one_stops_waiting(text, ranks, at, rank, of_kind, end - 1) }
}

proof fn backward_fill_starts(text: [u32], ranks: [Int], cursors: [u32]) {
  require is_text(text, cursors.size), is_laid_out(text, ranks)
  require every at in 0..text.size { not rises_at(text, at) or ranks[at] == text.size }
  require are_at_ends(text, cursors)
  claim fills_backward(text, ranks, cursors)
}

proof fn front_has_room(text: [u32], ranks: [Int], cursors: [u32], at: Int) {
  require fills_forward(text, ranks, cursors), 0 <= at < text.size
  require not rises_at(text, at), ranks[at] == text.size

  spec rank = cursors[text[at]]
  claim rank < text.size
  claim every other in 0..text.size { ranks[other] != rank }
  claim fills_forward(
    text,
    ranks.with_item_at(at, rank),
    cursors.with_item_at(text[at], u32(rank + 1)),
  )

  one_stops_waiting(text, ranks, at, -1, kind(text, at), text.size)
  prove every other in 0..text.size { ranks[other] != rank } by {
    runs_are_apart(text, kind(text, at), kind(text, other))
  }
}

proof fn back_has_room(text: [u32], ranks: [Int], cursors: [u32], at: Int) {
  require fills_backward(text, ranks, cursors), rises_at(text, at), ranks[at] == text.size

  spec rank = cursors[text[at]] - 1
  claim 0 <= rank < text.size
  claim every other in 0..text.size { ranks[other] != rank }
  claim fills_backward(
    text,
    ranks.with_item_at(at, rank),
    cursors.with_item_at(text[at], u32(rank)),
  )

  one_stops_waiting(text, ranks, at, -1, kind(text, at), text.size)
  prove every other in 0..text.size { ranks[other] != rank } by {
    runs_are_apart(text, kind(text, at), kind(text, other))
  }
}

proof fn runs_are_apart(text: [u32], a: Int, b: Int) {
  claim a >= b or first_rank(text, a + 1) <= first_rank(text, b)
  claim b >= a or first_rank(text, b + 1) <= first_rank(text, a)
}
