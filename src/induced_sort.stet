// Sorts the suffixes of a text in linear time, however much it repeats itself. This is SA-IS, from
// Nong, Zhang and Chan, "Two Efficient Algorithms for Linear Time Suffix Array Construction".
//
// A suffix *falls* if the next one sorts before it, and otherwise *rises* (L and S in the paper).
// The last one falls. A *valley* (LMS) rises, and comes just after one that falls. Once the valleys
// are in order, two scans *induce* the order of all the rest.

part proofs/valleys, proofs/buckets, proofs/scans, proofs/names, proofs/seeds

import ./proofs/counting { count_below, has_no_repeats, lists, nth_passing }

// Set on an entry of `suffixes` while the suffix before it rises and hasn't been placed yet.
const follows_a_rise: u32 = 1 << 31

// How many entries ahead a scan asks for the memory that it will need.
const lookahead = 32

// The suffix at `a` sorts before the one at `b`. The empty one, at the text's end, sorts first.
pub spec fn precedes(text: [u32], a: Int, b: Int) -> Bool {
  decreases text.size - a

  if not (0 <= a <= text.size and 0 <= b < text.size) { return false }
  a == text.size or text[a] < text[b] or (text[a] == text[b] and precedes(text, a + 1, b + 1))
}

pub spec fn is_in_order(text: [u32], suffixes: [u32]) -> Bool {
  every later in 0..suffixes.size {
    every earlier in 0..later { precedes(text, suffixes[earlier], suffixes[later]) }
  }
}

// Fills `suffixes` with the positions of `text`, sorted by the suffixes that start there. Each
// symbol has to be below `alphabet`. `sizes` and `cursors` are scratch space.
pub fn sort_suffixes(
  text: [u32],
  alphabet: Size,
  edit suffixes: [u32],
  edit sizes: [u32],
  edit cursors: [u32],
) {
  require text.size < follows_a_rise, alphabet <= text.size
  require suffixes.size == text.size, sizes.size >= text.size, cursors.size >= text.size
  proved require every symbol in text { symbol < alphabet }
  decreases 32 - u32(text.size).leading_zeros()  // The number of bits in the size.
  claim never panics except ["deep recursion"]
  claim is_in_order(text, suffixes)
  claim (every at in suffixes { at < text.size }), every at in 0..text.size { lists(suffixes, at) }

  if text.is_empty() { return }

  // Inducing from unsorted valleys sorts each one as far as the next valley.
  count_symbols(text, edit sizes[..alphabet])
  point_at_ends(proof_only(text), sizes[..alphabet], edit cursors[..alphabet])
  unsorted = seed_valleys(text, edit suffixes, edit cursors[..alphabet])
  induce(
    text,
    unsorted,
    edit suffixes,
    sizes[..alphabet],
    edit cursors[..alphabet],
    only_valleys: true,
  )
  spec induced = suffixes
  valleys = move_to_front(edit suffixes)
  proof {
    kept_valleys(text, unsorted, induced, suffixes[..valleys])
    valleys_are_sparse(text, text.size)
  }

  // If some tie that far, sort the suffixes of a text that has one symbol for each valley. It's at
  // most half as long, so this goes at most 31 calls deep.
  names = name_valleys(text, unsorted, suffixes[..valleys], edit suffixes[valleys..])
  if names < valleys {
    reduce(proof_only(text), edit suffixes[valleys..], names)
    suffixes.edit_split(valleys, (sorted, rest) => {
      sort_suffixes(rest[..valleys], names, edit sorted, edit sizes, edit cursors)
      restore_positions(text, edit sorted, edit rest[..valleys])
    })

    count_symbols(text, edit sizes[..alphabet])
  }

  point_at_ends(proof_only(text), sizes[..alphabet], edit cursors[..alphabet])
  seeds = seed_sorted_valleys(text, valleys, edit suffixes, edit cursors[..alphabet])
  induce(
    text,
    seeds,
    edit suffixes,
    sizes[..alphabet],
    edit cursors[..alphabet],
    only_valleys: false,
  )
  proof sorted_seeds_sort_all(text, seeds, suffixes)
}

// The suffixes that begin with the same symbol have a run of `suffixes` to themselves,
// their *bucket*.
fn count_symbols(text: [u32], edit sizes: [u32]) {
  proved require is_text(text, sizes.size)
  claim never panics
  claim are_sizes(text, sizes)

  sizes.fill(0)
  for symbol in text { sizes[symbol] += 1 }
}

fn point_at_starts(text: ProofOnly<List<u32>>, sizes: [u32], edit cursors: [u32]) {
  proved require is_text(text, sizes.size), are_sizes(text, sizes), cursors.size == sizes.size
  claim never panics
  claim are_at_starts(text, cursors)

  var total: u32 = 0
  for symbol, size in sizes {
    invariant total == first_rank(text, 2 * symbol)

    cursors[symbol] = total
    total += size
  }
}

fn point_at_ends(text: ProofOnly<List<u32>>, sizes: [u32], edit cursors: [u32]) {
  proved require is_text(text, sizes.size), are_sizes(text, sizes), cursors.size == sizes.size
  claim never panics
  claim are_at_ends(text, cursors)

  var total: u32 = 0
  for symbol, size in sizes {
    invariant total == first_rank(text, 2 * symbol)

    total += size
    cursors[symbol] = total
  }
}

inline fn push_front(edit suffixes: [u32], edit cursor: u32, entry: u32) {
  suffixes[cursor] = entry
  cursor += 1
}

inline fn push_back(edit suffixes: [u32], edit cursor: u32, entry: u32) {
  cursor -= 1
  suffixes[cursor] = entry
}

// For a scan from the end of the text. Says whether `at` is a valley, and changes `rises` from
// whether its suffix rises to whether the one before it does.
inline fn passes_valley(text: [u32], at: Int, edit rises: Bool) -> Bool {
  proved require 0 < at < text.size, rises == rises_at(text, at)
  claim never panics
  claim result == is_valley(text, at), rises == rises_at(text, at - 1)

  previous_rises = Int(text[at - 1]) < Int(text[at]) + Int(rises)
  replace(edit rises, previous_rises) & (not previous_rises)
}

// Puts the valleys at the ends of their buckets, and zeros elsewhere.
fn seed_valleys(text: [u32], edit suffixes: [u32], edit cursors: [u32]) -> Ranks {
  proved require is_text(text, cursors.size), 0 < text.size == suffixes.size
  proved require are_at_ends(text, cursors)
  claim never panics
  claim are_seeds(text, result), holds(suffixes, result)

  suffixes.fill(0)
  var ranks: Ranks = proof_only(none_placed(text)), rises = false
  for at in reverse 1..text.size {
    invariant every other in 0..text.size {
      (ranks[other] != text.size) == (other >= at and is_valley(text, other))
    }

    if passes_valley(text, at, edit rises) {
      place_rising(text, u32(at), edit suffixes, edit cursors, edit ranks)
    }
  }

  ranks
}

// The same, for valleys that are at the front of `suffixes`. It keeps them in that order.
fn seed_sorted_valleys(
  text: [u32],
  valleys: Size,
  edit suffixes: [u32],
  edit cursors: [u32],
) -> Ranks {
  proved require is_text(text, cursors.size), valleys <= text.size == suffixes.size
  proved require are_at_ends(text, cursors), are_sorted_valleys(text, suffixes[..valleys])
  claim never panics
  claim are_seeds(text, result), holds(suffixes, result), are_sorted_seeds(text, result)

  spec sorted = suffixes[..valleys]
  suffixes[valleys..].fill(0)
  var ranks: Ranks = proof_only(none_placed(text))
  proof backward_fill_starts(text, ranks, cursors)
  for rank in reverse 0..valleys {
    invariant every other in 0..text.size {
      ranks[other] == text.size
        or (is_valley(text, other)
          and rank <= ranks[other] < text.size
          and suffixes[ranks[other]] == other)
    }

    invariant every index, entry in suffixes {
      if index < rank {
        entry == sorted[index]
      } else {
        entry == 0 or (entry < text.size and ranks[entry] == index)
      }
    }

    if rank >= lookahead { text.prefetch(suffixes[rank - lookahead]) }
    proof move_step(text, sorted, ranks, cursors, rank)
    at = replace(edit suffixes[rank], 0)
    place_rising(text, at, edit suffixes, edit cursors, edit ranks)
  }

  proof moved_seeds_are_sorted(text, sorted, ranks)
  ranks
}

// Starts from valleys at the ends of their buckets, and zeros elsewhere. A zero also stands for
// position 0, which does no harm, since no suffix comes before that one. With `only_valleys`, every
// entry but the valleys is left as a zero.
inline fn induce(
  text: [u32],
  seeds: Ranks,
  edit suffixes: [u32],
  sizes: [u32],
  edit cursors: [u32],
  only_valleys: Bool,
) {
  proved require is_text(text, sizes.size), are_sizes(text, sizes), cursors.size == sizes.size
  proved require 0 < text.size == suffixes.size, are_seeds(text, seeds), holds(suffixes, seeds)
  claim never panics
  claim is_induced_order(text, seeds, suffixes, only_valleys)

  point_at_starts(proof_only(text), sizes, edit cursors)
  fallen = induce_falling(text, seeds, edit suffixes, edit cursors, only_valleys)
  point_at_ends(proof_only(text), sizes, edit cursors)
  ranks = induce_rising(text, seeds, fallen, edit suffixes, edit cursors, only_valleys)
  proof order_is_induced(text, seeds, ranks, suffixes, only_valleys)
}

inline fn induce_falling(
  text: [u32],
  seeds: Ranks,
  edit suffixes: [u32],
  edit cursors: [u32],
  only_valleys: Bool,
) -> Ranks {
  proved require is_text(text, cursors.size), 0 < text.size == suffixes.size
  proved require are_seeds(text, seeds), holds(suffixes, seeds)
  proved require are_at_starts(text, cursors)
  claim never panics
  claim have_fallen(text, seeds, result)
  claim holds_forward(text, suffixes, result, text.size, only_valleys)

  var ranks = seeds

  place_falling(text, u32(text.size - 1), edit suffixes, edit cursors, edit ranks)
  for rank in 0..suffixes.size {
    invariant fills_forward(text, ranks, cursors)
    invariant is_placed_before(text, seeds, ranks, rank)
    invariant holds_forward(text, suffixes, ranks, rank, only_valleys)

    if suffixes.get(rank + lookahead) is some(soon) { text.prefetch(Int(soon) - 1) }
    entry = suffixes[rank]
    if 0 < entry < follows_a_rise {
      proof forward_step(text, seeds, ranks, cursors, entry - 1)
      if only_valleys { suffixes[rank] = 0 }
      place_falling(text, entry - 1, edit suffixes, edit cursors, edit ranks)
    }
  }

  ranks
}

inline fn induce_rising(
  text: [u32],
  seeds: Ranks,
  fallen: Ranks,
  edit suffixes: [u32],
  edit cursors: [u32],
  only_valleys: Bool,
) -> Ranks {
  proved require is_text(text, cursors.size), have_fallen(text, seeds, fallen)
  proved require holds_forward(text, suffixes, fallen, text.size, only_valleys)
  proved require are_at_ends(text, cursors)
  claim never panics
  claim is_induced(text, seeds, result), holds_backward(text, suffixes, result, 0, only_valleys)

  var ranks: Ranks = proof_only(without_rising(text, fallen))
  proof backward_fill_starts(text, ranks, cursors)

  for rank in reverse 0..suffixes.size {
    invariant fills_backward(text, ranks, cursors)
    invariant is_placed_after(text, fallen, ranks, rank)
    invariant follow_the_next(text, ranks, true)
    invariant holds_backward(text, suffixes, ranks, rank, only_valleys)

    if suffixes.get(rank - lookahead) is some(soon) {
      text.prefetch(Int(soon) - follows_a_rise - 1)
    }

    entry = suffixes[rank]
    if entry > follows_a_rise {
      at = entry - follows_a_rise
      proof backward_step(text, fallen, ranks, cursors, at - 1)
      suffixes[rank] = if only_valleys { 0 } else { at }
      place_rising(text, at - 1, edit suffixes, edit cursors, edit ranks)
    }
  }

  proof scans_induce(text, seeds, fallen, ranks)
  ranks
}

inline fn place_falling(
  text: [u32],
  at: u32,
  edit suffixes: [u32],
  edit cursors: [u32],
  edit ranks: Ranks,
) {
  proved require fills_forward(text, ranks, cursors), suffixes.size == text.size
  proved require at < text.size, not rises_at(text, at), ranks[at] == text.size
  spec rank = (old cursors)[text[at]]
  claim never panics
  claim rank < text.size, every other in 0..text.size { (old ranks)[other] != rank }
  claim ranks == (old ranks).with_item_at(at, rank), fills_forward(text, ranks, cursors)
  claim suffixes == (old suffixes).with_item_at(rank, u32(entry_for(text, at)))

  proof front_has_room(text, ranks, cursors, at)
  ranks = proof_only(ranks.with_item_at(at, cursors[text[at]]))
  previous_rises = at > 0 and text[at - 1] < text[at]
  push_front(edit suffixes, edit cursors[text[at]], marked(at, previous_rises))
}

inline fn place_rising(
  text: [u32],
  at: u32,
  edit suffixes: [u32],
  edit cursors: [u32],
  edit ranks: Ranks,
) {
  proved require fills_backward(text, ranks, cursors), suffixes.size == text.size
  proved require rises_at(text, at), ranks[at] == text.size
  spec rank = (old cursors)[text[at]] - 1
  claim never panics
  claim 0 <= rank < text.size, every other in 0..text.size { (old ranks)[other] != rank }
  claim ranks == (old ranks).with_item_at(at, rank), fills_backward(text, ranks, cursors)
  claim suffixes == (old suffixes).with_item_at(rank, u32(entry_for(text, at)))

  proof back_has_room(text, ranks, cursors, at)
  ranks = proof_only(ranks.with_item_at(at, cursors[text[at]] - 1))
  previous_rises = at > 0 and text[at - 1] <= text[at]
  push_back(edit suffixes, edit cursors[text[at]], marked(at, previous_rises))
}

inline fn marked(at: u32, previous_rises: Bool) -> u32 {
  proved require at < follows_a_rise
  claim result == if previous_rises { at + follows_a_rise } else { at }

  at | (u32(Int(previous_rises)) * follows_a_rise)
}

// Moves the entries that aren't zero to the front, in order, and returns how many there are.
fn move_to_front(edit entries: [u32]) -> Size {
  claim never panics
  claim result <= entries.size, are_nonzeros(old entries, entries[..result])

  var count: Size = 0
  for at in 0..entries.size {
    // Each entry that's kept goes to the count of those before it.
    invariant count == nonzeros_before(old entries, at)

    entry = entries[at]
    entries[count] = entry
    count += Int(entry != 0)
  }

  count
}

// Numbers the valleys from 1 in their sorted order, with the same number for those that match as
// far as the next valley, and returns the last number. No two valleys are adjacent, so the one at
// `at` has `names[at / 2]` to itself. The other entries become zeros.
fn name_valleys(text: [u32], seeds: Ranks, sorted: [u32], edit names: [u32]) -> Size {
  proved require 0 < text.size < follows_a_rise, text.size <= 2 * names.size
  proved require are_induced_valleys(text, seeds, sorted)
  claim never panics
  claim are_names(text, names, result)
  claim result < sorted.size or are_sorted_valleys(text, sorted)

  // Until it's named, a valley's entry is the size of its stretch.
  measure_stretches(text, edit names)

  // The next valley's own symbol needn't be compared, since the next name stands for it.
  var name: u32 = 0, previous = text[..0]
  for rank, at in sorted {
    invariant name == last_name(text, sorted, rank)
    invariant previous == if rank == 0 { text[..0] } else { stretch_at(text, sorted[rank - 1]) }
    invariant every index, valley in sorted {
      names[valley / 2]
        == if index < rank {
          last_name(text, sorted, index + 1)
        } else {
          next_valley(text, valley) - valley
        }
    }

    if sorted.get(rank + lookahead) is some(soon) {
      text.prefetch(soon)
      names.prefetch(soon / 2)
    }

    stretch = text[at..at + names[at / 2]]
    if stretch != previous { name += 1 }
    names[at / 2] = name
    previous = stretch
  }

  proof naming_is_done(text, seeds, sorted, names)
  name
}

// Sets `sizes[at / 2]` to the distance from the valley at `at` to the next one or the end of the
// text, and the other entries to zeros.
fn measure_stretches(text: [u32], edit sizes: [u32]) {
  proved require 0 < text.size < follows_a_rise, text.size <= 2 * sizes.size
  claim never panics
  claim are_only_at_valleys(text, sizes)
  claim every at in 0..text.size {
    not is_valley(text, at) or sizes[at / 2] == next_valley(text, at) - at
  }

  sizes.fill(0)
  var next = text.size, rises = false
  for at in reverse 1..text.size {
    invariant rises == rises_at(text, at - 1), next == next_valley(text, at - 1)

    if passes_valley(text, at, edit rises) {
      sizes[at / 2] = u32(next - at)
      next = at
    }
  }
}

// Moves the names to the front, and counts them from 0, so that they're a text to be sorted.
fn reduce(text: ProofOnly<List<u32>>, edit names: [u32], last: Size) {
  spec valleys = valleys_before(text, text.size)
  proved require are_names(text, names, last)
  claim never panics
  claim valleys <= names.size, is_reduction(text, names[..valleys])
  claim every name in names[..valleys] { name < last }

  count = move_to_front(edit names)
  spec kept = names[..count]
  proof kept_names(text, old names, last, kept)
  for edit name in names[..count] { name -= 1 }
}

// `sorted` has the sorted suffixes of `reduced`, each as a count of earlier valleys. This turns
// each into that valley's position, and writes over `reduced`.
fn restore_positions(text: [u32], edit sorted: [u32], edit reduced: [u32]) {
  proved require 0 < text.size < follows_a_rise, is_reduction(text, reduced)
  proved require sorted.size == reduced.size, every index in sorted { index < reduced.size }
  proved require is_in_order(reduced, sorted)
  claim never panics
  claim are_sorted_valleys(text, sorted)

  list_valleys(text, edit reduced)
  for edit entry in sorted { entry = reduced[entry] }

  prove every later in 0..sorted.size {
    every earlier in 0..later { precedes(text, sorted[earlier], sorted[later]) }
  } by {
    reduction_keeps_order(text, old reduced, sorted[earlier], sorted[later])
  }
}

fn list_valleys(text: [u32], edit positions: [u32]) {
  proved require 0 < text.size < follows_a_rise, positions.size == valleys_before(text, text.size)
  claim never panics
  claim every index, at in positions { is_valley(text, at) and valleys_before(text, at) == index }

  var cursor = u32(positions.size), rises = false
  for at in reverse 1..text.size {
    invariant rises == rises_at(text, at - 1), cursor == valleys_before(text, at) <= positions.size
    invariant every index in cursor..positions.size {
      is_valley(text, positions[index]) and valleys_before(text, positions[index]) == index
    }

    if passes_valley(text, at, edit rises) { push_back(edit positions, edit cursor, u32(at)) }
  }
}
