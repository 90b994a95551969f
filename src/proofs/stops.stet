// Why carrying the least stop backward gives each position its exact reach.

part of corpus

pub proof fn ends_are_in_order(word_count: Int, manuscript_ends: [u32], gaps: [Gap]) {
  require is_well_formed(word_count, manuscript_ends, gaps)
  claim every later in 0..manuscript_ends.size {
    every earlier in 0..later { manuscript_ends[earlier] <= manuscript_ends[later] }
  }

  claim every end in manuscript_ends { end <= word_count }
}

spec fn is_noted(start: Int, end: Int, stops: [u32]) -> Bool {
  end <= 0 or (end <= stops.size and stops[end - 1] <= start)
}

// Each entry is the end of the corpus, or the start of a gap or a boundary that ends just after it.
spec fn are_stops(manuscript_ends: [u32], gaps: [Gap], stops: [u32]) -> Bool {
  every at, stop in stops {
    stop == stops.size
      or (stop == at + 1 and manuscript_ends.has(stop))
      or (stop <= at + 1 and any gap in gaps { gap.start == stop and gap.end == at + 1 })
  }
}

// The least of the stops from `at` on.
spec fn first_stop(stops: [u32], at: Int) -> Int {
  decreases stops.size - at
  claim 0 <= result <= stops.size

  if 0 <= at < stops.size { min(Int(stops[at]), first_stop(stops, at + 1)) } else { stops.size }
}

spec fn passing_before(stops: [u32], end: Int) -> Int {
  count_below(end, at => first_stop(stops, at) > at)
}

proof fn first_stop_is_least(stops: [u32], at: Int) {
  require 0 <= at <= stops.size
  decreases stops.size - at
  claim every later in at..stops.size { first_stop(stops, at) <= stops[later] }
  claim first_stop(stops, at) == stops.size
    or any later in at..stops.size { first_stop(stops, at) == stops[later] }

  if at < stops.size { first_stop_is_least(stops, at + 1) }
}

proof fn stops_give_reach(manuscript_ends: [u32], gaps: [Gap], stops: [u32], reach: [u32]) {
  require are_stops(manuscript_ends, gaps, stops),
    every end in manuscript_ends { is_noted(end, end, stops) }
  require every gap in gaps { is_noted(gap.start, gap.end, stops) }
  require reach.size == stops.size
  require every at in 0..reach.size { reach[at] == max(first_stop(stops, at) - at, 0) }
  claim is_reach(manuscript_ends, gaps, reach), counts_down(reach)
  claim readable_before(reach, reach.size) == passing_before(stops, stops.size)

  // A reach ends at the least of the stops after it, so none of the others breaks it.
  prove every at in 0..reach.size {
    reach[at] == 0 or is_unbroken(manuscript_ends, gaps, at, at + reach[at])
  } by {
    first_stop_is_least(stops, at)
  }
}
