// Why the rows that the pass offers, and those that the table keeps, are what rules.stet asks for.

import ../ranking { Phrase }
import ../repeats
import ../rules { Input }
import ../suffix_array { common }
import ./counting { lists }
import ./indexing { Index, occurring_is_sharing, order_is_the_rules }
import ./runs { Run, ranked }
import ./trimming

spec fn run_of(row: Phrase) -> Run {
  first = row.first_suffix
  Run { start: row.start, length: row.length, first, end: first + row.occurrences }
}

proof fn row_is_a_run(index: Index, row: Phrase) {
  require index.is_right(), ranked(index).is_row(row)
  claim run_of(row).is_in(index), row.occurrences >= 2
  claim row.start == index.suffixes[run_of(row).end - 1]
  claim row.length <= repeats.least_shared(index.shared, row.first_suffix, run_of(row).end)

  end = run_of(row).end
  repeats.least_is_least(index.shared, row.first_suffix, end)
  occurring_is_sharing(index, index.suffixes[end - 2], row.length, row.start)
}

proof fn row_is_right(index: Index, row: Phrase) {
  require index.is_right(), ranked(index).is_row(row)
  claim index.input.is_wanted(row.start, row.length), index.input.is_exact(row, index.suffixes)

  row_is_a_run(index, row)
  runs.run_has_the_occurrences(index, run_of(row))
  runs.run_counts_occurrences(index, run_of(row))
  runs.run_counts_sagas(index, run_of(row))

  whole = repeats.least_shared(index.shared, row.first_suffix, run_of(row).end)
  group = Run { ..run_of(row), length: whole }
  trimming.run_has_a_whole_phrase(index, run_of(row))
  runs.run_extends_right(index, group)
  runs.run_extends_left(index, group)
  trimming.trimmed_length_is_the_rules(index.input, row.start, whole, row.length)
}

spec fn run_start(shared: [u32], length: Int, rank: Int) -> Int {
  require 0 <= rank < shared.size
  decreases rank
  claim 0 <= result <= rank, result == 0 or shared[result] < length
  claim every later in result + 1..rank + 1 { shared[later] >= length }

  if rank == 0 or shared[rank] < length { rank } else { run_start(shared, length, rank - 1) }
}

spec fn run_end(shared: [u32], length: Int, rank: Int) -> Int {
  require 0 <= rank < shared.size
  decreases shared.size - rank
  claim rank < result <= shared.size, result == shared.size or shared[result] < length
  claim every later in rank + 1..result { shared[later] >= length }

  is_last = rank + 1 == shared.size or shared[rank + 1] < length
  if is_last { rank + 1 } else { run_end(shared, length, rank + 1) }
}

// The length of a whole phrase that trims to this one, among those of up to `most` words.
spec fn whole_length(input: Input, start: Int, length: Int, most: Int) -> Int {
  require any whole in length..most + 1 {
    input.is_whole(start, whole) and input.trims_to(start, whole, length)
  }

  decreases most
  claim input.is_whole(start, result), input.trims_to(start, result, length)

  is_found = input.is_whole(start, most) and input.trims_to(start, most, length)
  if is_found { most } else { whole_length(input, start, length, most - 1) }
}

// The pass offers a row for each wanted phrase.
proof fn wanted_has_a_row(index: Index, offered: [Phrase], start: Int, length: Int) {
  require index.is_right(),
    ranked(index).are_the_rows(offered),
    index.input.is_wanted(start, length)
  claim any row in offered {
    row.length == length and Run { ..run_of(row), start }.is_in(index)
  }

  indexing.index_keeps_the_rules(index)
  own = index.suffixes.find_where(at => at == start) else 0
  first = run_start(index.shared, length, own)
  end = run_end(index.shared, length, own)
  run = Run { start, length, first, end }

  whole = whole_length(index.input, start, length, index.reach.size)
  longer = Run {
    start,
    length: whole,
    first: run_start(index.shared, whole, own),
    end: run_end(index.shared, whole, own),
  }

  runs.run_counts_sagas(index, run)
  trimming.own_group_trims_alike(index, run, longer)
  trimming.trimmed_length_is_the_rules(
    index.input,
    index.suffixes[end - 1],
    repeats.least_shared(index.shared, first, end),
    length,
  )
  row = Phrase {
    start: index.suffixes[end - 1],
    length: u32(length),
    sagas: u32(index.input.saga_count(start, length)),
    occurrences: u32(end - first),
    first_suffix: u32(first),
  }

  unfold ranked(index).is_row(row)
}

// Two rows of the same length are the same row, or else their runs are apart.
proof fn rows_are_apart(index: Index, a: Phrase, b: Phrase) {
  require index.is_right(), ranked(index).is_row(a), ranked(index).is_row(b)
  require a.length == b.length, a.first_suffix <= b.first_suffix
  claim a == b or run_of(a).end <= b.first_suffix

  row_is_a_run(index, a)
  row_is_a_run(index, b)
}

// A row that's better than another ranks above that one's phrase, wherever that's said to start.
proof fn better_row_ranks_above(index: Index, row: Phrase, other: Phrase, start: Int) {
  require index.is_right(), ranked(index).is_row(row), ranked(index).is_row(other)
  require row != other, not ranking.is_better_row(index.input.choices.order, other, row)

  spec run = Run { ..run_of(other), start }

  require run.is_in(index)

  claim index.input.ranks_above(row, start, other.length)

  runs.run_counts_occurrences(index, run)
  runs.run_counts_sagas(index, run)
  if row.length == other.length and row.first_suffix <= other.first_suffix {
    row_is_a_run(index, row)
    runs.run_has_the_occurrences(index, run_of(row))
    order_is_the_rules(index, row.start, start)
  }
}

proof fn each_phrase_has_one_row(index: Index, a: Phrase, b: Phrase) {
  require index.is_right(), ranked(index).is_row(a), ranked(index).is_row(b), a != b
  claim not index.input.is_row_for(a, b.start, b.length)

  if a.length == b.length {
    if a.first_suffix <= b.first_suffix { rows_are_apart(index, a, b) }

    row_is_a_run(index, b)
    runs.run_has_the_occurrences(index, run_of(b))
  }
}

proof fn wanted_is_kept_or_outranked(
  index: Index,
  offered: [Phrase],
  rows: [Phrase],
  start: Int,
  length: Int,
) {
  require index.is_right(),
    ranked(index).are_the_rows(offered),
    ranking.are_best_of(index.input.choices.order, rows, offered)
  require index.input.is_wanted(start, length)
  claim (any row in rows { index.input.is_row_for(row, start, length) })
    or (rows.size < offered.size
      and every row in rows { index.input.ranks_above(row, start, length) })

  wanted_has_a_row(index, offered, start, length)
  prove every own in offered {
    if own.length == length and Run { ..run_of(own), start }.is_in(index) {
      index.input.is_row_for(own, start, length)
        and (rows.has(own) or every row in rows { index.input.ranks_above(row, start, length) })
    }
  } by {
    runs.run_has_the_occurrences(index, Run { ..run_of(own), start })
    if not rows.has(own) {
      prove every row in rows { index.input.ranks_above(row, start, length) } by {
        better_row_ranks_above(index, row, own, start)
      }
    }
  }
}

proof fn best_are_kept(index: Index, offered: [Phrase], rows: [Phrase]) {
  require index.is_right(),
    ranked(index).are_the_rows(offered),
    ranking.are_best_of(index.input.choices.order, rows, offered)
  claim index.input.has_the_best(rows, rows.size < offered.size)

  prove every start in 0..index.reach.size {
    every length in 1..index.reach.size + 1 {
      if index.input.is_wanted(start, length) {
        (any row in rows { index.input.is_row_for(row, start, length) })
          or (rows.size < offered.size
            and every row in rows { index.input.ranks_above(row, start, length) })
      }
    }
  } by {
    wanted_is_kept_or_outranked(index, offered, rows, start, length)
  }
}

pub proof fn count_keeps_the_rules(index: Index, offered: [Phrase]) {
  require index.is_right(), ranked(index).are_the_rows(offered), offered.size <= index.reach.size
  claim index.input.has_phrase_count(offered.size)

  best_are_kept(index, offered, offered)
  prove every row in offered { index.input.is_wanted(row.start, row.length) } by {
    row_is_right(index, row)
  }

  prove every later in 0..offered.size {
    every earlier in 0..later {
      not index.input.is_row_for(offered[earlier], offered[later].start, offered[later].length)
    }
  } by {
    each_phrase_has_one_row(index, offered[earlier], offered[later])
  }
}

pub proof fn table_keeps_the_rules(index: Index, offered: [Phrase], rows: [Phrase]) {
  require index.is_right(),
    ranked(index).are_the_rows(offered),
    ranking.are_best_of(index.input.choices.order, rows, offered)
  require every later in 0..rows.size {
    every earlier in 0..later {
      not ranking.is_better_row(index.input.choices.order, rows[later], rows[earlier])
    }
  }

  claim every row in rows {
    index.input.is_wanted(row.start, row.length) and index.input.is_exact(row, index.suffixes)
  }

  claim index.input.are_ranked(rows), index.input.has_the_best(rows, rows.size < offered.size)

  best_are_kept(index, offered, rows)
  prove every row in rows {
    index.input.is_wanted(row.start, row.length) and index.input.is_exact(row, index.suffixes)
  } by {
    row_is_right(index, row)
  }

  prove every later in 0..rows.size {
    every earlier in 0..later {
      index.input.ranks_above(rows[earlier], rows[later].start, rows[later].length)
    }
  } by {
    row_is_a_run(index, rows[later])
    better_row_ranks_above(index, rows[earlier], rows[later], rows[later].start)
  }
}

pub proof fn row_can_be_read(index: Index, row: Phrase) {
  require index.input.is_wanted(row.start, row.length), index.input.is_exact(row, index.suffixes)
  claim index.input.can_read_all(row, index.suffixes)
}

pub proof fn wanted_is_in_different_sagas(index: Index, start: Int, length: Int) {
  require index.is_right(), index.input.is_wanted(start, length)
  claim index.input.is_in_different_sagas(start, length)

  limit = index.input.ends.size
  first = counting.nth_passing(0, limit, saga => index.input.occurs_in(start, length, saga))
  second = counting.nth_passing(1, limit, saga => index.input.occurs_in(start, length, saga))
  prove first != second
}
