import random
import ./src/model { Index, Row }
import ./src/samples { Sample, junk }

data Answer { index: Index, rows: List<Row>, phrase_count: Size }

// Calls the library with junk in its buffers, each of which has `slack` more entries than it needs.
// With no choices, it calls `find_phrases`.
fn run(sample: Sample, capacity: Size, slack: Size = 0, choices: Choices? = none) -> Answer {
  size = sample.words.size
  var suffixes = junk(size + slack), shared = junk(size + slack)
  var scratch = junk(scratch_size(size, sample.manuscript_ends.size) + slack)
  var table = List.filled(capacity, Phrase { length: 999 })
  Sample { words, manuscript_ends, gaps } = sample
  summary = if choices is some(chosen) {
    find_phrases_with(
      words,
      manuscript_ends,
      gaps,
      chosen,
      edit suffixes,
      edit shared,
      edit scratch,
      edit table,
    )
  } else {
    find_phrases(words, manuscript_ends, gaps, edit suffixes, edit shared, edit scratch, edit table)
  }

  rows = table[..summary.row_count].map(phrase => Row {
    words: sample.words[phrase.start..phrase.start + phrase.length].list(),
    sagas: phrase.sagas,
    starts: suffixes[phrase.first_suffix..phrase.first_suffix + phrase.occurrences].sorted(),
  })

  suffixes.truncate(summary.suffix_count)
  shared.truncate(summary.suffix_count)
  Answer { index: Index { suffixes, shared }, rows, phrase_count: summary.phrase_count }
}

// Shows each row as its words, its sagas and its occurrences.
fn show(rows: [Row]) -> Text {
  rows
    .map(row => {
      "{row.words.map(word => u8(word + 'a')).utf8_lossy()} {row.sagas} {row.starts.size}"
    })
    .join(", ")
}

fn phrases(text: Str) -> Text { show(run(samples.parse(text), text.size).rows) }

test phrases {
  // A phrase has to be in two sagas, but each of its occurrences counts.
  ""                       => ""
  "abab"                   => ""
  "abab|c"                 => ""
  "abab|ab"                => "ab 2 3"
  "aaa|aa"                 => "aa 2 3, a 2 5"

  // A part of a longer phrase is listed only if it also occurs without the rest.
  "xabcy|zabcw"            => "abc 2 2"
  "abc|abc|abc"            => "abc 3 3"
  "abc|abc|b"              => "abc 2 2, b 3 3"
  "abc|abcxbc"             => "abc 2 2, bc 2 3"
  "abcabc|ab"              => "ab 2 3"

  // It's also listed if the longer phrase has it twice.
  "abac|abac"              => "abac 2 2, a 2 4"

  // Nothing is read across a saga's end or a gap, or from inside a gap.
  "ab|cd|abcd"             => "ab 2 2, cd 2 2"
  "ab,cd|abcd"             => "ab 2 2, cd 2 2"
  "b?c|bac"                => "b 2 2, c 2 2"
  "b?c|b?c"                => "b 2 2, c 2 2"
  "??|??"                  => ""

  // The passages of one saga count as one saga, and an empty saga counts as none.
  "ab?ab,ab"               => ""
  "|ab||ab|"               => "ab 2 2"

  // Length comes before the number of sagas.
  "abc|abc|de|de|de|fg|fg" => "abc 2 2, de 3 3, fg 2 2"
}

fn expected(sample: Sample, capacity: Size, choices: Choices = Choices {}) -> Answer {
  rows = model.rows(sample, choices)
  Answer {
    index: model.index(sample),
    rows: rows.first_items(capacity).list(),
    phrase_count: rows.size,
  }
}

test "every tiny corpus gives the model's answer" {
  size = each(0..=6)
  for number in 0..5.pow(size) {
    sample = samples.numbered(size, number)
    expect run(sample, size) == expected(sample, size)
  }
}

test "a random corpus gives the model's answer" (seed: u32) {
  sample = samples.generate(seed, 90)
  expect run(sample, 90) == expected(sample, 90)
}

test "a small table gets the best rows, and the full count" (seed: u32, capacity: u8) {
  sample = samples.generate(seed, 60)
  expect run(sample, capacity % 8) == expected(sample, capacity % 8)
}

test "buffers may be larger than they need to be" (seed: u32) {
  sample = samples.generate(seed, 40)
  expect run(sample, 500, slack: 3) == expected(sample, 500)
}

// Returns why a call on four words in two sagas is refused, and expects it to write nothing.
fn refusal(last_end: u32, suffixes_size: Size, shared_size: Size, scratch_entries: Size) -> Text {
  var suffixes = junk(suffixes_size), shared = junk(shared_size), scratch = junk(scratch_entries)
  var table = [Phrase {}]
  _ = find_phrases(
    [1, 2, 1, 2],
    [2, last_end],
    [],
    edit suffixes,
    edit shared,
    edit scratch,
    edit table,
  ) catch why {
    expect (suffixes + shared + scratch) == junk(suffixes_size + shared_size + scratch_entries)
    expect table == [Phrase {}]
    return "{why}"
  }

  "accepted"
}

test refusal {
  4, 4, 4, 14 => "accepted"
  3, 4, 4, 14 => "the sagas end at 3, but the words end at 4"
  4, 3, 4, 14 => "the suffixes buffer needs room for 4 numbers"
  4, 4, 3, 14 => "the shared buffer needs room for 4 numbers"
  4, 4, 4, 13 => "the scratch buffer needs room for 14 numbers"
}

// Shows the rows of a search with choices, and how many phrases met them.
fn chosen(text: Str, choices: Choices, capacity: Size = 99) -> Text {
  answer = run(samples.parse(text), capacity, choices: choices)
  "[{show(answer.rows)}] of {answer.phrase_count}"
}

const one_stock_phrase = "abcde|abcdf|gcdh"

test "a small table gets the best phrases that are in enough sagas" {
  expect chosen(one_stock_phrase, Choices {}) == "[abcd 2 2, cd 3 3] of 2"
  expect chosen(one_stock_phrase, Choices { least_sagas: 3 }, 1) == "[cd 3 3] of 1"
  expect chosen(one_stock_phrase, Choices { least_sagas: 4 }) == "[] of 0"
}

test "a phrase that's too long isn't cut, and doesn't bring back its parts" {
  expect chosen(one_stock_phrase, Choices { most_words: 3 }) == "[cd 3 3] of 1"
  expect chosen(one_stock_phrase, Choices { least_words: 3, most_words: 3 }) == "[] of 0"
  expect chosen(one_stock_phrase, Choices { least_words: 4, most_words: 4 }) == "[abcd 2 2] of 1"
}

test "by sagas, a stock phrase comes before a copied passage" {
  expect chosen(one_stock_phrase, Choices { order: :by_sagas }) == "[cd 3 3, abcd 2 2] of 2"
  expect chosen(one_stock_phrase, Choices { order: :by_sagas }, 1) == "[cd 3 3] of 2"
}

test "by sagas, a tie goes to length, then occurrences, then word numbers" {
  expect chosen("ef,cd,ab,ghi,k|ef,ef,cd,ab,ghi,k|k", Choices { order: :by_sagas })
    == "[k 3 3, ghi 2 2, ef 2 3, ab 2 2, cd 2 2] of 5"
}

test "a limit may be beyond any corpus" {
  huge = each(u64(1 << 32), u64((1 << 32) + 2), u64.max_value())
  expect chosen(one_stock_phrase, Choices { least_words: huge }) == "[] of 0"
  expect chosen(one_stock_phrase, Choices { least_sagas: huge }) == "[] of 0"
  expect chosen(one_stock_phrase, Choices { most_words: huge }) == "[abcd 2 2, cd 3 3] of 2"
}

test "the manuscripts of a saga count as one saga, with all their occurrences" {
  text = "abcd|xbcy|abcd"
  answer = run(samples.parse(text), 12, choices: Choices { saga_numbers: [2, 0, 2] })
  expect answer.rows == [Row { words: [1, 2], sagas: 2, starts: [1, 5, 9] }]
  expect chosen(text, Choices { saga_numbers: [2, 0, 2], least_sagas: 3 }) == "[] of 0"
  expect chosen(text, Choices { saga_numbers: [1, 1, 1] }) == "[] of 0"
}

test "a phrase stops between two manuscripts of a saga, and has to extend in them all" {
  expect chosen("ab|cd|abcd", Choices { saga_numbers: [0, 0, 1] }) == "[ab 2 2, cd 2 2] of 2"
  expect chosen("abc|ab,c|abc", Choices { saga_numbers: [0, 0, 1] })
    == "[abc 2 2, ab 2 3, c 2 3] of 3"
}

test "every way of numbering a tiny corpus's manuscripts gives the model's answer" {
  size = each(0..=5)
  for number in 0..5.pow(size) {
    sample = samples.numbered(size, number)
    count = sample.manuscript_ends.size

    // With more manuscripts than this, there's at most one word.
    if count > 4 { continue }
    for numbering in 0..count.pow(count) {
      numbers = List.filled_by(count, at => u32(numbering / count.pow(at) % count))
      choices = Choices { saga_numbers: numbers[..], order: :by_sagas }
      expect run(sample, size, choices: choices) == expected(sample, size, choices)
    }
  }
}

test "the default choices give the answer of find_phrases" (seed: u32, capacity: u8) {
  sample = samples.generate(seed, 90)
  expect run(sample, capacity % 40, choices: Choices {}) == run(sample, capacity % 40)
}

test "any choices give the model's answer" (seed: u32, choices_seed: u32) {
  sample = samples.generate(seed, 60)
  var rng = random.new(choices_seed)
  least_words = u64(1 + rng.below(3))
  numbers = sample.manuscript_ends.map(_ => u32(rng.below(sample.manuscript_ends.size)))
  choices = Choices {
    saga_numbers: if rng.chance(0.7) { numbers[..] } else { none },
    least_sagas: u64(2 + rng.below(2) * rng.below(3)),
    least_words,
    most_words: if rng.chance(0.5) { least_words + u64(rng.below(4)) } else { none },
    order: if rng.chance(0.5) { :by_length } else { :by_sagas },
  }

  for capacity in [rng.below(6), 60] {
    expect run(sample, capacity, choices: choices) == expected(sample, capacity, choices)
  }

  // The list is in any order, and may have repeats and numbers that aren't words.
  listed = List.filled_by(1 + rng.below(4), _ => {
    if rng.chance(0.8) { rng.choice(sample.words) else 0 } else { u32(rng.below(1 << 32)) }
  })

  trimming = Choices { ..choices, trim_words: listed }
  for capacity in [rng.below(6), 60] {
    expect run(sample, capacity, choices: trimming) == expected(sample, capacity, trimming)
  }
}

// Shows a search that trims the words in `letters`, besides its other choices.
fn trimmed(text: Str, letters: Str, choices: Choices = Choices {}, capacity: Size = 99) -> Text {
  listed = samples.parse(letters).words
  chosen(text, Choices { ..choices, trim_words: listed }, capacity)
}

test trimmed {
  // The list may be in any order, repeat a word, or have one that no saga uses.
  "abcxd|abcxe", ""        => "[abcx 2 2] of 1"
  "abcxd|abcxe", "x"       => "[abc 2 2] of 1"
  "abcxd|abcxe", "zxx"     => "[abc 2 2] of 1"

  // Listed words all come off the end, and stay anywhere else.
  "xaybyxc|xaybyxd", "xy"  => "[xayb 2 2] of 1"
  "axyb|cxyd", "y"         => "[x 2 2] of 1"
  "axb|axb", "x"           => "[axb 2 2] of 1"

  // A phrase of nothing but listed words isn't counted.
  "axyb|cxyd", "xy"        => "[] of 0"

  // Phrases that are trimmed to the same one share a row, which has all its occurrences.
  "abx|abx|aby|aby", "xy"  => "[ab 4 4] of 1"
  "abx|abx|abc|ab", "x"    => "[ab 4 4] of 1"
  "abxy|abxy|abxc", "xy"   => "[ab 3 3] of 1"
  "abx|abx|abyc|abyc", "x" => "[abyc 2 2, ab 4 4] of 2"

  // A tie goes by the trimmed phrases.
  "cdx,ab|cdx,ab", "x"     => "[ab 2 2, cd 2 2] of 2"
}

test "a trimmed row has its occurrences" {
  listed = samples.parse("x").words
  answer = run(samples.parse("abcxd|abcxe"), 10, choices: Choices { trim_words: listed })
  expect answer.rows == [Row { words: [0, 1, 2], sagas: 2, starts: [0, 5] }]
}

test "the order and the limits on words go by the trimmed phrase" {
  text = "abxy,cde|abxy,cde"
  expect trimmed(text, "xy") == "[cde 2 2, ab 2 2] of 2"
  expect trimmed(text, "xy", capacity: 1) == "[cde 2 2] of 2"
  expect trimmed(text, "xy", Choices { least_words: 3 }) == "[cde 2 2] of 1"
  expect trimmed(text, "xy", Choices { most_words: 2 }) == "[ab 2 2] of 1"
}

test "trimming goes with saga numbers and the order by sagas" {
  choices = Choices { saga_numbers: [0, 1, 1, 2], order: :by_sagas }
  expect trimmed("abcx,dx|abcx,dx|dx|dx", "x", choices) == "[d 3 4, abc 2 2] of 2"
}

test "every way of trimming a tiny corpus gives the model's answer" {
  size = each(0..=6)
  listed = samples.parse(each("a", "b", "ab")).words
  choices = Choices { trim_words: listed }
  for number in 0..5.pow(size) {
    sample = samples.numbered(size, number)
    expect run(sample, size, choices: choices) == expected(sample, size, choices)
  }
}

// Returns why a search with choices is refused, and expects it to write nothing. The corpus has
// twelve words.
fn search_refusal(choices: Choices, ends: [u32] = [4, 8, 12], scratch_entries: Size = 39) -> Text {
  words = samples.parse("abcdxbcyabcd").words
  var suffixes = junk(12), shared = junk(12), scratch = junk(scratch_entries)
  var table = [Phrase {}]
  _ = find_phrases_with(
    words,
    ends,
    [],
    choices,
    edit suffixes,
    edit shared,
    edit scratch,
    edit table,
  ) catch why {
    expect (suffixes + shared + scratch) == junk(24 + scratch_entries)
    expect table == [Phrase {}]
    return "{why}"
  }

  "accepted"
}

test "each bad limit is refused for its own reason" {
  expect search_refusal(Choices { least_words: 3, most_words: 3 }) == "accepted"
  expect search_refusal(Choices { least_words: 0 }) == "the least number of words can't be 0"
  expect search_refusal(Choices { least_words: 3, most_words: 2 })
    == "the most words can't be below the least words"
  expect search_refusal(Choices { most_words: 0 })
    == "the most words can't be below the least words"
  expect search_refusal(Choices { least_sagas: each(0, 1) })
    == "the least number of sagas can't be below 2"
}

test "saga numbers are refused unless there's one in range for each manuscript" {
  expect search_refusal(Choices { saga_numbers: [2, 2, 2] }) == "accepted"
  expect search_refusal(Choices { saga_numbers: [0, 3, 1] })
    == "the saga number of manuscript 1 isn't below the number of manuscripts"

  count = each(0, 2, 4)
  numbers = List.filled_by(count, at => u32(at % 2))
  expect search_refusal(Choices { saga_numbers: numbers[..] })
    == "each manuscript needs one saga number, but there are {count} for 3"
}

test "a search with choices refuses wrong boundaries and short buffers too" {
  expect search_refusal(Choices {}, ends: [4, 8, 11])
    == "the manuscripts end at 11, but the words end at 12"
  expect search_refusal(Choices {}, ends: [8, 4, 12]) == "manuscript 1 ends before it starts"
  expect search_refusal(Choices {}, scratch_entries: 38)
    == "the scratch buffer needs room for 39 numbers"
}
