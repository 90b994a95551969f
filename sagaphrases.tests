import random
import ./src/model { Index, Row }
import ./src/samples { Sample, junk }

data Answer { index: Index, rows: List<Row>, phrase_count: Size }

// The buffers for a call, which start with junk in them.
data Room { suffixes: List<u32>, shared: List<u32>, scratch: List<u32>, table: List<Phrase> }

// Each buffer of numbers has `slack` more entries than it needs.
fn room_for(sample: Sample, capacity: Size, slack: Size = 0) -> Room {
  size = sample.words.size
  Room {
    suffixes: junk(size + slack),
    shared: junk(size + slack),
    scratch: junk(scratch_size(size, sample.manuscript_ends.size) + slack),
    table: List.filled(capacity, Phrase { length: 999 }),
  }
}

// Calls `find_phrases_with`, or `find_phrases` if there are no choices.
fn Room.call(edit self, sample: Sample, choices: Choices?) -> Summary {
  Sample { words, manuscript_ends: ends, gaps } = sample
  if choices is some(chosen) {
    find_phrases_with(
      words,
      ends,
      gaps,
      chosen,
      edit @suffixes,
      edit @shared,
      edit @scratch,
      edit @table,
    )
  } else {
    find_phrases(words, ends, gaps, edit @suffixes, edit @shared, edit @scratch, edit @table)
  }
}

fn run(sample: Sample, capacity: Size, slack: Size = 0, choices: Choices? = none) -> Answer {
  var room = room_for(sample, capacity, slack)
  Summary { suffix_count, row_count, phrase_count } = room.call(sample, choices)
  suffixes = room.suffixes[..suffix_count]
  rows = room.table[..row_count].map(phrase => Row {
    words: sample.words[phrase.start..phrase.start + phrase.length].list(),
    sagas: phrase.sagas,
    starts: suffixes[phrase.first_suffix..phrase.first_suffix + phrase.occurrences].sorted(),
  })

  Answer { index: Index { suffixes, shared: room.shared[..suffix_count] }, rows, phrase_count }
}

// Shows each row of a search as its words, its sagas and its occurrences, and then how many phrases
// were found.
fn phrases(text: Str, choices: Choices? = none, capacity: Size = 99) -> Text {
  answer = run(samples.parse(text), capacity, choices: choices)
  rows = answer.rows.map(row => {
    "{row.words.map(word => u8(word + 'a')).utf8_lossy()} {row.sagas} {row.starts.size}"
  })

  "[{rows.join(", ")}] of {answer.phrase_count}"
}

test phrases {
  // A phrase has to be in two sagas, but each of its occurrences counts.
  ""                       => "[] of 0"
  "abab"                   => "[] of 0"
  "abab|c"                 => "[] of 0"
  "abab|ab"                => "[ab 2 3] of 1"
  "aaa|aa"                 => "[aa 2 3, a 2 5] of 2"

  // A part of a longer phrase is listed only if it also occurs without the rest.
  "xabcy|zabcw"            => "[abc 2 2] of 1"
  "abc|abc|abc"            => "[abc 3 3] of 1"
  "abc|abc|b"              => "[abc 2 2, b 3 3] of 2"
  "abc|abcxbc"             => "[abc 2 2, bc 2 3] of 2"
  "abcabc|ab"              => "[ab 2 3] of 1"

  // It's also listed if the longer phrase has it twice.
  "abac|abac"              => "[abac 2 2, a 2 4] of 2"

  // Nothing is read across a saga's end or a gap, or from inside a gap.
  "ab|cd|abcd"             => "[ab 2 2, cd 2 2] of 2"
  "ab,cd|abcd"             => "[ab 2 2, cd 2 2] of 2"
  "b?c|bac"                => "[b 2 2, c 2 2] of 2"
  "b?c|b?c"                => "[b 2 2, c 2 2] of 2"
  "??|??"                  => "[] of 0"

  // The passages of one saga count as one saga, and an empty saga counts as none.
  "ab?ab,ab"               => "[] of 0"
  "|ab||ab|"               => "[ab 2 2] of 1"

  // Length comes before the number of sagas.
  "abc|abc|de|de|de|fg|fg" => "[abc 2 2, de 3 3, fg 2 2] of 3"
}

fn expected(sample: Sample, capacity: Size, choices: Choices = Choices {}) -> Answer {
  rows = model.rows(sample, choices)
  Answer {
    index: model.index(sample),
    rows: rows.first_items(capacity).list(),
    phrase_count: rows.size,
  }
}

test "every tiny corpus gives the model's answer" {
  size = each(0..=6)
  for number in 0..5.pow(size) {
    sample = samples.numbered(size, number)
    expect run(sample, size) == expected(sample, size)
  }
}

test "a random corpus gives the model's answer" (seed: u32) {
  sample = samples.generate(seed, 90)
  expect run(sample, 90) == expected(sample, 90)
}

test "a small table gets the best rows, and the full count" (seed: u32, capacity: u8) {
  sample = samples.generate(seed, 60)
  expect run(sample, capacity % 8) == expected(sample, capacity % 8)
}

test "buffers may be larger than they need to be" (seed: u32) {
  sample = samples.generate(seed, 40)
  expect run(sample, 500, slack: 3) == expected(sample, 500)
}

const one_stock_phrase = "abcde|abcdf|gcdh"

test "a small table gets the best phrases that are in enough sagas" {
  expect phrases(one_stock_phrase, Choices {}) == "[abcd 2 2, cd 3 3] of 2"
  expect phrases(one_stock_phrase, Choices { least_sagas: 3 }, 1) == "[cd 3 3] of 1"
  expect phrases(one_stock_phrase, Choices { least_sagas: 4 }) == "[] of 0"
}

test "a phrase that's too long isn't cut, and doesn't bring back its parts" {
  expect phrases(one_stock_phrase, Choices { most_words: 3 }) == "[cd 3 3] of 1"
  expect phrases(one_stock_phrase, Choices { least_words: 3, most_words: 3 }) == "[] of 0"
  expect phrases(one_stock_phrase, Choices { least_words: 4, most_words: 4 }) == "[abcd 2 2] of 1"
}

test "by sagas, a stock phrase comes before a copied passage" {
  expect phrases(one_stock_phrase, Choices { order: :by_sagas }) == "[cd 3 3, abcd 2 2] of 2"
  expect phrases(one_stock_phrase, Choices { order: :by_sagas }, 1) == "[cd 3 3] of 2"
}

test "by sagas, a tie goes to length, then occurrences, then word numbers" {
  expect phrases("ef,cd,ab,ghi,k|ef,ef,cd,ab,ghi,k|k", Choices { order: :by_sagas })
    == "[k 3 3, ghi 2 2, ef 2 3, ab 2 2, cd 2 2] of 5"
}

test "a limit may be beyond any corpus" {
  huge = each(u64(1 << 32), u64((1 << 32) + 2), u64.max_value())
  expect phrases(one_stock_phrase, Choices { least_words: huge }) == "[] of 0"
  expect phrases(one_stock_phrase, Choices { least_sagas: huge }) == "[] of 0"
  expect phrases(one_stock_phrase, Choices { most_words: huge }) == "[abcd 2 2, cd 3 3] of 2"
}

test "the manuscripts of a saga count as one saga, with all their occurrences" {
  text = "abcd|xbcy|abcd"
  answer = run(samples.parse(text), 12, choices: Choices { saga_numbers: [2, 0, 2] })
  expect answer.rows == [Row { words: [1, 2], sagas: 2, starts: [1, 5, 9] }]
  expect phrases(text, Choices { saga_numbers: [2, 0, 2], least_sagas: 3 }) == "[] of 0"
  expect phrases(text, Choices { saga_numbers: [1, 1, 1] }) == "[] of 0"
}

test "a phrase stops between two manuscripts of a saga, and has to extend in them all" {
  expect phrases("ab|cd|abcd", Choices { saga_numbers: [0, 0, 1] }) == "[ab 2 2, cd 2 2] of 2"
  expect phrases("abc|ab,c|abc", Choices { saga_numbers: [0, 0, 1] })
    == "[abc 2 2, ab 2 3, c 2 3] of 3"
}

test "every way of numbering a tiny corpus's manuscripts gives the model's answer" {
  size = each(0..=5)
  for number in 0..5.pow(size) {
    sample = samples.numbered(size, number)
    count = sample.manuscript_ends.size

    // With more manuscripts than this, there's at most one word.
    if count > 4 { continue }
    for numbering in 0..count.pow(count) {
      numbers = List.filled_by(count, at => u32(numbering / count.pow(at) % count))
      choices = Choices { saga_numbers: numbers[..], order: :by_sagas }
      expect run(sample, size, choices: choices) == expected(sample, size, choices)
    }
  }
}

test "the default choices give the answer of find_phrases" (seed: u32, capacity: u8) {
  sample = samples.generate(seed, 90)
  expect run(sample, capacity % 40, choices: Choices {}) == run(sample, capacity % 40)
}

// Draws all the choices but the words to trim, and tries them with a small table and a large one.
fn expect_model_with_any_choices(sample: Sample, trim_words: [u32], edit rng: random.Rng) {
  least_words = u64(1 + rng.below(3))
  numbers = sample.manuscript_ends.map(_ => u32(rng.below(sample.manuscript_ends.size)))
  choices = Choices {
    saga_numbers: if rng.chance(0.7) { numbers[..] } else { none },
    least_sagas: u64(2 + rng.below(2) * rng.below(3)),
    least_words,
    most_words: if rng.chance(0.5) { least_words + u64(rng.below(4)) } else { none },
    order: if rng.chance(0.5) { :by_length } else { :by_sagas },
    trim_words,
  }

  for capacity in [rng.below(6), 60] {
    expect run(sample, capacity, choices: choices) == expected(sample, capacity, choices)
  }
}

test "any choices give the model's answer" (seed: u32, choices_seed: u32) {
  var rng = random.new(choices_seed)
  expect_model_with_any_choices(samples.generate(seed, 60), [], edit rng)
}

// Shows a search that trims the words in `letters`, besides its other choices.
fn trimmed(text: Str, letters: Str, choices: Choices = Choices {}, capacity: Size = 99) -> Text {
  listed = samples.parse(letters).words
  phrases(text, Choices { ..choices, trim_words: listed }, capacity)
}

test trimmed {
  // The list may be in any order, repeat a word, or have one that no saga uses.
  "abcxd|abcxe", ""        => "[abcx 2 2] of 1"
  "abcxd|abcxe", "x"       => "[abc 2 2] of 1"
  "abcxd|abcxe", "zxx"     => "[abc 2 2] of 1"

  // Listed words all come off the end, and stay anywhere else.
  "xaybyxc|xaybyxd", "xy"  => "[xayb 2 2] of 1"
  "axyb|cxyd", "y"         => "[x 2 2] of 1"
  "axb|axb", "x"           => "[axb 2 2] of 1"

  // A phrase of nothing but listed words isn't counted.
  "axyb|cxyd", "xy"        => "[] of 0"

  // Phrases that are trimmed to the same one share a row, which has all its occurrences.
  "abx|abx|aby|aby", "xy"  => "[ab 4 4] of 1"
  "abx|abx|abc|ab", "x"    => "[ab 4 4] of 1"
  "abxy|abxy|abxc", "xy"   => "[ab 3 3] of 1"
  "abx|abx|abyc|abyc", "x" => "[abyc 2 2, ab 4 4] of 2"

  // A tie goes by the trimmed phrases.
  "cdx,ab|cdx,ab", "x"     => "[ab 2 2, cd 2 2] of 2"
}

test "a trimmed row has its occurrences" {
  listed = samples.parse("x").words
  answer = run(samples.parse("abcxd|abcxe"), 10, choices: Choices { trim_words: listed })
  expect answer.rows == [Row { words: [0, 1, 2], sagas: 2, starts: [0, 5] }]
}

test "the order and the limits on words go by the trimmed phrase" {
  text = "abxy,cde|abxy,cde"
  expect trimmed(text, "xy") == "[cde 2 2, ab 2 2] of 2"
  expect trimmed(text, "xy", capacity: 1) == "[cde 2 2] of 2"
  expect trimmed(text, "xy", Choices { least_words: 3 }) == "[cde 2 2] of 1"
  expect trimmed(text, "xy", Choices { most_words: 2 }) == "[ab 2 2] of 1"
}

test "trimming goes with saga numbers and the order by sagas" {
  choices = Choices { saga_numbers: [0, 1, 1, 2], order: :by_sagas }
  expect trimmed("abcx,dx|abcx,dx|dx|dx", "x", choices) == "[d 3 4, abc 2 2] of 2"
}

test "every way of trimming a tiny corpus gives the model's answer" {
  size = each(0..=6)
  listed = samples.parse(each("a", "b", "ab")).words
  choices = Choices { trim_words: listed }
  for number in 0..5.pow(size) {
    sample = samples.numbered(size, number)
    expect run(sample, size, choices: choices) == expected(sample, size, choices)
  }
}

test "any words to trim, with any choices, give the model's answer" (seed: u32, choices_seed: u32) {
  sample = samples.generate(seed, 60)
  var rng = random.new(choices_seed)

  // The list is in any order, and may have repeats and numbers that aren't words.
  listed = List.filled_by(1 + rng.below(4), _ => {
    if rng.chance(0.8) { rng.choice(sample.words) else 0 } else { u32(rng.below(1 << 32)) }
  })

  expect_model_with_any_choices(sample, listed, edit rng)
}

// Returns why a call is refused, and expects it to write nothing. The `short` buffer has one entry
// too few.
fn refusal(sample: Sample, choices: Choices? = none, short: Buffer? = none) -> Text {
  var room = room_for(sample, 1)
  match short {
    some(:suffixes) => _ = room.suffixes.pop()
    some(:shared) => _ = room.shared.pop()
    some(:scratch) => _ = room.scratch.pop()
    none => {}
  }

  given = room
  _ = room.call(sample, choices) catch why {
    expect room == given
    return "{why}"
  }

  "accepted"
}

const four_words = samples.parse("bc|bc")
const twelve_words = samples.parse("abcd|xbcy|abcd")

test "either search refuses a short buffer" {
  choices: Choices? = if each(false, true) { Choices {} } else { none }
  expect refusal(four_words, choices) == "accepted"
  expect refusal(four_words, choices, short: :suffixes)
    == "the suffixes buffer needs room for 4 numbers"
  expect refusal(four_words, choices, short: :shared)
    == "the shared buffer needs room for 4 numbers"
  expect refusal(four_words, choices, short: :scratch)
    == "the scratch buffer needs room for 14 numbers"
  expect refusal(twelve_words, choices, short: :scratch)
    == "the scratch buffer needs room for 39 numbers"
}

test "either search refuses a gap that runs backward or past the last word" {
  choices: Choices? = if each(false, true) { Choices {} } else { none }
  backward = Sample { ..four_words, gaps: [Gap { start: 3, end: 2 }] }
  expect refusal(backward, choices) == "gap 0 ends before it starts"

  too_far = Sample { ..four_words, gaps: [Gap { start: 0, end: 0 }, Gap { start: 3, end: 5 }] }
  expect refusal(too_far, choices) == "gap 1 runs past the last word"
}

test "wrong ends are refused as those of sagas, or with choices as those of manuscripts" {
  expect refusal(Sample { ..four_words, manuscript_ends: [2, 3] })
    == "the sagas end at 3, but the words end at 4"
  expect refusal(Sample { ..twelve_words, manuscript_ends: [4, 8, 11] }, Choices {})
    == "the manuscripts end at 11, but the words end at 12"
  expect refusal(Sample { ..twelve_words, manuscript_ends: [8, 4, 12] }, Choices {})
    == "manuscript 1 ends before it starts"
}

test "each bad limit is refused for its own reason" {
  expect refusal(twelve_words, Choices { least_words: 3, most_words: 3 }) == "accepted"
  expect refusal(twelve_words, Choices { least_words: 0 }) == "the least number of words can't be 0"
  expect refusal(twelve_words, Choices { least_words: 3, most_words: 2 })
    == "the most words can't be below the least words"
  expect refusal(twelve_words, Choices { most_words: 0 })
    == "the most words can't be below the least words"
  expect refusal(twelve_words, Choices { least_sagas: each(0, 1) })
    == "the least number of sagas can't be below 2"
}

test "saga numbers are refused unless there's one in range for each manuscript" {
  expect refusal(twelve_words, Choices { saga_numbers: [2, 2, 2] }) == "accepted"
  expect refusal(twelve_words, Choices { saga_numbers: [0, 3, 1] })
    == "the saga number of manuscript 1 isn't below the number of manuscripts"

  count = each(0, 2, 4)
  numbers = List.filled_by(count, at => u32(at % 2))
  expect refusal(twelve_words, Choices { saga_numbers: numbers[..] })
    == "each manuscript needs one saga number, but there are {count} for 3"
}
