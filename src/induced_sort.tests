import random

// The buffers start with junk in them, as a caller's may.
fn expect_sorted(text: [u32]) {
  junk = List.filled(text.size, u32(0xDEAD_BEEF))
  var suffixes = copy junk, sizes = copy junk, cursors = copy junk
  alphabet = if text.max() is some(largest) { largest + 1 } else { 0 }
  sort_suffixes(text, alphabet, edit suffixes, edit sizes, edit cursors)

  var expected = List.filled_by(text.size, at => u32(at))
  expected.sort_with((a, b) => text[a..] < text[b..])
  expect suffixes == expected
}

fn expect_all_sorted(size: Size, alphabet: Size) {
  for code in 0..alphabet.pow(size) {
    expect_sorted(List.filled_by(size, at => u32(code / alphabet.pow(at) % alphabet)))
  }
}

test "the shortest texts" {
  expect_sorted([])
  expect_sorted([0])
}

test "every text of two symbols, up to 13 long" { expect_all_sorted(each(2..=13), 2) }

test "every text of three symbols, up to 9 long" { expect_all_sorted(each(3..=9), 3) }

test "a Fibonacci word, whose valleys tie at every level" {
  var shorter: List<u32> = [0], longer: List<u32> = [0, 1]
  while longer.size < 2000 { (shorter, longer) = (longer, longer + shorter) }
  expect_sorted(longer)
}

test "a text that repeats with a short period" {
  period = each(1..=5)
  expect_sorted(List.filled_by(301, at => u32(at % period)))
  expect_sorted(List.filled_by(301, at => u32((301 - at) % period)))
}

test "random texts" (seed: u32) {
  var rng = random.new(seed)
  alphabet = 1 + rng.below(12)
  expect_sorted(List.filled_by(alphabet + rng.below(400), _ => u32(rng.below(alphabet))))
}
