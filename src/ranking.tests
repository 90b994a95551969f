import random

fn ranked(phrases: [Phrase], capacity: Size, order: Order = :by_length) -> List<Phrase> {
  var table = List.filled(capacity, Phrase { length: 999 })
  for count, phrase in phrases {
    offer(order, edit table, count, proof_only(phrases[..count]), phrase)
  }

  table.truncate(finish(order, edit table, phrases.size, proof_only(phrases)))
  table
}

test "length comes first, then sagas, then occurrences, then the order of the words" {
  best_first = [
    Phrase { length: 5, sagas: 2, occurrences: 2, first_suffix: 90 },
    Phrase { length: 4, sagas: 9, occurrences: 9, first_suffix: 70 },
    Phrase { length: 4, sagas: 3, occurrences: 20, first_suffix: 40 },
    Phrase { length: 4, sagas: 3, occurrences: 3, first_suffix: 10 },
    Phrase { length: 4, sagas: 3, occurrences: 3, first_suffix: 20 },
  ]

  capacity = each(0..=6)
  expect ranked(best_first.reversed(), capacity) == best_first.first_items(capacity)
}

test "a table of any size keeps the best of what it's offered" (seed: u32) {
  var rng = random.new(seed)
  phrases = List.filled_by(rng.below(60), index => Phrase {
    length: u32(rng.below(4)),
    sagas: u32(rng.below(3)),
    occurrences: u32(rng.below(3)),
    first_suffix: u32(index),
  })

  best_first = phrases.sorted_by(p => (-Int(p.length), -Int(p.sagas), -Int(p.occurrences)))
  most_sagas_first = best_first.sorted_by(p => -Int(p.sagas))
  for capacity in 0..phrases.size + 2 {
    expect ranked(phrases, capacity) == best_first.first_items(capacity)
    expect ranked(phrases, capacity, :by_sagas) == most_sagas_first.first_items(capacity)
  }
}
