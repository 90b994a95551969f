// Why the sorted suffixes and their shared lengths are what rules.stet asks for.

import ../corpus
import ../rules { Input }
import ../suffix_array { comes_before, common }
import ./counting { lists }

// What the stages before the pass have worked out.
pub spec data Index { input: Input, reach: [u32], suffixes: [u32], shared: [u32] }

pub spec fn Index.is_right(self) -> Bool {
  corpus.is_well_formed(@input.words.size, @input.ends, @input.gaps)
    and @input.choices.are_valid(@input.ends.size)
    and corpus.is_reach(@input.ends, @input.gaps, @reach)
    and suffix_array.is_sorted_and_measured(@input.words, @reach, @suffixes, @shared)
}

pub proof fn readable_is_in_reach(index: Index, at: Int, length: Int) {
  require index.is_right()
  claim index.input.can_read(at, length)
    == (0 <= at < index.reach.size and 1 <= length <= index.reach[at])
}

pub proof fn occurring_is_sharing(index: Index, start: Int, length: Int, at: Int) {
  require index.is_right()

  spec words = index.input.words
  claim index.input.occurs_at(start, length, at)
    == (1 <= length <= common(words, index.reach, start, at))

  if 0 <= start < words.size and 0 <= at < words.size and length >= 1 {
    suffix_array.common_is_exact(words, index.reach, start, at)
  }
}

pub proof fn order_is_the_rules(index: Index, a: Int, b: Int) {
  require index.is_right(), comes_before(index.input.words, index.reach, a, b)

  spec same = common(index.input.words, index.reach, a, b)
  claim index.input.sorts_before(a, b, same)

  suffix_array.common_is_exact(index.input.words, index.reach, a, b)
}

pub proof fn shared_words_are_in_the_corpus(index: Index) {
  require index.is_right()
  claim every rank, at in index.suffixes { at + index.shared[rank] <= index.reach.size }

  prove every rank in 1..index.suffixes.size {
    index.suffixes[rank] + index.shared[rank] <= index.reach.size
  } by {
    suffix_array.common_is_exact(
      index.input.words,
      index.reach,
      index.suffixes[rank - 1],
      index.suffixes[rank],
    )
  }
}

pub proof fn index_keeps_the_rules(index: Index) {
  require index.is_right()
  claim index.input.is_index(index.suffixes, index.shared)
  claim index.suffixes.size <= index.reach.size

  suffix_array.suffix_array_has_no_repeats(index.input.words, index.reach, index.suffixes)
  counting.count_of_listed(index.suffixes, index.reach.size, _ => true)

  prove every rank in 1..index.suffixes.size {
    index.input.sorts_before(index.suffixes[rank - 1], index.suffixes[rank], index.shared[rank])
  } by {
    order_is_the_rules(index, index.suffixes[rank - 1], index.suffixes[rank])
  }
}
