// What a caller may choose about a search, and which choices are refused.

// How the table is ranked. Phrases that tie on both length and sagas are ranked by their
// occurrences, most first, and then by their word numbers, lowest first.
pub type Order =
  // The longest first, and among those the ones in most sagas.
  | by_length
  // The ones in most sagas first, and among those the longest.
  | by_sagas

// The defaults give the answer of `find_phrases`.
pub data Choices {
  // For each manuscript, the number of its saga, which has to be below the number of manuscripts.
  // Those with the same number are one saga. With none, each manuscript is a saga of its own.
  saga_numbers: [u32]? = none,
  // The fewest sagas that a phrase has to be in. It has to be 2 or more.
  least_sagas: u64 = 2,
  // The fewest words that a phrase may have. It has to be 1 or more.
  least_words: u64 = 1,
  // The most words that a phrase may have, if there's a limit. A longer one is left out, not cut.
  most_words: u64? = none,
  // Which phrases come first, and so which ones a small table keeps.
  order: Order = :by_length,
  // The words that come off the end of each phrase, before the limits and the order apply. They may
  // be any numbers, in any order. The list is searched from the start, so it's meant to be short.
  trim_words: [u32] = [],
}

// What's wrong with the choices. Manuscripts are counted from 0.
pub type BadChoices =
  | least_words_is_zero
  | most_words_below_least
  | least_sagas_below_two
  | not_one_saga_number_each(number_count: Size, manuscript_count: Size)
  | saga_number_too_large(manuscript: Size)

BadChoices is Shown {
  fn text(self) -> Text {
    match self {
      :least_words_is_zero => "the least number of words can't be 0"
      :most_words_below_least => "the most words can't be below the least words"
      :least_sagas_below_two => "the least number of sagas can't be below 2"
      :not_one_saga_number_each(number_count, manuscript_count) =>
        "each manuscript needs one saga number, but there are {number_count} for {manuscript_count}"
      :saga_number_too_large(manuscript) =>
        "the saga number of manuscript {manuscript} isn't below the number of manuscripts"
    }
  }
}

pub spec fn Choices.are_valid(self, manuscript_count: Int) -> Bool {
  @least_words >= 1
    and (@most_words else @least_words) >= @least_words
    and @least_sagas >= 2
    and if @saga_numbers is some(numbers) {
      numbers.size == manuscript_count and every number in numbers { number < manuscript_count }
    } else {
      true
    }
}

// The choices really have this problem.
pub spec fn Choices.have_problem(self, manuscript_count: Int, problem: BadChoices) -> Bool {
  match problem {
    :least_words_is_zero => @least_words == 0
    :most_words_below_least => @most_words is some(most) and most < @least_words
    :least_sagas_below_two => @least_sagas < 2
    :not_one_saga_number_each(given, needed) => @saga_numbers is some(numbers)
      and given == numbers.size
      and needed == manuscript_count
      and given != needed
    :saga_number_too_large(manuscript) => @saga_numbers is some(numbers)
      and manuscript < min(numbers.size, manuscript_count)
      and numbers[manuscript] >= manuscript_count
  }
}

pub fn Choices.check(self, manuscript_count: Size) fails BadChoices {
  claim succeeds == @are_valid(manuscript_count)
  claim if fails problem { @have_problem(manuscript_count, problem) }

  if @least_words == 0 { fail :least_words_is_zero }
  if @most_words is some(most) and most < @least_words { fail :most_words_below_least }
  if @least_sagas < 2 { fail :least_sagas_below_two }

  numbers = @saga_numbers else return
  if numbers.size != manuscript_count {
    fail :not_one_saga_number_each(numbers.size, manuscript_count)
  }

  for manuscript, number in numbers {
    if number >= manuscript_count { fail :saga_number_too_large(manuscript) }
  }
}

// Whether a phrase of this many words, in this many sagas, meets the limits.
pub inline fn Choices.allow(self, length: u32, sagas: u32) -> Bool {
  sagas >= @least_sagas and @least_words <= length <= (@most_words else u64.max_value())
}
