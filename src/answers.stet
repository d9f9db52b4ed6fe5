// The answers that a summary, a column or a search can give, and what it takes for one to be right.

// What a summary says about a condition. A search can skip a batch on `:no_match`, and on no other
// answer.
pub type Answer =
  | no_match    // This is also the answer for an empty batch.
  | some_match  // At least one value matches, and at least one doesn't.
  | all_match
  | cannot_tell

// The number of values that match a condition lies between these two.
pub data MatchCount { at_least: Int, at_most: Int }

internal fn MatchCount.answer(self, total: Int) -> Answer {
  if @at_most == 0 { return :no_match }
  if @at_least == total { return :all_match }
  if @at_least > 0 and @at_most < total { :some_match } else { :cannot_tell }
}

// Whether this answer is right about a batch of `total` rows, of which `matching` match.
pub spec fn Answer.is_true_of(self, matching: Int, total: Int) -> Bool {
  match self {
    :no_match => matching == 0
    :some_match => 0 < matching < total
    :all_match => matching == total and total > 0
    :cannot_tell => true
  }
}

// It's only `:cannot_tell` if the fewest and the most matches would get different answers.
pub spec fn Answer.follows_from(self, count: MatchCount, total: Int) -> Bool {
  if self == :cannot_tell {
    count.at_least < count.at_most and (count.at_least == 0 or count.at_most == total)
  } else {
    @is_true_of(count.at_least, total) and @is_true_of(count.at_most, total)
  }
}
