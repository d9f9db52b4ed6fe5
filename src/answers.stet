// What a summary says about a condition. A search can skip a batch on `:no_match`, and on no other
// answer.
pub type Answer =
  | no_match    // This is also the answer for an empty batch.
  | some_match  // At least one value matches, and at least one doesn't.
  | all_match
  | cannot_tell

// The number of values that match a condition lies between these two.
pub data MatchCount { at_least: Int, at_most: Int }

internal fn MatchCount.answer(self, total: Int) -> Answer {
  if @at_most == 0 { return :no_match }
  if @at_least == total { return :all_match }
  if @at_least > 0 and @at_most < total { :some_match } else { :cannot_tell }
}
