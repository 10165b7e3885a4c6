// The steps that lead from the start of both texts to their ends.
import ./tokens { Token }

// Each turns `taken` of the learner's words into `given` of the relative's. Of two that cost the
// same, the earlier one here is taken.
pub table Step   | taken: Size | given: Size {
  pair           | 1           | 1  // His word is kept, or changed for one of theirs.
  leave_out      | 1           | 0
  add            | 0           | 1
  split_in_two   | 1           | 2
  join_two       | 2           | 1
  split_in_three | 1           | 3
  join_three     | 3           | 1
  swap           | 2           | 2
  two_pairs      | 2           | 2  // These are priced together, and are still two changes.
}

// It has words on both sides. Between two such steps, words are only added or left out.
pub fn Step.is_link(self) -> Bool { self is not :add | :leave_out }

// The step to take from each position in the two texts that a way passes through.
pub type Route = Map<(Int, Int), Step>

// There are enough words left for it, from `his[i]` and `theirs[j]` on.
pub spec fn fits(step: Step, his: [Token], theirs: [Token], i: Int, j: Int) -> Bool {
  i + step.taken <= his.size and j + step.given <= theirs.size
}
