// The steps that lead from the start of both texts to their ends.
import ./tokens { Token }

// Turns `taken` of the learner's words into `given` of the relative's.
pub data Step { taken: Size, given: Size } where taken <= 3 and (taken > 0 or given <= 1)

pub const pairing = Step { taken: 1, given: 1 }
pub const adding = Step { taken: 0, given: 1 }
pub const removing = Step { taken: 1, given: 0 }

// The step to take from each position in the two texts that a way passes through.
pub type Route = Map<(Int, Int), Step>

// Of two steps that cost the same, the earlier one here is taken.
pub const step_sizes: List<(Size, Size)> = [
  (1, 1), (1, 0), (0, 1), (1, 2), (2, 1), (1, 3), (3, 1), (2, 2),
]

pub spec fn fits(step: Step, his: [Token], theirs: [Token], i: Int, j: Int) -> Bool {
  require 0 <= i <= his.size, 0 <= j <= theirs.size

  (i == his.size and j == theirs.size)
    or (step.taken <= min(3, his.size - i)
      and j + step.given <= theirs.size
      and (step.taken > 0 or step.given == 1))
}
