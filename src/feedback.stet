// All that the learner is told about one of his messages.
import ../share/cards { Correction }
import ./lesson { Lesson }
import ./review { Review }

pub data Feedback {
  corrections: List<Correction>,
  usual: Size,
  allowance: Size,
  version_count: Size,
  unchanged_count: Size,
  unchecked_count: Size,
  is_praised: Bool,
  has_more: Bool,      // He isn't told how many, since that would only discourage him.
  is_overtaken: Bool,  // More relatives made a change that he hasn't opened than one that he has.
  waits_for_elder: Bool,
  relatives_differed: Bool,  // on a word that's waiting
}

pub fn Feedback.new(review: Review, lesson: Lesson, usual: Size) -> Feedback {
  // He's shown just the corrections that he has opened, up to his number.
  claim result.corrections.map(shown => shown.change)
    == lesson.opened[..min(lesson.opened.size, max(usual, lesson.asked))]

  claim every shown in result.corrections {
    shown.votes == review.votes_for(shown.change)
      and shown.late == review.placed(shown.change).late
      and shown.standing.stands() == review.stands(shown.change)
  }

  claim result.usual == usual and result.allowance == max(usual, lesson.asked)
  claim result.version_count == review.version_count

  // He's praised just when nobody changed anything, and someone checked his marks.
  claim result.is_praised == (review.suggested.is_empty() and review.unchanged_count > 0)

  // He's told that there's more just when he has hidden one, or hasn't opened one that stands.
  claim result.has_more
    == (lesson.opened.size > result.allowance
      or any tally in review.corrections() { not lesson.opened.has(tally.change) })

  corrections = lesson.visible(usual).map(change => {
    standing = review.standing_of(change)
    relatives_differed = standing is :chosen | :disputed and review.relatives_differed_on(change)
    (late, votes) = (review.placed(change).late, review.votes_for(change))
    Correction { change, late, votes, standing, relatives_differed }
  })

  waiting = review.tallies.filter(tally => review.standing_of(tally.change) is :disputed)
  unopened = review.corrections().filter(tally => not lesson.opened.has(tally.change))
  Feedback {
    usual,
    allowance: lesson.allowance(usual),
    version_count: review.version_count,
    unchanged_count: review.unchanged_count,
    unchecked_count: review.unchecked_count,
    is_praised: review.suggested.is_empty() and review.unchanged_count > 0,
    has_more: lesson.opened.size > corrections.size or not unopened.is_empty(),
    is_overtaken: unopened.first() is some(best)
      and corrections.any(shown => shown.votes < best.votes),
    waits_for_elder: not waiting.is_empty(),
    relatives_differed: waiting.any(tally => review.relatives_differed_on(tally.change)),
    corrections,
  }
}
