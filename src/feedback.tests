import ../share/compare
import ./review { Ruling }

const message = "oko mi de"

fn review_of(versions: [Str], rulings: List<Ruling> = []) -> Review {
  Review(versions.map(version => compare.changes(message, version)), rulings)
}

fn opened_on(review: Review) -> Lesson {
  var lesson = Lesson {}
  lesson.open(1, 1, review.corrections())
  lesson
}

test "a correction that he has opened says what has become of it" {
  lesson = opened_on(review_of(["ọkọ mi de"]))
  split: [Str] = ["ọkọ mi de", "ọkọ̀ mi de"]
  options = review_of(split).options_at(1).map(tally => tally.change)
  for (review, standing) in [
    (review_of(["ọkọ mi de", "oko mi de"]), Standing.agreed),
    (review_of(split), Standing.disputed),
    (review_of(split, [Ruling { spot: 1, options, choice: lesson.opened[0] }]), Standing.chosen),
    (review_of(split, [Ruling { spot: 1, options, choice: none }]), Standing.overruled),
    (review_of(["ọkọ̀ mi de"]), Standing.withdrawn),
  ] {
    feedback = Feedback(review, lesson, 1)
    expect feedback.corrections.map(shown => shown.standing) == [standing]
    expect feedback.waits_for_elder == (standing is :disputed)
  }
}

test "he's told when more relatives have agreed on something else, but not for a tie" {
  lesson = opened_on(review_of(["ọkọ mi de"]))
  tied = Feedback(review_of(["ọkọ mi de", "oko mi dé"]), lesson, 1)
  expect tied.has_more and not tied.is_overtaken
  expect Feedback(review_of(["ọkọ mi dé", "oko mi dé"]), lesson, 1).is_overtaken
  expect not Feedback(review_of(["ọkọ mi de"]), lesson, 1).has_more
  expect Feedback(review_of(["ọkọ mi de"]), lesson, 0).has_more
}
