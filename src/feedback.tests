import ../share/cards { Standing }
import ./review { review_of }
import ./ruling { Ruling }
import ./state { Version, practice_message, version_of }

const message = "oko mi de"
const written = practice_message(message)

fn opened_on(review: Review) -> Lesson {
  var lesson = Lesson {}
  lesson.open(1, 1, review.corrections())
  lesson
}

test "a correction that he has opened says what has become of it" {
  lesson = opened_on(review_of(message, ["ọkọ mi de"]))
  split: [Str] = ["ọkọ mi de", "ọkọ̀ mi de"]
  options = review_of(message, split).options_at(1).map(tally => tally.change)
  for (review, standing) in [
    (review_of(message, ["ọkọ mi de", "oko mi de"]), Standing.agreed),
    (review_of(message, split), Standing.disputed),
    (
      review_of(message, split, [Ruling { spot: 1, options, choice: lesson.opened[0] }]),
      Standing.chosen,
    ),
    (review_of(message, split, [Ruling { spot: 1, options, choice: none }]), Standing.overruled),
    (review_of(message, ["ọkọ̀ mi de"]), Standing.withdrawn),
  ] {
    feedback = Feedback(review, lesson, 1)
    expect feedback.corrections.map(shown => shown.standing) == [standing]
    expect feedback.waits_for_elder == (standing is :disputed)
  }
}

test "he's told when more relatives have agreed on something else, but not for a tie" {
  lesson = opened_on(review_of(message, ["ọkọ mi de"]))
  tied = Feedback(review_of(message, ["ọkọ mi de", "oko mi dé"]), lesson, 1)
  expect tied.has_more and not tied.is_overtaken
  expect Feedback(review_of(message, ["ọkọ mi dé", "oko mi dé"]), lesson, 1).is_overtaken
  expect not Feedback(review_of(message, ["ọkọ mi de"]), lesson, 1).has_more
  expect Feedback(review_of(message, ["ọkọ mi de"]), lesson, 0).has_more
}

test "one that an unmarked change still gives the words of says what has become of its marks" {
  ticked = version_of(message, "oko mi ti de", leaves_marks: true)
  (agreeing, differing) = (version_of(message, "oko mi ti de"), version_of(message, "oko mi tí de"))
  lesson = opened_on(Review(written, [ticked, agreeing], []))
  (bare, other) = (ticked.changes[0], differing.changes[0])
  (kept, remarked) = (
    Ruling { spot: 4, options: [bare], choice: none },
    Ruling { spot: 4, options: [bare, other], choice: other },
  )

  for (review, standing) in [
    (Review(written, [ticked], []), Standing.unmarked),
    (Review(written, [ticked], [kept]), Standing.overruled),
    (Review(written, [ticked], [remarked]), Standing.overruled),
    (
      Review(written, [ticked, version_of(message, "oko mi ní de")], [remarked]),
      Standing.overruled,
    ),
    (Review(written, [ticked, differing], []), Standing.withdrawn),
    (Review(written, [], [remarked]), Standing.withdrawn),
  ] {
    expect Feedback(review, lesson, 1).corrections.map(shown => shown.standing) == [standing]
  }
}

test "he's praised only if nobody changed a word, and someone checked the marks" {
  (same, unchecked) =
    (version_of(message, message), version_of(message, "ọkọ mi dé", leaves_marks: true))
  added = version_of(message, "oko mi ti de", leaves_marks: true)
  cases: List<(List<Version>, Bool)> = [
    ([], false),
    ([unchecked, unchecked], false),
    ([same, added], false),
    ([same], true),
    ([unchecked, same], true),
  ]

  for (versions, is_praised) in cases {
    expect Feedback(Review(written, versions, []), Lesson {}, 2).is_praised == is_praised
  }
}
