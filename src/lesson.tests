import ../share/changes { at }

// Each word stands for a change, and they're in order of their votes.
fn ranking(words: [Str]) -> List<Tally> {
  List.filled_by(words.size, n => Tally { change: at(1, words[n]), votes: words.size - n })
}

fn seen(lesson: Lesson, usual: Size) -> List<Text> {
  lesson.visible(usual).map(change => change.words)
}

test "he gets the top of the ranking, and a later ranking only fills the places that are left" {
  var lesson = Lesson {}
  lesson.open(2, 2, ranking(["a"]))
  lesson.open(2, 2, ranking(["b", "c", "a"]))
  expect seen(lesson, 2) == ["a", "b"]
  lesson.open(2, 2, ranking(["d", "c"]))
  expect seen(lesson, 2) == ["a", "b"]
}

test "asking for one more goes past his usual number, until he goes back to that" {
  var lesson = Lesson {}
  lesson.open(1, 2, ranking(["a", "b", "c"]))
  expect seen(lesson, 1) == ["a", "b"]
  lesson.open(1, 1, ranking(["c", "a", "b"]))
  expect seen(lesson, 1) == ["a"]
}

test "lowering his number hides corrections, and raising it brings the same ones back" {
  var lesson = Lesson {}
  lesson.open(3, 3, ranking(["a", "b", "c"]))
  expect seen(lesson, 1) == ["a"] and seen(lesson, 0).is_empty()
  lesson.open(3, 3, ranking(["d", "e", "f"]))
  expect seen(lesson, 3) == ["a", "b", "c"]
}
