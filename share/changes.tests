// How every test writes a change.

// A change to one word, or an addition in one gap.
pub fn at(spot: Size, words: Str) -> Change { across(spot, spot, words) }

pub fn across(first: Size, last: Size, words: Str) -> Change { Change { first, last, words } }

pub fn needing_marks(change: Change) -> Change { Change { ..change, needs_marks: true } }

test "changes match if they have the same place, and the same words but for marks" {
  marked = at(2, "ṣí")
  expect needing_marks(at(2, "si")).matches(marked)
  expect not needing_marks(each(at(4, "si"), across(2, 3, "si"), at(2, "si i"))).matches(marked)
}

test "a change replaces the words in its spots, and an addition replaces none" {
  his: List<Text> = ["mo", "lo", "si", "oja"]
  expect at(1, "").replaced(his) == ["mo"] and across(5, 7, "sọ́jà").replaced(his) == ["si", "oja"]
  expect at(each(0, 4, 8), "o").replaced(his).is_empty()
}
