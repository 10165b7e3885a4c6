import ./changes { across, at, needing_marks }

fn ticked(message: Str, version: Str, reading: Reading = :revised) -> List<Change> {
  changes_in(message, version, reading, true)
}

test "a difference in marks alone is no change, whichever of them has the marks" {
  expect changes_in("Mo fẹ́ lọ ọjà", "Mo fe lo si oja", :revised, false).size == 4
  expect ticked("Mo fẹ́ lọ ọjà", "Mo fe lo si oja") == [needing_marks(at(6, "si"))]
  expect ticked("Mo lo oja", "Mò lọ ọjà").is_empty()
  expect ticked("ṣé", each("se", "s\u{329}e\u{340}", "SÈ!")).is_empty()
}

test "the marks that were typed are set aside" {
  expect ticked("Mo ra car", "Mo ra ọko") == [needing_marks(at(5, "oko"))]
}

test "leaving a word out is an ordinary change" {
  expect ticked("Ekaaro, mo ti ń dé", "E kaaro, mo ti de")
    == [needing_marks(at(1, "e kaaro")), at(7, "")]
}

test "a join, a swap, a hyphen and any other accent are still changes" {
  expect ticked("sí ọjà", "soja") == [needing_marks(across(1, 3, "soja"))]
  expect ticked("mi ọkọ̀", "oko mi") == [needing_marks(across(1, 3, "oko mi"))]
  expect ticked("iléìwé", "ile-iwe") == [needing_marks(at(1, "ile-iwe"))]
  expect ticked("senor", "señor") == [needing_marks(at(1, "señor"))]
}

test "a change stays on its word under the original reading" {
  expect ticked("Mo ʼ lọ ilé", "Mo lo oja", :original) == [needing_marks(at(7, "oja"))]
}

// Each pair is one word, marked in two ways. They're alike enough to be lined up wrongly.
const marked_two_ways: List<(Text, Text)> = [
  ("o", "ó"), ("ọ̀", "o"), ("òó", "oo"), ("ọkọ̀", "oko"), ("ko", "kọ́"), ("ń", "n"), ("ni", "ni"),
]

test "a version that has his words has no changes, however they're marked" (picks: List<u8>) {
  pairs = picks.map(pick => marked_two_ways[Int(pick) % marked_two_ways.size])
  expect ticked(pairs.map(it => it.0).join(" "), pairs.map(it => it.1).join(" ")).is_empty()
}
