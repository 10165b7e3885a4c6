fn ticked(message: Str, version: Str, reading: Reading = :revised) -> List<Change> {
  changes_in(message, version, reading, true)
}

fn bare(first: Size, last: Size, words: Str) -> Change {
  Change { first, last, words, needs_marks: true }
}

test "a difference in marks alone is no change, whichever of them has the marks" {
  expect changes_in("Mo fẹ́ lọ ọjà", "Mo fe lo si oja", :revised, false).size == 4
  expect ticked("Mo fẹ́ lọ ọjà", "Mo fe lo si oja") == [bare(6, 6, "si")]
  expect ticked("Mo lo oja", "Mò lọ ọjà").is_empty()
  expect ticked("ṣé", each("se", "s\u{329}e\u{340}", "SÈ!")).is_empty()
}

test "the marks that were typed are set aside" {
  expect ticked("Mo ra car", "Mo ra ọko") == [bare(5, 5, "oko")]
}

test "leaving a word out is an ordinary change" {
  expect ticked("Ekaaro, mo ti ń dé", "E kaaro, mo ti de")
    == [bare(1, 1, "e kaaro"), Change { first: 7, last: 7, words: "" }]
}

test "a join, a swap, a hyphen and any other accent are still changes" {
  expect ticked("sí ọjà", "soja") == [bare(1, 3, "soja")]
  expect ticked("mi ọkọ̀", "oko mi") == [bare(1, 3, "oko mi")]
  expect ticked("iléìwé", "ile-iwe") == [bare(1, 1, "ile-iwe")]
  expect ticked("senor", "señor") == [bare(1, 1, "señor")]
}

test "a change stays on its word under the original reading" {
  expect ticked("Mo ʼ lọ ilé", "Mo lo oja", :original) == [bare(7, 7, "oja")]
}

// Each pair is one word, marked in two ways. They're alike enough to be lined up wrongly.
const markings: List<(Text, Text)> = [
  ("o", "ó"), ("ọ̀", "o"), ("òó", "oo"), ("ọkọ̀", "oko"), ("ko", "kọ́"), ("ń", "n"), ("ni", "ni"),
]

test "a version that has his words has no changes, however they're marked" (picks: List<u8>) {
  pairs = picks.map(pick => markings[Int(pick) % markings.size])
  expect ticked(pairs.map(it => it.0).join(" "), pairs.map(it => it.1).join(" ")).is_empty()
}

test "changes match if they have the same place, and the same words but for marks" {
  marked = Change { first: 2, last: 2, words: "ṣí" }
  expect bare(2, 2, "si").matches(marked)
  expect not each(bare(4, 4, "si"), bare(2, 3, "si"), bare(2, 2, "si i")).matches(marked)
}
