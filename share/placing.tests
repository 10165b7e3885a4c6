import ./changes { at }
import ./compare

// The changes in a version, each placed as that version has it.
pub fn placed_changes(message: Str, version: Str, reading: Reading = :revised) -> List<Placed> {
  in_version(message, version, reading, compare.changes(message, version, reading))
}

fn late_words(message: Str, version: Str, reading: Reading = :revised) -> List<Text> {
  placed = placed_changes(message, version, reading)
  placed.filter(it => it.late > 0).map(it => Text(it.halves().1))
}

test "an addition is found in the version after splits, joins and words that were left out" {
  expect late_words("Ekaaro ma a ti lo. Se gan, ma", "Ẹ káàárọ̀ máa lọ o. Ẹ ṣé gan, ìyá mi ma")
    == ["ẹ", "ìyá mi"]
}

test "there's no punctuation to go after at either end of his message" {
  expect late_words("“Ṣé gan.”", "Mama, ẹ ṣé gan. O dàbọ̀").is_empty()
}

test "an emoji that the original reading takes for a word doesn't shift it" {
  expect late_words("1️⃣ Mo dé. 2️⃣ Ṣé gan", "Mo dé o. 3️⃣ Ẹ ṣé gan", :original) == ["ẹ"]
}

test "changes that the first release found in such an emoji are left where they are" {
  saved = at(2, "1\u{20e3} 2\u{20e3}")
  expect in_version("dé. Ṣé", "dé. 1️⃣ 2️⃣ Ṣé", :original, [saved])
    == [Placed { change: saved, late: 0 }]
}
