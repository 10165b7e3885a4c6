import ./compare

fn late_words(message: Str, version: Str, reading: Reading = :revised) -> List<Text> {
  found = compare.changes(message, version, reading)
  placings = in_version(message, version, reading, found)
  placings.map(it => Text(halves(it.change, placings).1))
}

test "an addition is found in the version after splits, joins and words that were left out" {
  expect late_words("Ekaaro ma a ti lo. Se gan, ma", "Ẹ káàárọ̀ máa lọ o. Ẹ ṣé gan, ìyá mi ma")
    == ["ẹ", "ìyá mi"]
}

test "there's no punctuation to go after at either end of his message" {
  expect late_words("“Ṣé gan.”", "Mama, ẹ ṣé gan. O dàbọ̀").is_empty()
}

test "an emoji that the original reading takes for a word doesn't shift it" {
  expect late_words("1️⃣ Mo dé. 2️⃣ Ṣé gan", "Mo dé o. 3️⃣ Ẹ ṣé gan", :original) == ["ẹ"]
}

test "changes that the first release found in such an emoji are left where they are" {
  saved = [Change { first: 2, last: 2, words: "1\u{20e3} 2\u{20e3}" }]
  expect in_version("dé. Ṣé", "dé. 1️⃣ 2️⃣ Ṣé", :original, saved).is_empty()
}
