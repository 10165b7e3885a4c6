fn sung(word: Str) -> Text {
  syllables(word).map(syllable => "{syllable.text}:{syllable.tone.note}").join(" ")
}

expect sung("Ọjà") == "Ọ:re jà:do"
expect sung("káàárọ̀") == "ká:mi à:do á:mi rọ̀:do"
expect sung("gbogbo") == "gbo:re gbo:re"
expect sung("").is_empty() and sung("10").is_empty()

test "an n is only a syllable if it has a tone" {
  expect sung("wọ́n") == "wọ́n:mi"
  expect sung("ọkùnrin") == "ọ:re kùn:do rin:re"
  expect sung("lánàá") == "lá:mi nà:do á:mi"
  expect sung("ńlá") == "ń:mi lá:mi"
}
