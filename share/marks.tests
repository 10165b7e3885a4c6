import ./words

test "a mark goes on the last letter that can carry it" {
  expect toggle("oja", :low_tone) == "ojà"
  expect toggle("oja", :underdot) == "ọja"
  expect toggle("Mo n", :high_tone) == "Mo ń"
  expect toggle("S", :underdot) == "Ṣ"
}

test "a letter can have a tone and an underdot, in either order, but not two tones" {
  expect toggle(toggle("fe", :underdot), :high_tone) == "f\u{1eb9}\u{301}"
  expect toggle(toggle("fe", :high_tone), :underdot) == "f\u{1eb9}\u{301}"
  expect toggle("f\u{1eb9}\u{301}", :low_tone) == "f\u{1eb9}\u{300}"
}

test "a second press takes the mark off" {
  mark = each(Mark.all)
  expect toggle(toggle("Mo lo", mark), mark) == "Mo lo"
}

test "a mark never reaches back into an earlier word" {
  text = each("", "mo ", "o ti", "se?", "ose 👋🏾")
  expect toggle(text, :underdot) == text
}

test "the underdot key takes off one that was typed as a short line" {
  expect toggle("fe\u{329}", :underdot) == "fe"
}

test "a key does the same to a word whichever keyboard typed it" {
  (mark, letter) = (each(Mark.all), each("e", "O", "s"))
  tone = each("", "\u{300}", "\u{301}", "\u{340}", "\u{341}")
  underdot = each("", "\u{323}", "\u{329}")
  typed = each("b{letter}{tone}{underdot}", "b{letter}{underdot}{tone}")
  expect words.key_of(toggle(typed, mark)) == toggle(words.key_of(typed), mark)
}
