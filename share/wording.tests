import ./placing { placed_changes }

fn only_change(message: Str, version: Str) -> Wording {
  [placed] = placed_changes(message, version) else panic("there isn't just one change")
  describe(message, :revised, placed)
}

test "a change says what kind it is" {
  expect only_change("ọkọ", "ọkọ̀").kind is :tones
  expect only_change("sé", "ṣé").kind is :underdots
  expect only_change("oja", "ọjà").kind is :tones_and_underdots
  expect only_change("kaaro", "káàárọ̀").kind is :spelling
  expect only_change("o", "ẹ").kind is :other_word
  expect only_change("nile", "ní ilé").kind is :spacing
  expect only_change("ba wo", "báwo").kind is :spacing
  expect only_change("pupa aso", "aṣọ pupa").kind is :order
}

test "a change keeps the learner's capital, whatever the relative typed" {
  expect only_change("Eko dun", "èkó dun") == Wording { was: "Eko", now: "Èkó", kind: :tones }
  expect only_change("Mo ti dé", "mo dé") == Wording { was: "ti", now: "", kind: :removed }
  expect only_change("Ti mo dé", "mo dé") == Wording { was: "Ti", now: "", kind: :removed }
}

test "an added word says where it goes" {
  expect only_change("lọ ọjà", "Mo lọ ọjà").place == "at the start"
  expect only_change("Lọ ọjà", "Lọ sí ọjà").place == "after “Lọ”"
  expect only_change("Lọ ọjà.", "Lọ ọjà o.").place == "after “ọjà”"
  expect only_change("Mama, káàárọ̀", "Mama, ẹ káàárọ̀").place == "before “káàárọ̀”"
  expect only_change("Mama, káàárọ̀", "Mama mi, ẹ káàárọ̀").place == "after “Mama”"
}

fn highlighted(message: Str, version: Str) -> Text {
  cut = pieces(message, :revised, placed_changes(message, version).map(it => Highlight.of(it)))
  cut.map(piece => if piece.is_marked { "[{piece.text}]" } else { piece.text }).join("")
}

expect highlighted("Mo lo oja, ma!", "Mo lọ sí oja mà o") == "Mo [lo][] oja, [ma][]!"
expect highlighted("lo si oja", "mo lo sọ́jà") == "[]lo [si] [oja]"
expect highlighted("Mo de. Se gan", "Mo dé. Ẹ ṣé gan") == "Mo [de]. [][Se] gan"

test "any change can be described, and highlighting loses no text" (
  message: Text,
  version: Text,
  reading: Reading,
) {
  found = placed_changes(message, version, reading)
  for placed in found {
    was = describe(message, reading, placed).was
    expect message.contains(was) and Highlight.of(placed).text_in(message, reading) == was
  }

  cut = pieces(message, reading, found.map(it => Highlight.of(it)))
  expect cut.map(piece => piece.text).join("") == message
}
