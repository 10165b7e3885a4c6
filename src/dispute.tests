import ./review { review_of }

fn disputes_in(message: Str, versions: [Str]) -> List<Text> {
  all_in(review_of(message, versions)).map(found => {
    "{found.first}-{found.last}: {found.options.map(option => option.words).join("/")}"
  })
}

test "only a word that relatives changed differently is a dispute" {
  expect disputes_in("oko mi de", ["ọkọ̀ mi dé", "ọkọ mi dé", "ọkọ mi de"]) == ["1-1: ọkọ/ọkọ̀"]
  expect disputes_in("oko mi de", ["ọkọ mi de", "oko mi dé", "oko mi de"]).is_empty()
  expect disputes_in("oko", []).is_empty()
}

test "different words that are added in one gap are a dispute" {
  expect disputes_in("Mo dé", ["Mo ti dé", "Mo máa dé"]) == ["2-2: máa/ti"]
}

test "two ways of joining the same words are one dispute" {
  expect disputes_in("si oja", ["sọ́jà", "sójà"]) == ["1-3: sójà/sọ́jà"]
  expect disputes_in("si oja", ["sọ́jà", "sí ọjà"]) == ["1-1: sí/sọ́jà", "3-3: sọ́jà/ọjà"]
}

test "another vote doesn't reorder the options, even if only their spots differ" {
  disputes =
    ["sọ́jà", "sọ́jà oja"].map(third => all_in(review_of("si oja", ["sọ́jà", "sọ́jà oja", third])))
  expect disputes[0] == disputes[1] and disputes[0][0].options.size == 2
}
