import ./helpers { version_of }

fn review_of(message: Str, versions: [Str], rulings: List<Ruling> = []) -> Review {
  Review(versions.map(text => version_of(message, text)), rulings)
}

fn corrected(review: Review) -> List<Text> {
  review.corrections().map(correction => correction.change.words)
}

// The ruling of an elder who is looking at `review`.
fn choose(review: Review, spot: Spot, words: Str?) -> Ruling {
  options = review.options_at(spot).map(tally => tally.change)
  Ruling { spot, options, choice: options.first_where(option => option.words == words) }
}

const three_to_one: [Str] = ["ọkọ̀ mi dé", "ọkọ̀ mi dé", "ọkọ̀ mi de", "ọkọ mi de"]

test "a word that relatives changed differently is held back, even at three to one" {
  expect corrected(review_of("oko mi de", three_to_one)) == ["dé"]
}

test "the elder's choice is ranked by how many relatives made it" {
  unsettled = review_of("oko mi de", three_to_one)
  (popular, rare) = (choose(unsettled, 1, "ọkọ̀"), choose(unsettled, 1, "ọkọ"))
  expect corrected(review_of("oko mi de", three_to_one, [popular])) == ["ọkọ̀", "dé"]
  expect corrected(review_of("oko mi de", three_to_one, [rare])) == ["dé", "ọkọ"]
}

test "the elder can keep the learner's own word, even once only one change is left" {
  ruling = choose(review_of("oko", ["ọkọ̀", "ọkọ"]), 1, none)
  expect corrected(review_of("oko", ["ọkọ̀", "ọkọ"], [ruling])).is_empty()
  expect corrected(review_of("oko", ["ọkọ̀"], [ruling])).is_empty()
}

test "a ruling outlasts more votes, but not a change that the elder hasn't seen" {
  ruling = choose(review_of("oko", ["ọkọ̀", "ọkọ"]), 1, "ọkọ")
  expect corrected(review_of("oko", ["ọkọ̀", "ọkọ", "ọkọ̀"], [ruling])) == ["ọkọ"]
  expect corrected(review_of("oko", ["ọkọ̀", "ọkọ", "ọkọ́"], [ruling])).is_empty()
}

test "a ruling lapses if its choice is taken back, but what it turned down still waits" {
  ruling = choose(review_of("oko", ["ọkọ̀", "ọkọ"]), 1, "ọkọ")
  expect corrected(review_of("oko", ["ọkọ̀", "ọkọ̀"], [ruling])).is_empty()
  expect corrected(review_of("oko", ["ọkọ́", "ọkọ́"], [ruling])) == ["ọkọ́"]
}

test "adding a word doesn't clash with changing its neighbor, but removing that does" {
  expect corrected(review_of("lo oja", ["lo sí oja", "lo ọjà"])) == ["sí", "ọjà"]
  expect corrected(review_of("lo oja", ["lo", "lo ọjà"])).is_empty()
}

test "a change to two words has to win at both" {
  versions: [Str] = ["sọ́jà", "sí ọjà"]
  unsettled = review_of("si oja", versions)
  (first, second) = (choose(unsettled, 1, "sọ́jà"), choose(unsettled, 3, "sọ́jà"))
  expect corrected(review_of("si oja", versions, [first])).is_empty()
  expect corrected(review_of("si oja", versions, [first, second])) == ["sọ́jà"]
}
