import ./state { practice_message, version_of }

// Each text is another relative's unticked version.
pub fn review_of(message: Str, texts: [Str], rulings: List<Ruling> = []) -> Review {
  Review(practice_message(message), texts.map(text => version_of(message, text)), rulings)
}

// The words and the votes of each change that stands.
pub fn what_stands(review: Review) -> List<(Text, Int)> {
  review.corrections().map(tally => (tally.change.words, Int(tally.votes)))
}

// The ruling of an elder who is looking at `review`.
fn choose(review: Review, spot: Spot, words: Str?) -> Ruling {
  options = review.options_at(spot).map(tally => tally.change)
  Ruling { spot, options, choice: options.first_where(option => option.words == words) }
}

const three_to_one: [Str] = ["ọkọ̀ mi dé", "ọkọ̀ mi dé", "ọkọ̀ mi de", "ọkọ mi de"]

test "a word that relatives changed differently is held back, even at three to one" {
  expect what_stands(review_of("oko mi de", three_to_one)) == [("dé", 2)]
}

test "the elder's choice is ranked by how many relatives made it" {
  unsettled = review_of("oko mi de", three_to_one)
  (popular, rare) = (choose(unsettled, 1, "ọkọ̀"), choose(unsettled, 1, "ọkọ"))
  expect what_stands(review_of("oko mi de", three_to_one, [popular])) == [("ọkọ̀", 3), ("dé", 2)]
  expect what_stands(review_of("oko mi de", three_to_one, [rare])) == [("dé", 2), ("ọkọ", 1)]
}

test "the elder can keep the learner's own word, even once only one change is left" {
  ruling = choose(review_of("oko", ["ọkọ̀", "ọkọ"]), 1, none)
  expect what_stands(review_of("oko", ["ọkọ̀", "ọkọ"], [ruling])).is_empty()
  expect what_stands(review_of("oko", ["ọkọ̀"], [ruling])).is_empty()
}

test "a ruling outlasts more votes, but not a change that the elder hasn't seen" {
  ruling = choose(review_of("oko", ["ọkọ̀", "ọkọ"]), 1, "ọkọ")
  expect what_stands(review_of("oko", ["ọkọ̀", "ọkọ", "ọkọ̀"], [ruling])) == [("ọkọ", 1)]
  expect what_stands(review_of("oko", ["ọkọ̀", "ọkọ", "ọkọ́"], [ruling])).is_empty()
}

test "a ruling lapses if its choice is taken back, but what it turned down still waits" {
  ruling = choose(review_of("oko", ["ọkọ̀", "ọkọ"]), 1, "ọkọ")
  expect what_stands(review_of("oko", ["ọkọ̀", "ọkọ̀"], [ruling])).is_empty()
  expect what_stands(review_of("oko", ["ọkọ́", "ọkọ́"], [ruling])) == [("ọkọ́", 2)]
}

test "adding a word doesn't clash with changing its neighbor, but removing that does" {
  expect what_stands(review_of("lo oja", ["lo sí oja", "lo ọjà"])) == [("sí", 1), ("ọjà", 1)]
  expect what_stands(review_of("lo oja", ["lo", "lo ọjà"])).is_empty()
}

test "a change to two words has to win at both" {
  versions: [Str] = ["sọ́jà", "sí ọjà"]
  unsettled = review_of("si oja", versions)
  (first, second) = (choose(unsettled, 1, "sọ́jà"), choose(unsettled, 3, "sọ́jà"))
  expect what_stands(review_of("si oja", versions, [first])).is_empty()
  expect what_stands(review_of("si oja", versions, [first, second])) == [("sọ́jà", 1)]
}
