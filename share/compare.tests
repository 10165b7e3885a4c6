import ./changes { across, at }

test "each word that only gains its marks is a change of its own" {
  expect changes("E kaaro ma", "Ẹ káàárọ̀ mà") == [at(1, "ẹ"), at(3, "káàárọ̀"), at(5, "mà")]
}

test "one tone mark or one underdot is a change" {
  expect changes("ọkọ mi", "ọkọ̀ mi") == [at(1, "ọkọ̀")]
  expect changes("o se", "o ṣe") == [at(3, "ṣe")]
}

test "capitals, punctuation and spaces aren't changes" {
  expect changes("mo wà dáadáa", "Mo  wà,\ndáadáa! 🙂").is_empty()
}

test "nor is an emoji or an invisible sign that Unicode takes for a letter" {
  symbol = each("1️⃣", "ℹ️", "ʼ", "\u{3164}")
  (reading, lo) = each((Reading.original, 5), (Reading.revised, 3))
  expect changes("Mo lo", "Mo {symbol} lo", reading).is_empty()
  expect changes("Mo {symbol} lo", "Mo lo", reading).is_empty()
  expect changes("Mo {symbol} lo", "Mò {symbol} lọ", reading) == [at(1, "mò"), at(lo, "lọ")]
  expect changes("Mo {symbol} lo", "Mo ti lo", reading) == [at(lo - 1, "ti")]
}

test "nor is the way that a hyphen, an apostrophe or a break between words was typed" {
  (one, other) = each(
    ("Mo wa n'ile", "Mo wa n‘ile"),
    ("Mo ni ‘ile’ mi", "Mo ni ile mi"),
    ("Mo lo1️⃣oja", "Mo lo oja"),
    ("ile–iwe", "ile iwe"),
    ("ile-\u{200b}iwe", "ile-iwe"),
  )

  expect changes(one, other).is_empty() and changes(other, one).is_empty()
}

test "a join or a swap is one change when such a sign is between its words" {
  symbol = each("1️⃣", "ℹ️", "ʼ", "\u{3164}")
  (reading, its_spots) = each((Reading.original, 2), (Reading.revised, 0))
  expect changes("Mo ma {symbol} a lo", "Mo máa lo", reading) == [across(3, 5 + its_spots, "máa")]
  expect changes("pupa {symbol} aso", "aṣọ pupa", reading) == [across(1, 3 + its_spots, "aṣọ pupa")]
}

test "an added or a missing word doesn't shift the others" {
  expect changes("Mo lo oja", "Mo lọ sí ọjà") == [at(3, "lọ"), at(4, "sí"), at(5, "ọjà")]
  expect changes("Mo ti lo oja", "Mo lọ ọjà") == [at(3, ""), at(5, "lọ"), at(7, "ọjà")]
  expect changes("kaaro", "Ẹ káàárọ̀ o") == [at(0, "ẹ"), at(1, "káàárọ̀"), at(2, "o")]
}

test "a misspelled word is paired with the one that's most like it" {
  expect changes("Mo fe jeum", "Mo fe lọ jẹun") == [at(4, "lọ"), at(5, "jẹun")]
}

test "the words that are added in one gap are one change" {
  expect changes("Mo jeun", "Mo fẹ́ lọ jeun") == [at(2, "fẹ́ lọ")]
}

test "splitting, joining or swapping words is one change" {
  expect changes("Ekaaro ma", "Ẹ káàárọ̀ ma") == [at(1, "ẹ káàárọ̀")]
  expect changes("Esegan", "Ẹ ṣé gan") == [at(1, "ẹ ṣé gan")]
  expect changes("lo si oja", "lo sọ́jà") == [across(3, 5, "sọ́jà")]
  expect changes("ni oja", "lọ́jà") == [across(1, 3, "lọ́jà")]
  expect changes("fo aso", "fọṣọ") == [across(1, 3, "fọṣọ")]
  expect changes("ra pupa aso", "ra aṣọ pupa") == [across(3, 5, "aṣọ pupa")]
}

test "a split or a join is one change when it falls inside a doubled letter" {
  expect changes("Mo rii", "Mo rí i") == [at(3, "rí i")]
  expect changes("Mo ma a lo", "Mo máa lo") == [across(3, 5, "máa")]
}

test "a split keeps its last word when the next change could take it" {
  expect changes("Mo jee, ese", "Mo jẹ ẹ́, ẹ ṣé") == [at(3, "jẹ ẹ́"), at(5, "ẹ ṣé")]
  expect changes("Mo jee, ekaaro", "Mo jẹ ẹ́, ẹ káàárọ̀") == [at(3, "jẹ ẹ́"), at(5, "ẹ káàárọ̀")]
  expect changes("Osee, ese", "O ṣé ẹ, ẹ ṣé") == [at(1, "o ṣé ẹ"), at(3, "ẹ ṣé")]
  expect changes("gboo, o o", "gbọ́ ọ, oò") == [at(1, "gbọ́ ọ"), across(3, 5, "oò")]
  expect changes("Mo rii ni", "Mo rí i") == [at(3, "rí i"), at(5, "")]
}

test "a split that mends a doubled letter doesn't lose a word to the one before it" {
  expect changes("Osee, ekurole", "O ṣé, ẹ kúùrọ̀lẹ́") == [at(1, "o ṣé"), at(3, "ẹ kúùrọ̀lẹ́")]
}

test "a word that's really added or left out isn't part of a split or a join" {
  expect changes("Mo ri", "Mo rí i") == [at(3, "rí"), at(4, "i")]
  expect changes("kaaro", "káàárọ̀ o") == [at(1, "káàárọ̀"), at(2, "o")]
  expect changes("Mo ri i", "Mo rí") == [at(3, "rí"), at(5, "")]
  expect changes("Mo rii", "Mo rí i o") == [at(3, "rí i"), at(4, "o")]
}

test "nor is one that only repeats the letter at the edge of a split or a join" {
  expect changes("Odabo", "Ó dàbọ̀ o") == [at(1, "ó dàbọ̀"), at(2, "o")]
  expect changes("Ekaaro", "Ẹ káàárọ̀ o") == [at(1, "ẹ káàárọ̀"), at(2, "o")]
  expect changes("ba wo o", "báwo") == [across(1, 3, "báwo"), at(5, "")]
}

test "a moved word is two changes, and so is a split that restores a vowel" {
  expect changes("Mo lo oja lana", "Lana mo lo oja") == [at(0, "lana"), at(7, "")]
  expect changes("ekaaro", "ẹ kú àárọ̀") == [at(0, "ẹ kú"), at(1, "àárọ̀")]
}

test "a word that comes twice is changed only where the relative changed it" {
  expect changes("oko mi ati oko re", "oko mi ati ọkọ̀ re") == [at(7, "ọkọ̀")]
}

// Many of these look alike or run together, so that every kind of step is tried.
const vocabulary: List<Text> = [
  "mo", "lo", "lọ", "sí", "ọjà", "oja", "sọ́jà", "o", "ẹ", "ṣé", "eseo", "日本",
]

fn sentence(picks: [u8]) -> List<Text> {
  picks.map(pick => vocabulary[Int(pick) % vocabulary.size])
}

test "making all the changes gives the relative's words" (his: List<u8>, theirs: List<u8>) {
  (message, version) = (sentence(his), sentence(theirs))
  found = changes(message.join(" "), version.join(" "))
  var rebuilt = List<Text>()
  for spot in 0..=2 * message.size {
    match found.filter(change => change.covers(spot)) {
      [] => if spot % 2 == 1 { rebuilt.push(message[spot / 2]) }
      [only] => if spot == only.first and only.words != "" { rebuilt.push(only.words) }
      else => panic("two changes share a spot")
    }
  }

  expect rebuilt.join(" ") == version.join(" ")
  expect found.is_empty() == (message == version)
}

test "any two texts can be compared" (message: Text, version: Text, reading: Reading) {
  last_gap = 2 * words.split(message, reading).size
  expect changes(message, version, reading).all(change => change.last <= last_gap)
  expect changes(message, message, reading).is_empty()
}

// ## Words that are only split, joined or marked

// These begin and end with the same few letters, so that they often double one where they meet.
table Syllable | bare: Text | marked: Text {
  o            | "o"        | "ò"
  dotted_o     | "o"        | "ọ"
  e            | "e"        | "ẹ́"
  i            | "i"        | "i"
  se           | "se"       | "ṣé"
  lo           | "lo"       | "lọ"
  ni           | "ni"       | "ní"
  ile          | "ile"      | "ilé"
  oo           | "oo"       | "óò"
}

// What a relative does with a few of his syllables. None of these adds or drops a letter.
type Treatment = keep | mark | split | join
type Syllables = List<Syllable> where 1 <= it.size <= 3
data Phrase { syllables: Syllables, treatment: Treatment }
type Phrases = List<Phrase> where it.size <= 30

// Returns his words and the relative's.
fn Phrase.written(self) -> (List<Text>, List<Text>) {
  (bare, marked) = (@syllables.map(it => it.bare), @syllables.map(it => it.marked))
  match @treatment {
    :keep => (bare, bare)
    :mark => ([bare.join("")], [marked.join("")])
    :split => ([bare.join("")], marked)
    :join => (bare, [marked.join("")])
  }
}

// A message, a version of it, and the changes that made one from the other.
data Retyping { message: Text, version: Text, expected: List<Change> }

fn Retyping.new(phrases: [Phrase]) -> Retyping {
  var message = List<Text>(), version = List<Text>(), expected = List<Change>()
  for phrase in phrases {
    (his, theirs) = phrase.written()
    if his != theirs {
      expected.push(Change {
        first: spot_of_word(message.size),
        last: spot_of_word(message.size + his.size - 1),
        words: theirs.join(" "),
      })
    }

    message.extend(his)
    version.extend(theirs)
  }

  Retyping { message: message.join(" "), version: version.join(" "), expected }
}

test "each word that's split and each run that's joined is one whole change" (phrases: Phrases) {
  Retyping { message, version, expected } = Retyping(phrases)
  expect changes(message, version) == expected
}

// Each change's words, after those that it replaces.
fn described(message: Str, version: Str, reading: Reading = :revised) -> List<(List<Text>, Text)> {
  keys = words.keys_by_place(message, reading)
  changes(message, version, reading).map(change => {
    (keys[change.first / 2..(change.last + 1) / 2].filter(key => key != ""), change.words)
  })
}

test "a sign that only looks like a word makes no difference between any two words" (
  phrases: Phrases,
  added: List<u8>,
  reading: Reading,
) {
  Retyping { message, version, .. } = Retyping(phrases)
  longer = "{version} {sentence(added).join(" ")}"
  expect described("ℹ️ {message.replace(" ", " ℹ️ ")} ℹ️", longer, reading)
    == described(message, longer)
}

// Some other kind of change, with a word that's kept on each side of it.
table Aside | his: Str     | theirs: Str {
  replaced  | "mà pupa bá" | "mà dúdú bá"
  added     | "mà bá"      | "mà dúdú bá"
  left_out  | "mà pupa bá" | "mà bá"
}

fn moved(found: [Change], past: Str) -> List<Change> {
  shift = 2 * words.split(past).size
  found.map(it => across(it.first + shift, it.last + shift, it.words))
}

// Readings are hardest to tell apart where every syllable is made of one letter.
fn Phrase.in_one_vowel(self) -> Phrase {
  vowels: [Syllable] = [:o, :dotted_o, :oo]
  Phrase { ..self, syllables: @syllables.map(it => vowels[Int(it) % vowels.size]) }
}

test "splits and joins stay whole when the relative changes something else too" (
  earlier: Phrases,
  aside: Aside,
  later: Phrases,
  is_one_vowel: Bool,
) {
  [before, after] = [earlier, later].map(phrases => Retyping(phrases.map(it => if is_one_vowel {
    it.in_one_vowel()
  } else {
    it
  }))) else panic("there are two")

  start = "{before.message} {aside.his}"
  expect changes("{start} {after.message}", "{before.version} {aside.theirs} {after.version}")
    == before.expected
      + moved(changes(aside.his, aside.theirs), before.message)
      + moved(after.expected, start)
}

test "splits and joins stay whole in a long run of one vowel" {
  expect changes("ooo o o oo o", "ò óò ọ ọ óòọ") == [
    at(1, "ò óò"),
    at(3, "ọ"),
    at(5, "ọ"),
    across(7, 9, "óòọ"),
  ]
}

test "they stay whole in such a run when the relative changes another word too" {
  (message, version) = ("ooo o o oo o", "ò óò ọ ọ óòọ")
  expect changes("{message} mà pupa", "{version} mà dúdú")
    == changes(message, version) + [at(13, "dúdú")]
}

test "a word that's added or left out is its own change, whichever word it follows" {
  (first, second) = (each(Syllable.all), each(Syllable.all))
  both = "{first.marked} {second.marked}"
  expect changes(first.bare, both).any(change => change.first % 2 == 0)
  expect changes(both, first.bare).any(change => change.words == "")
}

test "that's so on either side of a split or a join too" {
  (first, second) = (each(Syllable.all), each(Syllable.all))
  (one, two) = (first.bare + second.bare, "{first.marked} {second.marked}")
  for extra in Syllable.all {
    for three in ["{two} {extra.marked}", "{extra.marked} {two}"] {
      expect changes(one, three).any(change => is_gap(change.first))
      expect changes(three, one).any(change => change.words == "")
    }
  }
}

// ## A vowel at the edge of a split that doubles a letter, or undoes that

// These begin and end with a consonant, so that the vowels beside them can be counted.
table Stem  | whole: Str | parted: Str {
  doubled   | "kaar"     | "káàár"
  undoubled | "kaar"     | "kàr"
  in_two    | "bekaar"   | "bẹ káàár"
}

table Vowel | bare: Str | marked: Str {
  a         | "a"       | "à"
  e         | "e"       | "ẹ́"
  i         | "i"       | "í"
  o         | "o"       | "ọ̀"
  u         | "u"       | "ù"
}

test "a one-vowel word at either end is its own change just when the one word lacks that vowel" {
  (stem, vowel, is_at_start) = (each(Stem.all), each(Vowel.all), each(false, true))
  for in_one in 1..=4 {
    for in_neighbor in 0..=2 {
      (typed, marked) = (vowel.bare.repeat(in_one), vowel.marked.repeat(in_neighbor))
      (one, rest) = if is_at_start {
        (typed + stem.whole, marked + stem.parted)
      } else {
        (stem.whole + typed, stem.parted + marked)
      }

      run = if is_at_start { "{vowel.bare} {rest}" } else { "{rest} {vowel.bare}" }
      (split, join) =
        (described("mi {one} ni", "mi {run} ni"), described("mi {run} ni", "mi {one} ni"))
      if in_neighbor + 1 <= in_one {
        expect split == [([one], words.keys(run).join(" "))]
        expect join == [(words.keys(run), one)]
      } else {
        expect split.size == 2 and split.has(([], vowel.bare))
        expect join.size == 2 and join.has(([vowel.bare], ""))
      }
    }
  }
}

test "each end of a split is judged by itself" {
  expect changes("Eekaaroo", "Ẹ ẹ̀káàárọ̀ o") == [at(1, "ẹ ẹ̀káàárọ̀ o")]
  expect changes("Eekaaro", "Ẹ ẹ̀káàárọ̀ o") == [at(1, "ẹ ẹ̀káàárọ̀"), at(2, "o")]
  expect changes("Ekaaroo", "Ẹ ẹ̀káàárọ̀ o") == [at(0, "ẹ"), at(1, "ẹ̀káàárọ̀ o")]
  expect changes("Kaaroo", "Káàárọ̀ o o") == [at(1, "káàárọ̀ o"), at(2, "o")]
}

// ## Short neighbors, which can pass for a split or a join that loses a vowel

// An optional consonant and a vowel. Two of these differ by at most a letter if they share either,
// or if neither has a consonant.
data Short { consonant: Str, vowel: Vowel }

fn all_short() -> List<Short> {
  ["", "k", "l", "m", "n"].flat_map(consonant => Vowel.all.map(vowel => Short { consonant, vowel }))
}

fn Short.is_near(self, other: Short) -> Bool {
  @consonant == other.consonant or @vowel == other.vowel
}

fn Short.bare(self) -> Text { @consonant + @vowel.bare }
fn Short.marked(self) -> Text { @consonant + @vowel.marked }

test "two neighbors that each differ by at most a letter are changed one for one" {
  (short, added) = (all_short(), each("", "dandan"))
  addition: List<Change> = if added == "" { [] } else { [at(4, added)] }
  for a in short {
    for b in short {
      // If a word has only moved, that's a swap, or one word left out and another added.
      for c in short.filter(it => it.is_near(a) and it != b) {
        for d in short.filter(it => it.is_near(b) and it != a) {
          (message, version) = ("{a.bare()} {b.bare()}", "{c.marked()} {d.marked()} {added}")
          expect changes(message, version) == [at(1, c.marked()), at(3, d.marked())] + addition
        }
      }
    }
  }
}

test "a split or a join still loses its vowel if the word beside it is only marked" {
  for next in all_short().filter(it => it.consonant != "") {
    (bare, marked) = (next.bare(), next.marked())
    expect changes("to {bare}", "tí ó {marked}") == [at(1, "tí ó"), at(3, marked)]
    expect changes("ti o {bare}", "tó {marked}") == [across(1, 3, "tó"), at(5, marked)]
  }
}

// ## Several words in the place of one

// A word of the relative's. It has at most its first letter in common with his.
data Unlike { size: Length, is_marked: Bool, begins_like_his: Bool }
type Length = Size where 1 <= it <= 9
type Unlikes = List<Unlike> where 2 <= it.size <= 5

fn Unlike.text(self) -> Text {
  letters = if @begins_like_his and @size > 1 { "setejebeg" } else { "etejebege" }
  letters[..@size].replace("e", if @is_marked { "ẹ́" } else { "e" })
}

// The changes that pair his second word with one of these, and add the rest.
fn pairing_with(partner: Size, run: [Text]) -> List<Change> {
  (before, after) = (run[..partner].join(" "), run[partner + 1..].join(" "))
  [at(2, before), at(3, run[partner]), at(4, after)].filter(it => it.words != "")
}

test "of several words that are unlike his, the first of the nearest in length is paired with it" (
  run: Unlikes,
) {
  (his, texts) = (each("sul", "sulk", "sulky", "sulkily"), run.map(it => it.text()))
  misses = run.map(it => (it.size - his.size).abs())
  nearest = misses.find_where(miss => miss == misses.min()) else panic("there are some")
  expect changes("mà {his} bá", "mà {texts.join(" ")} bá") == pairing_with(nearest, texts)
}

test "one that looks much like his is paired with it, whatever the others' lengths" (
  run: Unlikes,
  place: u8,
) {
  var texts = run.map(it => it.text())
  partner = Int(place) % (texts.size + 1)
  texts.insert(partner, each("súlkílý", "súl", "búlkí"))
  expect changes("mà sulki bá", "mà {texts.join(" ")} bá") == pairing_with(partner, texts)
}

// ## Like words on either side of punctuation

table Parting | text: Str {
  full_stop   | ". "
  question    | "? "
  comma       | ", "
  line        | "\n"
  dash        | " — "
  quote       | " “"
}

// These are all like each other, and so are those of each list that follows.
const like_words: List<List<Text>> = [
  ["o", "ó", "ọ̀", "ẹ"],
  ["ilé", "ile", "ìlú"],
  ["jẹun", "jeum"],
  ["ilé mi", "ile mi"],
]

// Both texts have one of these words on one side of the sign, and the relative has a second on the
// other side. The same goes with the two texts swapped.
test "a word is paired with the like word on its own side of the punctuation" {
  (ours, others, is_after) = (each(Parting.all).text, each(Parting.all).text, each(false, true))
  for like in like_words {
    for own in like {
      for partner in like {
        for extra in like {
          (fewer, more, size) = if is_after {
            ("gbà{ours}{own} dùn", "gbà {extra}{others}{partner} dùn", words.keys(own).size)
          } else {
            ("gbà {own}{ours}dùn", "gbà {partner}{others}{extra} dùn", words.keys(own).size)
          }

          gap = if is_after { 2 } else { 2 + 2 * size }
          expect changes(fewer, more).filter(it => is_gap(it.first)) == [at(gap, extra)]
          expect changes(more, fewer).filter(it => it.words == "").map(it => it.first)
            == List.filled_by(size, n => gap + 1 + 2 * n)
        }
      }
    }
  }
}

test "that holds when words are added on both sides, or the relative has a comma too" {
  expect changes("Mo dé. O lọ", "Mo dé o jàre. Àmọ́ ó ti lọ")
    == [at(4, "o jàre àmọ́"), at(5, "ó"), at(6, "ti")]
  expect changes("Mo dé. O lọ", "Mo dé, o. Ó lọ") == [at(4, "o"), at(5, "ó")]
  expect changes("Mo dé, ilé mi. Ilé mi dára", "Mo dé. Ilé mi dára") == [at(5, ""), at(7, "")]
}

test "a word that's replaced isn't paired with one in the next sentence for its length" {
  expect changes("Mo lọ market. Ó dára", "Mo lọ ọjà. Ṣùgbọ́n ó dára")
    == [at(5, "ọjà"), at(6, "ṣùgbọ́n")]
}

// A text of these words, with any sign or just a space before each.
fn punctuated(texts: [Text], signs: [Parting?]) -> Text {
  var text = ""
  for at, word in texts {
    sign = if at < signs.size { signs[at]?.text else " " } else { " " }
    text.add(sign + word)
  }

  text
}

test "punctuation never makes a change, or breaks up a split or a join" (
  phrases: Phrases,
  ours: List<Parting?>,
  others: List<Parting?>,
  is_one_vowel: Bool,
) {
  Retyping { message, version, expected } =
    Retyping(phrases.map(it => if is_one_vowel { it.in_one_vowel() } else { it }))
  (his, theirs) = (words.keys(message), words.keys(version))
  expect changes(punctuated(his, ours), punctuated(his, others)).is_empty()
  expect changes(punctuated(his, ours), punctuated(theirs, others)) == expected
}

test "nor does it alter a change where no two words are alike" (
  ours: List<Parting?>,
  others: List<Parting?>,
) {
  his: List<Text> = ["mo", "ra", "pupa", "aṣọ", "lánàá"]
  theirs = words.keys(
    each(
      "mo ra dúdú aṣọ lánàá",
      "mo ti ra pupa aṣọ lánàá",
      "mo ra aṣọ lánàá",
      "mo ra aṣọ pupa lánàá",
    )
  )

  expect changes(punctuated(his, ours), punctuated(theirs, others))
    == changes(his.join(" "), theirs.join(" "))
}
