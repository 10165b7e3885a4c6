import ./marks
import ./marks { Mark }

test "words that differ only by a tone mark or an underdot are different words" {
  // These are husband, vehicle, spear, hoe, farm and stone.
  expect Set.of(keys("ọkọ ọkọ̀ ọ̀kọ̀ ọkọ́ oko òkò")).size == 6
  expect Set.of(keys("se ṣe sẹ ṣẹ sé sè")).size == 6
}

test "any mark on any letter makes a different word" {
  letter = each("a", "e", "ẹ", "i", "o", "Ọ", "u", "ń", "m", "S", "ẹ̀", "ó")
  marked = marks.toggle(letter, each(Mark.all))
  expect (keys("b{marked}b") == keys("b{letter}b")) == (marked == letter)
}

test "a word is the same whichever keyboard typed it" {
  typed = each(
    "f\u{1eb9}\u{301}",
    "f\u{e9}\u{323}",
    "fe\u{301}\u{323}",
    "fe\u{323}\u{341}",
    "f\u{e9}\u{329}",
    "fe\u{200d}\u{323}\u{301}",
    "F\u{1eb8}\u{301}",
  )

  expect keys(typed) == ["f\u{1eb9}\u{301}"]
}

test "punctuation and emoji aren't words" {
  expect keys("“Báwo ni?” ❤️ 👨‍👩‍👧 — dáadáa!🙏🏾") == ["báwo", "ni", "dáadáa"]
  expect keys(each("", " ", "?!", "\u{301}")).is_empty()
}

test "a sign that only Unicode takes for a letter isn't a word, but had a place" (
  reading: Reading,
) {
  text = "Mo {each("1️⃣", "1\u{20e3}", "ℹ️", "ʼ", "\u{3164}")} lọ"
  expect keys(text, reading) == ["mo", "lọ"]
  expect split(text, reading).size == if reading is :original { 3 } else { 2 }
  expect keys("ʼiléʼ nʼílé 1️⃣lọ 10", reading) == ["ilé", "n'ílé", "lọ", "10"]
}

test "a hyphen or an apostrophe only belongs to a word if it's inside it" {
  expect keys("n’ílé n'ílé ilé-ìwé 'ilé' a--b c- 10")
    == ["n'ílé", "n'ílé", "ilé-ìwé", "ilé", "a", "b", "c", "10"]
}

// ## Words as any keyboard may type them

table Joiner          | typed: Str | usual: Str {
  hyphen              | "-"        | "-"
  unicode_hyphen      | "\u{2010}" | "-"
  non_breaking_hyphen | "\u{2011}" | "-"
  apostrophe          | "'"        | "'"
  opening_quote       | "‘"        | "'"
  closing_quote       | "’"        | "'"
  letter_apostrophe   | "ʼ"        | "'"
}

const invisibles: List<Text> = [
  "",
  "\u{200b}",
  "\u{ad}",
  "\u{2060}\u{200d}",
  "\u{fe0f}",
  "\u{3164}",
]

const syllables: List<Text> = ["n", "ilé", "ile", "ọkọ̀", "ọkọ", "10"]

const breaks: List<Text> = [
  " ",
  "–",
  "—",
  "\u{2012}",
  " - ",
  "\u{2011} ",
  " \u{2010}",
  "--",
  "ʼʼ",
  "-ʼ",
  " ‘",
  "’ ",
  " ʼ",
  "ʼ ",
  "🙂",
  "1️⃣",
  "1\u{20e3}",
  "#️⃣",
  "1️⃣2️⃣",
  "-1️⃣",
  " 1️⃣ ",
  "ℹ️",
]

// What comes between two syllables, and the second of them.
data Link { joiner: Joiner?, parting: u8, before: u8, after: u8, syllable: u8 }

fn pick(choices: [Text], number: u8) -> Text { choices[Int(number) % choices.size] }

test "the words are the same however their hyphens, apostrophes and breaks were typed" (
  links: List<Link>,
) {
  var typed = "mo", plain = "mo"
  for link in links {
    syllable = pick(syllables, link.syllable)
    between: Text = link.joiner?.typed else pick(breaks, link.parting)
    typed.add(pick(invisibles, link.before) + between + pick(invisibles, link.after) + syllable)
    plain.add("{link.joiner?.usual else " "}{syllable}")
  }

  expect keys(typed).join(" ") == plain
}

test "every emoji parts two words" {
  ranges = unicode.property_ranges("Emoji") else panic("it's a property")
  for range in ranges.chunks(2) {
    for code in range[0]..=range[1] {
      sign = Char.of(code) else panic("it's a character")
      emoji = if code < 128 { "{sign}\u{fe0f}\u{20e3}" } else { "{sign}\u{fe0f}" }
      expect keys("lọ{emoji}ọjà") == ["lọ", "ọjà"]
    }
  }
}

test "the original reading still counts words as saved changes do" {
  expect keys_by_place("a\u{2010}b c\u{2011}d e‘f g-\u{200b}h i1️⃣j kℹ️l mʼʼn o-p q’r", :original)
    == ["a", "b", "c", "d", "e", "f", "g", "h", "ij", "kl", "m''n", "o-p", "q'r"]
}

test "each word is found where it was written" (text: Text, reading: Reading) {
  for word in split(text, reading) {
    expect split(text[word.start..word.end], reading).map(again => again.key) == [word.key]
  }
}

expect bare_letters("káàárọ̀") == "kaaaro" and bare_letters("ilé-ìwé") == "ileiwe"
expect outline("káàárọ̀") == "karo"
