import unicode
import ./changes { across, at }
import ./compare
import ./placing { placed_changes }

// Square brackets show what's highlighted.
pub fn bracketed(sentence: Sentence) -> Text {
  phrases = sentence.phrases.map(it => it.before + if it.is_new { "[{it.text}]" } else { it.text })
  phrases.join("") + sentence.ending
}

// It has no late words.
fn early(change: Change) -> Placed { Placed { change, late: 0 } }

// Each version is from another relative, and all their changes stand.
fn put_in(message: Str, versions: [Str], reading: Reading = :revised) -> Text {
  found = versions.flat_map(version => compare.changes(message, version, reading))
  bracketed(Sentence(message, reading, found.map(early)))
}

test "a changed word reads as its card does, and the rest is as he typed it" {
  expect put_in("EKO dùn, Mama!! 🎉", ["èkó dùn mama"]) == "[Èkó] dùn, Mama!! 🎉"
  expect put_in(" Mo rii.\n\nO  dára ", ["mo rí i o dára"]) == " Mo [rí i].\n\nO  dára "
  expect put_in("Mo ma,\na lo", ["Mo máa lo"]) == "Mo [máa] lo"
  expect put_in("Mo ra pupa 🎉 aso.", ["Mo ra aṣọ pupa"]) == "Mo ra [aṣọ pupa]."
  expect put_in("E\u{329} n’ILE de", ["ẹ n'ile dé"]) == "E\u{329} n’ILE [dé]"
}

test "added words follow the word before them, or go just before his first" {
  expect put_in("Mo lọ,\nọjà.", ["Mo lọ sí ọjà ńlá o"]) == "Mo lọ [sí],\nọjà [ńlá o]."
  expect put_in("🎉 “Ṣé gan”", ["ẹ ti ṣé gan"]) == "🎉 “[Ẹ ti] Ṣé gan”"
  expect put_in("ṣé gan", ["Ẹ ṣé gan"]) == "[ẹ] ṣé gan"
  expect put_in("Se gan", ["ẹ ṣé gan"]) == "[Ẹ] [Ṣé] gan"
}

test "a word that's left out takes the spaces before it, but no line break" {
  expect put_in("Mo \t\u{a0}ti, dé", ["Mo dé"]) == "Mo, dé"
  expect put_in("Mo, ti ń dé o!", ["Mo dé"]) == "Mo, dé!"
  expect put_in("Mo dé \n o dára", ["Mo dé dára"]) == "Mo dé \n dára"
  expect put_in("Mo dé o\ndára", ["Mo dé dára"]) == "Mo dé\ndára"
  expect put_in("Mo,ti dé", ["Mo dé"]) == "Mo, dé"
  expect put_in("Mo ti--dé", ["Mo dé"]) == "Mo--dé"
}

test "one that begins a sentence, a line, a quotation or a bracket takes what follows it" {
  expect put_in("Mo dé. Hello, mo lọ", ["Mo dé mo lọ"]) == "Mo dé. mo lọ"
  expect put_in("Báwo?  Hello! Well: mo lọ", ["Báwo mo lọ"]) == "Báwo?  mo lọ"
  expect put_in("Mo dé\n  Hello,\nmo lọ", ["Mo dé mo lọ"]) == "Mo dé\n  \nmo lọ"
  expect put_in(`Ó ní "hello, mo dé"`, ["Ó ní mo dé"]) == `Ó ní "mo dé"`
  expect put_in(`Ó (hello "mo" dé)`, ["Ó mo dé"]) == `Ó ("mo" dé)`

  // These quotes don't open anything, and nor does an apostrophe.
  expect put_in(`"Mo" hello "dé"`, ["Mo dé"]) == `"Mo" "dé"`
  expect put_in("n‘ile mi", ["n mi"], reading: :original) == "n‘ mi"
}

test "brackets or quotes that would hold nothing go too" {
  expect put_in("Ọjà (the market), lánàá", ["Ọjà lánàá"]) == "Ọjà, lánàá"
  expect put_in("Ọjà, (“market!”), lánàá", ["Ọjà lánàá"]) == "Ọjà, lánàá"
  expect put_in("(Hello) mo dé 'well'.", ["mo dé"]) == "mo dé."
  expect put_in("Mo dé. “Hello”. Ó dára. (Bye)", ["Mo dé ó dára"]) == "Mo dé. Ó dára."
  expect put_in("Mo dé\n(hello) ó dára", ["Mo dé ó dára"]) == "Mo dé\nó dára"
  expect put_in("Ọjà(market)lánàá", ["Ọjà lánàá"]) == "Ọjà lánàá"
  expect put_in("Ọjà (\nmarket\n) lánàá", ["Ọjà lánàá"]) == "Ọjà lánàá"
  expect put_in("Ọjà (market 🎉)", ["Ọjà"]) == "Ọjà (🎉)"
  expect put_in("Ọjà (market)", ["Ọjà", "Ọjà market ńlá"]) == "Ọjà ([ńlá])"

  // If these went, the stray mark would land on his word.
  expect put_in("Ọja (market)\u{300} mi", ["Ọja mi"]) == "Ọja ()\u{300} mi"
}

test "so does a comma that would be left against another, or a stop" {
  expect put_in("Mo lọ , well , um , sí", ["Mo lọ sí"]) == "Mo lọ , sí"
  expect put_in("Ṣé o dé, Mama?", ["Ṣé o dé"]) == "Ṣé o dé?"
  expect put_in("Mo dé; well, ó dára", ["Mo dé ó dára"]) == "Mo dé; ó dára"
  expect put_in("Mo lọ,, sí well ọjà", ["Mo lọ sí ọjà"]) == "Mo lọ,, sí ọjà"
}

test "with no word left before it, it takes everything up to the next" {
  expect put_in("“Hello, 🎉 there!\nmo dé”", ["mo dé"]) == "“mo dé”"
  expect put_in(" Hello, mo dé", ["mọ dé"]) == " [mọ] dé"

  // Two relatives can leave out all his words between them.
  expect put_in("“Hello, there!” 🎉", ["Hello", "there"]) == " 🎉"
  expect put_in("Hello, there! 🎉", ["Hello", "there"]) == "! 🎉"
}

test "a word can be added beside one that's left out" {
  expect put_in("Mo ti dé", ["Mo dé", "Mo ti ń dé"]) == "Mo [ń] dé"
  expect put_in("Mo ti dé", ["Mo dé", "Mo ń ti dé"]) == "Mo [ń] dé"
  expect put_in("Hello, mo dé", ["mo dé", "ẹ hello mo dé"]) == "[Ẹ], mo dé"
  expect put_in("Hello, mo dé", ["mo dé", "hello ẹ mo dé"]) == "[ẹ], mo dé"
}

test "a message with the original reading keeps its emoji, and gets no new joins" {
  expect put_in("ile\u{2011}iwe mi", ["ilé\u{2011}iwe mi"], reading: :original)
    == "[ilé]\u{2011}iwe mi"
  expect put_in("Mo lọ ile\u{2011}iwe", ["Mo lọ iwe"], reading: :original) == "Mo lọ \u{2011}iwe"
  expect put_in("n‘ile", ["n wa ile"], reading: :original) == "n [wa] ‘ile"
  expect put_in("1️⃣ Lọ 2️⃣ ọjà", ["mo lọ sí ọjà"], reading: :original) == "1️⃣ [mo] Lọ 2️⃣ [sí] ọjà"
  expect put_in("Hello 1️⃣ mo dé 2️⃣", ["mo dé"], reading: :original) == "1️⃣ mo dé 2️⃣"
}

test "a stray keycap doesn't turn a number into an emoji" {
  expect put_in("a\u{20e3}", ["8"]) == "[8] \u{20e3}"
  expect put_in("1 b\u{20e3} c", ["1 c"]) == "1 \u{20e3} c"
  expect put_in("1a\u{20e3} 2️⃣ de", ["1a dé"]) == "1a\u{20e3} 2️⃣ [dé]"
}

// ## A plain model, which edits the text one rule at a time

table HisWord | text: Str         | is_capital: Bool {
  small       | "oja"             | false
  capital     | "Ṣé"              | true
  shouted     | "MO"              | true
  hyphened    | "ile-iwe"         | false
  decomposed  | "e\u{329}\u{301}" | false
}

table Gap  | text: Str {
  space    | " "
  spaces   | "  "
  comma    | ", "
  tight    | ","
  line     | "\n"
  indented | ". \n "
  emoji    | "🙏🏾"
  quote    | " ‘"
  unquote  | "’ "
  dashes   | "--"
  stop     | "! "
  bracket  | " ("
  closed   | "), "
  quoted   | "”. “"
}

type Fate = kept | changed | left_out | joined_to_next

// A word of his, with what follows it and what the corrections do to it.
data Place { word: HisWord, fate: Fate, gets_addition: Bool, gap: Gap, next_gets_addition: Bool }
type Places = List<Place> where 1 <= it.size <= 6

// `edited` is the message with its changes made, and has "#" for a word to leave out.
data Written { message: Text, made: List<Placed>, edited: Text }

fn written_out(places: [Place], opening: Str, adds_first: Bool) -> Written {
  var made = List<Placed>(), edited = Text(opening), from = 0
  if adds_first {
    made.push(early(at(0, "ẹ o")))
    edited.add(if places[0].word.is_capital { "[Ẹ o] " } else { "[ẹ o] " })
  }

  for index, place in places {
    if place.fate is :joined_to_next and index + 1 < places.size { continue }
    (first, last) = (2 * from + 1, 2 * index + 1)
    if from == index and place.fate is :kept {
      edited.add(place.word.text)
    } else if from == index and place.fate is :left_out {
      made.push(early(across(first, last, "")))
      edited.add("#")
    } else {
      made.push(early(across(first, last, "ọ̀rọ̀")))
      edited.add(if places[from].word.is_capital { "[Ọ̀rọ̀]" } else { "[ọ̀rọ̀]" })
    }

    var added = List<Text>()
    if place.gets_addition {
      added.push("sí")
      edited.add(" [sí]")
    }

    edited.add(place.gap.text)
    from = index + 1
    has_late = place.next_gets_addition and from < places.size
    if has_late {
      added.push("ẹ ti")
      edited.add(if places[from].word.is_capital { "[Ẹ ti] " } else { "[ẹ ti] " })
    }

    if not added.is_empty() {
      made.push(Placed {
        change: at(last + 1, added.join(" ")),
        late: if has_late { 2 } else { 0 },
      })
    }
  }

  message = opening + places.map(place => place.word.text + place.gap.text).join("")
  Written { message, made, edited }
}

fn starts_a_word(sign: Char) -> Bool { unicode.is_letter(sign) or sign is '[' | '#' }

fn without_first(text: Str, signs: Str) -> Text {
  unicode.split_prefix_where(text, sign => signs.contains("{sign}")).1
}

fn without_last(text: Str, signs: Str) -> Text {
  unicode.split_suffix_where(text, sign => signs.contains("{sign}")).0
}

const pairs: List<(Text, Text)> = [("(", ")"), ("‘", "’"), ("“", "”")]

fn leaving_out(edited: Str) -> Text {
  var text = Text(edited)
  while text.has('#') {
    (whole_head, some(whole_tail)) = text.cut('#') else panic("it has one")
    var head = Text(whole_head), tail = Text(whole_tail)

    // Brackets or quotes that would hold nothing are left out as if they were part of the word.
    loop {
      (opened, closed) = (without_last(head, " \n"), without_first(tail, ",.! \n"))
      (open, close) =
        pairs.first_where(it => opened.ends_with(it.0) and closed.starts_with(it.1)) else break
      (head, tail) = (opened[..opened.size - open.size], closed[close.size..])
    }

    since_word = unicode.split_suffix_where(head, sign => not starts_a_word(sign) and sign != ']').1
    begins = since_word.chars.any(sign => sign is '.' | '!' | '\n')
      or pairs.any(((open, _)) => without_last(head, " ").ends_with(open))
    from_next_word = unicode.split_prefix_where(tail, sign => not starts_a_word(sign)).1
    text = if not head.chars.any(starts_a_word) {
      head + if from_next_word.is_empty() { tail } else { Text(from_next_word) }
    } else if begins and (head == whole_head or without_first(tail, ",.! ") != tail) {
      head + without_first(tail, ",.! ")
    } else if without_first(without_first(tail, " "), ",.!") != without_first(tail, " ") {
      without_last(head, ", ") + tail
    } else {
      without_last(head, " ") + tail
    }
  }

  text
}

test "it agrees with a plain model, whatever order he opened them in" (
  places: Places,
  opening: Gap?,
  adds_first: Bool,
  turn: u8,
) {
  Written { message, made, edited } = written_out(places, opening?.text else "", adds_first)
  cut = Int(turn) % (made.size + 1)
  sentence = Sentence(message, :revised, made[cut..].reversed() + made[..cut])
  expect bracketed(sentence) == leaving_out(edited)

  // No two words have run together.
  plain = bracketed(sentence).replace("[", "").replace("]", "")
  expect words.keys(plain) == words.keys(edited)
}

// A part of a well punctuated message. It has one to three words, and any of them may be left out.
data Clause { left_out: Fates, wrapping: Wrapping, ending: Ending }
type Fates = List<Bool> where 1 <= it.size <= 3
type Clauses = List<Clause> where it.size <= 5

table Wrapping | open: Str | close: Str {
  bare         | ""        | ""
  brackets     | "("       | ")"
  curly        | "“"       | "”"
  straight     | `"`       | `"`
  nested       | "[‘"      | "’]"
}

table Ending | text: Str {
  space      | " "
  comma      | ", "
  stop       | ". "
  question   | "? "
  line       | ".\n"
}

test "whichever words are left out, a well punctuated message stays so" (clauses: Clauses) {
  var message = "Mo ", made = List<Placed>(), spot = 1
  for Clause { left_out, wrapping, ending } in clauses {
    message.add(wrapping.open + left_out.map(_ => "oja").join(" ") + wrapping.close + ending.text)
    for is_left_out in left_out {
      spot += 2
      if is_left_out { made.push(early(at(spot, ""))) }
    }
  }

  sentence = bracketed(Sentence(message + "dé", :revised, made))
  for stranded in [
    ",,",
    ",.",
    ",?",
    ".,",
    "?,",
    "..",
    ".?",
    "?.",
    "??",
    " ,",
    " .",
    " ?",
    "  ",
    "\n ",
    "\n,",
    "\n.",
    "()",
    "“”",
    `""`,
    "‘’",
    "[]",
    "( ",
    "“ ",
    "‘ ",
    " )",
    " ”",
    " ’",
    ` " `,
  ] {
    expect not sentence.contains(stranded)
  }

  // Those that still hold a word are all there.
  for wrapping in [Wrapping.brackets, :curly, :nested] {
    kept = clauses.count(it => it.wrapping == wrapping and it.left_out.has(false))
    expect sentence.split_text(wrapping.open).size == kept + 1
    expect sentence.split_text(wrapping.close).size == kept + 1
  }
}

test "in any text, a changed word reads as its card does, and no words run together" (
  message: Text,
  version: Text,
  reading: Reading,
) {
  // Nobody can retype a message that has no words.
  if words.split(message, reading).is_empty() { return }

  expect bracketed(Sentence(message, reading, [])) == message

  found = placed_changes(message, version, reading)
  Sentence { phrases, ending } = Sentence(message, reading, found)
  for placed in found.filter(it => not is_gap(it.change.first) and not it.change.words.is_empty()) {
    on_card = wording.describe(message, reading, placed).now
    expect phrases.any(phrase => phrase.first == placed.change.first and phrase.text == on_card)
  }

  plain = phrases.map(phrase => phrase.before + phrase.text).join("") + ending
  expect words.keys(plain, reading) == phrases.flat_map(phrase => words.keys(phrase.text, reading))
}

test "a word reads as its card does even if that isn't how the relative spelled it" {
  expect put_in("Z", ["ß"]) == "[SS]"
  expect put_in("a", ["a\u{20e3}-a"], reading: :original) == "[-a]"
}
