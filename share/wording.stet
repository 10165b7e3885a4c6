// Puts a change into words that a person can read.
import unicode
import ./changes { Spot, spot_before_word, spot_of_word, word_at, words_in }
import ./marks
import ./marks { Mark }
import ./placing { Placed }
import ./words
import ./words { Reading, Word }

pub table Kind        | label: Str {
  tones               | "Tone marks"
  underdots           | "Underdot"
  tones_and_underdots | "Tones and underdot"
  spelling            | "Spelling"
  other_word          | "A different word"
  spacing             | "Where the words divide"
  order               | "Word order"
  added               | "A word to add"
  removed             | "A word to leave out"
}

// `was` is empty for a word that's added, and `place` then says where it goes.
pub data Wording { was: Text, now: Text, kind: Kind, place: Text = "" }

pub fn describe(message: Str, reading: Reading, placed: Placed) -> Wording {
  (change, all_words) = (placed.change, words.split(message, reading))
  changed = change.replaced(all_words)
  if changed.is_empty() {
    place = place_of_gap(message, all_words, word_at(change.first), placed.is_all_late())
    return Wording { was: "", now: change.words, kind: :added, place }
  }

  was = text_of(changed, message)
  Wording { was, now: capitalized_like(was, change.words), kind: kind_of(changed, change.words) }
}

// All that he typed from the first of these words to the last.
fn text_of(run: [Word], message: Str) -> Text {
  if run.is_empty() { "" } else { message[run[0].start..run[run.size - 1].end] }
}

fn place_of_gap(message: Str, all_words: [Word], index: Size, is_late: Bool) -> Text {
  if index == 0 { return "at the start" }
  (side, word) = if is_late {
    ("before", all_words[index])
  } else {
    ("after", all_words[index - 1])
  }

  "{side} “{word.text_in(message)}”"
}

pub fn capitalized_like(model: Str, text: Str) -> Text {
  if unicode.is_upper(model.chars.list()[0]) { capitalized(text) } else { text }
}

pub fn capitalized(text: Str) -> Text {
  claim result.is_empty() == text.is_empty()

  initial = unicode.first_graphemes(text, 1)
  unicode.upper(initial) + text[initial.size..]
}

fn kind_of(changed: [Word], now: Str) -> Kind {
  if now.is_empty() { return :removed }
  if changed.size > 1 {
    return if now.has(' ') { :order } else { :spacing }
  }

  if now.has(' ') { return :spacing }

  was = changed[0].key
  if without(was, marks.is_tone) == without(now, marks.is_tone) { return :tones }
  if without(was, is_underdot) == without(now, is_underdot) { return :underdots }
  if marks.are_same_but_for_marks(was, now) { return :tones_and_underdots }
  if words.outline(was) == words.outline(now) { :spelling } else { :other_word }
}

fn is_underdot(sign: Char) -> Bool { sign == Mark.underdot.sign }

fn without(word: Str, is_dropped: fn(Char) -> Bool) -> List<Char> {
  unicode.nfd(word).chars.list().filter(sign => not is_dropped(sign))
}

// The spots from `first` to `last`, to point out in a message. A gap gets a caret, which goes after
// his punctuation if it `is_late`.
pub data Highlight { first: Spot, last: Spot, is_late: Bool }

pub fn Highlight.of(placed: Placed) -> Highlight {
  Highlight { first: placed.change.first, last: placed.change.last, is_late: placed.is_all_late() }
}

// It's empty for a gap.
pub fn Highlight.text_in(self, message: Str, reading: Reading) -> Text {
  text_of(words_in(words.split(message, reading), @first, @last), message)
}

// A stretch of a message. One that's marked and empty is a gap where a word is added.
pub data Piece { text: Text, is_marked: Bool }

// Cuts a message up, so that each highlighted word or gap is a piece of its own.
pub fn pieces(message: Str, reading: Reading, highlights: [Highlight]) -> List<Piece> {
  var cut = List<Piece>(), done = 0
  all_words = words.split(message, reading)
  for index in 0..=all_words.size {
    if highlights.first_where(it => it.first == spot_before_word(index)) is some(caret) {
      gap = if caret.is_late {
        all_words[index].start
      } else if index == 0 {
        0
      } else {
        all_words[index - 1].end
      }

      cut.extend([
        Piece { text: message[done..gap], is_marked: false },
        Piece { text: "", is_marked: true },
      ])
      done = gap
    }

    word = all_words.get(index) else break
    if highlights.any(it => it.first <= spot_of_word(index) <= it.last) {
      cut.push(Piece { text: message[done..word.start], is_marked: false })
      cut.push(Piece { text: word.text_in(message), is_marked: true })
      done = word.end
    }
  }

  cut.push(Piece { text: message[done..], is_marked: false })
  cut
}
