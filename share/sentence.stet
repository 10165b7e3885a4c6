// Puts corrections into the learner's message, so that he can say the whole of it aloud.
import unicode
import ./changes { Change, Spot, is_gap }
import ./wording { capitalized_like }
import ./words
import ./words { Reading, Word }

// One of his own words, or the new words of one change. `first` and `last` are its spots in the
// message, and `before` has the spaces and punctuation since the previous phrase.
pub data Phrase { first: Spot, last: Spot, before: Text, text: Text, is_new: Bool }

pub data Sentence { phrases: List<Phrase>, ending: Text }

// The changes may be in any order, but no two may share a spot.
pub fn Sentence.new(message: Str, reading: Reading, changes: [Change]) -> Sentence {
  his = words.split(message, reading)
  if his.is_empty() { panic("only a message that has words can be retyped") }

  // `left_over` is all that stays between the last phrase and any words that were then left out.
  var phrases = List<Phrase>(), left_over = Text(message[..his[0].start])
  for spot in 0..=2 * his.size {
    var phrase = phrase_at(spot, message, his, changes) else continue
    if phrase.text.is_empty() {
      if not phrases.is_empty() { left_over.add(without_last_spaces(phrase.before)) }
      continue
    }

    phrase.before = match phrases.last() {
      none => left_over
      some(previous) => parting(previous, phrase, left_over + phrase.before)
    }

    phrases.push(phrase)
    left_over = ""
  }

  var ending = left_over + message[his[his.size - 1].end..]
  if phrases.last() is some(last) and words.makes_keycap(last.text, ending) {
    ending = " " + ending
  }

  Sentence { phrases, ending }
}

// The phrase that begins in this spot. One that's left out has no text.
fn phrase_at(spot: Spot, message: Str, his: [Word], changes: [Change]) -> Phrase? {
  // Added words follow one space, and so does his first word if any are added before it.
  index = spot / 2
  before = if is_gap(spot) or index == 0 {
    " "
  } else {
    message[his[index - 1].end..his[index].start]
  }

  change = changes.first_where(change => change.covers(spot)) else {
    if is_gap(spot) { return none }
    own = typed(message, his[index])
    return Phrase { first: spot, last: spot, before, text: own, is_new: false }
  }

  if change.first < spot { return none }
  text = if is_gap(spot) and index > 0 {
    change.words
  } else {
    capitalized_like(typed(message, his[index]), change.words)
  }

  Phrase { first: spot, last: change.last, before, text, is_new: true }
}

fn typed(message: Str, word: Word) -> Str { message[word.start..word.end] }

fn without_last_spaces(text: Str) -> Str { unicode.split_suffix_where(text, is_space).0 }

fn is_space(sign: Char) -> Bool { sign == '\t' or unicode.category(sign) is :space_separator }

// What he typed after one word may now follow another, and gets a space if it would spoil that. The
// original reading cuts "ile‑iwe" in two, and leaving out its "ile" mustn't make "lọ‑iwe".
fn parting(previous: Phrase, next: Phrase, between: Str) -> Text {
  were_neighbors = not is_gap(previous.last) and next.first == previous.last + 2
  joins_them = not were_neighbors and not parts_words(between)
  if joins_them or words.makes_keycap(previous.text, between) { " " + between } else { between }
}

fn parts_words(between: Str) -> Bool { words.split("a" + between + "a").size > 1 }
