// Puts corrections into the learner's message, so that he can say the whole of it aloud.
import ./changes { Change, Spot, is_gap, spot_of_word, word_at }
import ./placing { Placed }
import ./punctuation
import ./wording { capitalized_like }
import ./words
import ./words { Reading, Word }

// One of his own words, or new words from one change. `first` and `last` are its spots in the
// message, and `before` has the spaces and punctuation since the previous phrase. Added words that
// go after his punctuation are `is_late`, and a phrase of their own.
pub data Phrase { first: Spot, last: Spot, before: Text, text: Text, is_new: Bool, is_late: Bool }

pub data Sentence { phrases: List<Phrase>, ending: Text }

// The changes may be in any order, but no two may share a spot.
pub fn Sentence.new(message: Str, reading: Reading, changes: [Placed]) -> Sentence {
  claim result.is_made_from(message, reading, changes)

  his = words.split(message, reading)
  if his.is_empty() { panic("only a message that has words can be retyped") }

  // If words have been left out since the last phrase, `left_over` is all that's before the last.
  var phrases = List<Phrase>(), left_over: Text? = none
  for turn in 0..=4 * his.size {
    invariant every done in phrases {
      done.turn() < turn and is_true_phrase(done, message, his, changes)
    }

    invariant are_parted(phrases, message, his)
    invariant every passed in 0..turn {
      if needs_phrase(passed, changes) {
        any done in phrases { done.turn() == passed }
      }
    }

    var phrase = phrase_at(turn / 2, turn % 2 == 1, message, his, changes) else continue

    // What he had before this word has gone before the late words.
    if phrases.last() is some(last) and last.is_late and last.first + 1 == phrase.first {
      phrase.before = " "
    }

    between = match left_over {
      some(earlier) => punctuation.closed_up(earlier, phrase.before, phrases.is_empty(), false)
      none => if phrases.is_empty() { Text(message[..his[0].start]) } else { phrase.before }
    }

    if phrase.text.is_empty() {
      left_over = between
      continue
    }

    phrase.before = match phrases.last() {
      none => between
      some(previous) => parting(previous, phrase, between)
    }

    phrases.push(phrase)
    left_over = none
  }

  var ending = Text(message[his[his.size - 1].end..])
  if left_over is some(earlier) {
    ending = punctuation.closed_up(earlier, ending, phrases.is_empty(), true)
  }

  if phrases.last() is some(last) and words.makes_keycap(last.text, ending) {
    ending = " " + ending
  }

  Sentence { phrases, ending }
}

// The phrase that begins in this spot. A word that's left out has no text.
fn phrase_at(spot: Spot, is_late: Bool, message: Str, his: [Word], changes: [Placed]) -> Phrase? {
  if is_late and not is_gap(spot) { return none }

  // Words that are added straight after another follow one space, and so does his first word if any
  // are added before it.
  index = word_at(spot)
  is_early = is_gap(spot) and not is_late
  before = if is_early or index == 0 { " " } else { message[his[index - 1].end..his[index].start] }

  placed = changes.first_where(it => it.change.covers(spot)) else {
    if is_gap(spot) { return none }
    own = his[index].text_in(message)
    return Phrase { first: spot, last: spot, before, text: own, is_new: false, is_late }
  }

  (change, (early, late)) = (placed.change, placed.halves())
  given = if is_late { late } else { early }
  if change.first < spot or (is_gap(spot) and given.is_empty()) { return none }
  text = if is_early and index > 0 {
    Text(given)
  } else {
    capitalized_like(his[index].text_in(message), given)
  }

  Phrase { first: spot, last: change.last, before, text, is_new: true, is_late }
}

// What he typed after one word may now follow another, and gets a space if it would spoil that. The
// original reading cuts "ile‑iwe" in two, and leaving out its "ile" mustn't make "lọ‑iwe".
fn parting(previous: Phrase, next: Phrase, between: Str) -> Text {
  were_neighbors = not is_gap(previous.last) and next.first == previous.last + 2
  joins_them = not (were_neighbors and between == next.before) and not parts_words(between)
  if joins_them or words.makes_keycap(previous.text, between) { " " + between } else { between }
}

fn parts_words(between: Str) -> Bool { words.split("a" + between + "a").size > 1 }

// ## What it means for a sentence to be right

pub spec fn Sentence.is_made_from(self, message: Str, reading: Reading, changes: [Placed]) -> Bool {
  his = words.split(message, reading)
  (every phrase in @phrases { is_true_phrase(phrase, message, his, changes) })
    and are_parted(@phrases, message, his)
    and every turn in 0..=4 * his.size {
      if needs_phrase(turn, changes) {
        any phrase in @phrases { phrase.turn() == turn }
      }
    }
}

// Each spot has two turns, and the second is for late words.
spec fn Phrase.turn(self) -> Int {
  2 * @first + if @is_late { 1 } else { 0 }
}

// What's highlighted is the early or the late words of one of the changes, perhaps with a capital.
// Anything else is a word that none of them touches, exactly as he typed it.
spec fn is_true_phrase(phrase: Phrase, message: Str, his: [Word], changes: [Placed]) -> Bool {
  index = phrase.first / 2
  if phrase.is_new {
    any placed in changes { phrase.gives(placed.change, half(placed, phrase.is_late)) }
  } else {
    phrase.first == spot_of_word(index)
      and phrase.last == phrase.first
      and not phrase.is_late
      and index < his.size
      and phrase.text == message[his[index].start..his[index].end]
      and every placed in changes { not placed.change.covers(phrase.first) }
  }
}

spec fn half(placed: Placed, is_late: Bool) -> Str {
  if is_late { placed.halves().1 } else { placed.halves().0 }
}

spec fn Phrase.gives(self, change: Change, given: Str) -> Bool {
  @first == change.first
    and @last == change.last
    and (@text == given or @text == wording.capitalized(given))
}

// This turn is for a word that no change touches, or for some of a change's new words.
spec fn needs_phrase(turn: Size, changes: [Placed]) -> Bool {
  (spot, is_late) = (turn / 2, turn % 2 == 1)
  (if is_gap(spot) {
    any placed in changes { placed.change.covers(spot) }
  } else {
    not is_late
  })
    and every placed in changes {
      if placed.change.covers(spot) {
        placed.change.first == spot and not half(placed, is_late).is_empty()
      }
    }
}

// The phrases are in the message's order, and no two run together.
spec fn are_parted(phrases: [Phrase], message: Str, his: [Word]) -> Bool {
  every at in 1..phrases.size { is_parted_from(phrases[at - 1], phrases[at], message, his) }
}

// Between them is a space, something else that parts two words, or all that he typed there.
spec fn is_parted_from(previous: Phrase, next: Phrase, message: Str, his: [Word]) -> Bool {
  index = next.first / 2
  previous.turn() < next.turn()
    and (next.before.starts_with(" ")
      or parts_words(next.before)
      or (0 < index < his.size
        and previous.last == spot_of_word(index - 1)
        and his[index - 1].end < his[index].start
        and next.before.ends_with(message[his[index - 1].end..his[index].start])))
}
