// Puts corrections into the learner's message, so that he can say the whole of it aloud.
import ./changes { Change, Spot, is_gap, spot_before_word, spot_of_word, word_at }
import ./placing { Placed }
import ./punctuation
import ./wording { capitalized_like }
import ./words
import ./words { Reading, Word }

// One of his own words, or new words from one change. `first` and `last` are its spots in the
// message, and `before` has the spaces and punctuation since the previous phrase. Added words that
// go after his punctuation are `is_late`, and a phrase of their own.
pub data Phrase { first: Spot, last: Spot, before: Text, text: Text, is_new: Bool, is_late: Bool }

pub data Sentence { phrases: List<Phrase>, ending: Text }

// The changes may be in any order, but no two may share a spot.
pub fn Sentence.new(message: Str, reading: Reading, changes: [Placed]) -> Sentence {
  claim result.is_made_from(message, reading, changes)

  his = words.split(message, reading)
  if his.is_empty() { panic("only a message that has words can be retyped") }

  drafts = drafted(message, his, changes)

  // If words have been left out since the last phrase, `left_over` is all that's before the last.
  var phrases = List<Phrase>(), left_over: Text? = none
  for at, draft in drafts {
    invariant every done in phrases {
      is_true_phrase(done, message, his, changes)
        and every later in drafts[at..] { done.precedes(later) }
    }

    invariant are_parted(phrases, message, his)
    invariant every passed in drafts[..at] {
      passed.text.is_empty() or has_phrase(phrases, passed.first, passed.is_late)
    }

    var phrase = draft

    // What he had before this word has gone before the late words.
    if phrases.last() is some(last) and last.is_late and last.first + 1 == phrase.first {
      phrase.before = " "
    }

    between = match left_over {
      some(earlier) => punctuation.closed_up(earlier, phrase.before, phrases.is_empty(), false)
      none => if phrases.is_empty() { Text(message[..his[0].start]) } else { phrase.before }
    }

    if phrase.text.is_empty() {
      left_over = between
      continue
    }

    phrase.before = match phrases.last() {
      none => between
      some(previous) => parting(previous, phrase, between)
    }

    phrases.push(phrase)
    left_over = none
  }

  var ending = Text(message[his[his.size - 1].end..])
  if left_over is some(earlier) {
    ending = punctuation.closed_up(earlier, ending, phrases.is_empty(), true)
  }

  if phrases.last() is some(last) and words.makes_keycap(last.text, ending) {
    ending = " " + ending
  }

  proof unfold Sentence { phrases, ending }.is_made_from(message, reading, changes)
  Sentence { phrases, ending }
}

// The sentence's phrases, before their punctuation is mended. A word that's left out is still
// there, with no text.
fn drafted(message: Str, his: [Word], changes: [Placed]) -> List<Phrase> {
  proved require words.are_spaced_out(his), every word in his { words.is_whole_word(word, message) }

  claim are_true_drafts(result, message, his, changes)
  claim are_complete(result, 2 * his.size + 1, his, changes)

  var drafts = List<Phrase>()
  for spot in 0..=spot_before_word(his.size) {
    invariant are_true_drafts(drafts, message, his, changes)
      and every done in drafts { done.first < spot }
    invariant are_complete(drafts, spot, his, changes)

    if phrase_at(spot, false, message, his, changes) is some(phrase) { drafts.push(phrase) }

    // A gap before one of his words may have late words too.
    if not is_gap(spot) or word_at(spot) == his.size { continue }
    if phrase_at(spot, true, message, his, changes) is some(late) { drafts.push(late) }
  }

  drafts
}

// The phrase that begins in this spot, or the late words there.
fn phrase_at(spot: Spot, is_late: Bool, message: Str, his: [Word], changes: [Placed]) -> Phrase? {
  // Words that are added straight after another follow one space, and so does his first word if any
  // are added before it.
  index = word_at(spot)
  is_early = is_gap(spot) and not is_late
  before = if is_early or index == 0 { " " } else { message[his[index - 1].end..his[index].start] }

  placed = changes.first_where(it => it.change.covers(spot)) else {
    if is_gap(spot) { return none }
    own = his[index].text_in(message)
    return Phrase { first: spot, last: spot, before, text: own, is_new: false, is_late }
  }

  (change, (early, late)) = (placed.change, placed.halves())
  given = if is_late { late } else { early }
  if change.first < spot or (is_gap(spot) and given.is_empty()) { return none }
  text = if is_early and index > 0 {
    Text(given)
  } else {
    capitalized_like(his[index].text_in(message), given)
  }

  Phrase { first: spot, last: change.last, before, text, is_new: true, is_late }
}

// What he typed after one word may now follow another, and gets a space if it would spoil that. The
// original reading cuts "ile‑iwe" in two, and leaving out its "ile" mustn't make "lọ‑iwe".
fn parting(previous: Phrase, next: Phrase, between: Str) -> Text {
  were_neighbors = not is_gap(previous.last) and next.first == previous.last + 2
  joins_them = not (were_neighbors and between == next.before) and not parts_words(between)
  if joins_them or words.makes_keycap(previous.text, between) { " " + between } else { between }
}

fn parts_words(between: Str) -> Bool { words.split("a" + between + "a").size > 1 }

// ## What it means for a sentence to be right

pub spec fn Sentence.is_made_from(self, message: Str, reading: Reading, changes: [Placed]) -> Bool {
  opaque

  his = words.split(message, reading)
  (every phrase in @phrases { is_true_phrase(phrase, message, his, changes) })
    and are_parted(@phrases, message, his)
    and are_complete(@phrases, 2 * his.size + 1, his, changes)
}

// No words are missing from the spots before `end`. There are no late ones after his last word.
spec fn are_complete(phrases: [Phrase], end: Int, his: [Word], changes: [Placed]) -> Bool {
  every spot in 0..end {
    (if needs_phrase(spot, false, changes) { has_phrase(phrases, spot, false) })
      and if spot < 2 * his.size and needs_phrase(spot, true, changes) {
        has_phrase(phrases, spot, true)
      }
  }
}

spec fn has_phrase(phrases: [Phrase], spot: Spot, is_late: Bool) -> Bool {
  any phrase in phrases {
    phrase.first == spot and phrase.is_late == is_late and not phrase.text.is_empty()
  }
}

// It's earlier in the message. In one gap, the late words come second.
spec fn Phrase.precedes(self, other: Phrase) -> Bool {
  @first < other.first or (@first == other.first and not @is_late and other.is_late)
}

// What's highlighted is the early or the late words of one of the changes, perhaps with a capital.
// Anything else is a word that none of them touches, exactly as he typed it.
spec fn is_true_phrase(phrase: Phrase, message: Str, his: [Word], changes: [Placed]) -> Bool {
  index = phrase.first / 2
  if phrase.is_new {
    any placed in changes { phrase.gives(placed.change, half(placed, phrase.is_late)) }
  } else {
    phrase.first == spot_of_word(index)
      and phrase.last == phrase.first
      and not phrase.is_late
      and index < his.size
      and phrase.text == message[his[index].start..his[index].end]
      and every placed in changes { not placed.change.covers(phrase.first) }
  }
}

spec fn half(placed: Placed, is_late: Bool) -> Str {
  if is_late { placed.halves().1 } else { placed.halves().0 }
}

spec fn Phrase.gives(self, change: Change, given: Str) -> Bool {
  @first == change.first
    and @last == change.last
    and (@text == given or @text == wording.capitalized(given))
}

// This spot has a word that no change touches, or some of a change's new words.
spec fn needs_phrase(spot: Spot, is_late: Bool, changes: [Placed]) -> Bool {
  (if is_gap(spot) {
    any placed in changes { placed.change.covers(spot) }
  } else {
    not is_late
  })
    and every placed in changes {
      if placed.change.covers(spot) {
        placed.change.first == spot and not half(placed, is_late).is_empty()
      }
    }
}

// The phrases are in the message's order, and no two run together.
spec fn are_parted(phrases: [Phrase], message: Str, his: [Word]) -> Bool {
  every at in 1..phrases.size { is_parted_from(phrases[at - 1], phrases[at], message, his) }
}

// Between them is a space, something else that parts two words, or all that he typed there.
spec fn is_parted_from(previous: Phrase, next: Phrase, message: Str, his: [Word]) -> Bool {
  index = next.first / 2
  previous.precedes(next)
    and (next.before.starts_with(" ")
      or parts_words(next.before)
      or (0 < index < his.size
        and previous.last == spot_of_word(index - 1)
        and his[index - 1].end < his[index].start
        and next.before.ends_with(message[his[index - 1].end..his[index].start])))
}

// The drafts are in order, and each in a word's spot has what he typed before that word.
spec fn are_true_drafts(drafts: [Phrase], message: Str, his: [Word], changes: [Placed]) -> Bool {
  (every j in 0..drafts.size {
    every i in 0..j { drafts[i].precedes(drafts[j]) }
  })
    and every draft in drafts {
      index = draft.first / 2
      is_true_phrase(draft, message, his, changes)
        and if draft.first % 2 == 1 and index > 0 {
          index < his.size and draft.before == message[his[index - 1].end..his[index].start]
        }
    }
}
