// One change that a relative has made to a message.
import ./marks

// A place in a message. The words have the odd spots, and the gaps around them have the even ones,
// so that adding a word next to another doesn't count as changing that one.
pub type Spot = Size

pub fn spot_of_word(index: Size) -> Spot { 2 * index + 1 }
pub fn spot_before_word(index: Size) -> Spot { 2 * index }
pub fn is_gap(spot: Spot) -> Bool { spot % 2 == 0 }

// The position of the word that's in this spot, or that follows it if it's a gap.
pub fn word_at(spot: Spot) -> Size { spot / 2 }

// Those of a message's words that are in the spots from `first` to `last`. A gap has none.
pub fn words_in<T>(all: [T], first: Spot, last: Spot) -> [T] {
  all[word_at(first)..word_at(last + 1)]
}

// Puts `words` in place of whatever is in the spots from `first` to `last`. That's usually one
// spot. `words` has keys with spaces between them, so two relatives agree when their changes are
// equal. One that `needs_marks` is *unmarked*: its writer gave the words, and left the marks to
// others.
pub data Change { first: Spot, last: Spot, words: Text, needs_marks: Bool = false }
  where first <= last

pub fn Change.covers(self, spot: Spot) -> Bool { @first <= spot <= @last }

pub fn Change.replaced<T>(self, all: [T]) -> [T] {
  from all

  words_in(all, @first, @last)
}

pub fn Change.unmarked(self) -> Change {
  Change { ..self, words: marks.set_aside(@words), needs_marks: true }
}

pub fn Change.matches(self, other: Change) -> Bool {
  claim result == are_matching(self, other)

  @first == other.first
    and @last == other.last
    and marks.are_same_but_for_marks(@words, other.words)
}

// They're to the same words or gap, and give the same words once marks are set aside. Claims use
// this, since a proof can't tell that `matches` has the memory to return.
pub spec fn are_matching(one: Change, other: Change) -> Bool {
  one.first == other.first
    and one.last == other.last
    and marks.bare_signs_spec(one.words) == marks.bare_signs_spec(other.words)
}

// An unmarked change hasn't said which marks it has, so it doesn't contradict any marking of it.
pub fn Change.contradicts(self, other: Change) -> Bool {
  if @needs_marks or other.needs_marks { not @matches(other) } else { self != other }
}

// The keys as one text, with a space after each. An empty key isn't a word, and adds nothing.
pub spec fn spaced(keys: [Text]) -> [u8] {
  keys.flat_map(key => if key.is_empty() { [] } else { key.bytes + [' '] })
}

// The changes are in the message's order, no two share a spot, and none is past its end.
pub spec fn are_in_order(changes: [Change], word_count: Int) -> Bool {
  (every change in changes { change.last <= 2 * word_count }) and are_apart(changes)
}

pub spec fn are_apart(changes: [Change]) -> Bool {
  every j in 0..changes.size {
    every i in 0..j { changes[i].last < changes[j].first }
  }
}

// What a message with these words says once all the changes are made.
pub spec fn rewritten(keys: [Text], changes: [Change]) -> [u8] {
  decreases changes.size

  change = changes.last() else return spaced(keys)
  (from, to) = (min(change.first / 2, keys.size), min((change.last + 1) / 2, keys.size))
  rewritten(keys[..from], changes[..changes.size - 1]) + spaced([change.words]) + spaced(keys[to..])
}
