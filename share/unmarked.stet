// The changes in a version whose writer leaves the marks to others.
import ./changes { Change, are_in_order }
import ./compare
import ./marks
import ./words
import ./words { Reading }

// A version is lined up in the same way whether or not it `leaves_marks`.
pub fn changes_in(
  message: Str,
  version: Str,
  reading: Reading,
  leaves_marks: Bool,
) -> List<Change> {
  claim if not leaves_marks { result == compare.changes(message, version, reading) }
  claim are_in_order(result, words.split(message, reading).size)

  // Such a version never says what marks a word has.
  claim if leaves_marks {
    every change in result { change.needs_marks or change.words.is_empty() }
  }

  found = compare.changes(message, version, reading)
  if leaves_marks { with_marks_aside(found, message, reading) } else { found }
}

// What these changes are to someone who leaves the marks to others.
pub fn with_marks_aside(found: [Change], message: Str, reading: Reading) -> List<Change> {
  keys = words.keys_by_place(message, reading)
  found.filter_map(change => without_marks(change, keys))
}

// Returns none if the change only differs from his own words in its marks.
fn without_marks(change: Change, keys: [Text]) -> Change? {
  if change.words.is_empty() { return change }

  his_words = keys[change.first / 2..(change.last + 1) / 2].join(" ")
  if marks.are_same_but_for_marks(change.words, his_words) { none } else { change.unmarked() }
}
