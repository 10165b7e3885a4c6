// The changes in a version whose writer leaves the marks to others.
import ./changes { Change, are_in_order }
import ./compare
import ./marks
import ./words
import ./words { Reading }

// A version is lined up in the same way whether or not it `leaves_marks`.
pub fn changes_in(
  message: Str,
  version: Str,
  reading: Reading,
  leaves_marks: Bool,
) -> List<Change> {
  claim if not leaves_marks { result == compare.changes(message, version, reading) }
  claim are_in_order(result, words.split(message, reading).size)

  // Such a version never says what marks a word has.
  claim if leaves_marks {
    every change in result { change.needs_marks or change.words.is_empty() }
  }

  found = compare.changes(message, version, reading)
  if leaves_marks { as_ticked(found, message, reading) } else { found }
}

// What these changes are to someone who leaves the marks to others.
pub fn as_ticked(found: [Change], message: Str, reading: Reading) -> List<Change> {
  keys = words.keys_by_place(message, reading)
  found.filter_map(change => unless_marks_alone(change, keys))
}

// The change with its marks set aside, or none if those were all that it changed.
fn unless_marks_alone(change: Change, keys: [Text]) -> Change? {
  if change.words.is_empty() { return change }

  his_words = change.replaced(keys).join(" ")
  if marks.are_same_but_for_marks(change.words, his_words) { none } else { change.unmarked() }
}
