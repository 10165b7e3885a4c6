// A word, with all that the comparison asks about it worked out once.
import ../marks
import ../words
import ./specs { letters_of }
import ./vowels { Ends, Joining, ends_of, run_together }

// `with_next` has the ways that this word could be run together with the next, and `with_next_two`
// those for a run of three.
pub data Token {
  key: Text,
  letters: Text,
  outline: Text,
  length: Size,  // with its marks set aside
  ends: Ends,
  with_next: List<Joining>,
  with_next_two: List<Joining>,
}

pub fn tokens_of(keys: [Text]) -> List<Token> {
  claim result.size == keys.size
  claim every at, token in result {
    token.key == keys[at] and token.letters == words.bare_letters(keys[at])
  }

  letters = keys.map(key => words.bare_letters(key))
  outlines = keys.map(key => words.outline(key))
  List.filled_by(keys.size, at => Token {
    key: keys[at],
    letters: letters[at],
    outline: outlines[at],
    length: marks.set_aside(keys[at]).char_count(),
    ends: ends_of(letters[at]),
    with_next: run_together(letters[at..], outlines[at..], 2),
    with_next_two: run_together(letters[at..], outlines[at..], 3),
  })
}

pub fn has_same_letters(one: Token, run: [Token]) -> Bool {
  claim result
    == (not run.is_empty()
      and one.letters == letters_of(run)
      and every part in run { not part.letters.is_empty() })

  var rest: Str = one.letters
  for at, part in run {
    invariant one.letters == letters_of(run[..at]) + rest

    if part.letters.is_empty() { return false }
    rest = rest.strip_prefix(part.letters) else return false
  }

  rest.is_empty() and not run.is_empty()
}

// How many letters two words have in common at their starts and at their ends.
pub fn shared_at_ends<T: Equal>(a: [T], b: [T]) -> Size {
  shorter = min(a.size, b.size)
  var at_start = 0, at_end = 0
  while at_start < shorter and a[at_start] == b[at_start] { at_start += 1 }
  while at_start + at_end < shorter and a[a.size - 1 - at_end] == b[b.size - 1 - at_end] {
    at_end += 1
  }

  at_start + at_end
}
