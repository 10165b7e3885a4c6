// The lemmas for compare.stet's claims.
part of compare

proof fn spaced_in_two(keys: [Text], from: Int, to: Int) {
  require 0 <= from <= to <= keys.size

  claim spaced(keys[..to]) == spaced(keys[..from]) + spaced(keys[from..to])

  prove keys[..to] == keys[..from] + keys[from..to]
}

proof fn joined_is_spaced(keys: [Text]) {
  require every key in keys { not key.is_empty() }

  claim spaced([keys.join(" ")]) == spaced(keys)
}

// Words that no change covers come through as they were.
proof fn kept(keys: [Text], found: [Change], from: Int, to: Int) {
  require 0 <= from <= to <= keys.size, are_in_order(found, from)

  claim rewritten(keys[..to], found) == rewritten(keys[..from], found) + spaced(keys[from..to])

  if found.last() is some(change) {
    rest = (change.last + 1) / 2
    prove keys[..to][rest..] == keys[..from][rest..] + keys[from..to]
    prove keys[..to][..change.first / 2] == keys[..from][..change.first / 2]
  } else {
    spaced_in_two(keys, from, to)
  }
}

proof fn replaced(keys: [Text], found: [Change], change: Change, from: Int, to: Int, now: [Text]) {
  require 0 <= from < to <= keys.size, are_in_order(found, from)
  require change.first == 2 * from + 1, change.last == 2 * to - 1, change.words == now.join(" ")
  require every key in now { not key.is_empty() }

  claim are_in_order(found + [change], to)
  claim rewritten(keys[..to], found + [change]) == rewritten(keys[..from], found) + spaced(now)

  joined_is_spaced(now)
  prove keys[..to][..from] == keys[..from] and (found + [change])[..found.size] == found
}

spec fn with_word_in_gap(found: [Change], gap: Size, word: Str) -> [Change] {
  if found.last() is some(change) and change.first == gap {
    found[..found.size - 1] + [Change { ..change, words: change.words + " " + word }]
  } else {
    found + [Change { first: gap, last: gap, words: word }]
  }
}

spec fn are_words_or_gaps(found: [Change]) -> Bool {
  every change in found {
    (change.first % 2 == 1 and change.last % 2 == 1)
      or (change.first == change.last and not change.words.is_empty())
  }
}

proof fn added_in_gap(keys: [Text], earlier: [Change], found: [Change], word: Text) {
  require are_in_order(earlier, keys.size), are_words_or_gaps(earlier), not word.is_empty()
  require found == with_word_in_gap(earlier, 2 * keys.size, word)

  claim are_in_order(found, keys.size) and are_words_or_gaps(found)
  claim rewritten(keys, found) == rewritten(keys, earlier) + spaced([word])
}
