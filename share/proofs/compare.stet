// The lemmas for compare.stet's claims.
part of compare

proof fn spaced_in_two(keys: [Text], from: Int, to: Int) {
  require 0 <= from <= to <= keys.size

  claim spaced(keys[..to]) == spaced(keys[..from]) + spaced(keys[from..to])
}

proof fn joined_is_spaced(keys: [Text]) {
  require every key in keys { not key.is_empty() }

  claim spaced([keys.join(" ")]) == spaced(keys)
}

// Words that no change covers come through as they were.
proof fn kept(keys: [Text], found: [Change], from: Int, to: Int) {
  require 0 <= from <= to <= keys.size, are_in_order(found, from)

  claim rewritten(keys[..to], found) == rewritten(keys[..from], found) + spaced(keys[from..to])
}

proof fn replaced(keys: [Text], found: [Change], change: Change, from: Int, to: Int, now: [Text]) {
  require 0 <= from < to <= keys.size, are_in_order(found, from)
  require change.first == 2 * from + 1, change.last == 2 * to - 1, change.words == now.join(" ")
  require every key in now { not key.is_empty() }

  claim are_in_order(found + [change], to)
  claim rewritten(keys[..to], found + [change]) == rewritten(keys[..from], found) + spaced(now)

  joined_is_spaced(now)
}

spec fn has_word_in_gap(found: [Change], earlier: [Change], gap: Int, word: Str) -> Bool {
  added = found.last() else return false
  (rest, words) = (found[..found.size - 1], added.words)
  added.first == gap
    and if earlier.last() is some(was) and was.first == gap {
      rest == earlier[..earlier.size - 1]
        and added.last == was.last
        and words == was.words + " " + word
    } else {
      rest == earlier and added.last == gap and words == word
    }
}

spec fn are_words_or_gaps(found: [Change]) -> Bool {
  every change in found {
    (change.first % 2 == 1 and change.last % 2 == 1)
      or (change.first == change.last and not change.words.is_empty())
  }
}

proof fn added_in_gap(keys: [Text], earlier: [Change], found: [Change], word: Text) {
  require are_in_order(earlier, keys.size), are_words_or_gaps(earlier), not word.is_empty()
  require has_word_in_gap(found, earlier, 2 * keys.size, word)

  claim are_in_order(found, keys.size) and are_words_or_gaps(found)
  claim rewritten(keys, found) == rewritten(keys, earlier) + spaced([word])
}

proof fn made_whole(change: Change, his: [Token], theirs: [Token], i: Int, j: Int, step: Step) {
  require 0 <= i <= his.size, 0 <= j <= theirs.size
  require change.first == 2 * i + 1, change.last == 2 * (i + step.taken) - 1

  claim if can_begin(his, theirs, i, j, step.taken, step.given)
      and change.words == spelled(theirs[j..j + step.given]) {
    is_whole(change, his, theirs)
  }
}

// ## What the table of ways holds

spec fn is_table(ways: [List<Way>], his: [Token], theirs: [Token]) -> Bool {
  ways.size == his.size + 1 and every row in ways { row.size == theirs.size + 1 }
}

spec fn fits(step: Step, his: [Token], theirs: [Token], i: Int, j: Int) -> Bool {
  require 0 <= i <= his.size, 0 <= j <= theirs.size

  (i == his.size and j == theirs.size)
    or (i + step.taken <= his.size
      and j + step.given <= theirs.size
      and (step.taken > 0 or step.given == 1)
      and if i < his.size and his[i].key.is_empty() { step.taken == 1 and step.given == 0 })
}
