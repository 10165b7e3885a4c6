// The lemmas for compare.stet's claims.
part of compare

proof fn spaced_in_two(keys: [Text], from: Int, to: Int) {
  require 0 <= from <= to <= keys.size

  claim spaced(keys[..to]) == spaced(keys[..from]) + spaced(keys[from..to])
}

proof fn joined_is_spaced(keys: [Text]) {
  require every key in keys { not key.is_empty() }

  claim spaced([keys.join(" ")]) == spaced(keys)
}

// Words that no change covers come through as they were.
proof fn kept(keys: [Text], found: [Change], from: Int, to: Int) {
  require 0 <= from <= to <= keys.size, are_in_order(found, from)

  claim rewritten(keys[..to], found) == rewritten(keys[..from], found) + spaced(keys[from..to])
}

proof fn replaced(keys: [Text], found: [Change], change: Change, from: Int, to: Int, now: [Text]) {
  require 0 <= from < to <= keys.size, are_in_order(found, from)
  require change.first == 2 * from + 1, change.last == 2 * to - 1, change.words == now.join(" ")
  require every key in now { not key.is_empty() }

  claim are_in_order(found + [change], to)
  claim rewritten(keys[..to], found + [change]) == rewritten(keys[..from], found) + spaced(now)

  joined_is_spaced(now)
}

spec fn has_word_in_gap(found: [Change], earlier: [Change], gap: Int, word: Str) -> Bool {
  added = found.last() else return false
  (rest, words) = (found[..found.size - 1], added.words)
  added.first == gap
    and if earlier.last() is some(was) and was.first == gap {
      rest == earlier[..earlier.size - 1]
        and added.last == was.last
        and words == was.words + " " + word
    } else {
      rest == earlier and added.last == gap and words == word
    }
}

spec fn are_words_or_gaps(found: [Change]) -> Bool {
  every change in found {
    (change.first % 2 == 1 and change.last % 2 == 1)
      or (change.first == change.last and not change.words.is_empty())
  }
}

proof fn added_in_gap(keys: [Text], earlier: [Change], found: [Change], word: Text) {
  require are_in_order(earlier, keys.size), are_words_or_gaps(earlier), not word.is_empty()
  require has_word_in_gap(found, earlier, 2 * keys.size, word)

  claim are_in_order(found, keys.size) and are_words_or_gaps(found)
  claim rewritten(keys, found) == rewritten(keys, earlier) + spaced([word])
}

proof fn made_whole(change: Change, his: [Token], theirs: [Token], i: Int, j: Int, step: Step) {
  require 0 <= i <= his.size, 0 <= j <= theirs.size
  require change.first == 2 * i + 1, change.last == 2 * (i + step.taken) - 1

  claim if can_begin(his, theirs, i, j, step.taken, step.given)
      and change.words == spelled(theirs[j..j + step.given]) {
    is_whole(change, his, theirs)
  }
}

// ## From his real words to their places in the message

spec fn are_places(places: [Size], keys: [Text]) -> Bool {
  places.size == real(keys).size + 1
    and places[places.size - 1] == keys.size
    and (every n, at in places { at <= keys.size and words_before(keys, at) == n })
    and (every n in 0..places.size - 1 { places[n] < keys.size and not keys[places[n]].is_empty() })
    and every n in 0..places.size {
      every m in 0..n { places[m] < places[n] }
    }
}

// The two changes put the same words in place of the same real words.
spec fn is_placed(placed: Change, found: Change, keys: [Text]) -> Bool {
  placed.words == found.words
    and words_before(keys, placed.first / 2) == found.first / 2
    and words_before(keys, (placed.last + 1) / 2) == (found.last + 1) / 2
}

proof fn real_in_two(keys: [Text], from: Int, to: Int) {
  require 0 <= from <= to <= keys.size

  claim real(keys[..to]) == real(keys[..from]) + real(keys[from..to])
  claim spaced(real(keys[from..to])) == spaced(keys[from..to])
}

proof fn rewritten_alike(keys: [Text], end: Size, found: [Change], placed: [Change]) {
  require end <= keys.size, found.size == placed.size
  require every at in 0..found.size { is_placed(placed[at], found[at], keys) }
  decreases found.size

  claim rewritten(keys[..end], placed) == rewritten(real(keys[..end]), found)

  real_in_two(keys, 0, end)
  change = placed.last() else return
  (from, to) = (min(change.first / 2, keys.size), min((change.last + 1) / 2, keys.size))
  real_in_two(keys, min(from, end), max(from, end))
  real_in_two(keys, min(to, end), max(to, end))
  real_in_two(keys, min(to, end), end)
  rewritten_alike(keys, min(from, end), found[..found.size - 1], placed[..placed.size - 1])
}

proof fn placed_alike(keys: [Text], places: [Size], found: [Change], placed: [Change]) {
  require are_places(places, keys), are_in_order(found, real(keys).size), placed.size == found.size
  require every at, change in found {
    placed[at].first == 2 * places[change.first / 2] + change.first % 2
      and placed[at].last == 2 * places[change.last / 2] + change.last % 2
      and placed[at].words == change.words
      and placed[at].needs_marks == change.needs_marks
  }

  claim are_in_order(placed, keys.size)
  claim rewritten(keys, placed) == rewritten(real(keys), found)
  claim placed.map(change => among_words(change, keys)) == found

  rewritten_alike(keys, keys.size, found, placed)
}
