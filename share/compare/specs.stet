// What the comparison's claims mean. None of this is ever run.
import ../changes { Change }
import ./tokens { Token }

pub spec fn words_replaced(change: Change) -> Int { (change.last + 1) / 2 - change.first / 2 }

// ## What it means for a split or a join to come whole

// The same change, with its spots counted as if the message had only its real words.
pub spec fn among_words(change: Change, keys: [Text]) -> Change {
  first = 2 * words_before(keys, change.first / 2) + change.first % 2
  last = 2 * words_before(keys, change.last / 2) + change.last % 2
  Change { ..change, first, last: max(first, last) }
}

pub spec fn words_before(keys: [Text], place: Size) -> Size {
  real(keys[..min(place, keys.size)]).size
}

pub spec fn real(keys: [Text]) -> [Text] { keys.filter(key => not key.is_empty()) }

pub spec fn come_whole(found: [Change], his: [Token], theirs: [Token]) -> Bool {
  if can_respace(his, theirs, 0, 0) {
    every change in found { is_whole(change, his, theirs) }
  }
}

// The change puts a run of the relative's words in place of a run of his with the same letters.
// Half of a split or a join has fewer.
pub spec fn is_whole(change: Change, his: [Token], theirs: [Token]) -> Bool {
  (from, to) = (change.first / 2, (change.last + 1) / 2)
  to <= his.size and any j in 0..theirs.size {
    any given in 1..=min(3, theirs.size - j) {
      is_respacing(his[from..to], theirs[j..j + given])
        and change.words == spelled(theirs[j..j + given])
    }
  }
}

// One word is marked or split into two or three, or two or three are joined, with the same letters.
pub spec fn is_respacing(was: [Token], now: [Token]) -> Bool {
  ((was.size == 1 and 1 <= now.size <= 3) or (now.size == 1 and 1 <= was.size <= 3))
    and (every token in was { not token.letters.is_empty() })
    and (every token in now { not token.letters.is_empty() })
    and letters_of(was) == letters_of(now)
}

pub spec fn spelled(run: [Token]) -> [u8] { run.map(token => token.key).join(" ") }
pub spec fn letters_of(run: [Token]) -> [u8] { run.flat_map(token => token.letters.bytes) }

// There's some way to get from `his[i..]` to `theirs[j..]` by those alone.
pub spec fn can_respace(his: [Token], theirs: [Token], i: Int, j: Int) -> Bool {
  require 0 <= i <= his.size, 0 <= j <= theirs.size
  decreases (his.size - i, 1)

  if i == his.size { return j == theirs.size }
  can_begin(his, theirs, i, j, 1, 1)
    or can_begin(his, theirs, i, j, 1, 2)
    or can_begin(his, theirs, i, j, 2, 1)
    or can_begin(his, theirs, i, j, 1, 3)
    or can_begin(his, theirs, i, j, 3, 1)
}

pub spec fn can_begin(
  his: [Token],
  theirs: [Token],
  i: Int,
  j: Int,
  taken: Int,
  given: Int,
) -> Bool {
  require 0 <= i <= his.size, 0 <= j <= theirs.size, taken >= 0, given >= 0
  decreases (his.size - i, 0)

  0 < taken <= his.size - i
    and given <= theirs.size - j
    and is_respacing(his[i..i + taken], theirs[j..j + given])
    and can_respace(his, theirs, i + taken, j + given)
}
