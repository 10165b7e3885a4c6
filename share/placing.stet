// Which side of his punctuation added words go on. That's no part of the change, so relatives agree
// on an addition however each of them punctuates it.
import ./changes { Change, is_gap, word_at }
import ./punctuation
import ./words
import ./words { Reading, Word }

// The last `late` words of this change go just before his next word, after his punctuation.
pub data Placing { change: Change, late: Size }

// The additions among this version's `changes` that have any late words.
pub fn in_version(
  message: Str,
  version: Str,
  reading: Reading,
  changes: [Change],
) -> List<Placing> {
  // The server asks this of every version in its history, and few add a word at his punctuation.
  gaps = changes.map(change => change.first).filter(spot => is_gap(spot))
  if gaps.is_empty() { return [] }
  his = words.split(message, reading)
  ours = punctuation.breaks_among(his, message)
  if gaps.all(gap => ours[real_count(his[..word_at(gap)])] == :unbroken) { return [] }

  others = punctuation.breaks(version, reading)

  // Before his word at `done`, he has `i` real words and the relative has `j`.
  var found = List<Placing>(), done = 0, i = 0, j = 0
  for change in changes {
    (from, replaced) = (word_at(change.first), change.replaced(his))
    (kept, given) = (real_count(his[done..from]), change.words.words().count())
    (i, j) = (i + kept, j + kept)

    // The first release took some emoji for words, and then its changes don't add up to the
    // version.
    if j + given >= others.size { return [] }

    if replaced.is_empty() and ours[i] != :unbroken {
      last = others[j..j + given + 1].find_last_where(it => it != :unbroken) else given
      if last < given { found.push(Placing { change, late: given - last }) }
    }

    (done, i, j) = (from + replaced.size, i + real_count(replaced), j + given)
  }

  found
}

fn real_count(run: [Word]) -> Size { run.count(word => not word.key.is_empty()) }

// Of the versions that make a change, the one with the most late words decides.
pub fn of(change: Change, placings: [Placing]) -> Placing {
  claim result.change == change

  Placing {
    change,
    late: placings.filter(it => it.change == change).map(it => it.late).max() else 0,
  }
}

// The words of a change that come before his punctuation, and the late ones.
pub fn halves(change: Change, placings: [Placing]) -> (Str, Str) {
  from change

  claim result == (change.words, "")
    or result == ("", change.words)
    or result.0 + " " + result.1 == change.words
  claim if not is_gap(change.first) { result == (change.words, "") }

  if not is_gap(change.first) { return (change.words, "") }

  var early: Str = change.words
  for _ in 0..of(change, placings).late {
    (rest, some(_)) = early.cut_last(' ') else return ("", change.words)
    early = rest
  }

  if early.size == change.words.size {
    (early, "")
  } else {
    (early, change.words[early.size + 1..])
  }
}

pub fn is_all_late(change: Change, placings: [Placing]) -> Bool {
  (early, late) = halves(change, placings)
  early.is_empty() and not late.is_empty()
}
