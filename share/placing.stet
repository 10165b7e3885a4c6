// Which side of his punctuation added words go on. That's no part of the change, so relatives agree
// on an addition however each of them punctuates it.
import ./changes { Change, is_gap, word_at }
import ./punctuation
import ./words
import ./words { Reading, Word }

// A change, and where its words go. The last `late` of them go after his punctuation, just before
// his next word. Only an addition has any of those.
pub data Placed { change: Change, late: Size }

// Each of a version's `changes`, placed as that version has it.
pub fn in_version(message: Str, version: Str, reading: Reading, changes: [Change]) -> List<Placed> {
  additions = late_additions(message, version, reading, changes)
  changes.map(change => among(change, additions))
}

// The same, for just the changes that have late words.
pub fn late_additions(
  message: Str,
  version: Str,
  reading: Reading,
  changes: [Change],
) -> List<Placed> {
  // The server asks this of every version in its history, and few add a word at his punctuation.
  gaps = changes.map(change => change.first).filter(spot => is_gap(spot))
  if gaps.is_empty() { return [] }
  his = words.split(message, reading)
  ours = punctuation.breaks_among(his, message)
  if gaps.all(gap => ours[real_count(his[..word_at(gap)])] == :unbroken) { return [] }

  others = punctuation.breaks(version, reading)

  // Before his word at `done`, he has `i` real words and the relative has `j`.
  var found = List<Placed>(), done = 0, i = 0, j = 0
  for change in changes {
    (from, replaced) = (word_at(change.first), change.replaced(his))
    (kept, given) = (real_count(his[done..from]), change.words.words().count())
    (i, j) = (i + kept, j + kept)

    // The first release took some emoji for words, and then its changes don't add up to the
    // version.
    if j + given >= others.size { return [] }

    if replaced.is_empty() and ours[i] != :unbroken {
      last = others[j..j + given + 1].find_last_where(it => it != :unbroken) else given
      if last < given { found.push(Placed { change, late: given - last }) }
    }

    (done, i, j) = (from + replaced.size, i + real_count(replaced), j + given)
  }

  found
}

fn real_count(run: [Word]) -> Size { run.count(word => not word.key.is_empty()) }

// Of the versions that make a change, the one with the most late words decides.
pub fn among(change: Change, additions: [Placed]) -> Placed {
  claim result.change == change

  Placed {
    change,
    late: additions.filter(it => it.change == change).map(it => it.late).max() else 0,
  }
}

// Its words that come before his punctuation, and then the late ones.
pub fn Placed.halves(self) -> (Str, Str) {
  claim result == (@change.words, "")
    or result == ("", @change.words)
    or result.0 + " " + result.1 == @change.words
  claim if not is_gap(@change.first) { result == (@change.words, "") }

  if not is_gap(@change.first) { return (@change.words, "") }

  var early: Str = @change.words
  for _ in 0..@late {
    (rest, some(_)) = early.cut_last(' ') else return ("", @change.words)
    early = rest
  }

  if early.size == @change.words.size {
    (early, "")
  } else {
    (early, @change.words[early.size + 1..])
  }
}

pub fn Placed.is_all_late(self) -> Bool {
  (early, late) = @halves()
  early.is_empty() and not late.is_empty()
}
