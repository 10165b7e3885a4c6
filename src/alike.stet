// Lines up alike the versions of a message that have the same words.
//
// A version is lined up by itself when it's sent, so its changes depend on its punctuation, its
// marks and the release. So where two with the same words disagree, theirs are found afresh, from
// all their punctuation together. That's worked out each time, and is never saved.
import ../share/changes { Change, are_apart, are_in_order, rewritten, spaced }
import ../share/compare
import ../share/compare/specs { among_words, come_whole, words_replaced }
import ../share/compare/tokens { tokens_of }
import ../share/marks
import ../share/unmarked
import ../share/words
import ./state { Message, Version }

part proofs/alike

// `superseded` has the saved changes that have given way to some that were found afresh.
pub data LinedUp { versions: List<Version>, superseded: List<Change> }

pub fn lined_up(written: Message, take versions: List<Version>) -> LinedUp {
  claim result.versions.size == versions.size
  claim every at, version in versions { is_true_to(result.versions[at], version, written) }
  claim are_alike(result.versions, written)

  // A version keeps its saved changes unless another has its words, marks aside.
  claim every at, version in versions {
    result.versions[at].changes == version.changes
      or any n, other in versions { n != at and bare(other, written) == bare(version, written) }
  }

  if versions.size < 2 { return LinedUp { versions, superseded: [] } }

  leaders = leaders_of(versions, written)
  fresh = List.filled_by(versions.size, leader => afresh(leader, leaders, versions, written))
  if fresh.all(found => found is none) {
    proof alike_if_led(versions, versions, leaders, written)
    return LinedUp { versions, superseded: [] }
  }

  lined = List.filled_by(versions.size, at => match fresh[leaders[at]] {
    some(found) => versions[at].with_changes(found, written)
    none => versions[at]
  })

  proof alike_if_led(versions, lined, leaders, written)
  LinedUp { superseded: superseded(versions, lined), versions: lined }
}

fn superseded(saved: [Version], lined: [Version]) -> List<Change> {
  var gone = List<Change>()
  for at, version in saved {
    if version.changes == lined[at].changes { continue }
    gone.append(version.changes.filter(change => not lined[at].changes.has(change)))
  }

  gone
}

// For each version, the position of the one that it's lined up by.
fn leaders_of(versions: [Version], written: Message) -> List<Int> {
  claim are_leaders(result, versions, written)

  all = versions.map(version => VersionWords(version, written))
  leading = all.map(own => leader_of(own, all))
  prove every i, one in versions {
    every j, other in versions {
      if go_together(one, other, versions, written) { leading[i] == leading[j] }
    }
  } by {
    if one.leaves_marks and go_together(one, other, versions, written) {
      led_together(all[i], all[j], all)
    }
  }

  leading.map(leader => all.find(leader) else panic("it's one of them"))
}

// All that decides which versions go together.
data VersionWords { keys: List<Text>, leaves_marks: Bool }

fn VersionWords.new(version: Version, written: Message) -> VersionWords {
  VersionWords {
    keys: words.keys(version.text, written.reading),
    leaves_marks: version.leaves_marks,
  }
}

// The words that a version is lined up by. A ticked one follows the unticked versions that have its
// words, if those agree on the marks. Otherwise it goes with the other ticked ones.
fn leader_of(own: VersionWords, all: [VersionWords]) -> VersionWords {
  if own.leaves_marks { leader_among(with_its_words(own, all)) } else { own }
}

fn with_its_words(own: VersionWords, all: [VersionWords]) -> List<VersionWords> {
  claim result == all.filter(it => bare_words(it) == bare_words(own))

  all.filter(it => marks.are_same_but_for_marks(it.keys.join(" "), own.keys.join(" ")))
}

fn leader_among(same: [VersionWords]) -> VersionWords {
  markings = same.filter(it => not it.leaves_marks)
  if markings.first() is some(one) and markings.all(other => other == one) { return one }
  same.filter(it => it.leaves_marks).min_by(it => it.keys) else panic("the ticked one is there")
}

// Returns none if the versions that follow this one already agree with it.
fn afresh(leader: Int, leaders: [Int], versions: [Version], written: Message) -> List<Change>? {
  claim match result {
    some(found) => are_apart(found)
      and is_sound(found, versions[leader], written)
      and any at in 0..versions.size { at != leader and leaders[at] == leader }
    none => every at in 0..versions.size {
      leaders[at] != leader or has_changes_of(versions[at], versions[leader], written)
    }
  }

  followers = List.filled_by(versions.size, at => at).filter(at => leaders[at] == leader)
  if followers.all(at => follows(versions[at], versions[leader], written)) { return none }

  texts = followers.map(at => Text(versions[at].text))
  compare.changes(written.text, versions[leader].text, written.reading, alike: texts)
}

// It has the leader's changes, without their marks if only it is ticked.
fn follows(version: Version, leader: Version, written: Message) -> Bool {
  if version.leaves_marks == leader.leaves_marks { return version.changes == leader.changes }
  version.changes == unmarked.as_ticked(leader.changes, written.text, written.reading)
}

// ## What it means for versions to be lined up alike

// It's the same text and box. If it's unticked and has other changes, those are sound.
pub spec fn is_true_to(counted: Version, saved: Version, written: Message) -> Bool {
  counted.text == saved.text
    and counted.leaves_marks == saved.leaves_marks
    and (counted.changes == saved.changes
      or saved.leaves_marks
      or is_sound(counted.changes, saved, written))
}

// They give the version's words, no two touch the same word, none replaces more than three, and its
// splits and joins come whole. That's what is claimed of a version's changes when it's sent.
spec fn is_sound(found: [Change], version: Version, written: Message) -> Bool {
  his = words.keys_by_place(written.text, written.reading)
  among_his = found.map(change => among_words(change, his))
  rewritten(his, found) == spaced(keys_of(version, written))
    and are_in_order(found, his.size)
    and (every change in among_his { words_replaced(change) <= 3 })
    and come_whole(
      among_his,
      tokens_of(words.keys(written.text, written.reading)),
      tokens_of(words.keys(version.text, written.reading)),
    )
}

pub spec fn are_alike(versions: [Version], written: Message) -> Bool {
  every one in versions {
    every other in versions {
      if go_together(one, other, versions, written) { has_changes_of(one, other, written) }
    }
  }
}

spec fn has_changes_of(one: Version, other: Version, written: Message) -> Bool {
  one.changes
    == if one.leaves_marks == other.leaves_marks {
      other.changes
    } else {
      unmarked.as_ticked(other.changes, written.text, written.reading)
    }
}

// They have the same words. If the first is ticked that's with marks aside, so long as no unticked
// version marks them otherwise than the second.
spec fn go_together(one: Version, other: Version, versions: [Version], written: Message) -> Bool {
  if not one.leaves_marks {
    return not other.leaves_marks and keys_of(one, written) == keys_of(other, written)
  }

  bare(one, written) == bare(other, written)
    and (other.leaves_marks or every rival in versions {
      if not rival.leaves_marks and bare(rival, written) == bare(one, written) {
        keys_of(rival, written) == keys_of(other, written)
      }
    })
}

spec fn keys_of(version: Version, written: Message) -> [Text] {
  words.keys(version.text, written.reading)
}

spec fn bare(version: Version, written: Message) -> [Int] {
  marks.bare_signs_spec(keys_of(version, written).join(" "))
}
