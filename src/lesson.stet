// The corrections that the learner has opened on one message.
//
// The ranking changes as relatives answer. If his screen followed it, he would in time see more
// corrections than he asked for. So each one that he opens is recorded, and uses up its place.
import ../share/changes { Change }
import ./tally
import ./tally { Tally }

// `asked` is the number that he has asked for on this message, if that's more than his usual one.
pub data Lesson { asked: Size = 0, opened: List<Change> = [] }

pub fn Lesson.allowance(self, usual: Size) -> Size { max(usual, @asked) }

// If he has lowered his number, this leaves out those that he opened last.
pub fn Lesson.visible(self, usual: Size) -> [Change] {
  claim result == @opened[..min(@opened.size, max(usual, @asked))]

  @opened[..min(@opened.size, @allowance(usual))]
}

// Opens the best of `ranked`, until he has `count` in all.
pub fn Lesson.open(edit self, usual: Size, count: Size, ranked: [Tally]) {
  proved require tally.is_ranked(ranked)

  claim @allowance(usual) == max(usual, count)
  claim @asked == if count > usual { count } else { 0 }
  claim is_opened_from(@opened, old @opened, count, ranked)

  @asked = if count > usual { count } else { 0 }
  for tally in ranked {
    if @opened.size >= count { break }
    if not @opened.has(tally.change) { @opened.push(tally.change) }
  }
}

// He had `earlier`, asked for `count` of these corrections in all, and now has `opened`.
pub spec fn is_opened_from(
  opened: [Change],
  earlier: [Change],
  count: Size,
  corrections: [Tally],
) -> Bool {
  // What he has seen is never forgotten, and he gets nothing new beyond his count.
  (opened.size >= earlier.size and opened[..earlier.size] == earlier)
    and opened.size <= max(earlier.size, count)
    // He gets all that he asked for, if there are that many.
    and (opened.size >= count or every tally in corrections { opened.has(tally.change) })
    and every at in earlier.size..opened.size {
      is_best_left(opened[at], opened[..at], corrections)
    }
}

// It's a correction that he doesn't have, and no other such was made by more relatives, or by as
// many at an earlier word.
pub spec fn is_best_left(change: Change, had: [Change], corrections: [Tally]) -> Bool {
  not had.has(change) and any given in corrections {
    given.change == change
      and every other in corrections { had.has(other.change) or given.may_precede(other) }
  }
}
