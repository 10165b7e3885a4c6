// Finds where two texts differ only in their marks and in where their words divide.
import ./specs { can_begin, can_respace, is_respacing }
import ./steps { Route, Step, fits }
import ./tokens { Token, has_same_letters }

// Marks, splits and joins alone lead from `his[i]` and `theirs[j]` to a later point on the route,
// or to the end.
pub fn respaces_to(route: Route, his: [Token], theirs: [Token], i: Size, j: Size) -> Bool {
  proved require i <= his.size, j <= theirs.size

  claim if can_respace(his, theirs, i, j) { result }

  var at_his = i, at_theirs = j
  while at_his < his.size or at_theirs < theirs.size {
    step = respacing_step(his, theirs, at_his, at_theirs) else return false
    (at_his, at_theirs) = (at_his + step.taken, at_theirs + step.given)
    if route.has((at_his, at_theirs)) { break }
  }

  true
}

// The marking, split or join that `his[i..]` and `theirs[j..]` begin with. Their letters allow at
// most one.
pub fn respacing_step(his: [Token], theirs: [Token], i: Size, j: Size) -> Step? {
  proved require i <= his.size, j <= theirs.size

  claim if result is some(step) {
    step.taken > 0 and fits(step, his, theirs, i, j) and i < his.size
  }

  claim if can_respace(his, theirs, i, j) and i < his.size {
    result is some(step) and can_begin(his, theirs, i, j, step.taken, step.given)
  }

  for step in Step.all {
    if i + step.taken > his.size or j + step.given > theirs.size { continue }
    if only_marks_or_respaces(his[i..i + step.taken], theirs[j..j + step.given]) { return step }
  }

  none
}

fn only_marks_or_respaces(his: [Token], theirs: [Token]) -> Bool {
  proved require his.size <= 3, theirs.size <= 3

  claim result == is_respacing(his, theirs)

  match (his, theirs) {
    ([one], run) | (run, [one]) => has_same_letters(one, run)
    else => false
  }
}
