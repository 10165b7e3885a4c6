// Finds the cheapest way to turn his words into the relative's.
import ../punctuation { Break }
import ./costs { cost_of, punctuation_bonus }
import ./steps { Step, fits }
import ./tokens { Token }

// What each text has before each of its words, and at its end.
pub data Breaks { his: List<Break>, theirs: List<Break> }

fn Breaks.bonus_at(self, i: Size, j: Size) -> Int { punctuation_bonus(@his[i], @theirs[j]) }

// A step that has words on both sides, and where it begins in each text.
pub data Link { i: Size, j: Size, step: Step }

pub fn Link.start(self) -> (Size, Size) { (@i, @j) }
pub fn Link.end(self) -> (Size, Size) { (@i + @step.taken, @j + @step.given) }

// The links of the cheapest way. The words between them are added or left out.
pub fn cheapest_links(his: [Token], theirs: [Token], breaks: Breaks) -> List<Link> {
  ways = cheapest_ways(his, theirs, breaks)
  var links = List<Link>(), i: Size = 0, j: Size = 0
  while ways[i][j].step is some(step) {
    match step {
      :add | :leave_out => {}
      :two_pairs =>
        links.extend([Link { i, j, step: :pair }, Link { i: i + 1, j: j + 1, step: :pair }])
      else => links.push(Link { i, j, step })
    }

    (i, j) = (i + step.taken, j + step.given)
  }

  links
}

// A way to the end of both texts, and its first step. Between one link and the next, a way gets
// just the best bonus that it passes, or else one comma could earn several. So the bonus before its
// first link is kept apart from `cost`, since an earlier step may still find a better one.
data Way { step: Step?, cost: Int, bonus_before_link: Int }

fn Way.total(self) -> Int { @cost - @bonus_before_link }

const ended = Way { step: none, cost: 0, bonus_before_link: 0 }

// `ways[i][j]` is the cheapest way from `his[i..]` to `theirs[j..]`.
fn cheapest_ways(his: [Token], theirs: [Token], breaks: Breaks) -> List<List<Way>> {
  claim is_table(result, his, theirs)
  claim every i in 0..=his.size {
    every j in 0..=theirs.size { is_way(result[i][j], his, theirs, i, j) }
  }

  var ways = List.filled(his.size + 1, List.filled(theirs.size + 1, ended))
  for i in reverse 0..his.size + 1 {
    for j in reverse 0..theirs.size + 1 {
      ways[i][j] = cheapest_way(ways, his, theirs, breaks, i, j)
    }
  }

  ways
}

// `ways` has to be filled in for all that comes after `his[i]` and `theirs[j]`.
inline fn cheapest_way(
  ways: [List<Way>],
  his: [Token],
  theirs: [Token],
  breaks: Breaks,
  i: Size,
  j: Size,
) -> Way {
  proved require is_table(ways, his, theirs), i <= his.size, j <= theirs.size

  claim is_way(result, his, theirs, i, j)

  bonus = breaks.bonus_at(i, j)
  var best = ended
  for step in Step.all {
    (to_i, to_j) = (i + step.taken, j + step.given)
    if to_i > his.size or to_j > theirs.size { continue }
    own_cost = cost_of(step, his[i..to_i], theirs[j..to_j]) else continue
    rest = ways[to_i][to_j]

    // Punctuation doesn't turn one replacement into two changes.
    is_replacement =
      (step is :add and rest.step == :leave_out) or (step is :leave_out and rest.step == :add)
    if is_replacement and best.step is not none { continue }

    way = if step.is_link() {
      // Two words for two also pass the place between them.
      bonus_within = if step is :swap | :two_pairs { breaks.bonus_at(i + 1, j + 1) } else { 0 }
      Way { step, cost: own_cost - bonus_within + rest.total(), bonus_before_link: bonus }
    } else {
      Way {
        step,
        cost: own_cost + rest.cost,
        bonus_before_link: max(bonus, rest.bonus_before_link),
      }
    }

    if best.step is none or way.total() < best.total() { best = way }
  }

  best
}

spec fn is_table(ways: [List<Way>], his: [Token], theirs: [Token]) -> Bool {
  ways.size == his.size + 1 and every row in ways { row.size == theirs.size + 1 }
}

// It has a step that fits, unless both texts have ended.
spec fn is_way(way: Way, his: [Token], theirs: [Token], i: Int, j: Int) -> Bool {
  match way.step {
    some(step) => fits(step, his, theirs, i, j)
    none => i == his.size and j == theirs.size
  }
}
