// The route through the two texts, and which word is paired with which where there's a choice.
import ../punctuation
import ../punctuation { Break }
import ./costs { pairing_cost }
import ./search { Breaks, cheapest_links }
import ./steps { Route }
import ./tokens { Token, shared_at_ends }

pub fn best_route(his: [Token], theirs: [Token], breaks: Breaks) -> Route {
  (start, end): ((Size, Size), (Size, Size)) = ((0, 0), (his.size, theirs.size))
  var links = cheapest_links(his, theirs, breaks)
  for at in 0..links.size {
    if links[at].step is not :pair { continue }

    // These are the two words, with any that are added or left out on either side of them.
    (i, j) = if at == 0 { start } else { links[at - 1].end() }
    (to_i, to_j) = if at + 1 == links.size { end } else { links[at + 1].start() }
    ours = Stretch { words: his[i..to_i], breaks: breaks.his[i..to_i + 1] }
    others = Stretch { words: theirs[j..to_j], breaks: breaks.theirs[j..to_j + 1] }
    if ours.words.size == 1 {
      links[at].j = j + best_partner(ours, others)
    } else if others.words is [word] and looks_like(his[links[at].i], word) {
      links[at].i = i + best_partner(others, ours)
    }
  }

  var route = Route(), reached = start
  for link in links {
    bridge(edit route, reached, link.start())
    route[link.start()] = link.step
    reached = link.end()
  }

  bridge(edit route, reached, end)
  route
}

// Leaves out his words between these two positions, and then adds the relative's.
fn bridge(edit route: Route, from: (Size, Size), to: (Size, Size)) {
  for i in from.0..to.0 { route[(i, from.1)] = :leave_out }
  for j in from.1..to.1 { route[(to.0, j)] = :add }
}

// Some words in a row, and the breaks around and between them.
data Stretch { words: [Token], breaks: [Break] }

// Which of `several` words stands for the `one`. Those that look like it come first, and then those
// on its side of the punctuation. Among unlike words, the nearest in length is the best guess,
// since what's added beside a word is usually short, like the "sí" of "sí ọjà".
fn best_partner(one: Stretch, several: Stretch) -> Size {
  word = one.words[0]
  before = best_so_far(one.breaks[0], several.breaks)
  after = best_so_far(one.breaks[1], several.breaks.reversed()).reversed()
  ranks = List.filled_by(several.words.size, at => {
    rival = several.words[at]
    is_like = looks_like(word, rival)
    distance = if is_like { pairing_cost(word, rival) } else { (word.length - rival.length).abs() }
    (not is_like, -(before[at] + after[at + 1]), distance, at)
  })

  ranks.min()?.3 else panic("there's at least one word")
}

// For each of `breaks`, the best agreement of `own` with that one or an earlier one.
fn best_so_far(own: Break, breaks: [Break]) -> List<Int> {
  var best = List<Int>()
  for other in breaks {
    best.push(max(punctuation.agreement(own, other), best.last() else 0))
  }

  best
}

// At least half of the longer one is the same, or each is a single letter.
fn looks_like(one: Token, other: Token) -> Bool {
  longer = max(one.outline.size, other.outline.size)
  longer == 1 or 2 * shared_at_ends(one.outline.bytes, other.outline.bytes) >= longer
}
