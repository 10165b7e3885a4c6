// The route through the two texts, and which word is paired with which where there's a choice.
part of compare

// A step that has words on both sides, and where it begins in each text. The words between two
// links are added or left out.
data Link { i: Size, j: Size, step: Step }

fn Link.end(self) -> (Size, Size) { (@i + @step.taken, @j + @step.given) }

fn best_route(his: [Token], theirs: [Token], breaks: Breaks) -> Route {
  var links = cheapest_links(his, theirs, breaks)
  for at in 1..links.size - 1 {
    if links[at].step != pairing { continue }

    // These are the two words, with any that are added or left out on either side of them.
    ((i, j), (to_i, to_j)) = (links[at - 1].end(), (links[at + 1].i, links[at + 1].j))
    ours = Stretch { words: his[i..to_i], breaks: breaks.his[i..to_i + 1] }
    others = Stretch { words: theirs[j..to_j], breaks: breaks.theirs[j..to_j + 1] }
    if ours.words.size == 1 {
      links[at].j = j + best_partner(ours, others)
    } else if others.words is [word] and looks_like(his[links[at].i], word) {
      links[at].i = i + best_partner(others, ours)
    }
  }

  var route = Route()
  for at in 1..links.size {
    (link, (from_i, from_j)) = (links[at], links[at - 1].end())
    for i in from_i..link.i { route[(i, from_j)] = removing }
    for j in from_j..link.j { route[(link.i, j)] = adding }
    route[(link.i, link.j)] = link.step
  }

  route
}

// The first and the last have no words, and stand for the ends of the texts.
fn cheapest_links(his: [Token], theirs: [Token], breaks: Breaks) -> List<Link> {
  ways = cheapest_ways(his, theirs, breaks)
  var links: List<Link> = [Link { i: 0, j: 0, step: ended.step }], i: Size = 0, j: Size = 0
  while i < his.size or j < theirs.size {
    step = ways[i][j].step
    if step.taken == 2 and step.given == 2 and not is_swap(his[i..i + 2], theirs[j..j + 2]) {
      links.extend([Link { i, j, step: pairing }, Link { i: i + 1, j: j + 1, step: pairing }])
    } else if step != adding and step != removing {
      links.push(Link { i, j, step })
    }

    (i, j) = (i + step.taken, j + step.given)
  }

  links.push(Link { i, j, step: ended.step })
  links
}

// Some words in a row, and the breaks around and between them.
data Stretch { words: [Token], breaks: [Break] }

// Which of `several` words stands for the `one`. Those that look like it come first, and then those
// on its side of the punctuation. Among unlike words, the nearest in length is the best guess,
// since what's added beside a word is usually short, like the "sí" of "sí ọjà".
fn best_partner(one: Stretch, several: Stretch) -> Size {
  word = one.words[0]
  before = best_so_far(one.breaks[0], several.breaks)
  after = best_so_far(one.breaks[1], several.breaks.reversed()).reversed()
  ranks = List.filled_by(several.words.size, at => {
    rival = several.words[at]
    is_like = looks_like(word, rival)
    distance = if is_like { pairing_cost(word, rival) } else { (word.length - rival.length).abs() }
    (not is_like, -(before[at] + after[at + 1]), distance, at)
  })

  ranks.min()?.3 else panic("there's at least one word")
}

// For each of `breaks`, the best agreement of `own` with that one or an earlier one.
fn best_so_far(own: Break, breaks: [Break]) -> List<Int> {
  var best = List<Int>()
  for other in breaks {
    best.push(max(punctuation.agreement(own, other), best.last() else 0))
  }

  best
}

// At least half of the longer one is the same, or each is a single letter.
fn looks_like(one: Token, other: Token) -> Bool {
  longer = max(one.outline.size, other.outline.size)
  longer == 1 or 2 * shared_at_ends(one.outline.bytes, other.outline.bytes) >= longer
}
