// The route through the two texts, and which word is paired with which where there's a choice.
part of compare

// A step that has words on both sides, and where it begins in each text. The words between two
// links are added or left out.
data Link { i: Size, j: Size, step: Step }

fn Link.end(self) -> (Size, Size) { (@i + @step.taken, @j + @step.given) }

fn best_route(his: [Token], theirs: [Token]) -> Route {
  var links = cheapest_links(his, theirs)
  for at in 1..links.size - 1 {
    links[at] = with_best_partner(links[at - 1], links[at], links[at + 1], his, theirs)
  }

  var route = Route()
  for at in 1..links.size {
    (link, (from_i, from_j)) = (links[at], links[at - 1].end())
    for i in from_i..link.i { route[(i, from_j)] = removing }
    for j in from_j..link.j { route[(link.i, j)] = adding }
    route[(link.i, link.j)] = link.step
  }

  route
}

// The first and the last have no words, and stand for the ends of the texts.
fn cheapest_links(his: [Token], theirs: [Token]) -> List<Link> {
  ways = cheapest_ways(his, theirs)
  var links: List<Link> = [Link { i: 0, j: 0, step: ended.step }], i: Size = 0, j: Size = 0
  while i < his.size or j < theirs.size {
    step = ways[i][j].step
    if step.taken == 2 and step.given == 2 and not is_swap(his[i..i + 2], theirs[j..j + 2]) {
      links.extend([Link { i, j, step: pairing }, Link { i: i + 1, j: j + 1, step: pairing }])
    } else if step != adding and step != removing {
      links.push(Link { i, j, step })
    }

    (i, j) = (i + step.taken, j + step.given)
  }

  links.push(Link { i, j, step: ended.step })
  links
}

// Where several words take the place of one, and none looks much like it, the nearest in length is
// the best guess. What's added beside a word is usually short, like the "sí" of "sí ọjà".
fn with_best_partner(before: Link, link: Link, after: Link, his: [Token], theirs: [Token]) -> Link {
  (_, from_j) = before.end()
  if link.step != pairing or looks_like(his[link.i], theirs[link.j]) { return link }

  rivals = List.filled_by(after.j - from_j, n => Link { ..link, j: from_j + n })
  rivals.min_by(it => (length_of(his[it.i]) - length_of(theirs[it.j])).abs()) else link
}

// At least half of the longer one is the same.
fn looks_like(was: Token, now: Token) -> Bool { pairing_cost(was, now) <= replacing_cost - 3 }

fn length_of(word: Token) -> Int { marks.set_aside(word.key).char_count() }
