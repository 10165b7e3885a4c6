// Compares a relative's version with the learner's message, word by word.
//
// An ordinary diff only lines up words that are equal, and a learner who leaves out the marks may
// have none of those. So this looks for the cheapest way to turn one text into the other, where
// words that look alike are cheap to pair. Each relative's "ọjà" then lands on the same "oja".
// Where a word could be paired with any of several, partners.stet chooses.
//
// Costs can be fooled by a run of like words. So wherever a stretch of that way can be read as just
// marks, splits and joins, it is, whatever that costs.
import ./changes {
  Change, Spot, are_in_order, is_gap, rewritten, spaced, spot_before_word, spot_of_word, word_at,
}
import ./marks
import ./punctuation
import ./punctuation { Break }
import ./words
import ./words { Reading }

part partners
part proofs/compare

const respelling_cost = 2
const respacing_cost = 4
const swapping_cost = 5
const adding_cost = 6      // Removing a word costs the same.
const replacing_cost = 11  // This is just under the cost of removing one word and adding another.

// `with_next` has the ways that this word could be run together with the next, and `with_next_two`
// those for a run of three.
data Token {
  key: Text,
  letters: Text,
  outline: Text,
  length: Size,  // with its marks set aside
  ends: Ends,
  with_next: List<Joining>,
  with_next_two: List<Joining>,
}

// How many times in a row a word has its first letter, and its last.
data Ends { first: Size, last: Size }

// One word can stand for a run of words if it has this outline, and ends that are at least as long.
data Joining { outline: Text, least: Ends, loses_vowel: Bool }

// Turns `taken` of the learner's words into `given` of the relative's.
data Step { taken: Size, given: Size } where taken <= 3 and (taken > 0 or given <= 1)

const pairing = Step { taken: 1, given: 1 }
const adding = Step { taken: 0, given: 1 }
const removing = Step { taken: 1, given: 0 }

// The step to take from each position in the two texts that a way passes through.
type Route = Map<(Int, Int), Step>

// The first step of a way to the end of both texts, and the cost of all its steps. `credit` is what
// it has had for punctuation before it next takes a word from both.
data Way { step: Step, cost: Int, credit: Int }

// What each text has before each of its words, and at its end.
data Breaks { his: List<Break>, theirs: List<Break> }

// Any texts that are `alike` have the same words as the version, and their punctuation counts too.
pub fn changes(
  message: Str,
  version: Str,
  reading: Reading = :revised,
  alike: [Text] = [],
) -> List<Change> {
  claim are_in_order(result, words.split(message, reading).size)

  // Making all the changes to his message gives the words that the relative typed.
  claim rewritten(words.keys_by_place(message, reading), result)
    == spaced(words.keys(version, reading))

  // So a word whose key differs is never taken for the same word.
  claim if result.is_empty() { words.keys(message, reading) == words.keys(version, reading) }

  // One correction never replaces more than three of his words.
  claim every change in result.map(
    change => among_words(change, words.keys_by_place(message, reading))
  ) {
    words_replaced(change) <= 3
  }

  // If the relative only marked, split and joined his words, each of those comes whole, whatever
  // signs are between them.
  claim come_whole(
    result.map(change => among_words(change, words.keys_by_place(message, reading))),
    tokens(words.keys(message, reading)),
    tokens(words.keys(version, reading)),
  )

  keys = words.keys_by_place(message, reading)
  breaks = Breaks {
    his: punctuation.breaks(message, reading),
    theirs: punctuation.pooled(version, alike, reading),
  }

  found = between(words.keys(message, reading), words.keys(version, reading), breaks)
  places = places_of_words(keys)
  placed = found.map(change => Change {
    first: spot_in_message(change.first, places),
    last: spot_in_message(change.last, places),
    words: change.words,
    needs_marks: change.needs_marks,
  })

  proof placed_alike(keys, places, found, placed)
  placed
}

// What only looks like a word is left out of the comparison, but has a place in the message. This
// returns the place of each real word, and then the message's end.
fn places_of_words(keys: [Text]) -> List<Size> {
  claim are_places(result, keys)

  var places = List<Size>()
  for place, key in keys {
    invariant places.size == words_before(keys, place)

    if not key.is_empty() { places.push(place) }
  }

  places.push(keys.size)
  places
}

fn spot_in_message(spot: Spot, places: [Size]) -> Spot {
  place = places[word_at(spot)]
  if is_gap(spot) { spot_before_word(place) } else { spot_of_word(place) }
}

fn between(his_keys: [Text], their_keys: [Text], breaks: Breaks) -> List<Change> {
  proved require every key in their_keys { not key.is_empty() }

  claim are_in_order(result, his_keys.size)
  claim rewritten(his_keys, result) == spaced(their_keys)
  claim if result.is_empty() { his_keys == their_keys }
  claim every change in result { words_replaced(change) <= 3 }
  claim come_whole(result, tokens(his_keys), tokens(their_keys))

  (his, theirs) = (tokens(his_keys), tokens(their_keys))
  route = best_route(his, theirs, breaks)
  var found = List<Change>(), i = 0, j = 0
  while i < his.size or j < theirs.size {
    invariant 0 <= i <= his.size and 0 <= j <= theirs.size

    // The changes so far turn his first `i` words into the relative's first `j`.
    invariant rewritten(his_keys[..i], found) == spaced(their_keys[..j])
    invariant if found.is_empty() { his_keys[..i] == their_keys[..j] }

    // If his words can all be respaced into theirs, no step leaves that path.
    invariant if can_respace(his, theirs, 0, 0) { can_respace(his, theirs, i, j) }

    step = match respacing_step(his, theirs, i, j) {
      some(respacing) if respaces_to(route, his, theirs, i, j) => respacing
      else => route[(i, j)]
    }

    (was, now) = (his_keys[i..i + step.taken], their_keys[j..j + step.given])
    spec earlier = found
    if step.taken == 0 {
      add_in_gap(edit found, spot_before_word(i), now[0])
      proof added_in_gap(his_keys[..i], earlier, found, now[0])
    } else if was != now {
      found.push(Change {
        first: spot_of_word(i),
        last: spot_of_word(i + step.taken - 1),
        words: now.join(" "),
      })

      proof replaced(his_keys, earlier, found[found.size - 1], i, i + step.taken, now)
      prove theirs[j..j + step.given].map(token => token.key) == now
      proof made_whole(found[found.size - 1], his, theirs, i, j, step)
    } else {
      proof kept(his_keys, found, i, i + step.taken)
    }

    proof spaced_in_two(their_keys, j, j + step.given)
    i += step.taken
    j += step.given
  }

  found
}

// All the words that are added in one gap make one change.
fn add_in_gap(edit found: List<Change>, gap: Size, word: Str) {
  claim has_word_in_gap(found, old found, gap, word)

  if found.last()?.first == gap {
    found[found.size - 1].words.add(" {word}")
  } else {
    found.push(Change { first: gap, last: gap, words: word })
  }
}

fn tokens(keys: [Text]) -> List<Token> {
  claim result.size == keys.size
  claim every at, token in result {
    token.key == keys[at] and token.letters == words.bare_letters(keys[at])
  }

  letters = keys.map(key => words.bare_letters(key))
  outlines = keys.map(key => words.outline(key))
  List.filled_by(keys.size, at => Token {
    key: keys[at],
    letters: letters[at],
    outline: outlines[at],
    length: marks.set_aside(keys[at]).char_count(),
    ends: ends_of(letters[at]),
    with_next: run_together(letters[at..], outlines[at..], 2),
    with_next_two: run_together(letters[at..], outlines[at..], 3),
  })
}

// This counts bytes, since it only matters for vowels.
fn ends_of(letters: [u8]) -> Ends {
  before_last = letters.find_last_where(letter => letter != letters.last()) else -1
  Ends {
    first: letters.find_where(letter => letter != letters.first()) else letters.size,
    last: letters.size - 1 - before_last,
  }
}

// The ways to run the first `count` of these words together.
fn run_together(letters: [Text], outlines: [Text], count: Size) -> List<Joining> {
  if outlines.size < count { return [] }

  run = outlines[..count]
  (whole, ends) = (words.outline(run.join("")), ends_of(letters[..count].join("")))
  shorter = [run[1..], run[..count - 1]].map(rest => words.outline(rest.join("")))
  var joinings = elided(run)
    .filter(outline => not shorter.has(outline))
    .map(outline => Joining { outline, least: Ends { first: 0, last: 0 }, loses_vowel: true })

  // If the run has the same outline without its first or last word, that word has been added, like
  // the "o" when "odabo" becomes "ó dàbọ̀ o". But a vowel hasn't if he typed it, as in "ekaaroo".
  var least = Ends { first: 0, last: 0 }
  if whole == shorter[0] {
    if not is_one_vowel(run[0]) { return joinings }
    least.first = ends.first
  }

  if whole == shorter[1] {
    if not is_one_vowel(run[count - 1]) { return joinings }
    least.last = ends.last
  }

  joinings.push(Joining { outline: whole, least, loses_vowel: false })
  joinings
}

// Yoruba often drops one of the vowels where two words meet, so "sí ọjà" is also "sọ́jà", and "ní"
// may turn into "l". This returns the outlines that can give.
fn elided(outlines: [Text]) -> List<Text> {
  [first, second] = outlines else return []

  var joined = List<Text>()
  if first.bytes.last() is some(letter) and is_vowel(letter) {
    joined.push(first[..first.size - 1] + second)
  }

  if second.bytes.first() is some(letter) and is_vowel(letter) { joined.push(first + second[1..]) }
  if first == "ni" { joined.push("l{second}") }
  joined.map(letters => words.outline(letters))
}

fn is_one_vowel(outline: Str) -> Bool { outline.bytes is [letter] and is_vowel(letter) }

fn is_vowel(letter: u8) -> Bool { letter is 'a' | 'e' | 'i' | 'o' | 'u' }

// `ways[i][j]` is the cheapest way from `his[i..]` to `theirs[j..]`.
fn cheapest_ways(his: [Token], theirs: [Token], breaks: Breaks) -> List<List<Way>> {
  claim is_table(result, his, theirs)
  claim every i in 0..=his.size {
    every j in 0..=theirs.size { fits(result[i][j].step, his, theirs, i, j) }
  }

  var ways = List.filled(his.size + 1, List.filled(theirs.size + 1, ended))
  for i in reverse 0..his.size + 1 {
    for j in reverse 0..theirs.size + 1 {
      ways[i][j] = cheapest_way(ways, his, theirs, breaks, i, j)
    }
  }

  ways
}

const ended = Way { step: Step { taken: 0, given: 0 }, cost: 0, credit: 0 }

// `ways` has to be filled in for all that comes after `his[i]` and `theirs[j]`.
inline fn cheapest_way(
  ways: [List<Way>],
  his: [Token],
  theirs: [Token],
  breaks: Breaks,
  i: Size,
  j: Size,
) -> Way {
  proved require is_table(ways, his, theirs), i <= his.size, j <= theirs.size

  claim fits(result.step, his, theirs, i, j)

  credit = breaks.credit_at(i, j)
  var best: Way? = none
  for (taken, given) in step_sizes {
    if i + taken > his.size or j + given > theirs.size { continue }
    own_cost = cost_of(his[i..i + taken], theirs[j..j + given]) else continue
    (step, rest) = (Step { taken, given }, ways[i + taken][j + given])

    // Punctuation doesn't turn one replacement into two changes, or count twice in one place.
    is_replacement =
      (step == adding and rest.step == removing) or (step == removing and rest.step == adding)
    if is_replacement and best is not none { continue }

    had = if step == adding or step == removing { rest.credit } else { 0 }
    inside = if taken == 2 and given == 2 { breaks.credit_at(i + 1, j + 1) } else { 0 }
    cost = own_cost + rest.cost - max(credit - had, 0) - inside
    if best is none or (best is some(rival) and cost < rival.cost) {
      best = Way { step, cost, credit: max(credit, had) }
    }
  }

  best else ended
}

// What a way gains by bringing both texts to punctuation at once. That outweighs a word's marks,
// but never pays for adding a word or leaving one out.
fn Breaks.credit_at(self, i: Size, j: Size) -> Int {
  agreement = punctuation.agreement(@his[i], @theirs[j])
  if agreement == 0 { 0 } else { respelling_cost + agreement }
}

// Of two steps that cost the same, the earlier one here is taken.
const step_sizes: List<(Size, Size)> = [
  (1, 1), (1, 0), (0, 1), (1, 2), (2, 1), (1, 3), (3, 1), (2, 2),
]

// Marks, splits and joins alone lead from `his[i]` and `theirs[j]` to a later point on the route,
// or to the end.
fn respaces_to(route: Route, his: [Token], theirs: [Token], i: Size, j: Size) -> Bool {
  proved require i <= his.size, j <= theirs.size

  claim if can_respace(his, theirs, i, j) { result }

  var at_his = i, at_theirs = j
  while at_his < his.size or at_theirs < theirs.size {
    step = respacing_step(his, theirs, at_his, at_theirs) else return false
    (at_his, at_theirs) = (at_his + step.taken, at_theirs + step.given)
    if route.has((at_his, at_theirs)) { break }
  }

  true
}

// The marking, split or join that `his[i..]` and `theirs[j..]` begin with. Their letters allow at
// most one.
fn respacing_step(his: [Token], theirs: [Token], i: Size, j: Size) -> Step? {
  proved require i <= his.size, j <= theirs.size

  claim if result is some(step) {
    step.taken > 0 and fits(step, his, theirs, i, j) and i < his.size
  }

  claim if can_respace(his, theirs, i, j) and i < his.size {
    result is some(step) and can_begin(his, theirs, i, j, step.taken, step.given)
  }

  for (taken, given) in step_sizes {
    if i + taken > his.size or j + given > theirs.size { continue }
    if only_marks_or_respaces(his[i..i + taken], theirs[j..j + given]) {
      return Step { taken, given }
    }
  }

  none
}

// Returns none if the two runs of words can't be one step. Words that are split, joined or
// swapped are one change, since half of that change would teach something wrong.
fn cost_of(his: [Token], theirs: [Token]) -> Int? {
  claim if is_respacing(his, theirs) or his.size + theirs.size == 1 { result is not none }

  match (his, theirs) {
    ([was], [now]) => pairing_cost(was, now)
    ([_], []) | ([], [_]) => adding_cost
    ([one], run) | (run, [one]) => splitting_cost(one, run)
    _ if is_swap(his, theirs) => swapping_cost
    _ if passes_for_elision(his, theirs) => 2 * respelling_cost
    else => none
  }
}

fn is_swap(his: [Token], theirs: [Token]) -> Bool {
  ([a, b], [c, d]) = (his, theirs) else return false
  a.outline == d.outline and b.outline == c.outline and a.outline != b.outline
}

// Two neighbors each differ by at most a letter, and could be misread as a split or a join that
// loses a vowel. In "mo kò" as "mi ò", that would leave out the "kò". So they cost as little as
// respellings.
fn passes_for_elision(his: [Token], theirs: [Token]) -> Bool {
  ([a, b], [c, d]) = (his, theirs) else return false
  (elides_to(c, a) or elides_to(c, b) or elides_to(a, c) or elides_to(a, d))
    and are_within_a_letter(a, c)
    and are_within_a_letter(b, d)
}

// `first` and the word after it give `one` if they lose a vowel.
fn elides_to(first: Token, one: Token) -> Bool {
  first.with_next.any(joining => joining.loses_vowel and joining.gives(one))
}

fn are_within_a_letter(was: Token, now: Token) -> Bool {
  (a, b) = (was.letters.chars.list(), now.letters.chars.list())
  max(a.size, b.size) - shared_at_ends(a, b) <= 1
}

// How many letters two words have in common at their starts and at their ends.
fn shared_at_ends<T: Equal>(a: [T], b: [T]) -> Size {
  shorter = min(a.size, b.size)
  var at_start = 0, at_end = 0
  while at_start < shorter and a[at_start] == b[at_start] { at_start += 1 }
  while at_start + at_end < shorter and a[a.size - 1 - at_end] == b[b.size - 1 - at_end] {
    at_end += 1
  }

  at_start + at_end
}

// The cost of splitting `one` into the two or three words of `run`, or of joining them into it.
fn splitting_cost(one: Token, run: [Token]) -> Int? {
  // A split that keeps every letter has to cost less than anything that half of it could pass for.
  // The "rí" of "rí i" looks like a respelling of "rii", and its "i" could go to the next word.
  if has_same_letters(one, run) {
    looks_respelled = run.any(part => part.outline == one.outline)
    return if looks_respelled { respelling_cost - 1 } else { respacing_cost - 1 }
  }

  joinings = if run.size == 2 { run[0].with_next } else { run[0].with_next_two }
  if joinings.any(joining => joining.gives(one)) { respacing_cost } else { none }
}

fn Joining.gives(self, one: Token) -> Bool {
  one.outline == @outline and one.ends.first >= @least.first and one.ends.last >= @least.last
}

fn only_marks_or_respaces(his: [Token], theirs: [Token]) -> Bool {
  proved require his.size <= 3, theirs.size <= 3

  claim result == is_respacing(his, theirs)

  match (his, theirs) {
    ([one], run) | (run, [one]) => has_same_letters(one, run)
    else => false
  }
}

fn has_same_letters(one: Token, run: [Token]) -> Bool {
  claim result
    == (not run.is_empty()
      and one.letters == letters_of(run)
      and every part in run { not part.letters.is_empty() })

  var rest: Str = one.letters
  for at, part in run {
    invariant one.letters == letters_of(run[..at]) + rest

    if part.letters.is_empty() { return false }
    rest = rest.strip_prefix(part.letters) else return false
  }

  rest.is_empty() and not run.is_empty()
}

fn pairing_cost(was: Token, now: Token) -> Int {
  if was.key == now.key { return 0 }
  if was.outline == now.outline { return respelling_cost }

  // Words that begin or end alike are likelier to be a pair.
  (a, b) = (was.outline.bytes, now.outline.bytes)
  replacing_cost - 6 * shared_at_ends(a, b) / max(a.size, b.size)
}

spec fn words_replaced(change: Change) -> Int { (change.last + 1) / 2 - change.first / 2 }

// ## What it means for a split or a join to come whole

// The same change, with its spots counted as if the message had only its real words.
spec fn among_words(change: Change, keys: [Text]) -> Change {
  first = 2 * words_before(keys, change.first / 2) + change.first % 2
  last = 2 * words_before(keys, change.last / 2) + change.last % 2
  Change { ..change, first, last: max(first, last) }
}

spec fn words_before(keys: [Text], place: Size) -> Size { real(keys[..min(place, keys.size)]).size }

spec fn real(keys: [Text]) -> [Text] { keys.filter(key => not key.is_empty()) }

spec fn come_whole(found: [Change], his: [Token], theirs: [Token]) -> Bool {
  if can_respace(his, theirs, 0, 0) {
    every change in found { is_whole(change, his, theirs) }
  }
}

// The change puts a run of the relative's words in place of a run of his with the same letters.
// Half of a split or a join has fewer.
spec fn is_whole(change: Change, his: [Token], theirs: [Token]) -> Bool {
  (from, to) = (change.first / 2, (change.last + 1) / 2)
  to <= his.size and any j in 0..theirs.size {
    any given in 1..=min(3, theirs.size - j) {
      is_respacing(his[from..to], theirs[j..j + given])
        and change.words == spelled(theirs[j..j + given])
    }
  }
}

// One word is marked or split into two or three, or two or three are joined, with the same letters.
spec fn is_respacing(was: [Token], now: [Token]) -> Bool {
  ((was.size == 1 and 1 <= now.size <= 3) or (now.size == 1 and 1 <= was.size <= 3))
    and (every token in was { not token.letters.is_empty() })
    and (every token in now { not token.letters.is_empty() })
    and letters_of(was) == letters_of(now)
}

spec fn spelled(run: [Token]) -> [u8] { run.map(token => token.key).join(" ") }
spec fn letters_of(run: [Token]) -> [u8] { run.flat_map(token => token.letters.bytes) }

// There's some way to get from `his[i..]` to `theirs[j..]` by those alone.
spec fn can_respace(his: [Token], theirs: [Token], i: Int, j: Int) -> Bool {
  require 0 <= i <= his.size, 0 <= j <= theirs.size
  decreases (his.size - i, 1)

  if i == his.size { return j == theirs.size }
  can_begin(his, theirs, i, j, 1, 1)
    or can_begin(his, theirs, i, j, 1, 2)
    or can_begin(his, theirs, i, j, 2, 1)
    or can_begin(his, theirs, i, j, 1, 3)
    or can_begin(his, theirs, i, j, 3, 1)
}

spec fn can_begin(his: [Token], theirs: [Token], i: Int, j: Int, taken: Int, given: Int) -> Bool {
  require 0 <= i <= his.size, 0 <= j <= theirs.size, taken >= 0, given >= 0
  decreases (his.size - i, 0)

  0 < taken <= his.size - i
    and given <= theirs.size - j
    and is_respacing(his[i..i + taken], theirs[j..j + given])
    and can_respace(his, theirs, i + taken, j + given)
}
