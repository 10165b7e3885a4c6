// Compares a relative's version with the learner's message, word by word.
//
// An ordinary diff only lines up words that are equal, and a learner who leaves out the marks may
// have none of those. So this looks for the cheapest way to turn one text into the other, where
// words that look alike are cheap to pair. Each relative's "ọjà" then lands on the same "oja".
//
// Costs can be fooled by a run of like words. So wherever a stretch of that way can be read as just
// marks, splits and joins, it is, whatever that costs.
//
// This file walks the way and writes down its changes. The rest is in compare/.
import ./changes {
  Change, Spot, are_in_order, is_gap, rewritten, spaced, spot_before_word, spot_of_word, word_at,
}
import ./compare/partners { best_route }
import ./compare/respacing { respaces_to, respacing_step }
import ./compare/search { Breaks }
import ./compare/specs {
  among_words, can_begin, can_respace, come_whole, is_whole, real, spelled, words_before,
  words_replaced,
}
import ./compare/steps { Step }
import ./compare/tokens { Token, tokens_of }
import ./punctuation
import ./words
import ./words { Reading }

part proofs/compare

// Any texts that are `alike` have the same words as the version, and their punctuation counts too.
pub fn changes(
  message: Str,
  version: Str,
  reading: Reading = :revised,
  alike: [Text] = [],
) -> List<Change> {
  claim are_in_order(result, words.split(message, reading).size)

  // Making all the changes to his message gives the words that the relative typed.
  claim rewritten(words.keys_by_place(message, reading), result)
    == spaced(words.keys(version, reading))

  // So a word whose key differs is never taken for the same word.
  claim if result.is_empty() { words.keys(message, reading) == words.keys(version, reading) }

  // One correction never replaces more than three of his words.
  claim every change in result.map(
    change => among_words(change, words.keys_by_place(message, reading))
  ) {
    words_replaced(change) <= 3
  }

  // If the relative only marked, split and joined his words, each of those comes whole, whatever
  // signs are between them.
  claim come_whole(
    result.map(change => among_words(change, words.keys_by_place(message, reading))),
    tokens_of(words.keys(message, reading)),
    tokens_of(words.keys(version, reading)),
  )

  keys = words.keys_by_place(message, reading)
  breaks = Breaks {
    his: punctuation.breaks(message, reading),
    theirs: punctuation.pooled(version, alike, reading),
  }

  found = between(words.keys(message, reading), words.keys(version, reading), breaks)
  places = places_of_words(keys)
  placed = found.map(change => Change {
    first: spot_in_message(change.first, places),
    last: spot_in_message(change.last, places),
    words: change.words,
    needs_marks: change.needs_marks,
  })

  proof placed_alike(keys, places, found, placed)
  placed
}

// What only looks like a word is left out of the comparison, but has a place in the message. This
// returns the place of each real word, and then the message's end.
fn places_of_words(keys: [Text]) -> List<Size> {
  claim are_places(result, keys)

  var places = List<Size>()
  for place, key in keys {
    invariant places.size == words_before(keys, place)

    if not key.is_empty() { places.push(place) }
  }

  places.push(keys.size)
  places
}

fn spot_in_message(spot: Spot, places: [Size]) -> Spot {
  place = places[word_at(spot)]
  if is_gap(spot) { spot_before_word(place) } else { spot_of_word(place) }
}

fn between(his_keys: [Text], their_keys: [Text], breaks: Breaks) -> List<Change> {
  proved require every key in their_keys { not key.is_empty() }

  claim are_in_order(result, his_keys.size)
  claim rewritten(his_keys, result) == spaced(their_keys)
  claim if result.is_empty() { his_keys == their_keys }
  claim every change in result { words_replaced(change) <= 3 }
  claim come_whole(result, tokens_of(his_keys), tokens_of(their_keys))

  (his, theirs) = (tokens_of(his_keys), tokens_of(their_keys))
  route = best_route(his, theirs, breaks)
  var found = List<Change>(), i = 0, j = 0
  while i < his.size or j < theirs.size {
    invariant 0 <= i <= his.size and 0 <= j <= theirs.size

    // The changes so far turn his first `i` words into the relative's first `j`.
    invariant rewritten(his_keys[..i], found) == spaced(their_keys[..j])
    invariant if found.is_empty() { his_keys[..i] == their_keys[..j] }

    // If his words can all be respaced into theirs, no step leaves that path.
    invariant if can_respace(his, theirs, 0, 0) { can_respace(his, theirs, i, j) }

    step = match respacing_step(his, theirs, i, j) {
      some(respacing) if respaces_to(route, his, theirs, i, j) => respacing
      else => route[(i, j)]
    }

    (was, now) = (his_keys[i..i + step.taken], their_keys[j..j + step.given])
    spec earlier = found
    if step is :add {
      add_in_gap(edit found, spot_before_word(i), now[0])
      proof added_in_gap(his_keys[..i], earlier, found, now[0])
    } else if was != now {
      found.push(Change {
        first: spot_of_word(i),
        last: spot_of_word(i + step.taken - 1),
        words: now.join(" "),
      })

      proof replaced(his_keys, earlier, found[found.size - 1], i, i + step.taken, now)
      prove theirs[j..j + step.given].map(token => token.key) == now
      proof made_whole(found[found.size - 1], his, theirs, i, j, step)
    } else {
      proof kept(his_keys, found, i, i + step.taken)
    }

    proof spaced_in_two(their_keys, j, j + step.given)
    i += step.taken
    j += step.given
  }

  found
}

// All the words that are added in one gap make one change.
fn add_in_gap(edit found: List<Change>, gap: Size, word: Str) {
  claim has_word_in_gap(found, old found, gap, word)

  if found.last()?.first == gap {
    found[found.size - 1].words.add(" {word}")
  } else {
    found.push(Change { first: gap, last: gap, words: word })
  }
}
