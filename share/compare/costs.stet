// What each step costs. The likelier it is that a relative meant it, the less that is.
import ../punctuation
import ../punctuation { Break }
import ./specs { is_respacing }
import ./steps { Step }
import ./tokens { Token, has_same_letters, shared_at_ends }

const respelling_cost = 2
const respacing_cost = 4
const swapping_cost = 5
const adding_cost = 6      // Removing a word costs the same.
const replacing_cost = 11  // This is just under the cost of removing one word and adding another.

// Two words that are spelled differently have this much off, times the share of their letters that
// they have in common. That share is under 1, so pairing them always costs more than a swap.
const likeness_discount = replacing_cost - swapping_cost

// Returns none if this step can't turn the one run of words into the other. Words that are split,
// joined or swapped are one change, since half of that change would teach something wrong.
pub inline fn cost_of(step: Step, his: [Token], theirs: [Token]) -> Int? {
  proved require his.size == step.taken, theirs.size == step.given

  claim if is_respacing(his, theirs) or his.size + theirs.size == 1 { result is not none }

  match step {
    :pair => pairing_cost(his[0], theirs[0])
    :leave_out | :add => adding_cost
    :split_in_two | :split_in_three => splitting_cost(his[0], theirs)
    :join_two | :join_three => splitting_cost(theirs[0], his)
    :swap if is_swap(his, theirs) => swapping_cost
    :two_pairs if passes_for_elision(his, theirs) and not is_swap(his, theirs) =>
      2 * respelling_cost
    :swap | :two_pairs => none
  }
}

fn is_swap(his: [Token], theirs: [Token]) -> Bool {
  ([a, b], [c, d]) = (his, theirs) else return false
  a.outline == d.outline and b.outline == c.outline and a.outline != b.outline
}

// Two neighbors each differ by at most a letter, and could be misread as a split or a join that
// loses a vowel. In "mo kò" as "mi ò", that would leave out the "kò". So they cost as little as
// respellings.
fn passes_for_elision(his: [Token], theirs: [Token]) -> Bool {
  ([a, b], [c, d]) = (his, theirs) else return false
  (elides_to(c, a) or elides_to(c, b) or elides_to(a, c) or elides_to(a, d))
    and are_within_a_letter(a, c)
    and are_within_a_letter(b, d)
}

// `first` and the word after it give `one` if they lose a vowel.
fn elides_to(first: Token, one: Token) -> Bool {
  first.with_next.any(joining => joining.loses_vowel and joining.gives(one.outline, one.ends))
}

fn are_within_a_letter(was: Token, now: Token) -> Bool {
  (a, b) = (was.letters.chars.list(), now.letters.chars.list())
  max(a.size, b.size) - shared_at_ends(a, b) <= 1
}

// The cost of splitting `one` into the two or three words of `run`, or of joining them into it.
fn splitting_cost(one: Token, run: [Token]) -> Int? {
  is_long_enough = one.letters.size > run[0].letters.size  // This only saves time.

  // A split that keeps every letter has to cost less than anything that half of it could pass for.
  // The "rí" of "rí i" looks like a respelling of "rii", and its "i" could go to the next word.
  if is_long_enough and has_same_letters(one, run) {
    looks_respelled = run.any(part => part.outline == one.outline)
    return if looks_respelled { respelling_cost - 1 } else { respacing_cost - 1 }
  }

  joinings = if run.size == 2 { run[0].with_next } else { run[0].with_next_two }
  if joinings.any(joining => joining.gives(one.outline, one.ends)) { respacing_cost } else { none }
}

pub fn pairing_cost(was: Token, now: Token) -> Int {
  if was.key == now.key { return 0 }
  if was.outline == now.outline { return respelling_cost }

  // Words that begin or end alike are likelier to be a pair.
  (a, b) = (was.outline.bytes, now.outline.bytes)
  replacing_cost - likeness_discount * shared_at_ends(a, b) / max(a.size, b.size)
}

// What a way has off its cost for bringing both texts to punctuation at once. That outweighs a
// word's marks, but never pays for adding a word or leaving one out.
pub fn punctuation_bonus(his: Break, theirs: Break) -> Int {
  agreement = punctuation.agreement(his, theirs)
  if agreement == 0 { 0 } else { respelling_cost + agreement }
}
