// The punctuation between words. It's never a change, but it says where one belongs, and some of it
// goes with a word that's left out.
import unicode
import ./words
import ./words { Reading, Word }

// A `stop` ends a sentence or a line, and a `pause` is any other punctuation.
pub type Break = unbroken | pause | stop

// What's before each of a text's real words, and then its end. Only what parts two words counts.
pub fn breaks(text: Str, reading: Reading) -> List<Break> {
  breaks_among(words.split(text, reading), text)
}

pub fn breaks_among(all: [Word], text: Str) -> List<Break> {
  real =
    all.filter_map(word => if word.key.is_empty() { none } else { some((word.start, word.end)) })
  List.filled_by(real.size + 1, at => {
    if 0 < at < real.size { break_in(text[real[at - 1].1..real[at].0]) } else { :unbroken }
  })
}

// The strongest break in each place, among texts that have the same words.
pub fn pooled(text: Str, alike: [Text], reading: Reading) -> List<Break> {
  var strongest = breaks(text, reading)
  for other in alike {
    for at, found in breaks(other, reading) {
      if Int(found) > Int(strongest[at]) { strongest[at] = found }
    }
  }

  strongest
}

fn break_in(between: Str) -> Break {
  if between.chars.any(sign => ends_sentence(sign) or is_line_break(sign)) { return :stop }
  if between.chars.any(is_punctuation) { :pause } else { :unbroken }
}

// How strongly these two suggest that they're the same place in the two texts, from 0 to 2.
pub table agreement(one: Break, other: Break) -> Int {
  :stop  | :stop  => 2
  :pause | :pause => 2
  :stop  | :pause => 1
  :pause | :stop  => 1
  _      | _      => 0
}

// What stays of the text `before` and `after` a word that's left out. No word is left before one
// that `is_first`, and there's none after one that `is_last`.
pub fn closed_up(before: Str, after: Str, is_first: Bool, is_last: Bool) -> Text {
  // This isn't a quote, but where the original reading has cut a word at its apostrophe.
  if before == "‘" and not is_first { return before + after }

  // Brackets or quotes that would hold nothing go as if they were part of the word.
  var left = before, right = after
  while opening(left) is some((pair, outside)) {
    inside = without_first(right, sign => is_trailing(sign) or is_line_break(sign))
    closer = unicode.first_graphemes(inside, 1)
    if closer.is_empty() or not pair.closers.contains(closer) { break }
    (left, right) = (outside, inside[closer.size..])
  }

  if is_first {
    return if is_last { left + right } else { Text(left) }
  }

  // Empty brackets with nothing after them to take have only the spaces before them.
  rest = without_first(right, is_trailing)
  begins = break_in(left) is :stop or opening(left) is not none
  if begins and (left == before or rest != right) { return left + rest }

  // A comma doesn't stay against another comma or a stop.
  (kept, next) = (without_last(left, is_space), without_first(right, is_space))
  if kept.ends_with(";") or kept.ends_with(":") {
    return kept + (next.strip_prefix(",") else right)
  }

  if rest == next { return kept + right }
  without_last(kept, sign => sign == ',' or is_space(sign)) + right
}

// A keyboard may curl one of a pair of quotes, and not the other.
table Pair        | opener: Str | closers: Str | is_straight: Bool {
  round           | "("         | ")"          | false
  square          | "["         | "]"          | false
  braces          | "\{"        | "}"          | false
  double          | "“"         | `”"`         | false
  single          | "‘"         | "’'"         | false
  angled          | "«"         | "»"          | false
  straight        | `"`         | `"”`         | true
  straight_single | "'"         | "'’"         | true
}

// The bracket or quote that this text ends by opening, and all that's before that. A straight quote
// with a space after it closes a quotation.
fn opening(text: Str) -> (Pair, Str)? {
  trimmed = without_last(text, sign => is_space(sign) or is_line_break(sign))
  pair = try Pair.all.first_where(
    it => (if it.is_straight { text } else { trimmed }).ends_with(it.opener)
  )
  (pair, trimmed[..trimmed.size - pair.opener.size])
}

fn without_first(text: Str, goes: fn(Char) -> Bool) -> Str {
  unicode.split_prefix_where(text, goes).1
}

fn without_last(text: Str, goes: fn(Char) -> Bool) -> Str {
  unicode.split_suffix_where(text, goes).0
}

// A comma, a stop or a space.
fn is_trailing(sign: Char) -> Bool {
  sign is ',' | ';' | ':' or ends_sentence(sign) or is_space(sign)
}

fn is_space(sign: Char) -> Bool { sign == '\t' or unicode.category(sign) is :space_separator }

fn ends_sentence(sign: Char) -> Bool { sign is '.' | '!' | '?' | '…' }

fn is_line_break(sign: Char) -> Bool { sign is '\n' | '\r' | '\u{2028}' | '\u{2029}' }

fn is_punctuation(sign: Char) -> Bool { unicode.category(sign).label.starts_with("P") }
