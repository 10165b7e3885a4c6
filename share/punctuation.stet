// The punctuation between words. It's never a change, but it says where one belongs.
import unicode
import ./words
import ./words { Reading }

// A `stop` ends a sentence or a line, and a `pause` is any other punctuation.
pub type Break = unbroken | pause | stop

// What's before each of a text's real words, and then its end. Only what parts two words counts.
pub fn breaks(text: Str, reading: Reading) -> List<Break> {
  real = words.split(text, reading).filter(word => not word.key.is_empty())
  List.filled_by(real.size + 1, at => {
    if 0 < at < real.size { break_in(text[real[at - 1].end..real[at].start]) } else { :unbroken }
  })
}

// The strongest break in each place, among texts that have the same words.
pub fn pooled(text: Str, alike: [Text], reading: Reading) -> List<Break> {
  var strongest = breaks(text, reading)
  for other in alike {
    for at, found in breaks(other, reading) {
      if Int(found) > Int(strongest[at]) { strongest[at] = found }
    }
  }

  strongest
}

pub fn break_in(between: Str) -> Break {
  if between.chars.any(sign => ends_sentence(sign) or is_line_break(sign)) { return :stop }
  if between.chars.any(is_punctuation) { :pause } else { :unbroken }
}

// How strongly these two suggest that they're the same place in the two texts, from 0 to 2.
pub table agreement(one: Break, other: Break) -> Int {
  :stop  | :stop  => 2
  :pause | :pause => 2
  :stop  | :pause => 1
  :pause | :stop  => 1
  _      | _      => 0
}

fn ends_sentence(sign: Char) -> Bool { sign is '.' | '!' | '?' | '…' }

fn is_line_break(sign: Char) -> Bool { sign is '\n' | '\r' | '\u{2028}' | '\u{2029}' }

fn is_punctuation(sign: Char) -> Bool { unicode.category(sign).label.starts_with("P") }
