// The marks that Yoruba puts on its letters, which most keyboards can't type.
import unicode
import unicode/forms

// `sign` is the combining character, and `letters` are those that can carry it.
pub table Mark | sign: Char | letters: Str | label: Str  | sample: Str {
  low_tone     | '\u{300}'  | "aeioumn"    | "Low tone"  | "à"
  high_tone    | '\u{301}'  | "aeioumn"    | "High tone" | "á"
  underdot     | '\u{323}'  | "eos"        | "Underdot"  | "ẹ"
}

pub const short_line: Char = '\u{329}'  // Some keyboards write the underdot as this.

// Puts the mark on the last letter of the last word that can carry it, or takes it off if it's
// there already.
pub fn toggle(text: Str, mark: Mark) -> Text {
  var letters = List<Text>()
  for letter in unicode.graphemes(text) { letters.push(letter) }

  for at in reverse 0..letters.size {
    signs = unicode.nfd(letters[at]).chars
      .list()
      .map(sign => if sign == short_line { Mark.underdot.sign } else { sign })
    if not unicode.is_letter(signs[0]) { break }
    if mark.letters.chars.any(letter => letter == unicode.lower_char(signs[0])) {
      letters[at] = toggle_on_letter(signs, mark)
      break
    }
  }

  letters.join("")
}

fn toggle_on_letter(signs: [Char], mark: Mark) -> Text {
  var letter = ""
  for sign in signs {
    // A letter has one tone, so a new one takes the place of the old.
    is_replaced = sign == mark.sign or (is_tone(sign) and is_tone(mark.sign))
    if not is_replaced { letter.push_char(sign) }
  }

  if not signs.has(mark.sign) { letter.push_char(mark.sign) }
  unicode.nfc(letter)
}

pub fn is_tone(sign: Char) -> Bool { sign == Mark.low_tone.sign or sign == Mark.high_tone.sign }
fn is_mark(sign: Char) -> Bool { is_tone(sign) or sign == Mark.underdot.sign }

// The same words with no tone marks or underdots. They have to be keys, which have no short lines.
pub fn set_aside(keys: Str) -> Text {
  var bare = ""
  for sign in bare_signs(keys) { bare.push_char(sign) }
  unicode.nfc(bare)
}

pub fn are_same_but_for_marks(keys: Str, others: Str) -> Bool {
  claim result == (bare_signs_spec(keys) == bare_signs_spec(others))

  bare_signs(keys) == bare_signs(others)
}

fn bare_signs(keys: Str) -> List<Char> {
  claim result.map(sign => Int(sign)) == bare_signs_spec(keys)

  proof forms.form_matches_spec(:nfd, keys)
  unicode.nfd(keys).chars.list().filter(sign => not is_mark(sign))
}

// All of a text's signs but the grave accent, the acute accent and the dot below.
pub spec fn bare_signs_spec(text: Str) -> [Int] {
  opaque

  forms.normalize_spec(:nfd, utf8_chars(text))
    .filter(sign => sign != 0x300 and sign != 0x301 and sign != 0x323)
}
