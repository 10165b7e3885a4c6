// Finds the words in a message, and says when two of them are the same word.
import unicode
import unicode/forms
import ./marks
import ./marks { Mark }

part proofs/words

// A way to cut a text into words. Saved changes find a word by counting, so a message and its
// versions are always read in the way that was in use when he sent it.
//
// The original one cuts a word at U+2010, U+2011, "‘" or an invisible sign after a hyphen. It also
// takes "ʼ", a few emoji and some invisible signs for letters, as Unicode does. A "word" of only
// those has an empty key, and keeps its place.
pub type Reading = original | revised

// `start` and `end` are positions in the message. Two words are the same if their keys are equal.
pub data Word { start: Size, end: Size, key: Text }

pub fn Word.text_in(self, message: Str) -> Str {
  from message

  message[@start..@end]
}

// Punctuation and emoji belong to no word, apart from a hyphen or an apostrophe inside one.
pub fn split(text: Str, reading: Reading = :revised) -> List<Word> {
  claim every word in result { is_whole_word(word, text) }
  claim are_spaced_out(result)

  padded = text + " "
  var words = List<Word>(), start: Size? = none, end: Size = 0, next: Size = 0
  for sign in padded.chars {
    invariant padded.is_boundary(next) and _rest == padded[next..]
    invariant every word in words { is_whole_word(word, text) }
    invariant are_spaced_out(words)
      and if words.last() is some(last) { last.end < (start else next) }
    invariant if start is some(from) {
      from < end <= min(next, text.size)
        and text.is_boundary(from)
        and text.is_boundary(end)
        and (end == next or not starts_with_mark(text[end..]))
    }

    at = next
    next += "{sign}".size
    prove if at == text.size { sign == ' ' }
    prove if starts_with_mark(text[at..]) {
      any mark: Mark { sign == mark.sign }
    }

    role = role_of(sign, padded[next..], reading)
    from = start else {
      if role is :letter { (start, end) = (at, next) }
      continue
    }

    match role {
      :letter => end = next
      :attached | :invisible if at == end => end = next
      :joiner if at == end => {}
      :invisible => {}
      else => {
        prove not starts_with_mark(text[end..])
        words.push(Word { start: from, end, key: key_of(without_symbols(text[from..end])) })
        start = none
      }
    }
  }

  words
}

// A sign that's `attached` belongs to the letter before it, and a `joiner` needs one on each side.
type Role = letter | attached | invisible | joiner | parting

fn role_of(sign: Char, following: Str, reading: Reading) -> Role {
  claim every mark: Mark {
    if sign == mark.sign { result is :letter | :attached | :invisible }
  }

  prove marks_attach
  if reading is :revised {
    if sign is '\u{2010}' | '\u{2011}' | '‘' | 'ʼ' { return :joiner }
    if unicode.is_default_ignorable(sign) { return :invisible }
    if is_symbol(sign) or (sign.is_digit() and starts_with_keycap(following)) { return :parting }
  }

  if unicode.is_letter(sign) or unicode.is_digit(sign) { return :letter }
  if unicode.is_word_char(sign) or unicode.is_default_ignorable(sign) { return :attached }
  if sign is '-' | '\'' | '’' { :joiner } else { :parting }
}

// Its key is made from its own stretch of the text, and no mark is cut off the end of that.
pub spec fn is_whole_word(word: Word, text: Str) -> Bool {
  word.start <= word.end <= text.size
    and text.is_boundary(word.start)
    and text.is_boundary(word.end)
    and word.key == key_of(without_symbols(text[word.start..word.end]))
    and not starts_with_mark(text[word.end..])
}

// No word is empty, and there's something between each and the next.
pub spec fn are_spaced_out(words: [Word]) -> Bool {
  every at, word in words {
    word.start < word.end and (at == 0 or words[at - 1].end < word.start)
  }
}

spec fn starts_with_mark(text: [u8]) -> Bool {
  any mark: Mark { utf8_chars(text).first() == Int(mark.sign) }
}

pub fn keys_by_place(text: Str, reading: Reading = :revised) -> List<Text> {
  split(text, reading).map(word => word.key)
}

// The words of a text, without those that only look like one.
pub fn keys(text: Str, reading: Reading = :revised) -> List<Text> {
  keys_by_place(text, reading).filter(key => not key.is_empty())
}

const keycap = '\u{20e3}'  // This makes an emoji of the digit before it.

// To Unicode, these parts of an emoji can be in a word.
fn is_symbol(sign: Char) -> Bool { sign == keycap or sign == 'ℹ' }

fn starts_with_keycap(text: Str) -> Bool {
  text.starts_with("\u{20e3}") or text.starts_with("\u{fe0f}\u{20e3}")
}

// Put together, these two would make an emoji of the word's last digit.
pub fn makes_keycap(word: Str, following: Str) -> Bool {
  last = (word.strip_suffix("\u{fe0f}") else word).bytes.last() else return false
  last.is_digit() and starts_with_keycap(following)
}

// Only the original reading leaves anything for this to take out.
fn without_symbols(word: Str) -> Text {
  claim if every sign in word.chars { sign != keycap and sign is not 'ℹ' | 'ʼ' } { result == word }

  if not word.chars.any(sign => sign == keycap or sign is 'ℹ' | 'ʼ') { return word }

  var kept = ""
  for letter in unicode.graphemes(word) {
    if not letter.chars.any(is_symbol) { kept.add(letter) }
  }

  unicode.trim_where(kept, sign => sign == 'ʼ')
}

// A key keeps every tone mark and underdot. It leaves out capitals, and the differences between
// keyboards, which may send ẹ́ as any of several sequences.
pub fn key_of(word: Str) -> Text {
  claim forms.are_equivalent(:nfd, utf8_chars(result), signs_of(word).flat_map(tidied))
  claim forms.normalize_spec(:nfc, utf8_chars(result)) == utf8_chars(result)

  var key = ""
  for sign in unicode.nfd(unicode.lower(word)).chars {
    invariant utf8_chars(key) + utf8_chars(_rest).flat_map(tidied)
      == signs_of(word).flat_map(tidied)

    match sign {
      marks.short_line => key.push_char(Mark.underdot.sign)
      '\u{2010}' | '\u{2011}' => key.push('-')
      '‘' | '’' | 'ʼ' => key.push('\'')
      else => if not unicode.is_default_ignorable(sign) { key.push_char(sign) }
    }
  }

  composed = unicode.nfc(key)
  proof forms.form_matches_spec(:nfc, key)
  proof forms.form_is_idempotent(:nfc, key)
  proof forms.same_form_iff_equivalent(:nfc, composed, key)
  composed
}

// A word's small letters, each followed by its marks.
pub spec fn signs_of(word: Str) -> [Int] { utf8_chars(unicode.nfd(unicode.lower(word))) }

// What a key has for each of those.
spec fn tidied(sign: Int) -> List<Int> {
  if sign == 0x329 { return [0x323] }
  if sign == 0x2010 or sign == 0x2011 { return [0x2d] }
  if sign == 0x2018 or sign == 0x2019 or sign == 0x2bc { return [0x27] }
  if unicode.is_default_ignorable_spec(sign) { [] } else { [sign] }
}

// Two words have the same key just when they have the same letters with the same marks.
pub proof fn keys_follow_spelling(a: Str, b: Str) {
  claim (key_of(a) == key_of(b))
    == forms.are_equivalent(:nfd, signs_of(a).flat_map(tidied), signs_of(b).flat_map(tidied))

  utf8_back(key_of(a), key_of(b))
}

// The same for Yoruba's own letters and marks, with no need to trust `tidied`.
pub proof fn a_mark_makes_a_different_word(a: Str, b: Str) {
  require is_yoruba(a), is_yoruba(b)

  claim (key_of(a) == key_of(b)) == (signs_of(a) == signs_of(b))

  yoruba_is_tidy(a)
  yoruba_is_tidy(b)
  keys_follow_spelling(a, b)
}

spec fn is_yoruba(word: Str) -> Bool {
  every sign in signs_of(word) {
    'a' <= sign <= 'z' or sign == '-' or sign == '\'' or any mark: Mark { sign == Int(mark.sign) }
  }
}

// Two words have the same key if they differ only in which hyphen or apostrophe was typed.
pub proof fn any_hyphen_or_apostrophe_will_do(a: Str, b: Str) {
  require signs_of(a).map(in_ascii) == signs_of(b).map(in_ascii)

  claim key_of(a) == key_of(b)

  keys_follow_spelling(a, b)
}

spec fn in_ascii(sign: Int) -> Int {
  if sign == '\u{2010}' or sign == '\u{2011}' { return '-' }
  if sign == '‘' or sign == '’' or sign == 'ʼ' { '\'' } else { sign }
}

// A word's letters without their marks. Like an outline, this only helps to line two versions up,
// and never decides that two words are the same.
pub fn bare_letters(key: Str) -> Text {
  var letters = ""
  for sign in unicode.nfd(key).chars {
    if unicode.is_letter(sign) or unicode.is_digit(sign) { letters.push_char(sign) }
  }

  letters
}

// A word's bare letters, with doubled ones written once.
pub fn outline(key: Str) -> Text {
  var letters = ""
  for sign in bare_letters(key).chars {
    if not letters.ends_with("{sign}") { letters.push_char(sign) }
  }

  letters
}
