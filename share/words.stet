// Finds the words in a message, and says when two of them are the same word.
import unicode
import unicode/forms
import ./marks
import ./marks { Mark }

part proofs/words

// `start` and `end` are positions in the message. Two words are the same if their keys are equal.
//
// A few emoji, an apostrophe and some invisible signs are letters or digits to Unicode. A "word" of
// only those has an empty key. It keeps its place, since saved changes find a word by counting.
pub data Word { start: Size, end: Size, key: Text }

// Punctuation and emoji belong to no word, apart from a hyphen or an apostrophe inside one.
pub fn split(text: Str) -> List<Word> {
  claim every word in result { is_whole_word(word, text) }

  padded = text + " "
  var words = List<Word>(), start: Size? = none, end: Size = 0, next: Size = 0
  for sign in padded.chars {
    invariant padded.is_boundary(next) and _rest == padded[next..]
    invariant every word in words { is_whole_word(word, text) }
    invariant if start is some(from) {
      from <= end <= min(next, text.size)
        and text.is_boundary(from)
        and text.is_boundary(end)
        and (end == next or not starts_with_mark(text[end..]))
    }

    at = next
    next += "{sign}".size
    prove if at == text.size { sign == ' ' }
    prove if starts_with_mark(text[at..]) {
      any mark: Mark { sign == mark.sign }
    }

    is_letter = unicode.is_letter(sign) or unicode.is_digit(sign)
    from = start else {
      if is_letter { (start, end) = (at, next) }
      continue
    }

    is_attached = unicode.is_word_char(sign) or unicode.is_default_ignorable(sign)
    if is_letter or (at == end and is_attached) {
      end = next
    } else if at != end or not is_joiner(sign) {
      prove if at == end { not is_attached and marks_attach }
      prove not starts_with_mark(text[end..])
      words.push(Word { start: from, end, key: key_of(without_symbols(text[from..end])) })
      start = none
    }
  }

  words
}

// Its key is made from its own stretch of the text, and no mark is cut off the end of that.
spec fn is_whole_word(word: Word, text: Str) -> Bool {
  word.start <= word.end <= text.size
    and text.is_boundary(word.start)
    and text.is_boundary(word.end)
    and word.key == key_of(without_symbols(text[word.start..word.end]))
    and not starts_with_mark(text[word.end..])
}

spec fn starts_with_mark(text: [u8]) -> Bool {
  any mark: Mark { utf8_chars(text).first() == Int(mark.sign) }
}

pub fn keys_by_place(text: Str) -> List<Text> { split(text).map(word => word.key) }

// The words of a text, without those that only look like one.
pub fn keys(text: Str) -> List<Text> { keys_by_place(text).filter(key => not key.is_empty()) }

const keycap = '\u{20e3}'  // This makes an emoji of the digit before it.

fn without_symbols(word: Str) -> Text {
  claim if every sign in word.chars { sign != keycap and sign is not 'ℹ' | 'ʼ' } { result == word }

  if not word.chars.any(sign => sign == keycap or sign is 'ℹ' | 'ʼ') { return word }

  var kept = ""
  for letter in unicode.graphemes(word) {
    if not letter.chars.any(sign => sign == keycap or sign == 'ℹ') { kept.add(letter) }
  }

  unicode.trim_where(kept, sign => sign == 'ʼ')
}

fn is_joiner(sign: Char) -> Bool { sign is '-' | '\'' | '’' }

// A key keeps every tone mark and underdot. It leaves out capitals, and the differences between
// keyboards, which may send ẹ́ as any of several sequences.
pub fn key_of(word: Str) -> Text {
  claim forms.are_equivalent(:nfd, utf8_chars(result), signs_of(word).flat_map(tidied))
  claim forms.normalize_spec(:nfc, utf8_chars(result)) == utf8_chars(result)

  var key = ""
  for sign in unicode.nfd(unicode.lower(word)).chars {
    invariant utf8_chars(key) + utf8_chars(_rest).flat_map(tidied)
      == signs_of(word).flat_map(tidied)

    match sign {
      marks.short_line => key.push_char(Mark.underdot.sign)
      '’' | 'ʼ' => key.push('\'')
      else => if not unicode.is_default_ignorable(sign) { key.push_char(sign) }
    }
  }

  composed = unicode.nfc(key)
  proof forms.form_matches_spec(:nfc, key)
  proof forms.form_is_idempotent(:nfc, key)
  proof forms.same_form_iff_equivalent(:nfc, composed, key)
  composed
}

// A word's small letters, each followed by its marks.
pub spec fn signs_of(word: Str) -> [Int] { utf8_chars(unicode.nfd(unicode.lower(word))) }

// What a key has for each of those.
spec fn tidied(sign: Int) -> List<Int> {
  if sign == 0x329 { return [0x323] }
  if sign == 0x2019 or sign == 0x2bc { return [0x27] }
  if unicode.is_default_ignorable_spec(sign) { [] } else { [sign] }
}

// Two words have the same key just when they have the same letters with the same marks.
pub proof fn keys_follow_spelling(a: Str, b: Str) {
  claim (key_of(a) == key_of(b))
    == forms.are_equivalent(:nfd, signs_of(a).flat_map(tidied), signs_of(b).flat_map(tidied))

  utf8_back(key_of(a), key_of(b))
}

// The same for Yoruba's own letters and marks, with no need to trust `tidied`.
pub proof fn a_mark_makes_a_different_word(a: Str, b: Str) {
  require is_yoruba(a), is_yoruba(b)

  claim (key_of(a) == key_of(b)) == (signs_of(a) == signs_of(b))

  yoruba_is_tidy(a)
  yoruba_is_tidy(b)
  keys_follow_spelling(a, b)
}

spec fn is_yoruba(word: Str) -> Bool {
  every sign in signs_of(word) {
    'a' <= sign <= 'z' or sign == '-' or sign == '\'' or any mark: Mark { sign == Int(mark.sign) }
  }
}

// Two words have the same key if they differ only in which hyphen or apostrophe was typed.
pub proof fn any_hyphen_or_apostrophe_will_do(a: Str, b: Str) {
  require signs_of(a).map(in_ascii) == signs_of(b).map(in_ascii)

  claim key_of(a) == key_of(b)

  keys_follow_spelling(a, b)
}

spec fn in_ascii(sign: Int) -> Int {
  if sign == '\u{2010}' or sign == '\u{2011}' { return '-' }
  if sign == '‘' or sign == '’' or sign == 'ʼ' { '\'' } else { sign }
}

// A word's letters without their marks. Like an outline, this only helps to line two versions up,
// and never decides that two words are the same.
pub fn bare_letters(key: Str) -> Text {
  var letters = ""
  for sign in unicode.nfd(key).chars {
    if unicode.is_letter(sign) or unicode.is_digit(sign) { letters.push_char(sign) }
  }

  letters
}

// A word's bare letters, with doubled ones written once.
pub fn outline(key: Str) -> Text {
  var letters = ""
  for sign in bare_letters(key).chars {
    if not letters.ends_with("{sign}") { letters.push_char(sign) }
  }

  letters
}
