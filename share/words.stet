// Finds the words in a message, and says when two of them are the same word.
import unicode

// `start` and `end` are positions in the message. Two words are the same if their keys are equal.
//
// A few emoji, an apostrophe and some invisible signs are letters or digits to Unicode. A "word" of
// only those has an empty key. It keeps its place, since saved changes find a word by counting.
pub data Word { start: Size, end: Size, key: Text }

// Punctuation and emoji belong to no word, apart from a hyphen or an apostrophe inside one.
pub fn split(text: Str) -> List<Word> {
  var words = List<Word>(), start: Size? = none, end: Size = 0
  for (at, sign) in unicode.char_indices(text + " ") {
    is_letter = unicode.is_letter(sign) or unicode.is_digit(sign)
    from = start else {
      if is_letter { (start, end) = (at, at + "{sign}".size) }
      continue
    }

    is_attached = unicode.is_word_char(sign) or unicode.is_default_ignorable(sign)
    if is_letter or (at == end and is_attached) {
      end = at + "{sign}".size
    } else if at != end or not is_joiner(sign) {
      words.push(Word { start: from, end, key: key_of(without_symbols(text[from..end])) })
      start = none
    }
  }

  words
}

pub fn keys_by_place(text: Str) -> List<Text> { split(text).map(word => word.key) }

// The words of a text, without those that only look like one.
pub fn keys(text: Str) -> List<Text> { keys_by_place(text).filter(key => not key.is_empty()) }

const keycap = '\u{20e3}'  // This makes an emoji of the digit before it.

fn without_symbols(word: Str) -> Text {
  if not word.chars.any(sign => sign == keycap or sign is 'ℹ' | 'ʼ') { return word }

  var kept = ""
  for letter in unicode.graphemes(word) {
    if not letter.chars.any(sign => sign == keycap or sign == 'ℹ') { kept.add(letter) }
  }

  unicode.trim_where(kept, sign => sign == 'ʼ')
}

fn is_joiner(sign: Char) -> Bool { sign is '-' | '\'' | '’' }

// A key keeps every tone mark and underdot. It leaves out capitals, and the differences between
// keyboards, which may send ẹ́ as any of several sequences.
pub fn key_of(word: Str) -> Text {
  var key = ""
  for sign in unicode.nfd(unicode.lower(word)).chars {
    match sign {
      '\u{329}' => key.push_char('\u{323}')  // Some keyboards write the underdot as a short line.
      '’' | 'ʼ' => key.push('\'')
      else => if not unicode.is_default_ignorable(sign) { key.push_char(sign) }
    }
  }

  unicode.nfc(key)
}

// A word's letters without their marks. Like an outline, this only helps to line two versions up,
// and never decides that two words are the same.
pub fn bare_letters(key: Str) -> Text {
  var letters = ""
  for sign in unicode.nfd(key).chars {
    if unicode.is_letter(sign) or unicode.is_digit(sign) { letters.push_char(sign) }
  }

  letters
}

// A word's bare letters, with doubled ones written once.
pub fn outline(key: Str) -> Text {
  var letters = ""
  for sign in bare_letters(key).chars {
    if not letters.ends_with("{sign}") { letters.push_char(sign) }
  }

  letters
}
