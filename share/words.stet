// Finds the words in a message, and says when two of them are the same word.
import unicode

// `start` and `end` are positions in the message. Two words are the same if their keys are equal.
pub data Word { start: Size, end: Size, key: Text }

// Punctuation and emoji belong to no word, apart from a hyphen or an apostrophe inside one.
pub fn split(text: Str) -> List<Word> {
  var words = List<Word>(), start: Size? = none, end: Size = 0
  for (at, sign) in unicode.char_indices(text + " ") {
    is_letter = unicode.is_letter(sign) or unicode.is_digit(sign)
    from = start else {
      if is_letter { (start, end) = (at, at + "{sign}".size) }
      continue
    }

    is_attached = unicode.is_word_char(sign) or unicode.is_default_ignorable(sign)
    if is_letter or (at == end and is_attached) {
      end = at + "{sign}".size
    } else if at != end or not is_joiner(sign) {
      words.push(Word { start: from, end, key: key_of(text[from..end]) })
      start = none
    }
  }

  words
}

fn is_joiner(sign: Char) -> Bool { sign is '-' | '\'' | '’' }

// A key keeps every tone mark and underdot. It leaves out capitals, and the differences between
// keyboards, which may send ẹ́ as any of several sequences.
pub fn key_of(word: Str) -> Text {
  var key = ""
  for sign in unicode.nfd(unicode.lower(word)).chars {
    match sign {
      '\u{329}' => key.push_char('\u{323}')  // Some keyboards write the underdot as a short line.
      '’' | 'ʼ' => key.push('\'')
      else => if not unicode.is_default_ignorable(sign) { key.push_char(sign) }
    }
  }

  unicode.nfc(key)
}

// A word's letters without their marks. Like an outline, this only helps to line two versions up,
// and never decides that two words are the same.
pub fn bare_letters(key: Str) -> Text {
  var letters = ""
  for sign in unicode.nfd(key).chars {
    if unicode.is_letter(sign) or unicode.is_digit(sign) { letters.push_char(sign) }
  }

  letters
}

// A word's bare letters, with doubled ones written once.
pub fn outline(key: Str) -> Text {
  var letters = ""
  for sign in bare_letters(key).chars {
    if not letters.ends_with("{sign}") { letters.push_char(sign) }
  }

  letters
}
