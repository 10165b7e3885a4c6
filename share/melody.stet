// Yoruba is taught by singing its three tones as do, re and mi.
import unicode
import ./marks { Mark }

pub table Tone | note: Str {
  low          | "do"
  mid          | "re"
  high         | "mi"
}

pub data Syllable { text: Text, tone: Tone }

// A syllable ends with a vowel, or with an "n" or "m" that is sung by itself.
pub fn syllables(word: Str) -> List<Syllable> {
  var letters = List<Text>()
  for letter in unicode.graphemes(word) { letters.push(letter) }

  var found = List<Syllable>(), start = ""
  for at, letter in letters {
    is_before_vowel = letters.get(at + 1) is some(next) and is_vowel(next)
    if letter == "n" and start.is_empty() and not is_before_vowel and not found.is_empty() {
      found[found.size - 1].text.add(letter)  // This only makes the vowel before it nasal.
    } else if is_vowel(letter) or tone_of(letter) != :mid {
      found.push(Syllable { text: start + letter, tone: tone_of(letter) })
      start = ""
    } else {
      start.add(letter)
    }
  }

  if not found.is_empty() { found[found.size - 1].text.add(start) }
  found
}

fn is_vowel(letter: Str) -> Bool {
  unicode.nfd(unicode.lower(letter)).bytes.first() is some('a' | 'e' | 'i' | 'o' | 'u')
}

fn tone_of(letter: Str) -> Tone {
  signs = unicode.nfd(letter).chars.list()
  if signs.has(Mark.low_tone.sign) { return :low }
  if signs.has(Mark.high_tone.sign) { :high } else { :mid }
}
