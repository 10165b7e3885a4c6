// What Yoruba does to its vowels when words are run together.
import ../words

// How many times in a row a word has its first letter, and its last.
pub data Ends { first: Size, last: Size }

// One word can stand for a run of words if it has this outline, and ends that are at least as long.
pub data Joining { outline: Text, least: Ends, loses_vowel: Bool }

pub fn Joining.gives(self, outline: Str, ends: Ends) -> Bool {
  outline == @outline and ends.first >= @least.first and ends.last >= @least.last
}

// This counts bytes, since it only matters for vowels.
pub fn ends_of(letters: [u8]) -> Ends {
  before_last = letters.find_last_where(letter => letter != letters.last()) else -1
  Ends {
    first: letters.find_where(letter => letter != letters.first()) else letters.size,
    last: letters.size - 1 - before_last,
  }
}

// The ways to run the first `count` of these words together.
pub fn run_together(letters: [Text], outlines: [Text], count: Size) -> List<Joining> {
  if outlines.size < count { return [] }

  run = outlines[..count]
  (whole, ends) = (words.outline(run.join("")), ends_of(letters[..count].join("")))
  shorter = [run[1..], run[..count - 1]].map(rest => words.outline(rest.join("")))
  var joinings = elided(run)
    .filter(outline => not shorter.has(outline))
    .map(outline => Joining { outline, least: Ends { first: 0, last: 0 }, loses_vowel: true })

  // If the run has the same outline without its first or last word, that word has been added, like
  // the "o" when "odabo" becomes "ó dàbọ̀ o". But a vowel hasn't if he typed it, as in "ekaaroo".
  var least = Ends { first: 0, last: 0 }
  if whole == shorter[0] {
    if not is_one_vowel(run[0]) { return joinings }
    least.first = ends.first
  }

  if whole == shorter[1] {
    if not is_one_vowel(run[count - 1]) { return joinings }
    least.last = ends.last
  }

  joinings.push(Joining { outline: whole, least, loses_vowel: false })
  joinings
}

// Yoruba often drops one of the vowels where two words meet, so "sí ọjà" is also "sọ́jà", and "ní"
// may turn into "l". This returns the outlines that can give.
fn elided(outlines: [Text]) -> List<Text> {
  [first, second] = outlines else return []

  var joined = List<Text>()
  if first.bytes.last() is some(letter) and is_vowel(letter) {
    joined.push(first[..first.size - 1] + second)
  }

  if second.bytes.first() is some(letter) and is_vowel(letter) { joined.push(first + second[1..]) }
  if first == "ni" { joined.push("l{second}") }
  joined.map(letters => words.outline(letters))
}

fn is_one_vowel(outline: Str) -> Bool { outline.bytes is [letter] and is_vowel(letter) }

fn is_vowel(letter: u8) -> Bool { letter is 'a' | 'e' | 'i' | 'o' | 'u' }
