// The lemmas for words.stet's claims.
part of words

// The build works this out, since a proof can't look in Unicode's tables.
const marks_attach: Bool = unicode.is_word_char(Mark.low_tone.sign)
  and unicode.is_word_char(Mark.high_tone.sign)
  and unicode.is_word_char(Mark.underdot.sign)

proof fn yoruba_is_tidy(word: Str) {
  require is_yoruba(word)

  claim forms.normalize_spec(:nfd, signs_of(word).flat_map(tidied)) == signs_of(word)

  prove signs_of(word).flat_map(tidied) == signs_of(word)

  forms.form_matches_spec(:nfd, unicode.lower(word))
  forms.form_is_idempotent(:nfd, unicode.lower(word))
}
