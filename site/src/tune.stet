// Draws a word's tones as notes, so that the learner can hear a correction as well as read it.
import ../../share/melody

pub view Tune(words: Str) {
  live syllables = words.split(' ').list().flat_map(word => melody.syllables(word))
  live notes = @syllables.map(syllable => Text(syllable.tone.note)).join(" ")

  // A word with no tone marks may just have been typed without them, so it isn't sung as level.
  if @syllables.any(syllable => syllable.tone != :mid) {
    <div class="tune" role="img" aria-label="Sing it as {@notes}">
      for i, syllable in @syllables key i {
        <span class={syllable.tone.name}>
          <b lang="yo">{syllable.text}</b>
          <small>{syllable.tone.note}</small>
        </span>
      }
    </div>
  }
}
