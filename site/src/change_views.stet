// How a change is drawn, for the relative who makes it, the elder and the learner.
import icons { Icon }
import ../../share/sentence { Sentence }
import ../../share/wording
import ../../share/wording { Highlight, Wording }
import ../../share/words { Reading }

// A message as it was written, with some of its words and gaps highlighted.
pub view Quoted(message: Str, reading: Reading, highlights: List<Highlight>) {
  <blockquote lang="yo">
    for i, piece in wording.pieces(message, reading, highlights) key i {
      if not piece.is_marked {
        {piece.text}
      } else if piece.text.is_empty() {
        <mark class="gap">"‸"</mark>
      } else {
        <mark>{piece.text}</mark>
      }
    }
  </blockquote>
}

// A message with its corrections put in, and the new words highlighted.
pub view Corrected(sentence: Sentence) {
  <blockquote lang="yo">
    for phrase in sentence.phrases key (phrase.first, phrase.is_late) {
      {phrase.before}
      if phrase.is_new { <mark>{phrase.text}</mark> } else { {phrase.text} }
    }
    {sentence.ending}
  </blockquote>
}

pub view Rewording(change: Wording) {
  <span class="rewording">
    match change.kind {
      :added => {
        <small>"Add "</small>
        <b lang="yo">{change.now}</b>
        <small>" {change.place}"</small>
      }
      :removed => {
        <small>"Leave out "</small>
        <b lang="yo">{change.was}</b>
      }
      else => {
        <span class="was" lang="yo">{change.was}</span>
        <span class="sr-only">" becomes "</span>
        <Icon name={icons.arrow_right}/>
        <b lang="yo">{change.now}</b>
      }
    }
  </span>
}

pub view NeedsMarks() { <span class="badge warning">"Needs marks"</span> }

// A dot for each relative who answered, which is filled if they made the change.
pub view Votes(votes: Int, out_of: Int) {
  <span class="votes">
    <span class="dots" aria-hidden="true">
      for dot in 0..out_of { <i class.filled={dot < votes}></i> }
    </span>
    "{votes} of {out_of.with_noun("relative", "relatives")}"
  </span>
}
