// Other files can't build a State, since one of its tables is private.
pub fn empty_state() -> State { State {} }

// A message that Dan, the learner, has written.
pub fn practice_message(text: Str, reading: Reading = :revised) -> Message {
  Message {
    author_id: "dan",
    text: MessageText.of(text) else panic("it has words"),
    sent_at: Moment.epoch(),
    is_practice: true,
    reading,
  }
}

// A version as this release would save it.
pub fn version_of(message: Str, text: Str, leaves_marks: Bool = false) -> Version {
  Version(message, VersionText.of(text) else panic("it has words"), leaves_marks: leaves_marks)
}

// A version as some release saved it, whatever this one would find in it.
pub fn saved_with(text: VersionText, changes: List<Change>, leaves_marks: Bool = false) -> Version {
  Version { text, changes, leaves_marks }
}
