// Other files can't build a State, since one of its tables is private.
pub fn empty_state() -> State { State {} }

// It's ticked if the change is unmarked.
pub fn version_with(change: Change) -> Version {
  Version { text: "…", changes: [change], leaves_marks: change.needs_marks }
}
