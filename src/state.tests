// Other files can't build a State, since one of its tables is private.
pub fn empty_state() -> State { State {} }

// It's ticked if the change is unmarked.
pub fn version_with(change: Change) -> Version {
  Version { text: "…", changes: [change], leaves_marks: change.needs_marks }
}

// A version as some release saved it, whatever this one would find in it.
pub fn saved_with(text: VersionText, changes: List<Change>, leaves_marks: Bool = false) -> Version {
  Version { text, changes, leaves_marks }
}
