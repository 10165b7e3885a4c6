// Other files can't build a State, since one of its tables is private.
pub fn empty_state() -> State { State {} }
