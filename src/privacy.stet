// Proves that the shared chat can't show a correction, nor a relative's pane another's version.
// Nothing calls these.
import server/backend { User }
import server/private_rows { Private }
import ./chat
import ./state { State, Version }
import ./versions

type Outcome<T, E> = replied(T) | refused(E)

fn outcome<T, E>(query: fn() -> T fails E) -> Outcome<T, E> {
  :replied(query() catch refusal { return :refused(refusal) })
}

// Whoever reads the chat gets the same reply with any other versions, rulings and lessons.
pub fn chat_ignores_corrections(
  edit db: State,
  other: State,
  user: User,
  count: Size,
) -> ProofOnly<Bool> fails nothing {
  claim result

  before = outcome(() => chat.latest(user, db, count))
  db.versions = copy other.versions
  db.rulings = copy other.rulings
  db.lessons = copy other.lessons
  after = outcome(() => chat.latest(user, db, count))
  proof_only(identical(before, after))
}

// A relative gets the same reply whether someone else adds, changes or takes back a version.
pub fn retyping_ignores_others(
  edit db: State,
  user: User,
  id: Text,
  key: (Text, Text),
  other: Private<Version>?,
) -> ProofOnly<Bool> fails nothing {
  claim result

  if key.1 == user.id { return proof_only(true) }
  before = outcome(() => versions.retyping(user, db, id))
  if other is some(version) { db.versions.put(key, version) } else { db.versions.remove(key) }
  after = outcome(() => versions.retyping(user, db, id))
  proof_only(identical(before, after))
}
