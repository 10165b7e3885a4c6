// Proves that the shared chat can't show a correction. Nothing calls this.
import server/backend { User }
import ./chat
import ./state { State }

type Outcome<T, E> = replied(T) | refused(E)

fn outcome<T, E>(query: fn() -> T fails E) -> Outcome<T, E> {
  :replied(query() catch refusal { return :refused(refusal) })
}

// Whoever reads the chat gets the same reply with any other versions, rulings and lessons.
pub fn chat_ignores_corrections(
  edit db: State,
  other: State,
  user: User,
  count: Size,
) -> ProofOnly<Bool> fails nothing {
  claim result

  before = outcome(() => chat.latest(user, db, count))
  db.versions = copy other.versions
  db.rulings = copy other.rulings
  db.lessons = copy other.lessons
  after = outcome(() => chat.latest(user, db, count))
  proof_only(identical(before, after))
}
