// These tests break each rule on purpose. The mutations never do, so nothing else would notice if
// one were weakened.
import server/saved_state
import ../share/parts { Part }
import ./roles { Role }
import ./state { Message, Person }

// Dan is learning, and has written message 1. Mal is waiting to be let in.
fn family() -> State {
  var db = State {}
  set_part(edit db, "dan", :learner)
  set_part(edit db, "bisi", :relative)
  set_part(edit db, "mama", :elder)
  set_part(edit db, "mal", :waiting)
  db.messages.insert("1", message_by("dan"))
  db
}

fn set_part(edit db: State, id: Str, part: Part) {
  db.people.put(id, Person { name: "Someone", part })
}

fn message_by(author_id: Str) -> Message {
  Message { author_id, text: "Mo lo oja", sent_at: Moment.epoch() }
}

fn is_allowed(user_id: Str, role: Role = :member, make_edit: fn(edit State)) -> Bool {
  before = family()
  var after = copy before, tx = saved_state.fake_tx(user_id, Moment.epoch(), role.rank())
  make_edit(edit after)
  saved_state.run_rules(before, after, edit tx)
  tx.broken_rule is none
}

test "only an organizer gives out parts, or changes someone else" {
  expect is_allowed("new", db => set_part(edit db, "new", :waiting))
  expect is_allowed("dan", :organizer, db => set_part(edit db, "mal", :relative))
  expect not is_allowed(each("mal", "mama"), db => set_part(edit db, "mal", :relative))
  expect not is_allowed("bisi", db => set_part(edit db, "bisi", :elder))
  expect not is_allowed("mama", db => db.people.put("dan", Person { name: "Ò", part: :learner }))
}

test "the family send and delete only their own messages, and never edit one" {
  expect is_allowed("bisi", db => db.messages.put("2", message_by("bisi")))
  expect not is_allowed("mal", db => db.messages.put("2", message_by("mal")))
  expect not is_allowed("bisi", db => db.messages.put("2", message_by("mama")))
  expect is_allowed("dan", db => db.messages.remove("1"))
  expect not is_allowed("mama", :organizer, db => db.messages.remove("1"))
  edited = Message { ..message_by("dan"), text: "Mo lọ" }
  expect not is_allowed("dan", db => db.messages.put("1", edited))
}
