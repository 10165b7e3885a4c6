// These tests break each rule on purpose. The mutations never do, so nothing else would notice if
// one were weakened.
import server/private_rows { Private }
import server/saved_state
import ../share/changes { at }
import ../share/parts { Part }
import ./ruling { Ruling }
import ./roles { Role }
import ./state { Message, Person, Request, Usual, Version, empty_state }

// Dan is learning, and his message 1 has a version from Bisi, a ruling from Mama and one opened
// correction. Mal is waiting to be let in.
fn family() -> State {
  var db = empty_state()
  set_part(edit db, "dan", :learner)
  set_part(edit db, "bisi", :relative)
  set_part(edit db, "mama", :elder)
  set_part(edit db, "mal", :waiting)
  db.messages.insert("1", message_by("dan"))
  put_version(edit db, "1", "bisi")
  put_ruling(edit db, 3)
  put_lesson(edit db, ["lọ"])
  db
}

fn set_part(edit db: State, id: Str, part: Part) {
  db.people.put(id, Person { name: "Someone", part })
}

fn message_by(author_id: Str) -> Message {
  Message { author_id, text: "Mo lo oja", sent_at: Moment.epoch(), is_practice: author_id == "dan" }
}

fn put_version(edit db: State, message_id: Str, relative_id: Str, owner: Str? = none) {
  version = Version("Mo lo oja", "Mo lo oja {db.versions.size()}")
  db.versions.put((message_id, relative_id), Private(owner else relative_id, version))
}

fn put_ruling(edit db: State, spot: Size) {
  db.rulings.put(("1", spot), Private("mama", Ruling { spot, options: [], choice: none }))
}

// He asks for just what this saves.
fn put_lesson(edit db: State, opened: [Str], asked: Size = 0, owner: Str = "dan") {
  db.note_request(owner, :on_message("1", max(opened.size, asked)))
  changes = opened.map(words => at(1, words))
  db.lessons.put("1", Private(owner, Lesson { asked, opened: changes }))
}

// He asks for this number too.
fn put_usual(edit db: State, usual: Usual) {
  db.note_request("dan", :usual(usual))
  db.people.put("dan", Person { name: "Someone", part: :learner, usual })
}

fn delete_message(edit db: State) {
  db.messages.remove("1")
  db.versions.clear()
  db.rulings.clear()
  db.lessons.clear()
}

fn is_allowed(user_id: Str, role: Role = :member, make_edit: fn(edit State)) -> Bool {
  before = family()
  var after = copy before, tx = saved_state.fake_tx(user_id, Moment.epoch(), role.rank())
  make_edit(edit after)
  saved_state.run_rules(before, after, edit tx)
  tx.broken_rule is none
}

test "only an organizer gives out parts, or changes someone else" {
  expect is_allowed("new", db => set_part(edit db, "new", :waiting))
  expect is_allowed("dan", :organizer, db => set_part(edit db, "mal", :relative))
  expect not is_allowed(each("mal", "mama"), db => set_part(edit db, "mal", :relative))
  expect not is_allowed("bisi", db => set_part(edit db, "bisi", :elder))
  expect not is_allowed("mama", db => db.people.put("dan", Person { name: "Ò", part: :learner }))
}

test "the family send and delete only their own messages, and never edit one" {
  expect is_allowed("bisi", db => db.messages.put("2", message_by("bisi")))
  expect not is_allowed("mal", db => db.messages.put("2", message_by("mal")))
  expect not is_allowed("bisi", db => db.messages.put("2", message_by("mama")))
  expect is_allowed("dan", db => delete_message(edit db))
  expect not is_allowed("mama", :organizer, db => delete_message(edit db))
  posing = Message { ..message_by("bisi"), is_practice: true }
  expect not is_allowed("bisi", db => db.messages.put("2", posing))
  edited = Message { ..message_by("dan"), text: "Mo lọ" }
  expect not is_allowed("dan", db => db.messages.put("1", edited))
}

test "correcting never posts to the chat" {
  author = each("bisi", "mama", "dan")
  expect not is_allowed(author, db => {
    db.messages.put("2", message_by(author))
    match author {
      "bisi" => put_version(edit db, "1", "bisi")
      "mama" => put_ruling(edit db, 5)
      else => put_lesson(edit db, ["lọ", "sí"])
    }
  })
}

test "a relative retypes a learner's message in their own name" {
  expect is_allowed("mama", db => put_version(edit db, "1", "mama"))
  expect is_allowed("bisi", db => db.versions.remove(("1", "bisi")))
  for id in ["dan", "mal"] {
    expect not is_allowed(id, db => put_version(edit db, "1", id))
  }

  expect not is_allowed("mama", db => put_version(edit db, "1", "bisi"))
  expect not is_allowed("bisi", db => put_version(edit db, "1", "bisi again", owner: "bisi"))
  expect not is_allowed("bisi", db => put_version(edit db, "1", "bisi", owner: "dan"))
  expect not is_allowed(each("dan", "mama"), db => db.versions.remove(("1", "bisi")))
  expect not is_allowed("bisi", db => put_version(edit db, "2", "bisi"))
}

test "only an elder settles a word, and not in their own message" {
  expect is_allowed("mama", db => put_ruling(edit db, 5))
  expect not is_allowed(each("bisi", "dan"), :organizer, db => put_ruling(edit db, 5))
  expect not is_allowed(each("bisi", "dan"), db => db.rulings.clear())

  var before = family()
  set_part(edit before, "dan", :elder)
  var after = copy before
  put_ruling(edit after, 5)
  expect not only_elders_settle(before, after, saved_state.fake_tx("dan", Moment.epoch()))
}

test "a ruling is kept while versions come and go" {
  expect is_allowed("mama", db => db.rulings.clear())
  expect not is_allowed("mama", db => {
    put_version(edit db, "1", "mama")
    db.rulings.clear()
  })
}

test "only the learner chooses how many corrections he wants" {
  expect is_allowed("dan", db => put_usual(edit db, 5))
  expect not is_allowed("mama", :organizer, db => put_usual(edit db, 5))
}

test "his usual number changes only to the one that he sent" {
  sent: Request = each(Request.usual(4), :on_message("1", 5))
  expect not is_allowed("dan", db => {
    put_usual(edit db, 5)
    db.note_request("dan", sent)
  })

  eager = Person { name: "Someone", part: :learner, usual: 5 }
  expect not is_allowed("dan", db => db.people.put("dan", eager))
}

test "removing someone doesn't put their number back to the first one" {
  var before = family()
  put_usual(edit before, 0)
  var after = copy before
  after.people.remove("dan")
  expect not numbers_are_those_he_sent(before, after)
}

test "a lesson changes only within the number that he sent for that message" {
  // Each of these is within the number that's saved with it.
  sent: Request = each(Request.usual(2), :on_message("2", 3), :on_message("1", 1))
  (opened, asked): (List<Str>, Size) = each((["lọ"], 3), (["lọ", "sí"], 0))
  expect not is_allowed("dan", db => {
    put_lesson(edit db, opened, asked: asked)
    db.note_request("dan", sent)
  })
}

test "only the learner opens corrections, and never more than he asked for" {
  expect is_allowed("dan", db => put_lesson(edit db, ["lọ", "sí"]))
  expect is_allowed("dan", db => put_lesson(edit db, ["lọ", "sí", "ọjà"], asked: 3))
  expect not is_allowed("dan", db => put_lesson(edit db, ["lọ", "sí", "ọjà"]))
  expect not is_allowed("dan", db => put_lesson(edit db, ["sí"]))
  expect not is_allowed("dan", db => put_lesson(edit db, []))
  expect not is_allowed("dan", db => db.lessons.remove("1"))
  expect not is_allowed("dan", db => put_lesson(edit db, ["lọ"], owner: "mama"))
  expect not is_allowed("mama", db => put_lesson(edit db, ["lọ", "sí"], owner: each("dan", "mama")))
}

test "nothing about a message outlives it" {
  expect not is_allowed("dan", db => {
    delete_message(edit db)
    match each(1, 2, 3) {
      1 => db.versions = family().versions
      2 => db.rulings = family().rulings
      else => db.lessons = family().lessons
    }
  })
}
