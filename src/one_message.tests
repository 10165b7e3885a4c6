// A State with one message, for tests that call the exports with no server or page. That's quick
// enough for generated inputs, and lets a test save what an earlier release would have.
import calls { Edit }
import server/backend { fake_user }
import server/private_rows { Private }
import ../share/words { Reading }
import ./corrections
import ./corrections { Practice }
import ./state { Person, State, Version, VersionText, empty_state, practice_message }
import ./versions
import ./versions { Answer }

// Dan has written this, and Mama is the elder.
pub fn with_message(message: Str, reading: Reading = :revised) -> State {
  var db = empty_state()
  db.people.put("dan", Person { name: "Dan", part: :learner })
  db.people.put("mama", Person { name: "Mama", part: :elder })
  db.messages.put("1", practice_message(message, reading))
  db
}

fn new_relative(edit db: State) -> Text {
  id = "{db.people.size()}"
  db.people.put(id, Person { name: "Someone", part: :relative })
  id
}

pub fn send(edit db: State, text: VersionText, leaves_marks: Bool = false) {
  (user, message) =
    (fake_user(new_relative(edit db)), db.messages.get("1")?.text else panic("it's there"))
  _ = versions.save(
    user,
    edit db,
    "1",
    Edit.of(Answer { text: message }, Answer { text, leaves_marks }),
  )
}

pub fn keep_from_earlier_release(edit db: State, version: Version) {
  id = new_relative(edit db)
  db.versions.put(("1", id), Private(id, version))
}

// Dan's pane, once he has opened all his corrections.
pub fn all_opened(edit db: State) -> Practice {
  corrections.open(fake_user("dan"), edit db, "1", 99)
  corrections.of_message(fake_user("dan"), db, "1")
}

// What a generated text has after a word.
pub table Sign | text: Str {
  space        | " "
  comma        | ", "
  stop         | ". "
  line         | "\n"
  bracket      | " ("
  emoji        | " 🎉 "
}

pub fn Sign.is_punctuation(self) -> Bool { self is not :space | :emoji }
