// A relative's own version of one of the learner's messages.
import calls { Edit, Seen }
import server/backend { User }
import server/private_rows { Private }
import ../share/unmarked
import ../share/words
import ../share/words { Reading }
import ./access
import ./state { State, Version }

pub type VersionText = state.VersionText

// What a relative sends.
pub data Answer { text: VersionText, leaves_marks: Bool = false }

// `my_version` is none until the relative has sent one. `last_left_marks` is how they last sent the
// box, on any message.
pub data Retyping {
  key id: Text,
  learner: Text,
  message: Text,
  reading: Reading,
  my_version: Answer?,
  last_left_marks: Bool,
}

export query retyping(user: User, db: State, id: Text) -> Retyping {
  viewer = access.viewer(db, user)
  message = access.message_to_retype(db, viewer, id)
  Retyping {
    id,
    learner: access.name_of(db, viewer, message.author_id),
    message: message.text,
    reading: message.reading,
    my_version: access.own_version(db, viewer, id).map(version => answer_in(version)),
    last_left_marks: db.last_left_marks(viewer.id),
  }
}

fn answer_in(version: Version) -> Answer {
  Answer { text: version.text, leaves_marks: version.leaves_marks }
}

// A relative starts from the learner's own text, and sends that unchanged to say that it's right.
// Each version takes the place of their last, so that they count once.
export mutation save(user: User, edit db: State, id: Text, typed: Edit<Answer>) -> Answer {
  // It's saved as this relative's version of this message, with the changes from that message to
  // it.
  claim if succeeds {
    db.messages.row(id) is some(written)
      and access.saved_version(db, id, user.id) is some(saved)
      and answer_in(saved) == result
      and saved.changes
        == unmarked.changes_in(written.text, result.text, written.reading, result.leaves_marks)
  }

  // Its text and its box are those that were sent.
  claim if succeeds and db.messages.row(id) is some(written) {
    result == typed.over(own_answer(old db, user, id) else Answer { text: written.text })
  }

  claim if succeeds { db.last_left_marks(user.id) == result.leaves_marks }
  claim db.versions.differs_only_at(old db.versions, (id, user.id))

  viewer = access.viewer(db, user)
  message = access.message_to_retype(db, viewer, id)
  earlier = access.own_version(db, viewer, id).map(version => answer_in(version))
  Answer { text, leaves_marks } = typed.over(earlier else Answer { text: message.text })
  if words.keys(text, message.reading).is_empty() {
    fail calls.invalid("Type the whole message, as you would say it.")
  }

  version = Version(message.text, text, message.reading, leaves_marks: leaves_marks)
  db.versions.put((id, viewer.id), Private(viewer.id, version))
  _ = db.people.update(viewer.id, person => { person.leaves_marks = leaves_marks })
  Answer { text, leaves_marks }
}

spec fn own_answer(db: State, user: User, id: Str) -> Answer? {
  if db.versions.row((id, user.id))?.owner != user.id { return none }
  answer_in(try access.saved_version(db, id, user.id))
}

export mutation take_back(user: User, edit db: State, id: Text, seen: Seen<Answer?>) {
  claim if succeeds { db.versions.row((id, user.id))?.owner != user.id }

  viewer = access.viewer(db, user)
  version = access.own_version(db, viewer, id) else return
  seen.check_unchanged(answer_in(version))
  db.versions.remove((id, viewer.id))
}
