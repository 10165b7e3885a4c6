// A relative's own version of one of the learner's messages.
import calls { Edit, Seen }
import server/backend { User }
import server/private_rows { Private }
import ../share/compare
import ../share/words
import ../share/words { Reading }
import ./access
import ./state { State, Version }

pub type VersionText = state.VersionText

// `my_version` is none until the relative has sent one.
pub data Retyping {
  key id: Text,
  learner: Text,
  message: Text,
  reading: Reading,
  my_version: VersionText?,
}

export query retyping(user: User, db: State, id: Text) -> Retyping {
  viewer = access.viewer(db, user)
  message = access.message_to_retype(db, viewer, id)
  Retyping {
    id,
    learner: access.name_of(db, viewer, message.author_id),
    message: message.text,
    reading: message.reading,
    my_version: access.own_version(db, viewer, id)?.text,
  }
}

// A relative starts from the learner's own text, and sends that unchanged to say that it's right.
// Each version takes the place of their last, so that they count once.
export mutation save(
  user: User,
  edit db: State,
  id: Text,
  typed: Edit<VersionText>,
) -> VersionText {
  // It's saved as this relative's version of this message, with the changes from that message to
  // it.
  claim if succeeds {
    db.messages.row(id) is some(written)
      and access.saved_version(db, id, user.id)
        == Version { text: result, changes: compare.changes(written.text, result, written.reading) }
  }

  // Its text is the one that was sent.
  claim if succeeds and db.messages.row(id) is some(written) {
    result == typed.over(own_text(old db, user, id) else written.text)
  }

  claim db.versions.differs_only_at(old db.versions, (id, user.id))

  viewer = access.viewer(db, user)
  message = access.message_to_retype(db, viewer, id)
  text = typed.over(access.own_version(db, viewer, id)?.text else message.text)
  if words.keys(text, message.reading).is_empty() {
    fail calls.invalid("Type the whole message, as you would say it.")
  }

  version = Version { text, changes: compare.changes(message.text, text, message.reading) }
  db.versions.put((id, viewer.id), Private(viewer.id, version))
  text
}

spec fn own_text(db: State, user: User, id: Str) -> VersionText? {
  if db.versions.row((id, user.id))?.owner != user.id { return none }
  access.saved_version(db, id, user.id)?.text
}

export mutation take_back(user: User, edit db: State, id: Text, seen: Seen<VersionText?>) {
  claim if succeeds { db.versions.row((id, user.id))?.owner != user.id }

  viewer = access.viewer(db, user)
  version = access.own_version(db, viewer, id) else return
  seen.check_unchanged(version.text)
  db.versions.remove((id, viewer.id))
}
