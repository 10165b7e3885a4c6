// The chat that the whole family shares.
import server/backend { Tx, User }
import ../share/parts { Part }
import ../share/words
import ./access
import ./state { Message, State }

pub type MessageText = state.MessageText

pub data ChatMessage { key id: Text, author: Text, text: Text, sent_at: Moment, is_mine: Bool }

// `messages` has the oldest first.
pub data Chat { messages: List<ChatMessage>, has_earlier: Bool }

pub data Member { key id: Text, name: Text, part: Part }

export query family(user: User, db: State) -> List<Member> {
  people = access.family(db, access.viewer(db, user))
  people.map(((id, person)) => Member { id, name: person.name, part: person.part })
}

export query latest(user: User, db: State, count: Size) -> Chat {
  viewer = access.viewer(db, user)
  newest_first = access.newest_messages(db, viewer, count)
  messages = newest_first.reversed().map(((id, message)) => ChatMessage {
    id,
    author: access.name_of(db, viewer, message.author_id),
    text: message.text,
    sent_at: message.sent_at,
    is_mine: message.author_id == viewer.id,
  })

  Chat { messages, has_earlier: db.messages.size() > count }
}

export mutation send(user: User, edit db: State, edit tx: Tx, text: MessageText) -> Text {
  viewer = access.viewer(db, user)
  is_practice = viewer.part == :learner and not words.keys(text).is_empty()
  id = tx.new_id()
  message = Message { author_id: viewer.id, text, sent_at: tx.now, is_practice, reading: :revised }
  db.messages.insert(id, message)
  id
}

// A message is never edited, so its id is enough to say what the author saw.
export mutation delete(user: User, edit db: State, id: Text) {
  _ = access.message_to_delete(db, access.viewer(db, user), id)
  db.messages.remove(id)
  db.lessons.remove(id)
  _ = db.rulings.remove_range(:under(id))
  _ = db.versions.remove_range(:under(id))
}
