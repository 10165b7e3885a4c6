// The corrections that the learner has opened, gathered from all his messages.
import fields
import server/backend { User }
import ../share/placing { Placed }
import ../share/wording
import ../share/words
import ./access
import ./state { Message, State }

// `message` is the latest one in which he was given this correction, and `times` is how often.
pub data Entry {
  id: Text,
  was: Text,
  now: Text,
  kind: Text,
  times: Int,
  message_id: Text,
  message: Text,
}

pub Entry is fields.Fields

// These come from what each message's pane shows him, so they're within his number too. Those that
// he was given most often are first, and then the newest.
export query entries(user: User, db: State) -> List<Entry> {
  claim if succeeds {
    every entry in result { is_his_to_see(entry, db, user.id) }
  }

  viewer = access.viewer(db, user)
  var by_id = Map<Text, Entry>()
  for (message_id, message) in access.messages_with_lessons(db, viewer) {
    for correction in access.feedback(db, viewer, message_id).corrections {
      invariant every _, entry in by_id { is_his_to_see(entry, db, user.id) }

      if not correction.standing.stands() { continue }
      prove correction.placed() == access.saved_review(db, message_id).placed(correction.change)
      entry = Entry(message_id, message, correction.placed())
      by_id.get_or_insert(entry.id, entry).times += 1
    }
  }

  by_id.values().sorted_by(entry => -entry.times)
}

// It's from a message of his own, and is a correction there that he has opened, that's within his
// number and that still stands.
spec fn is_his_to_see(entry: Entry, db: State, learner_id: Str) -> Bool {
  id = entry.message_id
  access.is_his_practice(db, learner_id, id)
    and db.messages.row(id) is some(written)
    and written.text == entry.message
    and any change in access.within_number(db, learner_id, id) {
      review = access.saved_review(db, id)
      review.stands(change)
        and entry == Entry { ..Entry(id, written, review.placed(change)), times: entry.times }
    }
}

fn Entry.new(message_id: Str, message: Message, placed: Placed) -> Entry {
  claim result.now == placed.change.words
    and result.message_id == message_id
    and result.message == message.text

  described = wording.describe(message.text, message.reading, placed)
  was = words.keys(described.was, message.reading).join(" ")
  Entry {
    id: "{was}/{placed.change.words}",
    was,
    now: placed.change.words,
    kind: described.kind.label,
    times: 0,
    message_id,
    message: message.text,
  }
}
