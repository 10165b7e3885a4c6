// The learner's side: how many corrections he wants, and the ones that he opens.
import server/backend { User }
import server/private_rows { Private }
import ../share/cards { Correction }
import ../share/sentence { Sentence }
import ../share/words { Reading }
import ./access
import ./feedback { Feedback }
import ./review { Review }
import ./state { Message, State }

pub type Usual = state.Usual

// `to_say` is his message with his corrections put in, if any of them stands.
pub data Practice {
  key id: Text,
  message: Text,
  reading: Reading,
  feedback: Feedback,
  to_say: Sentence?,
}

export query of_message(user: User, db: State, id: Text) -> Practice {
  claim succeeds == (db.part_of(user.id) != :waiting and access.is_his_practice(db, user.id, id))
  claim if succeeds { access.is_true_feedback(result.feedback, db, user.id, id) }

  // The sentence has just those of his corrections that still stand, and is there if any does.
  claim if succeeds {
    review = access.saved_review(db, id)
    standing = access.within_number(db, user.id, id).filter(change => review.stands(change))
    db.messages.row(id) is some(written) and match result.to_say {
      none => standing.is_empty()
      some(sentence) => not standing.is_empty()
        and sentence.is_made_from(
          written.text,
          written.reading,
          standing.map(change => review.placed(change)),
        )
    }
  }

  viewer = access.viewer(db, user)
  message = access.message(db, viewer, id)
  told = access.feedback(db, viewer, id)
  proof cards_show_what_stands(told.corrections, access.saved_review(db, id))
  Practice {
    id,
    message: message.text,
    reading: message.reading,
    to_say: sentence_for(message, told),
    feedback: told,
  }
}

// This is made from his cards alone, so it's within his number too.
fn sentence_for(message: Message, told: Feedback) -> Sentence? {
  standing = told.corrections.filter(shown => shown.standing.stands())
  if standing.is_empty() { return none }
  Sentence(message.text, message.reading, standing.map(shown => shown.placed()))
}

proof fn cards_show_what_stands(cards: [Correction], review: Review) {
  require every card in cards {
    card.standing.stands() == review.stands(card.change)
      and card.late == review.placed(card.change).late
  }

  claim cards.filter(card => card.standing.stands()).map(card => card.placed())
    == cards
      .map(card => card.change)
      .filter(change => review.stands(change))
      .map(change => review.placed(change))
}

// He asks to see up to `count` corrections on this message. That's the number in all, so sending
// it twice, or from two devices, opens no more.
export mutation open(user: User, edit db: State, id: Text, count: Size) {
  claim succeeds
    == (old db.part_of(user.id) != :waiting and access.is_his_practice(old db, user.id, id))
  claim if succeeds {
    access.is_next_lesson(access.saved_lesson(db, id), old db, user.id, id, count)
  }

  claim db.lessons.differs_only_at(old db.lessons, id) and identical(db.people, old db.people)

  viewer = access.viewer(db, user)
  db.lessons.put(id, Private(viewer.id, access.next_lesson(db, viewer, id, count)))
  db.note_request(viewer.id, :on_message(id, count))
}

export mutation set_usual(user: User, edit db: State, usual: Usual) {
  claim succeeds == (old db.part_of(user.id) != :waiting)
  claim if succeeds { db.usual_of(user.id) == usual }
  claim identical(db.lessons, old db.lessons)

  viewer = access.viewer(db, user)
  _ = db.people.update(viewer.id, person => { person.usual = usual })
  db.note_request(viewer.id, :usual(usual))
}
