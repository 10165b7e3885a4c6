// Who may see and do what. Queries and mutations get their rows from these functions, and don't
// test the caller themselves.
import calls
import server/backend { User }
import server/private_rows { Private }
import ../share/changes { Change, Spot }
import ../share/parts { Part }
import ./alike
import ./dispute
import ./dispute { Hearing }
import ./feedback { Feedback }
import ./lesson
import ./lesson { Lesson }
import ./review { Review }
import ./ruling { Ruling, is_turned_down_by }
import ./state { Message, Person, State, Version }

// A caller who has been let in to the family. Only this module can make one.
pub check Viewer { pub readonly id: Text, pub readonly part: Part }

pub fn viewer(db: State, user: User) -> Viewer {
  claim succeeds == (db.people.row(user.id) is some(person) and person.part != :waiting)
  claim if succeeds { result.id == user.id and result.part == db.part_of(user.id) }

  part = db.part_of(user.id)
  if part == :waiting {
    fail calls.forbidden("The family's organizer hasn't let you in yet.").with_code("waiting")
  }

  Viewer { id: user.id, part }
}

// ## The chat
// Everyone in the family may read all of it.

pub fn name_of(db: State, _viewer: Viewer, person_id: Str) -> Text {
  db.people.get(person_id)?.name else panic("whoever has written a message keeps their row")
}

pub fn newest_messages(db: State, _viewer: Viewer, count: Size) -> List<(Text, Message)> {
  db.messages.all().reversed().limit(count).to_list()
}

pub fn family(db: State, _viewer: Viewer) -> List<(Text, Person)> {
  db.people.all().to_list().filter(((_, person)) => person.part != :waiting)
}

pub fn message(db: State, _viewer: Viewer, id: Str) -> Message {
  db.messages.get(id) else fail calls.not_found("That message has been deleted.")
}

pub fn message_to_delete(db: State, viewer: Viewer, id: Str) -> Message {
  found = message(db, viewer, id)
  if found.author_id != viewer.id {
    fail calls.forbidden("You can only delete your own messages.")
  }

  found
}

// ## Versions
// Only its writer sees a version.

// Returns why the viewer may not retype this message, or none if they may.
pub fn refusal_to_retype(viewer: Viewer, written: Message) -> Str? {
  claim (result is none)
    == (written.author_id != viewer.id
      and viewer.part is :relative | :elder
      and written.is_practice)

  if written.author_id == viewer.id { return "You can't retype your own message." }
  if viewer.part is not :relative | :elder { return "Only relatives can retype a message." }
  if not written.is_practice { return "Only what a learner has written can be retyped." }
  none
}

pub fn message_to_retype(db: State, viewer: Viewer, id: Str) -> Message {
  found = message(db, viewer, id)
  if refusal_to_retype(viewer, found) is some(reason) { fail calls.forbidden(reason) }
  found
}

pub fn own_version(db: State, viewer: Viewer, message_id: Str) -> Version? {
  claim if result is not none { db.versions.row((message_id, viewer.id))?.owner == viewer.id }

  stored = try db.versions.get((message_id, viewer.id))
  stored.read(private_rows.read_as(viewer.id))
}

pub spec fn saved_version(db: State, message_id: Str, relative_id: Str) -> Version? {
  unlocked(try db.versions.row((message_id, relative_id)))
}

// ## Corrections
// A Review has every change that was made to a message, so it never leaves this file.

fn review_of(db: State, message_id: Str) -> Review {
  claim every tally in result.tallies {
    tally.votes == result.makers(counted_versions(db, message_id), tally.change)
  }

  claim every change: Change {
    result.offers(change) == (result.makers(counted_versions(db, message_id), change) > 0)
  }

  claim result.version_count == versions_of(db, message_id).size
  claim result.rulings == rulings_on(db, message_id)
  claim is_review_of(result, db, message_id)

  // Nothing stands that the latest ruling on any of its words turned down. What he opens, what he's
  // told to rely on and what's in his notebook are all claimed to stand.
  claim every correction in result.corrections() {
    every spot in correction.change.first..=correction.change.last {
      if saved_ruling(db, message_id, spot) is some(ruling) {
        not is_turned_down_by(ruling, correction.change)
      }
    }
  }

  // The marks on any word that stands, or its lack of them, are from an unticked version or an
  // elder.
  claim every correction in result.corrections() {
    correction.change.words.is_empty()
      or (any version in counted_versions(db, message_id) {
        not version.leaves_marks and version.changes.has(correction.change)
      })
      or any ruling in rulings_on(db, message_id) { ruling.choice == correction.change }
  }

  // Relatives who typed the same words count toward the same changes.
  claim db.messages.row(message_id) is some(written)
    and alike.are_alike(counted_versions(db, message_id), written)

  Review(found_message(db, message_id), saved_versions(db, message_id), rulings_on(db, message_id))
}

// For other files' claims. Code can't call a spec function.
pub spec fn saved_review(db: State, message_id: Str) -> Review { review_of(db, message_id) }

// It has just this message's rulings, and the changes in its versions.
pub spec fn is_review_of(review: Review, db: State, message_id: Str) -> Bool {
  (every ruling in review.rulings { saved_ruling(db, message_id, ruling.spot) == ruling })
    and (every spot: Spot {
      if saved_ruling(db, message_id, spot) is some(ruling) {
        ruling.spot == spot and review.rulings.has(ruling)
      }
    })
    and every change: Change {
      review.suggested.has(change)
        == any version in counted_versions(db, message_id) { version.changes.has(change) }
    }
}

pub spec fn saved_lesson(db: State, message_id: Str) -> Lesson {
  stored = db.lessons.row(message_id) else return Lesson {}
  unlocked(stored)
}

fn found_message(db: State, id: Str) -> Message {
  db.messages.get(id) else panic("only a message that was found is reviewed")
}

// The saved versions, as a review counts them.
spec fn counted_versions(db: State, message_id: Str) -> [Version] {
  alike.lined_up(found_message(db, message_id), saved_versions(db, message_id)).versions
}

fn saved_versions(db: State, message_id: Str) -> List<Version> {
  claim every version in result {
    any relative_id: Text { saved_version(db, message_id, relative_id) == version }
  }

  claim every relative_id: Text {
    if saved_version(db, message_id, relative_id) is some(version) { result.has(version) }
  }

  versions_of(db, message_id).map(((_, stored)) => copy unlocked(stored))
}

fn versions_of(db: State, message_id: Str) -> List<((Text, Text), Private<Version>)> {
  // These are all of this message's versions and no others, and no relative is there twice.
  claim every (key, stored) in result { key.0 == message_id and db.versions.row(key) == stored }
  claim every relative_id: Text {
    if db.versions.row((message_id, relative_id)) is some(stored) {
      result.has(((message_id, relative_id), stored))
    }
  }

  claim every j in 0..result.size {
    every i in 0..j { result[i].0.1 != result[j].0.1 }
  }

  db.versions.all().under(message_id).to_list()
}

fn rulings_on(db: State, message_id: Str) -> List<Ruling> {
  claim every ruling in result { saved_ruling(db, message_id, ruling.spot) == ruling }
  claim every spot: Spot {
    if saved_ruling(db, message_id, spot) is some(ruling) {
      ruling.spot == spot and result.has(ruling)
    }
  }

  rows = db.rulings.all().under(message_id).to_list()
  if rows.any((((_, spot), stored)) => unlocked(stored).spot != spot) {
    panic("a ruling is saved under its own spot")
  }

  rows.map(((_, stored)) => unlocked(stored))
}

pub spec fn saved_ruling(db: State, message_id: Str, spot: Spot) -> Ruling? {
  unlocked(try db.rulings.row((message_id, spot)))
}

fn unlocked<T>(stored: Private<T>) -> read T {
  from stored

  stored.read(private_rows.read_as(stored.owner)) else panic("its owner can read it")
}

// This goes by who wrote the message and not by their part, which an organizer can change.
pub fn is_own_practice(viewer: Viewer, written: Message) -> Bool {
  written.author_id == viewer.id and written.is_practice
}

pub spec fn is_his_practice(db: State, learner_id: Str, message_id: Str) -> Bool {
  db.messages.row(message_id) is some(written)
    and written.author_id == learner_id
    and written.is_practice
}

fn own_lesson(db: State, viewer: Viewer, message_id: Str) -> Lesson {
  if not is_own_practice(viewer, message(db, viewer, message_id)) {
    fail calls.forbidden("Corrections are only for the learner who wrote the message.")
  }

  stored = db.lessons.get(message_id) else return Lesson {}
  unlocked(stored)
}

// These are the viewer's own, newest first.
pub fn messages_with_lessons(db: State, viewer: Viewer) -> List<(Text, Message)> {
  claim every (id, written) in result { db.messages.row(id) == written }

  ids = db.lessons.all().reversed().keys()
  db.messages.get_all(ids).filter(((_, written)) => is_own_practice(viewer, written))
}

pub fn feedback(db: State, viewer: Viewer, message_id: Str) -> Feedback {
  claim succeeds == is_his_practice(db, viewer.id, message_id)
  claim if succeeds { is_true_feedback(result, db, viewer.id, message_id) }

  his_lesson = own_lesson(db, viewer, message_id)
  Feedback(review_of(db, message_id), his_lesson, db.usual_of(viewer.id))
}

// It has just what he may see, each with how many relatives made it, where its words go and whether
// it still stands.
pub spec fn is_true_feedback(told: Feedback, db: State, learner_id: Str, message_id: Str) -> Bool {
  review = saved_review(db, message_id)
  told.allowance == number_on(db, learner_id, message_id)
    and told.corrections.map(shown => shown.change) == within_number(db, learner_id, message_id)
    and every shown in told.corrections {
      shown.votes == review.makers(counted_versions(db, message_id), shown.change)
        and shown.late == review.placed(shown.change).late
        and shown.standing.stands() == review.stands(shown.change)
    }
}

// How many corrections he has asked for on this message.
pub spec fn number_on(db: State, learner_id: Str, message_id: Str) -> Int {
  max(db.usual_of(learner_id), saved_lesson(db, message_id).asked)
}

// The corrections that he has opened on this message, up to his number.
pub spec fn within_number(db: State, learner_id: Str, message_id: Str) -> [Change] {
  opened = saved_lesson(db, message_id).opened
  opened[..min(opened.size, number_on(db, learner_id, message_id))]
}

// Returns his lesson as it will be once he has opened up to `count` corrections.
pub fn next_lesson(db: State, viewer: Viewer, message_id: Str, count: Size) -> Lesson {
  claim succeeds == is_his_practice(db, viewer.id, message_id)
  claim if succeeds { is_next_lesson(result, db, viewer.id, message_id, count) }

  var next = own_lesson(db, viewer, message_id)
  next.open(db.usual_of(viewer.id), count, review_of(db, message_id).corrections())
  next
}

// It has the number that he sent, and adds only the best of the changes that stand on this message.
pub spec fn is_next_lesson(
  next: Lesson,
  db: State,
  learner_id: Str,
  message_id: Str,
  count: Size,
) -> Bool {
  (earlier, standing) =
    (saved_lesson(db, message_id).opened, saved_review(db, message_id).corrections())
  next.asked == (if count > db.usual_of(learner_id) { count } else { 0 })
    and lesson.is_opened_from(next.opened, earlier, count, standing)
}

// ## Disputes
// An elder sees the changes to a disputed word and their votes, but not whose they are.

const only_elders = "Only an elder settles words."

pub fn check_is_elder(viewer: Viewer) {
  if viewer.part != :elder { fail calls.forbidden(only_elders) }
}

pub fn refusal_to_settle(viewer: Viewer, written: Message) -> Str? {
  if viewer.part != :elder { return only_elders }
  if written.author_id == viewer.id { return "You can't settle your own message." }
  if not written.is_practice { return "There's nothing to settle in that message." }
  none
}

pub fn hearings(db: State, viewer: Viewer, message_id: Str) -> List<Hearing> {
  claim if succeeds {
    viewer.part == :elder
      and db.messages.row(message_id) is some(written)
      and written.is_practice
      and written.author_id != viewer.id
  }

  claim if succeeds { is_review_of(saved_review(db, message_id), db, message_id) }
  claim if succeeds { result == dispute.hearings(saved_review(db, message_id)) }
  claim if succeeds {
    every hearing in result { dispute.is_true(hearing, saved_review(db, message_id)) }
  }

  if refusal_to_settle(viewer, message(db, viewer, message_id)) is some(reason) {
    fail calls.forbidden(reason)
  }

  dispute.hearings(review_of(db, message_id))
}
