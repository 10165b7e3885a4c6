// What the server saves, and the rules that it follows. Rows are held in memory, and each change is
// synced to a log on disk before the reply is sent.
import server/members
import server/private_rows { Private }
import server/saved_state
import server/store
import ../share/changes { Change, are_apart }
import ../share/parts { Part }
import ../share/unmarked
import ../share/words { Reading }
import ./lesson { Lesson }
import ./ruling { Ruling }
import ./roles { Role }
import ./rules

// A form shows the message that follows each `where`.
pub type UserName = Text
  where not it.is_blank() and it.char_count() <= 100, "Enter a name of up to 100 characters."

pub type MessageText = Text
  where not it.is_blank() and it.char_count() <= 1_000, "Write a message of up to 1,000 characters."

// Marks and missing words can make a version longer than its message.
pub type VersionText = Text
  where not it.is_blank() and it.char_count() <= 2_000,
    "Write your version in up to 2,000 characters."

// How many corrections someone wants on each message. He can ask for more on any one of them.
pub type Usual = Int where 0 <= it <= 5, "Choose a number from 0 to 5."

pub const first_usual = 2

pub data Person {
  name: UserName,
  part: Part,
  usual: Usual = first_usual,
  leaves_marks: Bool = false,  // whether they ticked the box on the last version that they sent
}

// A message `is_practice` if it has words, and its author was a learner when they wrote it.
pub data Message {
  author_id: Text,
  text: MessageText,
  sent_at: Moment,
  is_practice: Bool,
  reading: Reading = :original,  // The default is for those that were saved before there were two.
}

// Its writer `leaves_marks` to others by ticking a box.
pub type Version {
  pub readonly text: VersionText,
  pub readonly changes: List<Change>,
  pub readonly leaves_marks: Bool = false,
}
  // A ticked version has just one change to any word, and never says what marks that has.
  // allow(slow-guard): a message has at most 500 words, and so a version has at most 1,001 changes.
  claim if @leaves_marks {
    are_apart(@changes)
      and every change in @changes { change.needs_marks or change.words.is_empty() }
  }

pub Version is store.Row

pub fn Version.new(
  message: Str,
  text: VersionText,
  reading: Reading = :revised,
  leaves_marks: Bool = false,
) -> Version {
  Version { text, changes: unmarked.changes_in(message, text, reading, leaves_marks), leaves_marks }
}

// The same version, lined up as `found` is.
pub fn Version.with_changes(self, found: [Change], written: Message) -> Version {
  proved require are_apart(found)

  if not @leaves_marks { return Version { ..self, changes: found } }
  Version { ..self, changes: unmarked.as_ticked(found, written.text, written.reading) }
}

// A number that someone has sent, as their usual one or for one message.
pub type Request = usual(Usual) | on_message(id: Text, count: Size)

pub type State {
  pub people: store.Table<Text, Person> = store.Table(),     // by account id
  pub messages: store.Table<Text, Message> = store.Table(),  // by id, and so oldest first

  // By message and relative, so that each relative has at most one. Its owner is the relative.
  pub versions: store.Table<(Text, Text), Private<Version>> = store.Table(),

  // By message and spot. Its owner is the elder who made it.
  pub rulings: store.Table<(Text, Int), Private<Ruling>> = store.Table(),

  // By message. Its owner is the learner who wrote that.
  pub lessons: store.Table<Text, Private<Lesson>> = store.Table(),

  // The last that each person sent. The rules can't see a call, so this tells them what he asked
  // for.
  requests: store.Table<Text, Request, store.Unsaved> = store.Table(),
}

pub State is store.Tables

pub const database = saved_state.Database<State>.new()

// Users sign in with an email address that they've shown is theirs. Their session is in a cookie.
pub const store_options: saved_state.Options = saved_state.Options {
  members: members.Options {
    token_transport: :cookie,
    names: :confirmed_emails,
    top_role: Role.organizer.rank(),  // So that an organizer who leaves can be removed by another.
  },
}

pub State is saved_state.Stored {
  keeps_members = true
  keeps_jobs = true
  staff_role = Role.organizer.rank()

  // This runs after every change, and `stet prove` shows that no mutation can break it.
  fn rules(before: State, after: State, edit tx: saved_state.Tx) {
    // A new table won't compile until it's listed here, which is a reminder to give it a rule.
    State { people: _, messages: _, versions: _, rulings: _, lessons: _, requests: _ } = after

    kept_parts = tx.keeps_rule(
      "only an organizer gives out parts, or changes someone else",
      rules.only_organizers_give_parts(before, after, tx),
    )
    proved require kept_parts

    kept_messages = tx.keeps_rule(
      "the family send and delete only their own messages, and never edit one",
      rules.messages_are_their_authors(before, after, tx),
    )
    proved require kept_messages

    kept_chat = tx.keeps_rule(
      "correcting never posts to the chat",
      rules.correcting_never_posts(before, after),
    )
    proved require kept_chat

    kept_versions = tx.keeps_rule(
      "a relative retypes a learner's message in their own name",
      rules.versions_are_their_relatives(before, after, tx),
    )
    proved require kept_versions

    kept_rulings = tx.keeps_rule(
      "only an elder settles a word, and not in their own message",
      rules.only_elders_settle(before, after, tx),
    )
    proved require kept_rulings

    kept_lapsed = tx.keeps_rule(
      "a ruling is kept while versions come and go",
      rules.retyping_keeps_rulings(before, after),
    )
    proved require kept_lapsed

    kept_usual = tx.keeps_rule(
      "only the learner chooses how many corrections he wants",
      rules.only_he_chooses_his_number(before, after, tx),
    )
    proved require kept_usual

    kept_numbers = tx.keeps_rule(
      "a number or a lesson changes only as he has asked",
      rules.numbers_are_those_he_sent(before, after),
    )
    proved require kept_numbers

    kept_lessons = tx.keeps_rule(
      "only the learner opens corrections, and never more than he asked for",
      rules.lessons_stay_within_his_number(before, after, tx),
    )
    proved require kept_lessons
  }

  fn invariants(before: State, after: State, edit checks: saved_state.Checks) {
    kept_tidy = checks.keeps_rule(
      "nothing about a message outlives it",
      rules.nothing_outlives_its_message(before, after),
    )
    proved require kept_tidy
  }
}

pub fn State.part_of(self, person_id: Str) -> Part {
  // The rules and the mutations both call this, so only this claim would notice a mistake in it.
  claim result == (@people.row(person_id)?.part else :waiting)

  @people.get(person_id)?.part else :waiting
}

pub fn State.usual_of(self, person_id: Str) -> Usual {
  claim if @people.row(person_id) is some(person) { result == person.usual }

  @people.get(person_id)?.usual else first_usual
}

pub fn State.last_left_marks(self, person_id: Str) -> Bool {
  @people.get(person_id)?.leaves_marks else false
}

// Only the two mutations that take his number may call this (main.stet).
pub fn State.note_request(edit self, person_id: Str, take request: Request) {
  @requests.put(person_id, request)
}

pub fn State.last_request(self, person_id: Str) -> Request? { @requests.get(person_id) }
