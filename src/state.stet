// What the server saves, and the rules that it follows. Rows are held in memory, and each change is
// synced to a log on disk before the reply is sent.
import server/members
import server/saved_state
import server/store
import ../share/parts { Part }
import ./roles { Role }
import ./rules

// A form shows the message that follows each `where`.
pub type UserName = Text
  where not it.is_blank() and it.char_count() <= 100, "Enter a name of up to 100 characters."

pub type MessageText = Text
  where not it.is_blank() and it.char_count() <= 1_000, "Write a message of up to 1,000 characters."

pub data Person { name: UserName, part: Part }
pub data Message { author_id: Text, text: MessageText, sent_at: Moment }

pub type State {
  pub people: store.Table<Text, Person> = store.Table(),     // by account id
  pub messages: store.Table<Text, Message> = store.Table(),  // by id, and so oldest first
}

pub State is store.Tables

pub const database = saved_state.Database<State>.new()

// Users sign in with an email address that they've shown is theirs. Their session is in a cookie.
pub const store_options: saved_state.Options = saved_state.Options {
  members: members.Options {
    token_transport: :cookie,
    names: :confirmed_emails,
    top_role: Role.organizer.rank(),  // So that an organizer who leaves can be removed by another.
  },
}

pub State is saved_state.Stored {
  keeps_members = true
  keeps_jobs = true
  staff_role = Role.organizer.rank()

  // This runs after every change, and `stet prove` shows that no mutation can break it.
  fn rules(before: State, after: State, edit tx: saved_state.Tx) {
    // A new table won't compile until it's listed here, which is a reminder to give it a rule.
    State { people: _, messages: _ } = after

    kept_parts = tx.keeps_rule(
      "only an organizer gives out parts, or changes someone else",
      rules.only_organizers_give_parts(before, after, tx),
    )
    proved require kept_parts

    kept_messages = tx.keeps_rule(
      "the family send and delete only their own messages, and never edit one",
      rules.messages_are_their_authors(before, after, tx),
    )
    proved require kept_messages
  }
}

pub fn State.part_of(self, person_id: Str) -> Part {
  // The rules and the mutations both call this, so only this claim would notice a mistake in it.
  claim result == (@people.row(person_id)?.part else :waiting)

  @people.get(person_id)?.part else :waiting
}
