// The rules about saved data, which State.rules applies to every change. Each says whether the
// change from `before` to `after` keeps it.
import server/private_rows { Private }
import server/saved_state { Tx }
import ./lesson { Lesson }
import ./roles
import ./state { State }

pub fn only_organizers_give_parts(before: State, after: State, tx: Tx) -> Bool {
  roles.is_organizer(tx.role) or after.people.all_changes(before.people, (id, _, person) => {
    id == tx.user_id and person?.part == before.part_of(id)
  })
}

pub fn messages_are_their_authors(before: State, after: State, tx: Tx) -> Bool {
  after.messages.all_changes(before.messages, (_, old_message, new_message) => {
    match (old_message, new_message) {
      (none, some(sent)) => {
        part = before.part_of(tx.user_id)
        sent.author_id == tx.user_id
          and part != :waiting
          and (part == :learner or not sent.is_practice)
      }
      (some(deleted), none) => deleted.author_id == tx.user_id
      else => false
    }
  })
}

pub fn correcting_never_posts(before: State, after: State) -> Bool {
  corrects_nothing = after.versions.all_changes(before.versions, (_, _, _) => false)
    and after.rulings.all_changes(before.rulings, (_, _, _) => false)
    and after.lessons.all_changes(before.lessons, (_, _, _) => false)

  corrects_nothing
    or after.messages.all_changes(before.messages, (_, _, message) => message is none)
}

pub fn versions_are_their_relatives(before: State, after: State, tx: Tx) -> Bool {
  after.versions.all_changes(before.versions, ((message_id, relative_id), _, new_version) => {
    version =
      new_version else return relative_id == tx.user_id or not after.messages.has(message_id)
    relative_id == tx.user_id
      and version.owner == tx.user_id
      and before.part_of(tx.user_id) is :relative | :elder
      and is_anothers_practice(before, message_id, tx)
  })
}

pub fn only_elders_settle(before: State, after: State, tx: Tx) -> Bool {
  after.rulings.all_changes(before.rulings, ((message_id, _), _, new_ruling) => {
    (before.part_of(tx.user_id) == :elder and is_anothers_practice(before, message_id, tx))
      or (new_ruling is none and not after.messages.has(message_id))
  })
}

// Whether a ruling has lapsed is worked out when it's read, so it has to be kept as it is.
pub fn retyping_keeps_rulings(before: State, after: State) -> Bool {
  after.versions.all_changes(before.versions, (_, _, _) => false)
    or after.rulings.all_changes(before.rulings, ((id, _), _, _) => not after.messages.has(id))
}

fn is_anothers_practice(db: State, message_id: Str, tx: Tx) -> Bool {
  db.messages.get(message_id) is some(message)
    and message.is_practice
    and message.author_id != tx.user_id
}

pub fn only_he_chooses_his_number(before: State, after: State, tx: Tx) -> Bool {
  after.people.all_changes(before.people, (id, _, new_person) => {
    person = new_person else return true
    id == tx.user_id or person.usual == before.usual_of(id)
  })
}

pub fn numbers_are_those_he_sent(before: State, after: State) -> Bool {
  usual_was_sent = after.people.all_changes(before.people, (id, _, _) => {
    usual = after.usual_of(id)
    usual == before.usual_of(id) or after.last_request(id) == :usual(usual)
  })

  usual_was_sent and after.lessons.all_changes(before.lessons, (message_id, old_row, new_row) => {
    row = new_row else return true
    some(:on_message(id, count)) = after.last_request(row.owner) else return false
    (earlier, lesson) = (lesson_in(old_row).opened, lesson_in(row))
    id == message_id and lesson.asked <= count and lesson.opened.size <= max(earlier.size, count)
  })
}

pub fn lessons_stay_within_his_number(before: State, after: State, tx: Tx) -> Bool {
  after.lessons.all_changes(before.lessons, (message_id, old_row, new_row) => {
    // Removing a lesson would let him start again, so it only goes with its message.
    row = new_row else return not after.messages.has(message_id)
    (earlier, lesson) = (lesson_in(old_row).opened, lesson_in(row))
    before.messages.get(message_id)?.author_id == tx.user_id
      and row.owner == tx.user_id
      and lesson.opened.size >= earlier.size
      and lesson.opened[..earlier.size] == earlier
      and lesson.opened.size <= max(earlier.size, max(after.usual_of(tx.user_id), lesson.asked))
  })
}

fn lesson_in(row: Private<Lesson>?) -> Lesson {
  stored = row else return Lesson {}
  stored.read(private_rows.read_as(stored.owner)) else panic("its owner can read it")
}

pub fn nothing_outlives_its_message(before: State, after: State) -> Bool {
  State { messages, versions, rulings, lessons, .. } = after
  leaves_nothing = messages.all_changes(before.messages, (id, _, _) => {
    messages.has(id)
      or (versions.count_under(id) == 0 and rulings.count_under(id) == 0 and not lessons.has(id))
  })

  leaves_nothing
    and versions.all_changes(before.versions, ((id, _), _, row) => row is none or messages.has(id))
    and rulings.all_changes(before.rulings, ((id, _), _, row) => row is none or messages.has(id))
    and lessons.all_changes(before.lessons, (id, _, row) => row is none or messages.has(id))
}
