// The rules about saved data, which State.rules applies to every change. Each says whether the
// change from `before` to `after` keeps it.
import server/saved_state { Tx }
import ./roles
import ./state { State }

pub fn only_organizers_give_parts(before: State, after: State, tx: Tx) -> Bool {
  roles.is_organizer(tx.role) or after.people.all_changes(before.people, (id, _, person) => {
    id == tx.user_id and person?.part == before.part_of(id)
  })
}

pub fn messages_are_their_authors(before: State, after: State, tx: Tx) -> Bool {
  after.messages.all_changes(before.messages, (_, old_message, new_message) => {
    match (old_message, new_message) {
      (none, some(sent)) => sent.author_id == tx.user_id and before.part_of(tx.user_id) != :waiting
      (some(deleted), none) => deleted.author_id == tx.user_id
      else => false
    }
  })
}
