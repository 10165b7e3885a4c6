// What an organizer does to other people's accounts. Organizers can demote or remove each other,
// but not themselves, so one is always left.
//
// Nothing here sets a password or an address, since whoever can do that can sign in as anyone, and
// read what's private to them. People choose their own passwords, by a link that's mailed to them.
import calls
import server/backend { After, Staff, Tx }
import server/members
import server/password_reset
import ../share/parts { Part }
import ./account { UserName }
import ./account_mail
import ./roles
import ./roles { Role }
import ./state { database, first_usual, Person, State }

// If the role went to whoever joined first, a stranger could take over a new server. If no
// organizer can sign in, a new ADMIN_EMAIL adds another, who can then remove the old ones.
pub fn add_first_organizer() {
  members.add_admin_from_env_with(
    "ADMIN_EMAIL",
    "ADMIN_PASSWORD",
    database,
    Role.organizer.rank(),
    (draft, organizer) => {
      draft.state.people.insert(organizer.id, Person { name: "Organizer", part: :waiting })
    },
  )
}

export mutation introduce_myself(staff: Staff, edit db: State, name: UserName, part: Part) {
  put_person(edit db, staff.id, name, part)
}

pub data Account {
  key id: Text,
  name: Text,
  email: Text,
  part: Part,
  is_organizer: Bool,
  is_invited: Bool,
  is_removed: Bool,
  is_me: Bool,
}

export query list(staff: Staff) -> List<Account> {
  database.members().list().items.filter_map(member => {
    person = try database.state().people.get(member.id)
    Account {
      id: member.id,
      name: person.name,
      email: member.name,
      part: person.part,
      is_organizer: roles.is_organizer(member.role),
      is_invited: member.invited,
      is_removed: member.disabled,
      is_me: member.id == staff.id,
    }
  })
}

// Adds a member, and mails them a link. Until they've used it, inviting them again sends a new one.
// Checking the mail settings needs a port, which a transaction can't use. So this returns `After`,
// and Invitation's `save` is the transaction.
export mutation invite(_: Staff, name: UserName, email: Text, part: Part) -> After<Invitation, ()> {
  account_mail.check_can_send()
  After(Invitation { name, email, part })
}

data Invitation { name: UserName, email: Text, part: Part }

Invitation is backend.Change {
  fn save(self, staff: Staff, edit db: State, edit tx: Tx) {
    member = password_reset.invite(edit tx, @email, members.as_staff(staff), database)
    put_person(edit db, member.id, @name, @part)
  }
}

// Removes someone who hasn't accepted, which ends their link and frees their address.
export mutation withdraw(staff: Staff, edit db: State, edit tx: Tx, id: Text) {
  members.withdraw_invitation(edit tx, id, members.as_staff(staff), database)
  if db.usual_of(id) != first_usual { panic("nobody chooses a number before they accept") }
  db.people.remove(id)
}

// Giving a part to someone who is waiting lets them in.
export mutation set_part(_: Staff, edit db: State, edit tx: Tx, id: Text, part: Part) {
  if tx.members.get(id)?.disabled == true {
    fail calls.invalid("They've been removed from the family. Restore them first.")
  }

  put_part(edit db, id, part)
}

export mutation set_role(staff: Staff, edit _db: State, edit tx: Tx, id: Text, role: Role) {
  members.set_role(edit tx, id, role.rank(), members.as_staff(staff), database)
}

// They're signed out and can't sign in, and what they wrote stays.
export mutation remove(staff: Staff, edit db: State, edit tx: Tx, id: Text) {
  members.disable(edit tx, id, members.as_staff(staff), database)
  put_part(edit db, id, :waiting)
}

// They can sign in again, and then wait for a part. An organizer could give themselves one, so they
// come back without that role.
export mutation restore(staff: Staff, edit _db: State, edit tx: Tx, id: Text) {
  if tx.members.get(id)?.disabled == true {
    members.set_role(edit tx, id, Role.member.rank(), members.as_staff(staff), database)
  }

  members.enable(edit tx, id, members.as_staff(staff), database)
}

// What they've chosen for themselves stays as it was.
fn put_person(edit db: State, id: Str, name: UserName, part: Part) {
  db.people.put(id, Person {
    name,
    part,
    usual: db.usual_of(id),
    leaves_marks: db.last_left_marks(id),
  })
}

fn put_part(edit db: State, id: Str, part: Part) {
  is_found = db.people.update(id, person => { person.part = part })
  if not is_found {
    fail calls.not_found("That person's invitation has been withdrawn.")
  }
}
