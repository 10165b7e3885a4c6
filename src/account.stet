// Joining, signing in, and a user's own account.
import calls { Edit }
import server/backend { Password, Session, User }
import ../share/joining { anyone_may_join }
import ../share/parts { Part }
import ./account_mail
import ./roles
import ./state { database, Person, State }

pub type UserName = state.UserName

pub data Me { name: UserName, part: Part, usual: Int, is_organizer: Bool }

// This is all that someone may see while they wait to be let in.
export query me(user: User, db: State) -> Me {
  person = own_row(db, user)
  Me {
    name: person.name,
    part: person.part,
    usual: person.usual,
    is_organizer: roles.is_organizer(user.role),
  }
}

export mutation rename(user: User, edit db: State, name: Edit<UserName>) -> UserName {
  var person = own_row(db, user)
  person.name = name.over(person.name)
  db.people.put(user.id, person)
  person.name
}

fn own_row(db: State, user: User) -> Person {
  db.people.get(user.id) else panic("every account is added along with its person")
}

// The page calls this twice: the first call mails a code, and the second brings it. Without that, a
// stranger could take someone's address, and be let in by an organizer who goes by it. The
// function that's passed last runs in the transaction that adds the user. It can refuse them or
// save rows.
export mutation join(
  edit session: Session,
  name: UserName,
  email: Text,
  password: Password,
  code: Text?,
) by anyone {
  safe to repeat

  if not anyone_may_join { fail calls.forbidden("You need an invitation to join.") }
  account_mail.check_can_send()
  backend.sign_up_with_code(edit session, email, password, code, database, (draft, user) => {
    draft.state.people.insert(user.id, Person { name, part: :waiting })
  })
}

export mutation sign_in(edit session: Session, email: Text, password: Password) by anyone {
  safe to repeat

  backend.sign_in(edit session, email, password, database)
}

export mutation change_password(
  edit session: Session,
  user: User,
  old_password: Password,
  new_password: Password,
) {
  backend.change_password(edit session, user, old_password, new_password, database, (_, _) => {})
}
