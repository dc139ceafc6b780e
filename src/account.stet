// Signing in, and a user's own account.
import calls { Edit }
import server/backend { Password, Session, User }
import server/members { Members }
import ../share/contact { Contact }
import ./access
import ./roles { Role }
import ./state { database, Profile, State }

pub fn contact_of(db: State, user_id: Str) -> Contact {
  db.profiles.get(user_id)?.contact else Contact { name: "Someone who has left" }
}

// What providers and families are given of a funeral's director, which is none once she has left.
pub fn director_contact(db: State, accounts: Members, director_id: Str) -> Contact? {
  if access.can_direct(accounts.get(director_id)) { contact_of(db, director_id) } else { none }
}

pub data Me { id: Text, contact: Contact, role: Role, is_director: Bool }

export query me(user: User, db: State) -> Me {
  Me {
    id: user.id,
    contact: contact_of(db, user.id),
    role: roles.with_rank(user.role),
    is_director: user.role >= Role.director.rank(),
  }
}

export mutation set_contact(user: User, edit db: State, change: Edit<Contact>) -> Contact {
  changed = change.over(contact_of(db, user.id))
  db.profiles.put(user.id, Profile { contact: changed })
  changed
}

export mutation sign_in(edit session: Session, email: Text, password: Password) by anyone {
  safe to repeat

  backend.sign_in(edit session, email, password, database)
}

export mutation change_password(
  edit session: Session,
  user: User,
  old_password: Password,
  new_password: Password,
) {
  backend.change_password(edit session, user, old_password, new_password, database, (_, _) => {})
}
