// What directors and admins do to other people's accounts. Each can change those of a lower rank,
// and admins can also demote or disable each other. Nobody can change their own, so an admin is
// always left.
//
// Nothing here sets a password or an address, since whoever can do that can sign in as anyone, and
// read what's private to them. People choose their own passwords, by a link that's mailed to them.
import unicode
import server/backend { After, Staff, Tx }
import server/members
import server/password_reset
import ../share/contact { Contact }
import ./access
import ./account
import ./account_mail
import ./account_state { AccountState }
import ./roles { Role }
import ./state { database, Profile, State }

// If the role went to whoever joined first, a stranger could take over a new server. If no admin
// can sign in, a new ADMIN_EMAIL adds another, who can then disable the old ones.
pub fn add_first_admin() {
  members.add_admin_from_env_with(
    "ADMIN_EMAIL",
    "ADMIN_PASSWORD",
    database,
    Role.admin.rank(),
    (draft, admin) => {
      draft.state.profiles.insert(admin.id, Profile { contact: Contact { name: "Admin" } })
    },
  )
}

pub data Person {
  key id: Text,
  name: Text,
  phone: Text,
  email: Text,
  role: Role,
  account: AccountState,
  may_change: Bool,
}

export query list(staff: Staff) -> List<Person> {
  database.members().list().items.map(member => Person {
    id: member.id,
    name: account.contact_of(database.state(), member.id).name,
    phone: account.contact_of(database.state(), member.id).phone,
    email: member.name,
    role: roles.with_rank(member.role),
    account: AccountState.of(member),
    may_change: member.role < staff.role
      or (member.role == staff.role and staff.role >= Role.admin.rank() and member.id != staff.id),
  })
}

pub data Provider { key id: Text, name: Text, role: Role }

// Those who can be given a part, by name.
export query providers(_: Staff) -> List<Provider> {
  askable = database.members().list().items.filter(member => access.can_be_asked(member))
  named = askable.map(member => Provider {
    id: member.id,
    name: account.contact_of(database.state(), member.id).name,
    role: roles.with_rank(member.role),
  })

  named.sorted_by(provider => unicode.name_key(provider.name))
}

// Adds a member, and mails them a link. Until they've used it, inviting them again sends a new one.
// Checking the mail settings needs a port, which a transaction can't use. So this returns `After`,
// and Invitee's `save` is the transaction.
export mutation invite(_: Staff, contact: Contact, email: Text, role: Role) -> After<Invitee, ()> {
  account_mail.check_can_send()
  After(Invitee { contact, email, role })
}

data Invitee { contact: Contact, email: Text, role: Role }

Invitee is backend.Change {
  fn save(self, staff: Staff, edit db: State, edit tx: Tx) {
    if @role.rank() >= Role.director.rank() { roles.check_at_least(staff.role, :admin) }
    id = add_invited(staff, edit db, edit tx, @contact, @email)
    members.set_role(edit tx, id, @role.rank(), members.as_staff(staff), database)
  }
}

// Returns the id of their account, which has the lowest role if it's new.
pub fn add_invited(
  staff: Staff,
  edit db: State,
  edit tx: Tx,
  contact: Contact,
  email: Str,
) -> Text {
  member = password_reset.invite(edit tx, email, members.as_staff(staff), database)
  db.profiles.put(member.id, Profile { contact })
  member.id
}

// Removes someone who hasn't accepted, which ends their link and frees their address.
export mutation withdraw(staff: Staff, edit db: State, edit tx: Tx, id: Text) {
  members.withdraw_invitation(edit tx, id, members.as_staff(staff), database)
  db.profiles.remove(id)
}

export mutation set_role(staff: Staff, edit _db: State, edit tx: Tx, id: Text, role: Role) {
  roles.check_at_least(staff.role, :admin)
  members.set_role(edit tx, id, role.rank(), members.as_staff(staff), database)
}

// For someone who has left. They're signed out and can't sign in, and their rows stay.
export mutation set_disabled(
  staff: Staff,
  edit _db: State,
  edit tx: Tx,
  id: Text,
  is_disabled: Bool,
) {
  if is_disabled {
    members.disable(edit tx, id, members.as_staff(staff), database)
  } else {
    members.enable(edit tx, id, members.as_staff(staff), database)
  }
}
