// Who is in a funeral's family, and what they see of it.
import calls
import server/backend { After, Request, Staff, Tx, User }
import ../share/contact { Contact }
import ./access
import ./account { director_contact }
import ./account_mail
import ./funeral { News }
import ./people
import ./saving { save_funeral }
import ./state { database, State }

pub data FamilyFuneral { key id: Text, name: Text, director: Contact?, news: News }

// The newest comes first.
export query funerals(user: User, request: Request) -> List<FamilyFuneral> {
  accounts = database.members()
  database.read(request, db => {
    access.family_shares(db, user).reversed().map(((id, share)) => FamilyFuneral {
      id,
      name: share.name,
      director: director_contact(db, accounts, share.director_id),
      news: share.news,
    })
  })
}

// Someone who has no account yet is invited too.
export mutation add(_: Staff, id: Text, contact: Contact, email: Text) -> After<NewRelative, ()> {
  account_mail.check_can_send()
  After(NewRelative { funeral_id: id, contact, email })
}

data NewRelative { funeral_id: Text, contact: Contact, email: Text }

NewRelative is backend.Change {
  fn save(self, staff: Staff, edit db: State, edit tx: Tx) {
    saved = access.any_funeral(db, staff, @funeral_id)
    saved.day.check_not_canceled()
    known = tx.members.by_name(@email)
    if known?.disabled == true {
      fail calls.invalid("That account is disabled. Enable it under People first.", field: "email")
    }

    relative_id = known?.id else people.add_invited(staff, edit db, edit tx, @contact, @email)
    if saved.family_ids.has(relative_id) {
      fail calls.invalid("They're already in this family.", field: "email")
    }

    var changed = copy saved
    changed.family_ids.push(relative_id)
    save_funeral(edit db, edit tx, @funeral_id, saved, changed)
  }
}

export mutation remove(staff: Staff, edit db: State, edit tx: Tx, id: Text, relative_id: Text) {
  saved = access.any_funeral(db, staff, id)
  var changed = copy saved
  changed.family_ids.retain(other => other != relative_id)
  save_funeral(edit db, edit tx, id, saved, changed)
}
