// Who may see and do what. A saved funeral is private, so queries and mutations get it from these
// functions, and don't test the user themselves.
import calls
import server/backend { Staff }
import server/members { Member }
import server/private_rows { Private }
import ./funeral { Funeral }
import ./roles { Role }
import ./state { State }

// ## Directors
// They cover for each other, so each may see and change every funeral.

pub fn read_as_director<T>(staff: Staff, stored: Private<T>) -> read T? {
  from stored

  claim if result is not none { staff.role >= Role.director.rank() }

  if staff.role < Role.director.rank() { return none }
  stored.read(private_rows.read_as(stored.owner))
}

pub fn all_funerals(db: State, staff: Staff) -> Map<Text, Funeral> {
  var found = Map<Text, Funeral>()
  for row in db.funerals.all() {
    stored = row.value()
    if read_as_director(staff, stored) is some(funeral) { found[row.key()] = funeral }
  }

  found
}

pub fn any_funeral(db: State, staff: Staff, id: Str) -> Funeral {
  stored = db.funerals.get(id)
    else fail calls.not_found("There's no such funeral. It may have been deleted.")
  read_as_director(staff, stored) else fail calls.forbidden("Only a director can do that.")
}

// ## Providers

// A director can be asked too, as for the funeral home's own cars.
pub fn can_be_asked(account: Member?) -> Bool {
  account is some(member) and member.role >= Role.provider.rank() and not member.disabled
}
