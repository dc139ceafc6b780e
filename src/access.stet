// Who may see and do what. A saved funeral is private, so queries and mutations get it from these
// functions, and don't test the user themselves.
import calls
import server/backend { Staff, Tx, User }
import server/members { Member, Members }
import server/private_rows { Private }
import ../share/plan { Part, Plan, Terms }
import ./arrangement
import ./funeral { FamilyShare, Funeral, Job }
import ./history { Entry }
import ./notices { Audience, Notice }
import ./roles { Role }
import ./state { State }

// ## Directors
// They cover for each other, so each may see and change every funeral.

// Whether they can look after a funeral now.
pub fn can_direct(account: Member?) -> Bool {
  account is some(member)
    and member.role >= Role.director.rank()
    and not member.disabled
    and not member.invited
}

// Those who get the mail of a funeral's director: she does, or else all who could take it over.
pub fn acting_director_ids(accounts: Members, director_id: Text) -> List<Text> {
  if can_direct(accounts.get(director_id)) { return [director_id] }
  accounts.list().items.map(member => copy member.id).filter(id => can_direct(accounts.get(id)))
}

pub fn read_as_director<T>(staff: Staff, stored: Private<T>) -> read T? {
  from stored

  claim if result is not none { staff.role >= Role.director.rank() }

  if staff.role < Role.director.rank() { return none }
  stored.read(private_rows.read_as(stored.owner))
}

pub fn all_funerals(db: State, staff: Staff) -> Map<Text, Funeral> {
  var found = Map<Text, Funeral>()
  for row in db.funerals.all() {
    stored = row.value()
    if read_as_director(staff, stored) is some(funeral) { found[row.key()] = funeral }
  }

  found
}

pub fn any_funeral(db: State, staff: Staff, id: Str) -> Funeral {
  stored = db.funerals.get(id)
    else fail calls.not_found("There's no such funeral. It may have been deleted.")
  read_as_director(staff, stored) else fail calls.forbidden("Only a director can do that.")
}

// The newest comes first.
pub fn entries(db: State, staff: Staff, funeral_id: Str, limit: Size) -> List<Entry> {
  var found = List<Entry>()
  for stored in db.entries.all().under(funeral_id).reversed().limit(limit).values() {
    if read_as_director(staff, stored) is some(entry) { found.push(entry) }
  }

  found
}

// ## Providers

// A director can be asked too, as for the funeral home's own cars.
pub fn can_be_asked(account: Member?) -> Bool {
  account is some(member) and member.role >= Role.provider.rank() and not member.disabled
}

// They're disabled, or their invitation was withdrawn. One who has only lost their role isn't
// missing, since they can still answer and be mailed.
pub fn is_missing(account: Member?) -> Bool { account?.disabled else true }

pub fn parts_without_provider(accounts: Members, planned: Plan) -> List<Part> {
  planned.parts.filter(part => is_missing(accounts.get(part.provider_id)))
}

pub fn read_as_provider(user: User, stored: Private<Funeral>) -> List<Job> {
  claim every job in result { job.request.terms.provider_id == user.id }
  claim stored.read(private_rows.read_as(stored.owner)) is some(whole)
    and every job in result { whole.jobs().has(job) }
    and every job in whole.jobs() { job.request.terms.provider_id != user.id or result.has(job) }

  saved = stored.read(private_rows.read_as(stored.owner)) else return []
  saved.jobs().filter(job => job.request.terms.provider_id == user.id)
}

// Each comes with its funeral's id.
pub fn own_jobs(db: State, user: User) -> List<(Text, Job)> {
  var found = List<(Text, Job)>()
  for row in db.funerals.all_with_key(it => it.provider, user.id) {
    for job in read_as_provider(user, row.value()) { found.push((row.key(), job)) }
  }

  found
}

// This gives a provider's mutation the whole funeral to save again. It takes a Tx so that no query
// can call it.
pub fn funeral_to_answer(db: State, tx: Tx, id: Str, terms: Terms) -> Funeral {
  claim if succeeds { terms.provider_id == tx.user_id }
  claim if succeeds {
    any request in result.day.requests { request.terms.provider_id == tx.user_id }
  }

  if db.funerals.get(id) is some(stored)
      and stored.read(private_rows.read_as(stored.owner)) is some(saved)
      and terms.provider_id == tx.user_id
      and saved.jobs().any(job => job.request.terms.is_same_job(terms)) {
    // A provider who's no longer needed always gets this refusal. A later one could tell them that
    // the funeral has since been moved or canceled.
    if not saved.day.requests.any(request => request.terms.is_same_job(terms)) {
      fail calls.invalid(arrangement.outdated)
    }

    return saved
  }

  fail calls.not_found("That isn't one of your requests.")
}

// ## Families

pub fn read_as_relative(user: User, stored: Private<Funeral>) -> FamilyShare? {
  claim stored.read(private_rows.read_as(stored.owner)) is some(whole)
    and (result is none) == not whole.family_ids.has(user.id)
  claim if result is some(share) {
    stored.read(private_rows.read_as(stored.owner)) is some(whole)
      and whole.family_ids.has(user.id)
      and share == whole.family_share()
  }

  saved = try stored.read(private_rows.read_as(stored.owner))
  if saved.family_ids.has(user.id) { saved.family_share() } else { none }
}

// Each comes with its funeral's id.
pub fn family_shares(db: State, user: User) -> List<(Text, FamilyShare)> {
  var found = List<(Text, FamilyShare)>()
  for row in db.funerals.all_with_key(it => it.relative, user.id) {
    if read_as_relative(user, row.value()) is some(share) { found.push((row.key(), share)) }
  }

  found
}

// ## Mail

// A mail can wait a long time for the relay, so ask this just before it's sent. A provider keeps
// sight of their own requests whatever their role, and even once they're dropped.
pub fn may_be_told(db: State, member: Member, funeral_id: Text, audience: Audience) -> Bool {
  not member.disabled and match audience {
    :provider => true
    :director => member.role >= Role.director.rank()
    :family => db.funerals.all_with_key(it => it.relative, member.id).keys().has(funeral_id)
  }
}

// Only the mail may use this, since it answers for any user.
pub fn is_still_true(
  db: State,
  accounts: Members,
  user_id: Text,
  funeral_id: Str,
  notice: Notice,
) -> Bool {
  stored = db.funerals.get(funeral_id) else panic("only a draft is deleted, and it has no mail")
  stored.read(private_rows.read_as(stored.owner)) is some(saved)
    and notice.is_true_of(saved, accounts, user_id)
}
