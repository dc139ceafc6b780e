// What a director reads.
import time
import zone { LocalTime }
import server/backend { Now, Request, ServerZone, Staff }
import server/members { Members }
import ../share/contact { Contact }
import ../share/plan { Part, Plan }
import ../share/timetable { Span }
import ./access
import ./account { contact_of }
import ./account_state { AccountState }
import ./arrangement { Answer, Arrangement, Offer }
import ./consent
import ./funeral { Details, Funeral }
import ./history { Event }
import ./state { database, State }
import ./today

// Where a funeral stands, which says what its director has to do next. It's `on_hold` if it would
// be ready, but a provider who accepted is missing.
pub type Status = draft | declined | waiting | on_hold | ready | released | canceled

fn status_of(accounts: Members, day: Arrangement) -> Status {
  // She's offered the release just when it would be allowed, and is never left waiting for nobody.
  claim if consent.is_sound(day) {
    (result is :ready)
      == (day.stage is :asking
        and consent.has_all_consent(day)
        and consent.has_every_provider(day, accounts))
  }

  claim if result is :waiting { not day.waiting_ids().is_empty() }
  claim (result is :released) == (day.stage is :released)

  match day.stage {
    :draft => :draft
    :asking if day.is_ready() => if lacks_provider(accounts, day) { :on_hold } else { :ready }
    :asking if day.requests.any(request => request.answer is :declined(_)) => :declined
    :asking => :waiting
    :released => :released
    :canceled => :canceled
  }
}

fn lacks_provider(accounts: Members, day: Arrangement) -> Bool {
  not access.parts_without_provider(accounts, day.plan).is_empty()
}

// Providers have been asked about it, and it's still to take place.
fn is_booked(saved: Funeral, date_today: time.Date) -> Bool {
  saved.day.stage is :asking | :released and not saved.is_over(date_today)
}

fn needs_director(accounts: Members, saved: Funeral, date_today: time.Date) -> Bool {
  saved.day.stage is not :canceled
    and not saved.is_over(date_today)
    and not access.can_direct(accounts.get(saved.director_id))
}

pub data Summary {
  key id: Text,
  name: Text,
  date: time.Date,
  start: time.TimeOfDay,
  status: Status,
  is_over: Bool,
  needs_provider: Bool,
  needs_director: Bool,
  part_count: Int,
  accepted_count: Int,
  waiting_for: List<Text>,
}

// The earliest comes first.
export query list(staff: Staff, request: Request, now: Now, zone: ServerZone) -> List<Summary> {
  accounts = database.members()
  database.read(request, db => summaries(db, accounts, staff, today.date_in(zone, now)))
}

fn summaries(db: State, accounts: Members, staff: Staff, date_today: time.Date) -> List<Summary> {
  access.all_funerals(db, staff)
    .map((id, saved) => Summary {
      id,
      name: saved.details.name,
      date: saved.day.plan.date,
      start: saved.day.plan.start,
      status: status_of(accounts, saved.day),
      is_over: saved.is_over(date_today),
      needs_provider: is_booked(saved, date_today) and lacks_provider(accounts, saved.day),
      needs_director: needs_director(accounts, saved, date_today),
      part_count: saved.day.plan.parts.size,
      accepted_count: saved.day.requests.count(request => request.answer is :accepted),
      waiting_for: names_waited_for(db, saved),
    })
    .sorted_by(summary => (summary.date, summary.start))
}

spec fn are_waited_for(names: [Text], db: State, saved: Funeral) -> Bool {
  ids = saved.day.waiting_ids()
  names.size == ids.size and every i in 0..ids.size { names[i] == contact_of(db, ids[i]).name }
}

fn names_waited_for(db: State, saved: Funeral) -> List<Text> {
  saved.day.waiting_ids().map(id => Text(contact_of(db, id).name))
}

// A part of the day, with its answer. In a draft it has none, since nobody has been asked. It
// `needs_provider` if its provider is missing while the funeral is booked, and `is_binding` if it's
// accepted and has begun.
pub data Booking {
  part: Part,
  span: Span,
  provider: Contact,
  provider_account: AccountState,
  needs_provider: Bool,
  answer: Answer?,
  is_binding: Bool,
  offer: Offer?,
  asked_at: Moment?,
}

pub data Relative { key id: Text, contact: Contact, account: AccountState }

pub data Overview {
  id: Text,
  details: Details,
  director: Text,
  is_mine: Bool,
  needs_director: Bool,
  plan: Plan,
  status: Status,
  is_over: Bool,
  bookings: List<Booking>,
  family: List<Relative>,
  waiting_for: List<Text>,
}

export query one(staff: Staff, request: Request, now: Now, zone: ServerZone, id: Text) -> Overview {
  accounts = database.members()
  database.read(request, db => overview_of(db, accounts, staff, zone.to_local(now), id))
}

fn overview_of(db: State, accounts: Members, staff: Staff, now: LocalTime, id: Str) -> Overview {
  claim if succeeds {
    db.funeral(id) is some(it) and are_waited_for(result.waiting_for, db, it)
  }

  saved = access.any_funeral(db, staff, id)
  Overview {
    id,
    details: saved.details,
    director: contact_of(db, saved.director_id).name,
    is_mine: saved.director_id == staff.id,
    needs_director: needs_director(accounts, saved, now.date),
    plan: saved.day.plan,
    status: status_of(accounts, saved.day),
    is_over: saved.is_over(now.date),
    bookings: bookings_of(db, accounts, saved, now),
    family: saved.family_ids.map(it => relative_of(db, accounts, it)),
    waiting_for: names_waited_for(db, saved),
  }
}

fn relative_of(db: State, accounts: Members, id: Str) -> Relative {
  Relative { id, contact: contact_of(db, id), account: AccountState.of(accounts.get(id)) }
}

fn bookings_of(db: State, accounts: Members, saved: Funeral, now: LocalTime) -> List<Booking> {
  day = saved.day
  spans = day.plan.spans()
  var bookings = List<Booking>()
  for i, part in day.plan.parts {
    provider = accounts.get(part.provider_id)
    bookings.push(Booking {
      part,
      span: spans[i],
      provider: contact_of(db, part.provider_id),
      provider_account: AccountState.of(provider),
      needs_provider: is_booked(saved, now.date) and access.is_missing(provider),
      answer: day.requests.get(i)?.answer,
      is_binding: day.requests.get(i) is some(request) and request.is_binding(now),
      offer: if day.stage is :asking { day.requests[i].offer_at(now) } else { none },
      asked_at: day.requests.get(i)?.asked_at,
    })
  }

  bookings
}

pub data HistoryLine { at: Moment, who: Text, event: Event }

export query recent_history(staff: Staff, db: State, id: Text) -> List<HistoryLine> {
  access.entries(db, staff, id, 200).map(entry => HistoryLine {
    at: entry.at,
    who: contact_of(db, entry.user_id).name,
    event: entry.event,
  })
}

// Each place that a plan has used.
export query places(staff: Staff, db: State) -> List<Text> {
  var used = Set<Text>()
  for _, saved in access.all_funerals(db, staff) {
    for terms in saved.day.plan.terms() { used.add(terms.place) }
  }

  used.into_list().sorted()
}
