// What a director reads.
import time
import server/backend { Now, ServerZone, Staff }
import ../share/contact { Contact }
import ../share/plan { Part, Plan }
import ../share/timetable { Span }
import ./access
import ./account { contact_of }
import ./arrangement { Answer, Arrangement, Stage }
import ./consent
import ./funeral { Details, Funeral }
import ./history { Event }
import ./state { State }
import ./today

// Where a funeral stands, which says what its director has to do next.
pub type Status = draft | declined | waiting | ready | released | canceled

fn status_of(day: Arrangement) -> Status {
  // She's offered the release just when it would be allowed, and is never left waiting for nobody.
  claim if consent.is_sound(day) {
    (result is :ready) == (day.stage is :asking and consent.has_all_consent(day))
  }

  claim if result is :waiting { not day.waiting_ids().is_empty() }
  claim (result is :released) == (day.stage is :released)

  match day.stage {
    :draft => :draft
    :asking if day.is_ready() => :ready
    :asking if day.requests.any(request => request.answer is :declined(_)) => :declined
    :asking => :waiting
    :released => :released
    :canceled => :canceled
  }
}

pub data Summary {
  key id: Text,
  name: Text,
  date: time.Date,
  start: time.TimeOfDay,
  status: Status,
  is_over: Bool,
  part_count: Int,
  accepted_count: Int,
  waiting_for: List<Text>,
}

// The earliest comes first.
export query list(staff: Staff, db: State, now: Now, zone: ServerZone) -> List<Summary> {
  date_today = today.date_in(zone, now)
  access.all_funerals(db, staff)
    .map((id, saved) => Summary {
      id,
      name: saved.details.name,
      date: saved.day.plan.date,
      start: saved.day.plan.start,
      status: status_of(saved.day),
      is_over: saved.is_over(date_today),
      part_count: saved.day.plan.parts.size,
      accepted_count: saved.day.requests.count(request => request.answer is :accepted),
      waiting_for: names_waited_for(db, saved),
    })
    .sorted_by(summary => (summary.date, summary.start))
}

spec fn are_waited_for(names: [Text], db: State, saved: Funeral) -> Bool {
  ids = saved.day.waiting_ids()
  names.size == ids.size and every i in 0..ids.size { names[i] == contact_of(db, ids[i]).name }
}

fn names_waited_for(db: State, saved: Funeral) -> List<Text> {
  saved.day.waiting_ids().map(id => Text(contact_of(db, id).name))
}

// A part of the day, with its answer. In a draft it has none, since nobody has been asked.
pub data Booking { part: Part, span: Span, provider: Contact, answer: Answer?, asked_at: Moment? }

pub data Relative { key id: Text, contact: Contact }

pub data Overview {
  id: Text,
  details: Details,
  director: Text,
  is_mine: Bool,
  plan: Plan,
  status: Status,
  is_over: Bool,
  bookings: List<Booking>,
  family: List<Relative>,
  waiting_for: List<Text>,
}

export query one(staff: Staff, db: State, now: Now, zone: ServerZone, id: Text) -> Overview {
  claim if succeeds {
    db.funeral(id) is some(it) and are_waited_for(result.waiting_for, db, it)
  }

  saved = access.any_funeral(db, staff, id)
  Overview {
    id,
    details: saved.details,
    director: contact_of(db, saved.director_id).name,
    is_mine: saved.director_id == staff.id,
    plan: saved.day.plan,
    status: status_of(saved.day),
    is_over: saved.is_over(today.date_in(zone, now)),
    bookings: bookings_of(db, saved.day),
    family: saved.family_ids.map(it => Relative { id: it, contact: contact_of(db, it) }),
    waiting_for: names_waited_for(db, saved),
  }
}

fn bookings_of(db: State, day: Arrangement) -> List<Booking> {
  spans = day.plan.spans()
  var bookings = List<Booking>()
  for i, part in day.plan.parts {
    bookings.push(Booking {
      part,
      span: spans[i],
      provider: contact_of(db, part.provider_id),
      answer: day.requests.get(i)?.answer,
      asked_at: day.requests.get(i)?.asked_at,
    })
  }

  bookings
}

pub data HistoryLine { at: Moment, who: Text, event: Event }

export query recent_history(staff: Staff, db: State, id: Text) -> List<HistoryLine> {
  access.entries(db, staff, id, 200).map(entry => HistoryLine {
    at: entry.at,
    who: contact_of(db, entry.user_id).name,
    event: entry.event,
  })
}

// Each place that a plan has used.
export query places(staff: Staff, db: State) -> List<Text> {
  var used = Set<Text>()
  for _, saved in access.all_funerals(db, staff) {
    for terms in saved.day.plan.terms() { used.add(terms.place) }
  }

  used.into_list().sorted()
}
