// What a provider sees and does.
import calls { Seen }
import time
import server/backend { Now, ServerZone, Tx, User }
import ../share/contact { Contact }
import ../share/plan { Kind, Note, Terms }
import ./access
import ./account { contact_of }
import ./arrangement { Answer }
import ./funeral { Job, Standing }
import ./saving { save_funeral }
import ./state { State }
import ./today

// Exactly what a provider was shown when they answered.
pub data Question { funeral_id: Text, terms: Terms, round: Int }

pub data OwnRequest {
  question: Question,
  funeral_name: Text,
  director: Contact,
  kind: Kind,
  title: Text,
  instructions: Text,
  standing: Standing,
  last_accepted: Terms?,
  is_over: Bool,
}

// The earliest comes first.
export query mine(user: User, db: State, now: Now, zone: ServerZone) -> List<OwnRequest> {
  date_today = today.date_in(zone, now)
  access.own_jobs(db, user)
    .map(((id, job)) => shown(db, id, job, date_today))
    .sorted_by(request => (request.question.terms.date, request.question.terms.span.begins))
}

fn shown(db: State, funeral_id: Str, job: Job, date_today: time.Date) -> OwnRequest {
  OwnRequest {
    question: Question { funeral_id, terms: job.request.terms, round: job.request.round },
    funeral_name: job.funeral_name,
    director: contact_of(db, job.director_id),
    kind: job.part.kind,
    title: job.part.title,
    instructions: job.part.instructions,
    standing: job.standing,
    last_accepted: job.request.last_accepted,
    is_over: job.request.terms.date < date_today,
  }
}

export mutation accept(edit db: State, edit tx: Tx, zone: ServerZone, seen: Seen<Question>) {
  answer(edit db, edit tx, zone, seen, :accepted)
}

export mutation decline(
  edit db: State,
  edit tx: Tx,
  zone: ServerZone,
  seen: Seen<Question>,
  reason: Note,
) {
  answer(edit db, edit tx, zone, seen, :declined(reason))
}

fn answer(edit db: State, edit tx: Tx, zone: ServerZone, seen: Seen<Question>, given: Answer) {
  Question { funeral_id, terms, round } = seen.value
  saved = access.funeral_to_answer(db, tx, funeral_id, terms)
  saved.check_not_over(today.date_in(zone, tx.now))
  var changed = copy saved
  changed.day.answer(terms, round, given)

  // The request is current. But if it changed on their screen a moment ago, they haven't read it,
  // and this refuses their first press.
  seen.check_unchanged(seen.value, arrangement.outdated)
  save_funeral(edit db, edit tx, funeral_id, saved, changed)
}
