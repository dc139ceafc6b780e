// What a provider sees and does.
import calls { Seen }
import time
import zone { LocalTime }
import server/backend { Now, ServerZone, Tx, User }
import server/members { Members }
import ../share/contact { Contact, whom_to_phone }
import ../share/plan { Kind, Note, Terms }
import ./access
import ./account { director_contact }
import ./arrangement { Answer, Arrangement, Offer, Question, Request }
import ./consent
import ./diary { Diary }
import ./funeral { Funeral, Job, Standing }
import ./phase { Phase }
import ./saving { Answered, save_funeral }
import ./state { database, State }
import ./today

// It has `last_accepted` if they haven't answered a change to that.
pub data OwnRequest {
  question: Question,
  funeral_name: Text,
  director: Contact?,
  kind: Kind,
  title: Text,
  instructions: Text,
  standing: Standing,
  offer: Offer?,
  last_accepted: Terms?,
  phase: Phase,
  is_in_accept_all: Bool,
}

// The earliest comes first.
export query mine(
  user: User,
  request: backend.Request,
  now: Now,
  zone: ServerZone,
) -> List<OwnRequest> {
  (accounts, local) = (database.members(), zone.to_local(now))
  database.read(request, db => {
    jobs = access.own_jobs(db, user)
    diary = Diary.of(jobs, local.date)
    jobs
      .map(((id, job)) => shown(db, accounts, diary, id, job, local))
      .sorted_by(it => (it.question.terms.date, it.question.terms.span.begins))
  })
}

fn shown(
  db: State,
  accounts: Members,
  diary: Diary,
  funeral_id: Str,
  job: Job,
  now: LocalTime,
) -> OwnRequest {
  // No date that a provider may be keeping free is left off their card, or put away early.
  claim if job.request.terms.date >= now.date { result.phase.pile is not :past }
  claim if job.request.answer is :waiting and job.request.last_accepted is some(kept) {
    result.last_accepted == kept and (kept.date < now.date or result.phase.pile is not :past)
  }

  OwnRequest {
    question: job.request.question(funeral_id),
    funeral_name: job.funeral_name,
    director: director_contact(db, accounts, job.director_id),
    kind: job.part.kind,
    title: job.part.title,
    instructions: job.part.instructions,
    standing: job.standing,
    offer: if job.standing is :declined(_) { job.request.offer_at(now) } else { none },
    last_accepted: job.request.replaced_acceptance(),
    phase: Phase.of(job, now),
    is_in_accept_all: diary.is_in_accept_all(funeral_id, job),
  }
}

export mutation accept(edit db: State, edit tx: Tx, zone: ServerZone, seen: Seen<Question>) {
  claim succeeds == may_answer(old db, old tx, zone, seen, :accepted, none)
  claim if fails {
    identical(db, old db)
  } else {
    is_answered(old db, db, seen.value, :accepted, none)
  }

  answer(edit db, edit tx, zone, seen, :accepted, none)
}

// Declining again is how an offer is changed or withdrawn.
export mutation decline(
  edit db: State,
  edit tx: Tx,
  zone: ServerZone,
  seen: Seen<Question>,
  reason: Note,
  offer: Offer? = none,
) {
  claim succeeds == may_answer(old db, old tx, zone, seen, :declined(reason), offer)
  claim if fails {
    identical(db, old db)
  } else {
    is_answered(old db, db, seen.value, :declined(reason), offer)
  }

  answer(edit db, edit tx, zone, seen, :declined(reason), offer)
}

// The caller has read one of their own requests, and it's still open.
spec fn may_answer(
  db: State,
  tx: Tx,
  zone: ServerZone,
  seen: Seen<Question>,
  given: Answer,
  offer: Offer?,
) -> Bool {
  question = seen.value
  db.funeral(question.funeral_id) is some(saved)
    and saved.day.stage is not :canceled
    and saved.day.plan.date >= today.date_in(zone, tx.now)
    and question.terms.provider_id == tx.user_id
    and consent.is_open_to(saved.day, question, given)
    and (given is :accepted
      or not consent.has_accepted(saved.day, question.terms)
      or not consent.has_begun(question.terms, zone.to_local(tx.now)))
    and (offer is not some(it) or consent.may_offer(it, question.terms, zone.to_local(tx.now)))
    and seen.check_unchanged(question, arrangement.outdated) succeeds
}

// That request has the answer and the offer that were given, and the plan and every other request
// are as they were. After a decline, with an offer or not, the day is neither released nor ready.
spec fn is_answered(
  before: State,
  after: State,
  question: Question,
  given: Answer,
  offer: Offer?,
) -> Bool {
  was = before.funeral(question.funeral_id) else return false
  now = after.funeral(question.funeral_id) else return false
  after.funerals.differs_only_at(before.funerals, question.funeral_id)
    and now.day.plan == was.day.plan
    and (given is :accepted or (now.day.stage is not :released and not now.day.is_ready()))
    and any i in 0..was.day.requests.size {
      consent.is_as_seen(was.day.requests[i], question)
        and i < now.day.requests.size
        and now.day.requests == was.day.requests.with_item_at(i, Request {
          ..was.day.requests[i],
          answer: given,
          offer,
          answer_count: now.day.requests[i].answer_count,
        })
    }
}

fn answer(
  edit db: State,
  edit tx: Tx,
  zone: ServerZone,
  seen: Seen<Question>,
  given: Answer,
  offer: Offer?,
) {
  Question { funeral_id, terms, .. } = seen.value
  saved = access.funeral_to_answer(db, tx, funeral_id, terms)
  saved.check_not_over(today.date_in(zone, tx.now))
  whom = whom_to_phone(director_contact(db, tx.members, saved.director_id))
  if given is not :accepted {
    saved.day.check_not_bound(terms, zone.to_local(tx.now), whom)
  }

  var changed = copy saved
  changed.day.answer(seen.value, given, offer: offer, whom_to_phone: whom)
  if offer is some(offered) { offered.check(terms, zone.to_local(tx.now)) }

  // The request is current. But if it changed on their screen a moment ago, they haven't read it,
  // and this refuses their first press.
  seen.check_unchanged(seen.value, arrangement.outdated)
  save_funeral(edit db, edit tx, funeral_id, saved, changed, answered: :one(seen), zone: zone)
}

// ## Accept all

pub const outdated_list =
  "Your requests have changed since you saw them, so none was accepted. Please look at them again."

// Accepts just the requests that the button counted, or else none of them. Returns how many.
export mutation accept_all(
  user: User,
  edit db: State,
  edit tx: Tx,
  zone: ServerZone,
  seen: Seen<List<Question>>,
) -> Int {
  claim every id: Text { does_no_harm(old db.funeral(id), db.funeral(id), tx.user_id) }
  claim if succeeds {
    result == seen.value.size and every id: Text {
      accepts_just(seen.value, tx.user_id, id, old db.funeral(id), db.funeral(id))
    }
  }

  claim if succeeds {
    due_before = acceptable(access.own_jobs(old db, user), today.date_in(zone, old tx.now))
    every question in seen.value { due_before.has(question) and is_accepted(db, question) }
  }

  due = acceptable(access.own_jobs(db, user), today.date_in(zone, tx.now))
  seen.check_unchanged(seen.value.filter(question => due.has(question)), outdated_list)
  answered: Answered = :several(seen)
  for done, question in seen.value {
    invariant every id: Text {
      accepts_just(seen.value, tx.user_id, id, old db.funeral(id), db.funeral(id))
    }

    invariant every i in 0..done { is_accepted(db, seen.value[i]) }

    accept_counted(edit db, edit tx, question, answered)
  }

  seen.value.size
}

fn accept_counted(edit db: State, edit tx: Tx, question: Question, answered: Answered) {
  proved require answered is :several(seen) and seen.value.has(question)
  spec id = question.funeral_id
  claim if fails { identical(db, old db) } else { db.funerals.differs_only_at(old db.funerals, id) }
  claim if succeeds {
    is_accepted(db, question)
      and accepts_just([question], tx.user_id, id, old db.funeral(id), db.funeral(id))
  }

  saved = access.funeral_to_answer(db, tx, question.funeral_id, question.terms)
  var changed = copy saved
  changed.day.accept_waiting(question)
  save_funeral(edit db, edit tx, question.funeral_id, saved, changed, answered: answered)
}

// No part moves, nothing is released, and no decline or other provider's request is touched.
spec fn does_no_harm(before: Funeral?, after: Funeral?, user_id: Str) -> Bool {
  (some(was), some(now)) = (before, after) else return before == after
  now.day.plan == was.day.plan
    and now.day.stage == was.day.stage
    and now.day.requests.size == was.day.requests.size
    and every i, request in was.day.requests {
      if request.answer is :declined(_) or request.terms.provider_id != user_id {
        now.day.requests[i] == request
      }
    }
}

// All that has changed is that waiting requests, which `counted` names, are accepted.
spec fn accepts_just(
  counted: [Question],
  user_id: Str,
  id: Str,
  before: Funeral?,
  after: Funeral?,
) -> Bool {
  (some(was), some(now)) = (before, after) else return before == after
  now == Funeral { ..was, day: Arrangement { ..was.day, requests: now.day.requests } }
    and now.day.requests.size == was.day.requests.size
    and every i, request in was.day.requests {
      now.day.requests[i] == request
        or (request.answer is :waiting
          and request.terms.provider_id == user_id
          and was.day.stage is not :canceled
          and request.answer_count < 50
          and now.day.requests[i]
            == Request { ..request, answer: :accepted, answer_count: request.answer_count + 1 }
          and any it in counted { it.funeral_id == id and consent.is_as_seen(request, it) })
    }
}

spec fn is_accepted(db: State, question: Question) -> Bool {
  db.funeral(question.funeral_id) is some(saved) and consent.has_accepted(saved.day, question.terms)
}

fn acceptable(jobs: [(Text, Job)], date_today: time.Date) -> Set<Question> {
  claim every question: Question {
    result.has(question) == any it in jobs {
      question == it.1.request.question(it.0)
        and consent.is_free_to_accept(it.0, it.1, jobs, date_today)
    }
  }

  diary = Diary.of(jobs, date_today)
  var due = Set<Question>()
  for (id, job) in jobs {
    if diary.is_in_accept_all(id, job) { due.add(job.request.question(id)) }
  }

  due
}
