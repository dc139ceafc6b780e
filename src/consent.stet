// What has to be true of a funeral. On purpose, it shares only `Plan.terms` with the steps in
// arrangement.stet that make it so.
//
// First come the rules that `State.rules` holds every change to, in the same groups. After them are
// the spec functions for the claims about answers, offers and "Accept all", which never run.
import time
import zone { LocalTime }
import server/members { Members }
import ../share/plan { Plan, Terms }
import ./arrangement { Answer, Arrangement, Offer, Question, Request, Stage }
import ./funeral { Dropped, Funeral, Job }

// ## Every change: who may make it

// All that a provider can do to a day is answer, which may take back its release.
pub fn is_only_answered(before: Arrangement, after: Arrangement) -> Bool {
  after.plan == before.plan
    and (after.stage == before.stage or (before.stage is :released and after.stage is :asking))
}

// ## Every change: plans

// It has up to 20 parts, each once, and lies within its date. The limits are written out from
// NOTES.md, so that a slip in `Plan.problem` or its constants can't change them too.
pub fn fits_in_a_day(planned: Plan) -> Bool {
  parts = planned.parts
  parts.size <= 20
    and (every i in 0..parts.size {
      every j in 0..i { parts[j].id != parts[i].id }
    })
    and planned.terms().all(terms => 0 <= terms.span.begins and terms.span.ends <= 24 * 60)
}

// A fixed part begins at exactly its time, and no part is left less than its length or its travel.
pub fn keeps_to_its_times(planned: Plan) -> Bool {
  (parts, terms) = (planned.parts, planned.terms())
  every i in 0..parts.size {
    (timing, span) = (parts[i].timing, terms[i].span)
    (timing.fixed_at is not some(it) or span.begins == it.hour * 60 + it.minute)
      and span.ends == span.begins + timing.length
      and (timing.is_alongside
        or every j in 0..i { terms[j].span.ends + timing.travel <= span.begins })
  }
}

// No part gives way to a new one that's just like it, whose provider would be asked again though
// their time and place are as they were.
pub fn swaps_no_part_for_its_like(before: Plan, after: Plan) -> Bool {
  (was, now) = (before.terms(), after.terms())
  every i in 0..now.size {
    every j in 0..was.size {
      before.parts.any(part => part.id == after.parts[i].id)
        or after.parts.any(part => part.id == before.parts[j].id)
        or after.parts[i].kind != before.parts[j].kind
        or now[i].provider_id != was[j].provider_id
        or now[i].date != was[j].date
        or now[i].span != was[j].span
        or now[i].place != was[j].place
    }
  }
}

// ## Every change: requests

// A request with new terms starts unanswered, in a round that no earlier request had.
pub fn asks_afresh_if_changed(before: Arrangement, after: Arrangement) -> Bool {
  before.round <= after.round and after.requests.all(request => {
    before.requests.any(earlier => earlier.terms == request.terms)
      or (request.answer is :waiting and before.round < request.round <= after.round)
  })
}

// A request whose terms are as they were is the same request, and only its provider can change its
// answer or its offer. Each change is counted, and not even they can make it unanswered again.
pub fn keeps_answer_if_unchanged(before: Arrangement, after: Arrangement, user_id: Str) -> Bool {
  after.requests.all(request => {
    before.requests.all(earlier => earlier.terms != request.terms)
      or before.requests.any(earlier => {
        earlier.terms == request.terms
          and earlier.round == request.round
          and if earlier.answer == request.answer and earlier.offer == request.offer {
            request.answer_count == earlier.answer_count
          } else {
            request.terms.provider_id == user_id
              and request.answer is not :waiting
              and request.answer_count > earlier.answer_count
          }
      })
  })
}

// The mail and the history rely on this, to tell a new request by its round.
pub fn has_no_future_round(day: Arrangement) -> Bool {
  day.requests.all(request => request.round <= day.round)
}

// Each change to an answer is kept in the history and may be mailed, so this bounds what a provider
// can cost. The limit is written out from NOTES.md, with one more for backing out.
pub fn has_few_answers(day: Arrangement) -> Bool {
  day.requests.all(it => it.answer_count <= if it.answer is :declined(_) { 51 } else { 50 })
}

// ## Every change: stages

// A funeral that doesn't exist, yet or any more, has no stage.
pub fn is_next_stage(before: Stage?, after: Stage?) -> Bool {
  match before {
    none => after is none | some(:draft)
    some(:draft) => after is none | some(:draft | :asking)
    some(:asking | :released) => after is some(:asking | :released | :canceled)
    some(:canceled) => after is some(:canceled)
  }
}

pub fn is_sound(day: Arrangement) -> Bool {
  asks_what_is_planned(day) and (day.stage is not :released or has_all_consent(day))
}

// Once a plan is sent, each of its parts has a request for its current provider, time and place.
pub fn asks_what_is_planned(day: Arrangement) -> Bool {
  if day.stage is :draft { return day.requests.is_empty() }
  planned = day.plan.terms()
  planned.size > 0
    and day.requests.size == planned.size
    and every i in 0..planned.size { day.requests[i].terms == planned[i] }
}

// There's a schedule, and every provider has accepted their current time and place in it.
pub fn has_all_consent(day: Arrangement) -> Bool {
  planned = day.plan.terms()
  planned.size > 0 and day.requests.size == planned.size and every i in 0..planned.size {
    day.requests[i].terms == planned[i] and day.requests[i].answer is :accepted
  }
}

// Releasing is a step of its own, which no answer and no new plan brings with it.
pub fn releases_on_its_own(before: Arrangement, after: Arrangement) -> Bool {
  if before.stage is :released or after.stage is not :released { return true }
  after.plan == before.plan and after.requests == before.requests
}

// No schedule becomes released while one of its providers is disabled or gone.
pub fn releases_with_nobody_missing(
  before: Arrangement,
  after: Arrangement,
  accounts: Members,
) -> Bool {
  before.stage is :released or after.stage is not :released or has_every_provider(after, accounts)
}

pub fn has_every_provider(day: Arrangement, accounts: Members) -> Bool {
  day.plan.parts.all(part => accounts.get(part.provider_id) is some(it) and not it.disabled)
}

// A schedule stays released only with the same parts, in the same order and on the same terms. It's
// taken back only if those change, or someone declines.
pub fn takes_back_if_changed(before: Arrangement, after: Arrangement) -> Bool {
  match (before.stage, after.stage) {
    (:released, :released) => after.plan.terms() == before.plan.terms()
    (:released, :asking) => after.plan.terms() != before.plan.terms()
      or after.requests.any(request => request.answer is :declined(_))
    else => true
  }
}

// Canceling leaves the plan and the answers as they were, for good.
pub fn is_frozen_if_canceled(before: Arrangement, after: Arrangement) -> Bool {
  after.stage is not :canceled or after == Arrangement { ..before, stage: :canceled }
}

// ## Every change: memory of what a provider had

// That provider has a request for that part, at whatever time and place.
pub fn is_needed(day: Arrangement, terms: Terms) -> Bool {
  day.requests.any(request => {
    request.terms.part_id == terms.part_id and request.terms.provider_id == terms.provider_id
  })
}

// Whoever has been asked about a part is either still needed for it, or dropped from it.
pub fn forgets_nobody(before: Funeral, after: Funeral) -> Bool {
  if before.day.stage is :draft { return true }
  before.day.requests.all(request => {
    is_needed(after.day, request.terms) or after.dropped.any(it => it.request == request)
  }) and before.dropped.all(it => is_needed(after.day, it.request.terms) or after.dropped.has(it))
}

// A dropped provider keeps the part as it last was for them, and gets nothing of a later plan.
pub fn drops_as_it_was(before: Funeral, after: Funeral) -> Bool {
  after.dropped.all(it => before.dropped.has(it) or was_asked(before.day, it))
}

fn was_asked(day: Arrangement, dropped: Dropped) -> Bool {
  any i in 0..min(day.requests.size, day.plan.parts.size) {
    day.requests[i] == dropped.request and day.plan.parts[i] == dropped.part
  }
}

// Nobody is dropped from a part that they still have, or from a draft.
pub fn drops_nobody_needed(saved: Funeral) -> Bool {
  saved.dropped.all(
    it => saved.day.stage is not :draft and not is_needed(saved.day, it.request.terms)
  )
}

// An unanswered request keeps the terms that its provider had accepted for that part, through any
// number of changes, and even if they lost the part in between. It never has anyone else's.
pub fn remembers_acceptances(before: Funeral, after: Funeral) -> Bool {
  if before.day.stage is :draft { return true }
  after.day.requests.all(request => {
    request.answer is not :waiting
      or before.day.requests.any(earlier => follows_from(request, earlier))
      or before.dropped.any(it => follows_from(request, it.request))
      or (request.last_accepted is none
        and not before.day.requests.any(earlier => is_for_same_job(request, earlier))
        and not before.dropped.any(it => is_for_same_job(request, it.request)))
  })
}

fn follows_from(request: Request, earlier: Request) -> Bool {
  is_for_same_job(request, earlier)
    and request.last_accepted
      == if earlier.answer is :accepted { some(earlier.terms) } else { earlier.last_accepted }
}

fn is_for_same_job(request: Request, other: Request) -> Bool {
  request.terms.part_id == other.terms.part_id
    and request.terms.provider_id == other.terms.provider_id
}

// ## What's claimed of answers

pub spec fn is_as_seen(request: Request, seen: Question) -> Bool {
  request.terms == seen.terms
    and request.round == seen.round
    and request.answer_count == seen.answer_count
}

pub spec fn is_current(day: Arrangement, seen: Question) -> Bool {
  any request in day.requests { is_as_seen(request, seen) }
}

// It's current, and they've given fewer than 50 answers to it or are backing out.
pub spec fn is_open_to(day: Arrangement, seen: Question, given: Answer) -> Bool {
  any request in day.requests {
    is_as_seen(request, seen)
      and (request.answer_count < 50 or (request.answer is :accepted and given is :declined(_)))
  }
}

pub spec fn has_accepted(day: Arrangement, terms: Terms) -> Bool {
  any request in day.requests { request.terms == terms and request.answer is :accepted }
}

pub spec fn has_begun(terms: Terms, now: LocalTime) -> Bool {
  now.date > terms.date
    or (now.date == terms.date and now.time.hour * 60 + now.time.minute >= terms.span.begins)
}

// That request has gone, or its answer has changed since.
spec fn is_outdated(day: Arrangement, seen: Question) -> Bool {
  seen.round <= day.round and every request in day.requests {
    request.terms != seen.terms
      or request.round != seen.round
      or request.answer_count > seen.answer_count
  }
}

// Every change passes `asks_afresh_if_changed` and `keeps_answer_if_unchanged`. So a request that's
// outdated never becomes current again, even if the change is undone. The claim has the last
// `require` again, so it holds through any number of changes.
pub proof fn stays_outdated(before: Arrangement, after: Arrangement, user_id: Str, seen: Question) {
  require asks_afresh_if_changed(before, after)
    and keeps_answer_if_unchanged(before, after, user_id)
  require is_outdated(before, seen)
  claim is_outdated(after, seen) and not is_current(after, seen)
}

// ## What's claimed of offers

pub spec fn is_to_come(offer: Offer, now: LocalTime) -> Bool {
  offer.date > now.date
    or (offer.date == now.date
      and offer.begins.hour * 60 + offer.begins.minute > now.time.hour * 60 + now.time.minute)
}

// It isn't the time asked, hasn't passed, and would end the part by midnight.
pub spec fn may_offer(offer: Offer, asked: Terms, now: LocalTime) -> Bool {
  begins = offer.begins.hour * 60 + offer.begins.minute
  (offer.date != asked.date or begins != asked.span.begins)
    and is_to_come(offer, now)
    and begins + asked.span.ends - asked.span.begins <= 24 * 60
}

// ## What's claimed of "Accept all"

// "Accept all" takes a request that's waiting and isn't past, unless it has a minute in common with
// an accepted or waiting one for another funeral. Each of `own` comes with its funeral's id.
pub spec fn is_free_to_accept(id: Str, job: Job, own: [(Text, Job)], today: time.Date) -> Bool {
  terms = job.request.terms
  job.standing is :waiting and terms.date >= today and every other in own {
    theirs = other.1.request.terms
    other.0 == id
      or other.1.standing is :declined(_) | :dropped | :canceled
      or theirs.date != terms.date
      or theirs.span.ends <= terms.span.begins
      or theirs.span.begins >= terms.span.ends
  }
}
