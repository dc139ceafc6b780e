// A plan, and how far its providers have agreed to it. These are the only steps that it can take.
// consent.stet says what has to be true of them.
import calls
import time
import zone { LocalTime }
import ../share/plan { Note, Plan, Terms }
import ../share/timetable { minute_of }
import ./consent

// Providers know nothing of a draft, and the family sees the times only while they're released.
pub type Stage = draft | asking | released | canceled

pub type Answer = waiting | accepted | declined(reason: Note)

// Another date and time to begin, for the same length and place.
pub data Offer { date: time.Date, begins: time.TimeOfDay }

fn Offer.has_passed(self, now: LocalTime) -> Bool {
  (@date, minute_of(@begins)) <= (now.date, minute_of(now.time))
}

// It goes by the provider's own terms alone, so that they learn nothing of the rest of the day.
pub fn Offer.check(self, asked: Terms, now: LocalTime) {
  claim succeeds == consent.may_offer(self, asked, now)

  begins = minute_of(@begins)
  if @date == asked.date and begins == asked.span.begins {
    fail calls.invalid("That's the time that you were asked for, so it can't be offered.")
  }

  if @has_passed(now) {
    fail calls.invalid("The time that you've offered has already passed.")
  }

  if begins + (asked.span.ends - asked.span.begins) > timetable.minutes_in_day {
    fail calls.invalid("At that time, your part would run past midnight.")
  }
}

// What one provider is asked about one part. `round` tells it from an earlier request that had the
// same terms, and `last_accepted` is what they'd agreed to before it, if anything. `answer_count`
// goes up whenever its answer or its offer changes.
pub data Request {
  terms: Terms,
  round: Int,
  asked_at: Moment,
  answer: Answer = :waiting,
  answer_count: Int = 0,
  last_accepted: Terms? = none,
  offer: Offer? = none,
} where offer is none or answer is :declined(_)

// A request keeps its offer when that time passes, or when it's dropped or canceled. So only show
// one that comes from here, and only while the request is current.
pub fn Request.offer_at(self, now: LocalTime) -> Offer? {
  claim result == if @offer is some(it) and consent.is_to_come(it, now) { @offer } else { none }

  if @offer is some(offer) and not offer.has_passed(now) { offer } else { none }
}

// A request as its provider was shown it, which a new round or a new answer makes outdated. The
// funeral's id is only for finding its arrangement.
pub data Question { funeral_id: Text, terms: Terms, round: Int, answer_count: Int }

pub fn Request.question(self, funeral_id: Str) -> Question {
  Question { funeral_id, terms: @terms, round: @round, answer_count: @answer_count }
}

fn Request.asks(self, seen: Question) -> Bool {
  @terms == seen.terms and @round == seen.round and @answer_count == seen.answer_count
}

// What its provider had accepted, for as long as they haven't answered the change to it.
pub fn Request.replaced_acceptance(self) -> Terms? {
  if @answer is :waiting { @last_accepted } else { none }
}

// An acceptance can't be taken back from the minute that its part begins.
pub fn Request.is_binding(self, now: LocalTime) -> Bool {
  claim result == (@answer is :accepted and consent.has_begun(@terms, now))

  @answer is :accepted and (@terms.date, @terms.span.begins) <= (now.date, minute_of(now.time))
}

// Once it's sent, it has a request for each part, in the plan's order. `round` goes up whenever the
// terms change.
pub data Arrangement {
  plan: Plan,
  stage: Stage = :draft,
  round: Int = 0,
  requests: List<Request> = [],
  was_ever_released: Bool = false,
}

pub fn Arrangement.send(edit self, now: Moment) {
  @check_not_canceled()
  if @stage is not :draft { fail calls.invalid("The requests have already been sent.") }
  if @plan.parts.is_empty() { fail calls.invalid("Add a part to the day first.") }
  @ask(now, [])
}

// `dropped` has the last request of each provider who lost a part, in case they're given it back.
pub fn Arrangement.revise(edit self, revised: Plan, now: Moment, dropped: [Request] = []) {
  claim if consent.is_sound(old self) { consent.is_sound(self) }
  claim if succeeds { @plan == revised }

  @check_not_canceled()
  if @stage is not :draft and revised.parts.is_empty() {
    fail calls.invalid("Keep at least one part, or cancel the funeral.")
  }

  has_new_terms = revised.terms() != @plan.terms()
  @plan = revised
  if has_new_terms and @stage is not :draft { @ask(now, dropped) }
}

// Brings the requests into line with the plan, and takes back any release.
fn Arrangement.ask(edit self, now: Moment, dropped: [Request]) {
  @round += 1
  @requests = @plan.terms().map(terms => request_for(terms, @requests, dropped, @round, now))
  @stage = :asking
}

fn request_for(
  terms: Terms,
  earlier: [Request],
  dropped: [Request],
  round: Int,
  now: Moment,
) -> Request {
  if earlier.first_where(request => request.terms == terms) is some(unchanged) { return unchanged }
  Request { terms, round, asked_at: now, last_accepted: last_accepted(terms, earlier + dropped) }
}

fn last_accepted(terms: Terms, earlier: [Request]) -> Terms? {
  replaced = try earlier.first_where(request => request.terms.is_same_job(terms))
  if replaced.answer is :accepted { replaced.terms } else { replaced.last_accepted }
}

pub fn Arrangement.answer(
  edit self,
  seen: Question,
  answer: Answer,
  offer: Offer? = none,
  whom_to_phone: Str = "the director",
) {
  require offer is none or answer is :declined(_)
  claim if consent.is_sound(old self) { consent.is_sound(self) }
  claim succeeds == (old @stage is not :canceled and consent.is_open_to(old self, seen, answer))
  claim if fails {
    identical(self, old self)
  } else {
    any request in @requests {
      request.terms == seen.terms and request.answer == answer and request.offer == offer
    }
  }

  claim every request in @requests {
    (request.terms == seen.terms and request.round == seen.round) or (old @requests).has(request)
  }

  @check_not_canceled()
  if not @requests.any(request => request.asks(seen)) { fail calls.invalid(outdated) }
  at = @requests.find_where(request => request.asks(seen) and request.has_room_for(answer))
    else fail calls.invalid("You've changed this answer too often. Please phone {whom_to_phone}.")

  if @requests[at].answer != answer or @requests[at].offer != offer {
    @requests[at].answer_count += 1
  }

  @requests[at] = Request { ..@requests[at], answer, offer }
  if @stage is :released and answer is not :accepted { @stage = :asking }
}

// Unlike `answer`, this never replaces an earlier answer.
pub fn Arrangement.accept_waiting(edit self, seen: Question) {
  if @requests.any(request => request.asks(seen) and request.answer is not :waiting) {
    fail calls.invalid(outdated)
  }

  @answer(seen, :accepted)
}

pub fn Arrangement.check_not_bound(self, terms: Terms, now: LocalTime, whom_to_phone: Str) {
  @check_not_canceled()
  if @requests.any(request => request.terms == terms and request.is_binding(now)) {
    fail calls.invalid(
      "This part has begun, so you can't decline it now. Please phone {whom_to_phone}."
    )
  }
}

const max_answers = 50

// The limit never stops a provider from backing out.
fn Request.has_room_for(self, next: Answer) -> Bool {
  @answer_count < max_answers or (@answer is :accepted and next is :declined(_))
}

pub const outdated =
  "This request has changed since you saw it, so your answer wasn't saved. Please look at it again."

pub fn Arrangement.release(edit self) {
  claim if consent.asks_what_is_planned(old self) {
    succeeds == (old @stage is :asking and consent.has_all_consent(old self))
  }

  claim if succeeds { @stage is :released }

  @check_not_canceled()
  if @stage is :released {
    fail calls.invalid("The schedule has already been released.")
  }

  if not @is_ready() {
    fail calls.invalid("The schedule can't be released until every provider has accepted.")
  }

  @stage = :released
  @was_ever_released = true
}

pub fn Arrangement.is_ready(self) -> Bool {
  @stage is :asking and @requests.all(request => request.answer is :accepted)
}

// The providers who have yet to answer, each once.
pub fn Arrangement.waiting_ids(self) -> List<Text> {
  claim result.all_distinct(id => id)
  claim result.is_empty()
    == (@stage is not :asking or @requests.all(it => it.answer is not :waiting))
  claim every id: Text {
    result.has(id)
      == (@stage is :asking
        and any it in @requests { it.terms.provider_id == id and it.answer is :waiting })
  }

  var ids = List<Text>()
  if @stage is not :asking { return ids }
  for request in @requests {
    id = request.terms.provider_id
    if request.answer is :waiting and not ids.has(id) { ids.push(id) }
  }

  ids
}

pub fn Arrangement.cancel(edit self) {
  claim if consent.is_sound(old self) { consent.is_sound(self) }

  @check_not_canceled()
  if @stage is :draft {
    fail calls.invalid("Nobody has been asked yet, so delete the draft instead.")
  }

  @stage = :canceled
}

pub fn Arrangement.check_not_canceled(self) {
  if @stage is :canceled { fail calls.invalid("This funeral has been canceled.") }
}
