// A plain model of one funeral, written from SPEC.md and NOTES.md. It calls none of the app's
// functions, so that a slip there can't be here too. agreement.tests compares the server with it.
import time
import ../share/plan { Part, Plan }
import ./arrangement { Answer, Offer, Stage }
import ./funeral { Standing }
import ./funerals { Status }
import ./notices { Notice }
import ./phase { Phase }

// What one provider was asked. It gets a new `number` whenever it's asked or its answer changes,
// which is how an outdated one is told apart.
pub data Ask {
  part: Part,
  date: time.Date,
  begins: Int,
  ends: Int,
  number: Int = 0,
  answer: Answer = :waiting,
  offer: Offer? = none,
  changes_left: Int = 50,
  had_accepted: Text? = none,  // the time and place that a change took from them
}

pub data Model {
  director_id: Text,
  relative_id: Text,
  plan: Plan,
  now: Moment = Moment.epoch(),  // The funeral home is in UTC.
  stage: Stage = :draft,
  asks: List<Ask> = [],
  dropped: List<Ask> = [],
  ask_count: Int = 0,
  has_relative: Bool = false,
  was_released: Bool = false,
  staff_ids: List<Text>,  // the directors and admins
  disabled_ids: List<Text> = [],
  mail: List<(Text, Notice)> = [],       // what the latest step sends, and to whom
  held_mail: List<(Text, Notice)> = [],  // what earlier steps sent while the relay was down
}

fn minute(of_day: time.TimeOfDay) -> Int { of_day.hour * 60 + of_day.minute }

// With a fixed part, it tries ever earlier starts until the first such part is on time.
fn timed(planned: Plan) -> List<Ask> {
  first = planned.parts.find_where(it => it.timing.fixed_at is not none)
    else return timed_from(minute(planned.start), planned)
  var start = minute(planned.parts[first].timing.fixed_at else panic("it was found"))
  while timed_from(start, planned)[first].is_late() { start -= 1 }
  timed_from(start, planned)
}

fn timed_from(start: Int, planned: Plan) -> List<Ask> {
  var day = List<Ask>()
  for i, part in planned.parts {
    var begins = if i == 0 {
      start
    } else if part.timing.is_alongside {
      day[i - 1].begins
    } else {
      day.map(it => it.ends).sorted()[i - 1] + part.timing.travel
    }

    if part.timing.fixed_at is some(fixed) { begins = max(begins, minute(fixed)) }
    day.push(Ask { part, date: planned.date, begins, ends: begins + part.timing.length })
  }

  day
}

fn Ask.is_late(self) -> Bool {
  @part.timing.fixed_at is some(fixed) and @begins > minute(fixed)
}

fn Ask.job(self) -> Text { "{@part.id} {@part.provider_id}" }

fn Ask.slot(self) -> Text { "{@date} {@begins} {@ends} {@part.place.trim()}" }

fn Ask.terms(self) -> Text { "{@job()} {@slot()}" }

fn Ask.wording(self) -> Text { "{@part.kind.name}|{@part.title}|{@part.instructions}" }

// A part that's removed and added in one step is the same part, if it looks the same.
fn Ask.looks(self) -> Text { "{@part.kind.name} {@part.provider_id} {@slot()}" }

// ## Steps
// Each returns false if it's refused.

pub fn Model.revise(edit self, revised: Plan) -> Bool {
  day = timed(revised)
  if @stage is :canceled or day.any(it => it.is_late() or it.begins < 0 or it.ends > 24 * 60) {
    return false
  }

  if @stage is not :draft and revised.parts.is_empty() { return false }
  if @has_disabled(revised) { return false }
  earlier = replace(edit @plan, revised)
  if day.first() is some(first) { @plan.start = plan.at(first.begins / 60, first.begins % 60) }
  for gone in timed(earlier).filter(it => not revised.parts.any(part => part.id == it.part.id)) {
    again = timed(@plan).find_where(it => {
      it.looks() == gone.looks() and not earlier.parts.any(part => part.id == it.part.id)
    })

    if again is some(at) { @plan.parts[at].id = gone.part.id }
  }

  if @stage is not :draft { @ask() }
  true
}

pub fn Model.send(edit self) -> Bool {
  if @stage is not :draft or @plan.parts.is_empty() or @has_disabled(@plan) { return false }
  @stage = :asking
  @ask()
  true
}

fn Model.ask(edit self) {
  earlier = replace(edit @asks, [])
  for next in timed(@plan) {
    if earlier.first_where(it => it.terms() == next.terms()) is some(same) {
      @asks.push(Ask { ..same, part: next.part })
      if same.wording() != next.wording() { @tell(next.part.provider_id, :instructed) }
    } else {
      @ask_count += 1
      last = (earlier + @dropped).first_where(it => it.job() == next.job())
      had_accepted = if last is some(it) and it.answer is :accepted {
        some(it.slot())
      } else {
        last?.had_accepted
      }

      @asks.push(Ask { ..next, number: @ask_count, had_accepted })
      @tell(next.part.provider_id, :asked)
    }
  }

  jobs = @asks.map(it => it.job())
  @dropped.retain(it => not jobs.has(it.job()))
  for gone in earlier.filter(it => not jobs.has(it.job())) {
    @dropped.push(gone)
    @tell(gone.part.provider_id, :not_needed)
  }

  if @asks.map(it => it.terms()) != earlier.map(it => it.terms()) { @take_back() }
}

pub fn Model.answer(edit self, number: Int, given: Answer, offer: Offer? = none) -> Bool {
  at = @asks.find_where(it => it.number == number) else return false
  if @stage is :canceled { return false }
  is_backing_out = @asks[at].answer is :accepted and given is :declined(_)
  if is_backing_out and @is_binding(@asks[at]) { return false }
  if @asks[at].changes_left <= 0 and not is_backing_out { return false }
  if offer is some(it) and not @may_offer(@asks[at], it) { return false }
  if @asks[at].answer == given and @asks[at].offer == offer { return true }
  @asks[at].changes_left -= 1
  @ask_count += 1
  @asks[at] = Ask { ..@asks[at], number: @ask_count, answer: given, offer }
  if given is :declined(_) {
    @tell_director(:declined)
    @take_back()
  } else if @status() is :ready | :on_hold {
    @tell_director(:all_accepted)
  }

  true
}

// `numbers` are what the button counted.
pub fn Model.accept_all(edit self, numbers: [Int]) -> Bool {
  if not numbers.all(number => @asks.any(it => it.number == number and @is_in_accept_all(it))) {
    return false
  }

  for edit ask in @asks {
    if not numbers.has(ask.number) { continue }
    @ask_count += 1
    ask = Ask { ..ask, number: @ask_count, answer: :accepted, changes_left: ask.changes_left - 1 }
  }

  if not numbers.is_empty() and @status() is :ready | :on_hold { @tell_director(:all_accepted) }
  true
}

// There's no other funeral for it to overlap.
pub fn Model.is_in_accept_all(self, ask: Ask) -> Bool { @standing(ask) is :waiting }

fn moment_of(offer: Offer) -> Moment { offer.date.start_of_day() + 1m * minute(offer.begins) }

fn Model.may_offer(self, ask: Ask, offer: Offer) -> Bool {
  moment_of(offer) != ask.date.start_of_day() + 1m * ask.begins
    and moment_of(offer) > @now
    and moment_of(offer) + 1m * ask.part.timing.length <= offer.date.start_of_day() + 24h
}

pub fn Model.is_binding(self, ask: Ask) -> Bool {
  ask.answer is :accepted and @now >= ask.date.start_of_day() + 1m * ask.begins
}

pub fn Model.release(edit self) -> Bool {
  if @status() is not :ready { return false }
  @stage = :released
  @was_released = true
  @tell_family(:released)
  true
}

fn Model.take_back(edit self) {
  if @stage is not :released { return }
  @stage = :asking
  @tell_family(:taken_back)
}

pub fn Model.cancel(edit self) -> Bool {
  if @stage is :draft | :canceled { return false }
  @stage = :canceled
  for it in copy @asks { @tell(it.part.provider_id, :called_off) }
  @tell_family(:canceled)
  true
}

// The last reminder is taken to be over an hour ago.
pub fn Model.remind(edit self) -> Bool {
  for id in @waiting_ids() { @tell(id, :reminded) }
  not @waiting_ids().is_empty()
}

pub fn Model.add_relative(edit self) -> Bool {
  if @stage is :canceled or @has_relative { return false }
  @has_relative = true
  if @stage is :released { @tell_family(:released) }
  true
}

fn Model.has_disabled(self, planned: Plan) -> Bool {
  planned.parts.any(part => @disabled_ids.has(part.provider_id))
}

fn Model.tell(edit self, id: Text, notice: Notice) {
  if not @mail.has((id, notice)) { @mail.push((id, notice)) }
}

fn Model.tell_director(edit self, notice: Notice) {
  if @has_director() { return @tell(copy @director_id, notice) }
  for id in @staff_ids.filter(it => not @disabled_ids.has(it)) { @tell(id, notice) }
}

pub fn Model.has_director(self) -> Bool {
  @staff_ids.has(@director_id) and not @disabled_ids.has(@director_id)
}

fn Model.tell_family(edit self, notice: Notice) {
  if @has_relative { @tell(copy @relative_id, notice) }
}

// ## Mail

pub fn Model.hold_mail(edit self) { @held_mail.append(replace(edit @mail, [])) }

// What someone gets if all the mail is delivered now.
pub fn Model.subjects_for(self, id: Text) -> List<Text> {
  if id == @relative_id and not @has_relative { return [] }
  if @disabled_ids.has(id) { return [] }
  own = (@held_mail + @mail).filter(it => it.0 == id)
  own.filter(it => @staff_ids.has(id) or it.1 is not :declined | :all_accepted).map(it => {
    Text(if @is_so(id, it.1) { it.1.subject } else { "There's been a change to a funeral" })
  })
}

fn Model.is_so(self, id: Text, notice: Notice) -> Bool {
  own = (@asks + @dropped).filter(it => it.part.provider_id == id).map(it => @standing(it))
  match notice {
    :asked | :reminded => own.has(:waiting)
    :instructed => own.any(it => it is not :dropped | :canceled)
    :not_needed => own.has(:dropped)
    :called_off => own.has(:canceled)
    :declined => @status() is :declined
    :all_accepted => @status() is :ready | :released
    :released => @stage is :released
    :taken_back => @stage is :asking
    :canceled => @stage is :canceled
  }
}

// ## What people are shown

pub fn Model.status(self) -> Status {
  match @stage {
    :draft => :draft
    :released => :released
    :canceled => :canceled
    :asking if @asks.any(it => it.answer is :declined(_)) => :declined
    :asking if @asks.any(it => it.answer is :waiting) => :waiting
    :asking if @has_disabled(@plan) => :on_hold
    :asking => :ready
  }
}

// The ids of the parts that are marked as needing a provider.
pub fn Model.marked_ids(self) -> List<Int> {
  if @stage is :canceled { return [] }
  @asks.filter(it => @disabled_ids.has(it.part.provider_id)).map(it => it.part.id)
}

pub fn Model.waiting_ids(self) -> List<Text> {
  waiting = @asks.filter(it => it.answer is :waiting and @stage is not :canceled)
  Set.of(waiting.map(it => Text(it.part.provider_id))).into_list()
}

pub fn Model.standing(self, ask: Ask) -> Standing {
  if @dropped.has(ask) { return :dropped }
  match (@stage, ask.answer) {
    (:canceled, _) => :canceled
    (:released, _) => :confirmed
    (_, :waiting) => :waiting
    (_, :accepted) => :accepted
    (_, :declined(reason)) => :declined(reason)
  }
}

// No scene that uses the model goes on past the funeral's day.
pub fn Model.phase(self, ask: Ask) -> Phase {
  if @dropped.has(ask) or @stage is :canceled { return :called_off }
  match ask.answer {
    :waiting => :unanswered
    :declined(_) => :declined
    :accepted => if @is_binding(ask) { :begun } else { :accepted }
  }
}

pub fn Model.shown_offer(self, ask: Ask) -> Offer? {
  offer = try ask.offer
  if @dropped.has(ask) or @stage is :canceled or moment_of(offer) <= @now { none } else { offer }
}

// They're told what they had accepted for as long as they haven't answered the change.
pub fn Ask.shown_acceptance(self) -> Text? {
  if @answer is :waiting { @had_accepted } else { none }
}

// The lines of the family's schedule.
pub fn Model.entries(self) -> List<Text> {
  lines = @asks.map(ask => {
    place = ask.part.place.trim()
    together = @asks.filter(it => it.begins == ask.begins and it.part.place.trim() == place)
    ends = together.map(it => it.ends).sorted()[together.size - 1]
    "{together.map(it => Text(it.part.title)).join("+")} {ask.begins} {ends} {place}"
  })

  Set.of(lines).into_list()
}
