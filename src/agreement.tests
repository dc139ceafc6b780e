// Takes the same steps on the real server and on model.tests. After each, they have to agree on
// whether it was refused, who was mailed, and what the director, the providers and the family see.
import calls { Edit, Seen }
import random
import time
import server/scenarios {
  Checkpoint, TestClient, checkpoint, kill, move_clock, set_peer, start, wait,
}
import ../share/contact { Contact }
import ../share/plan { Kind, Part, Plan, at, funeral_day, sample_plan }
import ../share/timetable { Timing }
import ./account
import ./arrangement { Answer, Offer, Question }
import ./arranging
import ./family
import ./funerals
import ./helpers/accounts { invited, set_disabled_by_name, signed_in }
import ./helpers/office { Office }
import ./helpers/timing { skip_to }
import ./main { play }
import ./model { Model }
import ./people
import ./requests

data Person { name: Text, id: Text, client: TestClient }

// A request that was once on a provider's screen, and the model's number for it.
data Shown { number: Int, question: Question }

// `providers` ends with Dora, since a director can be asked too. She opens the funeral, but may
// leave, so the admin takes the steps.
data Pair {
  home: Office,
  providers: List<Person>,
  colleagues: List<Person>,
  fay: Person,
  model: Model,
  shown: List<Shown> = [],
}

test "the server agrees with a plain model of a funeral" (seed: u64) with scenarios {
  set_time_limit(5m)
  play(() => {
    var pair = new_pair(), rng = random.new(seed)
    if rng.below(2) == 0 { skip_to(funeral_day.day, "09:00:00") }
    for step in 0..54 {
      pair.skip_to_next_five_minutes()
      since = checkpoint()
      pair.model.mail.clear()
      if step == 47 {
        pair.cancel()
      } else if rng.below(4) == 0 {
        pair.change_account(edit rng)
      } else {
        pair.take_step(edit rng)
      }

      wait(3s)
      pair.compare_mail(since)
      pair.compare_director()
      for provider in copy pair.providers { pair.compare_provider(provider) }
      pair.compare_family()
    }
  })
}

test "mail that waits for the relay all arrives, and says only what's true by then" (seed: u64)
    with scenarios {
  set_time_limit(5m)
  play(() => {
    var pair = new_pair(), rng = random.new(seed)
    wait(10s)
    set_peer("smtp", :down)
    for _ in 0..=rng.below(20) {
      pair.skip_to_next_five_minutes()
      pair.model.hold_mail()
      pair.take_step(edit rng)
      for provider in copy pair.providers { pair.compare_provider(provider) }
    }

    pair.model.hold_mail()
    if rng.below(4) == 0 { pair.cancel() }
    if rng.below(4) == 0 { pair.change_account(edit rng) }

    since = checkpoint()
    set_peer("smtp", :ok)
    wait(30m)
    pair.compare_mail(since)
  })
}

fn person(client: TestClient) -> Person {
  me = client.send(Server.account.me())
  Person { name: me.contact.name, id: me.id, client }
}

fn new_pair() -> Pair {
  home = office.with_draft()
  (dora, fay) = (person(home.dora), person(invited("fay").0))
  (admin, dan) = (person(signed_in("admin")), person(invited("dan", :director).0))
  plain = Model {
    director_id: dora.id,
    staff_ids: [dora.id, admin.id, dan.id],
    relative_id: fay.id,
    plan: home.overview().plan,
  }

  Pair {
    home: Office { ..home, dora: admin.client },
    providers: home.providers.map(it => person(it)) + [dora],
    colleagues: [admin, dan],
    fay,
    model: plain,
  }
}

// ## Steps

// Parts begin on these minutes too, so some steps come just as one begins.
fn Pair.skip_to_next_five_minutes(edit self) {
  @model.now = Moment.epoch() + 5m * (Clock.now().ms() / 300_000 + 1)
  move_clock(@model.now - Clock.now())
}

// The odds lean toward accepting and releasing, so that changes also meet a released schedule.
fn Pair.take_step(edit self, edit rng: random.Rng) {
  (dora, id) = (copy @home.dora, copy @home.id)
  if @model.stage is :draft and rng.below(2) == 0 {
    expect is_allowed(dora, Server.arranging.send(@home.seen())) == @model.send()
    return
  }

  if @model.status() is :ready | :on_hold and rng.below(3) > 0 { return @release() }
  match rng.below(30) {
    0..=6 => @revise(edit rng)
    7..=10 => for it in @shown.filter(it => @model.asks.any(ask => ask.number == it.number)) {
      @answer(it, :accepted)
    }
    11..=14 => if not @shown.is_empty() {
      given: Answer = if rng.below(2) == 0 { :accepted } else { :declined("Away") }
      @answer(copy @shown[rng.below(@shown.size)], given)
    }
    15 => @release()
    20 | 21 => if @model.asks.first_where(it => it.answer is :accepted) is some(ask)
        and @shown.first_where(it => it.number == ask.number) is some(current) {
      @answer(copy current, :declined("Away"))
    }
    22..=25 => @make_offer(edit rng)
    26..=29 => @accept_all(edit rng)
    16 => {
      move_clock(1h)
      @model.now = Clock.now()
      expect is_allowed(dora, Server.arranging.remind(id)) == @model.remind()
    }
    17 if @model.has_relative => {
      dora.send(Server.family.remove(id, @fay.id))
      @model.has_relative = false
    }
    17 | 18 => {
      adding = Server.family.add(id, Contact { name: "fay" }, "fay@example.com")
      expect is_allowed(dora, adding) == @model.add_relative()
    }
    else => {
      kill()
      start([])
    }
  }
}

// Some offers are of the time asked, of this minute or of one that's about to pass, and some just
// reach midnight.
fn Pair.make_offer(edit self, edit rng: random.Rng) {
  if @model.asks.is_empty() { return }
  ask = @model.asks.first_where(it => it.offer is not none and rng.below(2) == 0)
    else @model.asks[rng.below(@model.asks.size)]
  current = @shown.first_where(it => it.number == ask.number) else return
  midnight = ask.date.start_of_day()
  latest = midnight + 24h - 1m * ask.part.timing.length
  moments = [
    midnight + 1m * ask.begins,
    @model.now,
    @model.now + 10m,
    latest,
    latest + 1m,
    midnight + 35h,
  ]
  offer = moments.get(rng.below(moments.size + 1)).map(it => Offer {
    date: time.date(it),
    begins: time.TimeOfDay.from_ms_since_midnight(it.ms()),
  })

  @answer(copy current, :declined("Away"), offer: offer)
}

fn Pair.change_account(edit self, edit rng: random.Rng) {
  (dora, dan) = (copy @providers[office.provider_names.size], copy @colleagues[1])
  is_director = @model.staff_ids.has(dora.id)
  match rng.below(8) {
    0 | 1 => {
      @home.dora.send(
        Server.people.set_role(dora.id, if is_director { :provider } else { :director })
      )
      if is_director {
        @model.staff_ids.retain(id => id != dora.id)
      } else {
        @model.staff_ids.push(dora.id)
      }
    }
    2 => {
      successor = if is_director
          and not @model.disabled_ids.has(dora.id)
          and @model.director_id == dan.id {
        dora
      } else {
        dan
      }

      successor.client.send(Server.arranging.take_over(@home.id))
      @model.director_id = successor.id
    }
    3 | 4 => @disable_or_enable(dora)
    else => @disable_or_enable(copy @providers[rng.below(office.provider_names.size)])
  }
}

// One person is disabled at a time, so that the funeral isn't held up for the whole run.
fn Pair.disable_or_enable(edit self, leaver: Person) {
  if @model.disabled_ids.pop() is some(id) {
    edit restored = @providers[@providers.find_where(it => it.id == id) else panic("not listed")]
    set_disabled_by_name(restored.name, false)
    restored.client = signed_in(restored.name)
    return
  }

  set_disabled_by_name(leaver.name, true)
  @model.disabled_ids.push(leaver.id)
}

// A refusal has to be the mutation's own, and not the 500 of a broken rule.
fn is_allowed<T: Owned>(client: TestClient, call: calls.ExportCall<T>) -> Bool {
  _ = client.send(call) catch e {
    expect e.kind is :invalid
    return false
  }

  true
}

fn Pair.answer(edit self, request: Shown, given: Answer, offer: Offer? = none) {
  client = @provider(request.question.terms.provider_id).client
  call = match given {
    :declined(reason) => Server.requests.decline(Seen.of(request.question), reason, offer: offer)
    else => Server.requests.accept(Seen.of(request.question))
  }

  if @model.disabled_ids.has(request.question.terms.provider_id) {
    expect client.send(call) fails e and e.kind is :signed_out
    return
  }

  expect is_allowed(client, call) == @model.answer(request.number, given, offer: offer)
}

// Some presses also name a request that was on the provider's screen earlier.
fn Pair.accept_all(edit self, edit rng: random.Rng) {
  if @model.asks.is_empty() { return }
  provider = @provider(@model.asks[rng.below(@model.asks.size)].part.provider_id)
  if @model.disabled_ids.has(provider.id) { return }
  own = @shown.filter(it => it.question.terms.provider_id == provider.id)
  extra = if rng.below(3) == 0 and not own.is_empty() { own[rng.below(own.size)].number } else { 0 }
  counted = own.filter(it => {
    it.number == extra
      or @model.asks.any(ask => ask.number == it.number and @model.is_in_accept_all(ask))
  })

  call = Server.requests.accept_all(Seen.of(counted.map(it => copy it.question)))
  expect is_allowed(provider.client, call) == @model.accept_all(counted.map(it => it.number))
}

fn Pair.release(edit self) {
  expect is_allowed(@home.dora, Server.arranging.release(@home.seen())) == @model.release()
}

fn Pair.cancel(edit self) {
  expect is_allowed(@home.dora, Server.arranging.cancel(@home.seen())) == @model.cancel()
}

fn Pair.revise(edit self, edit rng: random.Rng) {
  var revised = copy @model.plan
  for _ in 0..=rng.below(2) { @change(edit revised, edit rng) }
  revising = Server.arranging.revise(@home.id, Edit.of(@model.plan, revised))
  expect is_allowed(@home.dora, revising) == @model.revise(revised)
}

// There are few values of each field, so that a change is often undone, or is no change at all.
fn Pair.change(self, edit revised: Plan, edit rng: random.Rng) {
  (kind, count) = (rng.below(21), revised.parts.size)
  if kind == 0 or count == 0 {
    revised.parts.insert(rng.below(count + 1), Part {
      ..sample_plan().parts[0],
      id: rng.below(1 << 50),
      provider_id: @providers[0].id,
    })

    return
  }

  (i, choice) = (rng.below(count), rng.below(3))
  match kind {
    1 => revised.date.day = 12 + choice
    2 => revised.start = at([10, 11, 22][choice])
    3 => { _ = revised.parts.remove(i) }
    4 => revised.parts.swap(i, rng.below(count))
    5 => revised.parts[i].timing.length = [30, 45, 60][choice]
    6 => revised.parts[i].timing.travel = choice * 10
    7 => revised.parts[i].timing = Timing {
      ..revised.parts[i].timing,
      is_alongside: choice == 0,
      fixed_at: none,
    }
    8 => revised.parts[i].place = ["St Mary's", " St Mary's ", "The churchyard"][choice]
    9 => revised.parts[i].title = "Title {choice}"
    10 => revised.parts[i].instructions = "Instructions {choice}"
    11 => revised.parts[i].id = rng.below(1 << 50)  // She removes it, and enters it again.
    12 => revised.parts[i].kind = Kind.all[choice]
    13..=17 => {
      // The usual day already has parts at 10:40 and 12:00.
      hours = [at(0, 30), at(10, 40), at(11), at(12), at(13), at(23)]
      fixed_at = hours.get(rng.below(hours.size + 1))
      revised.parts[i].timing = Timing { ..revised.parts[i].timing, is_alongside: false, fixed_at }
    }
    else => revised.parts[i].provider_id = @providers[rng.below(@providers.size)].id
  }
}

fn Pair.provider(self, id: Str) -> Person {
  @providers.first_where(it => it.id == id) else panic("that isn't a provider")
}

// ## Comparing

fn Pair.director_name(self) -> Text? {
  if not @model.has_director() { return none }
  (@providers + @colleagues).first_where(it => it.id == @model.director_id)?.name
}

fn Pair.compare_mail(self, since: Checkpoint) {
  for reader in @providers + @colleagues + [@fay] {
    got = since.outgoing_calls("MAIL {reader.name.lower_ascii()}@example.com")
      .map(it => it.header("subject"))
    due = @model.subjects_for(reader.id)
    expect (reader.name, got.sorted()) == (reader.name, due.sorted())
  }
}

fn Pair.compare_director(self) {
  (overview, listed) = (@home.overview(), @home.dora.send(Server.funerals.list()))
  names = @model.waiting_ids().map(id => @provider(id).name)
  expect overview.plan == @model.plan and listed[0].start == @model.plan.start
  expect overview.status == @model.status() and listed[0].status == @model.status()
  expect overview.waiting_for == names and listed[0].waiting_for == names
  expect overview.bookings.filter_map(it => copy it.answer) == @model.asks.map(it => copy it.answer)
  for i, ask in @model.asks {
    expect overview.bookings[i].offer == @model.shown_offer(ask)
    expect overview.bookings[i].is_binding == @model.is_binding(ask)
  }

  expect listed[0].accepted_count == @model.asks.count(it => it.answer is :accepted)
  expect overview.bookings.filter(it => it.needs_provider).map(it => it.part.id)
    == @model.marked_ids()
  expect listed[0].needs_provider == not @model.marked_ids().is_empty()
  needs_director = not @model.has_director() and @model.stage is not :canceled
  expect overview.needs_director == needs_director and listed[0].needs_director == needs_director
  for it in overview.bookings {
    expect it.provider_account.is_disabled == @model.disabled_ids.has(it.part.provider_id)
  }
}

fn Pair.compare_provider(edit self, provider: Person) {
  if @model.disabled_ids.has(provider.id) { return }
  mine = provider.client.send(Server.requests.mine())
  due = (@model.asks + @model.dropped).filter(it => it.part.provider_id == provider.id)
  expect mine.size == due.size
  for ask in due {
    got = mine.first_where(it => it.question.terms.part_id == ask.part.id)
      else panic("it's missing")
    terms = got.question.terms
    expect (terms.date, terms.span.begins, terms.span.ends) == (ask.date, ask.begins, ask.ends)
    expect terms.place == ask.part.place.trim()
    expect got.title == ask.part.title and got.instructions == ask.part.instructions
    expect got.director?.name == @director_name()
    expect got.kind == ask.part.kind
    expect got.phase == @model.phase(ask)
    expect got.standing == @model.standing(ask)
    expect got.is_in_accept_all == @model.is_in_accept_all(ask)
    expect got.offer == @model.shown_offer(ask)
    expect got.last_accepted.map(it => "{it.date} {it.span.begins} {it.span.ends} {it.place}")
      == ask.shown_acceptance()
    if not @shown.any(it => it.number == ask.number) {
      @shown.push(Shown { number: ask.number, question: got.question })
    }
  }
}

fn Pair.compare_family(self) {
  listed = @fay.client.send(Server.family.funerals())
  expect listed.size == if @model.has_relative { 1 } else { 0 }
  news = listed.first()?.news else return
  expect listed[0].director?.name == @director_name()
  match @model.stage {
    :canceled => expect news is :canceled
    :released => expect news is :released(schedule)
      and schedule.date == @model.plan.date
      and schedule.items.map(
        it => "{it.titles.join("+")} {it.span.begins} {it.span.ends} {it.place}"
      ) == @model.entries()
    _ if @model.was_released => expect news is :being_rearranged
    else => expect news is :being_arranged
  }
}
