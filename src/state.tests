// These tests break each rule in `State.rules` on purpose. The mutations never do, so nothing else
// would notice if a rule were weakened or removed.
import ../share/plan { Part, Plan, at, sample_plan }
import ../share/timetable { Timing }
import ./arrangement { Answer, Arrangement, Offer, released, sent }
import ./funeral { Details }

const director = Role.director.rank()

fn is_allowed(
  user_id: Str,
  role: Int = 0,
  before: State = State {},
  make_edit: fn(edit State),
) -> Bool {
  var after = copy before, tx = saved_state.fake_tx(user_id, Moment.epoch(), role)
  make_edit(edit after)
  saved_state.run_rules(before, after, edit tx)
  tx.broken_rule is none
}

test "only a director sets someone else's contact details" {
  ann = Profile { contact: Contact { name: "Ann" } }
  expect is_allowed("ann", current => current.profiles.put("ann", ann))
  expect not is_allowed("bo", current => current.profiles.put("ann", ann))
  expect is_allowed("bo", Role.director.rank(), current => current.profiles.put("ann", ann))
}

fn funeral_on(day: Arrangement) -> Funeral {
  Funeral { details: Details { name: "Edith Marsh" }, director_id: "dora", day }
}

fn state_with(day: Arrangement) -> State {
  var saved = State {}
  saved.funerals.put("1", Private("1", funeral_on(day)))
  saved
}

// Dora is the director, and everyone else is a provider.
fn may_change(user_id: Str, day: Arrangement, change: fn(edit Funeral)) -> Bool {
  var changed = funeral_on(day)
  change(edit changed)
  role = if user_id == "dora" { director } else { Role.provider.rank() }
  is_allowed(user_id, role, state_with(day), db => db.funerals.put("1", Private("1", changed)))
}

fn set_answer(edit saved: Funeral, answer: Answer) {
  saved.day.requests[0].answer = answer
  saved.day.requests[0].answer_count += 1
}

fn agreed() -> Arrangement { Arrangement { ..released(), stage: :asking } }

// Whether Dora may release this day. Each provider is given an account first, and `change` gets the
// id of the second.
fn may_release<E>(take day: Arrangement, change: fn(edit saved_state.Tx, Str) fails E) -> Bool {
  var tx = saved_state.fake_tx("dora", Moment.epoch(), director)
  for i in 0..day.requests.size {
    added = members.add_account(edit tx, "{i}@example.com", members.no_password(), database)
    day.plan.parts[i].provider_id = added.id
    day.requests[i].terms.provider_id = added.id
  }

  change(edit tx, day.plan.parts[1].provider_id)
  saved_state.run_rules(
    state_with(day),
    state_with(Arrangement { ..day, stage: :released }),
    edit tx,
  )
  tx.broken_rule is none
}

test "a schedule is only released while everyone has accepted" {
  expect may_release(agreed(), (_, _) => {})
  expect not may_release(sent(), (_, _) => {})
  expect not may_change("cars", released(), it => set_answer(edit it, :declined("")))
}

test "a schedule isn't released while a provider is disabled or gone, but may stay released" {
  (day, is_gone) = (each(agreed(), released()), each(true, false))
  is_saved = may_release(day, (tx, id) => if is_gone {
    members.remove_account(edit tx, id, members.allowed_by_app(), database)
  } else {
    members.disable(edit tx, id, members.allowed_by_app(), database)
  })

  expect is_saved == (day.stage is :released)
}

// Neither change gives anyone a new time, so every request is still accepted.
test "a schedule doesn't stay released when a part is removed or moved" {
  var shorter = sample_plan(), reordered = sample_plan()
  shorter.parts.truncate(3)
  reordered.parts.swap(1, 2)
  reordered.parts[1].timing = Timing { length: 45, travel: 10 }
  reordered.parts[2].timing = Timing { length: 60, is_alongside: true }

  (revised, stays_released) = (each(shorter, reordered), each(true, false))
  is_saved = may_change("dora", released(), it => {
    it.revise(revised, Moment.epoch()) catch _ { panic("it was refused") }
    expect it.day.is_ready()
    if stays_released { it.day.stage = :released }
  })

  expect is_saved == not stays_released
}

test "a release isn't taken back for nothing" {
  expect not may_change(each("dora", "cars", "mal"), released(), it => it.day.stage = :asking)
  expect may_change("dora", released(), it => it.day.plan.parts[0].title = "Carriage")
  expect may_change("cars", released(), it => {
    set_answer(edit it, :declined(""))
    it.day.stage = :asking
  })
}

// Dora provides the cars herself, and the others have accepted.
fn with_own_cars(answer: Answer) -> Arrangement {
  var day = agreed()
  day.plan.parts[0].provider_id = "dora"
  day.requests[0].terms.provider_id = "dora"
  day.requests[0].answer = answer
  day
}

test "the last acceptance doesn't release the schedule, even if it's a director's" {
  also_releases = each(true, false)
  is_saved = may_change("dora", with_own_cars(:waiting), it => {
    set_answer(edit it, :accepted)
    if also_releases { it.day.stage = :released }
  })

  expect is_saved == not also_releases
}

test "the plan doesn't change without its requests" {
  expect not may_change("dora", agreed(), it => it.day.plan.start = at(11))
  expect not may_change("dora", agreed(), it => it.day.requests.truncate(3))
}

test "a new place needs a new round, and a fresh answer" {
  (has_new_round, is_reset) = (each(true, false), each(true, false))
  is_saved = may_change("dora", agreed(), it => {
    it.day.round += 1
    it.day.plan.parts[0].place = "Elsewhere"
    it.day.requests[0].last_accepted = it.day.requests[0].terms
    it.day.requests[0].terms.place = "Elsewhere"
    if has_new_round { it.day.requests[0].round = it.day.round }
    if is_reset { it.day.requests[0].answer = :waiting }
  })

  expect is_saved == (has_new_round and is_reset)
}

test "nobody is asked again about the same time and place" {
  expect not may_change("dora", agreed(), it => set_answer(edit it, :waiting))
  expect not may_change("dora", sent(), it => it.day.requests[0].round += 1)
  expect not may_change("dora", with_own_cars(:accepted), it => set_answer(edit it, :waiting))
}

test "a part doesn't give way to one that's just like it" {
  difference = each("none", "kind", "provider", "time", "place")
  var revised = sample_plan()
  revised.parts[3].id = 5
  match difference {
    "kind" => revised.parts[3].kind = :other
    "provider" => revised.parts[3].provider_id = "gardener"
    "time" => revised.parts[3].timing.length = 40
    "place" => revised.parts[3].place = "The churchyard"
    else => {}
  }

  is_saved = may_change("dora", agreed(), it => {
    it.revise(revised, Moment.epoch()) catch _ { panic("it was refused") }
  })

  expect is_saved == (difference != "none")
}

test "nobody answers for a provider" {
  user_id = each("cars", "vicar", "dora")
  is_saved = may_change(user_id, sent(), it => set_answer(edit it, :accepted))
  expect is_saved == (user_id == "cars")
}

test "an answer is counted just when it changes" {
  expect not may_change("cars", sent(), it => it.day.requests[0].answer = :accepted)
  expect not may_change("cars", agreed(), it => it.day.requests[0].answer_count += each(-1, 1))
}

test "only its provider makes an offer, which counts as an answer and moves nothing" {
  (user_id, is_counted) = (each("cars", "vicar", "dora"), each(true, false))
  var day = sent()
  day.requests[0].answer = :declined("")
  is_saved = may_change(user_id, day, it => {
    it.day.requests[0].offer = Offer { date: day.plan.date, begins: at(11) }
    if is_counted { it.day.requests[0].answer_count += 1 }
  })

  expect is_saved == (user_id == "cars" and is_counted)
  expect not may_change("cars", day, it => {
    it.revise(Plan { ..day.plan, start: at(11) }, Moment.epoch()) catch _ {
      panic("it was refused")
    }
  })
}

test "an answer changes up to 50 times, and once more to decline" {
  (count, answer) = (each(49, 50, 51), each(Answer.accepted, :declined("Away")))
  var day = sent()
  day.requests[0].answer = :declined("")
  day.requests[0].answer_count = count
  is_saved = may_change("cars", day, it => set_answer(edit it, answer))
  expect is_saved == (count == 49 or (count == 50 and answer is :declined(_)))
}

test "only a director arranges a funeral" {
  expect not may_change("cars", agreed(), it => it.day.stage = :released)
  expect not may_change("cars", agreed(), it => it.day.stage = :canceled)
  expect not may_change("cars", agreed(), it => it.day.plan.parts[0].title = "Carriage")
  expect not may_change("cars", agreed(), it => it.family_ids.push("cars"))

  draft = Private("1", funeral_on(Arrangement { plan: sent().plan }))
  expect is_allowed("dora", director, db => db.funerals.put("1", draft))
  expect not is_allowed("cars", Role.provider.rank(), db => db.funerals.put("1", draft))
}

test "a funeral begins as a draft, is only deleted as one, and stays canceled" {
  forged = Private("1", funeral_on(released()))
  expect not is_allowed("dora", director, db => db.funerals.put("1", forged))

  draft = Arrangement { plan: sent().plan }
  expect is_allowed("dora", director, state_with(draft), db => db.funerals.remove("1"))
  expect not is_allowed("dora", director, state_with(sent()), db => db.funerals.remove("1"))
  expect not may_change("dora", sent(), it => it.day = Arrangement { ..draft, round: 1 })

  canceled = Arrangement { ..sent(), stage: :canceled }
  expect not may_change("dora", canceled, it => it.day.stage = :asking)
}

test "a canceled funeral keeps its plan and its answers" {
  before = Arrangement { ..sent(), stage: each(:asking, :canceled) }
  expect may_change("dora", before, it => {
    it.day.stage = :canceled
    it.details.name = "Edith May Marsh"
  })

  expect not may_change("dora", before, it => {
    it.day.stage = :canceled
    it.day.plan.parts[0].instructions = "Two cars"
  })

  canceled = Arrangement { ..before, stage: :canceled }
  expect not may_change("cars", canceled, it => set_answer(edit it, :accepted))
}

// Whether a draft may be given this plan, and whether a funeral may be opened with it.
fn may_plan(change: fn(edit Plan)) -> (Bool, Bool) {
  var draft = Arrangement { plan: sample_plan() }
  change(edit draft.plan)
  (
    may_change("dora", Arrangement { plan: sample_plan() }, it => it.day = draft),
    is_allowed("dora", director, db => db.funerals.put("1", Private("1", funeral_on(draft)))),
  )
}

fn short_parts(count: Size) -> List<Part> {
  List.filled_by(count, id => Part { ..sample_plan().parts[0], id, timing: Timing { length: 1 } })
}

test "a saved plan has up to 20 parts, each once, and ends by midnight" {
  expect may_plan(it => it.parts = short_parts(20)) == (true, true)
  expect may_plan(it => it.parts = short_parts(21)) == (false, false)
  expect may_plan(it => it.parts[3].id = it.parts[0].id) == (false, false)
  expect may_plan(it => it.start = at(21, 30)) == (true, true)
  expect may_plan(it => it.start = at(21, 31)) == (false, false)

  // The last part ends in the morning, but the one that it begins with doesn't.
  overruns = may_plan(it => {
    it.parts.truncate(3)
    it.parts[1].timing.length = 900
  })

  expect overruns == (false, false)
}

test "a saved plan reaches each fixed part in time, and doesn't begin the day before" {
  (church, burial, fits) = each(
    (at(11), at(12, 20), true),
    (at(11), at(12, 19), false),
    (at(0, 40), at(13), true),
    (at(0, 39), at(13), false),
  )

  saved = may_plan(it => {
    it.parts[1].timing.fixed_at = church
    it.parts[3].timing.fixed_at = burial
  })

  expect saved == (fits, fits)
}

fn without_burial() -> Funeral {
  var shorter = funeral_on(sent())
  shorter.revise(Plan { ..sample_plan(), parts: sample_plan().parts[..3] }, Moment.epoch())
  shorter
}

test "a provider is dropped just when they lose a part, and keeps it as it was" {
  shorter = without_burial()
  var reworded = copy shorter
  reworded.dropped[0].part.instructions = "For the new sexton"
  expect may_change("dora", sent(), it => it = shorter)
  expect not may_change("dora", sent(), it => it = copy reworded)
  expect not may_change("dora", sent(), it => it.day = shorter.day)
  expect not may_change("dora", sent(), it => it.dropped = shorter.dropped)

  var saved = State {}
  saved.funerals.put("1", Private("1", shorter))
  forgotten = Private("1", Funeral { ..shorter, dropped: [] })
  expect not is_allowed("dora", director, saved, db => db.funerals.put("1", forgotten))
}

test "a new request keeps what its provider had accepted, even if they lost the part in between" {
  (was_dropped, kept) = (each(true, false), each("theirs", "nothing", "another's"))
  var before = funeral_on(agreed())
  if was_dropped {
    before.revise(Plan { ..sample_plan(), parts: sample_plan().parts[..3] }, Moment.epoch())
  }

  var saved = State {}, after = copy before
  saved.funerals.put("1", Private("1", before))
  after.revise(Plan { ..sample_plan(), start: at(11) }, Moment.epoch())
  after.day.requests[3].last_accepted = match kept {
    "theirs" => sample_plan().terms()[3]
    "nothing" => none
    else => sample_plan().terms()[0]
  }

  expect is_allowed("dora", director, saved, db => db.funerals.put("1", Private("1", after)))
    == (kept == "theirs")
}

// No change can get here, but rows that another build saved could.
test "a funeral that already breaks an invariant isn't saved again" {
  broken = each(
    Funeral { ..funeral_on(sent()), dropped: without_burial().dropped },
    funeral_on(Arrangement { ..sent(), round: 0 }),
    funeral_on(Arrangement { ..sent(), stage: :released }),
    funeral_on(Arrangement { plan: Plan { ..sample_plan(), start: at(23) } }),
  )

  var saved = State {}
  saved.funerals.put("1", Private("1", broken))
  taken_over = Private("1", Funeral { ..broken, director_id: "dan" })
  expect not is_allowed("dan", director, saved, db => db.funerals.put("1", taken_over))
}

test "history isn't rewritten" {
  var saved = State {}
  saved.entries.put(("1", "a"), Private("1", Entry {
    at: Moment.epoch(),
    user_id: "dora",
    event: :sent,
  }))

  expect not is_allowed("dora", director, saved, db => db.entries.remove(("1", "a")))
}
