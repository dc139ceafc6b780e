import ../share/plan { at, sample_plan }

const noon = Moment.epoch()
const funeral_id = "1"

pub fn sent() -> Arrangement {
  var day = Arrangement { plan: sample_plan() }
  day.send(noon)
  day
}

pub fn released() -> Arrangement {
  var day = sent()
  for request in copy day.requests { day.answer(request.question(funeral_id), :accepted) }
  day.release()
  day
}

fn after_change(change: fn(edit Plan)) -> Arrangement {
  var day = released(), revised = sample_plan()
  change(edit revised)
  day.revise(revised, noon)
  day
}

fn asked_again(change: fn(edit Plan)) -> Text {
  waiting = after_change(change).requests.filter(request => request.answer is not :accepted)
  waiting.map(request => request.terms.provider_id).join(" ")
}

test "a change asks just those whose time or place it changes" {
  expect asked_again(it => it.start = at(11)) == "cars church vicar sexton"
  expect asked_again(it => it.date.day = 13) == "cars church vicar sexton"
  expect asked_again(it => it.parts[1].timing.length = 70) == "church sexton"
  expect asked_again(it => it.parts[2].timing.length = 50) == "vicar"
  expect asked_again(it => it.parts[0].place = "The chapel of rest") == "cars"
  expect asked_again(it => it.parts[2].provider_id = "curate") == "curate"
  expect asked_again(it => it.parts[1].title = "Requiem") == ""
  expect asked_again(it => it.parts.truncate(3)) == ""
}

test "a provider isn't asked again if two changes leave their time as it was" {
  asked = asked_again(it => {
    it.parts[1].timing.length = 70
    it.parts[3].timing.travel = 10
  })

  expect asked == "church"
}

test "a release is taken back unless the times and places all stay" {
  expect after_change(it => it.parts[1].instructions = "Toll the bell.").stage is :released
  expect after_change(it => it.parts[3].place = "The churchyard").stage is :asking
  expect after_change(it => it.parts.truncate(3)).is_ready()
}

test "an outdated request can't be accepted, even once the change is undone" {
  var day = sent()
  first = copy day.requests[0]
  for start in [at(11), at(10)] {
    day.revise(Plan { ..sample_plan(), start }, noon)
    expect day.answer(first.question(funeral_id), :accepted) fails e and e.message == outdated
    expect day.requests[0].answer is :waiting
  }
}

test "an answer is outdated by a newer one, even once that is undone" {
  var day = released()
  first = day.requests[0].question(funeral_id)
  for answer in [Answer.declined("Away"), :accepted] {
    day.answer(day.requests[0].question(funeral_id), answer)
    expect day.answer(first, :declined("Late")) fails e and e.message == outdated
    expect day.requests[0].answer == answer
  }
}

test "a provider who has answered 50 times can still back out, and starts afresh if asked again" {
  var day = sent()
  for n in 1..=51 {
    day.answer(
      day.requests[0].question(funeral_id),
      if n % 2 == 0 { :accepted } else { :declined("") },
    )
  }

  expect day.answer(day.requests[0].question(funeral_id), :accepted) fails e
    and e.message.contains("too often")
  day.revise(Plan { ..sample_plan(), start: at(11) }, noon)
  day.answer(day.requests[0].question(funeral_id), :accepted)
}

test "a provider is shown what they last accepted, through several changes" {
  var day = after_change(it => it.start = at(11))
  day.revise(Plan { ..sample_plan(), start: at(12) }, noon)
  expect day.requests[0].last_accepted?.span.begins == 600
  expect after_change(it => it.parts[2].provider_id = "curate").requests[2].last_accepted is none
}

test "any one provider who backs out takes the release with them" {
  var day = released()
  request = copy day.requests[each(0..4)]
  day.answer(request.question(funeral_id), :declined("Unwell"))
  expect day.stage is :asking
  expect day.release() fails e and e.message.contains("until every provider has accepted")
}

test "a draft asks nobody, and an empty day can't be sent or released" {
  empty = Plan { ..sample_plan(), parts: [] }
  var draft = Arrangement { plan: empty }, asking = sent()
  expect draft.send(noon) fails _
  expect draft.release() fails _
  expect asking.revise(empty, noon) fails _
  draft.revise(sample_plan(), noon)
  expect draft.requests.is_empty()
}

test "nothing more happens to a canceled funeral" {
  var day = released()
  day.cancel()
  request = copy day.requests[0]
  expect day.answer(request.question(funeral_id), :accepted) fails _
  expect day.revise(sample_plan(), noon) fails _
  expect day.send(noon) fails _
  expect day.release() fails _
}
