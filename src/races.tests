// Calls that overlap, in every order of arrival. `simulate` tries only a few orders of a scene this
// long, so these choose the order themselves. The disk is slow, so that each call arrives before
// any has been answered. Every reply, and the outcome, has to be the model's for that order.
import tasks
import server/scenarios
import ../share/plan { Plan }
import ./arranging
import ./helpers/answers { accept, seen_by }
import ./helpers/office
import ./helpers/timing { race_in_order }
import ./main { play }
import ./model { Model }
import ./requests

with scenarios

// Only the sexton has yet to accept, and it's the cars who decline. A longer service moves the
// sexton, and a new place for the cars doesn't.
type Move = accept | decline | lengthen | relocate | release | cancel

test "the last acceptance, a decline, a change, a release and a cancellation, in every order" {
  race(in_each_order([:accept, :decline, :lengthen, :release, :cancel]))
}

test "two changes to the same plan and two answers, in every order" {
  race(in_each_order([:accept, :decline, :lengthen, :relocate]))
}

fn in_each_order(moves: [Move]) -> List<Move> {
  var order = List<Move>()
  for move in moves { order.insert(each(0..order.size + 1), move) }

  order
}

fn race(order: [Move]) {
  play(() => {
    home = office.with_requests()
    (cars, sexton, seen) = (home.providers[0], home.providers[3], home.seen())
    for provider in home.providers[..3] { accept(provider) }
    racing = order.map(move => match move {
      :accept => sexton.new_call(Server.requests.accept(seen_by(sexton)))
      :decline => cars.new_call(Server.requests.decline(seen_by(cars), ""))
      :lengthen | :relocate => home.dora.new_call(home.revising(it => it = changed(it, move)))
      :release => home.dora.new_call(Server.arranging.release(seen))
      :cancel => home.dora.new_call(Server.arranging.cancel(seen))
    })

    statuses = race_in_order(racing)
    (were_allowed, outcome) = one_at_a_time(order, seen.value.plan)
    expect statuses.all(status => status < 500)
    expect statuses.map(status => status < 300) == were_allowed

    overview = home.overview()
    expect overview.plan == outcome.plan and overview.status == outcome.status()
    expect overview.bookings.filter_map(it => copy it.answer)
      == outcome.asks.map(it => copy it.answer)
  })
}

fn changed(saved: Plan, move: Move) -> Plan {
  var revised = copy saved
  if move is :lengthen {
    revised.parts[1].timing.length = 75
  } else {
    revised.parts[0].place = "The chapel of rest"
  }

  revised
}

fn one_at_a_time(order: [Move], seen: Plan) -> (List<Bool>, Model) {
  var day = Model { director_id: "dora", staff_ids: ["dora"], relative_id: "fay", plan: seen }
  expect day.send()
  for number in 1..=3 { expect day.answer(number, :accepted) }
  (cars, sexton) = (copy day.asks[0].number, copy day.asks[3].number)

  // A director's call is refused if the plan is no longer the one that she saw.
  var were_allowed = List<Bool>()
  for move in order {
    were_allowed.push(match move {
      :accept => day.answer(sexton, :accepted)
      :decline => day.answer(cars, :declined(""))
      :lengthen | :relocate => day.plan == seen and day.revise(changed(seen, move))
      :release => day.plan == seen and day.release()
      :cancel => day.plan == seen and day.cancel()
    })
  }

  (were_allowed, day)
}
