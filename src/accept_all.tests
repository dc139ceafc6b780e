// What the server does with "Accept all". The funerals are described at `with_two_funerals`.
import calls { Seen }
import server/scenarios { anonymous, checkpoint, last_as_reply, move_clock, wait }
import ../share/plan { Plan, at }
import ./funerals
import ./helpers/answers { accept, accepting_all, counted_by, decline, offer_of, standings }
import ./helpers/mailbox { mail_after }
import ./helpers/office { Office, move_beside, with_two_funerals }
import ./helpers/timing { race_in_order, skip_to }
import ./main { play, play_in_zone }
import ./requests { outdated_list }

with scenarios

fn history_of(home: Office) -> List<Text> {
  home.dora.send(Server.funerals.recent_history(home.id)).map(line => match line.event {
    :accepted(title, _) => "{line.who} accepted {title}"
    :sent => "sent"
    else => "something else"
  })
}

test "it accepts the caller's requests in every funeral, with a line each, and moves nothing" {
  play(() => {
    (edith, tom) = with_two_funerals()
    [cars, church, sexton] = edith.providers else panic("there are three")
    plans = [edith.overview().plan, tom.overview().plan]
    expect mail_after(() => { expect cars.send(accepting_all(cars)) == 4 }).is_empty()
    expect standings(cars) == ["accepted", "accepted", "accepted", "accepted"]
    expect standings(church) == ["waiting", "waiting"] and standings(sexton) == ["waiting"]
    expect history_of(edith) == [
      "cars accepted Home again",
      "cars accepted To the cemetery",
      "cars accepted Hearse and cars",
      "sent",
    ]

    expect history_of(tom) == ["cars accepted Hearse and cars", "sent"]
    expect [edith.overview().plan, tom.overview().plan] == plans
  })
}

test "the director is mailed once for each funeral that it completes, and none is released" {
  play(() => {
    (edith, tom) = with_two_funerals()
    for provider in edith.providers[1..] {
      for question in counted_by(provider) { accept(provider, Seen.of(question)) }
    }

    wait(10s)
    (cars, since) = (edith.providers[0], checkpoint())
    expect cars.send(accepting_all(cars)) == 4
    wait(1m)
    expect edith.overview().status is :ready and tom.overview().status is :ready
    mails = since.outgoing_calls("MAIL dora@example.com")
    expect mails.map(it => it.header("subject")) == List.filled(2, "Every provider has accepted")
    for id in [copy edith.id, copy tom.id] {
      expect mails.count(it => last_as_reply([copy it]).body.contains("/funerals/{id}")) == 1
    }
  })
}

test "it accepts nothing if a request that it counted has changed since" {
  change =
    each("declined", "accepted", "moved", "moved back", "dropped", "canceled", "overlapped", "over")
  play(() => {
    (edith, tom) = with_two_funerals()
    cars = edith.providers[0]
    (late, last) = (accepting_all(cars), Seen.of(copy counted_by(cars)[3]))
    match change {
      "declined" => cars.send(Server.requests.decline(last, "", offer: offer_of(7, 15)))
      "accepted" => accept(cars, last)
      "moved" => tom.revise(it => it.start = at(15))
      "moved back" => for hour in [15, 14] { tom.revise(it => it.start = at(hour)) }
      "dropped" => tom.revise(it => { _ = it.parts.remove(0) })
      "canceled" => tom.cancel()
      "overlapped" => { _ = tom.send_another("Una Gray", tom.overview().plan) }
      else => move_clock(24h * 6)
    }

    before = cars.send(Server.requests.mine())
    expect cars.send(late) fails e and e.message == outdated_list
    expect cars.send(Server.requests.mine()) == before
  })
}

test "a request that arrives after the press stays waiting" {
  play(() => {
    (edith, tom) = with_two_funerals()
    cars = edith.providers[0]
    late = accepting_all(cars)
    _ = tom.send_another("Una Gray", Plan { ..tom.overview().plan, start: at(16) })
    expect cars.send(late) == 4
    expect standings(cars) == ["accepted", "accepted", "accepted", "accepted", "waiting"]
  })
}

test "a made-up list can't undo a decline, accept an overlap or answer for another" {
  play(() => {
    (edith, tom) = with_two_funerals()
    (cars, sexton) = (edith.providers[0], edith.providers[2])
    move_beside(tom, 10, 15)
    decline(cars, Seen.of(copy counted_by(cars)[0]))
    [overlapping, _, declined, free] =
      cars.send(Server.requests.mine()).map(it => copy it.question) else panic("they have four")
    for extra in [overlapping, declined, copy counted_by(sexton)[0], copy free] {
      expect cars.send(Server.requests.accept_all(Seen.of([copy free, extra]))) fails e
        and e.kind is :invalid
    }

    for other in [copy edith.dora, copy sexton] {
      expect other.send(accepting_all(cars)) fails e and e.message == outdated_list
    }

    expect anonymous().send(accepting_all(cars)) fails e and e.kind is :signed_out
    expect standings(cars) == ["waiting", "waiting", "declined", "waiting"]
    expect standings(sexton) == ["waiting"]
  })
}

test "only an accepted or waiting request for another funeral keeps one out" {
  other = each("waiting", "accepted", "confirmed", "declined", "dropped", "canceled")
  day = each(6, 7)
  play(() => {
    (edith, tom) = with_two_funerals()
    cars = edith.providers[0]

    // Two of Edith's runs overlap each other, and Tom's has one minute in common with her first.
    edith.revise(it => for i in [3, 4] { it.parts[i].timing.is_alongside = true })
    tom.revise(it => it = Plan { ..it, date: it.date.with_day(day), start: at(9, 31) })
    toms = tom.seen_by(cars)
    match other {
      "accepted" => accept(cars, toms)
      "confirmed" => {
        for it in tom.providers[..2] { accept(it, tom.seen_by(it)) }
        tom.release()
      }
      "declined" => cars.send(Server.requests.decline(toms, "", offer: offer_of(6, 10)))
      "dropped" => tom.revise(it => { _ = it.parts.remove(0) })
      "canceled" => tom.cancel()
      else => {}
    }

    expect standings(cars).has(other)
    is_kept_out = day == 6 and other is "waiting" | "accepted" | "confirmed"
    expect counted_by(cars).filter(it => it.funeral_id == edith.id).map(it => it.terms.span.begins)
      == if is_kept_out { [690, 690] } else { [600, 690, 690] }
  })
}

test "it takes a request until its day is over, by the home's clock" {
  play_in_zone("EST5", () => {
    cars = copy with_two_funerals().0.providers[0]
    skip_to(6, "23:59:00", "-05:00")
    expect counted_by(cars).size == 4
    move_clock(1m)
    expect cars.send(accepting_all(cars)) == 1
    expect standings(cars) == ["waiting", "waiting", "waiting", "accepted"]
  })
}

test "it races with a decline from another device, a change and a second press, in every order" {
  var order = List<Int>()
  for call in 0..4 { order.insert(each(0..order.size + 1), call) }
  play(() => {
    (edith, tom) = with_two_funerals()
    cars = edith.providers[0]
    racing = [
      cars.new_call(accepting_all(cars)),
      cars.new_call(accepting_all(cars)),
      cars.new_call(Server.requests.decline(Seen.of(copy counted_by(cars)[1]), "")),
      tom.dora.new_call(tom.revising(it => it.start = at(15))),
    ]

    statuses = race_in_order(order.map(call => copy racing[call]))
    is_accepted = order[0] < 2
    for i, call in order {
      is_allowed = if call < 2 { i == 0 } else { call == 3 or not is_accepted }
      expect statuses[i] / 100 == if is_allowed { 2 } else { 4 }
    }

    expect standings(cars)
      == if is_accepted {
        ["accepted", "accepted", "accepted", "waiting"]
      } else {
        ["waiting", "declined", "waiting", "waiting"]
      }
  })
}

test "its acceptances are all saved together, whatever crashes" {
  play(() => {
    cars = copy with_two_funerals().0.providers[0]
    accepting = accepting_all(cars)
    was_confirmed = simulate(() => {
      _ = cars.send(accepting) catch _ { return false }
      true
    })

    wait(10s)  // A save goes on after its connection is lost.
    accepted = standings(cars).count(it => it == "accepted")
    expect accepted == 4 or (accepted == 0 and not was_confirmed)
  })
}
