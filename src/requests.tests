import calls { Edit }
import tasks
import server/scenarios { anonymous, checkpoint, kill, start, wait }
import ../share/plan { Plan, at }
import ./arranging
import ./helpers/accounts { invited }
import ./helpers/answers { accept, request_of, seen_by }
import ./helpers/office
import ./main { play }

with scenarios

test "a provider sees just their own parts, once they're sent" {
  play(() => {
    home = office.with_draft()
    home.revise(it => it.parts[3].provider_id = it.parts[1].provider_id)
    church = home.providers[1]
    expect church.send(Server.requests.mine()).is_empty()
    home.send()
    expect church.send(Server.requests.mine()).map(it => copy it.title) == ["Service", "Burial"]
    expect home.overview().waiting_for == ["cars", "church", "vicar"]
  })
}

test "a change after the release waits for just those whom it moved" {
  play(() => {
    home = office.with_release()
    expect request_of(home.providers[0]).standing is :confirmed
    home.revise(it => it.parts[1].timing.length = 75)
    expect home.overview().waiting_for == ["church", "sexton"]
    expect request_of(home.providers[0]).standing is :accepted
    for i in [1, 3] {
      expect home.release() fails _
      accept(home.providers[i])
    }

    home.release()
  })
}

test "an outdated answer counts for nothing, whichever it is" {
  play(() => {
    home = office.with_requests()
    cars = home.providers[0]
    stale = seen_by(cars)
    for hour in [11, 10] {
      home.revise(it => it.start = at(hour))
      expect cars.send(Server.requests.accept(stale)) fails e and e.message == arrangement.outdated
      expect cars.send(Server.requests.decline(stale, "")) fails e
        and e.message == arrangement.outdated
      expect request_of(cars).standing is :waiting
    }
  })
}

test "a provider who is replaced is told so, and starts afresh if they're asked back" {
  play(() => {
    home = office.with_release()
    (vicar, (curate, curate_id)) = (home.providers[2], invited("curate", :provider))
    stale = seen_by(vicar)
    home.revise(it => it.parts[2].provider_id = curate_id)
    expect request_of(vicar).standing is :dropped and request_of(curate).standing is :waiting
    expect vicar.send(Server.requests.accept(stale)) fails e and e.message == arrangement.outdated

    home.revise(it => it.parts[2].provider_id = stale.value.terms.provider_id)
    expect vicar.send(Server.requests.mine()).map(it => copy it.standing) == [:waiting]
  })
}

test "a provider who was dropped isn't told that the funeral was then canceled, or is over" {
  is_canceled = each(true, false)
  play(() => {
    home = office.with_requests()
    sexton = home.providers[3]
    home.revise(it => {
      it.parts.truncate(3)
      it.date.day = 2
    })

    if is_canceled { home.cancel() } else { wait(48h) }
    expect sexton.send(Server.requests.accept(seen_by(sexton))) fails e
      and e.message == arrangement.outdated
  })
}

test "nobody can answer someone else's request" {
  play(() => {
    home = office.with_requests()
    accepting = Server.requests.accept(seen_by(home.providers[0]))
    for other in [copy home.dora, copy home.providers[1], invited("mal").0] {
      expect other.send(accepting) fails e and e.message == "That isn't one of your requests."
    }

    expect anonymous().send(accepting) fails e and e.kind is :signed_out
  })
}

test "a request can't be answered once its funeral is canceled, or over" {
  is_canceled = each(true, false)
  play(() => {
    home = office.with_requests()
    if is_canceled { home.cancel() } else { wait(24h * 12) }
    cars = home.providers[0]
    expect cars.send(Server.requests.accept(seen_by(cars))) fails e
      and e.message.contains(if is_canceled { "been canceled" } else { "already passed" })
  })
}

test "a provider can't fill the history or a director's inbox by answering over and over" {
  play(() => {
    home = office.with_requests()
    (cars, since) = (home.providers[0], checkpoint())
    for n in 0..100 {
      _ = cars.post_call(Server.requests.decline(seen_by(cars), "{n}"))
    }

    wait(1m)
    expect since.outgoing_calls("MAIL dora@example.com").size == 50
    expect scenarios.stored_rows("entries").size == 51  // The first says that it was sent.
  })
}

test "an acceptance that's sent again, after a change and a restart, doesn't accept the change" {
  play(() => {
    home = office.with_requests()
    cars = home.providers[0]
    (same_call, accepting) =
      (cars.with_header("idempotency-key", "k1"), Server.requests.accept(seen_by(cars)))
    same_call.send(accepting)
    home.revise(it => it.start = at(11))
    kill()
    start([])
    _ = same_call.post_call(accepting)
    expect request_of(cars).standing is :waiting
  })
}

test "when acceptances, a change and a release all race, only unchanged requests end up accepted" {
  // `simulate` tries few orders of a scene this long, so each caller takes a turn at starting
  // first.
  first = each(0..6)
  play(() => {
    home = office.with_requests()
    seen = home.seen()
    var longer: Plan = copy seen.value.plan
    longer.parts[1].timing.length = 75
    answers = home.providers.map(provider => Server.requests.accept(seen_by(provider)))
    replies = simulate(only: [], () => tasks.map_index(6, i => match (first + i) % 6 {
      4 => home.dora.post_call(Server.arranging.revise(home.id, Edit.of(seen.value.plan, longer)))
      5 => home.dora.post_call(Server.arranging.release(seen))
      n => home.providers[n].post_call(answers[n])
    }))

    expect replies.all(reply => reply.status() < 500)
    expect home.overview().status is :waiting
    expect home.overview().waiting_for == ["church", "sexton"]
  })
}

test "a decline and the end of the release are saved together, whatever crashes" {
  play(() => {
    home = office.with_release()
    cars = home.providers[0]
    declining = Server.requests.decline(seen_by(cars), "")
    was_confirmed = simulate(() => {
      cars.send(declining) catch _ { return false }
      true
    })

    wait(10s)  // A save goes on after its connection is lost, and shows only once it's on the disk.
    is_saved = request_of(cars).standing is :declined(_)
    expect is_saved or not was_confirmed
    expect home.overview().status == if is_saved { :declined } else { :released }
  })
}
