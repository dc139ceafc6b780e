import server/scenarios { kill, start, wait }
import ../share/plan { at, funeral_day }
import ./funerals
import ./helpers/accounts { invited }
import ./helpers/office
import ./main { play, play_in_zone }
import ./people

with scenarios

test "a director plans a day and sends it, and it's still there after a restart" {
  play(() => {
    home = office.with_draft()
    expect home.overview().status is :draft and home.overview().waiting_for.is_empty()
    home.send()
    kill()
    start([])
    overview = home.overview()
    expect overview.bookings.map(it => it.span.begins) == [600, 640, 640, 720]
    expect overview.waiting_for == office.provider_names
    expect home.dora.send(Server.arranging.release(home.seen())) fails e
      and e.message.contains("until every provider has accepted")
  })
}

test "a screen that's out of date can't overwrite or send a colleague's plan" {
  play(() => {
    home = office.with_draft()
    stale = home.seen()
    home.revise(it => it.start = at(11))
    late_edit = Edit.of(stale.value.plan, Plan { ..stale.value.plan, start: at(9) })
    expect home.dora.send(Server.arranging.revise(home.id, late_edit)) fails e
      and e.code == "changed_elsewhere"
    expect home.dora.send(Server.arranging.send(stale)) fails e and e.code == "changed_elsewhere"
  })
}

test "a part can't be given to a relative, a disabled provider or nobody" {
  play(() => {
    home = office.with_draft()
    (relative_id, gone_id) = (invited("fay").1, invited("gone", :provider).1)
    home.dora.send(Server.people.set_disabled(gone_id, true))
    for id in [relative_id, gone_id, "nobody"] {
      expect home.revise(it => it.parts[3].provider_id = id) fails e
        and "{e}".contains("The provider of “Burial” can't be asked.")
    }
  })
}

test "a disabled provider's answer is kept, but the plan isn't saved again until they're replaced" {
  play(() => {
    home = office.with_requests()
    home.everyone_accepts()
    home.dora.send(Server.people.set_disabled(home.overview().plan.parts[3].provider_id, true))
    expect home.overview().bookings[3].answer == :accepted
    expect home.release() fails e and "{e}".contains("“Burial”")
    expect home.revise(it => it.parts[0].title = "Carriage") fails e
      and "{e}".contains("can't be asked")
    home.revise(it => it.parts[3].provider_id = it.parts[1].provider_id)
    expect home.overview().waiting_for == ["church"]
  })
}

test "a draft isn't sent if one of its providers has since been disabled" {
  play(() => {
    home = office.with_draft()
    home.dora.send(Server.people.set_disabled(home.overview().plan.parts[3].provider_id, true))
    expect home.dora.send(Server.arranging.send(home.seen())) fails e
      and e.message.contains("can't be asked")
  })
}

test "a day that has passed can be moved, but not opened or sent" {
  play(() => {
    home = office.with_draft()
    wait(24h * 12)
    expect home.dora.send(Server.arranging.open("Tom", funeral_day, at(10))) fails e
      and e.message == "That date has already passed."
    expect home.dora.send(Server.arranging.send(home.seen())) fails e
      and e.message == "The day of this funeral has already passed."
    expect home.revise(it => it.date.day = 11) fails e
      and "{e}".contains("That date has already passed.")
    home.revise(it => it.date.day = 13)
    home.send()
  })
}

test "a draft is deleted, and a funeral that was sent is canceled" {
  play(() => {
    home = office.with_requests()
    expect home.dora.send(Server.arranging.delete(home.seen())) fails e
      and e.message.contains("can only be canceled")
    home.cancel()

    id = home.dora.send(Server.arranging.open("Tom", funeral_day, at(9)))
    draft = Seen.of(Version { id, plan: Plan { date: funeral_day, start: at(9) } })
    home.dora.send(Server.arranging.delete(draft))
    expect home.dora.send(Server.funerals.list()).map(it => it.status) == [:canceled]
  })
}

test "a day is over at the funeral home's midnight, and can't then be released or canceled" {
  play_in_zone("EST5", () => {
    home = office.with_requests()
    wait(24h * 11 + 19h)  // It's 23:00 there on the day, and already the next in UTC.
    home.everyone_accepts()
    wait(1h)
    seen = home.seen()
    for late in [
      Server.arranging.release(seen),
      Server.arranging.cancel(seen),
      Server.arranging.remind(home.id),
    ] {
      expect home.dora.send(late) fails e and e.message.contains("already passed")
    }
  })
}
