// A provider who declines, and offers another time. The funeral is on March 6.
import time
import server/scenarios { kill, start }
import ./arrangement { Offer }
import ./funerals
import ./helpers/answers { accept, make_offer, offer_of, offering, request_of }
import ./helpers/mailbox { mail_after, to }
import ./helpers/office { Office }
import ./helpers/timing { race_in_order, skip_to }
import ./main { play, play_in_zone }

with scenarios

// The church's offer, which has to be the same for it and for the director.
fn shown_offer(home: Office) -> Offer? {
  own = request_of(home.providers[1]).offer
  expect home.overview().bookings.filter_map(it => it.offer).first() == own
  own
}

test "an offer of the time asked, past midnight or in the past is refused with its decline" {
  (offer, why) = each(
    (offer_of(6, 11), "the time that you were asked for"),
    (
      Offer { ..offer_of(6, 11), begins: time.TimeOfDay.from_ms_since_midnight(39_630_000) },
      "the time that you were asked for",
    ),
    (offer_of(6, 23, 1), "past midnight"),
    (
      Offer { ..offer_of(6, 12), date: time.Date { year: 2027, month: 2, day: 28 } },
      "already passed",
    ),
    (offer_of(1, 9), "already passed"),
  )

  play(() => {
    home = office.booked()
    church = home.providers[1]
    told = mail_after(() => {
      expect church.send(offering(church, offer)) fails e and e.message.contains(why)
    })

    expect told.is_empty() and home.overview().status is :released
  })
}

test "an offer moves nothing, and is gone if its provider accepts after all" {
  play(() => {
    home = office.booked()
    (church, before) = (home.providers[1], home.overview())
    expect mail_after(() => make_offer(church, offer_of(6, 23)))
      == [to("dora", :declined), to("fay", :taken_back)]
    kill()
    start([])
    expect shown_offer(home) == offer_of(6, 23) and home.overview().plan == before.plan
    expect home.release() fails _

    accept(church)
    expect shown_offer(home) is none and home.overview().status is :ready
    expect home.overview().bookings == before.bookings
  })
}

test "changing or withdrawing an offer is an answer, which is mailed and kept in the history" {
  play(() => {
    home = office.booked()
    church = home.providers[1]
    make_offer(church, offer_of(6, 12))
    for offer in [some(offer_of(7, 11)), none] {
      stale = offering(church, offer_of(8, 11))
      expect mail_after(() => make_offer(church, offer)) == [to("dora", :declined)]
      expect mail_after(() => make_offer(church, offer)).is_empty()
      expect church.send(stale) fails e and e.message == arrangement.outdated
      expect shown_offer(home) == offer and home.overview().status is :declined
    }

    expect home.dora.send(Server.funerals.recent_history(home.id))[..4].map(it => copy it.event)
      == [
        :offer_withdrawn("Service", ""),
        :offered("Service", "", offer_of(7, 11)),
        :taken_back,
        :offered("Service", "", offer_of(6, 12)),
      ]
  })
}

test "offers count toward the 50 answers" {
  play(() => {
    church = copy office.with_requests().providers[1]
    for minute in 0..50 { make_offer(church, offer_of(13, 9, minute)) }
    expect make_offer(church, none) fails e and "{e}".contains("too often")
  })
}

test "an offer lapses when its provider is asked afresh or dropped, or the funeral is canceled" {
  change = each("asked", "dropped", "canceled", "retitled", "another is asked")
  play(() => {
    home = office.booked()
    make_offer(home.providers[1], offer_of(7, 11))
    match change {
      "asked" => home.revise(it => it.parts[1].place = "The chapel")
      "dropped" => home.revise(it => it.parts[1].provider_id = it.parts[0].provider_id)
      "canceled" => home.cancel()
      "retitled" => home.revise(it => it.parts[1].title = "Requiem")
      else => home.revise(it => it.parts[1].timing.travel = 25)
    }

    expect (shown_offer(home) is none) == (change is "asked" | "dropped" | "canceled")
  })
}

test "an offer lapses from the minute that it names, by the home's clock" {
  (zone, offset) = each(("UTC0", "Z"), ("EST5", "-05:00"), ("NZDT-13", "+13:00"))
  play_in_zone(zone, () => {
    home = office.booked()
    church = home.providers[1]
    skip_to(5, "13:59:30", offset)
    make_offer(church, offer_of(5, 14))
    expect shown_offer(home) == offer_of(5, 14)
    expect mail_after(() => skip_to(5, "14:00:00", offset)).is_empty()
    expect shown_offer(home) is none and home.overview().status is :declined
    expect make_offer(church, offer_of(5, 14)) fails e and "{e}".contains("already passed")
  })
}

test "an offer of a later day outlasts the funeral's own" {
  play(() => {
    home = office.booked()
    make_offer(home.providers[1], offer_of(9, 11))
    skip_to(7, "09:00:00")
    expect shown_offer(home) == offer_of(9, 11)
  })
}

test "a new offer that races with the director's use of the old one doesn't outlive her change" {
  is_offer_first = each(true, false)
  play(() => {
    home = office.booked()
    church = home.providers[1]
    make_offer(church, offer_of(6, 11, 30))
    changing = church.new_call(offering(church, offer_of(7, 11)))
    using = home.dora.new_call(
      home.revising(it => it.parts[1].timing.fixed_at = offer_of(6, 11, 30).begins)
    )
    statuses = race_in_order(if is_offer_first { [changing, using] } else { [using, changing] })
    expect statuses.map(status => status / 100) == [2, if is_offer_first { 2 } else { 4 }]
    expect shown_offer(home) is none and request_of(church).standing is :waiting
  })
}
