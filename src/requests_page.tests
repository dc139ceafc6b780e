// A provider at the screen where they answer.
import test_tabs { css }
import server/scenarios { becomes_true, wait }
import ../share/plan { Plan, at, funeral_day }
import ./arrangement { Answer }
import ./helpers/answers { accept, decline, offer_of, request_of }
import ./helpers/office { Office }
import ./main { play }

with scenarios

const accept_button = "Accept Burial for Edith Marsh"

test "a provider reads their request, declines it, and then accepts" with test_tabs {
  play(() => {
    home = office.with_requests()
    tab = home.providers[3].open_tab("/")
    expect tab.texts(css(".terms li"))
      == ["Friday, March 12, 2027", "12:00 PM – 12:30 PM", "Hill Cemetery"]
    expect tab.texts(css("nav .badge")) == ["1"]
    tab.click("Decline Burial for Edith Marsh")
    tab.type(css("[name=reason]"), "Not before two")
    tab.click("Decline this request")
    expect home.overview().bookings[3].answer == :declined("Not before two")
    tab.click(accept_button)
    expect tab.texts(css(".badge")) == ["Accepted, not yet released"]
  })
}

test "an acceptance that's overtaken by a change counts for nothing, and says so" with test_tabs {
  play(() => {
    home = office.with_requests()
    tab = home.providers[3].open_tab("/requests")
    tab.set_network(:late_request(2s))
    tab.click(accept_button)
    home.revise(it => it.start = at(11))
    expect becomes_true(15s, () => tab.has_text(css("body"), "your answer wasn't saved"))
    expect becomes_true(15s, () => tab.is_visible("1:00 PM – 1:30 PM"))
    expect request_of(home.providers[3]).standing is :waiting
  })
}

test "an acceptance that arrives late doesn't undo a decline that was made since" with test_tabs {
  play(() => {
    home = office.with_requests()
    sexton = home.providers[3]
    (laptop, phone) = (sexton.open_tab("/requests"), sexton.open_tab("/requests", browser: "phone"))
    laptop.set_network(:late_request(5s))
    laptop.click(accept_button)
    phone.click("Decline Burial for Edith Marsh")
    phone.click("Decline this request")
    wait(10s)
    expect request_of(sexton).standing is :declined(_)
    expect laptop.has_text(css("body"), "your answer wasn't saved")
  })
}

test "a time that changes just before the press isn't accepted unread" with test_tabs {
  play(() => {
    home = office.with_requests()
    tab = home.providers[3].open_tab("/requests")
    tab.hide()
    home.revise(it => it.start = at(11))
    tab.show()
    tab.click(accept_button)
    expect request_of(home.providers[3]).standing is :waiting
    tab.click(accept_button)
    expect request_of(home.providers[3]).standing is :accepted
  })
}

test "a declined request that changes just before the press isn't accepted unread" with test_tabs {
  play(() => {
    home = office.with_requests()
    sexton = home.providers[3]
    decline(sexton, reason: "Not before one")
    tab = sexton.open_tab("/requests")
    tab.hide()
    home.revise(it => it.start = at(9))
    tab.show()
    tab.click(accept_button)
    expect request_of(sexton).standing is :waiting
  })
}

test "whatever a provider had said, a change stops their next press and keeps what they typed"
    with test_tabs {
  (earlier, given) = each(
    (Answer.waiting, Answer.accepted),
    (:waiting, :declined("Frozen ground")),
    (:accepted, :declined("Frozen ground")),
    (:declined(""), :accepted),
  )

  changed = each("date", "time", "place")
  play(() => {
    home = office.with_requests()
    sexton = home.providers[3]
    match earlier {
      :waiting => {}
      :accepted => accept(sexton)
      :declined(reason) => decline(sexton, reason: reason)
    }

    tab = sexton.open_tab("/requests")
    if given is :declined(reason) {
      tab.click("Decline Burial for Edith Marsh")
      tab.type(css("[name=reason]"), reason)
    }

    tab.hide()
    home.revise(it => match changed {
      "date" => it.date.day = 13
      "time" => it.start = at(11)
      else => it.parts[3].place = "The churchyard"
    })

    tab.show()
    for saved in [Answer.waiting, given] {
      tab.click(if given is :accepted { accept_button } else { "Decline this request" })
      expect home.overview().bookings[3].answer == saved
    }
  })
}

test "an acceptance is saved whatever the network does" with test_tabs {
  play(() => {
    home = office.with_requests()
    tab = home.providers[3].open_tab("/requests")
    tab.set_network(each(:lost_request(1), :lost_reply(1), :repeat(5s)))
    tab.click(accept_button)
    wait(45s)
    expect tab.is_visible("Accepted, not yet released")
  })
}

test "after a change, only the providers whom it moved are shown a question" with test_tabs {
  play(() => {
    home = office.with_release()
    expect home.providers[0].open_tab("/").is_visible("Confirmed")
    home.revise(it => {
      it.parts[3].timing.travel = 30
      _ = it.parts.remove(2)
    })

    tabs = home.providers.map(provider => provider.open_tab("/requests"))
    expect tabs.flat_map(tab => tab.texts(css("h2")))
      == ["Answered", "Answered", "Called off", "Needs your answer"]
    expect tabs[2].count(css("article button")) == 0
    expect tabs[3].is_visible(
      "This has changed. You had accepted Mar 12, 2027, 12:00 PM – 12:30 PM, at Hill Cemetery."
    )
  })
}

test "a provider's requests are under their headings, with the unanswered ones first"
    with test_tabs {
  play(() => {
    home = office.with_draft()
    home.revise(it => for i in 1..4 { it.parts[i].provider_id = it.parts[0].provider_id })
    home.send()
    cars = home.providers[0]
    accept(cars)
    home.revise(it => { _ = it.parts.remove(2) })
    tab = cars.open_tab("/requests")
    expect tab.texts(css("h2, h3")) == [
      "Needs your answer", "Service for Edith Marsh", "Burial for Edith Marsh",
      "Called off", "Officiant for Edith Marsh",
      "Answered", "Hearse and cars for Edith Marsh",
    ]
  })
}

const clash: Text =
  "This overlaps the funeral of Edith Marsh, where you've accepted 12:00 PM – 12:30 PM."

test "a provider is warned of a clash with another funeral that they've accepted" with test_tabs {
  (day, minute, does_clash) = each((12, 29, true), (12, 30, false), (13, 0, false))
  play(() => {
    home = office.with_release()
    (date, start) = (funeral_day.with_day(day), at(10, minute))
    _ = home.send_another("Tom Reed", Plan { ..home.overview().plan, date, start })
    warnings = home.providers[3].open_tab("/requests").texts(css(".alert"))
    expect warnings.join("") == if does_clash { clash } else { "" }
  })
}

test "a provider who may still accept a request that they declined is warned of a clash"
    with test_tabs {
  play(() => {
    home = office.with_release()
    second = home.send_another("Tom Reed", home.overview().plan)
    sexton = home.providers[3]
    decline(sexton, second.seen_by(sexton))
    expect sexton.open_tab("/requests").texts(css(".alert")) == [clash]
  })
}

type Fate = unanswered | accepted | declined | dropped | canceled

test "a card warns of a clash just when it can be answered, and the other stands accepted"
    with test_tabs {
  (first, second) = (Fate.all[each(0..Fate.all.size)], Fate.all[each(0..Fate.all.size)])
  play(() => {
    home = office.with_requests()
    meet_fate(home.send_another("Tom Reed", home.overview().plan), second)
    meet_fate(home, first)
    tab = home.providers[3].open_tab("/requests")
    can_answer =
      tab.is_visible("Accept Burial for Tom Reed") or tab.is_visible("Decline Burial for Tom Reed")
    expect can_answer == (second is not :dropped | :canceled)
    expect tab.is_visible(clash) == (can_answer and first is :accepted)
  })
}

// This is what becomes of the sexton's request.
fn meet_fate(home: Office, fate: Fate) {
  sexton = home.providers[3]
  if fate is :unanswered { return }
  accept(sexton, home.seen_by(sexton))
  match fate {
    :unanswered | :accepted => {}
    :declined => decline(sexton, home.seen_by(sexton))
    :dropped => home.revise(it => it.parts.truncate(3))
    :canceled => home.cancel()
  }
}

test "a past request is put away, and can't be answered" with test_tabs {
  play(() => {
    home = office.with_requests()
    wait(24h * 12)
    tab = home.providers[3].open_tab("/requests")
    expect tab.count(css(".badge")) == 0
    tab.click("Show past requests")
    expect tab.is_visible("Not answered") and not tab.is_visible(accept_button)
  })
}

test "a provider declines with an offer, changes it, and withdraws it" with test_tabs {
  play(() => {
    home = office.with_requests()
    tab = home.providers[3].open_tab("/")
    tab.click("Decline Burial for Edith Marsh")
    tab.type(css("[name=reason]"), "Not before two")
    tab.click("Offer another time")
    tab.type("Time that you offer", "23:31")
    tab.click("Decline this request")
    expect tab.is_visible("At that time, your part would run past midnight.")
    expect request_of(home.providers[3]).standing is :waiting
    tab.type("Time that you offer", "14:00")
    tab.click("Decline this request")
    expect tab.has_text(css(".offer"), "You've offered Fri, Mar 12, 2027, at 2:00 PM.")
    expect tab.texts(css("button.primary")) == ["Accept as asked"]

    tab.click("Change offer to do Burial for Edith Marsh")
    tab.type("Date that you offer", "2027-03-13")
    tab.click("Send")
    expect home.overview().bookings[3].offer == offer_of(13, 14)

    tab.click("Withdraw offer to do Burial for Edith Marsh")
    expect tab.count(css(".offer")) == 0 and home.overview().bookings[3].offer is none
    expect home.overview().bookings[3].answer == :declined("Not before two")

    tab.click("Offer a time to do Burial for Edith Marsh")
    tab.type("Time that you offer", "15:00")
    tab.click("Send")
    expect home.overview().bookings[3].offer == offer_of(12, 15)
  })
}

test "a time that's typed and then unticked isn't offered" with test_tabs {
  play(() => {
    home = office.with_requests()
    tab = home.providers[3].open_tab("/")
    tab.click("Decline Burial for Edith Marsh")
    tab.click("Offer another time")
    tab.type("Time that you offer", "14:00")
    tab.click("Offer another time")
    tab.click("Decline this request")
    expect home.overview().status is :declined and home.overview().bookings[3].offer is none
  })
}
