// A director who presses "Use this time". The funeral is on March 6.
import calls { Seen }
import test_tabs { css }
import server/scenarios { becomes_true, move_clock }
import ./helpers/accounts { signed_in }
import ./helpers/answers { accept, decline, make_offer, offer_of, request_of }
import ./helpers/mailbox { mail_after, to }
import ./helpers/office
import ./helpers/screens { banner, open_funeral, open_plan }
import ./main { play }
import ./requests

with scenarios, test_tabs

test "an offer from a part that begins with another fixes the first of them, and isn't consent" {
  play(() => {
    home = office.booked()
    (cars, church, vicar) = (home.providers[0], home.providers[1], home.providers[2])
    expect mail_after(() => make_offer(vicar, offer_of(6, 11, 30)))
      == [to("dora", :declined), to("fay", :taken_back)]
    for other in [copy church, signed_in("fay")] {
      expect not other.open_tab("/").screen().contains("11:30")
    }

    (tab, saved) = (open_funeral(home), home.overview().plan)
    expect tab.texts(css(".offer")) == ["Offers Sat, Mar 6, 2027, at 11:30 AM"]
    expect mail_after(() => tab.click("Use this time")).is_empty() and home.overview().plan == saved
    expect tab.value("Fixed time of part 2") == "11:30"
      and tab.value("Fixed time of part 4") == "13:00"
    expect tab.texts(css(".spare")) == ["10 min to spare"]
    expect tab.count(css(".change-preview li")) == 3

    tab.click("Save the plan")
    expect home.asked() == ["cars 10:50-11:20", "church 11:30-12:30", "vicar 11:30-12:15"]
    expect tab.count(css(".offer")) == 0
    expect tab.is_visible("vicar declined Officiant, and offered Sat, Mar 6, 2027, at 11:30 AM.")
    for provider in [copy cars, copy church] { accept(provider) }
    expect home.release() fails _
    accept(vicar)
    home.release()
  })
}

test "an offer that doesn't fit can't be saved, and one for the next day moves everyone" {
  play(() => {
    home = office.booked()
    (church, saved) = (home.providers[1], home.overview().plan)
    make_offer(church, offer_of(6, 12))
    tab = open_funeral(home)
    tab.click("Use this time")
    expect tab.texts(css(".change-preview"))
      == ["“Burial” can't be reached by its fixed time. It's 20 minutes short."]
    tab.click("Save the plan")
    expect home.overview().plan == saved

    expect mail_after(() => make_offer(church, offer_of(7, 11))) == [to("dora", :declined)]
    tab.back()
    tab.click("Use this time")
    tab.click("Save the plan")
    expect home.asked() == office.booked_times
    expect home.providers.all(it => request_of(it).question.terms.date.day == 7)
  })
}

test "an offer is tried on top of unsaved edits" {
  (is_reloaded, is_separated) = (each(true, false), each(true, false))
  play(() => {
    home = office.booked()
    make_offer(home.providers[2], offer_of(7, 11, 30))
    tab = open_funeral(home)
    tab.click("Change the plan")
    tab.type("Date", "2027-03-09")
    tab.type("Fixed time of part 2", "10:00")
    tab.type("Length of part 5", "90")
    if is_separated { tab.click(css("[aria-label='Part 3'] [type=checkbox]")) }
    tab.back()
    if is_reloaded { tab.reload() }
    tab.click("Use this time")
    tab.click("Save the plan")
    expect home.overview().plan.date.day == 7
    expect home.asked()[1..] == [
      if is_separated { "church 10:00-11:00" } else { "church 11:30-12:30" },
      "vicar 11:30-12:15",
      "sexton 13:00-13:30",
      "hall 13:45-15:15",
    ]
  })
}

test "an offer is still tried while another tab has unsaved edits, which it leaves there" {
  play(() => {
    home = office.booked()
    make_offer(home.providers[1], offer_of(7, 11, 30))
    other = open_plan(home)
    other.type("Length of part 5", "90")
    tab = open_funeral(home)
    tab.click("Use this time")
    expect becomes_true(2s, () => tab.value("Fixed time of part 2") == "11:30")
    expect other.value("Length of part 5") == "90" and other.value("Date") == "2027-03-06"
  })
}

test "a reload keeps what she changed after using an offer, and Cancel drops it all" {
  play(() => {
    home = office.booked()
    make_offer(home.providers[1], offer_of(7, 11, 30))
    tab = open_funeral(home)
    tab.click("Use this time")
    tab.reload()
    expect tab.value("Fixed time of part 2") == "11:30"
    tab.type("Fixed time of part 2", "11:15")
    tab.reload()
    expect tab.value("Date") == "2027-03-07" and tab.value("Fixed time of part 2") == "11:15"
    tab.click("Cancel")
    tab.click("Change the plan")
    expect tab.value("Date") == "2027-03-06" and tab.value("Fixed time of part 2") == "11:00"
  })
}

test "an offer that has lapsed, or whose part she has removed, leaves the plan alone" {
  is_removed = each(true, false)
  play(() => {
    home = office.booked()
    make_offer(home.providers[1], offer_of(7, 11, 30))
    tab = open_funeral(home)
    if is_removed {
      tab.click("Change the plan")
      tab.click("Remove part 2")
      tab.back()
      tab.click("Use this time")
    } else {
      make_offer(home.providers[1], none)
      expect becomes_true(
        15s,
        () => tab.is_visible("church withdrew their offer, and still declines Service."),
      )
      tab.visit("/funerals/{home.id}/plan?offer_for=2")
    }

    expect tab.has_text(css(".offer-news"), "hasn't been used")
      and tab.value("Date") == "2027-03-06"
  })
}

test "the banner names each provider whose offer stands, once" {
  play(() => {
    (edith, _) = office.with_two_funerals()
    [cars, church, sexton] = edith.providers else panic("there are three")
    decline(church)
    expect banner(open_funeral(edith))
      == "Offer them another time or place, or choose someone else. Yet to answer: cars and sexton."

    for request in cars.send(Server.requests.mine())[..3] {
      cars.send(Server.requests.decline(Seen.of(request.question), "", offer: offer_of(2, 9)))
    }

    advice = "Use an offer below, try another time or place, or choose someone else."
    expect banner(open_funeral(edith))
      == "cars has offered another time. {advice} Yet to answer: sexton."
    make_offer(sexton, offer_of(6, 15))
    expect banner(open_funeral(edith)) == "cars and sexton have each offered another time. {advice}"
    move_clock(24h)  // The cars' offers lapse.
    expect banner(open_funeral(edith)) == "sexton has offered another time. {advice}"
    make_offer(sexton, none)
    expect banner(open_funeral(edith))
      == "Offer them another time or place, or choose someone else."
  })
}

test "after the funeral's day, an offer can't be changed or withdrawn, but can still be used" {
  play(() => {
    (edith, _) = office.with_two_funerals()
    sexton = edith.providers[2]
    make_offer(sexton, offer_of(11, 11, 50))
    move_clock(24h * 6)
    for offer in [some(offer_of(11, 14)), none] {
      expect make_offer(sexton, offer) fails e and "{e}".contains("funeral has already passed")
    }

    sextons_tab = sexton.open_tab("/requests")
    sextons_tab.click("Show past requests")
    expect sextons_tab.count(css(".offer")) == 1 and sextons_tab.count(css("article button")) == 0
    expect banner(open_funeral(edith))
      == "sexton has offered another time. If the funeral was postponed, give the plan a new date."

    tab = open_funeral(edith)
    tab.click("Use this time")
    tab.click("Save the plan")
    asked = edith.providers
      .flat_map(it => it.send(Server.requests.mine()))
      .filter(it => it.question.funeral_id == edith.id and it.standing is :waiting)
    expect asked.map(it => (it.question.terms.date.day, it.question.terms.span.begins)).sorted()
      == [(11, 600), (11, 630), (11, 690), (11, 710), (11, 740)]
  })
}
