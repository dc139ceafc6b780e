// A provider who presses "Accept all". The funerals are described at `with_two_funerals`.
import calls { Seen }
import random
import test_tabs { BrowserTab, css }
import server/scenarios { TestClient, becomes_true, wait }
import ../share/plan { Part, Plan, at, funeral_day }
import ./helpers/accounts { invited }
import ./helpers/answers { accept, accepting_all, counted_by, decline, offer_of, standings }
import ./helpers/office { Office, move_beside, with_two_funerals }
import ./helpers/screens { open_funeral }
import ./main { play }
import ./requests { outdated_list }

with scenarios, test_tabs

fn button_of(tab: BrowserTab) -> Text { tab.texts(css(".accept-all")).join("") }

fn button_for(provider: TestClient) -> Text { button_of(provider.open_tab("/requests")) }

fn press(tab: BrowserTab) { tab.click(css(".accept-all")) }

test "the button counts two or more, says how many were accepted, and is then gone" {
  play(() => {
    (edith, tom) = with_two_funerals()
    expect edith.providers.map(it => button_for(it)) == ["Accept all (4)", "Accept all (2)", ""]
    tab = edith.providers[0].open_tab("/requests")
    expect tab.count(css("article button")) == 8
    press(tab)
    expect tab.is_visible("Thank you. 4 requests were accepted.") and button_of(tab) == ""
    expect edith.overview().waiting_for == ["church", "sexton"]
    expect tom.overview().waiting_for == ["church"]

    tab.click("Decline Home again for Edith Marsh")
    tab.click("Decline this request")
    expect standings(edith.providers[0]) == ["accepted", "accepted", "declined", "accepted"]
  })
}

test "it leaves a decline and its offer alone" {
  play(() => {
    (edith, _) = with_two_funerals()
    cars = edith.providers[0]
    tab = cars.open_tab("/requests")
    tab.click("Decline To the cemetery for Edith Marsh")
    tab.click("Offer another time")
    tab.type("Time that you offer", "11:40")
    tab.click("Decline this request")
    expect button_of(tab) == "Accept all (3)"
    press(tab)
    expect standings(cars) == ["accepted", "declined", "accepted", "accepted"]
    expect edith.overview().bookings[2].offer == offer_of(6, 11, 40)

    doras_tab = open_funeral(edith)
    expect doras_tab.has_text(css(".next-step"), "cars has offered another time.")
    tab.click("Withdraw offer to do To the cemetery for Edith Marsh")
    expect becomes_true(15s, () => not doras_tab.has_text(css(".next-step"), "has offered"))
  })
}

test "requests that overlap are left out, say so, and can be accepted by themselves" {
  play(() => {
    (edith, tom) = with_two_funerals()
    move_beside(tom, 10, 15)
    cars = edith.providers[0]
    tab = cars.open_tab("/requests")
    expect button_for(edith.providers[1]) == "" and button_of(tab) == "Accept all (2)"
    press(tab)
    expect standings(cars) == ["waiting", "waiting", "accepted", "accepted"]
    expect tab.texts(css("article .alert")) == [
      "This overlaps the funeral of Tom Reed, where you've been asked for 10:15 AM – 10:45 AM.",
      "This overlaps the funeral of Edith Marsh, where you've been asked for 10:00 AM – 10:30 AM.",
    ]

    expect tab.count(css(".left-out")) == 2
    tab.click("Accept Hearse and cars for Tom Reed")
    expect tab.texts(css("article .alert"))
      == ["This overlaps the funeral of Tom Reed, where you've accepted 10:15 AM – 10:45 AM."]
    expect tab.count(css(".left-out")) == 1 and counted_by(cars).is_empty()
    tab.click("Accept Hearse and cars for Edith Marsh")
    expect standings(cars) == ["accepted", "accepted", "accepted", "accepted"]
    expect tab.count(css(".left-out")) == 0
  })
}

test "declining one of two that overlap lets it take the other, and the declined one then warns" {
  play(() => {
    (edith, tom) = with_two_funerals()
    move_beside(tom, 10, 15)
    cars = edith.providers[0]
    tab = cars.open_tab("/requests")
    tab.click("Decline Hearse and cars for Tom Reed")
    tab.click("Decline this request")
    expect tab.count(css("article .alert")) == 0 and button_of(tab) == "Accept all (3)"
    press(tab)
    expect standings(cars) == ["accepted", "declined", "accepted", "accepted"]
    expect tab.count(css("article .alert")) == 1
      and tab.has_text(
        css("article", showing: "Hearse and cars for Tom Reed"),
        "This overlaps the funeral of Edith Marsh, where you've accepted 10:00 AM – 10:30 AM.",
      )
  })
}

test "times that only touch don't overlap" {
  play(() => {
    (edith, tom) = with_two_funerals()
    move_beside(tom, 9, 30)
    tab = edith.providers[0].open_tab("/requests")
    expect button_of(tab) == "Accept all (4)" and tab.count(css("article .alert")) == 0
  })
}

test "it leaves alone what's canceled or has gone to another firm" {
  play(() => {
    (edith, tom) = with_two_funerals()
    (firm, firm_id) = invited("firm", :provider)
    tom.cancel()
    edith.revise(it => it.parts[4].provider_id = firm_id)
    tab = edith.providers[0].open_tab("/requests")
    expect button_of(tab) == "Accept all (2)"
    press(tab)
    expect tab.texts(css("article .badge")) == [
      "No longer needed",
      "Funeral canceled",
      "Accepted, not yet released",
      "Accepted, not yet released",
    ]

    expect standings(firm) == ["waiting"]
  })
}

test "one press accepts 64 requests in 22 funerals" {
  play(() => {
    (edith, _) = with_two_funerals()
    planned = edith.overview().plan
    for day in 8..28 {
      _ = edith.send_another("Funeral {day}", Plan { ..planned, date: planned.date.with_day(day) })
    }

    tab = edith.providers[0].open_tab("/requests")
    expect button_of(tab) == "Accept all (64)"
    press(tab)
    expect tab.is_visible("Thank you. 64 requests were accepted.")
    expect standings(edith.providers[0]) == List.filled(64, "accepted")
  })
}

test "a request that moves or arrives just before the press isn't accepted unread" {
  is_new = each(true, false)
  play(() => {
    (edith, tom) = with_two_funerals()
    cars = edith.providers[0]
    tab = cars.open_tab("/requests")
    tab.hide()
    if is_new {
      _ = tom.send_another("Una Gray", Plan { ..tom.overview().plan, start: at(16) })
    } else {
      tom.revise(it => it.start = at(16))
    }

    tab.show()
    expect becomes_true(15s, () => tab.is_visible("4:00 PM – 4:30 PM"))
    press(tab)
    expect standings(cars).all(it => it == "waiting")
    press(tab)
    expect standings(cars).all(it => it == "accepted")
  })
}

// Presses until nothing is left to accept, and returns how many presses accepted none.
fn stops_before_accepting(tab: BrowserTab, provider: TestClient) -> Int {
  counted = counted_by(provider)
  for stops in 0..3 {
    expect button_of(tab) == "Accept all ({counted.size})"
    press(tab)
    wait(1s)
    if counted_by(provider).is_empty() { return stops }
    expect counted_by(provider) == counted
  }

  panic("it's stopped every time")
}

test "a request that moved before the button came stops its first press, and a new one doesn't" {
  is_moved = each(true, false)
  play(() => {
    home = office.with_five_parts()
    home.revise(office.book)
    home.send()
    (sexton, planned) = (home.providers[3], home.overview().plan)
    tab = sexton.open_tab("/requests")
    if is_moved { home.revise(it => it.parts[3].timing.fixed_at = at(16)) }
    wait(5s)
    _ = home.send_another("Tom Reed", Plan { ..planned, date: planned.date.with_day(7) })
    wait(5s)
    if is_moved {
      press(tab)
      expect standings(sexton) == ["waiting", "waiting"]
        and tab.has_text(css("body"), outdated_list)
      wait(1s)
    }

    expect stops_before_accepting(tab, sexton) == 0
  })
}

test "a move that arrives with their own answer stops the first press, and the answer doesn't" {
  is_moved = each(true, false)
  play(() => {
    (edith, tom) = with_two_funerals()
    cars = edith.providers[0]
    tab = cars.open_tab("/requests")
    if is_moved { tom.revise(it => it.start = at(16)) }
    expect button_of(tab) == "Accept all (4)" and not tab.is_visible("4:00 PM – 4:30 PM")
    tab.click("Accept Home again for Edith Marsh")
    wait(1s)
    expect stops_before_accepting(tab, cars) == if is_moved { 1 } else { 0 }
  })
}

test "one stop covers every change so far, shown or not, and a press that's lost isn't one" {
  before_press = each("a new request", "an unseen move", "a lost press")
  play(() => {
    (edith, tom) = with_two_funerals()
    cars = edith.providers[0]
    tab = cars.open_tab("/requests")
    tom.revise(it => it.start = at(16))
    wait(5s)
    match before_press {
      "a new request" => {
        _ = tom.send_another("Una Gray", Plan { ..tom.overview().plan, start: at(9) })
        wait(5s)
      }
      "an unseen move" => edith.revise(it => it.start = at(11))
      else => {
        tab.set_network(:offline)
        press(tab)
        wait(1m)
        tab.set_network(:ok)
        wait(15s)
      }
    }

    expect stops_before_accepting(tab, cars) == 1
  })
}

test "accepted requests that are asked again only bring the button, so they don't stop it" {
  play(() => {
    (edith, _) = with_two_funerals()
    cars = edith.providers[0]
    _ = cars.send(accepting_all(cars))
    tab = cars.open_tab("/requests")
    edith.revise(it => it.start = at(11))
    wait(5s)
    expect stops_before_accepting(tab, cars) == 0
  })
}

// A new provider's page stays open while Dora moves, gives and takes their part in four funerals,
// and they answer some. It ends with two or more to accept. The same seed takes the same steps.
fn page_after_steps(home: Office, name: Str, seed: u64) -> (BrowserTab, TestClient) {
  (provider, provider_id) = invited(name, :provider)
  burial = copy home.overview().plan.parts[3]
  var rng = random.new(seed)
  funerals = List.filled_by(4, n => {
    part = if n <= rng.below(4) { Part { ..burial, provider_id } } else { copy burial }
    home.send_another("No. {n}", Plan {
      date: funeral_day.with_day(6 + n),
      start: at(10),
      parts: [part],
    })
  })

  for question in counted_by(provider) {
    if rng.below(3) == 0 { accept(provider, Seen.of(question)) }
  }

  tab = provider.open_tab("/requests")
  var steps_left = 1 + rng.below(8)
  while steps_left > 0 or counted_by(provider).size < 2 {
    steps_left -= 1
    n = rng.below(4)
    (accepting, declining) = ("Accept Burial for No. {n}", "Decline Burial for No. {n}")
    match rng.below(9) {
      0 | 1 => funerals[n].revise(it => it.start = at(10 + rng.below(3)))
      2 => funerals[n].revise(it => it.date.day = 6 + rng.below(4))
      3 | 4 => funerals[n].revise(it => it.parts[0].provider_id = provider_id)
      5 => funerals[n].revise(it => it.parts[0].provider_id = burial.provider_id)
      6 | 7 => if tab.is_visible(accepting) { tab.click(accepting) }
      else => if tab.is_visible(declining) {
        tab.click(declining)
        tab.click("Decline this request")
        if tab.is_visible("Back") { tab.click("Back") }
      }
    }

    if rng.below(2) == 0 { wait(3s) }
  }

  wait(3s)
  (tab, provider)
}

// Ann and Bo go through the same steps. She then presses each Accept, and he presses "Accept all".
test "it's stopped whenever a counted request's own Accept would be, and never twice" (seed: u64) {
  set_time_limit(2m)
  play(() => {
    home = office.with_draft()
    (anns_tab, ann) = page_after_steps(home, "ann", seed)
    for request in ann.send(Server.requests.mine()).filter(it => it.is_in_accept_all) {
      anns_tab.click("Accept Burial for {request.funeral_name}")
      wait(1s)
    }

    anns_tab.close()
    (bos_tab, bo) = page_after_steps(home, "bo", seed)
    stops = stops_before_accepting(bos_tab, bo)
    expect stops == 1 or (stops == 0 and counted_by(ann).is_empty())
  })
}

test "a press that arrives late doesn't undo a decline that was made since, and says so" {
  play(() => {
    cars = copy with_two_funerals().0.providers[0]
    tab = cars.open_tab("/requests")
    tab.set_network(:late_request(2s))
    press(tab)
    decline(cars, Seen.of(copy counted_by(cars)[1]))
    expect becomes_true(15s, () => tab.has_text(css("body"), outdated_list))
    expect standings(cars) == ["waiting", "declined", "waiting", "waiting"]
  })
}

test "a press is saved once, and counted, whatever the network does" {
  play(() => {
    cars = copy with_two_funerals().0.providers[0]
    tab = cars.open_tab("/requests")
    tab.set_network(each(:lost_request(1), :lost_reply(1), :repeat(5s)))
    press(tab)
    expect becomes_true(45s, () => tab.is_visible("Thank you. 4 requests were accepted."))
    wait(45s)
    expect scenarios.stored_rows("entries").size == 6  // Two say that a funeral was sent.
  })
}
