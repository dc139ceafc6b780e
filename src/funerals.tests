// What a director's screens show.
import test_tabs { css }
import server/scenarios { becomes_true, wait }
import ../share/plan { at, funeral_day }
import ./arranging
import ./family
import ./helpers/accounts { invited }
import ./helpers/answers { accept, decline, request_of }
import ./helpers/mailbox { mail_after, to }
import ./helpers/office
import ./helpers/screens { open_funeral, relatives }
import ./helpers/timing { skip_to }
import ./main { play }

with scenarios

test "only a director can list the funerals" with test_tabs {
  play(() => {
    expect invited("dora", :director).0.open_tab("/").is_visible("There are no upcoming funerals.")
    expect invited("ann", :provider).0.send(Server.funerals.list()) fails e and e.kind is :forbidden
  })
}

test "the list has the soonest funeral first, and says who has yet to answer" with test_tabs {
  play(() => {
    home = office.with_requests()
    (cars, vicar) = (home.providers[0], home.providers[2])
    accept(cars)
    decline(vicar)
    _ = home.dora.send(Server.arranging.open("Tom Reed", funeral_day.with_day(2), at(14)))

    tab = home.dora.open_tab("/")
    expect tab.texts(css(".stats dd")) == ["1", "0", "0", "0", "0"]
    expect tab.texts(css("tbody td")) == [
      "Tom Reed", "Tue, Mar 2, 2027, 2:00 PM", "Draft", "Not sent", "",
      "Edith Marsh", "Fri, Mar 12, 2027, 10:00 AM", "Provider declined", "1 of 4", "church, sexton",
    ]

    tab.close()
    wait(48h)
    later = home.dora.open_tab("/")
    expect later.texts(css(".row-link")) == ["Edith Marsh"]
    later.click("Past")
    expect later.texts(css(".row-link")) == ["Tom Reed"]
  })
}

test "a director sends the requests, watches the answers come in, and releases the day"
    with test_tabs {
  play(() => {
    home = office.with_draft()
    tab = home.dora.open_tab("/")
    tab.click("Edith Marsh")
    expect tab.texts(css(".when")) == [
      "10:00 AM to 10:30 AM",
      "10:40 AM to 11:40 AM",
      "10:40 AM to 11:25 AM",
      "12:00 PM to 12:30 PM",
    ]
    expect tab.texts(css(".travel")) == ["10 min travel", "20 min travel"]
    expect tab.texts(css(".provider")) == office.provider_names
    tab.click("Send the requests")

    (cars, vicar) = (home.providers[0], home.providers[2])
    accept(cars)
    expect becomes_true(15s, () => tab.is_visible("1 of 4 accepted"))
    expect tab.is_visible("Yet to answer: church, vicar, and sexton.")
    decline(vicar, reason: "At a wedding")
    expect becomes_true(15s, () => tab.is_visible("“At a wedding”"))
    expect tab.texts(css(".answer .badge"))
      == ["Accepted", "Yet to answer", "Declined", "Yet to answer"]
    expect not tab.is_visible("Release the schedule")

    home.everyone_accepts()
    expect becomes_true(15s, () => tab.is_visible("Every provider has accepted"))
    tab.click("Release the schedule")
    expect tab.is_visible("The schedule is released")
  })
}

test "a release that's overtaken by a provider backing out is refused, and says why"
    with test_tabs {
  play(() => {
    home = office.with_requests()
    home.everyone_accepts()
    tab = open_funeral(home)
    tab.set_network(:late_request(2s))
    tab.click("Release the schedule")
    decline(home.providers[0])
    expect becomes_true(5s, () => tab.has_text(css("body"), "until every provider has accepted"))
    expect home.overview().status is :declined
  })
}

test "a director adds a relative, writes to them, and removes them" with test_tabs {
  play(() => {
    (home, (fay, _)) = (office.with_release(), invited("fay"))
    tab = open_funeral(home)
    tab.click("Add a family member")
    tab.type("Their name", "fay")
    tab.type("Their email", "fay@example.com")
    tab.click("Add them")
    expect relatives(tab) == ["fay"]

    tab.click("More")
    tab.click("Edit the name and message")
    tab.type("Message under the family's schedule", "Please wear something green.")
    tab.click("Save")
    expect fay.open_tab("/").is_visible("Please wear something green.")

    tab.click("Remove fay")
    tab.click("Remove")
    expect fay.send(Server.family.funerals()).is_empty()
  })
}

test "a director cancels a funeral, which its history and its providers show" with test_tabs {
  play(() => {
    home = office.with_release()
    tab = open_funeral(home)
    tab.click("More")
    tab.click("Cancel the funeral")
    tab.click("Cancel it")
    expect tab.is_visible("This funeral is canceled") and not tab.is_visible("Change the plan")
    expect home.revise(it => it.start = at(11)) fails e and "{e}".contains("has been canceled")
    expect tab.texts(css(".history li span"))[..3] == [
      "dora canceled the funeral.",
      "dora released the schedule.",
      "sexton accepted Burial: Mar 12, 2027, 12:00 PM – 12:30 PM, at Hill Cemetery.",
    ]
    expect home.providers[0].open_tab("/").is_visible("Funeral canceled")
  })
}

test "a director deletes a draft" with test_tabs {
  play(() => {
    home = office.with_draft()
    tab = open_funeral(home)
    tab.click("More")
    tab.click("Delete the draft")
    tab.click("Delete it")
    expect tab.is_visible("There are no upcoming funerals.")
  })
}

test "a colleague takes a funeral over, and its providers see whom to contact" with test_tabs {
  play(() => {
    home = office.with_release()
    tab = invited("dan", :director).0.open_tab("/funerals/{home.id}")
    tab.click("More")
    tab.click("Take over as its director")
    expect request_of(home.providers[0]).director?.name == "dan"
    expect home.overview().status is :released
  })
}

test "the totals leave out funerals that are over" with test_tabs {
  play(() => {
    home = office.with_release()
    wait(24h * 12)
    expect home.dora.open_tab("/").texts(css(".stats dd")) == ["0", "0", "0", "0", "0"]
  })
}

test "after two changes, the history folds, a reminder is offered, and then the day passes"
    with test_tabs {
  play(() => {
    home = office.booked()
    home.revise(it => it.parts[0].instructions = "Two cars")
    home.revise(it => it.parts[3].timing.length = 40)
    (tab, lines) = (open_funeral(home), css(".history li span"))
    expect tab.count(lines) == 6
      and tab.texts(lines)[..3] == [
        "The schedule was taken back from the family.",
        "dora changed the plan, and asked about Burial and Reception.",
        "dora changed the plan. Nobody had to be asked.",
      ]

    tab.click("Show earlier history")
    expect tab.count(lines) == 10 and tab.texts(lines).last() == "dora sent the requests."
    expect mail_after(() => tab.click("Send a reminder"))
      == [to("hall", :reminded), to("sexton", :reminded)]

    skip_to(7)
    tab.reload()
    expect tab.texts(css(".next-step h2")) == ["This day has passed"]
    expect tab.count(css(".next-step button")) == 0
  })
}
