import test_tabs { css }
import server/scenarios { TestClient, anonymous, becomes_true, checkpoint, wait }
import ../share/plan { Plan, at, funeral_day }
import ../share/timetable { Timing }
import ./helpers/accounts { invited, mailed_code, signed_in }
import ./helpers/office
import ./main { play }
import ./reset

with scenarios

fn news_for(relative: TestClient) -> News { copy relative.send(Server.family.funerals())[0].news }

test "the family sees the schedule only while it's released" {
  play(() => {
    home = office.with_requests()
    fay = home.add_relative("fay")
    home.everyone_accepts()
    expect news_for(fay) is :being_arranged
    home.release()
    expect news_for(fay) is :released(schedule)
      and schedule.date == funeral_day
      and schedule.items.map(item => item.span.begins) == [600, 640, 720]
    home.revise(it => it.start = at(11))
    expect news_for(fay) is :being_rearranged
    home.cancel()
    expect news_for(fay) is :canceled
  })
}

test "parts are one entry just if they begin together at the same place, until the last ends" {
  play(() => {
    home = office.with_draft()
    home.revise(it => {
      it.parts[0].place = "St Mary's"
      it.parts[2].place = "The hall"
      it.parts[3].place = " St Mary's "
      it.parts[3].timing = Timing { length: 75, is_alongside: true }
    })

    home.agree()
    expect news_for(home.add_relative("fay")) is :released(schedule)
      and schedule.items.map(it => (it.titles.join("+"), it.span.begins, it.span.ends, it.place))
        == [
          ("Hearse and cars", 600, 630, "St Mary's"),
          ("Service+Burial", 640, 715, "St Mary's"),
          ("Officiant", 640, 685, "The hall"),
        ]
  })
}

test "a relative with no account is invited, and can't be added twice" {
  play(() => {
    (home, since) = (office.with_draft(), checkpoint())
    home.dora.send(Server.family.add(home.id, Contact { name: "Fay" }, "fay@example.com"))
    anonymous().send(Server.reset.set_password(mailed_code("fay", since), "a-password"))
    expect news_for(signed_in("fay")) is :being_arranged
    expect home.dora.send(
      Server.family.add(home.id, Contact { name: "F" }, "FAY@example.com")
    ) fails e and e.message == "They're already in this family."
  })
}

test "nobody else sees the schedule, or can join the family" {
  play(() => {
    home = office.with_release()
    removed = home.add_relative("fay")
    home.dora.send(Server.family.remove(home.id, home.overview().family[0].id))
    joining = Server.family.add(home.id, Contact { name: "Mal" }, "mal@example.com")
    for other in [removed, invited("mal").0, copy home.providers[0]] {
      expect other.send(joining) fails e and e.kind is :forbidden
      expect other.send(Server.family.funerals()).is_empty()
    }
  })
}

test "the family's open page gets the times at the release, and loses them at a change"
    with test_tabs {
  play(() => {
    home = office.with_requests()
    tab = home.add_relative("fay").open_tab("/")
    expect tab.is_visible("We're making the arrangements")
    home.everyone_accepts()
    home.release()
    expect becomes_true(15s, () => tab.is_visible("Friday, March 12, 2027"))
    expect tab.texts(css(".keepsake li")) == [
      "10:00 AM until 10:30 AM Hearse and cars 4 Mill Lane",
      "10:40 AM until 11:40 AM Service and Officiant St Mary's",
      "12:00 PM until 12:30 PM Burial Hill Cemetery",
    ]

    tab.click("Copy to share")
    expect tab.copied() == """
      The funeral of Edith Marsh
      Friday, March 12, 2027

      10:00 AM: Hearse and cars, 4 Mill Lane
      10:40 AM: Service and Officiant, St Mary's
      12:00 PM: Burial, Hill Cemetery
      """

    home.revise(it => it.parts[3].place = "The churchyard")
    expect becomes_true(15s, () => tab.is_visible("The arrangements are changing"))
    expect tab.count(css(".keepsake li")) == 0
  })
}

test "a relative of two funerals has the newer first, and canceling it leaves the other alone"
    with test_tabs {
  play(() => {
    edith = office.booked()
    tom = edith.send_another("Tom Reed", Plan {
      ..edith.overview().plan,
      date: funeral_day.with_day(7),
    })

    tom.add_by_address("fay")
    tab = signed_in("fay").open_tab("/")
    expect tab.texts(css(".keepsake h1")) == ["Tom Reed", "Edith Marsh"]
    expect tab.texts(css(".keepsake h2"))
      == ["We're making the arrangements", "Saturday, March 6, 2027"]
    expect tab.count(css(".keepsake li")) == 4
    ediths = copy tab.texts(css(".keepsake"))[1]

    tom.cancel()
    wait(5s)
    expect tab.texts(css(".keepsake h2"))[0] == "These arrangements have been canceled"
    expect tab.texts(css(".keepsake"))[1] == ediths
  })
}
