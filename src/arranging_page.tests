// A director at the screen where she plans the day.
import test_tabs { BrowserTab, css }
import server/scenarios
import ../share/plan { Kind, at }
import ./helpers/accounts { invited }
import ./helpers/office
import ./helpers/screens { open_plan, preview }
import ./main { play }
import ./requests

with scenarios

fn add_part(tab: BrowserTab, number: Int, kind: Str, provider: Str) {
  tab.click("Add {kind}")
  tab.type("Provider of part {number}", provider)
}

test "a director opens a funeral, and sees its times as she enters the parts" with test_tabs {
  play(() => {
    for name in office.provider_names { _ = invited(name, :provider) }
    tab = invited("dora", :director).0.open_tab("/")
    tab.click("New funeral")
    tab.type("Name of the person who has died", "Tom Reed")
    tab.type("Date", "2027-02-28")
    tab.click("Plan the day")
    expect tab.is_visible("That date has already passed.")
    tab.type("Date", "2027-03-09")
    tab.type("The day begins at", "13:15")
    tab.click("Plan the day")

    add_part(tab, 1, "venue", "church")
    tab.type("Place of part 1", "St Mary's")
    add_part(tab, 2, "officiant", "vicar")
    add_part(tab, 3, "burial", "sexton")
    tab.type("Travel to part 3", "25")
    expect tab.texts(css(".part-time"))
      == ["1:15 PM – 2:15 PM", "1:15 PM – 2:00 PM", "2:40 PM – 3:10 PM"]
    tab.click("Save the plan")
    expect tab.is_visible("Enter a place, in up to 200 characters.")

    tab.type("Place of part 3", "Hill Cemetery")
    tab.click("Save the plan")
    expect tab.texts(css(".place")) == ["St Mary's", "St Mary's", "Hill Cemetery"]
    expect tab.texts(css(".when strong")) == ["1:15 PM", "1:15 PM", "2:40 PM"]
  })
}

test "a director removes one part and moves another" with test_tabs {
  play(() => {
    home = office.with_draft()
    tab = open_plan(home)
    tab.click("Remove part 3")
    tab.click("Move part 3")
    tab.press("up")
    tab.press("enter")
    tab.click("Save the plan")
    expect tab.texts(css(".booking h3")) == ["Hearse and cars", "Burial", "Service"]
    expect tab.texts(css(".when strong")) == ["10:00 AM", "10:50 AM", "11:30 AM"]
  })
}

test "a plan that hasn't been saved is still there after a reload" with test_tabs {
  play(() => {
    home = office.with_draft()
    tab = open_plan(home)
    add_part(tab, 5, "reception", "church")
    tab.type("Place of part 5", "The parish hall")
    tab.reload()
    tab.click("Save the plan")
    expect tab.texts(css(".place")).last() == "The parish hall"
  })
}

test "a change that was saved or canceled isn't offered again" with test_tabs {
  (button, kept) = each(("Save the plan", "45"), ("Cancel", "30"))
  play(() => {
    home = office.with_draft()
    tab = open_plan(home)
    tab.type("Length of part 4", "45")
    tab.click(button)
    home.revise(it => it.start = at(11))
    tab.visit("/funerals/{home.id}/plan")
    expect tab.value("Length of part 4") == kept and tab.value("The day begins at") == "11:00"
  })
}

test "a mistake in a plan is explained, and what was typed stays" with test_tabs {
  play(() => {
    home = office.with_draft()
    tab = open_plan(home)
    tab.type("Length of part 4", "0")
    tab.click("Save the plan")
    expect tab.is_visible("Enter 1 to 1,440 minutes.") and tab.is_visible("No time yet")
    tab.type("Length of part 4", "900")
    tab.click("Save the plan")
    expect tab.has_text(css("form"), "The day would run past midnight.")
    expect tab.value("Length of part 4") == "900"
  })
}

test "before a change is saved, it names just those whom it will ask" with test_tabs {
  play(() => {
    home = office.with_release()
    _ = invited("curate", :provider)
    tab = open_plan(home)
    tab.type("Title of part 2", "Requiem")
    expect tab.is_visible("No time or place has changed, so every answer stands.")

    tab.type("Length of part 2", "70")
    tab.type("Travel to part 4", "10")
    tab.type("Provider of part 3", "curate")
    expect tab.texts(css(".change-preview li")) == [
      "church Requiem Will be asked",
      "curate Officiant Will be asked",
      "vicar Officiant No longer needed",
    ]
    expect tab.has_text(css(".change-preview"), "takes the schedule back from the family")
    tab.click("Save the plan")
    expect tab.is_visible("Yet to answer: church and curate.")
  })
}

test "those whom the preview names are the ones who then have to answer" with test_tabs {
  (field, typed, asked) = each(
    ("Date", "2027-03-13", "cars church vicar sexton"),
    ("The day begins at", "10:01", "cars church vicar sexton"),
    ("Travel to part 2", "15", "church vicar sexton"),
    ("Length of part 3", "60", "vicar"),
    ("Length of part 3", "61", "vicar sexton"),
    ("Place of part 4", "The churchyard", "sexton"),
    ("Place of part 4", " Hill Cemetery ", ""),
  )

  play(() => {
    home = office.with_release()
    tab = open_plan(home)
    tab.type(field, typed)
    expect tab.texts(css(".change-preview li")).map(line => Text(line.cut(' ').0)).join(" ")
      == asked
    is_warned = tab.has_text(css(".change-preview"), "takes the schedule back")
    tab.click("Save the plan")
    expect tab.address() == "/funerals/{home.id}"
    expect home.overview().waiting_for.join(" ") == asked
    expect is_warned == (home.overview().status is not :released)
  })
}

test "a part that's removed by mistake and entered again asks nobody" with test_tabs {
  play(() => {
    home = office.with_release()
    tab = open_plan(home)
    tab.click("Remove part 4")
    add_part(tab, 4, "burial", "sexton")
    tab.type("Travel to part 4", "20")
    tab.type("Place of part 4", "Hill Cemetery")
    expect tab.is_visible("No time or place has changed, so every answer stands.")
    tab.click("Save the plan")
    expect tab.is_visible("The schedule is released")
    expect home.providers[3].send(Server.requests.mine()).map(it => copy it.standing)
      == [:confirmed]
  })
}

test "the chart draws each part to scale" with test_tabs {
  play(() => {
    home = office.with_draft()
    home.revise(it => it.parts.truncate(3))  // That leaves 100 minutes.
    tab = open_plan(home)
    expect tab.texts(css("figcaption span")) == ["10:00 AM", "11:40 AM"]
    expect tab.attribute(css(".lane:last-child .bar"), "style") is some(style)
      and style.contains("left: 40%")
      and style.contains("width: 45%")
  })
}

test "two directors who change different parts at once both keep their changes" with test_tabs {
  play(() => {
    home = office.with_release()
    editor = "/funerals/{home.id}/plan"
    (dora, dan) = (home.dora.open_tab(editor), invited("dan", :director).0.open_tab(editor))
    dora.type("Length of part 4", "40")
    dan.type("Length of part 3", "50")
    dora.click("Save the plan")

    // His first press only shows him what she changed.
    dan.click("Save the plan")
    expect dan.value("Length of part 4") == "40" and home.overview().waiting_for == ["sexton"]
    dan.click("Save the plan")
    expect home.overview().plan.parts.map(part => Int(part.timing.length)) == [30, 60, 50, 40]
    expect home.overview().waiting_for == ["vicar", "sexton"]
  })
}

test "a place that's been used before is offered" with test_tabs {
  play(() => {
    home = office.with_draft()
    tab = open_plan(home)
    tab.type("Place of part 1", "cem")
    expect tab.texts(css("[role=option]")) == ["Hill Cemetery"]
    tab.click(css("[role=option]"))
    tab.click("Save the plan")
    expect home.overview().plan.parts[0].place == "Hill Cemetery"
  })
}

test "a plan that has been sent can't be saved with no parts" with test_tabs {
  play(() => {
    home = office.booked()
    tab = open_plan(home)
    for number in reverse 1..=5 { tab.click("Remove part {number}") }
    expect tab.texts(css(".change-preview li")) == [
      "cars Hearse and cars No longer needed",
      "church Service No longer needed",
      "vicar Officiant No longer needed",
      "sexton Burial No longer needed",
      "hall Reception No longer needed",
    ]

    tab.click("Save the plan")
    expect tab.is_visible("Keep at least one part, or cancel the funeral.")
    expect home.overview().status is :released
  })
}

test "no part can be added while the plan has 20" with test_tabs {
  play(() => {
    tab = open_plan(office.booked())
    for _ in 0..15 { tab.click("Add cars") }
    expect Kind.all.all(kind => tab.is_disabled("Add {kind.name}"))
    expect preview(tab) == "Fill in every part to see who would be asked."
    tab.click("Remove part 20")
    expect not Kind.all.any(kind => tab.is_disabled("Add {kind.name}"))
  })
}
