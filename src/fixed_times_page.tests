// A director who fixes and frees times on the plan screen.
import test_tabs { css }
import server/scenarios { wait }
import ../share/plan { at }
import ./arranging
import ./helpers/accounts { invited }
import ./helpers/answers { make_offer, offer_of }
import ./helpers/office
import ./helpers/screens { open_funeral, open_plan, preview }
import ./helpers/timing { skip_to }
import ./main { play }

with scenarios, test_tabs

const start = "The day begins at"

test "a director fixes two times, and sees them marked with the minutes to spare" {
  play(() => {
    home = office.with_five_parts()
    home.agree()
    tab = open_plan(home)
    expect not tab.is_visible("Fixed time of part 3")
    tab.type("Fixed time of part 2", "10:40")
    expect preview(tab) == "No time or place has changed, so every answer stands."
    tab.type("Fixed time of part 2", "11:00")
    tab.type("Fixed time of part 4", "13:00")
    expect tab.is_disabled(start) and tab.value(start) == "10:20"
    expect tab.texts(css(".part-heading")) == [
      "10:20 AM – 10:50 AM",
      "11:00 AM – 12:00 PM Fixed",
      "11:00 AM – 11:45 AM",
      "1:00 PM – 1:30 PM Fixed 40 min to spare",
      "1:45 PM – 3:45 PM",
    ]

    expect tab.count(css(".change-preview li")) == 5
    tab.click("Save the plan")
    expect home.asked() == office.booked_times
    expect tab.texts(css(".when")).filter(it => it.contains("Fixed"))
      == ["11:00 AM to 12:00 PM Fixed", "1:00 PM to 1:30 PM Fixed"]
    expect tab.texts(css(".spare")) == ["40 min to spare"]
    expect tab.texts(css(".bookings li:nth-child(4) .spare")) == ["40 min to spare"]
  })
}

test "the list shows and sorts by the real start" {
  play(() => {
    home = office.booked()
    _ = home.dora.send(Server.arranging.open("Tom Reed", home.overview().plan.date, at(10, 10)))
    expect home.dora.open_tab("/").texts(css("tbody td:nth-child(2)"))
      == ["Sat, Mar 6, 2027, 10:10 AM", "Sat, Mar 6, 2027, 10:20 AM"]
  })
}

test "however the only fixed time goes, the start stays as it was last worked out" {
  how = each("free", "clear", "tick", "remove", "free with a gap")
  play(() => {
    home = office.booked()
    tab = open_plan(home)
    tab.click("Free part 4")
    expect tab.is_disabled(start)
    tab.type("Travel to part 2", "25")
    match how {
      "free" => tab.click("Free part 2")
      "clear" => tab.type("Fixed time of part 2", "")
      "tick" => tab.click(css("[aria-label='Part 2'] [type=checkbox]"))
      "remove" => tab.click("Remove part 2")
      else => {
        tab.type("Length of part 1", "")
        tab.click("Free part 2")
        tab.type("Length of part 1", "30")
      }
    }

    expect not tab.is_disabled(start) and tab.value(start) == "10:05"
    tab.click("Save the plan")
    saved = home.overview().plan
    expect saved.start == at(10, 5) and saved.parts.all(it => it.timing.fixed_at is none)
  })
}

test "with nothing fixed, removing an unfinished part leaves the start as she typed it" {
  play(() => {
    tab = open_plan(office.with_draft())
    tab.type("Length of part 1", "")
    tab.type(start, "11:00")
    tab.click("Remove part 1")
    expect tab.value(start) == "11:00"
  })
}

test "a start that she types after freeing the only fixed time is still there after a reload" {
  play(() => {
    tab = open_plan(office.booked())
    for number in [4, 2] { tab.click("Free part {number}") }
    tab.type(start, "09:00")
    tab.reload()
    wait(5s)
    expect tab.value(start) == "09:00"
  })
}

test "a start that she has blanked doesn't stop the form once a press fixes a time" {
  press = each("Fix it at 10:00 AM", "Use this time")
  play(() => {
    home = office.with_two_parts_released()
    make_offer(home.providers[1], offer_of(6, 12))
    skip_to(6, "10:05:00")
    tab = open_funeral(home)
    tab.click("Change the plan")
    tab.type(start, "")
    if press == "Use this time" { tab.back() } else { tab.type("Fixed time of part 2", "11:00") }
    tab.click(press)
    tab.click("Save the plan")
    expect home.overview().plan.start == if press == "Use this time" { at(11, 30) } else { at(10) }
  })
}

test "a plan that doesn't fit says so as she types, and can't be saved" {
  (field, typed, why) = each(
    ("Travel to part 4", "61", "“Burial” can't be reached by its fixed time. It's 1 minute short."),
    ("Fixed time of part 2", "00:39", "The day would have to begin the day before."),
    ("Fixed time of part 4", "21:16", "The day would run past midnight."),
  )

  play(() => {
    home = office.with_five_parts()
    home.revise(office.book)
    (tab, saved) = (open_plan(home), home.overview().plan)
    tab.type("Place of part 5", "")
    tab.type(field, typed)
    expect preview(tab).starts_with(why)
    tab.type("Place of part 5", "The hall")
    tab.click("Save the plan")
    expect home.overview().plan == saved and tab.value(field) == typed
  })
}

test "a fixed time stays with its part through a new order, date and provider" {
  play(() => {
    home = office.booked()
    tab = open_plan(home)
    tab.type("Date", "2027-03-08")
    tab.type("Provider of part 4", "hall")
    tab.click("Move part 4")
    for key in ["up", "up", "enter"] { tab.press(key) }
    expect tab.value("Fixed time of part 2") == "13:00"
    expect preview(tab) == "“Service” can't be reached by its fixed time. It's 160 minutes short."
    expect tab.texts(css(".spare")) == ["160 min short"]
  })
}

test "a part that has come to the top can be fixed, even if it began with another" {
  play(() => {
    home = office.with_five_parts()
    home.revise(it => it.parts.remove_range(0, 2))
    tab = open_plan(home)
    tab.type(start, "")  // Its field is about to go, so this mustn't stop the form.
    tab.type("Fixed time of part 1", "09:30")
    tab.click("Save the plan")
    expect tab.texts(css(".when strong")) == ["9:30 AM", "10:35 AM", "11:20 AM"]
  })
}

test "two directors whose changes both move the start keep both" {
  play(() => {
    home = office.booked()
    (dora, dan) =
      (open_plan(home), invited("dan", :director).0.open_tab("/funerals/{home.id}/plan"))
    dora.type("Travel to part 2", "25")
    dan.type("Length of part 1", "40")
    dora.click("Save the plan")

    // His first press only shows him what she changed.
    for _ in 0..2 { dan.click("Save the plan") }
    expect home.asked() == ["cars 9:55-10:35"]
  })
}

test "a part that one director fixes and another joins to the one above has to be mended" {
  play(() => {
    home = office.with_five_parts()
    dan = invited("dan", :director).0.open_tab("/funerals/{home.id}/plan")
    dan.click(css("[aria-label='Part 4'] [type=checkbox]"))
    home.revise(office.book)
    for _ in 0..3 { dan.click("Save the plan") }
    expect dan.has_text(css("form"), "can't have a fixed time")
    dan.click("Free part 4")
    dan.click("Save the plan")
    expect dan.texts(css(".when strong"))[3] == "11:00 AM"
  })
}
