// Parts that begin together at different places. The funeral is `office.booked`.
import random
import test_tabs { BrowserTab, css }
import server/scenarios { move_clock }
import ../share/plan { Part }
import ../share/timetable { Timing }
import ./funerals { Booking }
import ./helpers/answers { accept }
import ./helpers/mailbox { mail_after, to }
import ./helpers/office
import ./helpers/screens { open_funeral, open_plan }
import ./main { play }

with scenarios, test_tabs

fn warnings(tab: BrowserTab) -> List<Text> { tab.texts(css(".place-warning")) }

fn warning_of(parts: Str) -> Text {
  "These begin together at different places: {parts}. Check that this is meant."
}

const vicar_left_behind = warning_of("“Service” at St John's and “Officiant” at St Mary's")

test "moving a service warns that its officiant is left behind, and holds nothing up" {
  play(() => {
    home = office.booked()
    tab = open_funeral(home)
    expect warnings(tab).is_empty()
    tab.click("Change the plan")
    expect warnings(tab).is_empty()
    tab.type("Place of part 2", "St John's")
    expect warnings(tab) == [vicar_left_behind]
    expect mail_after(() => tab.click("Save the plan"))
      == [to("church", :asked), to("fay", :taken_back)]
    expect home.asked() == ["church 11:00-12:00"] and warnings(tab) == [vicar_left_behind]

    accept(home.providers[1])
    tab.reload()
    tab.click("Release the schedule")
    expect home.overview().status is :released and warnings(tab) == [vicar_left_behind]

    tab.click("Change the plan")
    tab.type("Place of part 3", " St John's ")
    expect warnings(tab).is_empty()
    tab.click("Save the plan")
    expect home.asked() == ["vicar 11:00-11:45"] and warnings(tab).is_empty()
  })
}

test "removing a service warns that its officiant now begins with the part above" {
  play(() => {
    home = office.booked()
    tab = open_plan(home)
    tab.click("Remove part 2")
    expect warnings(tab)
      == [warning_of("“Hearse and cars” at 4 Mill Lane and “Officiant” at St Mary's")]
    tab.click(css("[aria-label='Part 2'] [type=checkbox]"))
    expect warnings(tab).is_empty()
  })
}

test "the warning doesn't wait for a finished plan, and passes over a place that's still blank" {
  play(() => {
    home = office.booked()
    tab = open_plan(home)
    tab.type("Length of part 1", "")
    tab.type("Place of part 2", " ")
    expect warnings(tab).is_empty()
    tab.type("Place of part 2", "St John's")
    expect warnings(tab) == [vicar_left_behind]
  })
}

test "a past or canceled funeral has no warning, until it's given a new date" {
  is_past = each(true, false)
  play(() => {
    home = office.booked()
    home.revise(it => it.parts[1].place = "St John's")
    if is_past { move_clock(24h * 6) } else { home.cancel() }
    tab = open_funeral(home)
    expect warnings(tab).is_empty()
    tab.visit("/funerals/{home.id}/plan")
    expect warnings(tab).is_empty()
    tab.type("Date", "2027-03-09")
    expect warnings(tab) == if is_past { [vicar_left_behind] } else { [] }
  })
}

// This goes by the times on the saved day, and not by which parts are marked as beginning together.
fn warnings_due(day: [Booking]) -> List<Text> {
  var due = List<Text>()
  for begins in Set.of(day.map(it => it.span.begins)) {
    together = day.filter(it => it.span.begins == begins)
    if together.all(it => it.part.place.trim() == together[0].part.place.trim()) { continue }
    named = together.map(it => "“{it.part.title}” at {it.part.place.trim()}")
    (others, last) = (named[..named.size - 1], named[named.size - 1])
    due.push(warning_of("{others.join(", ")}{if others.size > 1 { "," } else { "" }} and {last}"))
  }

  due
}

test "both screens name just the parts that begin at one time in different places" (seed: u64) {
  set_time_limit(2m)
  places: List<Text> = ["St Mary's", " St Mary's ", "St Mary's", "st mary's", "St John's"]
  play(() => {
    var rng = random.new(seed)
    home = office.with_draft()
    hearse = copy home.overview().plan.parts[0]
    parts = List.filled_by(1 + rng.below(8), id => Part {
      ..hearse,
      id,
      title: "Part {id}",
      place: places[rng.below(places.size)],
      timing: Timing { length: 1 + rng.below(30), is_alongside: rng.below(3) > 0 },
    })

    home.revise(it => it.parts = parts)
    if rng.below(2) == 0 { home.send() }
    due = warnings_due(home.overview().bookings)
    tab = open_funeral(home)
    expect warnings(tab) == due
    tab.click("Change the plan")
    expect warnings(tab) == due
  })
}
