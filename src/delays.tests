// A director who changes the plan on the day. The funeral is `office.booked`, on March 6.
import random
import test_tabs { BrowserTab, css }
import server/scenarios { becomes_true }
import ../share/plan { at }
import ./helpers/answers { decline, request_of }
import ./helpers/mailbox { mail_after, to }
import ./helpers/office
import ./helpers/screens { open_plan, preview }
import ./helpers/timing { skip_to }
import ./main { play }

with scenarios, test_tabs

const has_begun = "“Hearse and cars” has begun, and this would move it."
const keep_it = "Fix it at 10:20 AM"

fn says_it_has_begun(tab: BrowserTab) -> Bool { tab.has_text(css(".change-preview"), has_begun) }

test "a delay that would move a run that's over says so, and one press leaves the run alone" {
  play(() => {
    home = office.booked()
    skip_to(6, "10:55:00")
    tab = open_plan(home)
    expect not says_it_has_begun(tab)
    tab.type("Fixed time of part 2", "11:15")
    expect says_it_has_begun(tab)
    expect mail_after(() => tab.click(keep_it)).is_empty() and home.overview().status is :released
    expect not says_it_has_begun(tab)
    expect tab.texts(css(".part-heading"))[..2]
      == ["10:20 AM – 10:50 AM Fixed", "11:15 AM – 12:15 PM Fixed 15 min to spare"]
    expect mail_after(() => tab.click("Save the plan"))
      == [to("church", :asked), to("fay", :taken_back), to("vicar", :asked)]
    expect home.asked() == ["church 11:15-12:15", "vicar 11:15-12:00"]
    expect home.overview().plan.parts[0].timing.fixed_at == at(10, 20)
  })
}

test "she can still save without the press, since the whole day may be late" {
  play(() => {
    home = office.booked()
    skip_to(6, "10:55:00")
    tab = open_plan(home)
    tab.type("Fixed time of part 2", "11:15")
    tab.click("Save the plan")
    expect home.asked() == ["cars 10:35-11:05", "church 11:15-12:15", "vicar 11:15-12:00"]

    // The cars haven't accepted this time, so there's nothing to keep to.
    tab.click("Change the plan")
    tab.type("Fixed time of part 2", "11:20")
    expect not says_it_has_begun(tab)
  })
}

test "the notice comes from the minute that the run begins, and only while she keeps the date" {
  play(() => {
    home = office.booked()
    skip_to(6, "10:19:00")
    tab = open_plan(home)
    tab.type("Fixed time of part 2", "11:15")
    expect not says_it_has_begun(tab) and not tab.is_visible(keep_it)
    expect becomes_true(65s, () => says_it_has_begun(tab))
    tab.type("Date", "2027-03-08")
    expect not says_it_has_begun(tab) and not tab.is_visible(keep_it)
  })
}

test "a delay that also puts the burial out of reach says both, and each is mended by itself" {
  too_late = "“Burial” can't be reached by its fixed time. It's 5 minutes short."
  play(() => {
    home = office.booked()
    skip_to(6, "10:55:00")
    tab = open_plan(home)
    tab.type("Fixed time of part 2", "11:45")
    expect preview(tab) == "{has_begun} {keep_it} {too_late}"
    tab.click(keep_it)
    expect preview(tab) == too_late
    tab.type("Fixed time of part 4", "13:05")
    expect mail_after(() => tab.click("Save the plan")) == [
      to("church", :asked), to("fay", :taken_back), to("hall", :asked), to("sexton", :asked),
      to("vicar", :asked),
    ]

    expect home.asked()
      == ["church 11:45-12:45", "vicar 11:45-12:30", "sexton 13:05-13:35", "hall 13:50-15:50"]
  })
}

test "if she has made the run begin with another part, the press fixes that one instead" {
  play(() => {
    home = office.booked()
    skip_to(6, "10:55:00")
    tab = open_plan(home)
    tab.click("Move part 2")
    for key in ["up", "enter"] { tab.press(key) }
    tab.click(css("[aria-label='Part 2'] [type=checkbox]"))
    expect says_it_has_begun(tab)
    tab.click(keep_it)
    expect tab.value("Title of part 1") == "Service"
      and tab.value("Fixed time of part 1") == "10:20"
    expect tab.texts(css(".part-heading"))[..2]
      == ["10:20 AM – 11:20 AM Fixed", "10:20 AM – 10:50 AM"]
    expect not says_it_has_begun(tab)
    expect tab.texts(css(".change-preview li"))
      == ["church Service Will be asked", "vicar Officiant Will be asked"]
  })
}

// Each is a field, and what she may type in it.
const edits: List<(Text, Text)> = [
  ("Fixed time of part 1", "10:20"),
  ("Fixed time of part 1", "10:10"),
  ("Fixed time of part 2", "11:15"),
  ("Fixed time of part 2", "11:05"),
  ("Fixed time of part 2", ""),
  ("Fixed time of part 4", "13:30"),
  ("Length of part 1", "25"),
  ("Length of part 2", "50"),
  ("Travel to part 2", "5"),
  ("Place of part 1", "The chapel of rest"),
  ("Date", "2027-03-08"),
]

// It goes by what the save then does to the run.
test "whatever she edits, she's told just when saving would move a run that has begun" (seed: u64) {
  set_time_limit(2m)
  play(() => {
    var rng = random.new(seed)
    (home, is_accepted, has_started) = (office.booked(), rng.below(6) > 0, rng.below(6) > 0)
    if not is_accepted { decline(home.providers[0]) }
    minute = if has_started { 20 + rng.below(2) * 35 } else { 15 }
    skip_to(6, "10:{minute}:00")
    tab = open_plan(home)
    for _ in 0..=rng.below(3) {
      (field, typed) = edits[rng.below(edits.size)]
      tab.type(field, typed)
    }

    if rng.below(8) == 0 { tab.click("Remove part {1 + rng.below(2)}") }
    if rng.below(2) == 0 and says_it_has_begun(tab) {
      tab.click(keep_it)
      expect not says_it_has_begun(tab) and tab.value("Fixed time of part 1") == "10:20"
    }

    is_told = says_it_has_begun(tab)
    tab.click("Save the plan")
    run = request_of(home.providers[0]).question.terms
    is_moved = run.date.day == 6 and run.span.begins != 10 * 60 + 20
    expect is_told == (is_accepted and has_started and is_moved)
  })
}
