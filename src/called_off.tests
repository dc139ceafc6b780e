// A provider who never answered a change to what they'd accepted. The funeral is `office.booked`.
import random
import test_tabs { css }
import time
import server/scenarios { TestClient }
import ./arrangement { Answer }
import ./helpers/accounts { invited }
import ./helpers/answers { accept, decline }
import ./helpers/office
import ./helpers/timing { skip_to }
import ./main { play }

with scenarios, test_tabs

// Their one card. It has no `heading` once it's put away with the past requests.
data Card { heading: Text = "", badge: Text, alerts: List<Text> = [], has_buttons: Bool = false }

fn card_of(provider: TestClient) -> Card {
  tab = provider.open_tab("/requests")
  heading = tab.texts(css("h2")).join("")
  is_asked = heading == "Needs your answer"
  expect tab.has_text(css("main"), "Nothing needs your answer") == not is_asked
  expect tab.count(css("nav .badge")) == if is_asked { 1 } else { 0 }
  if heading.is_empty() { tab.click("Show past requests") }
  card = Card {
    heading,
    badge: tab.texts(css("article .badge")).join(""),
    alerts: tab.texts(css("article .alert, article .left-out")),
    has_buttons: tab.count(css("article button")) > 0,
  }

  // A part that they lost, or whose funeral is canceled, stays struck through once it's past.
  is_off = heading == "Called off" or card.badge is "No longer needed" | "Funeral canceled"
  expect tab.count(css("article.off")) == if is_off { 1 } else { 0 }
  tab.close()
  card
}

fn no_longer(accepted: Str) -> Text {
  "This has changed. You had accepted {accepted}. That no longer holds."
}

const cars_were_booked = no_longer("Mar 6, 2027, 10:20 AM – 10:50 AM, at 4 Mill Lane")
const hall_was_booked = no_longer("Mar 6, 2027, 1:45 PM – 3:45 PM, at The hall")

// The card stays as it is to the end of `last_day`, and is then put away.
fn expect_until(last_day: Int, provider: TestClient, card: Card) {
  expect card_of(provider) == card
  skip_to(last_day, "23:59:00")
  expect card_of(provider) == card
  skip_to(last_day + 1)
  expect card_of(provider) == Card { ..card, heading: "", has_buttons: false }
}

test "a provider who loses a part before answering its change still sees the date they're keeping" {
  play(() => {
    (home, (_, firm_id)) = (office.booked(), invited("firm", :provider))
    home.revise(it => it.date.day = 3)
    home.revise(it => it.parts[0].provider_id = firm_id)
    card = Card { heading: "Called off", badge: "No longer needed", alerts: [cars_were_booked] }
    expect_until(6, home.providers[0], card)
  })
}

test "a provider who answered the change before losing the part is told nothing of the old date" {
  does_accept = each(true, false)
  play(() => {
    (home, (_, firm_id)) = (office.booked(), invited("firm", :provider))
    cars = home.providers[0]
    home.revise(it => it.date.day = 3)
    if does_accept { accept(cars) } else { decline(cars) }
    home.revise(it => it.parts[0].provider_id = firm_id)
    expect_until(3, cars, Card { heading: "Called off", badge: "No longer needed" })
  })
}

test "a change that isn't answered in time is called off, until the accepted date has passed" {
  play(() => {
    home = office.booked()
    home.revise(it => it.date.day = 3)
    skip_to(4)
    card = Card { heading: "Called off", badge: "Not answered", alerts: [hall_was_booked] }
    expect_until(6, home.providers[4], card)
  })
}

test "a funeral that's moved and then canceled gives the accepted date, until both have passed" {
  (moved_to, last_day) = each((9, 9), (3, 6))
  play(() => {
    home = office.booked()
    home.revise(it => it.date.day = moved_to)
    home.cancel()
    card = Card { heading: "Called off", badge: "Funeral canceled", alerts: [hall_was_booked] }
    expect_until(last_day, home.providers[4], card)
  })
}

test "a provider who is given a part back on another date still sees the one they'd accepted" {
  is_moved_first = each(true, false)
  play(() => {
    (home, (_, firm_id)) = (office.booked(), invited("firm", :provider))
    cars_id = copy home.overview().plan.parts[0].provider_id
    if is_moved_first { home.revise(it => it.date.day = 3) }
    home.revise(it => it.parts[0].provider_id = firm_id)
    home.revise(it => {
      it.date.day = 3
      it.parts[0].provider_id = cars_id
    })

    skip_to(4)
    card = Card { heading: "Called off", badge: "Not answered", alerts: [cars_were_booked] }
    expect_until(6, home.providers[0], card)
  })
}

test "a change that can no longer be answered isn't said to overlap another funeral" {
  play(() => {
    home = office.booked()
    home.revise(it => it.date.day = 3)
    (tom, hall) = (home.send_another("Tom Reed", home.overview().plan), home.providers[4])
    accept(hall, tom.seen_by(hall))
    skip_to(4)
    expect card_of(hall).alerts == [hall_was_booked]
  })
}

// What the cars know of their run, in days of March. A change to a `day` that they'd accepted puts
// that in `keeping`.
data Run {
  today: Int = 1,
  day: Int = 6,
  answer: Answer = :accepted,
  keeping: Int? = none,
  is_theirs: Bool = true,
  is_canceled: Bool = false,
}

fn Run.ask(edit self, day: Int) {
  if @answer is :accepted { @keeping = @day }
  (@day, @answer, @is_theirs) = (day, :waiting, true)
}

fn Run.is_open(self) -> Bool { @is_theirs and not @is_canceled and @day >= @today }

fn Run.check(self, card: Card) {
  unanswered = if @answer is :waiting { @keeping } else { none }
  expect card.has_buttons == @is_open()
  expect card.heading.is_empty() == (max(@day, unanswered else 0) < @today)
  expect (card.heading == "Called off") == (not card.heading.is_empty() and not @is_open())
  match unanswered {
    none => expect card.alerts.is_empty()
    some(day) if day == @day and @is_open() => expect card.alerts.join("").contains("changed back")
    some(day) =>
      expect card.alerts == [no_longer("Mar {day}, 2027, 10:20 AM – 10:50 AM, at 4 Mill Lane")]
  }
}

test "whatever happens, an accepted date that was changed unanswered is in sight until it's past" (
  seed: u64,
) {
  set_time_limit(2m)
  play(() => {
    (home, (_, firm_id)) = (office.booked(), invited("firm", :provider))
    (cars, cars_id) = (home.providers[0], copy home.overview().plan.parts[0].provider_id)
    var rng = random.new(seed), run = Run {}
    while run.today < 11 {
      match rng.below(10) {
        _ if run.is_canceled => run.today += 1
        0..=2 => run.today += 1
        3..=7 => {
          (day, is_theirs) = (run.today + rng.below(6), rng.below(3) > 0)
          home.revise(it => {
            it.date.day = day
            it.parts[0].provider_id = if is_theirs { cars_id } else { firm_id }
          })

          if not is_theirs {
            run.is_theirs = false
          } else if day != run.day or not run.is_theirs {
            run.ask(day)
          }
        }
        _ if not run.is_open() => continue
        8 if rng.below(2) == 0 => {
          home.cancel()
          run.is_canceled = true
        }
        8 => {
          decline(cars)
          run.answer = :declined("")
        }
        else => {
          accept(cars)
          run.answer = :accepted
        }
      }

      if time.date(Clock.now()).day < run.today { skip_to(run.today) }
      run.check(card_of(cars))
    }
  })
}
