// Answers on the day itself. The cars begin at 10:00, and the church at 10:30.
import test_tabs { css }
import server/scenarios { becomes_true, stored_rows, wait }
import ./helpers/accounts { set_disabled_by_name }
import ./helpers/answers { accept, decline, request_of, seen_by }
import ./helpers/mailbox { mail_after, to }
import ./helpers/office
import ./helpers/timing { skip_to }
import ./main { play, play_in_zone }
import ./requests

with scenarios, test_tabs

test "an acceptance can't be taken back from the minute that its part begins, by the home's clock" {
  (zone, offset) = each(("UTC0", "Z"), ("EST5", "-05:00"), ("NZDT-13", "+13:00"))
  play_in_zone(zone, () => {
    home = office.with_two_parts_released()
    (cars, church) = (home.providers[0], home.providers[1])
    history_size = stored_rows("entries").size
    skip_to(6, "09:59:50", offset)  // `mail_after` waits ten seconds first.
    told = mail_after(() => {
      expect decline(cars) fails e and "{e}".contains("phone the director")
    })

    expect told.is_empty() and stored_rows("entries").size == history_size
    expect home.overview().status is :released and request_of(cars).standing is :confirmed

    skip_to(6, "10:29:49", offset)
    expect mail_after(() => decline(church)) == [to("dora", :declined), to("fay", :taken_back)]
    expect home.overview().status is :declined
  })
}

test "a part that's changed while it's under way can be accepted, but not then declined" {
  play(() => {
    home = office.with_two_parts_released()
    church = home.providers[1]
    skip_to(6, "10:45:00")
    expect mail_after(() => home.revise(it => it.parts[1].timing.length = 75))
      == [to("church", :asked), to("fay", :taken_back)]
    skip_to(6, "10:50:00")
    accept(church)
    expect decline(church) fails e and "{e}".contains("phone the director")
    home.release()
    skip_to(6, "10:55:00")
    expect decline(church) fails e and "{e}".contains("phone the director")
    expect home.overview().status is :released
  })
}

test "a request that's unanswered or declined can be answered until its day is over" {
  play(() => {
    home = office.with_two_parts()
    skip_to(6, "23:58:00")
    tab = home.providers[0].open_tab("/")
    tab.click("Decline Hearse and cars for Edith Marsh")
    tab.click("Decline this request")
    expect tab.texts(css("article .badge")) == ["Declined"]
    tab.click("Accept Hearse and cars for Edith Marsh")
    expect request_of(home.providers[0]).standing is :accepted
    expect tab.count(css("article button")) == 0
  })
}

test "a card that's left open stops offering Decline when its part begins" {
  is_typing = each(true, false)
  play(() => {
    home = office.with_two_parts_released()
    skip_to(6, "09:59:50")
    tab = home.providers[0].open_tab("/")
    expect tab.is_visible("Decline Hearse and cars for Edith Marsh")
    if is_typing { tab.click("Decline Hearse and cars for Edith Marsh") }
    expect becomes_true(15s, () => tab.count(css("article button")) == 0)
    expect tab.has_text(css("article"), "phone the director")
  })
}

test "a decline that's sent in time but arrives late is refused, and says whom to phone" {
  has_director = each(true, false)
  whom: Text = if has_director { "phone the director" } else { "phone the funeral home" }
  play(() => {
    home = office.with_two_parts_released()
    cars = home.providers[0]
    if not has_director { set_disabled_by_name("dora", true) }
    skip_to(6, "09:59:59")  // The page sends it again after two seconds, which is late too.
    tab = cars.open_tab("/")
    tab.click("Decline Hearse and cars for Edith Marsh")
    tab.set_network(:late_request(8s))
    tab.click("Decline this request")
    wait(30s)
    expect request_of(cars).standing is :confirmed
    expect tab.has_text(css("article"), whom)
    expect decline(cars) fails e and "{e}".contains(whom)
  })
}

test "a screen from before the acceptance is told to phone too" {
  play(() => {
    home = office.with_two_parts()
    (cars, unanswered) = (home.providers[0], seen_by(home.providers[0]))
    accept(cars)
    skip_to(6, "10:00:00")
    expect cars.send(Server.requests.decline(unanswered, "")) fails e
      and e.message.contains("phone the director")
  })
}

test "a director can cancel on the day, or move a past funeral, which can then be declined" {
  is_canceled = each(true, false)
  play(() => {
    home = office.with_two_parts_released()
    skip_to(6, "12:00:00")
    if is_canceled { return home.cancel() }
    wait(48h)
    home.revise(it => it.date.day = 9)
    home.everyone_accepts()
    decline(home.providers[0])
    expect home.overview().status is :declined
  })
}
