// A funeral whose director has been disabled, or is no longer a director or an admin.
import test_tabs { css }
import server/scenarios { becomes_true, wait }
import ../share/contact { Contact }
import ./arranging
import ./helpers/accounts { give_phone, id_of, invited, set_disabled_by_name, signed_in }
import ./helpers/answers { accept, decline, seen_by }
import ./helpers/mailbox { mail_after, to }
import ./helpers/office
import ./helpers/timing { race_in_order }
import ./main { play }
import ./people
import ./requests
import ./roles { Role }

with scenarios, test_tabs

// Dora is given this role, or is disabled if there's none.
fn lose_dora(role: Role?) {
  admin = signed_in("admin")
  match role {
    some(lower) => admin.send(Server.people.set_role(id_of(admin, "dora"), lower))
    none => set_disabled_by_name("dora", true)
  }
}

fn each_loss() -> Role? { each(none, some(Role.provider), some(Role.family)) }

// Whether the list says that the funeral needs a director, and whether its screen does.
fn director_marks(shelf: Str = "upcoming") -> (Bool, Bool) {
  tab = signed_in("admin").open_tab("/funerals?shelf={shelf}")
  is_listed = tab.is_visible("Needs a director")
  tab.click("Edith Marsh")
  is_shown = tab.has_text(css("main"), "This funeral needs a director.")
  tab.close()
  (is_listed, is_shown)
}

test "every director hears of a decline, until one of them takes the funeral over" {
  loss = each_loss()
  play(() => {
    home = office.with_two_parts_released()
    (cars, church, fay) = (home.providers[0], home.providers[1], signed_in("fay"))
    give_phone(home.dora, "555 0100")
    lose_dora(loss)
    expect mail_after(() => decline(cars))
      == [to("admin", :declined), to("dan", :declined), to("fay", :taken_back)]
    expect director_marks() == (true, true)
    tabs = [fay.open_tab("/"), church.open_tab("/")]
    for tab in tabs {
      expect tab.has_text(css("article"), "contact the funeral home")
      expect not tab.screen().contains("dora") and not tab.screen().contains("555 0100")
    }

    signed_in("dan").send(Server.arranging.take_over(home.id))
    expect mail_after(() => accept(cars)) == [to("dan", :all_accepted)]
    expect director_marks() == (false, false)
    expect becomes_true(15s, () => tabs[0].is_visible("Your funeral director is dan"))
    expect becomes_true(15s, () => tabs[1].is_visible("From dan"))
  })
}

test "every director hears that all have accepted, until the funeral's own is restored" {
  loss = each_loss()
  play(() => {
    (home, admin) = (office.with_two_parts(), signed_in("admin"))
    lose_dora(loss)
    expect mail_after(() => home.everyone_accepts())
      == [to("admin", :all_accepted), to("dan", :all_accepted)]

    set_disabled_by_name("dora", false)
    admin.send(Server.people.set_role(id_of(admin, "dora"), :director))
    expect mail_after(() => decline(home.providers[0])) == [to("dora", :declined)]
    expect director_marks() == (false, false)
    expect signed_in("fay").open_tab("/").is_visible("Your funeral director is dora")
  })
}

test "a director who hasn't joined, or is disabled, isn't mailed in her place" {
  play(() => {
    (home, admin) = (office.with_two_parts(), signed_in("admin"))
    admin.send(Server.people.invite(Contact { name: "una" }, "una@example.com", :director))
    for name in ["dora", "dan"] { set_disabled_by_name(name, true) }
    expect mail_after(() => decline(home.providers[0])) == [to("admin", :declined)]
  })
}

test "a decline that arrives just after its director is disabled goes to the others" {
  play(() => {
    (home, admin) = (office.with_two_parts(), signed_in("admin"))
    cars = home.providers[0]
    racing = [
      admin.new_call(Server.people.set_disabled(id_of(admin, "dora"), true)),
      cars.new_call(Server.requests.decline(seen_by(cars), "")),
    ]

    expect mail_after(() => { _ = race_in_order(racing) })
      == [to("admin", :declined), to("dan", :declined)]
  })
}

test "an admin is left to hear of a decline, even if the last two remove each other at once" {
  is_demoting = each(true, false)
  play(() => {
    (home, first, (ann, ann_id)) =
      (office.with_requests(), signed_in("admin"), invited("ann", :admin))
    removing = [ann_id, id_of(first, "admin")].map(id => if is_demoting {
      Server.people.set_role(id, :family)
    } else {
      Server.people.set_disabled(id, true)
    })

    lose_dora(none)
    _ = race_in_order([first.new_call(removing[0]), ann.new_call(removing[1])])
    expect first.send(removing[1]) fails e and e.kind is :forbidden
    expect mail_after(() => decline(home.providers[0])) == [to("admin", :declined)]
  })
}

test "a provider is told to phone the funeral home, wherever they'd be told to phone her" {
  is_lost = each(true, false)
  whom: Text = if is_lost { "phone the funeral home" } else { "phone the director" }
  play(() => {
    home = office.with_two_parts_released()
    cars = home.providers[0]
    if is_lost { lose_dora(none) }
    tab = cars.open_tab("/")
    tab.click("Decline Hearse and cars for Edith Marsh")
    expect tab.has_text(css("form"), whom)
    tab.close()

    for n in 1..50 { decline(cars, reason: "{n}") }
    expect accept(cars) fails e and "{e}".contains(whom)
  })
}

test "a draft needs a director too, but a past or canceled funeral doesn't" {
  shelf = each("upcoming", "past", "canceled")
  play(() => {
    home = if shelf == "upcoming" { office.with_draft() } else { office.with_two_parts_released() }
    if shelf == "canceled" { home.cancel() }
    if shelf == "past" { wait(24h * 6) }
    lose_dora(none)
    expect director_marks(shelf) == (shelf == "upcoming", shelf == "upcoming")
    if shelf != "upcoming" {
      expect signed_in("fay").open_tab("/").has_text(css("article"), "contact the funeral home")
    }
  })
}
