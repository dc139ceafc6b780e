// A provider who has been disabled, or whose invitation has been withdrawn.
import test_tabs { BrowserTab, css }
import server/scenarios { wait }
import ./arranging
import ./family
import ./helpers/accounts { give_phone, id_of, invited, set_disabled_by_name, signed_in }
import ./helpers/answers { accept, request_of }
import ./helpers/mailbox { mail_after, to }
import ./helpers/office { Office }
import ./helpers/screens { open_funeral, open_plan, parts_marked }
import ./helpers/timing { race_in_order }
import ./main { play }
import ./people

with scenarios, test_tabs

// Whether the list marks the funeral as needing a provider, and which parts its screen marks.
fn provider_marks(home: Office, shelf: Str = "upcoming") -> (Bool, List<Text>) {
  tab = home.dora.open_tab("/funerals?shelf={shelf}")
  is_marked = tab.is_visible("Needs a provider")
  tab.click("Edith Marsh")
  titles = parts_marked(tab, "Needs a provider")
  tab.close()
  (is_marked, titles)
}

fn ask_to_cancel(home: Office) -> BrowserTab {
  tab = open_funeral(home)
  tab.click("More")
  tab.click("Cancel the funeral")
  tab
}

test "a schedule isn't released on a disabled provider's word, until they're enabled" {
  play(() => {
    home = office.with_two_parts()
    home.everyone_accepts()
    set_disabled_by_name("church", true)
    expect home.release() fails e and "{e}".contains("“Service”") and not "{e}".contains("cars")
    expect provider_marks(home) == (true, ["Service"])
    tab = home.dora.open_tab("/")
    expect tab.texts(css(".stats dt"))[2] == "On hold"
    expect tab.texts(css(".stats dd")) == ["0", "0", "1", "0", "0"]
    expect tab.texts(css("tbody .badge")) == ["On hold", "Needs a provider"]
    tab.click("Edith Marsh")
    expect tab.is_visible("A part needs a provider") and not tab.is_visible("Release the schedule")

    expect mail_after(() => set_disabled_by_name("church", false)).is_empty()
    expect provider_marks(home) == (false, [])
    tab.click("Release the schedule")
    expect home.overview().status is :released
  })
}

test "a release that races with disabling its provider succeeds just if it arrives first" {
  is_release_first = each(true, false)
  play(() => {
    (home, admin) = (office.with_two_parts(), signed_in("admin"))
    home.everyone_accepts()
    releasing = home.dora.new_call(Server.arranging.release(home.seen()))
    disabling = admin.new_call(Server.people.set_disabled(id_of(admin, "church"), true))
    statuses =
      race_in_order(if is_release_first { [releasing, disabling] } else { [disabling, releasing] })
    expect statuses.map(status => status / 100) == [2, if is_release_first { 2 } else { 4 }]
    expect home.overview().status == if is_release_first { :released } else { :on_hold }
  })
}

test "a part whose provider's invitation is withdrawn is marked, and named at a release" {
  play(() => {
    home = office.with_two_parts_released()
    chapel_id = home.invite_provider("chapel")
    home.revise(it => it.parts[1].provider_id = chapel_id)
    expect provider_marks(home) == (false, [])
    home.dora.send(Server.people.withdraw(chapel_id))
    expect provider_marks(home) == (true, ["Service"])
    expect home.release() fails e and "{e}".contains("“Service”")
    expect not ask_to_cancel(home).has_text(css("dialog"), "Phone")
  })
}

test "a provider who has lost their role can still answer, so they hold nothing up" {
  play(() => {
    home = office.with_two_parts()
    signed_in("admin").send(Server.people.set_role(id_of(home.dora, "church"), :family))
    home.everyone_accepts()
    expect provider_marks(home) == (false, [])
    home.release()
  })
}

test "the director isn't mailed that all have accepted while one of them is disabled" {
  play(() => {
    home = office.with_two_parts()
    (cars, church) = (home.providers[0], home.providers[1])
    accept(church)
    set_disabled_by_name("church", true)
    expect mail_after(() => accept(cars)) == ["dora: There's been a change to a funeral"]
  })
}

test "a released schedule outlasts its provider, whom the director is told to phone to cancel" {
  play(() => {
    home = office.with_two_parts_released()
    give_phone(home.providers[1], "555 0142")
    expect mail_after(() => set_disabled_by_name("church", true)).is_empty()
    expect signed_in("fay").send(Server.family.funerals())[0].news is :released(schedule)
      and schedule.items.map(item => item.span.begins) == [600, 630]
    expect provider_marks(home) == (true, ["Service"])

    tab = ask_to_cancel(home)
    expect tab.has_text(css("dialog"), "Phone church (555 0142) to tell them")
    expect not tab.has_text(css("dialog"), "cars")
    expect mail_after(() => tab.click("Cancel it"))
      == [to("cars", :called_off), to("fay", :canceled)]
    expect provider_marks(home, "canceled") == (false, [])
  })
}

test "a provider who is disabled while a cancellation is being confirmed isn't forgotten" {
  play(() => {
    home = office.with_two_parts_released()
    tab = ask_to_cancel(home)
    set_disabled_by_name("church", true)
    tab.click("Cancel it")
    expect tab.is_visible("This funeral is canceled")
    expect tab.has_text(css(".next-step"), "Phone church to tell them")
  })
}

test "a cancellation names each disabled provider once, with a number if they have one" {
  play(() => {
    home = office.with_draft()
    home.revise(it => it.parts[3].provider_id = it.parts[1].provider_id)
    home.send()
    give_phone(home.providers[2], "555 0177")
    for name in ["church", "vicar"] { set_disabled_by_name(name, true) }
    expect provider_marks(home) == (true, ["Service", "Officiant", "Burial"])
    expect ask_to_cancel(home).has_text(css("dialog"), "Phone church and vicar (555 0177) to tell")
  })
}

test "the preview says to phone a provider who is dropped, just if they're disabled" {
  is_disabled = each(true, false)
  play(() => {
    (home, _) = (office.with_two_parts_released(), invited("chapel", :provider))
    give_phone(home.providers[1], "555 0142")
    if is_disabled { set_disabled_by_name("church", true) }
    tab = open_plan(home)
    expect not tab.has_text(css(".change-preview"), "Phone")
    tab.type("Provider of part 2", "chapel")
    expect tab.has_text(css(".change-preview"), "Phone church (555 0142) to tell") == is_disabled

    told = mail_after(() => tab.click("Save the plan"))
    expect told.filter(it => it != to("church", :not_needed))
      == [to("chapel", :asked), to("fay", :taken_back)]
    expect told.has(to("church", :not_needed)) == not is_disabled
    expect request_of(home.providers[0]).standing is :accepted
    expect home.overview().waiting_for == ["chapel"]
    expect provider_marks(home) == (false, [])
  })
}

test "a draft or a past funeral isn't marked as needing a provider" {
  is_past = each(true, false)
  play(() => {
    home = if is_past { office.with_two_parts_released() } else { office.with_draft() }
    set_disabled_by_name("church", true)
    if is_past { wait(24h * 6) }
    expect provider_marks(home, if is_past { "past" } else { "upcoming" }) == (false, [])
  })
}

test "the plan screen says who a part's provider was, and why they need replacing" {
  (cause, why) = each(
    ("disabled", "This was church, whose account is disabled."),
    ("demoted", "This was church, who is no longer a provider."),
    ("withdrawn", "This provider's invitation was withdrawn."),
  )

  play(() => {
    home = office.with_draft()
    match cause {
      "disabled" => set_disabled_by_name("church", true)
      "demoted" =>
        signed_in("admin").send(Server.people.set_role(id_of(home.dora, "church"), :family))
      else => {
        chapel_id = home.invite_provider("chapel")
        home.revise(it => it.parts[1].provider_id = chapel_id)
        home.dora.send(Server.people.withdraw(chapel_id))
      }
    }

    tab = open_plan(home)
    expect tab.texts(css(".former")) == ["{why} Choose someone else."]
    tab.click("Save the plan")
    expect tab.has_text(css("form"), "The provider of “Service” can't be asked.")
    tab.type("Provider of part 2", "vicar")
    expect tab.count(css(".former")) == 0
    tab.click("Save the plan")
    expect tab.texts(css(".provider")) == ["cars", "vicar", "vicar", "sexton"]
  })
}
