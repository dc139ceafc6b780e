// Relatives and providers who can't sign in. The funeral is `office.booked`.
import test_tabs { BrowserTab, css }
import server/scenarios { anonymous, checkpoint, move_clock, wait }
import ./account
import ./account_state { AccountState }
import ./helpers/accounts { invited, mailed_code, set_disabled_by_name }
import ./helpers/mailbox { mail_after }
import ./helpers/office { Office }
import ./helpers/screens { banner, open_funeral, parts_marked, relatives }
import ./main { play }
import ./people
import ./reset

with scenarios, test_tabs

const not_joined = "Hasn't joined Their invitation can be sent again under People."
const can_announce = "The family can announce it. Changing a time or a place will take it back."

const nobody_can_see =
  "Nobody in the family can see the schedule yet, since none of them can sign in."

fn add_by_form(tab: BrowserTab, name: Str) {
  tab.click("Add a family member")
  tab.type("Their name", name)
  tab.type("Their email", "{name}@example.com")
  tab.click("Add them")
}

// Chooses from their menu under People, and comes back.
fn manage(tab: BrowserTab, name: Str, choice: Str) {
  tab.click("People")
  tab.click("Manage {name}")
  tab.click(choice)
  tab.back()
}

// A director sends their invitation again under People, and they use it.
fn join(tab: BrowserTab, name: Str) {
  wait(10s)
  since = checkpoint()
  manage(tab, name, "Send the invitation again")
  anonymous().send(Server.reset.set_password(mailed_code(name, since), "a-password"))
  wait(5s)
}

test "a relative who can't sign in is marked, and the banner says if that's all of them" {
  play(() => {
    home = office.booked()
    tab = open_funeral(home)
    home.add_by_address("gus")
    wait(5s)  // The open page catches up.
    expect relatives(tab) == ["fay", "gus {not_joined}"] and banner(tab) == can_announce
    set_disabled_by_name("fay", true)
    wait(5s)
    expect relatives(tab) == ["fay Disabled", "gus {not_joined}"] and banner(tab) == nobody_can_see
    join(tab, "gus")
    expect relatives(tab) == ["fay Disabled", "gus"] and banner(tab) == can_announce
    expect home.overview().status is :released
  })
}

test "a relative whose invitation was withdrawn is listed anew when they're added again" {
  has_left =
    "Someone who has left Hasn't joined Their invitation was withdrawn. Add them again here."
  play(() => {
    tab = open_funeral(office.booked())
    add_by_form(tab, "gus")
    manage(tab, "gus", "Withdraw the invitation")
    expect relatives(tab) == ["fay", has_left]
    add_by_form(tab, "gus")
    expect relatives(tab) == ["fay", has_left, "gus {not_joined}"]
  })
}

test "someone who is disabled can't be added to the family until they're enabled" {
  play(() => {
    (home, _) = (office.booked(), invited("ida"))
    set_disabled_by_name("ida", true)
    tab = open_funeral(home)
    add_by_form(tab, "ida")
    expect tab.is_visible("That account is disabled. Enable it under People first.")
    tab.click("Cancel")
    expect relatives(tab) == ["fay"]
    manage(tab, "ida", "Enable")
    expect mail_after(() => add_by_form(tab, "ida")) == ["ida: The funeral's schedule is ready"]
    expect relatives(tab) == ["fay", "ida"]
  })
}

test "a part is marked until its provider has joined, even once their invitation has expired" {
  play(() => {
    home = office.booked()
    firm_id = home.invite_provider("firm")
    home.revise(it => {
      it.date.day = 20
      it.parts[4].provider_id = firm_id
    })

    move_clock(24h * each(0, 8))
    tab = open_funeral(home)
    expect parts_marked(tab, not_joined) == ["Reception"]
    join(tab, "firm")
    expect parts_marked(tab, not_joined).is_empty()
  })
}

// `place` is given their id while the account can still be added to a funeral.
fn with_account<E>(home: Office, name: Str, account: AccountState, place: fn(Text) fails E) {
  id = if account is :active | :disabled {
    invited(name, :provider).1
  } else {
    home.invite_provider(name)
  }

  place(id)
  if account is :disabled | :invited_and_disabled { set_disabled_by_name(name, true) }
  if account is :withdrawn { home.dora.send(Server.people.withdraw(id)) }
}

fn can_sign_in(name: Str) -> Bool {
  anonymous().post_call(Server.account.sign_in("{name}@example.com", "a-password")).status() < 300
}

// It goes by who really can sign in. Gus also provides the cars for Tom's funeral.
test "whatever their accounts are like, just those who can't sign in are marked" {
  states = AccountState.all
  (gus, ida) = (states[each(0..states.size)], states[each(0..states.size)])
  play(() => {
    home = office.with_release()
    with_account(home, "ida", ida, _ => home.add_by_address("ida"))
    with_account(home, "gus", gus, id => {
      home.add_by_address("gus")
      other = home.send_another("Tom Reed", home.overview().plan)
      other.revise(it => it.parts[0].provider_id = id)
    })

    expect home.overview().family.map(it => it.account) == [ida, gus]
    tab = open_funeral(home)
    for i, name in ["ida", "gus"] {
      expect (tab.count(css(".relatives li:nth-child({i + 1}) .badge")) == 0) == can_sign_in(name)
    }

    expect banner(tab)
      == if can_sign_in("ida") or can_sign_in("gus") { can_announce } else { nobody_can_see }
    tab.click("Funerals")
    tab.click("Tom Reed")
    expect (tab.count(css(".what .badge")) == 0) == can_sign_in("gus")
    expect parts_marked(tab, "Needs a provider Their account is disabled.").size
      == if gus is :disabled | :invited_and_disabled { 1 } else { 0 }
    expect parts_marked(tab, "Needs a provider Their invitation was withdrawn.").size
      == if gus is :withdrawn { 1 } else { 0 }
    expect parts_marked(tab, not_joined).size
      == if gus is :invited | :invited_and_disabled { 1 } else { 0 }
  })
}
