import server/scenarios { becomes_true, checkpoint, last_as_reply, set_disk_fault, set_peer, wait }
import ../share/contact { Contact }
import ./account
import ./arranging
import ./family
import ./helpers/accounts { invited, signed_in }
import ./helpers/answers { accept, decline, request_of }
import ./helpers/mailbox { mail_after, to }
import ./helpers/office { Office }
import ./main { play }
import ./people

with scenarios

test "each person is told when it's their turn" {
  play(() => {
    home = office.with_draft()
    _ = home.add_relative("fay")
    expect mail_after(() => home.send())
      == office.provider_names.sorted().map(name => to(name, :asked))

    vicar = home.providers[2]
    expect mail_after(() => decline(vicar)) == [to("dora", :declined)]
    expect mail_after(() => home.everyone_accepts()) == [to("dora", :all_accepted)]
    expect mail_after(() => home.release()) == [to("fay", :released)]
  })
}

test "a change is mailed once, to just those whom it affects" {
  play(() => {
    home = office.with_release()
    _ = home.add_relative("fay")
    expect mail_after(() => home.revise(it => it.parts[0].title = "Carriage"))
      == [to("cars", :instructed)]
    expect mail_after(() => home.revise(it => it.parts[0].instructions = "Two cars"))
      == [to("cars", :instructed)]

    told = mail_after(() => home.revise(it => {
      it.parts[1].timing.length = 75
      it.parts[3].provider_id = it.parts[1].provider_id
    }))

    expect told == [to("church", :asked), to("fay", :taken_back), to("sexton", :not_needed)]
  })
}

test "a part that's given to another firm is mailed to both" {
  play(() => {
    (home, (_, firm_id)) = (office.with_requests(), invited("firm", :provider))
    expect mail_after(() => home.revise(it => it.parts[0].provider_id = firm_id))
      == [to("cars", :not_needed), to("firm", :asked)]
  })
}

test "a new title, kind or instructions are mailed once to their provider, who stays confirmed" {
  changed = each("title", "kind", "instructions", "title kind instructions")
  play(() => {
    home = office.with_two_parts_released()
    told = mail_after(() => home.revise(it => {
      if changed.contains("title") { it.parts[0].title = "Burial" }
      if changed.contains("kind") { it.parts[0].kind = :burial }
      if changed.contains("instructions") { it.parts[0].instructions = "Plot 14" }
    }))

    expect told == ["cars: The details of your part in a funeral have changed"]
    expect request_of(home.providers[0]).standing is :confirmed
    expect signed_in("fay").send(Server.family.funerals())[0].news is :released(schedule)
      and (schedule.items[0].titles == ["Burial"]) == changed.contains("title")
  })
}

test "a part that's retitled and moved is only asked about afresh" {
  play(() => {
    home = office.with_two_parts_released()
    told = mail_after(() => home.revise(it => {
      it.parts[1].title = "Requiem"
      it.parts[1].place = "The Lady Chapel"
    }))

    expect told == [to("church", :asked), to("fay", :taken_back)]
  })
}

test "a provider with several retitled parts gets one mail of it, and none in a draft" {
  play(() => {
    home = office.with_draft()
    home.revise(it => for i in 1..4 { it.parts[i].provider_id = it.parts[0].provider_id })
    expect mail_after(() => home.revise(it => it.parts[0].title = "Carriage")).is_empty()
    expect mail_after(() => home.send()) == [to("cars", :asked)]
    since = checkpoint()
    home.revise(it => {
      for edit part in it.parts { part.title = "Procession" }
      it.parts[3].place = "The churchyard"
    })

    wait(10s)
    expect since.outgoing_calls("MAIL cars@example.com").map(it => it.header("subject")).sorted()
      == [Notice.asked.subject, Notice.instructed.subject]
  })
}

test "a cancellation is mailed to every provider, and to the family" {
  is_released = each(true, false)
  play(() => {
    home = if is_released { office.with_release() } else { office.with_requests() }
    _ = home.add_relative("fay")
    expect mail_after(() => home.cancel())
      == (
        office.provider_names.map(name => to(name, :called_off)) + [to("fay", :canceled)]
      ).sorted()
  })
}

test "a reminder goes to those who have yet to answer, at most once an hour" {
  play(() => {
    home = office.with_requests()
    for provider in home.providers[..3] { accept(provider) }
    reminding = Server.arranging.remind(home.id)
    expect mail_after(() => home.dora.send(reminding)) == [to("sexton", :reminded)]
    expect home.dora.send(reminding) fails e and e.message.contains("less than an hour ago")
    wait(59m)
    expect home.dora.send(reminding) fails e and e.message.contains("less than an hour ago")
    wait(1m)
    home.dora.send(reminding)
    home.everyone_accepts()
    expect home.dora.send(reminding) fails e and e.message == "There's nobody left to remind."
  })
}

test "a director who has been demoted isn't mailed about her funerals" {
  play(() => {
    home = office.with_release()
    (cars, dora_id) = (home.providers[0], home.dora.send(Server.account.me()).id)
    signed_in("admin").send(Server.people.set_role(dora_id, :family))
    expect mail_after(() => decline(cars)) == [to("admin", :declined)]
  })
}

test "nobody is mailed about a funeral that they may no longer see, even if the mail was waiting" {
  (loss, was_waiting) = (each("provider", "family", "disabled", "removed"), each(true, false))
  play(() => {
    (home, admin) = (office.with_requests(), signed_in("admin"))
    _ = home.add_relative("fay")
    (dora_id, fay_id) = (home.dora.send(Server.account.me()).id, home.overview().family[0].id)
    losing = match loss {
      "provider" => Server.people.set_role(dora_id, :provider)
      "family" => Server.people.set_role(dora_id, :family)
      "disabled" => Server.people.set_disabled(dora_id, true)
      else => Server.family.remove(home.id, fay_id)
    }

    wait(10s)
    set_peer("smtp", :down)
    if not was_waiting { admin.send(losing) }
    cause_every_notice(Office { ..home, dora: admin })
    if was_waiting { admin.send(losing) }
    since = checkpoint()
    set_peer("smtp", :ok)
    wait(30m)
    for name in ["dora", "fay"] {
      has_lost = (name == "fay") == (loss == "removed")
      expect since.outgoing_calls("MAIL {name}@example.com").is_empty() == has_lost
    }
  })
}

// These are all that a director or a family can be sent.
fn cause_every_notice(home: Office) {
  home.everyone_accepts()
  home.release()
  decline(home.providers[0])
  home.cancel()
}

test "a mail that was held up doesn't tell a confirmed provider that they aren't needed" {
  play(() => {
    home = office.with_release()
    whole_day = home.overview().plan
    wait(10s)
    set_peer("smtp", :down)
    home.revise(it => it.parts.truncate(3))
    wait(30m)
    since = checkpoint()
    set_peer("smtp", :ok)
    home.revise(it => it = whole_day)
    wait(10s)
    home.everyone_accepts()
    home.release()
    wait(30m)
    subjects = since.outgoing_calls("MAIL sexton@example.com").map(it => it.header("subject"))
    expect subjects == ["A funeral needs your answer", "There's been a change to a funeral"]
  })
}

test "a mail is checked against the change that caused it, however slow the disk is" {
  play(() => {
    (home, _) = (office.with_release(), invited("fay"))
    adding = Server.family.add(home.id, Contact { name: "fay" }, "fay@example.com")
    set_disk_fault(:slow(1s))
    expect mail_after(() => home.dora.send(adding)) == [to("fay", :released)]
    expect mail_after(() => home.revise(it => it.parts.truncate(3)))
      == [to("fay", :taken_back), to("sexton", :not_needed)]
  })
}

test "a mail has a link to its reader's screen, and no names, times or places" {
  play(() => {
    home = office.with_draft()
    _ = home.add_relative("fay")
    since = checkpoint()
    home.send()
    home.everyone_accepts()
    home.release()
    wait(10s)
    due: List<(Text, Notice, Text)> = [
      ("cars", :asked, "requests"),
      ("dora", :all_accepted, "funerals/{home.id}"),
      ("fay", :released, "schedule"),
    ]

    for (name, notice, path) in due {
      body = last_as_reply(since.outgoing_calls("MAIL {name}@example.com")).body
      expect body.trim().lines().join("|")
        == "{notice.subject}. Sign in to see the details:||https://app.example/{path}"
    }
  })
}

test "a provider is mailed just when the change that asks them is saved, whatever crashes" {
  play(() => {
    home = office.with_release()
    moving = home.revising(it => it.parts[0].place = "The chapel of rest")
    wait(10s)
    since = checkpoint()
    _ = simulate(() => home.dora.post_call(moving))
    wait(10s)  // A save goes on after its connection is lost, and shows only once it's on the disk.
    is_saved = home.overview().waiting_for == ["cars"]
    expect becomes_true(
      if is_saved { 30m } else { 10s },
      () => not since.outgoing_calls("MAIL cars@example.com").is_empty(),
    ) == is_saved
  })
}
