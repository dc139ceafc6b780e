// What providers and families mustn't learn. Each test plays a scene twice, changing only a secret,
// and fails if any route then sends an outsider something different.
import calls { Edit, Seen }
import server/scenarios { TestClient, anonymous, move_clock }
import server/two_worlds
import ../share/contact { Contact }
import ../share/plan { Plan, at, funeral_day, sample_plan }
import ./account
import ./arrangement { Question }
import ./arranging { Version }
import ./family
import ./funeral { Details }
import ./helpers/accounts { id_of, invited, signed_in }
import ./helpers/answers { accept, decline, make_offer, offer_of, offering, seen_by }
import ./helpers/office
import ./main { play }
import ./people
import ./requests

with scenarios

// Has an outsider send the calls whose arguments `two_worlds` can't make up, as though they knew
// the whole plan. It then compares what they were told.
fn pry(outsider: TestClient, seen: Seen<Version>) {
  Version { id, plan: known } = seen.value
  expect outsider.send(Server.arranging.open("Tom", funeral_day, at(9))) fails e
    and e.kind is :forbidden | :signed_out
  expect outsider.send(Server.arranging.revise(id, Edit.of(known, known))) fails e
    and e.kind is :forbidden | :signed_out
  for deciding in [
    Server.arranging.send(seen),
    Server.arranging.release(seen),
    Server.arranging.cancel(seen),
    Server.arranging.delete(seen),
    Server.arranging.remind(id),
  ] {
    expect outsider.send(deciding) fails e and e.kind is :forbidden | :signed_out
  }

  // `two_worlds` needs a call that works, and this one does for someone with no requests too.
  _ = outsider.post_call(Server.requests.accept_all(Seen.of([])))
  for terms in known.terms() {
    for answer_count in 0..=1 {
      guess = Seen.of(Question { funeral_id: id, terms, round: 1, answer_count })
      _ = outsider.post_call(Server.requests.accept_all(Seen.of([copy guess.value])))
      _ = outsider.post_call(Server.requests.accept(guess))
      _ = outsider.post_call(Server.requests.decline(guess, ""))
    }
  }
}

test "only a director can tell what a member's email address is" {
  set_time_limit(5m)
  two_worlds.run(play, worlds => {
    (admin, (bo, _)) = (signed_in("admin"), invited("bo"))
    _ = worlds.secretly_either(
      owner: admin,
      outsiders: [bo, anonymous()],
      () => admin.post_call(
        Server.people.invite(Contact { name: "Ann" }, "ann@example.com", :family)
      ),
      () => admin.post_call(
        Server.people.invite(Contact { name: "Ann" }, "amy@example.com", :family)
      ),
    )

    no_funeral = Seen.of(Version { id: "none", plan: sample_plan() })
    for outsider in [bo, anonymous()] { pry(outsider, no_funeral) }
  })
}

test "a family can't tell the times or places before they're released" {
  set_time_limit(5m)
  two_worlds.run(play, worlds => {
    home = office.with_requests()
    (outsiders, seen) = ([home.add_relative("fay"), anonymous()], home.seen())
    _ = worlds.secretly(owner: home.dora, outsiders: outsiders, () => {
      home.dora.post_call(home.revising(it => {
        it.date.day = 15
        it.start = at(14)
        it.parts[3].place = "The churchyard"
      }))
    })

    for outsider in outsiders { pry(outsider, seen) }
  })
}

test "a provider can't tell another's place, instructions or answer" {
  set_time_limit(5m)
  two_worlds.run(play, worlds => {
    home = office.with_requests()
    (vicar, seen) = (home.providers[2], home.seen())
    _ = worlds.secretly(owner: home.dora, outsiders: [copy home.providers[0]], () => {
      decline(vicar, reason: "In hospital")
      home.dora.post_call(home.revising(it => {
        it.parts[3].place = "The churchyard"
        it.parts[3].instructions = "Plot 14"
      }))
    })

    pry(home.providers[0], seen)
  })
}

test "a provider can't tell that a draft names them" {
  set_time_limit(5m)
  two_worlds.run(play, worlds => {
    home = office.with_draft()
    (cars, seen) = (home.providers[0], home.seen())
    _ = worlds.secretly(owner: home.dora, outsiders: [copy cars], () => {
      home.dora.post_call(Server.arranging.delete(seen))
    })

    pry(cars, seen)
  })
}

test "a provider who was replaced can't tell what became of their part" {
  set_time_limit(5m)
  two_worlds.run(play, worlds => {
    home = office.with_release()
    (vicar, seen, (_, curate_id)) = (home.providers[2], home.seen(), invited("curate", :provider))
    _ = worlds.secretly_either(
      owner: home.dora,
      outsiders: [copy vicar],
      () => {
        // It changes both in the save that replaces him, and in a later one.
        home.revise(it => {
          it.parts[2].provider_id = curate_id
          it.parts[2].timing.length = 20
          it.parts[2].place = "The Lady Chapel"
          it.parts[2].instructions = "Keep it short"
        })

        home.dora.post_call(home.revising(it => {
          it.date.day = 2
          it.start = at(14)
          it.parts[2].title = "Committal"
          it.parts[2].place = "The crematorium"
          it.parts[2].instructions = "Don't mention the vicar"
        }))
      },
      () => home.dora.post_call(home.revising(it => it.parts[2].provider_id = curate_id)),
    )

    move_clock(48h)  // In one world the funeral is now over, which a refusal could give away.
    pry(vicar, seen)
  })
}

test "a provider can't tell who the family is, or what they're told" {
  set_time_limit(5m)
  two_worlds.run(play, worlds => {
    (home, _) = (office.with_release(), invited("fay"))
    (cars, details) = (home.providers[0], home.overview().details)
    _ = worlds.secretly(owner: home.dora, outsiders: [copy cars], () => {
      home.dora.send(Server.family.add(home.id, Contact { name: "Fay" }, "fay@example.com"))
      writing = Edit.of(details, Details { ..details, message: "No flowers" })
      home.dora.post_call(Server.arranging.set_details(home.id, writing))
    })

    pry(cars, home.seen())
  })
}

test "a family with a released schedule can't tell a provider's instructions or reasons" {
  set_time_limit(5m)
  two_worlds.run(play, worlds => {
    home = office.with_requests()
    (fay, vicar, seen) = (home.add_relative("fay"), home.providers[2], home.seen())
    _ = worlds.secretly(owner: home.dora, outsiders: [copy fay], () => {
      decline(vicar, reason: "In hospital")
      home.dora.post_call(home.revising(it => it.parts[3].instructions = "Plot 14"))
    })

    // His part is removed, so that his reason is still saved when the others have accepted.
    home.revise(it => { _ = it.parts.remove(2) })
    for i in [0, 1, 3] { accept(home.providers[i]) }

    home.release()
    pry(fay, seen)
  })
}

test "a family whose schedule was taken back can't tell why, or the new times" {
  set_time_limit(5m)
  two_worlds.run(play, worlds => {
    home = office.with_release()
    (fay, vicar, seen) = (home.add_relative("fay"), home.providers[2], home.seen())
    _ = worlds.secretly_either(
      owner: home.dora,
      outsiders: [copy fay],
      () => {
        reply = home.dora.post_call(home.revising(postpone))
        home.everyone_accepts()
        reply
      },
      () => vicar.post_call(Server.requests.decline(seen_by(vicar), "In hospital")),
    )

    pry(fay, seen)
  })
}

test "a relative who was removed can't tell the times that are released afterward" {
  set_time_limit(5m)
  two_worlds.run(play, worlds => {
    home = office.with_release()
    (fay, seen) = (home.add_relative("fay"), home.seen())
    home.dora.send(Server.family.remove(home.id, home.overview().family[0].id))
    _ = worlds.secretly(owner: home.dora, outsiders: [copy fay], () => {
      home.revise(postpone)
      home.everyone_accepts()
      home.dora.post_call(Server.arranging.release(home.seen()))
    })

    expect home.overview().status is :released
    pry(fay, seen)
  })
}

test "providers and the family can't tell the name or number of a director who has left" {
  set_time_limit(5m)
  two_worlds.run(play, worlds => {
    (home, admin) = (office.with_release(), signed_in("admin"))
    (outsiders, seen) = ([home.add_relative("fay"), copy home.providers[0]], home.seen())
    dora = home.dora.send(Server.account.me())
    admin.send(Server.people.set_role(dora.id, :provider))
    _ = worlds.secretly(owner: home.dora, outsiders: outsiders, () => {
      renaming = Edit.of(dora.contact, Contact { name: "Dora Vane", phone: "555 0100" })
      home.dora.post_call(Server.account.set_contact(renaming))
    })

    for outsider in outsiders { pry(outsider, seen) }
  })
}

test "providers and the family can't tell who else is locked out" {
  set_time_limit(5m)
  two_worlds.run(play, worlds => {
    home = office.with_release()
    (outsiders, seen) = ([home.add_relative("fay"), copy home.providers[0]], home.seen())

    // He hasn't joined, since an outsider who had his password could find out by signing in as him.
    home.add_by_address("gus")
    _ = worlds.secretly(owner: home.dora, outsiders: outsiders, () => {
      home.dora.post_call(Server.people.set_disabled(id_of(home.dora, "gus"), true))
    })

    for outsider in outsiders { pry(outsider, seen) }
  })
}

test "providers and the family can't tell which times are fixed, or the minutes to spare" {
  set_time_limit(5m)
  two_worlds.run(play, worlds => {
    home = office.with_release()
    (outsiders, seen) = ([home.add_relative("fay"), copy home.providers[3]], home.seen())
    _ = worlds.secretly(owner: home.dora, outsiders: outsiders, () => {
      home.dora.post_call(home.revising(it => {
        it.parts[1].timing.fixed_at = at(10, 40)
        it.parts[3].timing.fixed_at = at(12)
        it.parts[3].timing.travel = 5
      }))
    })

    for outsider in outsiders { pry(outsider, seen) }
  })
}

test "other providers and the family can't tell that an offer was made" {
  set_time_limit(5m)
  two_worlds.run(play, worlds => {
    home = office.with_release()
    (outsiders, seen) = ([home.add_relative("fay"), copy home.providers[1]], home.seen())
    vicar = home.providers[2]
    _ = worlds.secretly_either(
      owner: home.dora,
      outsiders: outsiders,
      () => vicar.post_call(offering(vicar, offer_of(12, 11, 30))),
      () => vicar.post_call(offering(vicar, none)),
    )

    for outsider in outsiders { pry(outsider, seen) }
  })
}

test "a provider can't tell whether their offer fits the rest of the day" {
  set_time_limit(5m)
  two_worlds.run(play, worlds => {
    home = office.with_release()
    (church, seen) = (home.providers[1], home.seen())
    _ = worlds.secretly(owner: home.dora, outsiders: [copy church], () => {
      home.dora.post_call(home.revising(it => it.parts[3].timing.fixed_at = at(12)))
    })

    make_offer(church, offer_of(12, 11, 30))
    pry(church, seen)
  })
}

fn postpone(edit planned: Plan) {
  planned.date.day = 15
  planned.start = at(14)
  planned.parts[3].place = "The churchyard"
}
