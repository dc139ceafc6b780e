// What providers and families mustn't learn. Each test plays a scene twice, changing only a secret,
// and fails if any route then sends an outsider something different. access.tests has three more.
import calls { Seen }
import server/scenarios { move_clock }
import server/two_worlds
import ../share/contact { Contact }
import ../share/plan { at }
import ./arranging
import ./family
import ./funeral { Details }
import ./main { play }
import ./office { Office, seen_by }
import ./people { invited }
import ./requests

with scenarios

test "a provider can't tell that a draft names them" {
  set_time_limit(5m)
  two_worlds.run(play, worlds => {
    home = office.with_draft()
    (cars, seen) = (home.providers[0], home.seen())
    _ = worlds.secretly(owner: home.dora, outsiders: [copy cars], () => {
      home.dora.post_call(Server.arranging.delete(seen))
    })

    office.pry(cars, seen)
  })
}

test "a provider who was replaced can't tell what became of their part" {
  set_time_limit(5m)
  two_worlds.run(play, worlds => {
    home = office.with_release()
    (vicar, seen, (_, curate_id)) = (home.providers[2], home.seen(), invited("curate", :provider))
    _ = worlds.secretly_either(
      owner: home.dora,
      outsiders: [copy vicar],
      () => {
        // It changes both in the save that replaces him, and in a later one.
        home.revise(it => {
          it.parts[2].provider_id = curate_id
          it.parts[2].timing.length = 20
          it.parts[2].place = "The Lady Chapel"
          it.parts[2].instructions = "Keep it short"
        })

        home.dora.post_call(home.revising(it => {
          it.date.day = 2
          it.start = at(14)
          it.parts[2].title = "Committal"
          it.parts[2].place = "The crematorium"
          it.parts[2].instructions = "Don't mention the vicar"
        }))
      },
      () => home.dora.post_call(home.revising(it => it.parts[2].provider_id = curate_id)),
    )

    move_clock(48h)  // In one world the funeral is now over, which a refusal could give away.
    office.pry(vicar, seen)
  })
}
