import calls { Edit, Seen }
import server/access_test { Customer }
import server/scenarios { TestClient, anonymous }
import server/two_worlds
import ../share/contact { Contact }
import ../share/plan { Part, Plan, at, funeral_day, sample_plan }
import ./account { signed_in }
import ./arranging { Version }
import ./family
import ./main { play }
import ./office { seen_by }
import ./people { invited }
import ./requests

// This fails if a user can see or change what's another's, or use what's only for staff. It finds
// each export by itself.
test "each route keeps users apart" with scenarios {
  set_time_limit(5m)
  access_test.run(play, set_up_users, [:shared("/_calls/reset/*")])
}

// The test above lets a `:shared` route send anything. This one plays a scene twice, changing only
// a secret, and fails if any route then sends an outsider something different. Copy it for each
// thing that your app hides, such as a private title or a bid.
test "only a director can tell what a member's email address is" with scenarios {
  set_time_limit(5m)
  two_worlds.run(play, worlds => {
    (admin, (bo, _)) = (signed_in("admin"), invited("bo"))
    _ = worlds.secretly_either(
      owner: admin,
      outsiders: [bo, anonymous()],
      () => admin.post_call(
        Server.people.invite(Contact { name: "Ann" }, "ann@example.com", :family)
      ),
      () => admin.post_call(
        Server.people.invite(Contact { name: "Ann" }, "amy@example.com", :family)
      ),
    )

    no_funeral = Seen.of(Version { id: "none", plan: sample_plan() })
    for outsider in [bo, anonymous()] { office.pry(outsider, no_funeral) }
  })
}

test "a family can't tell the times or places before they're released" with scenarios {
  set_time_limit(5m)
  two_worlds.run(play, worlds => {
    home = office.with_requests()
    (outsiders, seen) = ([home.add_relative("fay"), anonymous()], home.seen())
    _ = worlds.secretly(owner: home.dora, outsiders: outsiders, () => {
      home.dora.post_call(home.revising(it => {
        it.date.day = 15
        it.start = at(14)
        it.parts[3].place = "The churchyard"
      }))
    })

    for outsider in outsiders { office.pry(outsider, seen) }
  })
}

test "a provider can't tell another's place, instructions or answer" with scenarios {
  set_time_limit(5m)
  two_worlds.run(play, worlds => {
    home = office.with_requests()
    (vicar, seen) = (home.providers[2], home.seen())
    _ = worlds.secretly(owner: home.dora, outsiders: [copy home.providers[0]], () => {
      vicar.send(Server.requests.decline(seen_by(vicar), "In hospital"))
      home.dora.post_call(home.revising(it => {
        it.parts[3].place = "The churchyard"
        it.parts[3].instructions = "Plot 14"
      }))
    })

    office.pry(home.providers[0], seen)
  })
}

// List what a lower role may use after `except`, so that a route that's added later is refused too.
const only_for_admins = """
  /_calls/people/* except /_calls/people/list /_calls/people/invite /_calls/people/withdraw
  /_calls/people/set_disabled /_calls/people/providers
  """

// This is called for each of two users, on one server. If the test can't make an export work, it
// prints a line to add here, and a release waits for that.
fn set_up_users(name: Str) -> Customer {
  (signed_out, admin) = (invited("old-{name}").0, signed_in("admin"))
  expect signed_out.post("/_calls/sign_out", "").status() == 204
  ((clerk, _), (leaver, leaver_id)) =
    (invited("clerk-{name}", :director), invited("left-{name}", :director))
  Customer {
    people: [provider_and_relative(admin, name)],
    staff: [copy admin, copy clerk],  // They may see every user's data.
    staff_only: [
      "/_calls/people/*", "/_calls/funerals/*", "/_calls/arranging/*", "/_calls/family/add",
      "/_calls/family/remove",
    ],
    refused: [(signed_out, "/_calls/account/me"), (clerk, only_for_admins)],
    leavers: [(leaver, admin.new_call(Server.people.set_disabled(leaver_id, true)))],
  }
}

// Each customer is both the provider and the family of one released funeral.
fn provider_and_relative(director: TestClient, name: Str) -> TestClient {
  (provider, provider_id) = invited(name, :provider)
  id = director.send(Server.arranging.open("The late {name}", funeral_day, at(10)))
  var planned = sample_plan(List.filled(4, provider_id))
  planned.parts.push(Part { ..planned.parts[0], id: 5, kind: :reception })
  planned.parts.push(Part { ..planned.parts[0], id: 6, kind: :other })
  planned.parts[3].timing.fixed_at = at(12)
  _ = director.send(Server.arranging.revise(id, Edit.of(Plan { ..planned, parts: [] }, planned)))
  director.send(Server.family.add(id, Contact { name }, "{name}@example.com"))

  seen = Seen.of(Version { id, plan: planned })
  director.send(Server.arranging.send(seen))
  office.make_offer(provider, office.offer_of(13, 10))
  _ = provider.send(office.accepting_all(provider))
  for request in provider.send(Server.requests.mine()) {
    provider.send(Server.requests.accept(Seen.of(request.question)))
  }

  director.send(Server.arranging.release(seen))
  provider
}
