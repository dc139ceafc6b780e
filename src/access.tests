import calls { Edit, Seen }
import server/access_test { Customer }
import server/scenarios { TestClient }
import ../share/contact { Contact }
import ../share/plan { Part, Plan, at, funeral_day, sample_plan }
import ./arranging { Version }
import ./family
import ./helpers/accounts { invited, signed_in }
import ./helpers/answers { accept, accepting_all, make_offer, offer_of }
import ./main { play }
import ./people
import ./requests

// This fails if a user can see or change what's another's, or use what's only for staff. It finds
// each export by itself. It lets a `:shared` route send anything, so privacy.tests looks for
// secrets.
test "each route keeps users apart" with scenarios {
  set_time_limit(5m)
  access_test.run(play, set_up_users, [:shared("/_calls/reset/*")])
}

// List what a lower role may use after `except`, so that a route that's added later is refused too.
const only_for_admins = """
  /_calls/people/* except /_calls/people/list /_calls/people/invite /_calls/people/withdraw
  /_calls/people/set_disabled /_calls/people/providers
  """

// This is called for each of two users, on one server. If the test can't make an export work, it
// prints a line to add here, and a release waits for that.
fn set_up_users(name: Str) -> Customer {
  (signed_out, admin) = (invited("old-{name}").0, signed_in("admin"))
  expect signed_out.post("/_calls/sign_out", "").status() == 204
  ((clerk, _), (leaver, leaver_id)) =
    (invited("clerk-{name}", :director), invited("left-{name}", :director))
  Customer {
    people: [provider_and_relative(admin, name)],
    staff: [copy admin, copy clerk],  // They may see every user's data.
    staff_only: [
      "/_calls/people/*", "/_calls/funerals/*", "/_calls/arranging/*", "/_calls/family/add",
      "/_calls/family/remove",
    ],
    refused: [(signed_out, "/_calls/account/me"), (clerk, only_for_admins)],
    leavers: [(leaver, admin.new_call(Server.people.set_disabled(leaver_id, true)))],
  }
}

// Each customer is both the provider and the family of one released funeral.
fn provider_and_relative(director: TestClient, name: Str) -> TestClient {
  (provider, provider_id) = invited(name, :provider)
  id = director.send(Server.arranging.open("The late {name}", funeral_day, at(10)))
  var planned = sample_plan(List.filled(4, provider_id))
  planned.parts.push(Part { ..planned.parts[0], id: 5, kind: :reception })
  planned.parts.push(Part { ..planned.parts[0], id: 6, kind: :other })
  planned.parts[3].timing.fixed_at = at(12)
  _ = director.send(Server.arranging.revise(id, Edit.of(Plan { ..planned, parts: [] }, planned)))
  director.send(Server.family.add(id, Contact { name }, "{name}@example.com"))

  seen = Seen.of(Version { id, plan: planned })
  director.send(Server.arranging.send(seen))
  make_offer(provider, offer_of(13, 10))
  _ = provider.send(accepting_all(provider))
  for request in provider.send(Server.requests.mine()) {
    accept(provider, Seen.of(request.question))
  }

  director.send(Server.arranging.release(seen))
  provider
}
