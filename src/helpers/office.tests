// A funeral home for scenes to start from: Dora the director, four providers, and one funeral.
import calls { Edit, ExportCall, Seen }
import server/scenarios { TestClient }
import ../../share/contact { Contact }
import ../../share/plan { Part, Plan, at, funeral_day, sample_plan }
import ../../share/timetable { Timing }
import ../account
import ../arrangement { Question }
import ../arranging { Version }
import ../family
import ../funerals { Overview }
import ../people
import ../requests
import ./accounts { id_of, invited }
import ./answers { accept, request_of }

pub const provider_names: List<Text> = ["cars", "church", "vicar", "sexton"]

// The providers are in the order of their parts, whose times are given at `sample_plan`.
pub data Office { dora: TestClient, providers: List<TestClient>, id: Text }

pub fn with_draft() -> Office {
  (dora, _) = invited("dora", :director)
  accounts = provider_names.map(name => invited(name, :provider))
  id = dora.send(Server.arranging.open("Edith Marsh", funeral_day, at(10)))
  home = Office { dora, providers: accounts.map(it => copy it.0), id }
  home.revise(it => it = sample_plan(accounts.map(account => copy account.1)))
  home
}

pub fn with_requests() -> Office {
  home = with_draft()
  home.send()
  home
}

pub fn with_release() -> Office {
  home = with_requests()
  home.everyone_accepts()
  home.release()
  home
}

// A funeral on Saturday, March 6, whose requests have been sent. The cars have 10:00 to 10:30, and
// the church has 10:30 to 11:30. Fay is its family, and Dan is a second director.
pub fn with_two_parts() -> Office {
  var home = with_draft()
  _ = invited("dan", :director)
  _ = home.add_relative("fay")
  home.providers.truncate(2)
  home.revise(it => {
    it.date.day = 6
    it.parts.truncate(2)
    it.parts[1].timing.travel = 0
  })

  home.send()
  home
}

pub fn with_two_parts_released() -> Office {
  home = with_two_parts()
  home.everyone_accepts()
  home.release()
  home
}

// A draft for Saturday, March 6, with a reception at the hall from 12:45 to 14:45 after the usual
// four parts. Fay is its family.
pub fn with_five_parts() -> Office {
  var home = with_draft()
  (hall, provider_id) = invited("hall", :provider)
  _ = home.add_relative("fay")
  home.providers.push(hall)
  home.revise(it => {
    it.date.day = 6
    timing = Timing { length: 120, travel: 15 }
    it.parts.push(Part {
      id: 5,
      kind: :reception,
      title: "Reception",
      provider_id,
      place: "The hall",
      timing,
    })
  })

  home
}

// Those five are released, with the church fixed at 11:00 and the burial at 13:00.
pub fn booked() -> Office {
  home = with_five_parts()
  home.revise(book)
  home.agree()
  home
}

pub fn book(edit planned: Plan) {
  planned.parts[1].timing.fixed_at = at(11)
  planned.parts[3].timing.fixed_at = at(13)
}

pub const booked_times: List<Text> = [
  "cars 10:20-10:50", "church 11:00-12:00", "vicar 11:00-11:45", "sexton 13:00-13:30",
  "hall 13:45-15:45",
]

// Two funerals that have been sent, whose providers are the cars, the church and the sexton.
// - Edith's is on March 6. The cars have 10:00 to 10:30, 11:30 to 11:50 and 12:20 to 12:40, the
//   church has 10:30 to 11:30, and the sexton has 11:50 to 12:20.
// - Tom's is on March 7. The cars have 14:00 to 14:30, and the church has 14:30 to 15:30.
pub fn with_two_funerals() -> (Office, Office) {
  var edith = with_draft()
  _ = edith.providers.remove(2)
  [hearse, service, _, burial] = edith.overview().plan.parts else panic("the day has four parts")
  parts: List<Part> = [
    hearse,
    Part { ..service, timing: Timing { length: 60 } },
    Part { ..hearse, id: 3, title: "To the cemetery", timing: Timing { length: 20 } },
    Part { ..burial, timing: Timing { length: 30 } },
    Part { ..hearse, id: 5, title: "Home again", timing: Timing { length: 20 } },
  ]

  edith.revise(it => it = Plan { date: funeral_day.with_day(6), start: at(10), parts })
  edith.send()
  toms_plan = Plan { date: funeral_day.with_day(7), start: at(14), parts: parts[..2] }
  tom = edith.send_another("Tom Reed", toms_plan)
  (edith, tom)
}

// Moves Tom's funeral to Edith's day.
pub fn move_beside(tom: Office, hour: Int, minute: Int) {
  tom.revise(it => it = Plan { ..it, date: it.date.with_day(6), start: at(hour, minute) })
}

// ## What Dora and the providers do

// Dora opens another funeral, and sends its requests.
pub fn Office.send_another(self, name: Str, planned: Plan) -> Office {
  other = Office {
    ..self,
    id: @dora.send(Server.arranging.open(name, planned.date, planned.start)),
  }

  other.revise(it => it = planned)
  other.send()
  other
}

pub fn Office.send(self) { @dora.send(Server.arranging.send(@seen())) }

pub fn Office.release(self) { @dora.send(Server.arranging.release(@seen())) }

pub fn Office.cancel(self) { @dora.send(Server.arranging.cancel(@seen())) }

// Takes a draft all the way to its release.
pub fn Office.agree(self) {
  @send()
  @everyone_accepts()
  @release()
}

// Those who have yet to answer, with the times that they're shown.
pub fn Office.asked(self) -> List<Text> {
  @providers.filter(it => request_of(it).standing is :waiting).map(provider => {
    span = request_of(provider).question.terms.span
    "{provider.send(Server.account.me()).contact.name} {clock(span.begins)}-{clock(span.ends)}"
  })
}

fn clock(minute: Int) -> Text { "{minute / 60}:{(minute % 60).zero_pad(2)}" }

// Each provider accepts their earliest request, with its own Accept.
pub fn Office.everyone_accepts(self) {
  for provider in @providers { accept(provider) }
}

// The relative has joined, and is signed in.
pub fn Office.add_relative(self, name: Str) -> TestClient {
  (relative, _) = invited(name)
  @add_by_address(name)
  relative
}

// If they have no account, this only invites them.
pub fn Office.add_by_address(self, name: Str) {
  @dora.send(Server.family.add(@id, Contact { name }, "{name}@example.com"))
}

// Returns the id of a provider who has yet to join.
pub fn Office.invite_provider(self, name: Str) -> Text {
  @dora.send(Server.people.invite(Contact { name }, "{name}@example.com", :provider))
  id_of(@dora, name)
}

// The provider's earliest request for this funeral, as they see it.
pub fn Office.seen_by(self, provider: TestClient) -> Seen<Question> {
  own = provider.send(Server.requests.mine()).first_where(it => it.question.funeral_id == @id)
  Seen.of(own?.question else panic("they haven't been asked"))
}

pub fn Office.overview(self) -> Overview { @dora.send(Server.funerals.one(@id)) }

pub fn Office.seen(self) -> Seen<Version> { Seen.of(Version { id: @id, plan: @overview().plan }) }

pub fn Office.revise(self, change: fn(edit Plan)) { _ = @dora.send(@revising(change)) }

pub fn Office.revising(self, change: fn(edit Plan)) -> ExportCall<Plan> {
  saved = @overview().plan
  var revised = copy saved
  change(edit revised)
  Server.arranging.revise(@id, Edit.of(saved, revised))
}
