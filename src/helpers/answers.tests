// What a provider sees and does. Unless it's told which, a helper goes by their earliest request.
import calls { ExportCall, Seen }
import server/scenarios { TestClient }
import ../../share/plan { Note, at, funeral_day }
import ../arrangement { Offer, Question }
import ../requests { OwnRequest }

pub fn request_of(provider: TestClient) -> OwnRequest {
  copy provider.send(Server.requests.mine())[0]
}

pub fn seen_by(provider: TestClient) -> Seen<Question> { Seen.of(request_of(provider).question) }

pub fn accept(provider: TestClient, seen: Seen<Question>? = none) {
  provider.send(Server.requests.accept(seen else seen_by(provider)))
}

pub fn decline(provider: TestClient, seen: Seen<Question>? = none, reason: Note = "") {
  provider.send(Server.requests.decline(seen else seen_by(provider), reason))
}

// A time on that day of March.
pub fn offer_of(day: Int, hour: Int, minute: Int = 0) -> Offer {
  Offer { date: funeral_day.with_day(day), begins: at(hour, minute) }
}

pub fn offering(provider: TestClient, offer: Offer?) -> ExportCall<()> {
  Server.requests.decline(seen_by(provider), "", offer: offer)
}

pub fn make_offer(provider: TestClient, offer: Offer?) { provider.send(offering(provider, offer)) }

// What the provider's "Accept all" counts.
pub fn counted_by(provider: TestClient) -> List<Question> {
  provider.send(Server.requests.mine())
    .filter(it => it.is_in_accept_all)
    .map(it => copy it.question)
}

pub fn accepting_all(provider: TestClient) -> ExportCall<Int> {
  Server.requests.accept_all(Seen.of(counted_by(provider)))
}

// How each of their requests stands, with the earliest first.
pub fn standings(provider: TestClient) -> List<Text> {
  provider.send(Server.requests.mine()).map(request => match request.standing {
    :waiting => "waiting"
    :accepted => "accepted"
    :confirmed => "confirmed"
    :declined(_) => "declined"
    :dropped => "dropped"
    :canceled => "canceled"
  })
}
