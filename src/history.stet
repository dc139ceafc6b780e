// What has happened to a funeral. Events are worked out from each change, so none is forgotten.
import ../share/plan { Terms }
import ./arrangement { Arrangement, Offer, Request }

// A part goes by the title that it had then.
pub type Event =
  | sent
  | revised(asked_again: List<Text>)
  | accepted(title: Text, terms: Terms)
  | declined(title: Text, reason: Text)
  | released
  | taken_back
  | canceled
  | offered(title: Text, reason: Text, offer: Offer)
  | offer_withdrawn(title: Text, reason: Text)

pub data Entry { at: Moment, user_id: Text, event: Event }

pub fn events_between(before: Arrangement, after: Arrangement) -> List<Event> {
  var events = List<Event>()
  if before.stage is not :draft and before.plan != after.plan {
    events.push(:revised(titles_asked_since(before.round, after)))
  }

  for i, request in after.requests {
    if before.requests.has(request) { continue }
    match request.answer {
      :waiting => {}
      :accepted => events.push(:accepted(after.plan.parts[i].title, request.terms))
      :declined(reason) =>
        events.push(decline_of(before, request, after.plan.parts[i].title, reason))
    }
  }

  match (before.stage, after.stage) {
    (:draft, :asking) => events.push(:sent)
    (:asking, :released) => events.push(:released)
    (:released, :asking) => events.push(:taken_back)
    (:asking | :released, :canceled) => events.push(:canceled)
    else => {}
  }

  events
}

fn decline_of(before: Arrangement, request: Request, title: Str, reason: Str) -> Event {
  if request.offer is some(offer) { return :offered(title, reason, offer) }
  had_offer = before.requests.any(it => it.terms == request.terms and it.offer is not none)
  if had_offer { :offer_withdrawn(title, reason) } else { :declined(title, reason) }
}

fn titles_asked_since(round: Int, day: Arrangement) -> List<Text> {
  var titles = List<Text>()
  for i, request in day.requests {
    if request.round > round { titles.push(day.plan.parts[i].title) }
  }

  titles
}
