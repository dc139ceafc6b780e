// A provider's requests, with those that need an answer first.
import ../../src/phase { Pile }
import ../../src/requests { OwnRequest }
import ./accept_all { AcceptAll }
import ./layout { Shell }
import ./request_card { RequestCard, key_of }

table heading_of(pile: Pile) -> Str {
  :to_answer  => "Needs your answer"
  :called_off => "Called off"
  :answered   => "Answered"
  :past       => "Past"
}

view RequestsScreen() at "/requests" in Shell {
  live mine = await Server.requests.mine()
  live past = @mine.filter(request => request.phase.pile is :past).reversed()
  live to_come =
    @mine.filter(request => request.phase.pile is not :past).sorted_by(it => Int(it.phase.pile))
  var shows_past = false

  <title>"Your requests"</title>
  <main class="flow requests">
    <hgroup>
      <h1>"Your requests"</h1>
      <p>"A family can announce their day only once every provider has accepted."</p>
    </hgroup>
    if not @mine.any(request => request.phase is :unanswered) {
      <p class="empty">"Nothing needs your answer. You'll get an email when something does."</p>
    }
    <AcceptAll mine={@mine}/>
    <Cards shown={@to_come} mine={@mine}/>
    if @shows_past {
      <Cards shown={@past} mine={[]}/>
    } else if not @past.is_empty() {
      <p><button on.click={@shows_past = true}>"Show past requests"</button></p>
    }
  </main>
}

// All the piles are in one loop, so that a card which moves to another is still the same view. It
// then keeps what was typed in it, and notices that its request has changed.
view Cards(shown: List<OwnRequest>, mine: List<OwnRequest>) {
  if shown.is_empty() { return }
  <section class="stack">
    for i, request in shown key key_of(request) {
      pile = request.phase.pile
      if i == 0 or shown[i - 1].phase.pile != pile { <h2>{heading_of(pile)}</h2> }
      <RequestCard request={request} clash={clash_of(request, mine)}/>
    }
  </section>
}

// This never stops a card's own Accept, since a firm may well have two hearses.
fn clash_of(request: OwnRequest, mine: [OwnRequest]) -> OwnRequest? {
  if request.phase.is_off { return none }
  accepted = mine.first_where(it => it.standing is :accepted | :confirmed and overlaps(request, it))
  if accepted is not none or request.phase is not :unanswered or request.is_in_accept_all {
    return accepted
  }

  mine.first_where(it => it.standing is :waiting and overlaps(request, it))
}

fn overlaps(request: OwnRequest, other: OwnRequest) -> Bool {
  (terms, other_terms) = (request.question.terms, other.question.terms)
  other.question.funeral_id != request.question.funeral_id
    and other_terms.date == terms.date
    and other_terms.span.overlaps(terms.span)
}
