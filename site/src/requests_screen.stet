// A provider's requests, with those that need an answer first.
import ../../src/requests { OwnRequest }
import ./layout { Shell }
import ./request_card { RequestCard }

table Pile   | heading: Str {
  to_answer  | "Needs your answer"
  called_off | "Called off"
  answered   | "Answered"
  past       | "Past"
}

fn pile_of(request: OwnRequest) -> Pile {
  if request.is_over { return :past }
  match request.standing {
    :waiting => :to_answer
    :dropped | :canceled => :called_off
    :accepted | :confirmed | :declined(_) => :answered
  }
}

view RequestsScreen() at "/requests" in Shell {
  live mine = await Server.requests.mine()
  live past = @mine.filter(request => request.is_over).reversed()
  live to_come = @mine.filter(request => not request.is_over).sorted_by(it => Int(pile_of(it)))
  var shows_past = false

  <title>"Your requests"</title>
  <main class="flow requests">
    <hgroup>
      <h1>"Your requests"</h1>
      <p>"A family can announce their day only once every provider has accepted."</p>
    </hgroup>
    if not @mine.any(request => pile_of(request) is :to_answer) {
      <p class="empty">"Nothing needs your answer. You'll get an email when something does."</p>
    }
    <Cards shown={@to_come} mine={@mine}/>
    if @shows_past {
      <Cards shown={@past} mine={[]}/>
    } else if not @past.is_empty() {
      <p><button on.click={@shows_past = true}>"Show past requests"</button></p>
    }
  </main>
}

// All the piles are in one loop, so that a card which moves to another is still the same view. It
// then keeps what was typed in it, and notices that its request has changed.
view Cards(shown: List<OwnRequest>, mine: List<OwnRequest>) {
  if shown.is_empty() { return }
  <section class="stack">
    for i, request in shown key "{request.question.funeral_id} {request.question.terms.part_id}" {
      pile = pile_of(request)
      if i == 0 or pile_of(shown[i - 1]) != pile { <h2>{pile.heading}</h2> }
      <RequestCard request={request} clash={mine.first_where(other => clashes(request, other))}/>
    }
  </section>
}

// This only leads to a warning, since a firm may well have two hearses.
fn clashes(request: OwnRequest, other: OwnRequest) -> Bool {
  (terms, other_terms) = (request.question.terms, other.question.terms)
  request.standing is not :dropped | :canceled
    and other.standing is :accepted | :confirmed
    and other.question.funeral_id != request.question.funeral_id
    and other_terms.date == terms.date
    and other_terms.span.overlaps(terms.span)
}
