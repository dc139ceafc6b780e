// The "Accept all" button. A press names each request that it counted, and is stopped once if the
// provider may not have read one of them as it now is. There are two ways that it's stopped:
// - `deciding_on` stops it on the page, if someone else changed what the button counts while that
//   was showing.
// - That misses a change that came before the button did, or along with the provider's own answer.
//   So a press names each request as its card first showed it, which the server refuses if it has
//   changed since.
import calls
import widgets/toasts
import ../../src/arrangement { Question }
import ../../src/requests { OwnRequest }
import ./request_card { key_of }

pub view AcceptAll(mine: List<OwnRequest>) {
  live counted = mine.filter(request => request.is_in_accept_all)
  live cards = card_memory(mine)
  live decision = calls.deciding_on(@counted.map(request => @cards.as_first_shown(request)))

  fn accept() {
    count = await Server.requests.accept_all(@decision.seen) catch e {
      // They've been asked to look again, so their next press is for these as they now are.
      if e.kind is :invalid { @cards.start_afresh(@counted) }
      fail e
    }

    toasts.show("Thank you. {count} requests were accepted.", kind: :success)
  }

  if @counted.size >= 2 {
    <button class="primary accept-all" on.click={await accept()}>
      "Accept all ({@counted.size})"
    </button>
  }
}

// Remembers each request as it was when its card first had an Accept, for as long as the card has
// any button. That's how long the card's own Accept notices changes for.
helper card_memory(mine: List<OwnRequest>) {
  var first_shown = Map<Text, Question>()  // by `key_of`

  task remember {
    restart on mine

    var kept = Map<Text, Question>()
    for request in mine {
      if not request.phase.has_buttons { continue }
      if @first_shown.get(key_of(request)) is some(earlier) {
        kept[key_of(request)] = earlier
      } else if request.phase.has_accept {
        kept[key_of(request)] = request.question
      }
    }

    @first_shown = kept
  }

  pub fn as_first_shown(request: OwnRequest) -> Question {
    @first_shown.get(key_of(request)) else request.question
  }

  pub fn start_afresh(requests: List<OwnRequest>) {
    for request in requests { _ = @first_shown.swap_remove(key_of(request)) }
    remember.restart()
  }
}
