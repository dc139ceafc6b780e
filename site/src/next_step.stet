// Tells a director where a funeral stands, and offers the one thing that moves it on.
import calls
import locale
import widgets/toasts
import ../../src/arranging { Version }
import ../../src/funerals { Booking, Overview }
import ./wording { phone_reminder }

pub view NextStep(overview: Overview) {
  <div class="next-step screen-only step-{overview.status.name}">
    <div role="status">
      <h2>{headline(overview)}</h2>
      <p class="muted">{advice(overview)}</p>
    </div>
    if not overview.is_over { <StepButton overview={overview}/> }
  </div>
}

fn headline(overview: Overview) -> Text {
  accepted = overview.bookings.count(booking => booking.answer is some(:accepted))
  match overview.status {
    :canceled => "This funeral is canceled"
    _ if overview.is_over => "This day has passed"
    :draft => "Nobody has been asked yet"
    :declined => "A provider has declined"
    :waiting => "{accepted} of {overview.bookings.size} accepted"
    :on_hold => "A part needs a provider"
    :ready => "Every provider has accepted"
    :released => "The schedule is released"
  }
}

fn advice(overview: Overview) -> Text {
  waiting = if overview.waiting_for.is_empty() {
    ""
  } else {
    "Yet to answer: {locale.list(overview.waiting_for)}."
  }

  offered = who_has_offered(overview.bookings)
  match overview.status {
    :canceled if not overview.is_over and phone_reminder(overview.bookings) is some(reminder) =>
      reminder
    :canceled => "Its providers and its family can see that."
    _ if overview.is_over => "{offered}If the funeral was postponed, give the plan a new date."
    :draft => "Providers see nothing until you've planned the day and sent the requests."
    :declined if not offered.is_empty() =>
      "{offered}Use an offer below, try another time or place, or choose someone else. {waiting}"
    :declined => "Offer them another time or place, or choose someone else. {waiting}"
    :waiting => waiting
    :on_hold => "Choose someone else for it, or enable its provider under People."
    :ready => "The family will see the times once you release them."
    :released if overview.family.is_empty() => "Add a family member, so that they can see it."
    :released if not overview.family.any(it => it.account is :active) =>
      "Nobody in the family can see the schedule yet, since none of them can sign in."
    :released => "The family can announce it. Changing a time or a place will take it back."
  }
}

// A sentence to go before the advice, which is empty unless an offer stands.
fn who_has_offered(bookings: [Booking]) -> Text {
  offering = bookings.filter(it => it.offer is not none)
  names = Map.of(offering, it => (Text(it.part.provider_id), Text(it.provider.name))).values()
  match names.size {
    0 => ""
    1 => "{names[0]} has offered another time. "
    else => "{locale.list(names)} have each offered another time. "
  }
}

view StepButton(overview: Overview) {
  live decision = calls.deciding_on(Version { id: overview.id, plan: overview.plan })

  if overview.status is :draft and not overview.bookings.is_empty() {
    <button class="primary" on.click={await Server.arranging.send(@decision.seen)}>
      "Send the requests"
    </button>
  } else if overview.status is :ready {
    <button class="primary" on.click={await Server.arranging.release(@decision.seen)}>
      "Release the schedule"
    </button>
  } else if not overview.waiting_for.is_empty() {
    <button
      on.click={
        await Server.arranging.remind(overview.id)
        toasts.show("A reminder is on its way.", kind: :success)
      }
    >
      "Send a reminder"
    </button>
  }
}
