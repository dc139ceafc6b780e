// One funeral as its director sees it: what to do next, and each provider's answer.
import editing { Draft }
import icons { Icon }
import locale
import widgets/relative_time { RelativeTime }
import ../../share/timetable
import ../../src/funerals { Booking, Overview }
import ./family_panel { FamilyPanel }
import ./funeral_menu { FuneralMenu }
import ./history_panel { HistoryPanel }
import ./layout { Shell }
import ./next_step { NextStep }
import ./place_warning { PlaceWarnings, parts_apart }
import ./wording {
  FixedBadge, KindIcon, NameAndPhone, NotJoined, StatusBadge, clock_time, offer_text,
}

view FuneralScreen(id: Text) at "/funerals/{id}" in Shell {
  live overview = await Server.funerals.one(id)
  live history = await Server.funerals.recent_history(id)

  <title>{@overview.details.name}</title>
  <main class="flow">
    <header>
      <hgroup>
        <h1>{@overview.details.name}</h1>
        <p>
          "{locale.date(@overview.plan.date, :full)} · Arranged by {@overview.director} "
          <StatusBadge status={@overview.status}/>
        </p>
      </hgroup>
      if @overview.status is not :canceled {
        <a class="button screen-only" href="/funerals/{id}/plan">
          <Icon name={icons.pencil}/>"Change the plan"
        </a>
      }
      <FuneralMenu overview={@overview}/>
    </header>
    if @overview.needs_director {
      <p class="alert warning screen-only">
        "This funeral needs a director. {@overview.director} can no longer look after it, so take it over from the menu above."
      </p>
    }
    <NextStep overview={@overview}/>
    <PlaceWarnings apart={parts_apart(@overview, Draft.of(@overview.plan))}/>
    <div class="panels">
      <section class="stack">
        <h2>"The day"</h2>
        <Bookings overview={@overview}/>
        if not @overview.details.message.is_blank() {
          <p class="note muted">"For the family: {@overview.details.message}"</p>
        }
      </section>
      <aside>
        <FamilyPanel overview={@overview}/>
        <HistoryPanel lines={@history}/>
      </aside>
    </div>
  </main>
}

view Bookings(overview: Overview) {
  spans = overview.bookings.map(booking => booking.span)

  if overview.bookings.is_empty() { <p class="empty">"The day has no parts yet."</p> }
  <ol class="bookings">
    for i, booking in overview.bookings key booking.part.id {
      timing = booking.part.timing
      <li>
        if i > 0 and not timing.is_alongside and timing.travel > 0 {
          <p class="travel muted"><Icon name={icons.route}/>"{timing.travel} min travel"</p>
        }
        spare = timetable.minutes_to_spare(timing, spans, i)
        if spare > 0 {
          <p class="spare muted"><Icon name={icons.hourglass}/>"{spare} min to spare"</p>
        }
        <BookingCard
          funeral_id={overview.id}
          booking={booking}
          is_canceled={overview.status is :canceled}
        />
      </li>
    }
  </ol>
}

view BookingCard(funeral_id: Text, booking: Booking, is_canceled: Bool) {
  <div class="booking">
    <p class="when">
      <strong>{clock_time(booking.span.begins)}</strong>
      <small class="muted">" to {clock_time(booking.span.ends)}"</small>
      if booking.part.timing.fixed_at is not none { " " <FixedBadge/> }
    </p>
    <div class="what">
      <h3><KindIcon kind={booking.part.kind}/>{booking.part.title}</h3>
      <p class="place">{booking.part.place}</p>
      <p class="provider muted"><NameAndPhone contact={booking.provider}/></p>
      if booking.provider_account.is_invited { <NotJoined/> }
      if booking.needs_provider {
        <p>
          <span class="badge danger">"Needs a provider"</span>
          <small class="muted">
            match booking.provider_account {
              :disabled | :invited_and_disabled => " Their account is disabled."
              :withdrawn => " Their invitation was withdrawn."
              :active | :invited => {}
            }
          </small>
        </p>
      }
      if not booking.part.instructions.is_blank() {
        <p class="note muted">{booking.part.instructions}</p>
      }
      if booking.answer is some(:declined(reason)) and not reason.is_blank() {
        <p class="note danger">"“{reason}”"</p>
      }
      if booking.offer is some(offer) {
        <div class="row">
          <p class="offer">"Offers {offer_text(offer)}"</p>
          <a
            class="button small screen-only"
            href="/funerals/{funeral_id}/plan?offer_for={booking.part.id}"
          >
            "Use this time"
          </a>
        </div>
      }
    </div>
    if not is_canceled { <div class="answer"><AnswerBadge booking={booking}/></div> }
  </div>
}

view AnswerBadge(booking: Booking) {
  match booking.answer {
    none => <span class="badge">"Not asked yet"</span>
    some(:accepted) => <span class="badge success">"Accepted"</span>
    some(:declined(_)) => <span class="badge danger">"Declined"</span>
    some(:waiting) => <span class="badge warning">"Yet to answer"</span>
  }
  if booking.answer is some(:waiting) and booking.asked_at is some(asked_at) {
    <small class="muted">"Asked " <RelativeTime at={asked_at} is_past={true}/></small>
  }
}
