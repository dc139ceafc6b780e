// How times, kinds and statuses are shown, on every screen.
import icons { Icon }
import locale
import time
import ../../share/contact { Contact }
import ../../share/plan { Kind, Terms }
import ../../share/timetable { Span }
import ../../src/arrangement { Offer }
import ../../src/funerals { Booking, Status }

pub fn clock_time(minute: Int) -> Text {
  locale.time(time.TimeOfDay.from_ms_since_midnight(minute * 60_000))
}

pub fn span_text(span: Span) -> Text { "{clock_time(span.begins)} – {clock_time(span.ends)}" }

pub fn terms_text(terms: Terms) -> Text {
  "{locale.date(terms.date)}, {span_text(terms.span)}, at {terms.place}"
}

pub fn offer_text(offer: Offer) -> Text {
  "{locale.date(offer.date, :short_weekday)}, {locale.date(offer.date)}, at {locale.time(offer.begins)}"
}

// Tells a director which of these providers won't be mailed, or is none if they all will.
pub fn phone_reminder(bookings: [Booking]) -> Text? {
  disabled = bookings.filter(it => it.provider_account.is_disabled)
  if disabled.is_empty() { return none }
  contacts = Map.of(disabled, it => (Text(it.part.provider_id), copy it.provider)).values()
  names =
    contacts.map(it => if it.phone.is_blank() { Text(it.name) } else { "{it.name} ({it.phone})" })
  "Phone {locale.list(names)} to tell them, since a disabled provider gets no mail."
}

pub view KindIcon(kind: Kind) {
  <Icon
    name={match kind {
      :cars => icons.car
      :venue => icons.landmark
      :officiant => icons.book_open
      :burial => icons.tree_deciduous
      :reception => icons.coffee
      :other => icons.flower
    }}
  />
}

pub table status_text(status: Status) -> Str {
  :draft    => "Draft"
  :declined => "Provider declined"
  :waiting  => "Awaiting answers"
  :on_hold  => "On hold"
  :ready    => "Ready to release"
  :released => "Released"
  :canceled => "Canceled"
}

pub view StatusBadge(status: Status) {
  <span
    class="badge"
    class.danger={status is :declined}
    class.warning={status is :waiting | :on_hold}
    class.primary={status is :ready}
    class.success={status is :released}
  >
    {status_text(status)}
  </span>
}

pub view FixedBadge() {
  <span class="badge fixed"><Icon name={icons.pin}/>"Fixed"</span>
}

pub view NotJoined(advice: Str = "Their invitation can be sent again under People.") {
  <div>
    <span class="badge warning">"Hasn't joined"</span><small class="muted">" {advice}"</small>
  </div>
}

pub view NameAndPhone(contact: Contact) {
  {contact.name}
  if not contact.phone.is_blank() {
    " · " <a class="phone" href="tel:{contact.phone}">{contact.phone}</a>
  }
}
