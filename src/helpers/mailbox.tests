// The mail that a step sends.
import server/scenarios { checkpoint, last_as_reply, wait }
import ../notices { Notice }

// Lists everyone who is mailed because of `act`, in alphabetical order, with the first sentence
// that they read. It fails if anyone is mailed twice.
pub fn mail_after<E>(act: fn() fails E) -> List<Text> {
  wait(10s)
  since = checkpoint()
  act()
  wait(10s)
  mails = since.outgoing_calls("MAIL")
  expect Set.of(mails.map(mail => mail.header("to"))).size == mails.size
  mails
    .map(mail => "{mail.header("to").cut('@').0}: {last_as_reply([copy mail]).body.cut('.').0}")
    .sorted()
}

// A line of that list.
pub fn to(name: Str, notice: Notice) -> Text { "{name}: {notice.subject}" }
