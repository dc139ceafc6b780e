// The mail that a step sends.
import server/scenarios { checkpoint, last_as_reply, wait }
import ../notices { Notice }

// Lists who is mailed because of `act`, and the first sentence that they read.
pub fn mail_after<E>(act: fn() fails E) -> List<Text> {
  wait(10s)
  since = checkpoint()
  act()
  wait(10s)
  var sent = List<Text>()
  for name in [
    "cars", "church", "vicar", "sexton", "hall", "chapel", "admin", "dora", "dan", "fay",
  ] {
    mails = since.outgoing_calls("MAIL {name}@example.com")
    expect mails.size <= 1
    if mails.size == 1 { sent.push("{name}: {last_as_reply(mails).body.cut('.').0}") }
  }

  sent
}

pub fn to(name: Str, notice: Notice) -> Text { "{name}: {notice.subject}" }
