// Every change to a funeral is saved here, with all that follows from it.
import calls { Seen }
import server/backend { ServerZone, Tx }
import server/private_rows { Private }
import ./arrangement { Question }
import ./consent
import ./funeral { Funeral }
import ./history { Entry }
import ./notice_mail
import ./notices
import ./state { State }

// The requests that the caller was looking at, if a change answers any.
pub type Answered = nothing | one(Seen<Question>) | several(Seen<List<Question>>)

spec fn Answered.has(self, holds: fn(Question) -> Bool) -> Bool {
  match self {
    :nothing => false
    :one(seen) => holds(seen.value)
    :several(seen) => any question in seen.value { holds(question) }
  }
}

// A change that may undo an acceptance needs `zone`, which gives the funeral home's clock.
pub fn save_funeral(
  edit db: State,
  edit tx: Tx,
  id: Str,
  before: Funeral,
  after: Funeral,
  answered: Answered = :nothing,
  zone: ServerZone? = none,
) {
  proved require db.funeral(id) == before

  // `State.rules` can't see which request was answered, so each caller has to prove it here.
  proved require every request in after.day.requests {
    request.answer is :waiting or before.day.requests.has(request) or answered.has(question => {
      question.funeral_id == id
        and question.terms == request.terms
        and question.round == request.round
        and consent.is_current(before.day, question)
    })
  }

  // Once a part has begun, its acceptance can't be undone. `State.rules` can't see the zone either.
  proved require every request in after.day.requests {
    request.answer is :accepted
      or before.day.requests.has(request)
      or not consent.has_accepted(before.day, request.terms)
      or (zone is some(home) and not consent.has_begun(request.terms, home.to_local(tx.now)))
  }

  claim db.funeral(id) == after and db.funerals.differs_only_at(old db.funerals, id)

  db.funerals.put(id, Private(id, after))
  for event in history.events_between(before.day, after.day) {
    entry = Entry { at: tx.now, user_id: tx.user_id, event }
    db.entries.insert((id, tx.new_id()), Private(id, entry))
  }

  for (user_id, notice) in notices.between(tx.members, before, after) {
    notice_mail.queue(edit tx, user_id, id, notice)
  }
}
