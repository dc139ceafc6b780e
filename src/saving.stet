// Every change to a funeral is saved here, with all that follows from it.
import server/backend { Tx }
import server/private_rows { Private }
import ./funeral { Funeral }
import ./history { Entry }
import ./notice_mail
import ./notices
import ./state { State }

pub fn save_funeral(edit db: State, edit tx: Tx, id: Str, before: Funeral, after: Funeral) {
  db.funerals.put(id, Private(id, after))
  for event in history.events_between(before.day, after.day) {
    entry = Entry { at: tx.now, user_id: tx.user_id, event }
    db.entries.insert((id, tx.new_id()), Private(id, entry))
  }

  for (user_id, notice) in notices.between(before, after) {
    notice_mail.queue(edit tx, user_id, id, notice)
  }
}
