// What a director does to a funeral.
import calls { Edit, Seen }
import time
import server/backend { ServerZone, Staff, Tx }
import server/private_rows { Private }
import ../share/contact { Name }
import ../share/plan { Plan, Terms }
import ./access
import ./arrangement { Arrangement }
import ./consent
import ./funeral { Details, Funeral }
import ./notice_mail
import ./saving { save_funeral }
import ./state { State }
import ./today

// What a director was looking at when she decided something. If a colleague has changed the plan
// since, her decision is refused.
pub data Version { id: Text, plan: Plan }

export mutation open(
  staff: Staff,
  edit db: State,
  edit tx: Tx,
  zone: ServerZone,
  name: Name,
  date: time.Date,
  start: time.TimeOfDay,
) -> Text {
  day = Arrangement { plan: Plan { date, start } }
  check_plan(day.plan, today.date_in(zone, tx.now))
  id = tx.new_id()
  opened = Funeral { details: Details { name }, director_id: staff.id, day }
  db.funerals.insert(id, Private(id, opened))
  id
}

export mutation set_details(
  staff: Staff,
  edit db: State,
  edit tx: Tx,
  id: Text,
  change: Edit<Details>,
) -> Details {
  saved = access.any_funeral(db, staff, id)
  var changed = copy saved
  changed.details = change.over(saved.details)
  save_funeral(edit db, edit tx, id, saved, changed)
  changed.details
}

// From then on, she's the one whom the providers and the family are told to contact.
export mutation take_over(staff: Staff, edit db: State, edit tx: Tx, id: Text) {
  saved = access.any_funeral(db, staff, id)
  save_funeral(edit db, edit tx, id, saved, Funeral { ..saved, director_id: staff.id })
}

// The whole plan is saved at once, so that nobody is asked about a step along the way.
export mutation revise(
  staff: Staff,
  edit db: State,
  edit tx: Tx,
  zone: ServerZone,
  id: Text,
  change: Edit<Plan>,
) -> Plan {
  saved = access.any_funeral(db, staff, id)
  revised = to_save(change.over(saved.day.plan), saved.day.plan)
  check_plan(revised, today.date_in(zone, tx.now))
  check_providers(tx, revised)
  var changed = copy saved
  changed.revise(revised, tx.now)
  save_funeral(edit db, edit tx, id, saved, changed)
  revised
}

// The plan as she entered it, with its real start, and the old id of a part that's entered again.
fn to_save(entered: Plan, saved: Plan) -> Plan {
  claim if consent.swaps_no_part_for_its_like(saved, result) returns holds { holds }

  revised = entered.with_real_start().with_ids_from(saved)
  prove if revised.terms() returns now {
    every i in 0..now.size {
      every j in 0..saved.parts.size {
        (any part in saved.parts { part.id == revised.parts[i].id })
          or (any part in revised.parts { part.id == saved.parts[j].id })
          or revised.parts[i].kind != saved.parts[j].kind
          or now[i] != Terms { ..saved.terms()[j], part_id: now[i].part_id }
      }
    }
  }

  revised
}

export mutation send(
  staff: Staff,
  edit db: State,
  edit tx: Tx,
  zone: ServerZone,
  seen: Seen<Version>,
) {
  saved = as_seen(db, staff, seen)
  saved.check_not_over(today.date_in(zone, tx.now))
  check_providers(tx, saved.day.plan)
  var changed = copy saved
  changed.day.send(tx.now)
  save_funeral(edit db, edit tx, seen.value.id, saved, changed)
}

export mutation remind(staff: Staff, edit db: State, edit tx: Tx, zone: ServerZone, id: Text) {
  saved = access.any_funeral(db, staff, id)
  saved.check_not_over(today.date_in(zone, tx.now))
  waiting_ids = saved.day.waiting_ids()
  if waiting_ids.is_empty() { fail calls.invalid("There's nobody left to remind.") }
  if saved.reminded_at is some(last) and tx.now < last + 1h {
    fail calls.invalid("A reminder was sent less than an hour ago. Try phoning instead.")
  }

  for user_id in waiting_ids { notice_mail.queue(edit tx, user_id, id, :reminded) }
  save_funeral(edit db, edit tx, id, saved, Funeral { ..saved, reminded_at: tx.now })
}

export mutation release(
  staff: Staff,
  edit db: State,
  edit tx: Tx,
  zone: ServerZone,
  seen: Seen<Version>,
) {
  saved = as_seen(db, staff, seen)
  saved.check_not_over(today.date_in(zone, tx.now))
  if saved.day.stage is :draft | :asking { check_nobody_missing(tx, saved.day.plan) }
  var changed = copy saved
  changed.day.release()
  save_funeral(edit db, edit tx, seen.value.id, saved, changed)
}

export mutation cancel(
  staff: Staff,
  edit db: State,
  edit tx: Tx,
  zone: ServerZone,
  seen: Seen<Version>,
) {
  saved = as_seen(db, staff, seen)
  saved.check_not_over(today.date_in(zone, tx.now))
  var changed = copy saved
  changed.day.cancel()
  save_funeral(edit db, edit tx, seen.value.id, saved, changed)
}

export mutation delete(staff: Staff, edit db: State, seen: Seen<Version>) {
  if as_seen(db, staff, seen).day.stage is not :draft {
    fail calls.invalid("Its providers have been asked, so this funeral can only be canceled.")
  }

  db.funerals.remove(seen.value.id)
}

fn as_seen(db: State, staff: Staff, seen: Seen<Version>) -> Funeral {
  id = seen.value.id
  saved = access.any_funeral(db, staff, id)
  seen.check_unchanged(Version { id, plan: saved.day.plan })
  saved
}

fn check_plan(proposed: Plan, date_today: time.Date) {
  claim if succeeds and proposed.terms() returns _ { consent.keeps_to_its_times(proposed) }

  if proposed.problem(date_today) is some(problem) { fail calls.invalid(problem) }
}

fn check_providers(tx: Tx, proposed: Plan) {
  for part in proposed.parts {
    if not access.can_be_asked(tx.members.get(part.provider_id)) {
      fail calls.invalid("The provider of “{part.title}” can't be asked. Choose another.")
    }
  }
}

fn check_nobody_missing(tx: Tx, planned: Plan) {
  unprovided = access.parts_without_provider(tx.members, planned)
  if unprovided.is_empty() { return }
  titles = unprovided.map(part => "“{part.title}”").join(", ")
  fail calls.invalid("The schedule can't be released while a provider is needed for {titles}.")
}
