// The edits that may fix a time or free one, and what they do to the start of the day.
import editing { Draft }
import time
import ../../share/plan { Plan }
import ../../src/arrangement { Offer }
import ./plan_draft { has_fixed_time }

// It's `typed` if a part's own field has already made the edit.
pub type Retiming =
  | fix(part_id: Int, begins: time.TimeOfDay)
  | use_offer(part_id: Int, offer: Offer?)
  | remove(part_id: Int)
  | typed

// Remembers when the day begins through a gap or a mistake in the form, which leaves no `start`.
pub helper start_memory(start: time.TimeOfDay?, saved: time.TimeOfDay) {
  pub var last = saved

  task remember {
    restart on start

    if start is some(known) { @last = known }
  }
}

pub fn retime(edit draft: Draft<Plan>, change: Retiming, last_start: time.TimeOfDay) {
  match change {
    :fix(part_id, begins) => fix_time(edit draft, part_id, begins)
    :use_offer(part_id, offer) => if offer is some(it) { use_offer(edit draft, part_id, it) }
    :remove(part_id) => draft.parts.retain(part => part.id.value() != part_id)
    :typed => {}
  }

  // Once nothing is fixed, the day begins where it last did. Until then the draft's start is left
  // alone, so that two directors' changes don't clash over it. But a blank one would stop the form,
  // with no field to mend it in.
  if not has_fixed_time(draft) or draft.start.value() is none { draft.start.set(last_start) }
}

// If the part begins together with others, the first of them is fixed instead.
fn fix_time(edit draft: Draft<Plan>, part_id: Int, begins: time.TimeOfDay) {
  var first = draft.parts.find_where(part => part.id.value() == part_id) else return
  while first > 0 and draft.parts[first].timing.is_alongside.value() == true { first -= 1 }
  draft.parts[first].timing.is_alongside.set(false)
  draft.parts[first].timing.fixed_at.set(begins)
}

fn use_offer(edit draft: Draft<Plan>, part_id: Int, offer: Offer) {
  if not draft.parts.any(part => part.id.value() == part_id) { return }
  draft.date.set(offer.date)
  fix_time(edit draft, part_id, offer.begins)
}
