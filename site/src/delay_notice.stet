// Tells a director that her edits would move a part that has begun, and offers to leave it there.
import ../../share/timetable
import ../../src/funerals { Booking, Overview }
import ./plan_draft { DaySoFar }
import ./retiming { Retiming }
import ./wording { clock_time }

pub view DelayNotice(overview: Overview, day: DaySoFar, on.retime: Retiming) {
  first = moved_under_way(overview, day) else return
  begins = timetable.start_of([first.span]) else panic("a saved day begins on its own date")

  <div class="alert warning">
    <div class="stack">
      <span>"“{first.part.title}” has begun, and this would move it."</span>
      <button type="button" on.click={on.retime(:fix(first.part.id, begins))}>
        "Fix it at {clock_time(first.span.begins)}"
      </button>
    </div>
  </div>
}

// The saved day's first part, if it's accepted and has begun, and her edits keep its date but give
// it another beginning.
fn moved_under_way(overview: Overview, day: DaySoFar) -> Booking? {
  first = try overview.bookings.first()
  if not first.is_binding or overview.status is :canceled or day.date != overview.plan.date {
    return none
  }

  edited = try day.spans.get(try day.ids.find(first.part.id))
  if edited.begins == first.span.begins { none } else { first }
}
