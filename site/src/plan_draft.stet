// A plan that's still being entered, and the times that follow from it so far.
import editing { Draft }
import time
import ../../share/plan { Kind, Part, Plan }
import ../../share/timetable { Span, Timing, minute_of }

// Give a view this and not the draft where you can, so that less is redrawn as she types.
// `timings`, `spans` and `titles` go only as far as the parts have times.
pub data DaySoFar {
  ids: List<Int>,
  date: time.Date?,
  start: time.TimeOfDay?,
  timings: List<Timing>,
  spans: List<Span>,
  titles: List<Text>,
  problem: Text?,
}

pub fn DaySoFar.of(draft: Draft<Plan>, saved_start: time.TimeOfDay) -> DaySoFar {
  timings = timings_so_far(draft)
  spans = timetable.spans(minute_of(draft.start.value() else saved_start), timings)
  titles = List.filled_by(spans.size, i => title_of(draft.parts[i], i))
  problem = timetable.misfit(timings, spans).map(it => it.explained(titles))
  DaySoFar {
    ids: draft.parts.filter_map(part => part.id.value()),
    date: draft.date.value(),
    start: if has_fixed_time(draft) { timetable.start_of(spans) } else { draft.start.value() },
    timings,
    spans,
    titles,
    problem,
  }
}

pub fn DaySoFar.minutes_to_spare(self, i: Int) -> Int {
  if i < @spans.size { timetable.minutes_to_spare(@timings[i], @spans, i) } else { 0 }
}

// The times stop at the first part whose timing isn't filled in. There are none until it's known
// when the day begins.
fn timings_so_far(draft: Draft<Plan>) -> List<Timing> {
  var timings = List<Timing>()
  for part in draft.parts { timings.push(part.timing.value() else break) }
  has_start = if has_fixed_time(draft) {
    timings.any(timing => timing.fixed_at is not none)
  } else {
    draft.start.value() is not none
  }

  if has_start { timings } else { [] }
}

pub fn has_fixed_time(draft: Draft<Plan>) -> Bool {
  draft.parts.any(part => part.timing.fixed_at.value() is not none)
}

pub fn title_of(part: Draft<Part>, i: Int) -> Text { part.title.value() else "Part {i + 1}" }

pub fn add_part(edit draft: Draft<Plan>, kind: Kind) {
  edit added = draft.parts.add()
  added.id.set(Random.below(1 << 50))
  added.kind.set(kind)
  if plan.Title.of(kind.usual_title) is some(title) { added.title.set(title) }
  added.timing.set(Timing { length: kind.usual_length })
  share_venue(edit draft)
}

// An officiant who is added straight after a venue nearly always takes the service there.
fn share_venue(edit draft: Draft<Plan>) {
  last = draft.parts.size - 1
  if last < 1
      or draft.parts[last].kind.value() != :officiant
      or draft.parts[last - 1].kind.value() != :venue {
    return
  }

  draft.parts[last].timing.is_alongside.set(true)
  if draft.parts[last - 1].place.value() is some(place) { draft.parts[last].place.set(place) }
}

pub fn move_part(edit draft: Draft<Plan>, from: Int, to: Int) {
  moved = draft.parts.remove(from)
  draft.parts.insert(to, moved)
}
