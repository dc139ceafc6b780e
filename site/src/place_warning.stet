// Warns a director of parts that begin together at different places. It may be meant, so this only
// says so.
import editing { Draft }
import locale
import unicode
import ../../share/plan { Plan }
import ../../src/funerals { Overview }
import ./plan_draft { title_of }

// `place` is as its provider is asked to accept it.
pub data Placed { title: Text, place: Text }

pub view PlaceWarnings(apart: List<List<Placed>>) {
  for i, together in apart key i {
    named = locale.list(together.map(it => "“{it.title}” at {it.place}"))
    <p class="alert warning place-warning screen-only">
      "These begin together at different places: {named}. Check that this is meant."
    </p>
  }
}

// The groups of parts to warn of. `shown` is the plan as her screen has it, which may be unsaved
// and unfinished.
pub fn parts_apart(overview: Overview, shown: Draft<Plan>) -> List<List<Placed>> {
  is_past = overview.is_over and shown.date.value() == overview.plan.date
  if is_past or overview.status is :canceled { return [] }
  beginning_together(shown).filter(together => Set.of(together.map(it => it.place)).size > 1)
}

// It leaves out a part whose place she has yet to enter.
fn beginning_together(shown: Draft<Plan>) -> List<List<Placed>> {
  var groups = List<List<Placed>>()
  for i, part in shown.parts {
    if groups.is_empty() or part.timing.is_alongside.value() != true { groups.push([]) }
    place = part.place.value() else continue
    groups[groups.size - 1].push(Placed { title: title_of(part, i), place: unicode.trim(place) })
  }

  groups
}
