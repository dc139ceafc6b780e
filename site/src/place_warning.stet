// Warns a director of parts that begin together at different places. It may be meant, so this only
// says so.
import editing { Draft }
import locale
import unicode
import ../../share/plan { Plan }
import ../../src/funerals { Overview }
import ./plan_draft { title_of }

// `shown` is the plan as her screen has it, which may be unsaved and unfinished.
pub view PlaceWarnings(overview: Overview, shown: Draft<Plan>) {
  is_past = overview.is_over and shown.date.value() == overview.plan.date

  if is_past or overview.status is :canceled { return }
  for i, together in beginning_together(shown) key i {
    if Set.of(together.map(it => it.place)).size > 1 {
      named = locale.list(together.map(it => "“{it.title}” at {it.place}"))
      <p class="alert warning place-warning screen-only">
        "These begin together at different places: {named}. Check that this is meant."
      </p>
    }
  }
}

// `place` is as its provider is asked to accept it.
data Placed { title: Text, place: Text }

// It leaves out a part whose place she has yet to enter.
fn beginning_together(shown: Draft<Plan>) -> List<List<Placed>> {
  var groups = List<List<Placed>>()
  for i, part in shown.parts {
    if groups.is_empty() or part.timing.is_alongside.value() != true { groups.push([]) }
    place = part.place.value() else continue
    groups[groups.size - 1].push(Placed { title: title_of(part, i), place: unicode.trim(place) })
  }

  groups
}
