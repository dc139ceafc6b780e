// Warns a director of parts that begin together at different places. It may be meant, so this only
// says so.
import locale
import unicode
import ../../share/plan { Place }

// As much of a part as the warning needs. It has no `place` while she has yet to enter one.
pub data Whereabouts { title: Text, place: Place?, is_alongside: Bool }

pub view PlaceWarnings(parts: List<Whereabouts>) {
  for i, together in beginning_together(parts) key i {
    if Set.of(together.map(it => it.place)).size > 1 {
      named = locale.list(together.map(it => "“{it.title}” at {it.place}"))
      <p class="alert warning place-warning screen-only">
        "These begin together at different places: {named}. Check that this is meant."
      </p>
    }
  }
}

// `place` is as its provider is asked to accept it.
data Placed { title: Text, place: Text }

fn beginning_together(parts: [Whereabouts]) -> List<List<Placed>> {
  var groups = List<List<Placed>>()
  for part in parts {
    if groups.is_empty() or not part.is_alongside { groups.push([]) }
    place = part.place else continue
    groups[groups.size - 1].push(Placed { title: part.title, place: unicode.trim(place) })
  }

  groups
}
