// What can be read from a plan that's still being entered.
import editing { Draft }
import ../../share/plan { Part }

pub fn title_of(part: Draft<Part>, i: Int) -> Text { part.title.value() else "Part {i + 1}" }
