// What a director reads.
import server/backend { Staff }
import ./access
import ./state { State }

pub data Summary { key id: Text, name: Text }

export query list(staff: Staff, db: State) -> List<Summary> {
  access.all_funerals(db, staff).map((id, funeral) => Summary { id, name: funeral.details.name })
}
