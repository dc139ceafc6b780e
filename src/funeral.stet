// All that's saved about one funeral.
import ../share/contact { Name }
import ../share/plan { Note }
import ./arrangement { Arrangement }

// `message` is shown to the family with the schedule.
pub data Details { name: Name, message: Note = "" }

pub data Funeral {
  details: Details,
  director_id: Text,
  day: Arrangement,
  family_ids: List<Text> = [],
}
