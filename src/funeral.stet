// All that's saved about one funeral.
import calls
import time
import ../share/contact { Name }
import ../share/plan { Note }
import ./arrangement { Arrangement }

// `message` is shown to the family with the schedule.
pub data Details { name: Name, message: Note = "" }

pub data Funeral {
  details: Details,
  director_id: Text,
  day: Arrangement,
  family_ids: List<Text> = [],
}

pub fn Funeral.is_over(self, today: time.Date) -> Bool { @day.plan.date < today }

pub fn Funeral.check_not_over(self, today: time.Date) {
  if @is_over(today) {
    fail calls.invalid("The day of this funeral has already passed.")
  }
}
