import time
import server/backend { Now, ServerZone }

// The date where the funeral home is, which the setting TZ chooses.
pub fn date_in(zone: ServerZone, now: Now) -> time.Date { zone.to_local(now).date }
