// All that's saved about one funeral.
import calls
import time
import ../share/contact { Name }
import ../share/plan { Note, Part, Plan }
import ./arrangement { Arrangement, Request }

// `message` is shown to the family with the schedule.
pub data Details { name: Name, message: Note = "" }

pub data Funeral {
  details: Details,
  director_id: Text,
  day: Arrangement,
  dropped: List<Dropped> = [],
  family_ids: List<Text> = [],
}

// A request whose part was removed or given to someone else. It's kept so that its provider can see
// that they're no longer needed.
pub data Dropped { part: Part, request: Request }

pub fn Funeral.revise(edit self, revised: Plan, now: Moment) {
  asked = List.filled_by(@day.requests.size, i => Dropped {
    part: @day.plan.parts[i],
    request: @day.requests[i],
  })

  @day.revise(revised, now)
  @dropped = (@dropped + asked).filter(earlier => {
    not @day.requests.any(request => request.terms.is_same_job(earlier.request.terms))
  })
}

pub fn Funeral.is_over(self, today: time.Date) -> Bool { @day.plan.date < today }

pub fn Funeral.check_not_over(self, today: time.Date) {
  if @is_over(today) {
    fail calls.invalid("The day of this funeral has already passed.")
  }
}

// ## A provider's share

// A job is `confirmed` once the whole day is released.
pub type Standing = waiting | accepted | confirmed | declined(reason: Text) | dropped | canceled

// All that a provider may know of a funeral, for one of their parts.
pub data Job {
  funeral_name: Text,
  director_id: Text,
  part: Part,
  request: Request,
  standing: Standing,
}

// A draft has none.
pub fn Funeral.jobs(self) -> List<Job> {
  current = List.filled_by(@day.requests.size, i => {
    @job(@day.plan.parts[i], @day.requests[i], @standing_of(@day.requests[i]))
  })

  current + @dropped.map(earlier => @job(earlier.part, earlier.request, :dropped))
}

fn Funeral.job(self, part: Part, request: Request, standing: Standing) -> Job {
  Job { funeral_name: @details.name, director_id: @director_id, part, request, standing }
}

fn Funeral.standing_of(self, request: Request) -> Standing {
  if @day.stage is :canceled { return :canceled }
  match request.answer {
    :waiting => :waiting
    :accepted => if @day.stage is :released { :confirmed } else { :accepted }
    :declined(reason) => :declined(reason)
  }
}
