// The times that one provider has accepted or is being asked for, across all their funerals. It
// decides which of their requests "Accept all" takes.
import time
import ../share/timetable { Span }
import ./funeral { Job }

data Slot { funeral_id: Text, span: Span }

// It's kept by date, so that a request is only compared with those of its own day.
pub type Diary { today: time.Date, slots: Map<time.Date, List<Slot>> }

// Each job comes with its funeral's id.
pub fn Diary.of(jobs: [(Text, Job)], today: time.Date) -> Diary {
  var slots = Map<time.Date, List<Slot>>()
  for (funeral_id, job) in jobs {
    terms = job.request.terms
    if job.standing is :waiting | :accepted | :confirmed and terms.date >= today {
      slots.get_or_insert(terms.date, []).push(Slot { funeral_id, span: terms.span })
    }
  }

  Diary { today, slots }
}

pub fn Diary.is_in_accept_all(self, funeral_id: Str, job: Job) -> Bool {
  terms = job.request.terms
  if job.standing is not :waiting or terms.date < @today { return false }
  same_day = @slots.get(terms.date) else return true
  not same_day.any(slot => slot.funeral_id != funeral_id and slot.span.overlaps(terms.span))
}
