// The times that one provider has accepted or is being asked for, across all their funerals. It
// decides which of their requests "Accept all" takes.
import time
import ../share/timetable { Span }
import ./consent
import ./funeral { Job }

data Slot { funeral_id: Text, span: Span }

// It's kept by date, so that a request is only compared with those of its own day.
pub type Diary { today: time.Date, slots: Map<time.Date, List<Slot>> }

// Each job comes with its funeral's id.
pub fn Diary.of(jobs: [(Text, Job)], today: time.Date) -> Diary {
  claim every it in jobs {
    result.is_in_accept_all(it.0, it.1) == consent.is_free_to_accept(it.0, it.1, jobs, today)
  }

  var slots = Map<time.Date, List<Slot>>()
  for done, (funeral_id, job) in jobs {
    invariant every date, same_day in slots {
      every slot in same_day {
        any i in 0..done { takes_up(jobs[i], date, slot) }
      }
    }

    invariant every i in 0..done {
      (id, earlier) = jobs[i]
      earlier.standing is :declined(_) | :dropped | :canceled
        or earlier.request.terms.date < today
        or (slots.get(earlier.request.terms.date) is some(same_day)
          and same_day.has(Slot { funeral_id: id, span: earlier.request.terms.span }))
    }

    terms = job.request.terms
    if job.standing is :waiting | :accepted | :confirmed and terms.date >= today {
      slots.get_or_insert(terms.date, []).push(Slot { funeral_id, span: terms.span })
    }
  }

  Diary { today, slots }
}

pub fn Diary.is_in_accept_all(self, funeral_id: Str, job: Job) -> Bool {
  terms = job.request.terms
  if job.standing is not :waiting or terms.date < @today { return false }
  same_day = @slots.get(terms.date) else return true
  not same_day.any(slot => slot.funeral_id != funeral_id and slot.span.overlaps(terms.span))
}

spec fn takes_up(own: (Text, Job), date: time.Date, slot: Slot) -> Bool {
  (funeral_id, job) = own
  job.standing is :waiting | :accepted | :confirmed
    and job.request.terms.date == date
    and slot == Slot { funeral_id, span: job.request.terms.span }
}
