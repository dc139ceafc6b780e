// All that's saved about one funeral.
import calls
import time
import ../share/contact { Name }
import ../share/plan { Note, Part, Plan, Terms }
import ../share/preview { Preview }
import ../share/timetable { Span }
import ./arrangement { Arrangement, Request, Stage }
import ./consent

// `message` is shown to the family with the schedule.
pub data Details { name: Name, message: Note = "" }

pub data Funeral {
  details: Details,
  director_id: Text,
  day: Arrangement,
  dropped: List<Dropped> = [],
  family_ids: List<Text> = [],
  reminded_at: Moment? = none,
}

// A request whose part was removed or given to someone else. It's kept so that its provider can see
// that they're no longer needed.
pub data Dropped { part: Part, request: Request }

pub fn Funeral.revise(edit self, revised: Plan, now: Moment) {
  claim if succeeds and old @day.stage is not :draft and consent.is_sound(old @day) {
    goes_as_previewed(old @day, @day, Preview.of(old @day.plan, revised))
  }

  claim if succeeds { @day.plan == revised }
  claim if succeeds { consent.remembers_acceptances(old self, self) }
  claim if succeeds { consent.forgets_nobody(old self, self) }
  claim if succeeds and consent.drops_nobody_needed(old self) { consent.drops_nobody_needed(self) }

  asked = List.filled_by(@day.requests.size, i => Dropped {
    part: @day.plan.parts[i],
    request: @day.requests[i],
  })

  @day.revise(revised, now, dropped: @dropped.map(earlier => copy earlier.request))
  @dropped = (@dropped + asked).filter(earlier => {
    not @day.requests.any(request => request.terms.is_same_job(earlier.request.terms))
  })
}

spec fn goes_as_previewed(before: Arrangement, after: Arrangement, shown: Preview) -> Bool {
  after.stage == (if shown.has_new_terms { Stage.asking } else { before.stage })
    and shown.is_asked.size == after.requests.size
    and shown.is_dropped.size == before.requests.size
    and (every i in 0..after.requests.size {
      if shown.is_asked[i] {
        after.requests[i].answer is :waiting and after.requests[i].round > before.round
      } else {
        before.requests.has(after.requests[i])
      }
    })
    and every i in 0..before.requests.size {
      shown.is_dropped[i] == not consent.is_needed(after, before.requests[i].terms)
    }
}

pub fn Funeral.is_over(self, today: time.Date) -> Bool { @day.plan.date < today }

pub fn Funeral.check_not_over(self, today: time.Date) {
  if @is_over(today) {
    fail calls.invalid("The day of this funeral has already passed.")
  }
}

// ## A provider's share

// A job is `confirmed` once the whole day is released.
pub type Standing = waiting | accepted | confirmed | declined(reason: Text) | dropped | canceled

// All that a provider may know of a funeral, for one of their parts.
pub data Job {
  funeral_name: Text,
  director_id: Text,
  part: Part,
  request: Request,
  standing: Standing,
}

// A draft has none.
pub fn Funeral.jobs(self) -> List<Job> {
  claim every request in @day.requests {
    any job in result { job.request == request }
  }

  claim every earlier in @dropped {
    any job in result { job.request == earlier.request }
  }

  claim if consent.is_sound(@day) and consent.drops_nobody_needed(self) {
    every job in result { @is_true_of(job) }
  }

  // Nobody is told that they're confirmed while another provider hasn't accepted.
  claim if consent.is_sound(@day) and result.any(job => job.standing is :confirmed) {
    consent.has_all_consent(@day)
  }

  current = List.filled_by(@day.requests.size, i => {
    @job(@day.plan.parts[i], @day.requests[i], @standing_of(@day.requests[i]))
  })

  current + @dropped.map(earlier => @job(earlier.part, earlier.request, :dropped))
}

spec fn Funeral.is_true_of(self, job: Job) -> Bool {
  is_current = any i in 0..@day.requests.size {
    @day.requests[i] == job.request and @day.plan.parts.get(i) == job.part
  }

  (stage, answer) = (@day.stage, job.request.answer)
  match job.standing {
    :waiting => is_current and stage is :asking and answer is :waiting
    :accepted => is_current and stage is :asking and answer is :accepted
    :declined(reason) =>
      is_current and stage is :asking and answer is :declined(given) and given == reason
    :confirmed => is_current and stage is :released and answer is :accepted
    :canceled => is_current and stage is :canceled
    :dropped => stage is not :draft
      and not consent.is_needed(@day, job.request.terms)
      and @dropped.has(Dropped { part: job.part, request: job.request })
  }
}

fn Funeral.job(self, part: Part, request: Request, standing: Standing) -> Job {
  Job { funeral_name: @details.name, director_id: @director_id, part, request, standing }
}

fn Funeral.standing_of(self, request: Request) -> Standing {
  if @day.stage is :canceled { return :canceled }
  match request.answer {
    :waiting => :waiting
    :accepted => if @day.stage is :released { :confirmed } else { :accepted }
    :declined(reason) => :declined(reason)
  }
}

// ## The family's share

// The parts that begin together at one place, until the last of them ends.
pub data Item { titles: List<Text>, span: Span, place: Text }
pub data Schedule { date: time.Date, message: Text, items: List<Item> }

// A schedule is `being_rearranged` if it was released and has been taken back.
pub type News = being_arranged | being_rearranged | released(Schedule) | canceled

// All that the family may know of a funeral.
pub data FamilyShare { name: Text, director_id: Text, news: News }

pub fn Funeral.family_share(self) -> FamilyShare {
  claim (result.news is :released(_)) == (@day.stage is :released)

  // The family is never shown a time or a place that its provider hasn't accepted.
  claim if consent.is_sound(@day) and result.news is :released(shown) {
    every item in shown.items {
      any request in @day.requests {
        request.answer is :accepted
          and request.terms.date == shown.date
          and request.terms.span == item.span
          and request.terms.place == item.place
      }
    }
  }

  claim if result.news is :released(shown) {
    lists_each_part(shown.items, @day.plan.parts, @day.plan.terms())
  }

  claim if result.news is :released(shown) { is_in_order(shown.items, @day.plan.terms()) }

  news: News = match @day.stage {
    :released => :released(@schedule())
    :canceled => :canceled
    :draft | :asking => if @day.was_ever_released { :being_rearranged } else { :being_arranged }
  }

  FamilyShare { name: @details.name, director_id: @director_id, news }
}

fn Funeral.schedule(self) -> Schedule {
  items = items_of(@day.plan.parts, @day.plan.terms())
  Schedule { date: @day.plan.date, message: @details.message, items }
}

fn items_of(parts: [Part], terms: [Terms]) -> List<Item> {
  require parts.size == terms.size

  var items = List<Item>()
  spec var firsts = List<Int>()  // the position of each entry's first part
  for i, part in parts {
    invariant firsts.size == items.size
    invariant every k in 0..items.size {
      0 <= firsts[k] < i
        and is_entry_for(items[k], terms[firsts[k]])
        and (every j in 0..firsts[k] { not is_entry_for(items[k], terms[j]) })
        and every earlier in 0..k { firsts[earlier] < firsts[k] }
    }

    invariant every j in 0..i {
      any item in items { is_entry_for(item, terms[j]) }
    }

    Terms { span, place, .. } = terms[i]
    match items.find_where(item => item.span.begins == span.begins and item.place == place) {
      none => {
        items.push(Item { titles: [part.title], span, place })
        spec firsts.push(i)
      }
      some(at) => {
        items[at].titles.push(part.title)
        items[at].span.ends = max(items[at].span.ends, span.ends)
      }
    }
  }

  items
}

// Each part is named in an entry for its beginning and place, which lasts as long as it does. No
// two entries have the same beginning and place.
spec fn lists_each_part(items: [Item], parts: [Part], terms: [Terms]) -> Bool {
  (every i in 0..min(parts.size, terms.size) {
    any item in items {
      item.titles.has(parts[i].title)
        and item.span.begins == terms[i].span.begins
        and item.span.ends >= terms[i].span.ends
        and item.place == terms[i].place
    }
  })
    and every i in 0..items.size {
      every j in 0..i {
        items[j].span.begins != items[i].span.begins or items[j].place != items[i].place
      }
    }
}

// The entries come in the order of the day's parts. One that has several goes by the first of them.
spec fn is_in_order(items: [Item], terms: [Terms]) -> Bool {
  every later in 0..items.size {
    every earlier in 0..later {
      any first in 0..terms.size {
        is_entry_for(items[earlier], terms[first])
          and every i in 0..=first { not is_entry_for(items[later], terms[i]) }
      }
    }
  }
}

spec fn is_entry_for(item: Item, terms: Terms) -> Bool {
  item.span.begins == terms.span.begins and item.place == terms.place
}
