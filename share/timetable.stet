// Works out when each part of a day begins. Times are minutes after midnight, by the local clock.

pub const minutes_in_day = 24 * 60

pub type Length = Int where 1 <= it <= minutes_in_day, "Enter 1 to 1,440 minutes."
pub type Travel = Int where 0 <= it <= minutes_in_day, "Enter 0 to 1,440 minutes."

// `travel` is the time to get to this part. One that `is_alongside` begins with the part before it,
// as an officiant does with a venue, and so has no travel.
pub data Timing { length: Length, travel: Travel = 0, is_alongside: Bool = false }

pub data Span { begins: Int, ends: Int }

pub fn spans(start: Int, timings: [Timing]) -> List<Span> {
  claim result.size == timings.size
  claim every i in 0..timings.size { is_placed(start, timings[i], result, i) }
  claim every i in 0..timings.size { has_time_to_travel(timings[i], result, i) }

  var placed = List<Span>(), free_at = start
  for done, timing in timings {
    invariant placed.size == done
    invariant every i in 0..done { is_placed(start, timings[i], placed, i) }
    invariant every i in 0..done { has_time_to_travel(timings[i], placed, i) }
    invariant every i in 0..done { placed[i].ends <= free_at }
    invariant if done == 0 {
      free_at == start
    } else {
      any i in 0..done { placed[i].ends == free_at }
    }

    begins = match placed.last() {
      none => start
      some(previous) => if timing.is_alongside { previous.begins } else { free_at + timing.travel }
    }

    placed.push(Span { begins, ends: begins + timing.length })
    free_at = max(free_at, begins + timing.length)
  }

  placed
}

// Part i has its full length, and no time is wasted before it.
pub spec fn is_placed(start: Int, timing: Timing, day: [Span], i: Int) -> Bool {
  require 0 <= i < day.size

  day[i].ends == day[i].begins + timing.length
    and if i == 0 {
      day[i].begins == start
    } else if timing.is_alongside {
      day[i].begins == day[i - 1].begins
    } else {
      any earlier in 0..i { day[i].begins == day[earlier].ends + timing.travel }
    }
}

// Nobody has to set off for part i before all the earlier ones are over.
pub spec fn has_time_to_travel(timing: Timing, day: [Span], i: Int) -> Bool {
  require 0 <= i < day.size

  timing.is_alongside
    or every earlier in 0..i { day[earlier].ends + timing.travel <= day[i].begins }
}

pub fn Span.overlaps(self, other: Span) -> Bool { @begins < other.ends and other.begins < @ends }
