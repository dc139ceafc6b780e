// Works out when each part of a day begins. Times are minutes after midnight, by the local clock.
import time

pub const minutes_in_day = 24 * 60

pub type Length = Int where 1 <= it <= minutes_in_day, "Enter 1 to 1,440 minutes."
pub type Travel = Int where 0 <= it <= minutes_in_day, "Enter 0 to 1,440 minutes."

// `travel` is the time to get to this part. One that `is_alongside` begins with the part before it,
// as an officiant does with a venue, and so has no travel.
pub data Timing {
  length: Length,
  travel: Travel = 0,
  is_alongside: Bool = false,
  fixed_at: time.TimeOfDay? = none,
}
  where fixed_at is none or not is_alongside,
    "A part that begins together with the one above can't have a fixed time."

pub data Span { begins: Int, ends: Int }

pub fn minute_of(time_of_day: time.TimeOfDay) -> Int { time_of_day.hour * 60 + time_of_day.minute }

// `start` only counts while nothing is fixed. A fixed part is put at its time even if it can't be
// reached by then, so ask `misfit` whether the day works.
pub fn spans(start: Int, timings: [Timing]) -> List<Span> {
  claim result.size == timings.size
  claim every i in 0..timings.size { is_placed(timings[i], result, i) }
  claim every i in 0..timings.size {
    is_later_fixed(timings, i) or has_time_to_travel(timings[i], result, i)
  }

  claim every i in 1..timings.size {
    is_later_fixed(timings, i) or wastes_no_time(timings[i], result, i)
  }

  claim timings.is_empty()
    or timings.any(it => it.fixed_at is not none)
    or result[0].begins == start

  var placed = List<Span>(), free_at = start, is_pinned = false
  for done, timing in timings {
    invariant placed.size == done
    invariant is_pinned == any i in 0..done { timings[i].fixed_at is not none }

    invariant every i in 0..done { placed[i].ends <= free_at }
    invariant if done == 0 {
      free_at == start
    } else {
      any i in 0..done { placed[i].ends == free_at }
    }

    var begins = match placed.last() {
      none => start
      some(previous) => if timing.is_alongside { previous.begins } else { free_at + timing.travel }
    }

    if timing.fixed_at is some(fixed_at) {
      // The parts before the first fixed one move with it.
      if not is_pinned {
        shift = minute_of(fixed_at) - begins
        placed = placed.map(span => Span { begins: span.begins + shift, ends: span.ends + shift })
        free_at += shift
        is_pinned = true
      }

      begins = minute_of(fixed_at)
    }

    placed.push(Span { begins, ends: begins + timing.length })
    free_at = max(free_at, begins + timing.length)
  }

  placed
}

// Part i has its full length, and begins at its fixed time or with its companion, if it has either.
pub spec fn is_placed(timing: Timing, day: [Span], i: Int) -> Bool {
  require 0 <= i < day.size

  day[i].ends == day[i].begins + timing.length and match timing.fixed_at {
    some(it) => day[i].begins == it.hour * 60 + it.minute
    none => i == 0 or not timing.is_alongside or day[i].begins == day[i - 1].begins
  }
}

// Part i is fixed, and so is one before it. Only such a part can be waited for, or be out of reach.
pub spec fn is_later_fixed(timings: [Timing], i: Int) -> Bool {
  require 0 <= i < timings.size

  timings[i].fixed_at is not none and any earlier in 0..i { timings[earlier].fixed_at is not none }
}

pub spec fn wastes_no_time(timing: Timing, day: [Span], i: Int) -> Bool {
  require 0 <= i < day.size

  timing.is_alongside or any earlier in 0..i { day[i].begins == day[earlier].ends + timing.travel }
}

// Nobody has to set off for part i before all the earlier ones are over.
pub spec fn has_time_to_travel(timing: Timing, day: [Span], i: Int) -> Bool {
  require 0 <= i < day.size

  timing.is_alongside
    or every earlier in 0..i { day[earlier].ends + timing.travel <= day[i].begins }
}

// The minutes between arriving at part i and its beginning, which are negative if it can't be
// reached in time.
pub fn minutes_to_spare(timing: Timing, day: [Span], i: Int) -> Int {
  require 0 <= i < day.size
  claim (result >= 0) == has_time_to_travel(timing, day, i)
  claim if i == 0 or timing.is_alongside {
    result == 0
  } else {
    (any earlier in 0..i { day[earlier].ends + timing.travel + result == day[i].begins })
      and every earlier in 0..i { day[earlier].ends + timing.travel + result <= day[i].begins }
  }

  if timing.is_alongside { return 0 }
  free_at = day[..i].map(span => span.ends).max() else return 0
  day[i].begins - timing.travel - free_at
}

// Why the times don't work. `part` is a position in the day.
pub type Misfit =
  | out_of_reach(part: Int, minutes_short: Int)
  | begins_day_before
  | ends_past_midnight

pub fn misfit(timings: [Timing], day: [Span]) -> Misfit? {
  require timings.size == day.size
  claim (result is none) == every i in 0..day.size {
    has_time_to_travel(timings[i], day, i) and 0 <= day[i].begins and day[i].ends <= 24 * 60
  }

  // It names the first part that can't be reached, whatever else is wrong.
  claim match result {
    some(:out_of_reach(part, short)) => 0 <= part < day.size
      and short > 0
      and short == -minutes_to_spare(timings[part], day, part)
      and every i in 0..part { has_time_to_travel(timings[i], day, i) }
    else => every i in 0..day.size { has_time_to_travel(timings[i], day, i) }
  }

  for i, timing in timings {
    spare = minutes_to_spare(timing, day, i)
    if spare < 0 { return :out_of_reach(i, -spare) }
  }

  if day.any(span => span.begins < 0) { return :begins_day_before }
  if day.any(span => span.ends > minutes_in_day) { return :ends_past_midnight }
  none
}

pub fn Misfit.explained(self, titles: [Text]) -> Text {
  match self {
    :out_of_reach(part, short) => "“{titles[part]}” can't be reached by its fixed time. It's {short.with_noun("minute", "minutes")} short."
    :begins_day_before =>
      "The day would have to begin the day before. Fix a later time, or shorten a part."
    :ends_past_midnight => "The day would run past midnight. Start earlier, or shorten a part."
  }
}

// When the day begins. It's none if that's on the day before, or if it has no parts.
pub fn start_of(day: [Span]) -> time.TimeOfDay? {
  begins = (try day.first()).begins
  if begins < 0 { return none }
  time.TimeOfDay.of(begins / 60, begins % 60, 0)
}

pub fn Span.overlaps(self, other: Span) -> Bool { @begins < other.ends and other.begins < @ends }
