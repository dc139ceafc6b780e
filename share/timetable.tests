fn times(start: Int, timings: [Timing]) -> List<(Int, Int)> {
  spans(start, timings).map(span => (span.begins, span.ends))
}

expect times(600, []).is_empty()

test "the first part begins the day, and each later one follows its travel" {
  day = [Timing { length: 30, travel: 99 }, Timing { length: 45, travel: 10 }, Timing { length: 5 }]
  expect times(600, day) == [(600, 630), (640, 685), (685, 690)]
}

test "after parts that begin together, the next waits for the longer" {
  (venue, officiant) = each((60, 40), (40, 60))
  day = [
    Timing { length: venue },
    Timing { length: officiant, travel: 99, is_alongside: true },
    Timing { length: 30, travel: 15 },
  ]

  expect times(600, day) == [(600, 600 + venue), (600, 600 + officiant), (675, 705)]
}

fn fixed(length: Length, travel: Travel, hour: Int) -> Timing {
  Timing { length, travel, fixed_at: time.TimeOfDay.of(hour, 0, 0) }
}

test "the day begins just early enough for the first fixed part, and a later one waits" {
  day = [
    Timing { length: 20, travel: 99 },
    Timing { length: 30, is_alongside: true },
    fixed(60, 10, 11),
    Timing { length: 5 },
    fixed(30, 20, 13),
  ]

  start = each(0, 600, 1439)
  expect times(start, day) == [(620, 640), (620, 650), (660, 720), (720, 725), (780, 810)]
  expect List.filled_by(5, i => minutes_to_spare(day[i], spans(start, day), i)) == [0, 0, 0, 0, 35]
}

test "a fixed first part begins the day, whatever its travel" {
  expect times(600, [fixed(30, 99, 0), Timing { length: 5 }]) == [(0, 30), (30, 35)]
}

test "the first part that's out of reach is named, whatever else is wrong" {
  day = [Timing { length: 5 }, fixed(61, 0, 0), fixed(90, 2, 1), fixed(1440, 0, 2)]
  expect misfit(day, spans(600, day)) == :out_of_reach(2, 3)
}

test "spans that only touch don't overlap" {
  morning = Span { begins: 600, ends: 660 }
  expect morning.overlaps(each(Span { begins: 659, ends: 700 }, Span { begins: 610, ends: 620 }))
  expect not morning.overlaps(each(Span { begins: 660, ends: 700 }, Span { begins: 0, ends: 600 }))
}
