fn times(start: Int, timings: [Timing]) -> List<(Int, Int)> {
  spans(start, timings).map(span => (span.begins, span.ends))
}

expect times(600, []).is_empty()

test "the first part begins the day, and each later one follows its travel" {
  day = [Timing { length: 30, travel: 99 }, Timing { length: 45, travel: 10 }, Timing { length: 5 }]
  expect times(600, day) == [(600, 630), (640, 685), (685, 690)]
}

test "after parts that begin together, the next waits for the longer" {
  (venue, officiant) = each((60, 40), (40, 60))
  day = [
    Timing { length: venue },
    Timing { length: officiant, travel: 99, is_alongside: true },
    Timing { length: 30, travel: 15 },
  ]

  expect times(600, day) == [(600, 600 + venue), (600, 600 + officiant), (675, 705)]
}

test "spans that only touch don't overlap" {
  morning = Span { begins: 600, ends: 660 }
  expect morning.overlaps(each(Span { begins: 659, ends: 700 }, Span { begins: 610, ends: 620 }))
  expect not morning.overlaps(each(Span { begins: 660, ends: 700 }, Span { begins: 0, ends: 600 }))
}
