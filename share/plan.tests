pub const funeral_day = time.Date { year: 2027, month: 3, day: 12 }

pub fn at(hour: Int, minute: Int = 0) -> time.TimeOfDay {
  time.TimeOfDay.of(hour, minute, 0) else panic("that isn't a time")
}

// The cars are 10:00 to 10:30, the church 10:40 to 11:40, the vicar 10:40 to 11:25, and the burial
// 12:00 to 12:30.
pub fn sample_plan(providers: List<Text> = ["cars", "church", "vicar", "sexton"]) -> Plan {
  Plan {
    date: funeral_day,
    start: at(10),
    parts: [
      part(1, :cars, providers[0], "4 Mill Lane", Timing { length: 30 }),
      part(2, :venue, providers[1], "St Mary's", Timing { length: 60, travel: 10 }),
      part(3, :officiant, providers[2], "St Mary's", Timing { length: 45, is_alongside: true }),
      part(4, :burial, providers[3], "Hill Cemetery", Timing { length: 30, travel: 20 }),
    ],
  }
}

fn part(id: Int, kind: Kind, provider_id: Str, place: Str, timing: Timing) -> Part {
  Part { id, kind, title: kind.usual_title, provider_id, place, timing }
}

test "each provider's terms have their own time and place" {
  terms = sample_plan().terms()
  expect terms.map(it => (it.provider_id, it.span.begins, it.span.ends, it.place)) == [
    ("cars", 600, 630, "4 Mill Lane"),
    ("church", 640, 700, "St Mary's"),
    ("vicar", 640, 685, "St Mary's"),
    ("sexton", 720, 750, "Hill Cemetery"),
  ]
}

test "a title, instructions and spaces around a place aren't terms" {
  var reworded = sample_plan()
  reworded.parts[1].title = "Requiem"
  reworded.parts[1].instructions = "Toll the bell."
  reworded.parts[1].place = " St Mary's "
  expect reworded.terms() == sample_plan().terms()
}

test "of two new parts that are just like a removed one, only the first gets its id" {
  var revised = sample_plan()
  revised.parts[2].id = 5
  revised.parts.insert(3, Part { ..revised.parts[2], id: 6 })
  expect revised.with_ids_from(sample_plan()).parts.map(part => part.id) == [1, 2, 3, 6, 4]
}

test "a plan can be for today, but not for yesterday" {
  expect sample_plan().problem(funeral_day) is none
  expect sample_plan().problem(time.Date { ..funeral_day, day: 13 })
    == "That date has already passed."
}

test "a day can end at midnight, but no later" {
  expect Plan { ..sample_plan(), start: at(21, 30) }.problem(funeral_day) is none
  expect Plan { ..sample_plan(), start: at(21, 31) }.problem(funeral_day) is some(problem)
    and problem.contains("past midnight")
}

test "a plan has up to 20 parts, each of them once" {
  var long = sample_plan()
  long.parts = List.filled_by(20, id => part(id, :cars, "cars", "Home", Timing { length: 1 }))
  expect long.problem(funeral_day) is none
  long.parts[19].id = 0
  expect long.problem(funeral_day) == "The same part is in the plan twice."
  long.parts.push(part(20, :cars, "cars", "Home", Timing { length: 1 }))
  expect long.problem(funeral_day) == "A day can have up to 20 parts."
}
