// A director's plan for the day, and what it asks of each provider. The page uses this too, to show
// what a change would do before it's saved.
import time
import unicode
import ./timetable { Length, Span, Timing, minute_of }

pub const max_parts = 20

pub type Title = Text
  where not it.is_blank() and it.char_count() <= 80, "Name this part, in up to 80 characters."

pub type Place = Text
  where not unicode.trim(it).is_empty() and it.char_count() <= 200,
    "Enter a place, in up to 200 characters."

pub type Note = Text where it.char_count() <= 1_000, "Keep this to 1,000 characters."
pub type ProviderId = Text where 1 <= it.size <= 100, "Choose a provider."

pub table Kind | label: Str  | usual_title: Str  | usual_length: Length {
  cars         | "Cars"      | "Hearse and cars" | 30
  venue        | "Venue"     | "Service"         | 60
  officiant    | "Officiant" | "Officiant"       | 45
  burial       | "Burial"    | "Burial"          | 30
  reception    | "Reception" | "Reception"       | 120
  other        | "Other"     | ""                | 30
}

pub data Part {
  key id: Int,
  kind: Kind,
  title: Title,
  provider_id: ProviderId,
  place: Place,
  timing: Timing,
  instructions: Note = "",
}

// While a part is fixed, `start` follows from it, and is worked out again at each save.
pub data Plan { date: time.Date, start: time.TimeOfDay, parts: List<Part> = [] }

// All that a provider agrees to for one part. Its title, kind and instructions aren't here, so
// changing those needs no consent.
pub data Terms { part_id: Int, provider_id: Text, date: time.Date, span: Span, place: Text }

pub fn Plan.spans(self) -> List<Span> {
  claim result.size == @parts.size
  claim every i in 0..result.size { timetable.is_placed(@parts[i].timing, result, i) }
  claim every i in 1..result.size {
    timetable.is_later_fixed(@timings(), i)
      or (timetable.has_time_to_travel(@parts[i].timing, result, i)
        and timetable.wastes_no_time(@parts[i].timing, result, i))
  }

  claim @parts.is_empty()
    or @has_fixed_time()
    or result[0].begins == @start.hour * 60 + @start.minute

  timetable.spans(minute_of(@start), @timings())
}

fn Plan.timings(self) -> List<Timing> { @parts.map(part => part.timing) }

fn Plan.has_fixed_time(self) -> Bool { @parts.any(part => part.timing.fixed_at is not none) }

// A plan that would begin the day before is left for `problem` to refuse.
pub fn Plan.with_real_start(self) -> Plan {
  if @has_fixed_time() and timetable.start_of(@spans()) is some(start) {
    Plan { ..self, start }
  } else {
    self
  }
}

pub fn Plan.terms(self) -> List<Terms> {
  claim result.size == @parts.size
  claim every i in 0..result.size {
    result[i].part_id == @parts[i].id
      and result[i].provider_id == @parts[i].provider_id
      and result[i].date == @date
      and result[i].span == @spans()[i]
      and result[i].place == unicode.trim(@parts[i].place)
  }

  spans = @spans()
  List.filled_by(@parts.size, i => Terms {
    part_id: @parts[i].id,
    provider_id: @parts[i].provider_id,
    date: @date,
    span: spans[i],
    place: unicode.trim(@parts[i].place),
  })
}

// The page gives each part that's added a new id. If it's just like one that was removed from
// `saved`, this gives it that one's id back, so that its provider isn't asked again.
pub fn Plan.with_ids_from(self, saved: Plan) -> Plan {
  claim result.date == @date and result.start == @start and result.parts.size == @parts.size
  claim every i in 0..@parts.size {
    result.parts[i] == Part { ..@parts[i], id: result.parts[i].id }
  }

  claim if result.terms() returns terms {
    every i in 0..@parts.size {
      every j in 0..saved.parts.size {
        saved.has_part(result.parts[i].id)
          or result.has_part(saved.parts[j].id)
          or not is_like(result.parts[i].kind, terms[i], saved.parts[j].kind, saved.terms()[j])
      }
    }
  }

  (now, was) = (@terms(), saved.terms())
  var ids = @parts.map(part => part.id)
  for i in 0..now.size {
    invariant ids.size == now.size
    invariant every k in 0..i {
      every j in 0..was.size {
        saved.has_part(ids[k])
          or ids.has(saved.parts[j].id)
          or not is_like(@parts[k].kind, now[k], saved.parts[j].kind, was[j])
      }
    }

    if saved.has_part(ids[i]) { continue }
    for j, earlier in saved.parts {
      if not ids.has(earlier.id) and is_like(@parts[i].kind, now[i], earlier.kind, was[j]) {
        ids[i] = earlier.id
        break
      }
    }
  }

  renumbered = Plan {
    ..self,
    parts: List.filled_by(ids.size, i => Part { ..@parts[i], id: ids[i] }),
  }

  prove renumbered.timings() == @timings()
  prove renumbered.spans() == @spans()
  prove if renumbered.terms() returns terms {
    every i in 0..now.size { terms[i] == Terms { ..now[i], part_id: ids[i] } }
  }

  renumbered
}

fn Plan.has_part(self, id: Int) -> Bool { @parts.any(part => part.id == id) }

fn is_like(kind: Kind, terms: Terms, other_kind: Kind, other: Terms) -> Bool {
  kind == other_kind and terms == Terms { ..other, part_id: terms.part_id }
}

// Says why this plan can't be saved, or none if it can.
pub fn Plan.problem(self, today: time.Date) -> Text? {
  claim (result is none)
    == (@date >= today
      and @parts.size <= 20
      and (every i in 0..@parts.size {
        every j in 0..i { @parts[j].id != @parts[i].id }
      })
      and (every span in @spans() { 0 <= span.begins and span.ends <= 24 * 60 })
      and every i in 0..@parts.size { timetable.has_time_to_travel(@parts[i].timing, @spans(), i) })

  if @date < today { return "That date has already passed." }
  if @parts.size > max_parts { return "A day can have up to {max_parts} parts." }
  if Set.of(@parts.map(part => part.id)).size < @parts.size {
    return "The same part is in the plan twice."
  }

  misfit = try timetable.misfit(@timings(), @spans())
  misfit.explained(@parts.map(part => Text(part.title)))
}

// Whether both ask the same provider for the same part, at whatever time and place.
pub fn Terms.is_same_job(self, other: Terms) -> Bool {
  @part_id == other.part_id and @provider_id == other.provider_id
}
