// Where a director lays out the day. Nothing is saved, and nobody is asked, until she presses Save.
import drafts
import editing { Draft }
import form_state
import router
import time
import extra/sortable { Sortable }
import ../../share/plan { Kind, Plan, max_parts }
import ../../share/timetable { Span, Timing, minute_of }
import ../../src/arranging
import ../../src/funerals { Booking, Overview }
import ../../src/people { Provider }
import ./change_preview { ChangePreview }
import ./day_chart { Bar, DayChart }
import ./layout { Field, Shell }
import ./part_fields { PartFields }
import ./place_warning { PlaceWarnings }
import ./plan_draft { title_of }
import ./wording { KindIcon, offer_text }

// `offer_for` is the id of a part whose provider's offer is to be tried.
view PlanScreen(id: Text, edit offer_for: Int? = none) at "/funerals/{id}/plan" in Shell {
  live overview = await Server.funerals.one(id)
  live providers = await Server.people.providers()
  live places = await Server.funerals.places()

  <title>"Plan the day"</title>
  <main class="flow">
    <hgroup><h1>"Plan the day"</h1><p>"The funeral of {@overview.details.name}"</p></hgroup>
    if not @providers.any(provider => provider.role is :provider) {
      <p class="alert">
        <span>
          "You have no providers yet. " <a href="/people">"Invite them under People"</a> " first."
        </span>
      </p>
    }
    <PlanForm
      overview={@overview}
      providers={@providers}
      places={@places}
      offer_for={edit @offer_for}
    />
  </main>
}

view PlanForm(
  overview: Overview,
  providers: List<Provider>,
  places: List<Text>,
  edit offer_for: Int?,
) {
  var draft = Draft.of(overview.plan)
  live ids = @draft.parts.filter_map(part => part.id.value())
  live timings = timings_so_far(@draft)
  live spans = timetable.spans(minute_of(@draft.start.value() else overview.plan.start), @timings)
  live titles = List.filled_by(@spans.size, i => title_of(@draft.parts[i], i))
  live bars = List.filled_by(@spans.size, i => Bar { title: @titles[i], span: @spans[i] })
  live problem = timetable.misfit(@timings, @spans).map(it => it.explained(@titles))
  live real_start = if has_fixed_time(@draft) {
    timetable.start_of(@spans)
  } else {
    @draft.start.value()
  }

  live keeps_date = @draft.date.value() == overview.plan.date
  live is_restoring = drafts.exists("plan") and not form_state.is_dirty("plan")
  var last_start = overview.plan.start
  var offer_news: Text? = none

  // The offer goes on top of her unsaved edits, which are put back just after the form appears. One
  // that another tab is using never is, so the wait has a limit.
  task try_offer {
    restart on overview.id, @is_restoring

    await next_draw()
    if @is_restoring { await sleep(1s) }

    // Taking it out of the address keeps a reload from undoing what she does next.
    part_id = @offer_for.take() else return
    @offer_news = use_offer(edit @draft, overview.bookings.first_where(it => it.part.id == part_id))
    keep_start()
  }

  task remember_start {
    restart on @real_start

    if @real_start is some(start) { @last_start = start }
  }

  // The draft's start is left alone while a time is fixed, so that two directors' changes don't
  // clash over it. But a blank one would stop the form, with no field to mend it in.
  fn keep_start() {
    if not has_fixed_time(@draft) or @draft.start.value() is none { @draft.start.set(@last_start) }
  }

  fn keep_time(first: Booking) {
    position = @ids.find(first.part.id) else return
    begins = timetable.start_of([first.span]) else panic("a saved day begins on its own date")
    fix_time(edit @draft, position, begins)
    keep_start()
  }

  fn add_part(kind: Kind) {
    edit added = @draft.parts.add()
    added.id.set(Random.below(1 << 50))
    added.kind.set(kind)
    if plan.Title.of(kind.usual_title) is some(title) { added.title.set(title) }
    added.timing.set(Timing { length: kind.usual_length })
    share_venue(edit @draft)
  }

  fn move_part(move: sortable.Move<Int>) {
    moved = @draft.parts.remove(move.from.index)
    @draft.parts.insert(move.to.index, moved)
  }

  <form
    id="plan"
    class="plan"
    edits={edit @draft}
    key={overview.id}
    on.submit={
      await Server.arranging.revise(overview.id, form)
      router.push("/funerals/{overview.id}")
    }
  >
    <div class="stack">
      <drafts.Autosave name="plan"/>
      if @offer_news is some(news) { <p class="alert offer-news" role="status">{news}</p> }
      <div class="day-fields">
        <Field label="Date" type="date" value={edit @draft.date} required/>
        if has_fixed_time(@draft) {
          <label>
            "The day begins at"
            <input aria-label="The day begins at" type="time" value={@real_start} disabled/>
            <small>"Follows the first fixed time"</small>
          </label>
        } else {
          <Field label="The day begins at" type="time" value={edit @draft.start} required/>
        }
      </div>
      if @ids.is_empty() {
        <p class="empty">"Add the day's parts in order, and their times are worked out for you."</p>
      }
      <Sortable
        class="parts"
        items={@ids}
        id={id => id}
        name={id => "part {(@ids.find(id) else 0) + 1}"}
        label="The day's parts"
        by_handle_only
        on.move={move_part(value)}
      >
        view row(id) {
          i = @ids.find(id) else return
          <PartFields
            part={edit @draft.parts[i]}
            number={i + 1}
            span={@spans.get(i)}
            spare={
              if i < @spans.size { timetable.minutes_to_spare(@timings[i], @spans, i) } else { 0 }
            }
            providers={providers}
            places={places}
            on.fix_or_free={keep_start()}
            on.remove={
              @draft.parts.retain(part => part.id.value() != id)
              keep_start()
            }
          />
        }
      </Sortable>
      <div class="row">
        <span class="muted">"Add"</span>
        for kind in Kind.all {
          <button
            type="button"
            class="small"
            aria-label="Add {kind.name}"
            disabled={@ids.size >= max_parts}
            on.click={add_part(kind)}
          >
            <KindIcon kind={kind}/>{kind.label}
          </button>
        }
      </div>
    </div>
    <aside class="card stack">
      <h2>"At a glance"</h2>
      <DayChart bars={@bars}/>
      <PlaceWarnings overview={overview} shown={@draft}/>
      <ChangePreview
        overview={overview}
        revised={@draft.value()}
        problem={@problem}
        moved_under_way={if @keeps_date { moved_under_way(overview, @ids, @spans) } else { none }}
        providers={providers}
        on.keep_time={keep_time(value)}
      />
      <div class="row">
        <button class="primary">"Save the plan"</button>
        <button
          type="button"
          on.click={
            form.reset()
            router.push("/funerals/{overview.id}")
          }
        >
          "Cancel"
        </button>
      </div>
    </aside>
  </form>
}

// The times stop at the first part whose timing isn't filled in. There are none until it's known
// when the day begins.
fn timings_so_far(draft: Draft<Plan>) -> List<Timing> {
  var timings = List<Timing>()
  for part in draft.parts { timings.push(part.timing.value() else break) }
  has_start = if has_fixed_time(draft) {
    timings.any(timing => timing.fixed_at is not none)
  } else {
    draft.start.value() is not none
  }

  if has_start { timings } else { [] }
}

fn has_fixed_time(draft: Draft<Plan>) -> Bool {
  draft.parts.any(part => part.timing.fixed_at.value() is not none)
}

// The saved day's first part, if it's accepted and has begun, and the form gives it another
// beginning. `ids` and `spans` are the form's.
fn moved_under_way(overview: Overview, ids: [Int], spans: [Span]) -> Booking? {
  first = try overview.bookings.first()
  if not first.is_binding or overview.status is :canceled { return none }
  edited = try spans.get(try ids.find(first.part.id))
  if edited.begins == first.span.begins { none } else { first }
}

// If the part begins together with others, the first of them is fixed instead.
fn fix_time(edit draft: Draft<Plan>, position: Int, begins: time.TimeOfDay) {
  var first = position
  while first > 0 and draft.parts[first].timing.is_alongside.value() == true { first -= 1 }
  draft.parts[first].timing.is_alongside.set(false)
  draft.parts[first].timing.fixed_at.set(begins)
}

// Returns what to tell the director.
fn use_offer(edit draft: Draft<Plan>, booking: Booking?) -> Text {
  (some(offering), some(offer)) =
    (booking, booking?.offer) else return "That offer no longer stands, so it hasn't been used."
  position = draft.parts.find_where(part => part.id.value() == offering.part.id)
    else return "You've removed “{offering.part.title}” from this plan, so its offer hasn't been used."

  draft.date.set(offer.date)
  fix_time(edit draft, position, offer.begins)
  "{offering.provider.name} offered {offer_text(offer)}. Nothing changes until you save."
}

// An officiant who is added straight after a venue nearly always takes the service there.
fn share_venue(edit draft: Draft<Plan>) {
  last = draft.parts.size - 1
  if last < 1
      or draft.parts[last].kind.value() != :officiant
      or draft.parts[last - 1].kind.value() != :venue {
    return
  }

  draft.parts[last].timing.is_alongside.set(true)
  if draft.parts[last - 1].place.value() is some(place) { draft.parts[last].place.set(place) }
}
