// Where a director lays out the day. Nothing is saved, and nobody is asked, until she presses Save.
import drafts
import editing { Draft }
import router
import time
import extra/sortable { Sortable }
import ../../share/plan { Kind, Plan, max_parts }
import ../../src/arranging
import ../../src/funerals { Overview }
import ../../src/people { Provider }
import ./change_preview { ChangePreview }
import ./day_chart { Bar, DayChart }
import ./delay_notice { DelayNotice }
import ./layout { Field, Shell }
import ./offer_trial { OfferTrial, plan_form }
import ./part_fields { PartFields }
import ./place_warning { PlaceWarnings, parts_apart }
import ./plan_draft { DaySoFar, add_part, has_fixed_time, move_part }
import ./retiming { Retiming, start_memory }
import ./wording { KindIcon }

// `offer_for` is the id of a part whose provider's offer is to be tried.
view PlanScreen(id: Text, edit offer_for: Int? = none) at "/funerals/{id}/plan" in Shell {
  live overview = await Server.funerals.one(id)
  live providers = await Server.people.providers()
  live places = await Server.funerals.places()

  <title>"Plan the day"</title>
  <main class="flow">
    <hgroup><h1>"Plan the day"</h1><p>"The funeral of {@overview.details.name}"</p></hgroup>
    if not @providers.any(provider => provider.role is :provider) {
      <p class="alert">
        <span>
          "You have no providers yet. " <a href="/people">"Invite them under People"</a> " first."
        </span>
      </p>
    }
    <PlanForm
      overview={@overview}
      providers={@providers}
      places={@places}
      offer_for={edit @offer_for}
    />
  </main>
}

view PlanForm(
  overview: Overview,
  providers: List<Provider>,
  places: List<Text>,
  edit offer_for: Int?,
) {
  var draft = Draft.of(overview.plan)
  live day = DaySoFar.of(@draft, overview.plan.start)
  live ids = @day.ids
  live starts = start_memory(@day.start, overview.plan.start)
  live bars =
    List.filled_by(@day.spans.size, i => Bar { title: @day.titles[i], span: @day.spans[i] })

  fn retime(change: Retiming) {
    last_start = @starts.last
    retiming.retime(edit @draft, change, last_start)
  }

  <form
    id={plan_form}
    class="plan"
    edits={edit @draft}
    key={overview.id}
    on.submit={
      await Server.arranging.revise(overview.id, form)
      router.push("/funerals/{overview.id}")
    }
  >
    <div class="stack">
      <drafts.Autosave name={plan_form}/>
      <OfferTrial
        overview={overview}
        day={@day}
        offer_for={edit @offer_for}
        on.retime={retime(value)}
      />
      <DayFields draft={edit @draft} start={@day.start}/>
      <PartList ids={@ids} on.move={move_part(edit @draft, value.from.index, value.to.index)}>
        // The rows are drawn here. A view that took the whole draft would redraw all at each key.
        view row(id) {
          i = @ids.find(id) else return
          <PartFields
            part={edit @draft.parts[i]}
            number={i + 1}
            span={@day.spans.get(i)}
            spare={@day.minutes_to_spare(i)}
            providers={providers}
            places={places}
            on.fix_or_free={retime(:typed)}
            on.remove={retime(:remove(id))}
          />
        }
      </PartList>
      <AddButtons is_full={@ids.size >= max_parts} on.add={add_part(edit @draft, value)}/>
    </div>
    <aside class="card stack">
      <h2>"At a glance"</h2>
      <DayChart bars={@bars}/>
      <PlaceWarnings apart={parts_apart(overview, @draft)}/>
      <ChangePreview
        overview={overview}
        revised={@draft.value()}
        problem={@day.problem}
        providers={providers}
      >
        <DelayNotice overview={overview} day={@day} on.retime={retime(value)}/>
      </ChangePreview>
      <div class="row">
        <button class="primary">"Save the plan"</button>
        <button
          type="button"
          on.click={
            form.reset()
            router.push("/funerals/{overview.id}")
          }
        >
          "Cancel"
        </button>
      </div>
    </aside>
  </form>
}

view DayFields(edit draft: Draft<Plan>, start: time.TimeOfDay?) {
  <div class="day-fields">
    <Field label="Date" type="date" value={edit @draft.date} required/>
    if has_fixed_time(@draft) {
      <label>
        "The day begins at"
        <input aria-label="The day begins at" type="time" value={start} disabled/>
        <small>"Follows the first fixed time"</small>
      </label>
    } else {
      <Field label="The day begins at" type="time" value={edit @draft.start} required/>
    }
  </div>
}

view PartList(ids: List<Int>, row: view(Int), on.move: sortable.Move<Int>) {
  if ids.is_empty() {
    <p class="empty">"Add the day's parts in order, and their times are worked out for you."</p>
  }
  <Sortable
    class="parts"
    items={ids}
    id={id => id}
    name={id => "part {(ids.find(id) else 0) + 1}"}
    label="The day's parts"
    by_handle_only
    row={row}
    on.move={on.move(value)}
  />
}

view AddButtons(is_full: Bool, on.add: Kind) {
  <div class="row">
    <span class="muted">"Add"</span>
    for kind in Kind.all {
      <button
        type="button"
        class="small"
        aria-label="Add {kind.name}"
        disabled={is_full}
        on.click={on.add(kind)}
      >
        <KindIcon kind={kind}/>{kind.label}
      </button>
    }
  </div>
}
