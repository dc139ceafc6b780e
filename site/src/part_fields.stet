// The fields for one part of the day.
import editing { Draft }
import icons { Icon }
import text_search
import widgets/combobox { Combobox }
import ../../share/plan { Part, Place, ProviderId }
import ../../share/timetable { Span, Timing }
import ../../src/account_state { AccountState }
import ../../src/people { Provider }
import ./layout { Field }
import ./wording { FixedBadge, KindIcon, span_text }

pub view PartFields(
  edit part: Draft<Part>,
  number: Int,
  span: Span?,
  spare: Int,
  providers: List<Provider>,
  places: List<Text>,
  on.fix_or_free,
  on.remove,
) {
  <div class="part" role="group" aria-label="Part {number}">
    <div class="row part-heading">
      <KindIcon kind={@part.kind.value() else :other}/>
      <strong class="part-time">
        if span is some(known) { {span_text(known)} } else { "No time yet" }
      </strong>
      if @part.timing.fixed_at.value() is not none { <FixedBadge/> }
      if spare > 0 { <small class="spare muted">"{spare} min to spare"</small> }
      if spare < 0 { <span class="spare badge danger">"{-spare} min short"</span> }
      <button
        type="button"
        class="ghost icon small end"
        aria-label="Remove part {number}"
        on.click={on.remove()}
      >
        <Icon name={icons.trash_2}/>
      </button>
    </div>
    <Field label="Title" aria-label="Title of part {number}" value={edit @part.title} required/>
    <ProviderField provider_id={edit @part.provider_id} number={number} providers={providers}/>
    <PlaceField place={edit @part.place} number={number} places={places}/>
    <TimingFields timing={edit @part.timing} number={number} on.fix_or_free={on.fix_or_free()}/>
    <div class="whole">
      <textarea
        aria-label="Instructions for part {number}"
        placeholder="Instructions for the provider (optional)"
        rows="1"
        value={edit @part.instructions}
      ></textarea>
    </div>
  </div>
}

view ProviderField(edit provider_id: Draft<ProviderId>, number: Int, providers: List<Provider>) {
  live former_id = if providers.any(it => it.id == @provider_id.text()) {
    none
  } else {
    @provider_id.value()
  }

  <div>
    <label>
      "Provider"
      <select aria-label="Provider of part {number}" value={edit @provider_id} required>
        <option value="">"Choose…"</option>
        if @former_id is some(id) { <option value={id}>"Needs replacing"</option> }
        for provider in providers { <option value={provider.id}>{provider.name}</option> }
      </select>
      if @former_id is some(id) { <FormerProvider id={id}/> }
    </label>
  </div>
}

view FormerProvider(id: Text) {
  live everyone = Server.people.list()

  // The list has every account but the withdrawn ones, whose names are erased too.
  if @everyone is some(known) {
    former = known.first_where(it => it.id == id)
    why = why_replaced(former?.account else :withdrawn, former?.name else "")
    <small class="former danger">"{why} Choose someone else."</small>
  }
}

fn why_replaced(account: AccountState, name: Str) -> Text {
  match account {
    :withdrawn => "This provider's invitation was withdrawn."
    :disabled | :invited_and_disabled => "This was {name}, whose account is disabled."
    :active | :invited => "This was {name}, who is no longer a provider."
  }
}

// Offers the places of earlier funerals.
view PlaceField(edit place: Draft<Place>, number: Int, places: List<Text>) {
  live typed = @place.text()
  live offered = places.filter(it => it != @typed and text_search.contains(it, @typed))

  <div>
    <label>
      "Place"
      <Combobox
        aria-label="Place of part {number}"
        form-part={edit @place}
        text={@typed}
        options={@offered[..min(@offered.size, 8)]}
        on.input={editing.enter(edit @place, value)}
        on.pick={editing.enter(edit @place, value)}
      >
        view row(option) { {option} }
      </Combobox>
    </label>
  </div>
}

view TimingFields(edit timing: Draft<Timing>, number: Int, on.fix_or_free) {
  live has_travel = number > 1 and @timing.is_alongside.value() != true
  live is_fixed = @timing.fixed_at.value() is not none

  fn free() {
    @timing.fixed_at.set(none)
    on.fix_or_free()
  }

  <div class="minutes">
    <Field
      label="Length (min)"
      aria-label="Length of part {number}"
      inputmode="numeric"
      value={edit @timing.length}
      required
    />

    // A mistake in this field stops the form, so it stays open until that's mended.
    if @has_travel or @timing.travel.value() is none {
      <Field
        label="Travel here (min)"
        aria-label="Travel to part {number}"
        inputmode="numeric"
        value={edit @timing.travel}
        required
      />
    }
  </div>
  if number > 1 {
    <label class="together">
      <input type="checkbox" checked={edit @timing.is_alongside} on.change={if checked { free() }}/>
      "Begins together with the part above"
    </label>
  }

  // A colleague's change can leave a part with both, so this stays open until that's mended.
  if number == 1 or @has_travel or @is_fixed {
    <div class="fixing">
      <Field
        label="Fixed time (optional)"
        aria-label="Fixed time of part {number}"
        type="time"
        value={edit @timing.fixed_at}
        on.input={
          // A part that was moved to the top may still be marked as beginning with another.
          if @is_fixed { @timing.is_alongside.set(false) }
          on.fix_or_free()
        }
      />
      if not @timing.fixed_at.text().is_empty() {
        <button type="button" aria-label="Free part {number}" on.click={free()}>"Free"</button>
      }
    </div>
  }
}
