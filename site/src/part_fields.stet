// The fields for one part of the day.
import editing { Draft }
import icons { Icon }
import text_search
import widgets/combobox { Combobox }
import ../../share/plan { Part, Place }
import ../../share/timetable { Span, Timing }
import ../../src/people { Provider }
import ./layout { Field }
import ./wording { KindIcon, span_text }

pub view PartFields(
  edit part: Draft<Part>,
  number: Int,
  span: Span?,
  providers: List<Provider>,
  places: List<Text>,
  on.remove,
) {
  <div class="part" role="group" aria-label="Part {number}">
    <div class="row part-heading">
      <KindIcon kind={@part.kind.value() else :other}/>
      <strong class="part-time">
        if span is some(known) { {span_text(known)} } else { "No time yet" }
      </strong>
      <button
        type="button"
        class="ghost icon small end"
        aria-label="Remove part {number}"
        on.click={on.remove()}
      >
        <Icon name={icons.trash_2}/>
      </button>
    </div>
    <Field label="Title" aria-label="Title of part {number}" value={edit @part.title} required/>
    <div>
      <label>
        "Provider"
        <select aria-label="Provider of part {number}" value={edit @part.provider_id} required>
          <option value="">"Choose…"</option>
          for provider in providers { <option value={provider.id}>{provider.name}</option> }
        </select>
      </label>
    </div>
    <PlaceField place={edit @part.place} number={number} places={places}/>
    <TimingFields timing={edit @part.timing} number={number}/>
    <div class="whole">
      <textarea
        aria-label="Instructions for part {number}"
        placeholder="Instructions for the provider (optional)"
        rows="1"
        value={edit @part.instructions}
      ></textarea>
    </div>
  </div>
}

// Offers the places of earlier funerals.
view PlaceField(edit place: Draft<Place>, number: Int, places: List<Text>) {
  live typed = @place.text()
  live offered = places.filter(it => it != @typed and text_search.contains(it, @typed))

  <div>
    <label>
      "Place"
      <Combobox
        aria-label="Place of part {number}"
        form-part={edit @place}
        text={@typed}
        options={@offered[..min(@offered.size, 8)]}
        on.input={editing.enter(edit @place, value)}
        on.pick={editing.enter(edit @place, value)}
      >
        view row(option) { {option} }
      </Combobox>
    </label>
  </div>
}

view TimingFields(edit timing: Draft<Timing>, number: Int) {
  live has_travel = number > 1 and @timing.is_alongside.value() != true

  <div class="minutes">
    <Field
      label="Length (min)"
      aria-label="Length of part {number}"
      inputmode="numeric"
      value={edit @timing.length}
      required
    />

    // A mistake in this field stops the form, so it stays open until that's mended.
    if @has_travel or @timing.travel.value() is none {
      <Field
        label="Travel here (min)"
        aria-label="Travel to part {number}"
        inputmode="numeric"
        value={edit @timing.travel}
        required
      />
    }
  </div>
  if number > 1 {
    <label class="whole">
      <input type="checkbox" checked={edit @timing.is_alongside}/>
      "Begins together with the part above"
    </label>
  }
}
