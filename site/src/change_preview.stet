// Tells a director whom a change would ask again, before she saves it.
import ../../share/plan { Plan }
import ../../share/preview { Preview }
import ../../src/funerals { Overview }
import ../../src/people { Provider }
import ./wording { phone_reminder }

// `revised` is none while the form has a mistake or a gap in it. `problem` says why its times would
// be refused. `children` go first, and are read out with the rest.
pub view ChangePreview(
  overview: Overview,
  revised: Plan?,
  problem: Text?,
  providers: List<Provider>,
  children: view(),
) {
  <div class="change-preview stack" role="status">
    children()
    if problem is some(why) {
      <p class="alert danger">{why}</p>
    } else if overview.status is :draft {
      <p class="muted">"This is a draft, so saving it asks nobody."</p>
    } else if revised is some(complete) {
      <Consequences
        overview={overview}
        revised={complete.with_ids_from(overview.plan)}
        providers={providers}
      />
    } else {
      <p class="muted">"Fill in every part to see who would be asked."</p>
    }
  </div>
}

view Consequences(overview: Overview, revised: Plan, providers: List<Provider>) {
  change = Preview.of(overview.plan, revised)
  dropped = List
    .filled_by(overview.bookings.size, i => i)
    .filter(i => change.is_dropped[i])
    .map(i => copy overview.bookings[i])

  if not change.has_new_terms {
    <p class="muted">"No time or place has changed, so every answer stands."</p>
    return
  }
  <ul class="list">
    for i, part in revised.parts if change.is_asked[i] {
      name = providers.first_where(it => it.id == part.provider_id)?.name else "Choose a provider"
      <li>
        <div>{name} <small>" {part.title} "</small></div>
        <span class="badge warning">"Will be asked"</span>
      </li>
    }
    for booking in dropped key booking.part.id {
      <li>
        <div>{booking.provider.name} <small>" {booking.part.title} "</small></div>
        <span class="badge">"No longer needed"</span>
      </li>
    }
  </ul>
  if phone_reminder(dropped) is some(reminder) { <p class="alert warning">{reminder}</p> }
  if change.is_asked.has(false) {
    <p class="muted">"Every other answer stands."</p>
  }
  if overview.status is :released {
    <p class="alert warning">
      "Saving takes the schedule back from the family, until you release it again."
    </p>
  }
}
