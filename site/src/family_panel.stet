// Where a director says who may see a funeral's schedule.
import icons { Icon }
import widgets/dialog
import ../../src/family
import ../../src/funerals { Overview, Relative }
import ./layout { Field }
import ./wording { NameAndPhone, NotJoined }

pub view FamilyPanel(overview: Overview) {
  var is_adding = false

  <section class="stack">
    <h2>"Family"</h2>
    if overview.family.is_empty() {
      <p class="muted">"Add those who should see the schedule once it's released."</p>
    } else {
      <ul class="list relatives">
        for relative in overview.family {
          <li>
            <div>
              <span>
                <NameAndPhone contact={relative.contact}/>
                if relative.account.is_disabled { " " <span class="badge danger">"Disabled"</span> }
              </span>
              match relative.account {
                :active | :disabled => {}
                :invited | :invited_and_disabled => <NotJoined/>
                :withdrawn => <NotJoined advice="Their invitation was withdrawn. Add them again here."/>
              }
            </div>
            <button
              class="ghost icon small screen-only"
              aria-label="Remove {relative.contact.name}"
              on.click={await remove(overview.id, relative)}
            >
              <Icon name={icons.x}/>
            </button>
          </li>
        }
      </ul>
    }
    if overview.status is not :canceled {
      <p class="screen-only">
        <button on.click={@is_adding = true}>
          <Icon name={icons.user_plus}/>"Add a family member"
        </button>
      </p>
    }
    if @is_adding {
      <AddDialog id={overview.id} on.close={@is_adding = false}/>
    }
  </section>
}

fn remove(funeral_id: Text, relative: Relative) {
  detail = "They won't be able to see this funeral, or be told if it changes."
  if await dialog.confirm(
    "Remove {relative.contact.name}?",
    detail,
    accept: "Remove",
    is_destructive: true,
  ) {
    await Server.family.remove(funeral_id, relative.id)
  }
}

view AddDialog(id: Text, on.close) {
  <dialog.Dialog aria-label="New family member" on.close={on.close()}>
    <h2>"Add a family member"</h2>
    <form
      on.submit={
        await Server.family.add(id, form)
        on.close()
      }
    >
      <Field label="Their name" name="name" required autocomplete="off"/>
      <Field label="Their email" name="email" type="email" required autocomplete="off"/>
      <Field label="Their phone (optional)" name="phone" type="tel" autocomplete="off"/>
      <p class="muted">"If they have no account yet, they'll be emailed an invitation."</p>
      <footer>
        <button type="button" on.click={on.close()}>"Cancel"</button>
        <button class="primary">"Add them"</button>
      </footer>
    </form>
  </dialog.Dialog>
}
