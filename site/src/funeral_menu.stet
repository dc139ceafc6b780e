// What a director seldom does to a funeral.
import calls
import editing { Draft }
import icons { Icon }
import router
import widgets/dialog
import widgets/menus { Menu, MenuItem }
import ../../src/arranging { Version }
import ../../src/funerals { Overview }
import ./layout { Field }
import ./wording { phone_reminder }

pub view FuneralMenu(overview: Overview) {
  live decision = calls.deciding_on(Version { id: overview.id, plan: overview.plan })
  var is_editing = false

  action delete_draft() {
    skip if running

    if await dialog.confirm("Delete this draft?", accept: "Delete it", is_destructive: true) {
      await Server.arranging.delete(@decision.seen)
      router.replace("/funerals")
    }
  }

  action cancel_funeral() {
    skip if running

    told: Text = match phone_reminder(overview.bookings) {
      none => "Every provider will be told that they aren't needed."
      some(reminder) => "{reminder} Any other provider will be told that they aren't needed."
    }

    if await dialog.confirm(
      "Cancel this funeral?",
      "{told} This can't be undone.",
      accept: "Cancel it",
      decline: "Keep it",
      is_destructive: true,
    ) {
      await Server.arranging.cancel(@decision.seen)
    }
  }

  <Menu class="icon screen-only" aria-label="More">
    view label() { <Icon name={icons.ellipsis}/> }
    <MenuItem on.click={@is_editing = true}>"Edit the name and message"</MenuItem>
    <MenuItem on.click={Window.print()}>"Print the running order"</MenuItem>
    if not overview.is_mine {
      <MenuItem on.click={await Server.arranging.take_over(overview.id)}>
        "Take over as its director"
      </MenuItem>
    }
    if overview.status is :draft {
      <MenuItem on.click={delete_draft()}>"Delete the draft"</MenuItem>
    } else if overview.status is not :canceled and not overview.is_over {
      <MenuItem on.click={cancel_funeral()}>"Cancel the funeral"</MenuItem>
    }
  </Menu>
  if @is_editing {
    <DetailsDialog overview={overview} on.close={@is_editing = false}/>
  }
}

view DetailsDialog(overview: Overview, on.close) {
  var draft = Draft.of(overview.details)

  <dialog.Dialog aria-label="Name and message" on.close={on.close()}>
    <h2>"Name and message"</h2>
    <form
      edits={edit @draft}
      key={overview.id}
      on.submit={
        await Server.arranging.set_details(overview.id, form)
        on.close()
      }
    >
      <Field label="Name of the person who has died" value={edit @draft.name} required/>
      <div>
        <label>
          "Message under the family's schedule"
          <textarea
            rows="3"
            placeholder="Family flowers only, please."
            value={edit @draft.message}
          ></textarea>
        </label>
      </div>
      <footer>
        <button type="button" on.click={on.close()}>"Cancel"</button>
        <button class="primary">"Save"</button>
      </footer>
    </form>
  </dialog.Dialog>
}
