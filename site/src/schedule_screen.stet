// What a family sees: the order of the day once it's released, and until then, where things stand.
import icons { Icon }
import locale
import widgets/toasts
import ../../src/family { FamilyFuneral }
import ../../src/funeral { Schedule }
import ./layout { Shell }
import ./wording { NameAndPhone, clock_time }

view ScheduleScreen() at "/schedule" in Shell {
  live own_funerals = await Server.family.funerals()

  <title>"Your schedule"</title>
  <main class="flow">
    if @own_funerals.is_empty() {
      <h1>"Your schedule"</h1>
      <p class="empty">
        "There's nothing here yet. Your funeral director will add you to the arrangements."
      </p>
    }
    for own in @own_funerals { <Keepsake own={own}/> }
  </main>
}

view Keepsake(own: FamilyFuneral) {
  <article class="keepsake">
    <div class="dedication">
      <Icon name={icons.flower_2}/>
      <p class="muted">"The funeral of"</p>
      <h1>{own.name}</h1>
    </div>
    match own.news {
      :released(schedule) => <OrderOfDay name={own.name} schedule={schedule}/>
      :being_arranged => {
        <h2>"We're making the arrangements"</h2>
        <p>
          "The times will be here as soon as everyone taking part has agreed to them, and we'll email you then. Please wait until then to announce anything."
        </p>
      }
      :being_rearranged => {
        <h2>"The arrangements are changing"</h2>
        <p>
          "Please don't rely on the earlier times. We'll email you as soon as the schedule is agreed again."
        </p>
      }
      :canceled => <h2>"These arrangements have been canceled"</h2>
    }
    <p class="muted">
      if own.director is some(director) {
        "Your funeral director is " <NameAndPhone contact={director}/>
      } else {
        "Please contact the funeral home with any questions."
      }
    </p>
  </article>
}

view OrderOfDay(name: Str, schedule: Schedule) {
  <h2>{locale.date(schedule.date, :full)}</h2>
  <ol>
    for i, item in schedule.items key i {
      <li>
        <p class="hour">
          {clock_time(item.span.begins)} <small class="muted">
            " until {clock_time(item.span.ends)} "
          </small>
        </p>
        <p class="event">{locale.list(item.titles)} <small class="muted">" {item.place}"</small></p>
      </li>
    }
  </ol>
  if not schedule.message.is_blank() { <p class="message">{schedule.message}</p> }
  <div class="row screen-only">
    <button class="primary" on.click={await copy_text(announcement(name, schedule))}>
      <Icon name={icons.clipboard}/>"Copy to share"
    </button>
    <button on.click={Window.print()}><Icon name={icons.printer}/>"Print"</button>
  </div>
}

fn announcement(name: Str, schedule: Schedule) -> Text {
  lines = schedule.items.map(
    item => "{clock_time(item.span.begins)}: {locale.list(item.titles)}, {item.place}"
  )
  day = locale.date(schedule.date, :full)
  "The funeral of {name}\n{day}\n\n{lines.join("\n")}\n\n{schedule.message}".trim()
}

fn copy_text(text: Str) {
  if await Clipboard.write(text) {
    toasts.show("Copied. You can paste it into a message or a notice.", kind: :success)
  } else {
    toasts.show("Your browser wouldn't copy it. Try printing it instead.", kind: :error)
  }
}
