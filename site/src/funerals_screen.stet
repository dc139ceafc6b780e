// A director's list of funerals, and the form that opens another.
import fields
import icons { Icon }
import locale
import router
import time
import extra/data_table { DataTable }
import widgets/dialog
import widgets/tabs
import ../../src/arranging
import ../../src/funerals { Summary }
import ./layout { Field, Shell }
import ./wording { StatusBadge, status_text }

table Shelf | label: Str {
  upcoming  | "Upcoming"
  past      | "Past"
  canceled  | "Canceled"
}

fn shelf_of(summary: Summary) -> Shelf {
  if summary.status is :canceled { :canceled } else if summary.is_over { :past } else { :upcoming }
}

view FuneralsScreen(edit shelf: Shelf = :upcoming) at "/funerals" in Shell {
  live summaries = await Server.funerals.list()
  live upcoming = @summaries.filter(summary => shelf_of(summary) is :upcoming)
  var is_opening = false

  <title>"Funerals"</title>
  <main class="flow">
    <header>
      <h1>"Funerals"</h1>
      <button class="primary" on.click={@is_opening = true}>
        <Icon name={icons.plus}/>"New funeral"
      </button>
    </header>
    <dl class="stats">
      for status in [funerals.Status.declined, :waiting, :on_hold, :ready, :released] {
        <div>
          <dt>{status_text(status)}</dt><dd>"{@upcoming.count(it => it.status == status)}"</dd>
        </div>
      }
    </dl>
    <tabs.Tabs
      id="shelves"
      aria-label="Which funerals"
      items={Shelf.all}
      selected={@shelf}
      on.select={@shelf = value}
    >
      view label(tab) { {tab.label} }
    </tabs.Tabs>
    <tabs.Panel id="shelves">
      <FuneralTable
        key={@shelf}
        shelf={@shelf}
        summaries={@summaries.filter(it => shelf_of(it) == @shelf)}
      />
    </tabs.Panel>
    if @is_opening { <OpenDialog on.close={@is_opening = false}/> }
  </main>
}

// What the table sorts and searches.
data Row { id: Text, name: Text, date: time.Date, status: Text, accepted: Text, waiting_for: Text }

Row is fields.Fields

fn Row.new(summary: Summary) -> Row {
  Row {
    id: summary.id,
    name: summary.name,
    date: summary.date,
    status: status_text(summary.status),
    accepted: if summary.status is :draft {
      "Not sent"
    } else {
      "{summary.accepted_count} of {summary.part_count}"
    },
    waiting_for: summary.waiting_for.join(", "),
  }
}

view FuneralTable(shelf: Shelf, summaries: List<Summary>) {
  live columns = [
    data_table.column("name", "Funeral of"),
    data_table.column("date", "Day"),
    data_table.column("status", "Status", filter: true),
    data_table.column("accepted", "Accepted", sortable: false),
    data_table.column("waiting_for", "Yet to answer", sortable: false, cell_class: "names-cell"),
  ]
  live table = data_table.table(
    summaries.map(it => Row(it)),
    row => row.id,
    @columns,
    default_sort: if shelf is :upcoming { "date" } else { "-date" },
  )

  if summaries.is_empty() {
    <p class="empty">"There are no {shelf.name} funerals."</p>
  } else {
    <DataTable table={@table} label="Funerals">
      view cell(row, field) {
        summary = summaries.first_where(it => it.id == row.id) else return
        match field {
          "name" => <a class="row-link" href="/funerals/{row.id}">{row.name}</a>
          "date" => "{locale.date(row.date, :short_weekday)}, {locale.date(row.date)}, {locale.time(summary.start)}"
          "status" => <StatusCell summary={summary}/>
          else => "{@table.cell_text(row, field)}"
        }
      }
    </DataTable>
  }
}

view StatusCell(summary: Summary) {
  <div class="row">
    <StatusBadge status={summary.status}/>
    if summary.needs_provider { <span class="badge danger">"Needs a provider"</span> }
    if summary.needs_director { <span class="badge danger">"Needs a director"</span> }
  </div>
}

view OpenDialog(on.close) {
  <dialog.Dialog aria-label="Open a funeral" on.close={on.close()}>
    <h2>"New funeral"</h2>
    <form
      on.submit={
        id = await Server.arranging.open(form)
        router.push("/funerals/{id}/plan")
      }
    >
      <Field label="Name of the person who has died" name="name" required autocomplete="off"/>
      <Field label="Date" name="date" type="date" required/>
      <Field label="The day begins at" name="start" type="time" value="10:00" required/>
      <footer>
        <button type="button" on.click={on.close()}>"Cancel"</button>
        <button class="primary">"Plan the day"</button>
      </footer>
    </form>
  </dialog.Dialog>
}
