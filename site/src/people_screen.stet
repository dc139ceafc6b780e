// The directors' list of accounts. Anyone else is refused, and gets the error page.
import fields
import icons { Icon }
import extra/data_table { DataTable }
import widgets/dialog
import widgets/menus { Menu, MenuItem }
import widgets/toasts
import ../../share/contact { Contact }
import ../../src/account
import ../../src/people { Person }
import ../../src/roles { Role }
import ./layout { Field, Shell }

// What the table sorts and searches.
data Row { id: Text, name: Text, role: Text, email: Text, phone: Text }

Row is fields.Fields

view PeopleScreen() at "/people" in Shell {
  live everyone = await Server.people.list()
  live me = await Server.account.me()
  live is_admin = @me.role is :admin
  var is_inviting = false

  live rows = @everyone.map(it => Row {
    id: it.id,
    name: it.name,
    role: it.role.label,
    email: it.email,
    phone: it.phone,
  })

  live columns = [
    data_table.column("name", "Name"),
    data_table.column("role", "Role", filter: true),
    data_table.column("email", "Email"),
    data_table.column("phone", "Phone", sortable: false),
    data_table.actions_column("Manage"),
  ]
  live table = data_table.table(@rows, row => row.id, @columns, default_sort: "name")

  <title>"People"</title>
  <main class="flow">
    <header>
      <hgroup><h1>"People"</h1><p>"Your providers, families and colleagues."</p></hgroup>
      <button class="primary" on.click={@is_inviting = true}>
        <Icon name={icons.user_plus}/>"Invite someone"
      </button>
    </header>
    <DataTable table={@table} label="People">
      view cell(row, field) {
        person = @everyone.first_where(it => it.id == row.id) else return
        match field {
          "name" => <NameCell person={person}/>
          "actions" => if person.may_change { <PersonMenu person={person} is_admin={@is_admin}/> }
          else => "{@table.cell_text(row, field)}"
        }
      }
    </DataTable>
    if @is_inviting {
      <InviteDialog is_admin={@is_admin} on.close={@is_inviting = false}/>
    }
  </main>
}

view NameCell(person: Person) {
  "{person.name} "
  if person.account.is_invited { <span class="badge">"Invited"</span> }
  if person.account.is_disabled { <span class="badge danger">"Disabled"</span> }
}

view PersonMenu(person: Person, is_admin: Bool) {
  <Menu class="ghost icon small" aria-label="Manage {person.name}">
    view label() { <Icon name={icons.ellipsis}/> }
    for role in Role.all if is_admin and role != person.role {
      <MenuItem on.click={await Server.people.set_role(person.id, role)}>
        "Make {role.name}"
      </MenuItem>
    }
    <MenuItem
      on.click={await Server.people.set_disabled(person.id, not person.account.is_disabled)}
    >
      if person.account.is_disabled { "Enable" } else { "Disable" }
    </MenuItem>
    if person.account.is_invited {
      <MenuItem on.click={await invite_again(person)}>"Send the invitation again"</MenuItem>
      <MenuItem on.click={await Server.people.withdraw(person.id)}>
        "Withdraw the invitation"
      </MenuItem>
    }
  </Menu>
}

fn invite_again(person: Person) {
  await Server.people.invite(
    Contact { name: person.name, phone: person.phone },
    person.email,
    person.role,
  )
  toasts.show("A new invitation is on its way.", kind: :success)
}

view InviteDialog(is_admin: Bool, on.close) {
  <dialog.Dialog aria-label="Invite someone new" on.close={on.close()}>
    <h2>"Invite someone"</h2>
    <form
      on.submit={
        await Server.people.invite(form)
        toasts.show("The invitation is on its way.", kind: :success)
        on.close()
      }
    >
      <Field label="Their name" name="name" required autocomplete="off"/>
      <Field label="Their email" name="email" type="email" required autocomplete="off"/>
      <Field label="Their phone (optional)" name="phone" type="tel" autocomplete="off"/>
      <label>
        "Their role"
        <select name="role" value="provider">
          for role in Role.all if is_admin or role is :family | :provider {
            <option value={role}>{role.label}</option>
          }
        </select>
      </label>
      if is_admin {
        <p class="muted">"An admin can demote or disable any other admin, including you."</p>
      }
      <footer>
        <button type="button" on.click={on.close()}>"Cancel"</button>
        <button class="primary">"Invite"</button>
      </footer>
    </form>
  </dialog.Dialog>
}
