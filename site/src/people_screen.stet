// The managers' list of accounts. For anyone else the query is refused, and they get the error
// page.
import fields
import icons { Icon }
import extra/data_table { DataTable }
import widgets/dialog
import widgets/menus
import widgets/toasts
import ../../src/people { Person }
import ../../src/roles { Role }
import ./layout { Field, Shell }

table role_label(role: Role) -> Str {
  :researcher => "Researcher"
  :technician => "Technician"
  :manager    => "Manager"
}

table role_summary(role: Role) -> Str {
  :researcher => "Orders sets and tests them, without seeing which variant has which code."
  :technician => "Sees which variant has which code, and labels and delivers the sets."
  :manager    => "Gives out roles, and can demote or disable any other manager, including you."
}

data Row { id: Text, name: Text, email: Text, role: Text, status: Text }

Row is fields.Fields

fn row_for(person: Person) -> Row {
  status = if person.is_disabled {
    "Disabled"
  } else if person.is_invited {
    "Invited"
  } else {
    "Active"
  }

  Row {
    id: person.id,
    name: person.name,
    email: person.email,
    role: role_label(person.role),
    status,
  }
}

view PeopleScreen() at "/people" in Shell {
  live everyone = await Server.people.list()
  live columns = [
    data_table.column("name", "Name"),
    data_table.column("email", "Email"),
    data_table.column("role", "Role", filter: true),
    data_table.column("status", "Status", filter: true),
    data_table.actions_column("Changes"),
  ]
  live table =
    data_table.table(@everyone.map(row_for), row => row.id, @columns, default_sort: "name")
  var is_inviting = false

  <title>"People"</title>
  <header>
    <hgroup>
      <h1>"People"</h1>
      <p>"Only technicians see which variant has which code before a set is locked."</p>
    </hgroup>
    <button class="primary" on.click={@is_inviting = true}>
      <Icon name={icons.plus}/>"Invite someone"
    </button>
  </header>
  <DataTable table={@table} label="People">
    view cell(row, field) {
      if field != "actions" {
        "{@table.cell_text(row, field)}"
      } else if @everyone.first_where(it => it.id == row.id and it.may_change) is some(person) {
        <PersonMenu person={person}/>
      }
    }
  </DataTable>
  if @is_inviting { <InviteDialog on.close={@is_inviting = false}/> }
}

view PersonMenu(person: Person) {
  action give_role(role: Role) {
    skip if running

    question = "Make {person.name} a {role.name}?"
    if await dialog.confirm(question, detail: role_summary(role), accept: "Change the role") {
      await Server.people.set_role(person.id, role)
    }
  }

  <menus.Menu class="ghost icon small" aria-label="Change {person.email}">
    view label() { <Icon name={icons.ellipsis}/> }
    for role in Role.all.filter(it => it != person.role) key role {
      <menus.MenuItem on.click={give_role(role)}>"Make {role.name}"</menus.MenuItem>
    }
    <menus.MenuItem on.click={Server.people.set_disabled(person.id, not person.is_disabled)}>
      if person.is_disabled { "Enable" } else { "Disable" }
    </menus.MenuItem>
    if person.is_invited {
      <menus.MenuItem on.click={Server.people.withdraw(person.id)}>
        "Withdraw the invitation"
      </menus.MenuItem>
    }
  </menus.Menu>
}

view InviteDialog(on.close) {
  var role = Role.researcher

  <dialog.Dialog aria-label="Invite someone" on.close={on.close()}>
    <form
      on.submit={
        await Server.people.invite(form)
        toasts.show("They've been emailed a link to choose a password.", kind: :success)
        on.close()
      }
    >
      <h2>"Invite someone"</h2>
      <Field label="Their name" name="name" required autocomplete="off" autofocus/>
      <Field label="Their email" name="email" type="email" required autocomplete="off"/>
      <label>
        "Their role"
        <select name="role" value={edit @role}>
          for choice in Role.all key choice { <option value={choice}>{role_label(choice)}</option> }
        </select>
      </label>
      <p class="muted">{role_summary(@role)}</p>
      <footer>
        <button type="button" on.click={on.close()}>"Cancel"</button>
        <button class="primary">"Invite"</button>
      </footer>
    </form>
  </dialog.Dialog>
}
