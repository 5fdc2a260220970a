// A director's list of accounts.
import fields
import icons { Icon }
import extra/data_table { DataTable }
import widgets/dialog
import widgets/menus
import widgets/toasts
import ../../src/people { Person }
import ../../src/roles { Role }
import ./form_parts { Field }
import ./layout { Shell }
import ./wording { role_label }

data PersonRow { id: Text, name: Text, email: Text, role: Text, status: Text }

PersonRow is fields.Fields

fn person_row(person: Person) -> PersonRow {
  PersonRow {
    id: person.id,
    name: person.name,
    email: person.email,
    role: role_label(person.role),
    status: if person.is_disabled {
      "Disabled"
    } else if person.is_invited {
      "Invited"
    } else {
      "Active"
    },
  }
}

view PeopleScreen() at "/people" in Shell {
  live everyone = await Server.people.list()
  var is_inviting = false

  <title>"People"</title>
  <main class="flow">
    <header>
      <hgroup>
        <h1>"People"</h1>
        <p>"A parent sees nothing until you add them to a child, under Children."</p>
      </hgroup>
      <button class="primary" on.click={@is_inviting = true}>
        <Icon name={icons.plus}/>"Invite someone"
      </button>
    </header>
    <PeopleTable everyone={@everyone}/>
  </main>
  if @is_inviting { <InviteDialog on.close={@is_inviting = false}/> }
}

view PeopleTable(everyone: [Person]) {
  live rows = everyone.map(person_row)
  live columns = [
    data_table.column("name", "Name", also_shows: ["email"]),
    data_table.column("role", "Role", filter: true),
    data_table.column("status", "Status", filter: true),
    data_table.actions_column("Actions"),
  ]
  live table = data_table.table(@rows, row => row.id, @columns, default_sort: "name")

  <DataTable table={@table} label="Accounts">
    view cell(row, field) {
      if field == "name" {
        <div>{row.name}</div>
        <small class="muted">{row.email}</small>
      } else if field != "actions" {
        "{@table.cell_text(row, field)}"
      } else if everyone.first_where(it => it.id == row.id) is some(person) and person.may_change {
        <PersonMenu person={person}/>
      }
    }
  </DataTable>
}

table what_it_allows(role: Role) -> Str {
  :parent    => "A parent reads only their own children's reports."
  :caregiver => "A caregiver can read and write every child's report."
  :director  => "A director can change everything, and can demote or disable you."
}

view PersonMenu(person: Person) {
  fn give(role: Role) {
    if await dialog.confirm(
      "Make {person.name} a {role.name}?",
      what_it_allows(role),
      accept: "Change role",
    ) {
      await Server.people.set_role(person.id, role)
    }
  }

  fn invite_again() {
    await Server.people.invite(person.name, person.email, person.role)
    toasts.show("A new invitation is on its way.", kind: :success)
  }

  <menus.Menu class="ghost icon" aria-label="More for {person.email}">
    view label() { <Icon name={icons.ellipsis_vertical}/> }
    for role in Role.all if role != person.role {
      <menus.MenuItem on.click={await give(role)}>"Make a {role.name}"</menus.MenuItem>
    }
    <menus.MenuItem on.click={await Server.people.set_disabled(person.id, not person.is_disabled)}>
      if person.is_disabled { "Enable" } else { "Disable" }
    </menus.MenuItem>
    if person.is_invited {
      <menus.MenuItem on.click={await invite_again()}>"Invite again"</menus.MenuItem>
      <menus.MenuItem on.click={await Server.people.withdraw(person.id)}>
        "Withdraw invitation"
      </menus.MenuItem>
    }
  </menus.Menu>
}

view InviteDialog(on.close) {
  <dialog.Dialog aria-label="New invitation" on.close={on.close()}>
    <form
      on.submit={
        await Server.people.invite(form)
        toasts.show("The invitation is on its way.", kind: :success)
        on.close()
      }
    >
      <h2>"New invitation"</h2>
      <Field label="Their name" name="name" required autofocus autocomplete="off"/>
      <Field label="Their email" name="email" type="email" required autocomplete="off"/>
      <label>
        "Their role"
        <select name="role">
          for role in Role.all { <option value={role}>{role_label(role)}</option> }
        </select>
      </label>
      <small class="muted">{Role.all.map(role => Text(what_it_allows(role))).join(" ")}</small>
      <footer>
        <button class="primary">"Invite"</button>
        <button type="button" on.click={on.close()}>"Cancel"</button>
      </footer>
    </form>
  </dialog.Dialog>
}
