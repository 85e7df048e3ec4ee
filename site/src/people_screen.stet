// The office's list of accounts. For anyone else the query is refused, and they get the error page.
import fields
import icons { Icon }
import extra/data_table { DataTable }
import widgets/dialog
import widgets/menus
import ../../src/account
import ../../src/people { Person }
import ../../src/roles { Role }
import ./layout { EmailField, Field, Shell }

table powers(role: Role) -> Str {
  :member => "Members can apply, and give references."
  :staff  => "Staff set up scholarships and read the complete files, but can't apply."
  :admin  => "Admins do all that staff do, and can demote or disable any other admin, including you."
}

view PeopleScreen() at "/people" in Shell {
  live everyone = await Server.people.list()
  live me = await Server.account.me()

  <title>"People"</title>
  <main class="flow">
    <hgroup>
      <h1>"People"</h1>
      <p>
        "Applicants and referees join by themselves. Staff and admins are the scholarship office, which nobody who has applied can join."
      </p>
    </hgroup>
    <div class="with-aside">
      <div><PeopleTable everyone={@everyone} is_admin={@me.is_admin}/></div>
      <aside><InviteForm is_admin={@me.is_admin}/></aside>
    </div>
  </main>
}

data Row { id: Text, name: Text, email: Text, role: Text }

Row is fields.Fields

view PeopleTable(everyone: List<Person>, is_admin: Bool) {
  live rows =
    everyone.map(it => Row { id: it.id, name: it.name, email: it.email, role: it.role.name })
  live columns = [
    data_table.column("name", "Name", also_shows: ["email"]),
    data_table.column("role", "Role", filter: true),
    data_table.actions_column("Actions"),
  ]
  live table = data_table.table(@rows, row => row.id, @columns, default_sort: "name")

  <DataTable table={@table} label="Accounts">
    view cell(row, field) {
      person = everyone.first_where(it => it.id == row.id) else return
      match field {
        "name" => <div class="two-lines">
          <span>{person.name}</span><small>{person.email}</small>
        </div>
        "role" => <span>
          {person.role.name}
          if person.is_invited { ", invited" }
          if person.is_disabled { ", disabled" }
          if person.has_applied { " " <span class="badge">"Has applied"</span> }
        </span>
        else => if person.may_change { <PersonMenu person={person} is_admin={is_admin}/> }
      }
    }
  </DataTable>
}

view PersonMenu(person: Person, is_admin: Bool) {
  action set_role(role: Role) {
    skip if running

    question = "Make {person.name} {role.name}?"
    if await dialog.confirm(question, detail: powers(role), accept: "Change role") {
      await Server.people.set_role(person.id, role)
    }
  }

  <menus.Menu class="ghost icon" aria-label="Change {person.email}">
    view label() { <Icon name={icons.ellipsis}/> }
    for role in Role.all.filter(it => is_admin and it != person.role) key role {
      <menus.MenuItem on.click={set_role(role)}>"Make {role.name}"</menus.MenuItem>
    }
    <menus.MenuItem on.click={Server.people.set_disabled(person.id, not person.is_disabled)}>
      if person.is_disabled { "Enable" } else { "Disable" }
    </menus.MenuItem>
    if person.is_invited {
      <menus.MenuItem on.click={Server.people.withdraw(person.id)}>
        "Withdraw invitation"
      </menus.MenuItem>
    }
  </menus.Menu>
}

view InviteForm(is_admin: Bool) {
  live offered = Role.all.filter(it => is_admin or it is :member)

  <form
    class="card"
    on.submit={
      await Server.people.invite(form)
      form.reset()
    }
  >
    <h2>"Invite someone"</h2>
    <Field label="Their name" name="name" required autocomplete="off"/>
    <EmailField label="Their email" autocomplete="off"/>
    <label>
      "Their role"
      <select name="role">
        for role in @offered key role { <option value={role}>{role.name}</option> }
      </select>
    </label>
    <small class="muted">{@offered.map(role => Text(powers(role))).join(" ")}</small>
    <button class="primary">"Invite"</button>
  </form>
}
