// The list of accounts. For a phone adviser the query is refused, and they get the error page.
import icons { Icon }
import extra/data_table
import widgets/menus
import ../../src/account
import ../../src/line
import ../../src/people { Person }
import ../../src/roles { Role }
import ./layout { Field, Shell }
import ./time_zone_form { TimeZoneForm }
import ./words

view PeopleScreen() at "/people" in Shell {
  live everyone = await Server.people.list()
  live me = await Server.account.me()
  live calendar = await Server.line.calendar()
  live columns = [
    data_table.column("name", "Name", cell_class: "short-wrap"),
    data_table.column("email", "Email", cell_class: "short-wrap"),
    data_table.column("role", "Role"),
    data_table.actions_column("Actions"),
  ]
  live table = data_table.table(@everyone, person => person.id, @columns, default_sort: "name")

  <title>"People"</title>
  <h1>"People"</h1>
  <data_table.Table table={@table} label="Accounts">
    view cell(person, field) {
      match field {
        "role" => <RoleCell person={person}/>
        "actions" => if person.may_change { <PersonMenu person={person} is_admin={@me.is_admin}/> }
        else => "{@table.cell_text(person, field)}"
      }
    }
  </data_table.Table>
  if @table.page_count > 1 { <data_table.Footer table={@table}/> }
  <div class="columns">
    <section><h2>"Invite someone"</h2><InviteForm is_admin={@me.is_admin}/></section>
    if @me.is_admin {
      <section><h2>"Where the line works"</h2><TimeZoneForm calendar={@calendar}/></section>
    }
  </div>
}

view RoleCell(person: Person) {
  "{words.role(person.role)} "
  if person.is_invited { <span class="badge">"Invited"</span> }
  if person.is_disabled { <span class="badge danger">"Disabled"</span> }
}

view PersonMenu(person: Person, is_admin: Bool) {
  action set_role(role: Role) {
    queue if running

    await Server.people.set_role(person.id, role)
  }

  action set_disabled(is_disabled: Bool) {
    queue if running

    await Server.people.set_disabled(person.id, is_disabled)
  }

  action withdraw() {
    skip if running

    await Server.people.withdraw(person.id)
  }

  <menus.Menu class="ghost icon" aria-label="Change {person.email}">
    view label() { <Icon name={icons.ellipsis}/> }
    for role in Role.all.filter(it => is_admin and it != person.role) key role {
      <menus.MenuItem on.click={set_role(role)}>
        "Make {words.role(role).lower_ascii()}"
      </menus.MenuItem>
    }
    <menus.MenuItem on.click={set_disabled(not person.is_disabled)}>
      if person.is_disabled { "Enable" } else { "Disable" }
    </menus.MenuItem>
    if person.is_invited {
      <menus.MenuItem on.click={withdraw()}>"Withdraw the invitation"</menus.MenuItem>
    }
  </menus.Menu>
}

view InviteForm(is_admin: Bool) {
  <form
    class="card short-form"
    on.submit={
      await Server.people.invite(form)
      form.reset()
    }
  >
    <Field label="Their name" name="name" required autocomplete="off"/>
    <Field label="Their email" name="email" type="email" required autocomplete="off"/>
    <label>
      "Their role"
      <select name="role">
        for role in Role.all.filter(it => is_admin or it is :adviser) key role {
          <option value={role}>{words.role(role)}</option>
        }
      </select>
    </label>
    if is_admin {
      <p class="muted">"An admin can demote or disable any other admin, including you."</p>
    }
    <button class="primary">"Invite"</button>
  </form>
}
