// The seniors' list of accounts. For anyone else the query is refused, and they get the error page.
import editing { Draft }
import icons { Icon }
import extra/data_table
import widgets/dialog
import widgets/menus
import widgets/toasts
import ../../src/account { UserName }
import ../../src/people { Person }
import ../../src/roles { Role }
import ./layout { Field, Shell }

table role_label(role: Role) -> Str {
  :crew       => "Crew"
  :apprentice => "Apprentice"
  :senior     => "Senior operator"
  :admin      => "Admin"
}

view PeopleScreen() at "/people" in Shell {
  live everyone = await Server.people.list()
  live roles_to_give = await Server.people.roles_to_give()
  live columns = [
    data_table.column("name", "Name"),
    data_table.column("email", "Email"),
    data_table.column("role", "Role"),
    data_table.actions_column("Changes"),
  ]
  live table = data_table.table(@everyone, person => person.id, @columns, default_sort: "name")
  var correcting_id: Text? = none

  <title>"People"</title>
  <header>
    <hgroup>
      <h1>"People"</h1>
      <p>"Crew read the handbook. Apprentices also write and test, and seniors run the trials."</p>
    </hgroup>
  </header>
  <data_table.Table table={@table} label="People">
    view cell(person, field) {
      match field {
        "role" => <RoleCell person={person}/>
        "actions" => if person.may_correct_name {
          <PersonMenu
            person={person}
            offered={@roles_to_give}
            on.correct={@correcting_id = person.id}
          />
        }
        else => "{@table.cell_text(person, field)}"
      }
    }
  </data_table.Table>
  if @table.page_count > 1 { <data_table.Footer table={@table}/> }
  <InviteForm offered={@roles_to_give}/>
  if @everyone.first_where(it => it.id == @correcting_id) is some(person) {
    <NameDialog person={person} on.close={@correcting_id = none}/>
  }
}

view RoleCell(person: Person) {
  <span class="row">
    {role_label(person.role)}
    if person.is_invited { <span class="badge">"Invited"</span> }
    if person.is_disabled { <span class="badge warning">"Disabled"</span> }
  </span>
}

view PersonMenu(person: Person, offered: [Role], on.correct) {
  <menus.Menu class="ghost icon" aria-label="Change {person.email}">
    view label() { <Icon name={icons.ellipsis}/> }
    <menus.MenuItem on.click={on.correct()}>"Correct the name"</menus.MenuItem>
    if person.may_change { <AccountItems person={person} offered={offered}/> }
  </menus.Menu>
}

view AccountItems(person: Person, offered: [Role]) {
  for role in offered if role != person.role key role {
    <menus.MenuItem on.click={await Server.people.set_role(person.id, role)}>
      "Make {role.name}"
    </menus.MenuItem>
  }
  <menus.MenuItem on.click={await Server.people.set_disabled(person.id, not person.is_disabled)}>
    if person.is_disabled { "Enable" } else { "Disable" }
  </menus.MenuItem>
  if person.is_invited {
    <menus.MenuItem on.click={await Server.people.withdraw(person.id)}>
      "Withdraw the invitation"
    </menus.MenuItem>
  }
}

view NameDialog(person: Person, on.close) {
  var draft = Draft<UserName>.of(person.name)

  <dialog.AlertDialog aria-label="Correct a name" on.close={on.close()}>
    <form
      edits={edit @draft}
      key={person.id}
      on.submit={
        await Server.people.correct_name(person.id, form)
        on.close()
      }
    >
      <h2>"Correct {person.name}'s name"</h2>
      <p>"It will change everywhere, including the handbook and old records."</p>
      <Field label="The right name" value={edit @draft} required autofocus autocomplete="off"/>
      <footer>
        <button type="button" on.click={on.close()}>"Cancel"</button>
        <button class="primary">"Save"</button>
      </footer>
    </form>
  </dialog.AlertDialog>
}

view InviteForm(offered: [Role]) {
  <form
    class="card"
    on.submit={
      await Server.people.invite(form)
      form.reset()
      toasts.show("Their invitation is on its way.", kind: :success)
    }
  >
    <h2>"Invite someone"</h2>
    <div class="columns">
      <Field label="Their name" name="name" required autocomplete="off"/>
      <Field label="Their email" name="email" type="email" required autocomplete="off"/>
      <label>
        "Their role"
        <select name="role" value="apprentice">
          for role in offered key role { <option value={role}>{role_label(role)}</option> }
        </select>
      </label>
    </div>
    if offered.has(:admin) {
      <p class="muted">"An admin can demote or disable any other admin, including you."</p>
    }
    <footer><button class="primary">"Invite"</button></footer>
  </form>
}
