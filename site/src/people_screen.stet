// The commission's list of accounts. Anyone else gets the error page.
import icons { Icon }
import extra/data_table { DataTable }
import widgets/dialog
import widgets/menus
import ../../src/account
import ../../src/people { Person }
import ../../src/roles { Role }
import ./email_form { EmailForm }
import ./layout { Field, Shell }

view PeopleScreen() at "/people" in Shell {
  live everyone = await Server.people.list()
  live is_admin = await Server.account.is_admin()
  var is_inviting = false

  <title>"People"</title>
  <main class="flow">
    <header>
      <hgroup>
        <h1>"People"</h1>
        <p>"If someone has joined twice, disable one account, and its proposals stop counting."</p>
      </hgroup>
      <button class="primary" on.click={@is_inviting = true}>"Invite someone"</button>
    </header>
    <PeopleTable everyone={@everyone} is_admin={@is_admin}/>
    if @is_inviting {
      <Invitation is_admin={@is_admin} on.close={@is_inviting = false}/>
    }
  </main>
}

view PeopleTable(everyone: List<Person>, is_admin: Bool) {
  live columns = [
    data_table.column("name", "Name"),
    data_table.column("email", "Email"),
    data_table.column("role", "Role", filter: true),
    data_table.actions_column("Actions"),
  ]
  live table = data_table.table(everyone, person => person.id, @columns, default_sort: "name")

  <DataTable table={@table} label="Accounts">
    view cell(person, field) {
      match field {
        "name" => {
          "{person.name} "
          if person.is_invited { <span class="badge">"Invited"</span> }
          if person.is_disabled { <span class="badge warning">"Disabled"</span> }
        }
        "actions" => {
          if person.may_change { <PersonMenu person={person} is_admin={is_admin}/> }
        }
        else => "{@table.cell_text(person, field)}"
      }
    }
  </DataTable>
}

view PersonMenu(person: Person, is_admin: Bool) {
  <menus.Menu class="ghost icon small" aria-label="Change {person.email}">
    view label() { <Icon name={icons.ellipsis}/> }
    for role in Role.all.filter(it => is_admin and it != person.role) key role {
      <menus.MenuItem on.click={await Server.people.set_role(person.id, role)}>
        "Make {role.name}"
      </menus.MenuItem>
    }
    <menus.MenuItem on.click={await Server.people.set_disabled(person.id, not person.is_disabled)}>
      if person.is_disabled { "Enable" } else { "Disable" }
    </menus.MenuItem>
    if person.is_invited {
      <menus.MenuItem on.click={await Server.people.withdraw(person.id)}>
        "Withdraw invitation"
      </menus.MenuItem>
    }
  </menus.Menu>
}

view Invitation(is_admin: Bool, on.close) {
  <dialog.Dialog aria-label="New invitation" on.close={on.close()}>
    <h2>"New invitation"</h2>
    <EmailForm
      label="Their email"
      autocomplete="off"
      on.submit={
        await Server.people.invite(form)
        await on.close()
      }
    >
      view above() {
        <Field label="Their name" name="name" required autocomplete="off"/>
      }
      <label>
        "Their role"
        <select name="role">
          for role in Role.all.filter(it => is_admin or it is :resident) key role {
            <option value={role}>{role.name}</option>
          }
        </select>
      </label>
      if is_admin {
        <p class="muted">"An admin can demote or disable any other admin, including you."</p>
      }
      <footer>
        <button type="button" on.click={on.close()}>"Cancel"</button>
        <button class="primary">"Invite"</button>
      </footer>
    </EmailForm>
  </dialog.Dialog>
}
