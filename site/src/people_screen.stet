// The coordinator's list of accounts. Anyone else's query is refused, and they get the error page.
import icons { Icon }
import extra/data_table { DataTable }
import widgets/dialog
import widgets/menus { Menu, MenuItem }
import widgets/toasts
import ../../src/people { Person }
import ./layout { Field, Manage }

view PeopleScreen() at "/manage/people" in Manage {
  live everyone = await Server.people.list()
  live columns = [
    data_table.column("name", "Name"),
    data_table.column("email", "Email"),
    data_table.column("role", "Role", filter: true),
    data_table.actions_column("Actions", width: 150),
  ]
  live table = data_table.table(@everyone, person => person.id, @columns, default_sort: "role,name")
  var is_inviting = false

  <title>"People"</title>
  <header>
    <hgroup>
      <h1>"People"</h1>
      <p>"Someone who joins by themselves sees nothing until you let them in."</p>
    </hgroup>
    <button class="primary" on.click={@is_inviting = true}>"Invite someone"</button>
  </header>
  <DataTable table={@table} label="People">
    view cell(person, field) {
      match field {
        "role" => <Standing person={person}/>
        "actions" => if person.may_change { <Actions person={person}/> }
        else => "{@table.cell_text(person, field)}"
      }
    }
  </DataTable>
  if @is_inviting { <InviteDialog on.close={@is_inviting = false}/> }
}

view Standing(person: Person) {
  <span class="row">
    match person.role {
      :waiting => <span class="badge warning">"Waiting"</span>
      :gardener => <span class="badge">"Gardener"</span>
      :coordinator => <span class="badge primary">"Coordinator"</span>
    }
    if person.is_invited { <small class="muted">"invited"</small> }
    if person.is_disabled { <small class="muted">"disabled"</small> }
  </span>
}

view Actions(person: Person) {
  <div class="row person-actions">
    if person.role is :waiting and not person.is_disabled {
      <button
        class="small"
        aria-label="Let {person.email} in"
        on.click={await Server.people.set_role(person.id, :gardener)}
      >
        "Let in"
      </button>
    }
    <Menu class="ghost icon small" aria-label="Change {person.email}">
      view label() { <Icon name={icons.ellipsis}/> }
      if person.role is :coordinator {
        <MenuItem on.click={Server.people.set_role(person.id, :gardener)}>"Make gardener"</MenuItem>
      } else if person.role is :gardener {
        <MenuItem on.click={Server.people.set_role(person.id, :coordinator)}>
          "Make coordinator"
        </MenuItem>
      }
      <MenuItem on.click={Server.people.set_disabled(person.id, not person.is_disabled)}>
        if person.is_disabled { "Enable account" } else { "Disable account" }
      </MenuItem>
      if person.is_invited {
        <MenuItem on.click={Server.people.withdraw(person.id)}>"Withdraw invitation"</MenuItem>
      }
    </Menu>
  </div>
}

view InviteDialog(on.close) {
  <dialog.Dialog aria-label="Invitation" on.close={on.close()}>
    <form
      on.submit={
        await Server.people.invite(form)
        toasts.show("The invitation is on its way.", kind: :success)
        on.close()
      }
    >
      <h2>"Invite someone"</h2>
      <Field label="Their name" name="name" required autocomplete="off"/>
      <Field label="Their email" name="email" type="email" required autocomplete="off"/>
      <label>
        "Their role"
        <select name="role">
          <option value="gardener">"Gardener"</option>
          <option value="coordinator">"Coordinator"</option>
        </select>
      </label>
      <p class="muted">"A coordinator can demote or disable any other, including you."</p>
      <footer>
        <button type="button" on.click={on.close()}>"Cancel"</button>
        <button class="primary">"Invite"</button>
      </footer>
    </form>
  </dialog.Dialog>
}
