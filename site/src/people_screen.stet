// The instructors' list of accounts. For anyone else the query is refused, and they get the error
// page.
import editing { Draft }
import icons { Icon }
import extra/data_table { column }
import widgets/dialog
import widgets/menus
import widgets/toasts
import ../../src/account
import ../../src/people { Person }
import ../../src/roles { Role }
import ./field { Field }
import ./layout { AskBeforeLeaving, Shell }

view PeopleScreen() at "/people" in Shell {
  live everyone = await Server.people.list()
  live me = await Server.account.me()
  live is_admin = @me.role is :admin
  live columns = [
    column("name", "Name"),
    column("email", "Email"),
    column("role", "Role"),
    data_table.actions_column("Actions"),
  ]

  live table = data_table.table(@everyone, person => person.id, @columns, default_sort: "name")
  var is_inviting = false

  <title>"People"</title>
  <header>
    <h1>"People"</h1>
    <button class="primary" on.click={@is_inviting = true}>
      <Icon name={icons.plus}/>"Invite someone"
    </button>
  </header>
  <data_table.DataTable table={@table} label="People">
    view cell(person, field) {
      match field {
        "name" => <PersonName person={person}/>
        "actions" => <PersonMenu person={person} is_admin={@is_admin}/>
        else => "{@table.cell_text(person, field)}"
      }
    }
  </data_table.DataTable>
  if @is_inviting {
    <InviteDialog everyone={@everyone} is_admin={@is_admin} on.close={@is_inviting = false}/>
  }
}

view PersonName(person: Person) {
  "{person.name} "
  if person.is_disabled {
    <span class="badge">"Disabled"</span>
  } else if person.is_invited {
    <span class="badge primary">"Invited"</span>
  }
}

view PersonMenu(person: Person, is_admin: Bool) {
  var is_renaming = false

  <menus.Menu class="icon ghost small" aria-label="Change {person.email}">
    view label() { <Icon name={icons.ellipsis}/> }
    <menus.MenuItem on.click={@is_renaming = true}>"Rename"</menus.MenuItem>
    if person.may_change { <AccountItems person={person} is_admin={is_admin}/> }
  </menus.Menu>
  if @is_renaming {
    <RenameDialog person={person} on.close={@is_renaming = false}/>
  }
}

view AccountItems(person: Person, is_admin: Bool) {
  for role in Role.all.filter(it => is_admin and it != person.role) key role {
    <menus.MenuItem
      on.click={
        if await confirm_role(person, role) { await Server.people.set_role(person.id, role) }
      }
    >
      "Make an {role.name}"
    </menus.MenuItem>
  }
  <menus.MenuItem on.click={await Server.people.set_disabled(person.id, not person.is_disabled)}>
    if person.is_disabled { "Enable" } else { "Disable" }
  </menus.MenuItem>
  if person.is_invited {
    <menus.MenuItem on.click={await Server.people.withdraw(person.id)}>
      "Withdraw the invitation"
    </menus.MenuItem>
  }
}

fn confirm_role(person: Person, role: Role) -> Bool {
  await dialog.confirm(
    "Make {person.name} an {role.name}?",
    detail: role_warning(person.role, role),
    accept: "Change the role",
  )
}

table role_warning(from: Role, to: Role) -> Str {
  _           | :apprentice => "They may know the faults that are planted now."
  :apprentice | _           => "They'll see every planted fault and everyone's findings."
  _           | _           => ""
}

view RenameDialog(person: Person, on.close) {
  var draft = Draft.of(person.name)

  <dialog.Dialog aria-label="Change a name" on.close={on.close()}>
    <form
      edits={edit @draft}
      key={person.id}
      on.submit={
        await Server.people.rename(person.id, form)
        on.close()
      }
    >
      <h2>"Change a name"</h2>
      <Field label="Their name" value={edit @draft} required autofocus/>
      <footer>
        <button type="button" on.click={on.close()}>"Cancel"</button>
        <button class="primary">"Save"</button>
      </footer>
    </form>
  </dialog.Dialog>
}

view InviteDialog(everyone: [Person], is_admin: Bool, on.close) {
  action invite(name: account.UserName, email: Text, role: Role) {
    skip if running

    // Inviting someone again gives them this role in place of the one that they had.
    earlier = everyone.first_where(it => it.is_invited and it.email.equals_no_case_ascii(email))
    if earlier is some(person) and person.may_change and person.role != role {
      if not await confirm_role(person, role) { return }
    }

    await Server.people.invite(name, email, role)
    toasts.show("The invitation is on its way.", kind: :success)
    on.close()
  }

  <dialog.Dialog aria-label="New invitation" on.close={on.close()}>
    <form id="invitation" on.submit={invite(form)}>
      <AskBeforeLeaving form_id="invitation"/>
      <h2>"New invitation"</h2>
      <Field label="Their name" name="name" required autocomplete="off"/>
      <Field label="Their email" name="email" type="email" required autocomplete="off"/>
      <label>
        "Their role"
        <select name="role">
          for role in Role.all.filter(it => is_admin or it is :apprentice) key role {
            <option value={role}>{role.name}</option>
          }
        </select>
      </label>
      if is_admin {
        <p class="muted">
          "Instructors see every planted fault. An admin can also demote or disable any other admin, including you."
        </p>
      }
      <footer>
        <button type="button" on.click={on.close()}>"Cancel"</button>
        <button class="primary">"Invite"</button>
      </footer>
    </form>
  </dialog.Dialog>
}
