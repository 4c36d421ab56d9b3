// What an administrator can do to one account.
import editing { Draft }
import icons { Icon }
import widgets/dialog
import widgets/menus { Menu, MenuItem }
import widgets/toasts
import ../../src/people { Invitee, Person }
import ./layout { Field }

pub view PersonMenu(person: Person) {
  var is_renaming = false

  <Menu class="ghost icon" aria-label="Change {person.email}">
    view label() { <Icon name={icons.ellipsis}/> }
    <MenuItem on.click={@is_renaming = true}>"Rename"</MenuItem>
    if person.may_change { <AccessItems person={person}/> }
    if person.is_invited {
      <MenuItem on.click={invite_again(person)}>"Send the invitation again"</MenuItem>
      <MenuItem on.click={Server.people.withdraw(person.id)}>"Withdraw the invitation"</MenuItem>
    }
  </Menu>
  if @is_renaming {
    <RenameDialog person={person} on.close={@is_renaming = false}/>
  }
}

view AccessItems(person: Person) {
  if person.role is :admin {
    <MenuItem on.click={Server.people.set_role(person.id, :employee)}>
      "Remove as administrator"
    </MenuItem>
  } else {
    <MenuItem on.click={make_admin(person)}>"Make an administrator"</MenuItem>
  }
  if person.is_disabled {
    <MenuItem on.click={Server.people.set_disabled(person.id, false)}>"Enable"</MenuItem>
  } else {
    <MenuItem on.click={disable(person)}>"Disable"</MenuItem>
  }
}

action invite_again(person: Person) {
  queue if running

  await Server.people.invite([Invitee { name: person.name, email: person.email }], none)
  toasts.show("Sent {person.name} a new link.", kind: :success)
}

action make_admin(person: Person) {
  queue if running

  detail = "An administrator can demote or disable any other, including you."
  if await dialog.confirm("Make {person.name} an administrator?", detail: detail) {
    await Server.people.set_role(person.id, :admin)
  }
}

action disable(person: Person) {
  queue if running

  detail = "They'll be signed out and taken off the chart. Replies that they've sent still count."
  if await dialog.confirm(
    "Disable {person.name}?",
    detail: detail,
    accept: "Disable",
    is_destructive: true,
  ) {
    await Server.people.set_disabled(person.id, true)
  }
}

view RenameDialog(person: Person, on.close) {
  var draft = Draft.of(person.name)

  <dialog.Dialog aria-label="Rename {person.name}" on.close={on.close()}>
    <form
      edits={edit @draft}
      key={person.id}
      on.submit={
        await Server.people.rename(person.id, form)
        on.close()
      }
    >
      <Field label="Full name" value={edit @draft} required autofocus/>
      <footer>
        <button type="button" on.click={on.close()}>"Cancel"</button>
        <button class="primary">"Save"</button>
      </footer>
    </form>
  </dialog.Dialog>
}
