// The managers' list of accounts. For anyone else the query is refused, and they get the error
// page.
import avatar { Avatar }
import icons { Icon }
import widgets/dialog
import widgets/menus { Menu, MenuItem }
import widgets/toasts
import ../../src/people { Person }
import ./layout { Shell }
import ./people_forms { InviteDialog, NameTagDialog }

view PeopleScreen() at "/people" in Shell {
  live everyone = await Server.people.list()
  var is_inviting = false

  <title>"People"</title>
  <header>
    <hgroup>
      <h1>"People"</h1>
      <p>"You can give repairs to a contractor as soon as you've invited them."</p>
    </hgroup>
    <button class="primary" on.click={@is_inviting = true}>
      <Icon name={icons.user_plus}/>"Invite someone"
    </button>
  </header>
  <ul class="list">
    for person in @everyone { <PersonRow person={person}/> }
  </ul>
  if @is_inviting { <InviteDialog on.close={@is_inviting = false}/> }
}

view PersonRow(person: Person) {
  var is_renaming = false

  <li class="person" tabindex="-1">
    <Avatar name={person.tag.name}/>
    <div>
      <strong>{person.tag.name}</strong>
      <small>
        if not person.tag.trade.is_empty() { "{person.tag.trade} · " }
        {person.email}
      </small>
    </div>
    if person.open_repairs > 0 {
      <span class="badge toned open">"{person.open_repairs} open"</span>
    }
    if person.role is :manager { <span class="badge primary">"Manager"</span> }
    if person.is_invited { <span class="badge">"Invited"</span> }
    if person.is_disabled { <span class="badge danger">"Disabled"</span> }
    <Menu class="ghost icon" aria-label="Options for {person.tag.name}">
      view label() { <Icon name={icons.ellipsis}/> }
      <MenuItem on.click={@is_renaming = true}>"Edit name and trade"</MenuItem>
      if not person.is_me { <AccountItems person={person}/> }
    </Menu>
    if @is_renaming {
      <NameTagDialog person={person} on.close={@is_renaming = false}/>
    }
  </li>
}

view AccountItems(person: Person) {
  if person.role is :manager {
    <MenuItem on.click={await Server.people.set_role(person.id, :contractor)}>
      "Make a contractor"
    </MenuItem>
  } else {
    <MenuItem on.click={promote(person)}>"Make a manager"</MenuItem>
  }
  <MenuItem on.click={await Server.people.set_disabled(person.id, not person.is_disabled)}>
    if person.is_disabled { "Enable" } else { "Disable" }
  </MenuItem>
  if person.is_invited {
    <MenuItem
      on.click={
        await Server.people.invite_again(person.id)
        toasts.show("A new invitation is on its way.", kind: :success)
      }
    >
      "Invite again"
    </MenuItem>
    <MenuItem on.click={await Server.people.withdraw(person.id)}>"Withdraw invitation"</MenuItem>
  }
}

action promote(person: Person) {
  skip if running

  warning = "A manager can accept repairs, read every note, and demote or disable you."
  if await dialog.confirm(
    "Make {person.tag.name} a manager?",
    warning,
    accept: "Make them a manager",
  ) {
    await Server.people.set_role(person.id, :manager)
  }
}
