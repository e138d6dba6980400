// The buyer's list of accounts. For staff the query is refused, and they get the error page.
import avatar { Avatar }
import icons { Icon }
import locale
import widgets/dialog
import widgets/menus
import widgets/toasts
import ../../src/people { Person }
import ./layout { Field, Shell }

const buyer_warning = "A buyer sees every cost and profit, and can demote or disable you."

view PeopleScreen() at "/people" in Shell {
  live everyone = await Server.people.list()

  <title>"People"</title>
  <header>
    <hgroup>
      <h1>"People"</h1>
      <p>"Staff report answers and see demand. They never see costs or profits."</p>
    </hgroup>
  </header>
  <div class="columns">
    <ul class="list wide">
      for person in @everyone { <PersonRow person={person}/> }
    </ul>
    <InvitationForm/>
  </div>
}

view InvitationForm() {
  <form
    class="card"
    on.submit={
      await Server.people.invite(form)
      form.reset()
    }
  >
    <h2>"Invite someone"</h2>
    <Field label="Their name" name="name" required autocomplete="off"/>
    <Field label="Their email" name="email" type="email" required autocomplete="off"/>
    <label>
      "Their role"
      <select name="role">
        <option value="staff">"Staff"</option>
        <option value="buyer">"Buyer"</option>
      </select>
    </label>
    <small class="muted">{buyer_warning}</small>
    <button class="primary">"Invite"</button>
  </form>
}

view PersonRow(person: Person) {
  <li tabindex="-1">
    <Avatar name={person.name}/>
    <div>{person.name} <small>{person.email}</small></div>
    if person.is_invited { <span class="badge warning">"Invited"</span> }
    if person.is_disabled { <span class="badge danger">"Disabled"</span> }
    if person.role is :buyer { <span class="badge primary">"Buyer"</span> }
    if person.may_change { <PersonMenu person={person}/> }
  </li>
}

// These two belong to no view, so the buyer is told even if they've gone to another screen.
action make_staff(id: Text) {
  queue if running for id

  tell_of_withdrawn(await Server.people.set_role(id, :staff))
}

action set_disabled(id: Text, is_disabled: Bool) {
  queue if running for id

  tell_of_withdrawn(await Server.people.set_disabled(id, is_disabled))
}

// The notice stays until it's dismissed, since People no longer has these addresses.
fn tell_of_withdrawn(addresses: [Text]) {
  if addresses.is_empty() { return }
  whose = locale.list(addresses)
  toasts.show(
    "Invitations to be a buyer were withdrawn: {whose}. Invite again anyone who should still join.",
    kind: :warning,
    duration: 0s,
  )
}

view PersonMenu(person: Person) {
  action promote() {
    skip if running

    if await dialog.confirm(
      "Make {person.name} a buyer?",
      detail: buyer_warning,
      accept: "Make buyer",
    ) {
      _ = await Server.people.set_role(person.id, :buyer)
    }
  }

  <menus.Menu class="ghost icon" aria-label="Manage {person.email}">
    view label() { <Icon name={icons.ellipsis}/> }
    if person.role is :staff {
      <menus.MenuItem on.click={promote()}>"Make buyer…"</menus.MenuItem>
    } else {
      <menus.MenuItem on.click={make_staff(person.id)}>"Make staff"</menus.MenuItem>
    }
    <menus.MenuItem on.click={set_disabled(person.id, not person.is_disabled)}>
      if person.is_disabled { "Enable" } else { "Disable" }
    </menus.MenuItem>
    if person.is_invited {
      <menus.MenuItem on.click={Server.people.withdraw(person.id)}>
        "Withdraw invitation"
      </menus.MenuItem>
    }
  </menus.Menu>
}
