// The owner's list of accounts. For anyone else the query is refused, and they get the error page.
import avatar { Avatar }
import icons { Icon }
import widgets/dialog
import widgets/menus { Menu, MenuItem }
import widgets/toasts
import ../../src/people { Person }
import ./layout { Field, Shell }

view CrewScreen() at "/crew" in Shell {
  live everyone = await Server.people.list()

  <title>"Crew"</title>
  <header>
    <hgroup>
      <h1>"Crew"</h1>
      <p>"Friends who join by themselves see nothing until you let them aboard."</p>
    </hgroup>
  </header>
  <div class="with-aside">
    <ul class="list">
      for person in @everyone { <PersonRow person={person}/> }
    </ul>
    <form
      class="card"
      on.submit={
        await Server.people.invite(form)
        form.reset()
        toasts.show("The invitation is on its way.", kind: :success)
      }
    >
      <h2>"Invite a friend"</h2>
      <Field label="Their name" name="name" required autocomplete="off"/>
      <Field label="Their email" name="email" type="email" required autocomplete="off"/>
      <button class="primary">"Invite"</button>
    </form>
  </div>
}

view PersonRow(person: Person) {
  <li tabindex="-1">
    <Avatar name={person.name}/>
    <div>{person.name}<small>{person.email}</small></div>
    if person.is_disabled {
      <span class="badge">"Disabled"</span>
    } else if person.role is :ashore {
      <button
        aria-label="Let {person.email} aboard"
        on.click={await Server.people.set_role(person.id, :crew)}
      >
        "Let aboard"
      </button>
    } else if person.role is :owner {
      <span class="badge primary">"Owner"</span>
    } else {
      <span class="badge">
        if person.is_invited { "Invited" } else { "Aboard" }
      </span>
    }
    if person.may_change { <PersonMenu person={person}/> }
  </li>
}

view PersonMenu(person: Person) {
  action make_owner() {
    skip if running

    detail = "They'll be able to list the sails, and to demote or disable anyone, including you."
    if await dialog.confirm("Make {person.name} an owner?", detail: detail, accept: "Make owner") {
      await Server.people.set_role(person.id, :owner)
    }
  }

  <Menu class="ghost icon" aria-label="More for {person.email}">
    view label() { <Icon name={icons.ellipsis}/> }
    if person.role is :crew {
      <MenuItem on.click={make_owner()}>"Make an owner…"</MenuItem>
      <MenuItem on.click={Server.people.set_role(person.id, :ashore)}>"Put ashore"</MenuItem>
    }
    if person.role is :owner {
      <MenuItem on.click={Server.people.set_role(person.id, :crew)}>"Make crew"</MenuItem>
    }
    <MenuItem on.click={Server.people.set_disabled(person.id, not person.is_disabled)}>
      if person.is_disabled { "Enable account" } else { "Disable account" }
    </MenuItem>
    if person.is_invited {
      <MenuItem on.click={Server.people.withdraw(person.id)}>"Withdraw invitation"</MenuItem>
    }
  </Menu>
}
