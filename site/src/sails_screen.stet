// The boat's sail combinations. Only the owner gets the controls.
import calls
import editing { Draft }
import icons { Icon }
import widgets/dialog
import widgets/menus { Menu, MenuItem }
import ../../src/sails { Listing, Sails }
import ./labels { SailsLabel }
import ./layout { Field, Shell }

view SailsScreen() at "/sails" in Shell {
  live locker = await Server.sails.list()

  <title>"Sails"</title>
  <header>
    <hgroup>
      <h1>"Sails"</h1>
      <p>"The owner lists the combinations that the boat can set, and each gets its own curve."</p>
    </hgroup>
  </header>
  <div class="with-aside">
    if @locker.sails.is_empty() {
      <p class="empty">"No sails have been listed yet."</p>
    } else {
      <ul class="list" tabindex="-1">
        for listed in @locker.sails {
          <SailsRow listed={listed} may_change={@locker.may_change}/>
        }
      </ul>
    }
    if @locker.may_change { <NewSailsForm/> }
  </div>
}

view NewSailsForm() {
  <form
    class="card"
    on.submit={
      _ = await Server.sails.add(form)
      form.reset()
    }
  >
    <h2>"Add a combination"</h2>
    <Field label="Sails set together" name="name" placeholder="Reefed main + jib" required/>
    <button class="primary">"Add sails"</button>
  </form>
}

view SailsRow(listed: Sails, may_change: Bool) {
  live decision =
    calls.deciding_on(Listing { id: listed.id, name: listed.name, is_retired: listed.is_retired })
  var is_renaming = false

  action delete() {
    skip if running

    if await dialog.confirm("Delete {listed.name}?", accept: "Delete", is_destructive: true) {
      await Server.sails.delete(@decision.seen)
    }
  }

  <li tabindex="-1">
    if @is_renaming {
      <RenameForm listed={listed} on.close={@is_renaming = false}/>
    } else {
      <div><SailsLabel of={listed}/></div>
      if listed.is_retired { <span class="badge">"Retired"</span> }
      if may_change {
        <Menu class="ghost icon" aria-label="More for {listed.name}">
          view label() { <Icon name={icons.ellipsis}/> }
          <MenuItem on.click={@is_renaming = true}>"Rename"</MenuItem>
          <MenuItem on.click={Server.sails.set_retired(listed.id, not listed.is_retired)}>
            if listed.is_retired { "Bring back" } else { "Retire" }
          </MenuItem>
          <MenuItem on.click={delete()}>"Delete…"</MenuItem>
        </Menu>
      }
    }
  </li>
}

view RenameForm(listed: Sails, on.close) {
  var draft = Draft.of(listed.name)

  <form
    class="row"
    edits={edit @draft}
    key={listed.id}
    on.submit={
      await Server.sails.rename(listed.id, form)
      on.close()
    }
  >
    <div><input aria-label="New name" value={edit @draft} required autofocus/></div>
    <button>"Save"</button>
    <button type="button" class="ghost" on.click={on.close()}>"Cancel"</button>
  </form>
}
