// One outing, where the crew log readings and compare them with the shared curve.
import calls
import icons { Icon }
import locale
import router
import widgets/dialog
import widgets/menus { Menu, MenuItem }
import ../../src/logs
import ../../src/outings { Outing }
import ../../src/readings
import ../../src/sails
import ./comparison { Comparison }
import ./layout { Shell }
import ./log_section { LogSection }
import ./outing_forms { EditOutingDialog }
import ./reading_forms { LogForm }
import ./reading_table { OutingReadings }
import ./sails_choices { offered }

view OutingScreen(id: Text) at "/outings/{id}" in Shell {
  live report = await Server.outings.report(id)
  live saved_logs = await Server.logs.list(id)
  live locker = await Server.sails.list()
  live latest = await Server.readings.my_latest()
  live sails_in_use = offered(@locker.sails)
  live details = @report.outing.details

  <title>{@details.title}</title>
  <header>
    <hgroup>
      <h1>{@details.title}</h1>
      <p>"{locale.date(@details.date)} · started by {@report.started_by}"</p>
      if not @details.notes.is_blank() { <p class="typed">{@details.notes}</p> }
    </hgroup>
    if @report.may_change { <OutingMenu outing={@report.outing}/> }
  </header>
  <div class="with-aside aside-first">
    if @sails_in_use.is_empty() {
      <p class="empty">"Readings can be logged once the owner has listed some sails."</p>
    } else {
      <LogForm outing_id={id} choices={@sails_in_use} latest={@latest}/>
    }
    <Comparison report={@report}/>
  </div>
  <LogSection outing_id={id} day={@details.date} saved={@saved_logs} all_sails={@locker.sails}/>
  <section>
    <h2>"Readings"</h2>
    <OutingReadings entries={@report.entries}/>
  </section>
}

view OutingMenu(outing: Outing) {
  live decision = calls.deciding_on(outing)
  var is_editing = false

  action delete() {
    skip if running

    if await dialog.confirm("Delete this outing?", accept: "Delete", is_destructive: true) {
      await Server.outings.delete(@decision.seen)
      router.replace("/outings")
    }
  }

  <Menu class="ghost icon" aria-label="More for this outing">
    view label() { <Icon name={icons.ellipsis}/> }
    <MenuItem on.click={@is_editing = true}>"Edit"</MenuItem>
    <MenuItem on.click={delete()}>"Delete…"</MenuItem>
  </Menu>
  if @is_editing {
    <EditOutingDialog outing={outing} on.close={@is_editing = false}/>
  }
}
