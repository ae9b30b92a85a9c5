// The forms that log a reading and correct one.
import editing { Draft }
import widgets/dialog { Dialog }
import widgets/toasts
import ../../share/measurement { Measurement, Side }
import ../../src/readings { Reading }
import ../../src/sails { Sails }
import ./layout { Field }
import ./sails_choices { SailsOptions }

// `latest` is the person's own latest typed reading, in any outing.
pub view LogForm(outing_id: Text, choices: List<Sails>, latest: Reading?) {
  var draft = Draft<Measurement>.blank()
    .preset((edit new) => carry_over(edit new, latest, outing_id, choices))

  <form
    class="card"
    edits={edit @draft}
    key={outing_id}
    on.submit={
      _ = await Server.readings.log(outing_id, form)
      form.reset()
      toasts.show("Reading logged.", kind: :success)
    }
  >
    <hgroup>
      <h2>"Log a reading"</h2>
      <p>"Hold the course until the speed is steady."</p>
    </hgroup>
    <MeasurementFields logged={edit @draft} choices={choices}/>
    <button class="primary log-button">"Log reading"</button>
  </form>
}

// Spares wet fingers from entering again what seldom changes between one reading and the next.
fn carry_over(edit new: Draft<Measurement>, latest: Reading?, outing_id: Str, choices: [Sails]) {
  previous = latest else return
  logged = previous.measurement
  new.is_apparent.set(logged.is_apparent)
  if previous.outing_id != outing_id { return }
  if choices.any(it => it.id == logged.sails_id) { new.sails_id.set(logged.sails_id) }
  new.wind.set(logged.wind)
  new.side.set(logged.side)
}

pub view CorrectionDialog(reading: Reading, choices: List<Sails>, on.close) {
  var draft = Draft.of(reading.measurement)

  <Dialog aria-label="Correct the reading" on.close={on.close()}>
    <form
      edits={edit @draft}
      key={reading.id}
      on.submit={
        await Server.readings.correct(reading.id, form)
        on.close()
      }
    >
      <h2>"Correct the reading"</h2>
      <MeasurementFields logged={edit @draft} choices={choices}/>
      <footer>
        <button type="button" on.click={on.close()}>"Cancel"</button>
        <button class="primary">"Save"</button>
      </footer>
    </form>
  </Dialog>
}

view MeasurementFields(edit logged: Draft<Measurement>, choices: List<Sails>) {
  <div>
    <label>
      "Sails set"
      <select value={edit @logged.sails_id} required>
        <SailsOptions choices={choices}/>
      </select>
    </label>
  </div>
  <div class="instruments">
    <Field label="Wind (kn)" inputmode="decimal" value={edit @logged.wind} required/>
    <Field label="Angle (°)" inputmode="numeric" value={edit @logged.angle} required/>
    <Field label="Speed (kn)" inputmode="decimal" value={edit @logged.speed} required/>
  </div>
  <fieldset class="sides">
    <legend>"The wind comes from"</legend>
    for side in Side.all {
      <label class="side-{side.name}">
        <input type="radio" value={side.name} checked={edit @logged.side}/>
        {side.label}
      </label>
    }
  </fieldset>
  <label>
    <input type="checkbox" role="switch" checked={edit @logged.is_apparent}/>
    "This is apparent wind"
  </label>
  <small class="muted">
    if @logged.is_apparent.value() == true {
      "It will be converted to true wind."
    } else {
      "Leave it off if your instruments give true wind."
    }
  </small>
}
