// The dialogs that start an outing and edit one.
import editing { Draft }
import locale
import router
import widgets/dialog { Dialog }
import ../../src/outings { Details, Outing }
import ./layout { Field }

pub view NewOutingDialog(on.close) {
  var today = locale.local_date(Clock.now())
  var draft =
    Draft<Details>.blank().preset((edit new) => if @today is some(day) { new.date.set(day) })

  <Dialog aria-label="Start an outing" on.close={on.close()}>
    <form
      edits={edit @draft}
      key={1}
      on.submit={
        id = await Server.outings.start(form)
        router.push("/outings/{id}")
      }
    >
      <h2>"Start an outing"</h2>
      <OutingFields details={edit @draft}/>
      <footer>
        <button type="button" on.click={on.close()}>"Cancel"</button>
        <button class="primary">"Start"</button>
      </footer>
    </form>
  </Dialog>
}

pub view EditOutingDialog(outing: Outing, on.close) {
  var draft = Draft.of(outing.details)

  <Dialog aria-label="Edit the outing" on.close={on.close()}>
    <form
      edits={edit @draft}
      key={outing.id}
      on.submit={
        await Server.outings.update(outing.id, form)
        on.close()
      }
    >
      <h2>"Edit the outing"</h2>
      <OutingFields details={edit @draft}/>
      <footer>
        <button type="button" on.click={on.close()}>"Cancel"</button>
        <button class="primary">"Save"</button>
      </footer>
    </form>
  </Dialog>
}

view OutingFields(edit details: Draft<Details>) {
  <Field
    label="Title"
    value={edit @details.title}
    placeholder="Round the island"
    required
    autofocus
  />
  <Field label="Date" type="date" value={edit @details.date} required/>
  <div>
    <label>
      "Notes"
      <textarea value={edit @details.notes} placeholder="Waves, tide, weed on the hull…"></textarea>
    </label>
  </div>
}
