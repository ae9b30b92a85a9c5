// The dialog that puts the sails right for a stretch of an outing.
import time { TimeOfDay }
import widgets/dialog { Dialog }
import widgets/toasts
import ../../share/minutes { Ends, Stretch }
import ../../src/sails { Sails }
import ../../src/stretches
import ./layout { Field }
import ./sails_choices { SailsOptions, offered }

pub view StretchButton(outing_id: Text, all_sails: List<Sails>) {
  var is_open = false

  <button on.click={@is_open = true}>"Put the sails right…"</button>
  if @is_open {
    <StretchDialog outing_id={outing_id} all_sails={all_sails} on.close={@is_open = false}/>
  }
}

view StretchDialog(outing_id: Text, all_sails: List<Sails>, on.close) {
  var first: TimeOfDay? = none
  var last: TimeOfDay? = none
  var sails_id = ""
  live stretch = stretch_between(@first, @last)
  live is_backward = @first is not none and @last is not none and @stretch is none

  <Dialog aria-label="Put the sails right" on.close={on.close()}>
    <form
      data-never-store=""
      on.submit={
        given = @stretch else return
        count = await Server.stretches.set_sails(outing_id, given, @sails_id)
        if count == 0 {
          toasts.show("No readings were changed.")
        } else {
          toasts.show("Changed {count.with_noun("reading", "readings")}.", kind: :success)
        }

        await on.close()
      }
    >
      <hgroup>
        <h2>"Put the sails right"</h2>
        <p>"Both minutes are included. Typed readings are left alone."</p>
      </hgroup>
      <div class="stretch">
        <Field label="First minute" type="time" value={edit @first} required/>
        <Field label="Last minute" type="time" value={edit @last} required/>
      </div>
      <div>
        <label>
          "Sails really set"
          <select value={edit @sails_id} required>
            <SailsOptions choices={offered(all_sails, chosen_id: @sails_id)}/>

            // Sails that are deleted meanwhile stay chosen too.
            if not @sails_id.is_empty() and all_sails.all(it => it.id != @sails_id) {
              <option value={@sails_id}>"No longer listed"</option>
            }
          </select>
        </label>
      </div>
      if @stretch is some(stretch) and not @sails_id.is_empty() {
        <Confirmation
          outing_id={outing_id}
          stretch={stretch}
          sails_id={@sails_id}
          on.cancel={on.close()}
        />
      } else {
        if @is_backward {
          <p class="alert danger" role="alert">{minutes.backward_message}</p>
        }
        <Buttons may_confirm={false} on.cancel={on.close()}/>
      }
    </form>
  </Dialog>
}

fn stretch_between(first: TimeOfDay?, last: TimeOfDay?) -> Stretch? {
  Stretch.of(Ends { first: minutes.of(try first), last: minutes.of(try last) })
}

// Nothing can be confirmed until its count has been shown.
view Confirmation(outing_id: Text, stretch: Stretch, sails_id: Text, on.cancel) {
  live preview = Server.stretches.preview(outing_id, stretch, sails_id)

  <div role="status">
    if @preview is some(preview) {
      <p><strong>"{reading_count(preview.own_count)} would change."</strong></p>
      if preview.others_count > 0 {
        <p>
          "{reading_count(preview.others_count)} that someone else brought would be left, since only its author can change a reading."
        </p>
      }
    } else {
      <p class="muted">{@preview.failure?.message else "Counting…"}</p>
    }
  </div>
  <Buttons may_confirm={@preview is not none} on.cancel={on.cancel()}/>
}

view Buttons(may_confirm: Bool, on.cancel) {
  <footer>
    <button type="button" on.click={on.cancel()}>"Cancel"</button>
    <button class="primary" disabled={not may_confirm}>"Confirm"</button>
  </footer>
}

fn reading_count(count: Int) -> Text {
  if count == 0 { "No readings" } else { count.with_noun("reading", "readings") }
}
