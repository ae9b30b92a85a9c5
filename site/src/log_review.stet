// The form that asks for a log's sails, shows the readings that it would make, and saves them.
import fields
import icons { Icon }
import locale
import time { Date, TimeOfDay }
import uploads
import extra/data_table { column }
import widgets/toasts
import ../../share/grid { Angle, Knots }
import ../../share/log_file { Log }
import ../../share/log_plan { Outcome, Step, Steps }
import ../../share/measurement { Side }
import ../../share/minutes { Minute }
import ../../src/logs
import ../../src/sails { Sails }
import ./labels { AngleLabel }
import ./sails_choices { SailsOptions, offered }

pub data Chosen { name: Text, file: File, bytes: List<u8> }

// A step as it's typed. `choice` is the id of some sails, or `not_sailing`, or blank.
data TypedStep { key id: Int, from: TimeOfDay?, choice: Text = "" }

const not_sailing = "not-sailing"

fn TypedStep.finished(self) -> Step? {
  if @choice.is_empty() { return none }
  Step {
    from: minutes.of(try @from),
    sails_id: if @choice == not_sailing { none } else { @choice },
  }
}

// `log` is the part of the file that's on `day`. The steps start from it, so give `day` as the key.
pub view LogReview(
  outing_id: Text,
  day: Date,
  chosen: Chosen,
  log: Log,
  all_sails: List<Sails>,
  on.close,
) {
  var typed: List<TypedStep> = [
    TypedStep { id: 0, from: log.times.map(it => TimeOfDay { ..it.0, second: 0 }) },
  ]
  live steps = Steps.of(@typed.filter_map(it => it.finished()))
  live minutes_in = Server.logs.minutes_in(day)

  <form
    class="card log-review"
    data-never-store=""
    on.submit={
      given = @steps else return
      count = await Server.logs.save(outing_id, day, chosen.file, given)
      if count == 0 {
        toasts.show("No readings were made.")
      } else {
        toasts.show("Made {count.with_noun("reading", "readings")}.", kind: :success)
      }

      await on.close()
    }
  >
    <hgroup>
      <h3>{chosen.name}</h3>
      if log.times is some((first, last)) {
        <p>"From {first} to {last} on {locale.date(day)}"</p>
      } else {
        <p>"It has no rows that can be used on {locale.date(day)}, which is this outing's day."</p>
      }
    </hgroup>
    if log.times is not none { <StepFields typed={edit @typed} all_sails={all_sails}/> }
    if @steps is some(steps) {
      if @minutes_in is some(minutes_in) {
        <Preview log={log} steps={steps} minutes_in={minutes_in} all_sails={all_sails}/>
      }
    } else {
      <p class="alert danger" role="alert">{log_plan.same_start_message}</p>
    }
    for file in uploads.sending key file.name {
      <progress aria-label="Sending the log" value={file.bytes_sent} max={file.size}></progress>
    }
    <footer>
      <button type="button" on.click={on.close()}>"Cancel"</button>
      if log.times is not none {
        <button class="primary" disabled={@steps is none or @minutes_in is none}>
          "Save readings"
        </button>
      }
    </footer>
  </form>
}

view StepFields(edit typed: List<TypedStep>, all_sails: List<Sails>) {
  var last_id = 0

  fn add_step() {
    @last_id += 1
    @typed.push(TypedStep { id: @last_id, from: none })
  }

  <fieldset class="steps">
    <legend>"Which sails were set, from which minute"</legend>
    for i, step in @typed {
      <div class="step">
        <input type="time" aria-label="Start of step {i + 1}" value={edit @typed[i].from} required/>
        <select aria-label="Sails for step {i + 1}" value={edit @typed[i].choice} required>
          <SailsOptions choices={offered(all_sails, chosen_id: step.choice)}/>
          <option value={not_sailing}>"Not sailing"</option>
        </select>
        <button
          type="button"
          class="ghost icon"
          aria-label="Remove step {i + 1}"
          disabled={@typed.size == 1}
          on.click={@typed.retain(it => it.id != step.id)}
        >
          <Icon name={icons.x}/>
        </button>
      </div>
    }
    <div>
      <button type="button" on.click={add_step()}><Icon name={icons.plus}/>"Add a step"</button>
    </div>
  </fieldset>
}

view Preview(log: Log, steps: Steps, minutes_in: List<Minute>, all_sails: List<Sails>) {
  live taken = Set.of(minutes_in)
  live outcomes = List.filled_by(
    minutes.per_day,
    minute => log_plan.outcome(log, steps, minute, is_in: @taken.has(minute)),
  )
  live planned = planned_readings(@outcomes, all_sails)

  <dl class="stats">
    <Count label="Readings to make" count={@planned.size}/>
    <Count label="Minutes not sailing" count={@outcomes.count(it => it is :not_sailing)}/>
    <Count label="Minutes already in" count={@outcomes.count(it => it is :already_in)}/>
    <Count label="Minutes unsteady" count={@outcomes.count(it => it is :unsteady)}/>
    <Count label="Rows ignored" count={log.ignored_count}/>
  </dl>
  if not @planned.is_empty() {
    <PlannedTable planned={@planned} is_apparent={log.is_apparent}/>
  }
}

view Count(label: Str, count: Int) {
  <div><dt>{label}</dt><dd>{count.with_commas()}</dd></div>
}

data Planned { minute: Minute, sails: Text, wind: Knots, angle: Angle, side: Side, speed: Knots }

Planned is fields.Fields

fn planned_readings(outcomes: [Outcome], all_sails: [Sails]) -> List<Planned> {
  var planned = List<Planned>()
  for minute, outcome in outcomes {
    :reading(made) = outcome else continue
    sails = all_sails.first_where(it => it.id == made.sails_id)?.name else "No longer listed"
    planned.push(Planned {
      minute,
      sails,
      wind: made.wind,
      angle: made.angle,
      side: made.side,
      speed: made.speed,
    })
  }

  planned
}

// A short page keeps Save within reach on a phone.
const first_query = data_table.Query { page_size: 10 }

view PlannedTable(planned: List<Planned>, is_apparent: Bool) {
  var query = first_query
  live kind = if is_apparent { "Apparent" } else { "True" }
  live columns = [
    column("minute", "Minute"),
    column("sails", "Sails", cell_class: "wrap"),
    column("wind", "{@kind} wind"),
    column("angle", "{@kind} angle"),
    column("speed", "Speed", cell_class: "card-top"),
  ]
  live table =
    data_table.table(planned, it => "{it.minute}", @columns, @query, on.query: @query = value)

  <data_table.Table table={@table} label="Readings to make">
    view cell(reading, field) {
      match field {
        "minute" => "{minutes.label(reading.minute)}"
        "wind" => "{reading.wind} kn"
        "angle" => <AngleLabel angle={reading.angle} side={reading.side}/>
        "speed" => <strong>"{reading.speed} kn"</strong>
        else => "{@table.cell_text(reading, field)}"
      }
    }
  </data_table.Table>
  if planned.size > first_query.page_size { <data_table.Footer table={@table}/> }
}
